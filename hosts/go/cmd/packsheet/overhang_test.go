package main

import (
	"crypto/sha256"
	"fmt"
	"io"
	"testing"
)

// The digest was taken before pallets had an overhang. A sheet gives every step of its plan or route.
func TestSheetsWithNoOverhangAreUnchanged(t *testing.T) {
	t.Parallel()
	digest := sha256.New()
	for seed := range int64(60) {
		pallet, lines := madeUpOrder(seed)
		io.WriteString(digest, printSheet(t, pallet, lines))
		io.WriteString(digest, printRoute(t, pallet, vans, lines))
	}
	if got := fmt.Sprintf("%x", digest.Sum(nil)); got != "757a6244fd07c71af0331f0bfa61ffa41bb08189da11f6eee49dbc6a2b85093a" {
		t.Errorf("got %s", got)
	}
}
