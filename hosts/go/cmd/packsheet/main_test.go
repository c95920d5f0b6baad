package main

import (
	"bytes"
	"io"
	"os"
	"strings"
	"testing"
)

func TestSampleSheet(t *testing.T) {
	order, err := os.ReadFile("testdata/order.json")
	if err != nil {
		t.Fatal(err)
	}
	want, err := os.ReadFile("testdata/sheet.txt")
	if err != nil {
		t.Fatal(err)
	}
	var got bytes.Buffer
	if err := run(bytes.NewReader(order), &got); err != nil || got.String() != string(want) {
		t.Errorf("got %v, and this sheet:\n%s", err, &got)
	}
}

func TestBadOrdersAreRefused(t *testing.T) {
	for order, want := range map[string]string{
		`{`:                              "reading the order",
		`{"Lines": [{"Upright": true}]}`: "unknown field",
		`{"Lines": [{"Name": "eggs"}]}`:  "quantity",
		`{"Lines": []} {"Lines": []}`:    "more after its end",
		`{"Pallet": {"Length": 1200}}`:   "invalid pallet",
	} {
		if err := run(strings.NewReader(order), io.Discard); err == nil || !strings.Contains(err.Error(), want) {
			t.Errorf("%s: got %v", order, err)
		}
	}
}
