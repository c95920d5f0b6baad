package main

import (
	"bytes"
	"io"
	"os"
	"strings"
	"testing"
)

func TestSampleSheet(t *testing.T) {
	order, err := os.ReadFile("testdata/order.json")
	if err != nil {
		t.Fatal(err)
	}
	want, err := os.ReadFile("testdata/sheet.txt")
	if err != nil {
		t.Fatal(err)
	}
	var got bytes.Buffer
	if err := run(bytes.NewReader(order), &got); err != nil || got.String() != string(want) {
		t.Errorf("got %v, and this sheet:\n%s", err, &got)
	}
}

func TestBadOrdersAreRefused(t *testing.T) {
	for order, want := range map[string]string{
		`{`:                              "reading the order",
		`{"Lines": [{"Upright": true}]}`: "unknown field",
		`{"Lines": [{"Name": "eggs"}]}`:  "quantity",
		`{"Lines": []} {"Lines": []}`:    "more after its end",
		`{"Pallet": {"Length": 1200}}`:   "invalid pallet",
	} {
		if err := run(strings.NewReader(order), io.Discard); err == nil || !strings.Contains(err.Error(), want) {
			t.Errorf("%s: got %v", order, err)
		}
	}
}

func TestSecondListOfLinesIsRefused(t *testing.T) {
	const box = `"Stop": 1, "Length": 400, "Width": 400, "Height": 300, "Weight": 9000`
	const order = `{
		"Pallet": {"Length": 400, "Width": 400, "MaxHeight": 1500, "MaxWeight": 90000},
		"Lines": [{"Name": "beans", "Quantity": 1, ` + box + `, "CrushLimit": 90000}],
		"Lines": [{"Name": "eggs", "Quantity": 3, ` + box + `}]
	}`
	var sheet strings.Builder
	if err := run(strings.NewReader(order), &sheet); err == nil || !strings.Contains(err.Error(), `"Lines" twice`) {
		t.Errorf("got %v, and this sheet:\n%s", err, &sheet)
	}
}
