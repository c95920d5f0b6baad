package main

import (
	"bytes"
	"fmt"
	"io"
	"maps"
	"os"
	"regexp"
	"strings"
	"testing"
)

func TestSampleSheet(t *testing.T) {
	order, err := os.ReadFile("testdata/order.json")
	if err != nil {
		t.Fatal(err)
	}
	want, err := os.ReadFile("testdata/sheet.txt")
	if err != nil {
		t.Fatal(err)
	}
	var got bytes.Buffer
	if err := run(bytes.NewReader(order), &got); err != nil || got.String() != string(want) {
		t.Errorf("got %v, and this sheet:\n%s", err, &got)
	}
}

func TestBadOrdersAreRefused(t *testing.T) {
	for order, want := range map[string]string{
		`{`:                              "reading the order",
		`{"Lines": [{"Upright": true}]}`: "unknown field",
		`{"Lines": [{"Name": "eggs"}]}`:  "quantity",
		`{"Lines": [{"Quantity": 1.5}]}`: "cannot unmarshal number 1.5",
		`{"Lines": []} {"Lines": []}`:    "more after its end",
		`{"Pallet": {"Length": 1200}}`:   "invalid pallet",
	} {
		if err := run(strings.NewReader(order), io.Discard); err == nil || !strings.Contains(err.Error(), want) {
			t.Errorf("%s: got %v", order, err)
		}
	}
}

func TestSecondListOfLinesIsRefused(t *testing.T) {
	const box = `"Stop": 1, "Length": 400, "Width": 400, "Height": 300, "Weight": 9000`
	const order = `{
		"Pallet": {"Length": 400, "Width": 400, "MaxHeight": 1500, "MaxWeight": 90000},
		"Lines": [{"Name": "beans", "Quantity": 1, ` + box + `, "CrushLimit": 90000}],
		"Lines": [{"Name": "eggs", "Quantity": 3, ` + box + `}]
	}`
	var sheet strings.Builder
	if err := run(strings.NewReader(order), &sheet); err == nil || !strings.Contains(err.Error(), `"Lines" twice`) {
		t.Errorf("got %v, and this sheet:\n%s", err, &sheet)
	}
}

// An order that gives a field twice has no one meaning, wherever that is and however it's spelled.
func TestNoFieldMayBeGivenTwice(t *testing.T) {
	order, objects := sampleOrder(t)
	for at, object := range objects {
		for field, value := range maps.Clone(object) {
			object["extra"] = value
			text := toJSON(t, order)
			delete(object, "extra")

			escaped := fmt.Sprintf(`\u%04x%s`, field[0], field[1:])
			folded := strings.ReplaceAll(strings.ToLower(field), "s", "ſ") // Go reads this as an s.
			for _, spelling := range []string{field, strings.ToUpper(field), escaped, folded} {
				err := run(strings.NewReader(strings.Replace(text, "extra", spelling, 1)), io.Discard)
				if err == nil || !strings.Contains(err.Error(), "twice") {
					t.Errorf("object %d has both %s and %s: got %v", at, field, spelling, err)
				}
			}
		}
	}
}

func TestLineWithNoStopIsRefused(t *testing.T) {
	order, objects := sampleOrder(t)
	delete(objects[2], "Stop") // The beans are for the last stop.
	err := run(strings.NewReader(toJSON(t, order)), io.Discard)
	if err == nil || !strings.Contains(err.Error(), `"tinned beans" needs a stop`) {
		t.Errorf("got %v", err)
	}
}

// A field that's missing or null never gets a carton loaded on a guess, unless NOTES.md gives it a
// default.
func TestNothingIsLoadedOnAGuess(t *testing.T) {
	hasDefault := map[string]bool{"Name": true, "CrushLimit": true, "MustStayUpright": true}
	order, objects := sampleOrder(t)
	for at, object := range objects {
		name, _ := object["Name"].(string) // Any other object affects every carton.
		step := regexp.MustCompile(`(?m)^ *\d+\. ` + name)
		for field, value := range maps.Clone(object) {
			object[field] = nil
			withNull := toJSON(t, order)
			delete(object, field)
			without := toJSON(t, order)
			object[field] = value

			for _, text := range []string{withNull, without} {
				var sheet strings.Builder
				err := run(strings.NewReader(text), &sheet)
				if hasDefault[field] && err != nil {
					t.Errorf("object %d has no %s, and is refused: %v", at, field, err)
				} else if !hasDefault[field] && step.MatchString(sheet.String()) {
					t.Errorf("object %d has no %s, and is loaded anyway", at, field)
				}
			}
		}
	}
}

const firstLine = "Lengths are in mm. Diagrams are from above: x runs right and y down, from the top left.\n"

func TestPalletWithNoWeightLimitTakesNothing(t *testing.T) {
	const order = `{
		"Pallet": {"Length": 1200, "Width": 800, "MaxHeight": 1500},
		"Lines": [{"Name": "tea", "Quantity": 2, "Stop": 1,
			"Length": 400, "Width": 300, "Height": 200, "Weight": 1, "CrushLimit": 1000000}]
	}`
	want := firstLine + "\nLEFT OFF\n" + strings.Repeat("     tea (line 1): heavier than the pallet's limit\n", 2)
	var sheet strings.Builder
	if err := run(strings.NewReader(order), &sheet); err != nil || sheet.String() != want {
		t.Errorf("got %v, and this sheet:\n%s", err, &sheet)
	}
}

func TestOrderWithNoLinesGetsJustTheKey(t *testing.T) {
	for _, fleet := range []string{"", `, "Fleet": ` + toJSON(t, vans)} {
		for _, lines := range []string{"", `, "Lines": []`} {
			order := `{"Pallet": ` + toJSON(t, tonne) + fleet + lines + `}`
			var sheet strings.Builder
			if err := run(strings.NewReader(order), &sheet); err != nil || sheet.String() != firstLine {
				t.Errorf("%s: got %v, and this sheet:\n%s", order, err, &sheet)
			}
		}
	}
}

func TestRequiredFieldsMayBeInAnyCase(t *testing.T) {
	text := toJSON(t, order{meterHigh, &vans, slabs(0, 1)})
	var sheet strings.Builder
	err := run(strings.NewReader(strings.ToLower(text)), &sheet)
	if err != nil || sheet.String() != printSheet(t, meterHigh, &vans, slabs(0, 1)) {
		t.Errorf("got %v, and this sheet:\n%s", err, &sheet)
	}
}
