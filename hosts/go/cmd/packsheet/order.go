package main

import (
	"bytes"
	"encoding/json"
	"errors"
	"fmt"
	"io"
	"slices"
	"strconv"
	"strings"

	"pallets"
)

// Each carton takes memory, even one that's left off.
const mostCartons = 20_000

type order struct {
	Pallet pallets.Pallet
	Fleet  *pallets.Fleet // This may be left out.
	Lines  []orderLine
}

type orderLine struct {
	Name     string
	Quantity quantity
	pallets.Carton
}

type quantity int

// UnmarshalJSON reads any number over the limit as just over it, so that a barcode that's too long
// for an int is refused like any other.
func (q *quantity) UnmarshalJSON(text []byte) error {
	// ParseFloat gives 0 for what isn't a number, and infinity for one that's too large.
	if number, _ := strconv.ParseFloat(string(text), 64); number > mostCartons {
		*q = mostCartons + 1
		return nil
	}
	return json.Unmarshal(text, (*int)(q))
}

// readOrder refuses an order with too many cartons, and input that it could only read by dropping a
// part of it, or by guessing.
func readOrder(in io.Reader) (order order, err error) {
	text, err := io.ReadAll(in)
	if err != nil {
		return order, err
	}
	decoder := json.NewDecoder(bytes.NewReader(text))
	decoder.DisallowUnknownFields() // A misspelled MustStayUpright mustn't be read as false.
	if err := decoder.Decode(&order); err != nil {
		return order, err
	}
	if _, err := decoder.Token(); err != io.EOF {
		return order, errors.New("there's more after its end")
	}
	if err := refuseRepeats(json.NewDecoder(bytes.NewReader(text))); err != nil {
		return order, err
	}

	// A missing number is read as 0, which is a valid stop, payload or pallet weight.
	var given struct {
		Fleet *struct{ Trucks, Places, Payload, PalletWeight *int64 }
		Lines []struct{ Stop *int64 }
	}
	if err := json.Unmarshal(text, &given); err != nil {
		return order, err
	}
	if f := given.Fleet; f != nil && (f.Trucks == nil || f.Places == nil || f.Payload == nil || f.PalletWeight == nil) {
		return order, errors.New("a fleet needs Trucks, Places, Payload and PalletWeight")
	}
	var total quantity
	for i, line := range order.Lines {
		if line.Quantity < 1 {
			return order, fmt.Errorf("%q needs a quantity of at least 1", line.Name)
		}
		if total += line.Quantity; total > mostCartons {
			return order, fmt.Errorf("line %d takes it past the limit of %d cartons", i+1, mostCartons)
		}
		if given.Lines[i].Stop == nil {
			return order, fmt.Errorf("%q needs a stop", line.Name)
		}
	}
	return order, nil
}

// refuseRepeats reads one value, and fails if an object in it gives a field twice. Decode would read
// the second on top of the first, and it ignores case when it matches a field.
func refuseRepeats(decoder *json.Decoder) error {
	decoder.UseNumber() // A quantity may be too large for a float.
	opening, err := decoder.Token()
	if _, hasParts := opening.(json.Delim); !hasParts {
		return err
	}
	var fields []string
	for decoder.More() {
		if opening == json.Delim('{') {
			token, err := decoder.Token()
			if err != nil {
				return err
			}
			field := token.(string)
			if slices.ContainsFunc(fields, func(other string) bool { return strings.EqualFold(other, field) }) {
				return fmt.Errorf("it gives %q twice", field)
			}
			fields = append(fields, field)
		}
		if err := refuseRepeats(decoder); err != nil {
			return err
		}
	}
	_, err = decoder.Token() // The closing bracket.
	return err
}
