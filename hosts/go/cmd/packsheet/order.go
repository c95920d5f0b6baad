package main

import (
	"bytes"
	"encoding/json"
	"errors"
	"fmt"
	"io"
	"strconv"

	"pallets"
)

// Each carton takes memory, even one that's left off.
const mostCartons = 20_000

type order struct {
	Pallet pallets.Pallet
	Fleet  *pallets.Fleet // This may be left out.
	Lines  []orderLine
}

type orderLine struct {
	Name     string
	Quantity quantity
	pallets.Carton
}

type quantity int

// UnmarshalJSON reads any number over the limit as just over it, so that a barcode that's too long
// for an int is refused like any other.
func (q *quantity) UnmarshalJSON(text []byte) error {
	// ParseFloat gives 0 for what isn't a number, and infinity for one that's too large.
	if number, _ := strconv.ParseFloat(string(text), 64); number > mostCartons {
		*q = mostCartons + 1
		return nil
	}
	return json.Unmarshal(text, (*int)(q))
}

// readOrder refuses an order with too many cartons, and input that it could only read by dropping a
// part of it, or by guessing.
func readOrder(in io.Reader) (order order, err error) {
	text, err := io.ReadAll(in)
	if err != nil {
		return order, err
	}
	if err := decode(text, &order); err != nil {
		return order, err
	}
	given, err := readFields(json.NewDecoder(bytes.NewReader(text)))
	if err != nil {
		return order, err
	}
	if err := checkFleet(given.field("Fleet")); err != nil {
		return order, err
	}
	return order, checkLines(order.Lines, given.field("Lines").parts)
}

func decode(text []byte, into *order) error {
	decoder := json.NewDecoder(bytes.NewReader(text))
	decoder.DisallowUnknownFields() // A misspelled MustStayUpright mustn't be read as false.
	if err := decoder.Decode(into); err != nil {
		return err
	}
	if _, err := decoder.Token(); err != io.EOF {
		return errors.New("there's more after its end")
	}
	return nil
}

func checkFleet(fleet value) error {
	if fleet.isGiven && !fleet.has("Trucks", "Places", "Payload", "PalletWeight") {
		return errors.New("a fleet needs Trucks, Places, Payload and PalletWeight")
	}
	return nil
}

// checkLines reports the first line that's at fault.
func checkLines(lines []orderLine, given []value) error {
	var total quantity
	for i, line := range lines {
		total += line.Quantity
		switch {
		case line.Quantity < 1:
			return fmt.Errorf("%q needs a quantity of at least 1", line.Name)
		case total > mostCartons:
			return fmt.Errorf("line %d takes it past the limit of %d cartons", i+1, mostCartons)
		case !given[i].has("Stop"):
			return fmt.Errorf("%q needs a stop", line.Name)
		}
	}
	return nil
}
