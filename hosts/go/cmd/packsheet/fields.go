package main

import (
	"encoding/json"
	"fmt"
	"slices"
	"strings"
)

// A value says which fields a piece of JSON gives. Decode can't tell us, since it reads a missing
// number as 0, which is a valid stop, payload or pallet weight.
type value struct {
	name    string  // Its name, if it's a field of an object.
	isGiven bool    // It's there, and isn't null.
	parts   []value // An object's fields, or an array's items.
}

// find returns where a field is among the parts, or -1. It ignores case, as Decode does.
func (v value) find(name string) int {
	return slices.IndexFunc(v.parts, func(part value) bool { return strings.EqualFold(part.name, name) })
}

func (v value) field(name string) value {
	if at := v.find(name); at >= 0 {
		return v.parts[at]
	}
	return value{}
}

func (v value) has(names ...string) bool {
	return !slices.ContainsFunc(names, func(name string) bool { return !v.field(name).isGiven })
}

// readFields reads one value, and fails if an object in it gives a field twice. Decode would read the
// second on top of the first.
func readFields(decoder *json.Decoder) (value, error) {
	decoder.UseNumber() // A quantity may be too large for a float.
	opening, err := decoder.Token()
	whole := value{isGiven: opening != nil}
	if _, hasParts := opening.(json.Delim); !hasParts {
		return whole, err
	}
	for decoder.More() {
		var name string
		if opening == json.Delim('{') {
			token, err := decoder.Token()
			if err != nil {
				return whole, err
			}
			if name = token.(string); whole.find(name) >= 0 {
				return whole, fmt.Errorf("it gives %q twice", name)
			}
		}
		part, err := readFields(decoder)
		if err != nil {
			return whole, err
		}
		part.name = name
		whole.parts = append(whole.parts, part)
	}
	_, err = decoder.Token() // The closing bracket.
	return whole, err
}
