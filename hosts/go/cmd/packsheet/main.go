// Packsheet reads an order as JSON on its standard input, and prints the packer's sheet.
package main

import (
	"encoding/json"
	"fmt"
	"io"
	"os"

	"pallets"
)

type order struct {
	Pallet pallets.Pallet
	Lines  []struct {
		Name     string
		Quantity int
		pallets.Carton
	}
}

func main() {
	if err := run(os.Stdin, os.Stdout); err != nil {
		fmt.Fprintln(os.Stderr, "packsheet:", err)
		os.Exit(1)
	}
}

func run(in io.Reader, out io.Writer) error {
	var order order
	decoder := json.NewDecoder(in)
	decoder.DisallowUnknownFields() // A misspelled MustStayUpright mustn't be read as false.
	if err := decoder.Decode(&order); err != nil {
		return fmt.Errorf("reading the order: %w", err)
	}

	sheet := sheet{pallet: order.Pallet}
	for _, line := range order.Lines {
		if line.Quantity < 1 {
			return fmt.Errorf("%q needs a quantity of at least 1", line.Name)
		}
		for range line.Quantity {
			sheet.names = append(sheet.names, line.Name)
			sheet.cartons = append(sheet.cartons, line.Carton)
		}
	}

	plan, err := pallets.Stack(order.Pallet, sheet.cartons)
	if err != nil {
		return err
	}
	sheet.write(plan)
	_, err = io.WriteString(out, sheet.text.String())
	return err
}
