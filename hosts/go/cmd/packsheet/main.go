// Packsheet reads an order as JSON on its standard input, and prints the packer's sheet.
package main

import (
	"fmt"
	"io"
	"os"
	"strings"
	"unicode"

	"pallets"
)

func main() {
	if err := run(os.Stdin, os.Stdout); err != nil {
		fmt.Fprintln(os.Stderr, "packsheet:", err)
		os.Exit(1)
	}
}

func run(in io.Reader, out io.Writer) error {
	order, err := readOrder(in)
	if err != nil {
		return fmt.Errorf("reading the order: %w", err)
	}

	sheet := sheet{pallet: order.Pallet}
	for i, line := range order.Lines {
		name := nameFor(line, i+1)
		for range line.Quantity {
			sheet.names = append(sheet.names, name)
			sheet.cartons = append(sheet.cartons, line.Carton)
		}
	}

	if order.Fleet == nil {
		plan, err := pallets.Stack(order.Pallet, sheet.cartons)
		if err != nil {
			return err
		}
		sheet.writePlan(plan)
	} else {
		route, err := pallets.Dispatch(order.Pallet, *order.Fleet, sheet.cartons)
		if err != nil {
			return err
		}
		sheet.writeRoute(route, order.Fleet.PalletWeight)
	}
	_, err = io.WriteString(out, sheet.text.String())
	return err
}

// nameFor returns what the sheet calls a line's cartons. A step doesn't show a weight or a crush
// limit, so if two names looked alike, the packer could put the fragile carton underneath.
func nameFor(line orderLine, number int) string {
	return fmt.Sprintf("%s (line %d)", strings.Join(strings.FieldsFunc(line.Name, isSpacing), " "), number)
}

// A control character counts as spacing, since it could hide or reverse the rest of the step.
func isSpacing(r rune) bool {
	return unicode.In(r, unicode.White_Space, unicode.Cc, unicode.Bidi_Control)
}
