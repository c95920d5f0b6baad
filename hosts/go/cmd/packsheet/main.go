// Packsheet reads an order as JSON on its standard input, and prints the packer's sheet.
package main

import (
	"fmt"
	"io"
	"os"
	"strings"

	"pallets"
)

func main() {
	if err := run(os.Stdin, os.Stdout); err != nil {
		fmt.Fprintln(os.Stderr, "packsheet:", err)
		os.Exit(1)
	}
}

func run(in io.Reader, out io.Writer) error {
	order, err := readOrder(in)
	if err != nil {
		return fmt.Errorf("reading the order: %w", err)
	}

	sheet := sheet{pallet: order.Pallet}
	names := namesFor(order.Lines)
	for i, line := range order.Lines {
		for range line.Quantity {
			sheet.names = append(sheet.names, names[i])
			sheet.cartons = append(sheet.cartons, line.Carton)
		}
	}

	plan, err := pallets.Stack(order.Pallet, sheet.cartons)
	if err != nil {
		return err
	}
	sheet.write(plan)
	_, err = io.WriteString(out, sheet.text.String())
	return err
}

// namesFor returns what the sheet calls each line's cartons. A step doesn't show a weight or a crush
// limit, so if different cartons shared a name, the packer could put the fragile one underneath.
func namesFor(lines []orderLine) []string {
	names := make([]string, len(lines))
	kinds := map[string]map[pallets.Carton]bool{}
	for i, line := range lines {
		name := strings.Join(strings.Fields(line.Name), " ") // Spacing can't tell two names apart.
		if kinds[name] == nil {
			kinds[name] = map[pallets.Carton]bool{}
		}
		line.Stop = 0 // Each step does show its stop.
		names[i], kinds[name][line.Carton] = name, true
	}
	for i, name := range names {
		if len(kinds[name]) > 1 {
			names[i] = fmt.Sprintf("%s (line %d)", name, i+1)
		}
	}
	return names
}
