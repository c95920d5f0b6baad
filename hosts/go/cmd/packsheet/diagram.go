package main

import (
	"bytes"

	"pallets"
)

// A diagram draws an area in characters. One is about twice as tall as it's wide, so the area's
// longer side takes 60 columns or 30 rows.
type diagram struct {
	area    area
	longest int64
	rows    [][]byte
}

func newDiagram(area area) *diagram {
	d := &diagram{area: area, longest: max(area.right-area.left, area.bottom-area.top)}
	d.rows = make([][]byte, d.row(area.bottom)+1)
	for r := range d.rows {
		d.rows[r] = bytes.Repeat([]byte{'.'}, d.column(area.right)+1)
	}
	return d
}

func (d *diagram) column(x int64) int { return int(((x-d.area.left)*60 + d.longest/2) / d.longest) }
func (d *diagram) row(y int64) int    { return int(((y-d.area.top)*30 + d.longest/2) / d.longest) }

// A box gives the columns and rows of a carton's outline.
type box struct{ left, right, top, bottom int }

func (d *diagram) boxOf(step pallets.Step) box {
	return box{d.column(step.X), d.column(step.X + step.Length), d.row(step.Y), d.row(step.Y + step.Width)}
}

func (d *diagram) shade(b box) {
	for _, row := range d.rows[b.top : b.bottom+1] {
		for c := b.left; c <= b.right; c++ {
			row[c] = ':'
		}
	}
}

// outline leaves any corner that a neighbor has drawn.
func (d *diagram) outline(b box) {
	for r := b.top; r <= b.bottom; r++ {
		for c := b.left; c <= b.right; c++ {
			if d.rows[r][c] != '+' {
				d.rows[r][c] = mark(c == b.left || c == b.right, r == b.top || r == b.bottom)
			}
		}
	}
}

func mark(isSide, isEnd bool) byte {
	switch {
	case isSide && isEnd:
		return '+'
	case isSide:
		return '|'
	case isEnd:
		return '-'
	}
	return ' '
}

func (b box) hasRoomFor(text string) bool { return len(text) < b.right-b.left && b.bottom-b.top > 1 }

// label writes in the middle of a box that has room.
func (d *diagram) label(b box, text string) {
	copy(d.rows[(b.top+b.bottom)/2][(b.left+b.right+1-len(text))/2:], text)
}
