//go:build packing

// test/packing.sh runs the tests in this file.

package pallets

import (
	"math/rand"
	"testing"
)

type block = [3]int64

// canTile says whether cartons of these shapes fill a block exactly. It's a slow model, which tries
// every way to cut the block in two.
func canTile(room block, shapes []block, known map[block]bool) (tiles bool) {
	if tiles, isKnown := known[room]; isKnown {
		return tiles
	}
	defer func() { known[room] = tiles }()

	if volumeOf(room)%volumeOf(shapes[0]) != 0 {
		return false
	}
	if isGrid(room, shapes) {
		return true
	}
	for axis := range room {
		for cut := int64(10); 2*cut <= room[axis]; cut += 10 {
			near, far := room, room
			near[axis], far[axis] = cut, room[axis]-cut
			if canTile(near, shapes, known) && canTile(far, shapes, known) {
				return true
			}
		}
	}
	return false
}

func volumeOf(sides block) int64 { return sides[0] * sides[1] * sides[2] }

func isGrid(room block, shapes []block) bool {
	for _, shape := range shapes {
		if room[0]%shape[0] == 0 && room[1]%shape[1] == 0 && room[2]%shape[2] == 0 {
			return true
		}
	}
	return false
}

// tilingOrder makes up a pallet, and up to 343 strong cartons that fill it, but not in a plain grid.
func tilingOrder(random *rand.Rand) (Pallet, []Carton) {
	side := func() int64 { return 10 * (8 + random.Int63n(70)) }
	size := Carton{MustStayUpright: random.Intn(2) == 0}
	for {
		pallet := tonne
		pallet.Length, pallet.Width = oneOf(random, 1000, 1100, 1200), oneOf(random, 800, 1000, 1200)
		pallet.MaxHeight = 50 * (16 + random.Int63n(25))
		size.Length, size.Width, size.Height = side(), side(), side()
		var shapes []block
		for _, way := range waysToStand(pallet, size) {
			if isSteady(way) {
				shapes = append(shapes, block{way.Length, way.Width, way.Height})
			}
		}
		room := block{pallet.Length, pallet.Width, pallet.MaxHeight}
		count := volumeOf(room) / (size.Length * size.Width * size.Height)
		if len(shapes) == 0 || count > 343 || isGrid(room, shapes) || !canTile(room, shapes, map[block]bool{}) {
			continue
		}

		// There may be headroom that's no use.
		pallet.MaxHeight += oneOf(random, 0, 5)
		return pallet, asGiven(random, size, count, oneOf(random, 1, 1, 20))
	}
}

func TestCartonsThatTileAPalletGetOne(t *testing.T) {
	t.Parallel()
	for seed := range int64(30) {
		pallet, cartons := tilingOrder(rand.New(rand.NewSource(seed)))
		expectAtMost(t, 1, pallet, cartons)
	}
}
