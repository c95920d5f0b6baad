import ./freight { Shape }
import ./samples { carton, euro, upright }

// The order's indexes, in the sequence that each pallet is built.
fn Plan.sequences(self) -> List<List<Size>> { @pallets.map(steps => steps.map(step => step.index)) }

fn Plan.counts(self) -> List<Int> { @pallets.map(steps => steps.size) }

fn Plan.stops(self) -> List<List<Int>> {
  @pallets.map(steps => steps.map(step => step.carton.stop))
}

// How high each carton stands, as it's placed.
fn Plan.heights(self) -> List<Int> {
  @pallets.flat_map(steps => steps.map(step => Int(step.space.shape.height)))
}

// This covers the whole deck, and can't be stood on its edge.
const slab = upright(1200, 800, 300)

test "an empty order needs no pallets" {
  expect plan(euro, []) == Plan { pallets: [], left_off: [] }
}

test "cartons that tile a pallet fill it, and one more starts another" {
  expect plan(euro, List.filled(30, upright(400, 400, 300))).counts() == [30]
  expect plan(euro, List.filled(31, upright(400, 400, 300))).counts() == [30, 1]
}

test "the weight limit starts another pallet" {
  heavy = Carton { ..carton(200, 200, 200), weight: 100_000 }
  expect plan(euro, List.filled(6, heavy)).counts() == [5, 1]
}

test "the crush limit counts every layer above" {
  expect plan(euro, List.filled(5, Carton { ..slab, crush_limit: 20_000 })).counts() == [3, 2]
}

test "the last stop goes at the bottom" {
  order = [Carton { ..slab, stop: 2 }, Carton { ..slab, stop: 1 }, Carton { ..slab, stop: 3 }]
  expect plan(euro, order).sequences() == [[2, 0, 1]]
}

const low = Pallet { ..euro, max_height: 1000 }

fn slab_for(stop: Int, height: Int) -> Carton { Carton { ..slab, stop, height } }

test "a stop is all loaded before the next begins, even if that takes another pallet" {
  order = [slab_for(2, 600), slab_for(2, 600), slab_for(1, 400), slab_for(1, 400)]
  expect plan(low, order).stops() == [[2], [2, 1], [1]]
}

test "stops share a pallet where they fit" {
  order = [1, 2, 2, 3].map(stop => slab_for(stop, 500))
  expect plan(low, order).stops() == [[3, 2], [2, 1]]
}

test "a fragile carton rides on top for an earlier stop, but needs its own pallet for a later one" {
  fragile = Carton { ..slab, crush_limit: 0 }
  expect plan(euro, [fragile, Carton { ..slab, stop: 2 }]).sequences() == [[1, 0]]
  expect plan(euro, [Carton { ..fragile, stop: 2 }, slab]).counts() == [1, 1]
}

test "a carton is tipped to fit, unless it must stay upright" {
  result = plan(euro, [upright(1400, 100, 100), carton(1400, 100, 100)])
  expect result.left_off == [LeftOff { index: 0, reason: :only_fits_tipped }]
  expect result.sequences() == [[1]]
  expect result.pallets[0][0].space.shape.height == 1400
}

test "thin panels lie flat in one pile, however their sides are given" {
  panel = Carton {
    ..each(carton(1100, 700, 30), carton(30, 700, 1100)),
    weight: 8000,
    crush_limit: 100_000,
  }

  result = plan(euro, List.filled(6, panel))
  expect result.heights() == [30, 30, 30, 30, 30, 30]
  expect result.pallets[0].map(step => step.space.z) == [0, 30, 60, 90, 120, 150]
}

test "a carton is tipped if it's over three times as high as its base is wide" {
  expect plan(euro, [carton(100, 200, 300)]).heights() == [300]
  expect plan(euro, [carton(100, 200, 301)]).heights() is [100] | [200]
}

test "a panel starts another pallet, sooner than stand on its edge in a gap" {
  expect plan(euro, [upright(1200, 700, 1500), carton(1100, 700, 30)]).counts() == [1, 1]
}

test "a panel that can't lie flat stands as low as it can" {
  result = plan(euro, [each(carton(1100, 900, 30), carton(30, 900, 1100))])
  expect result.pallets[0][0].space.shape == Shape { length: 1100, width: 30, height: 900 }
}

test "just the cartons that can't stand steady need bracing" {
  (alone, needs_bracing) = each(
    (upright(100, 200, 300), false),
    (upright(100, 200, 301), true),
    (carton(100, 200, 301), false),
    (carton(1100, 700, 30), false),
    (carton(1100, 900, 30), true),
    (carton(1400, 100, 100), true),
  )

  expect plan(euro, [alone]).pallets[0][0].needs_bracing == needs_bracing
}

test "the largest numbers don't overflow" {
  (most, side) = (Int.max_value(), 1_000_000)
  pallet = Pallet { length: side, width: side, max_height: side, max_weight: most }
  huge = Carton { ..carton(side, side, side / 2), weight: most / 2, crush_limit: most, stop: most }
  order = [huge, Carton { ..huge, stop: Int.min_value() }, Carton { ..huge, weight: most }]
  result = plan(pallet, order + [carton(most, most, most)])
  expect result.counts().sorted() == [1, 2]
  expect result.left_off == [LeftOff { index: 3, reason: :too_large }]
}

test "a small strong carton goes under a large fragile one" {
  fragile = Carton { ..upright(1200, 800, 900), crush_limit: 0 }
  expect plan(euro, [fragile, slab]).sequences() == [[1, 0]]
}

test "cartons are turned so that they tile the deck" {
  // Lengthwise, only 6 fit in a layer. Across, 8 do.
  expect plan(euro, List.filled(40, upright(400, 300, 300))).counts() == [40]
  expect plan(euro, List.filled(30, carton(500, 400, 240))).counts() == [30]
}

test "fragile cartons are shared out, to top off each pallet" {
  fragile = Carton { ..upright(1200, 800, 250), crush_limit: 0 }
  expect plan(euro, List.filled(12, slab) + List.filled(3, fragile)).counts() == [5, 5, 5]
}

test "strong cartons leave room for fragile ones of another size, and take what those don't" {
  fragile = Carton { ..upright(600, 800, 300), crush_limit: 0 }
  result = plan(euro, List.filled(76, upright(300, 400, 300)) + [fragile])
  expect result.counts() == [37, 40]
}

test "a pallet takes more kinds of carton than take part in the search" {
  order = List.filled_by(150, i => Carton { ..carton(200, 200, 200), weight: 1000 + i })
  expect plan(euro, order).counts() == [150]
}

test "cartons that were each weighed share a pallet, as identical ones do" {
  // 120 of these would fit.
  order = List.filled_by(101, i => Carton { ..upright(400, 200, 150), weight: 2000 + i })
  expect plan(euro, order).counts() == [101]
}

type GridSide = Int where 4 <= it <= 7

// So many cartons fill a pallet exactly, along its length, along its width and upward.
data Grid { cells: (GridSide, GridSide, GridSide), is_turned: Bool, must_stay_upright: Bool }

// No two of the cartons weigh the same.
fn Grid.order(self, pallets: Int, stops: Int) -> List<Carton> {
  (along, across, layers) = @cells
  (length, width) = (euro.length / along, euro.width / across)
  height = euro.max_height / layers
  cell = if @is_turned { carton(width, length, height) } else { carton(length, width, height) }

  // A cell that's unsteady would have to be tipped if it could be, and then it wouldn't tile.
  must_stay_upright = @must_stay_upright or height > 3 * min(length, width)
  List.filled_by(pallets * along * across * layers, i => {
    Carton { ..cell, weight: 10 + i, stop: i % stops, must_stay_upright }
  })
}

test "cartons that tile a pallet take one, whatever their weights and stops" (grid: Grid) {
  expect plan(euro, grid.order(1, stops: each(1, 150))).pallets.size == 1
}

test "a carton that has to wait for the next pallet doesn't spoil this one" (grid: Grid) {
  // Each pallet can take just one of the two heavy cartons. They're strong enough to be piled as
  // high as the rest, so the same turn suits them all.
  var order = grid.order(2, stops: 1)
  for edit heavy in order[..2] {
    heavy.weight = euro.max_weight / 2 + 1
    heavy.crush_limit = 100 * heavy.weight
  }

  expect plan(euro, order).pallets.size == 2
}

test "no numbers make it panic" (pallet: Pallet, cartons: List<Carton>) {
  result = plan(pallet, cartons)
  expect result.counts().sum() + result.left_off.size == cartons.size
}
