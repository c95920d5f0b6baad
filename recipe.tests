import random
import ./samples { carton, euro }

const order: List<Carton> = [
  Carton { ..carton(300, 300, 300), stop: 2 },
  Carton { ..carton(300, 300, 300), stop: 2 },
  Carton { ..carton(300, 300, 300), stop: 2 },
  Carton { ..carton(100, 100, 500), stop: 2 },
  carton(400, 400, 400),
  carton(400, 400, 400),
]

test "identical neighbors make one lot" {
  lots = lots_of(order, [0, 1, 2, 3, 4, 5])
  expect lots.map(lot => [lot.first, lot.end]) == [[0, 3], [3, 4], [4, 6]]
}

test "any recipe lists each carton once, and has the last stop first" (seed: Int, changes: u8) {
  var rng = random.new(seed)
  starts = obvious(euro, lots_of(order, [0, 1, 2, 3, 4, 5]))
  var lots = copy starts[rng.below(starts.size)]
  for _ in 0..changes { vary(edit lots, 1, edit rng) }

  listed = lots.flat_map(lot => List.filled_by(lot.end - lot.first, i => lot.first + i))
  expect listed.sorted() == [0, 1, 2, 3, 4, 5]
  expect listed.map(index => order[index].stop) == [2, 2, 2, 2, 1, 1]
}

test "no change is spent on a stop that the pallet didn't get to" (seed: Int, changes: u8) {
  var rng = random.new(seed), lots = lots_of(order, [0, 1, 2, 3, 4, 5])
  for _ in 0..changes { vary(edit lots, 2, edit rng) }

  expect lots.last() == Lot { carton: order[4], first: 4, end: 6 }
}
