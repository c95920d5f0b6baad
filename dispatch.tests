import ./samples { meter_high, slabs, upright, vans }

// How many of a stop's cartons go on each pallet of an empty truck.
fn counts(pallet: Pallet, fleet: Fleet, order: [Carton]) -> List<Int> {
  waiting = List<Size>.filled_by(order.size, index => index)
  load_stop(pallet, fleet, order, waiting).pallets.map(steps => steps.size)
}

const crate = Carton { ..upright(400, 400, 250), weight: 50_000, crush_limit: 1_000_000 }

test "a truck takes no more pallets than it has places" {
  expect counts(meter_high, vans, slabs([1, 1, 1])) == [2, 1]
  expect counts(meter_high, vans, slabs([1, 1, 1, 1, 1])) == [2, 2]
}

test "the payload counts each empty pallet, to the gram" {
  order = slabs([1, 1, 1])
  expect counts(meter_high, Fleet { ..vans, payload: 350_000 }, order) == [2, 1]
  expect counts(meter_high, Fleet { ..vans, payload: 349_999 }, order) == [2]
  expect counts(meter_high, Fleet { ..vans, payload: 300_000, pallet_weight: 0 }, order) == [2, 1]
}

test "a pallet is built lighter to stay within the payload" {
  order = List.filled(12, crate)
  weak = Pallet { ..meter_high, max_weight: 200_000 }
  expect counts(meter_high, Fleet { ..vans, payload: 325_000 }, order) == [6]
  expect counts(weak, Fleet { ..vans, payload: 350_000 }, order) == [4, 2]
}

test "a light carton uses the payload that's too little for a heavy one" {
  order = slabs([1, 1, 1]) + [crate]
  expect counts(meter_high, Fleet { ..vans, payload: 300_000 }, order) == [2, 1]
}

test "a truck takes as many stops as fit, however bad the guess" {
  order = slabs(List.filled_by(20, at => 20 - at))
  waiting = List<Size>.filled_by(20, index => index)
  fleet = Fleet { ..vans, places: each(1, 2, 7, 10, 11) }
  truck =
    load_next(meter_high, fleet, order, waiting, List.filled(20, each(0.0, 0.4, 0.5, 0.7, 99.0)))
  expect truck.indexes().size == min(2 * fleet.places, 20)
}
