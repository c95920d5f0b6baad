// Plans small routes, whose trucks can be worked out by hand.

import ../freight { Carton, Fleet, Pallet }
import ../pallets { LeftOff, Route, plan, plan_route }
import ../samples { meter_high, slabs, upright, vans }

// The stop of each step, on each pallet of each truck.
fn stops(route: Route) -> List<List<List<Int>>> {
  route.trucks.map(truck => truck.pallets.map(steps => steps.map(step => step.carton.stop)))
}

fn counts(route: Route) -> List<List<Int>> {
  route.trucks.map(truck => truck.pallets.map(steps => steps.size))
}

fn no_room(indexes: [Size]) -> List<LeftOff> {
  indexes.map(index => LeftOff { index, reason: :no_room })
}

test "an empty order needs no trucks" {
  expect plan_route(meter_high, vans, []) == Route { trucks: [], left_off: [] }
}

test "an order that fits one truck, to the gram, keeps its pallets" {
  order = slabs([1, 2, 2, 3])
  route = plan_route(meter_high, Fleet { ..vans, payload: 450_000 }, order)
  expect stops(route) == [[[3, 2], [2, 1]]]
  expect route.trucks[0].pallets == plan(meter_high, order).pallets

  lighter = Fleet { ..vans, payload: 449_999 }
  expect stops(plan_route(meter_high, lighter, order)) == [[[2, 2], [1]], [[3]]]
}

test "an order that fits one truck gets just one, even if its first stop alone needs two" {
  // The fragile slab can only go on top, and needs both halves under it.
  half = upright(600, 800, 500)
  order = [Carton { ..slabs([1])[0], crush_limit: 0 }, half, Carton { ..half, stop: 2 }]
  fleet = Fleet { ..vans, places: 1 }
  expect stops(plan_route(meter_high, fleet, order[..2])) == [[[1]], [[1]]]
  expect stops(plan_route(meter_high, fleet, order)) == [[[2, 1, 1]]]
}

test "a stop that fits one truck isn't split to save a truck" {
  route = plan_route(meter_high, vans, slabs([1, 1, 1, 2, 2, 2, 3, 3]))
  expect stops(route) == [[[1, 1], [1]], [[2, 2], [2]], [[3, 3]]]
}

test "with too few trucks, the highest stops stay behind, even if one would fit" {
  order = slabs([1, 1, 1, 2, 2, 2, 3])
  one = plan_route(meter_high, Fleet { ..vans, trucks: 1 }, order)
  two = plan_route(meter_high, Fleet { ..vans, trucks: 2 }, order)
  expect stops(two) == [[[1, 1], [1]], [[3, 2], [2, 2]]] and two.left_off.is_empty()
  expect one.trucks == two.trucks[..1]
  expect one.left_off == no_room([3, 4, 5, 6])
}

test "a split stop starts on an empty truck, and its last truck takes further stops" {
  order = slabs([1, 2, 2, 2, 2, 2, 3])
  plenty = plan_route(meter_high, vans, order)
  expect stops(plenty) == [[[1]], [[2, 2], [2, 2]], [[3, 2]]]

  two = plan_route(meter_high, Fleet { ..vans, trucks: 2 }, order)
  expect two.trucks == plenty.trucks[..2]
  expect two.left_off == no_room(plenty.trucks[2].pallets[0].map(step => step.index).sorted())
}

test "one pallet's cartons are divided between trucks that can't carry it" {
  order =
    List.filled(12, Carton { ..upright(400, 400, 250), weight: 50_000, crush_limit: 1_000_000 })
  weak = Pallet { ..meter_high, max_weight: 200_000 }
  expect plan(meter_high, order).pallets.size == 1
  expect counts(plan_route(meter_high, Fleet { ..vans, payload: 325_000 }, order)) == [[6], [6]]
  expect counts(plan_route(weak, Fleet { ..vans, payload: 350_000 }, order)) == [[4, 2], [4, 2]]
}

test "a carton that no truck can carry is left off, and the pallet's reasons come first" {
  slab = slabs([1])[0]
  order = [
    slab,
    Carton { ..slab, weight: 100_001 },
    Carton { ..slab, weight: 1_001_000 },
    Carton { ..slab, length: 2400, width: 200, height: 200, weight: 200_000 },
  ]

  fleet = Fleet { ..vans, payload: 125_000 }
  route = plan_route(meter_high, fleet, order)
  expect counts(route) == [[1]]
  expect route.left_off == [
    LeftOff { index: 1, reason: :too_heavy_for_truck },
    LeftOff { index: 2, reason: :too_heavy },
    LeftOff { index: 3, reason: :too_large },
  ]

  expect plan_route(meter_high, fleet, order[1..]).trucks.is_empty()
}

test "the largest fleet doesn't overflow" {
  (most, order) = (Int.max_value(), slabs([1, 2, 2, 3]))
  fleet = Fleet { ..vans, trucks: most, places: most, payload: most }
  expect stops(plan_route(meter_high, fleet, order)) == [[[3, 2], [2, 1]]]

  route = plan_route(meter_high, Fleet { ..fleet, pallet_weight: most }, order)
  expect route.trucks.is_empty()
  expect route.left_off.count(left => left.reason == :too_heavy_for_truck) == 4
}

test "no numbers make it panic" (pallet: Pallet, fleet: Fleet, cartons: List<Carton>) {
  route = plan_route(pallet, fleet, cartons)
  expect counts(route).sum(truck => truck.sum()) + route.left_off.size == cartons.size
}
