// Plans orders whose cartons are all of one size, and whose best plans can be worked out by hand.

import ../freight { Carton, Fleet, Pallet }
import ../pallets { plan, plan_route }
import ../samples { carton, strong, tonne, upright, weighed, wide }

test "crates that may be tipped get one pallet, as six layers of three one way and two the other" {
  crates = strong(30, carton(600, 400, 250), 10_000)
  expect plan(wide, crates).pallets.size == 1

  van = Fleet { trucks: 1, places: 1, payload: 3_000_000, pallet_weight: 25_000 }
  expect plan_route(wide, van, crates).left_off == []
}

test "a layer can be a row of eight and four rows of three" {
  expect plan(wide, strong(100, upright(400, 150, 300), 5000)).pallets.size == 1
}

test "a layer has cartons turned both ways, even if no two weigh the same" {
  expect plan(wide, weighed(strong(50, upright(400, 300, 300), 10_000))).pallets.size == 1
}

test "each fragile carton tops a pile, even if the strong ones are far heavier" {
  tile = upright(600, 800, 750)
  fragile = Carton { ..tile, weight: 1, crush_limit: 0 }
  order = strong(2, tile, 499_999) + strong(4, tile, 1) + List.filled(6, fragile)
  expect plan(tonne, order).pallets.size == 3
}

test "it doesn't matter which way round each carton's length and width are given" {
  var order = weighed(strong(120, upright(300, 400, 100), 1000))
  for i in 1..order.size by 2 { order[i] = Carton { ..order[i], length: 400, width: 300 } }

  expect plan(tonne, order).pallets.size == 1
}

test "layers of different heights fill a pallet, and one more carton starts another" {
  pallet = Pallet { ..tonne, max_height: 1300 }
  (count, counts): (Size, List<Int>) = each((26, [26]), (27, [26, 1]))
  result = plan(pallet, strong(count, carton(400, 400, 300), 5000))
  expect result.pallets.map(steps => steps.size) == counts
}

// So many sets of 16 strong cartons of 5 kg and 4 fragile ones of 3 kg.
fn topped_sets(sets: Size, like: Carton, fragile_bears: Int = 0) -> List<Carton> {
  fragile = Carton { ..like, weight: 3000, crush_limit: fragile_bears }
  strong(16 * sets, like, 5000) + List.filled(4 * sets, fragile)
}

test "each stop's fragile cartons top that stop's own pallet" {
  order = [1, 2, 3].flat_map(stop => topped_sets(1, Carton { ..upright(600, 400, 300), stop }))
  stops = plan(tonne, order).pallets.map(steps => steps.map(step => step.carton.stop))
  expect stops == [List.filled(20, 3), List.filled(20, 2), List.filled(20, 1)]
}

test "fragile cartons top a load that sticks out" {
  result = plan(Pallet { ..tonne, overhang: 10 }, topped_sets(3, upright(610, 405, 300)))
  expect result.pallets.map(steps => steps.size) == [20, 20, 20]
}

test "cartons that bear a gram less than their own weight go on top too" {
  result = plan(tonne, topped_sets(10, upright(600, 400, 300), fragile_bears: 2999))
  expect result.pallets.map(steps => steps.size) == List.filled(10, 20)
}
