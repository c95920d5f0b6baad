// Plans small orders on pallets that have an overhang.

import ../freight { Carton, Fleet, Pallet }
import ../pallets { Plan, plan, plan_route }
import ../samples { carton, euro, meter_high, roomy, upright, vans }

// Where each step goes, on each pallet.
fn places(result: Plan) -> List<List<(Int, Int, Int)>> {
  result.pallets.map(steps => {
    steps.map(step => (Int(step.space.x), Int(step.space.y), Int(step.space.z)))
  })
}

fn plan_alone(overhang: Int, only: Carton) -> Plan {
  plan(Pallet { ..meter_high, overhang }, [only])
}

const near_misses = List.filled(20, upright(610, 405, 300))

test "cartons that just miss the deck share a pallet, given enough overhang" {
  pallets = places(plan(Pallet { ..euro, overhang: each(10, 40) }, near_misses))
  expect pallets.size == 1 and pallets[0].size == 20
  expect pallets[0].all(((x, y, _)) => x is -10 | 600 and y is -5 | 400)
  expect plan(Pallet { ..euro, overhang: each(0, 9) }, near_misses).pallets.size == 2
}

test "a pallet that sticks out takes one place on a truck" {
  fleet = Fleet { ..vans, places: 1, payload: 3_000_000 }
  expect plan_route(Pallet { ..euro, overhang: 10 }, fleet, near_misses).trucks.size == 1
  expect plan_route(euro, fleet, near_misses).trucks.size == 2
}

test "a carton may stick out on all four sides" {
  large = upright(1240, 840, 100)
  expect places(plan_alone(20, large)) == [[(-20, -20, 0)]]
  expect plan_alone(19, large).left_off[0].reason == :too_large
}

test "a carton stays within the deck wherever it can" {
  expect places(plan_alone(20, upright(1200, 800, 500))) == [[(0, 0, 0)]]
  expect places(plan_alone(20, upright(1240, 800, 500))) == [[(-20, 0, 0)]]
  expect places(plan_alone(20, upright(1200, 803, 500))) == [[(0, -1, 0)]]
}

test "cartons that tile the deck don't stick out, and small ones only as far as it supports them" {
  tiles = List.filled(40, upright(400, 300, 300))
  expect plan(roomy, tiles) == plan(euro, tiles)

  // Each corner carton has 84% of its base on the deck. With 159 by 109, it would have 52%.
  low = Pallet { ..roomy, max_height: 100, max_weight: 1_000_000 }
  expect plan(low, List.filled(64, upright(152, 103, 100))).pallets.size == 1
  expect plan(low, List.filled(64, upright(159, 109, 100))).pallets.size == 2
}

test "the overhang counts toward fitting a carton on its side" {
  expect plan_alone(14, upright(400, 400, 1230)).left_off[0].reason == :too_large
  expect plan_alone(15, upright(400, 400, 1230)).left_off[0].reason == :only_fits_tipped

  result = plan_alone(15, carton(400, 400, 1230))
  expect places(result) == [[(-15, 0, 0)]]
  expect result.pallets[0][0].space.shape.height == 400
}

test "a panel sticks out, sooner than stand on its edge" {
  step = plan_alone(15, carton(1100, 30, 830)).pallets[0][0]
  expect step.space.shape.height == 30 and not step.needs_bracing
}

test "a small carton is set in from the edge of a load that sticks out" {
  small = upright(30, 30, 30)
  large = Carton { ..upright(1280, 880, 100), stop: 2 }
  fragile = Carton { ..large, width: 400, crush_limit: 0 }
  expect places(plan(roomy, [large, small])) == [[(-40, -40, 0), (0, 0, 100)]]
  expect places(plan(roomy, [fragile, small])) == [[(-40, 0, 0), (0, 400, 0)]]
}

test "a long carton goes beside a small one that's already on the deck" {
  long = upright(1280, 400, 100)
  order = [Carton { ..upright(30, 30, 30), stop: 2 }, long, long]
  expect places(plan(roomy, order)) == [[(0, 0, 0), (-40, 30, 0), (-40, 430, 0)]]
}

test "the largest overhang doesn't overflow" {
  (side, overhang) = (909_092, 45_454)
  pallet = Pallet { ..euro, length: side, width: side, max_height: 1_000_000, overhang }
  huge = upright(1_000_000, 1_000_000, 500_000)
  expect places(plan(pallet, [huge, huge]))
    == [[(-overhang, -overhang, 0), (-overhang, -overhang, 500_000)]]
}
