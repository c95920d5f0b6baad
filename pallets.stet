// Plans how to stack an order's cartons on pallets. Lengths are in millimeters, and weights are in
// grams.

// One panic would lose the whole order. This covers every module that the planner imports.
must not panic

import ./dispatch { Truck }
import ./freight { Carton, Fleet, Pallet, Reason, Step }
import ./loading
import ./rules
import ./search

// `index` is the carton's position in the order.
pub data LeftOff { index: Size, reason: Reason }

pub data Plan {
  pallets: List<List<Step>>,  // Each pallet's building sequence.
  left_off: List<LeftOff>,
}

pub data Route { trucks: List<Truck>, left_off: List<LeftOff> }

// Uses as many pallets of this kind as it takes. The same order always gets the same plan.
export fn plan(pallet: Pallet, cartons: [Carton]) -> Plan uses nothing {
  // Each pallet can be built as it's written, from this order's cartons.
  claim every steps in result.pallets {
    steps.size > 0 and rules.is_sound(pallet, steps) and rules.match_the_order(steps, cartons)
  }

  // The pallets are listed in the order that they go into the truck.
  claim rules.is_in_truck_order(result.pallets)

  // Each carton is listed exactly once.
  claim every index in 0..cartons.size {
    rules.times_placed(result.pallets, index) + result.left_off.count(left => left.index == index)
      == 1
  }

  // A carton is only left off if it couldn't go on an empty pallet, and the reason is true.
  claim every left in result.left_off {
    left.index < cartons.size
      and rules.reason_to_leave_off(pallet, cartons[left.index]) == left.reason
  }

  // Every order gets a plan.
  claim never panics
  claim terminates

  (to_load, left_off) = sort_out(pallet, none, cartons)
  var waiting = to_load

  // No order needs more than a pallet for each carton.
  pallets = loading.fill_pallets(pallet, cartons, edit waiting, most: waiting.size)
  Plan { pallets, left_off }
}

// Divides an order among a fleet's trucks. The first truck takes the lowest stops.
export fn plan_route(pallet: Pallet, fleet: Fleet, cartons: [Carton]) -> Route uses nothing {
  // Each truck is within its places and its payload, and keeps all of a plan's rules.
  claim result.trucks.size <= fleet.trucks
  claim every truck in result.trucks { rules.is_a_truckload(pallet, fleet, cartons, truck.pallets) }

  claim rules.is_in_route_order(result.trucks, cartons)

  // A stop that fits one truck arrives whole, or stays behind whole.
  claim dispatch.keeps_stops_whole(
    pallet,
    fleet,
    cartons,
    sort_out(pallet, fleet, cartons).0,
    result.trucks,
  )

  // Each carton is listed exactly once.
  claim every index in 0..cartons.size {
    rules.times_carried(result.trucks, index) + result.left_off.count(left => left.index == index)
      == 1
  }

  // Each reason is true. There's only no room if every truck is used, and none for a higher stop.
  claim every left in result.left_off {
    left.index < cartons.size
      and left.reason
        == (rules.reason_not_to_ship(pallet, fleet, cartons[left.index]) else :no_room)
      and if left.reason == :no_room {
        result.trucks.size == fleet.trucks and every truck in result.trucks {
          rules.ends_by(truck, cartons, cartons[left.index].stop)
        }
      }
  }

  claim every at in 1..result.left_off.size {
    result.left_off[at - 1].index <= result.left_off[at].index
  }

  // Every order gets a route.
  claim never panics
  claim terminates

  (to_load, refused) = sort_out(pallet, fleet, cartons)
  var waiting = to_load
  trucks = dispatch.load_trucks(pallet, fleet, cartons, edit waiting)
  var left_off = refused + waiting.map(index => LeftOff { index, reason: :no_room })
  left_off.sort_by(left => left.index)
  Route { trucks, left_off }
}

// Returns the indexes of the cartons that can go, in loading order, and those that are left off.
fn sort_out(pallet: Pallet, any_fleet: Fleet?, cartons: [Carton]) -> (List<Size>, List<LeftOff>) {
  claim rules.can_all_go(pallet, cartons, result.0) and rules.is_in_loading_order(cartons, result.0)
  claim if any_fleet is some(fleet) { rules.can_carry_each(fleet, cartons, result.0) }
  claim every i: Int { result.0.count(index => index == i) <= 1 }
  claim every i in 0..cartons.size {
    result.0.count(index => index == i) + result.1.count(left => left.index == i) == 1
  }

  claim every left in result.1 {
    left.index < cartons.size
      and rules.reason_not_to_ship(pallet, any_fleet, cartons[left.index]) == left.reason
  }

  var waiting = List<Size>(), left_off = List<LeftOff>()
  for index, carton in cartons {
    invariant every i in 0..cartons.size {
      waiting.count(other => other == i) + left_off.count(left => left.index == i) == Int(i < index)
    }

    match pallet.reason_to_leave_off(carton) {
      some(reason) => left_off.push(LeftOff { index, reason })
      none if any_fleet is some(fleet) and carton.weight > fleet.payload - fleet.pallet_weight => {
        left_off.push(LeftOff { index, reason: :too_heavy_for_truck })
      }
      none => waiting.push(index)
    }
  }

  loading.sort_for_loading(edit waiting, cartons)
  (waiting, left_off)
}
