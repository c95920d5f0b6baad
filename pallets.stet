// Plans how to stack an order's cartons on pallets. Lengths are in millimeters, and weights are in
// grams.

// One panic would lose the whole order. This covers every module that the planner imports.
must not panic

import ./freight { Carton, Pallet, Reason, Step }
import ./rules
import ./search
import ./stack { Stack }

// `index` is the carton's position in the order.
pub data LeftOff { index: Size, reason: Reason }

pub data Plan {
  pallets: List<List<Step>>,  // Each pallet's building sequence.
  left_off: List<LeftOff>,
}

// Uses as many pallets of this kind as it takes. The same order always gets the same plan.
export fn plan(pallet: Pallet, cartons: [Carton]) -> Plan uses nothing {
  // Each pallet can be built as it's written, from this order's cartons.
  claim every steps in result.pallets {
    steps.size > 0 and rules.is_sound(pallet, steps) and rules.match_the_order(steps, cartons)
  }

  // The pallets are listed in the order that they go into the truck.
  claim rules.is_in_truck_order(result.pallets)

  // Each carton is listed exactly once.
  claim every index in 0..cartons.size {
    rules.times_placed(result.pallets, index) + result.left_off.count(left => left.index == index)
      == 1
  }

  // A carton is only left off if it couldn't go on an empty pallet, and the reason is true.
  claim every left in result.left_off {
    left.index < cartons.size
      and rules.reason_to_leave_off(pallet, cartons[left.index]) == left.reason
  }

  // Every order gets a plan.
  claim never panics
  claim terminates

  (to_load, left_off) = sort_out(pallet, cartons)
  var waiting = to_load
  var pallets = List<List<Step>>()
  while not waiting.is_empty() {
    decreases waiting.size

    // This is why each new pallet takes at least one carton.
    invariant rules.can_all_go(pallet, cartons, waiting)
    invariant every i in 0..cartons.size {
      rules.times_placed(pallets, i)
          + waiting.count(other => other == i)
          + left_off.count(left => left.index == i)
        == 1
    }

    // Nothing that's still waiting is for a later stop than a carton that's been loaded.
    invariant rules.is_in_loading_order(cartons, waiting) and rules.is_in_truck_order(pallets)
    invariant every steps in pallets {
      every step in steps {
        every index in waiting { cartons[index].stop <= step.carton.stop }
      }
    }

    stack = search.fill_pallet(pallet, cartons, waiting)
    prove every at in 0..stack.steps.size {
      every place in 0..waiting.size {
        if cartons[waiting[place]].stop > stack.steps[at].carton.stop {
          stack.steps.any(step => step.index == waiting[place])
        }
      }
    } by {
      later_stops_are_all_on(stack.steps, cartons, waiting, at)
    }

    remove_placed(edit waiting, stack)
    pallets.push(stack.steps)
  }

  Plan { pallets, left_off }
}

// Returns the indexes of the cartons that can go, in loading order, and those that are left off.
fn sort_out(pallet: Pallet, cartons: [Carton]) -> (List<Size>, List<LeftOff>) {
  claim rules.can_all_go(pallet, cartons, result.0) and rules.is_in_loading_order(cartons, result.0)
  claim every i: Int { result.0.count(index => index == i) <= 1 }
  claim every i in 0..cartons.size {
    result.0.count(index => index == i) + result.1.count(left => left.index == i) == 1
  }

  claim every left in result.1 {
    left.index < cartons.size
      and rules.reason_to_leave_off(pallet, cartons[left.index]) == left.reason
  }

  var waiting = List<Size>(), left_off = List<LeftOff>()
  for index, carton in cartons {
    invariant every i in 0..cartons.size {
      waiting.count(other => other == i) + left_off.count(left => left.index == i) == Int(i < index)
    }

    match pallet.reason_to_leave_off(carton) {
      some(reason) => left_off.push(LeftOff { index, reason })
      none => waiting.push(index)
    }
  }

  search.sort_for_loading(edit waiting, cartons)
  (waiting, left_off)
}

fn remove_placed(edit waiting: List<Size>, stack: Stack) {
  proved require every step in stack.steps { waiting.has(step.index) }
  proved require every i: Int { waiting.count(index => index == i) <= 1 }
  claim if stack.steps.size > 0 { waiting.size < (old waiting).size }
  claim every index in waiting { (old waiting).has(index) }
  claim every i: Int {
    waiting.count(index => index == i) + stack.steps.count(step => step.index == i)
      == (old waiting).count(index => index == i)
  }

  placed = Set.of(stack.steps.map(step => step.index))
  waiting.retain(index => not placed.has(index))

  // Splitting the count this way keeps the proof's search short.
  prove every i: Int { placed.has(i) == stack.steps.any(step => step.index == i) }
  prove every i: Int {
    stack.steps.count(step => step.index == i) == Int(placed.has(i))
  }

  prove every i: Int {
    waiting.count(index => index == i)
      == if placed.has(i) { 0 } else { (old waiting).count(index => index == i) }
  }
}

// When a stop begins, there have been as many steps as there are cartons for later stops, and each
// took a different one of those.
proof fn later_stops_are_all_on(steps: [Step], cartons: [Carton], waiting: [Size], at: Int) {
  require rules.is_in_loading_order(cartons, waiting), rules.draws_from(steps, cartons, waiting)
  require steps.all_distinct(step => step.index), 0 <= at < steps.size
  claim every index in waiting {
    if cartons[index].stop > steps[at].carton.stop { steps.any(step => step.index == index) }
  }

  if at > 0 and steps[at - 1].carton.stop == steps[at].carton.stop {
    later_stops_are_all_on(steps, cartons, waiting, at - 1)
  } else {
    pigeonhole(steps[..at], step => step.index, waiting[..at])
  }
}
