// Fills one pallet after another from the cartons that are waiting.

part proofs/loading

import ./freight { Carton, Pallet, Step }
import ./rules
import ./search
import ./stack { Stack }

// Stops when nothing is waiting, or after `most` pallets. That doesn't change how any is built.
pub fn fill_pallets(
  pallet: Pallet,
  cartons: [Carton],
  edit waiting: List<Size>,
  most: Int,
) -> List<List<Step>> {
  proved require rules.is_a_queue(pallet, cartons, waiting) and most >= 0
  claim rules.can_be_loaded(pallet, cartons, result)
  claim every i: Int {
    rules.times_placed(result, i) + waiting.count(index => index == i)
      == (old waiting).count(index => index == i)
  }

  claim rules.weight_on(result) + rules.weight_waiting(cartons, waiting)
    == rules.weight_waiting(cartons, old waiting)

  claim every index in waiting { (old waiting).has(index) }
  claim every steps in result {
    every step in steps { (old waiting).has(step.index) }
  }

  // What's still waiting could go on further pallets, in the same truck.
  claim rules.is_a_queue(pallet, cartons, waiting)
  claim every steps in result {
    every step in steps {
      every index in waiting { cartons[index].stop <= step.carton.stop }
    }
  }

  claim result.size <= most
  claim waiting.is_empty() or result.size == most < (old waiting).size

  var pallets = List<List<Step>>()
  while not waiting.is_empty() and pallets.size < most {
    decreases waiting.size

    // This is why each new pallet takes at least one carton.
    invariant rules.can_all_go(pallet, cartons, waiting)
    invariant pallets.size + waiting.size <= (old waiting).size
    invariant every i: Int {
      rules.times_placed(pallets, i) + waiting.count(index => index == i)
        == (old waiting).count(index => index == i)
    }

    invariant rules.weight_on(pallets) + rules.weight_waiting(cartons, waiting)
      == rules.weight_waiting(cartons, old waiting)

    // Nothing that's still waiting is for a later stop than a carton that's been loaded.
    invariant rules.is_in_loading_order(cartons, waiting) and rules.is_in_truck_order(pallets)
    invariant every steps in pallets {
      every step in steps {
        every index in waiting { cartons[index].stop <= step.carton.stop }
      }
    }

    stack = search.fill_pallet(pallet, cartons, waiting)
    proof no_later_stop_waits(stack.steps, cartons, waiting)
    spec before = waiting
    remove_placed(edit waiting, stack)
    proof no_weight_is_lost(stack.steps, cartons, before, waiting)
    pallets.push(stack.sequence())
  }

  pallets
}

fn remove_placed(edit waiting: List<Size>, stack: Stack) {
  proved require every step in stack.steps { waiting.has(step.index) }
  proved require every i: Int { waiting.count(index => index == i) <= 1 }
  claim if stack.steps.size > 0 { waiting.size < (old waiting).size }
  claim every index in waiting { (old waiting).has(index) }
  claim every i: Int {
    waiting.count(index => index == i) + stack.steps.count(step => step.index == i)
      == (old waiting).count(index => index == i)
  }

  placed = Set.of(stack.steps.map(step => step.index))
  waiting.retain(index => not placed.has(index))
  proof each_is_placed_or_left(stack.steps, placed, old waiting, waiting)
}

// The last stop comes first, and then the largest cartons. Identical cartons end up together.
pub fn sort_for_loading(edit waiting: List<Size>, cartons: [Carton]) {
  proved require every index in waiting {
    index < cartons.size and rules.is_in_range(cartons[index])
  }

  claim is_permutation(waiting, old waiting)
  claim rules.is_in_loading_order(cartons, waiting)

  waiting.sort_by(index => sort_key(cartons[index]))
}

// Among a stop's cartons of one size, the weakest have to come last. `tiling.build` relies on that
// to put them on top. ~ reverses the stops as - would, but can't overflow.
fn sort_key(carton: Carton) -> (Int, Int, Int, Int, Int, Int, Bool) {
  proved require rules.is_in_range(carton)

  Carton { length, width, weight, crush_limit, stop, must_stay_upright, .. } = carton
  (~stop, -carton.volume(), -crush_limit, -weight, -length, -width, not must_stay_upright)
}
