// Loads one truck after another from the cartons that are waiting.

part proofs/dispatch

import ./freight { Carton, Fleet, Pallet, Step }
import ./loading
import ./rules

// Each pallet's building sequence, in the order that they go into the truck.
pub data Truck { pallets: List<List<Step>> }

// Its cartons' positions in the order.
fn Truck.indexes(self) -> Set<Size> {
  claim every index: Size { result.has(index) == rules.carries(self, index) }

  Set.of(@pallets.flat_map(steps => steps.map(step => step.index)))
}

// A stop is only split if an empty truck that's offered just its cartons leaves some behind.
pub spec fn keeps_stops_whole(
  pallet: Pallet,
  fleet: Fleet,
  cartons: [Carton],
  waiting: [Size],
  trucks: [Truck],
) -> Bool {
  opaque
  every truck in trucks {
    every stop: Int {
      if rules.splits(truck, rules.for_stop(cartons, waiting, stop)) {
        needs_several_trucks(pallet, fleet, cartons, rules.for_stop(cartons, waiting, stop))
      }
    }
  }
}

// No list in a running program has more items, so this leaves out no order. A proof's lists have no
// limit, and have to be within this one to be passed to real code, such as `load_stop`.
const longest_list = 1 << 48

spec fn needs_several_trucks(
  pallet: Pallet,
  fleet: Fleet,
  cartons: [Carton],
  indexes: [Size],
) -> Bool {
  opaque
  0 < indexes.size <= longest_list
    and cartons.size <= longest_list
    and rules.is_a_queue(pallet, cartons, indexes)
    and rules.can_carry_each(fleet, cartons, indexes)
    and if load_stop(pallet, fleet, cartons, indexes) returns truck {
      indexes.any(index => not rules.carries(truck, index))
    }
}

// Stops when nothing is waiting, or the trucks run out. That's the only use of how many there are,
// so hiring another never changes a load.
pub fn load_trucks(
  pallet: Pallet,
  fleet: Fleet,
  cartons: [Carton],
  edit waiting: List<Size>,
) -> List<Truck> {
  proved require rules.is_a_queue(pallet, cartons, waiting)
  proved require rules.can_carry_each(fleet, cartons, waiting)
  claim result.size <= fleet.trucks and (waiting.is_empty() or result.size == fleet.trucks)
  claim every truck in result { rules.is_a_truckload(pallet, fleet, cartons, truck.pallets) }
  claim every i: Int {
    rules.times_carried(result, i) + waiting.count(index => index == i)
      == (old waiting).count(index => index == i)
  }

  claim every index in waiting { (old waiting).has(index) }
  claim keeps_stops_whole(pallet, fleet, cartons, old waiting, result)
  claim rules.is_in_route_order(result, cartons)
  claim every truck in result {
    every index in waiting { rules.ends_by(truck, cartons, cartons[index].stop) }
  }

  // The whole order may fit one truck even though its first few stops don't.
  var all = copy waiting
  pallets = loading.fill_pallets(pallet, cartons, edit all, most: waiting.size)
  if 0 < pallets.size <= most_pallets(fleet, cartons, waiting) {
    proof no_stop_is_split(pallet, fleet, cartons, waiting, 0, Truck { pallets })
    waiting.clear()
    return [Truck { pallets }]
  }

  needs = places_needed(pallets, cartons)
  var trucks = List<Truck>()
  while not waiting.is_empty() and trucks.size < fleet.trucks {
    decreases fleet.trucks - trucks.size

    invariant rules.is_a_queue(pallet, cartons, waiting)
      and rules.can_carry_each(fleet, cartons, waiting)
    invariant every truck in trucks { rules.is_a_truckload(pallet, fleet, cartons, truck.pallets) }
    invariant every i: Int {
      rules.times_carried(trucks, i) + waiting.count(index => index == i)
        == (old waiting).count(index => index == i)
    }

    invariant rules.is_in_route_order(trucks, cartons)
    invariant every truck in trucks {
      every index in waiting { rules.ends_by(truck, cartons, cartons[index].stop) }
    }

    invariant keeps_stops_whole(pallet, fleet, cartons, old waiting, trucks)
    invariant has_whole_stops(pallet, fleet, cartons, old waiting, waiting)

    truck = load_next(pallet, fleet, cartons, waiting, needs)
    loaded = truck.indexes()
    proof one_more_truck(pallet, fleet, cartons, old waiting, waiting, trucks, truck, loaded)
    waiting.retain(index => not loaded.has(index))
    trucks.push(truck)
  }

  trucks
}

// Loads an empty truck with the lowest stops, whose cartons are at the end of the line.
fn load_next(
  pallet: Pallet,
  fleet: Fleet,
  cartons: [Carton],
  waiting: [Size],
  needs: [F64],
) -> Truck {
  proved require rules.is_a_queue(pallet, cartons, waiting) and waiting.size > 0
  proved require needs.size == cartons.size
  proved require rules.can_carry_each(fleet, cartons, waiting)
  claim rules.is_a_truckload(pallet, fleet, cartons, result.pallets)
  claim rules.is_loaded_from(result, waiting)
  claim keeps_stops_whole(pallet, fleet, cartons, waiting, [result])
  claim every index in waiting {
    rules.carries(result, index) or rules.ends_by(result, cartons, cartons[index].stop)
  }

  starts = stop_starts(cartons, waiting)
  stops = starts.size
  lowest = waiting[starts[stops - 1]..]
  var truck = load_stop(pallet, fleet, cartons, lowest)
  loaded = truck.indexes()
  if not lowest.all(index => loaded.has(index)) {
    proof only_the_lowest_is_split(pallet, fleet, cartons, waiting, starts[stops - 1], truck)
    return truck
  }

  // Each try plans a truckload, so adding one stop at a time would be too slow. This strides away
  // from a guess, and then closes in, until one more stop is known not to fit.
  var taken = 1, too_many = stops + 1, stride = 1
  first = guess_first(fleet, waiting, needs)
  var guess = starts.count(start => start >= first)
  while too_many - taken > 1 {
    decreases too_many - taken

    invariant 1 <= taken < too_many <= stops + 1 and 1 <= stride <= stops
    invariant rules.is_a_truckload(pallet, fleet, cartons, truck.pallets)
    invariant every i: Int {
      rules.times_placed(truck.pallets, i)
        == waiting[starts[stops - taken]..].count(index => index == i)
    }

    tried = guess.clamp(taken + 1, too_many - 1)
    if load_whole(pallet, fleet, cartons, waiting[starts[stops - tried]..]) is some(fuller) {
      (truck, taken) = (fuller, tried)
      guess = min(tried + stride, (taken + too_many) / 2)
    } else {
      too_many = tried
      guess = max(tried - stride, (taken + too_many) / 2)
    }

    stride = min(2 * stride, stops)
  }

  proof no_stop_is_split(pallet, fleet, cartons, waiting, starts[stops - taken], truck)
  truck
}

// Roughly how much of a truck's place each carton needs, going by how many are on its pallet in
// this plan.
fn places_needed(pallets: [List<Step>], cartons: [Carton]) -> List<F64> {
  proved require every steps in pallets { rules.match_the_order(steps, cartons) }
  claim result.size == cartons.size

  var needs = List.filled(cartons.size, 0.0)
  for steps in pallets {
    for step in steps { needs[step.index] = 1.0 / F64(steps.size) }
  }

  needs
}

// Guesses how far back in the line a truck's places will reach.
fn guess_first(fleet: Fleet, waiting: [Size], needs: [F64]) -> Int {
  proved require every index in waiting { index < needs.size }

  var places = 0.0
  for at, index in reverse waiting {
    places += needs[index]
    if places > F64(fleet.places) { return at + 1 }
  }

  0
}

// Where each stop begins in the line.
fn stop_starts(cartons: [Carton], waiting: [Size]) -> List<Size> {
  proved require rules.is_in_loading_order(cartons, waiting)
  claim (result.size > 0) == (waiting.size > 0)
  claim every start in result {
    start < waiting.size
      and (start == 0 or cartons[waiting[start - 1]].stop != cartons[waiting[start]].stop)
  }

  claim if result.last() is some(start) {
    every at in start..waiting.size { cartons[waiting[at]].stop == cartons[waiting[start]].stop }
  }

  var starts = List<Size>()
  for at, index in waiting {
    if at == 0 or cartons[waiting[at - 1]].stop != cartons[index].stop { starts.push(at) }
  }

  starts
}

// Loads an empty truck with all of one stop's cartons, or else with as many as the search can.
fn load_stop(pallet: Pallet, fleet: Fleet, cartons: [Carton], waiting: [Size]) -> Truck {
  proved require rules.is_a_queue(pallet, cartons, waiting)
  proved require rules.can_carry_each(fleet, cartons, waiting) and waiting.size > 0
  claim rules.is_a_truckload(pallet, fleet, cartons, result.pallets)
  claim rules.is_loaded_from(result, waiting)

  load_whole(pallet, fleet, cartons, waiting) else load_part(pallet, fleet, cartons, waiting)
}

// Plans these cartons as if there were no fleet. It's none if that plan is over a truck's limits.
fn load_whole(pallet: Pallet, fleet: Fleet, cartons: [Carton], waiting: [Size]) -> Truck? {
  proved require rules.is_a_queue(pallet, cartons, waiting) and waiting.size > 0
  claim if result is some(truck) {
    rules.is_a_truckload(pallet, fleet, cartons, truck.pallets) and every i: Int {
      rules.times_placed(truck.pallets, i) == waiting.count(index => index == i)
    }
  }

  var left = copy waiting
  pallets = loading.fill_pallets(pallet, cartons, edit left, most_pallets(fleet, cartons, waiting))
  if left.is_empty() { Truck { pallets } } else { none }
}

// The most pallets that a truck could carry these cartons on. It's 0 if they're too heavy for it.
fn most_pallets(fleet: Fleet, cartons: [Carton], waiting: [Size]) -> Int {
  proved require every index in waiting { index < cartons.size and cartons[index].weight > 0 }
  claim result >= 0
  claim every count: Int {
    if count > 0 {
      (count <= result)
        == (count <= fleet.places
          and rules.weight_waiting(cartons, waiting) + count * fleet.pallet_weight <= fleet.payload)
    }
  }

  var spare: Int = fleet.payload
  for index in waiting {
    spare -= cartons[index].weight
    if spare < 0 { return 0 }
  }

  if fleet.pallet_weight == 0 { return fleet.places }
  min(fleet.places, spare / fleet.pallet_weight)
}

// Adds pallets until the places or the payload run out, and builds each as light as it has to be.
fn load_part(pallet: Pallet, fleet: Fleet, cartons: [Carton], waiting: [Size]) -> Truck {
  proved require rules.is_a_queue(pallet, cartons, waiting)
  proved require rules.can_carry_each(fleet, cartons, waiting) and waiting.size > 0
  claim rules.is_a_truckload(pallet, fleet, cartons, result.pallets)
  claim rules.is_loaded_from(result, waiting)

  var pallets = List<List<Step>>(), left = copy waiting, spare: Int = fleet.payload
  while pallets.size < fleet.places {
    decreases fleet.places - pallets.size

    invariant 0
      <= spare
      == fleet.payload - rules.weight_on(pallets) - pallets.size * fleet.pallet_weight
    invariant rules.is_a_queue(pallet, cartons, left)
      and rules.can_be_loaded(pallet, cartons, pallets)
    invariant if pallets.is_empty() { left == waiting }
    invariant every i: Int {
      rules.times_placed(pallets, i) + left.count(index => index == i)
        <= waiting.count(index => index == i)
    }

    invariant every steps in pallets {
      every step in steps {
        every index in left { cartons[index].stop <= step.carton.stop }
      }
    }

    max_weight = min(pallet.max_weight, spare - fleet.pallet_weight)
    left.retain(index => cartons[index].weight <= max_weight)
    if left.is_empty() { break }

    lighter = Pallet { ..pallet, max_weight }
    steps = loading.fill_pallets(lighter, cartons, edit left, most: 1)[0]
    proof a_lighter_load_is_sound(pallet, lighter, steps)
    prove rules.keeps_limits(lighter, steps)
    prove every step in steps { step.carton.weight > 0 }
    prove steps.sum(step => step.carton.weight) <= max_weight
    spare -= fleet.pallet_weight + steps.sum(step => step.carton.weight)
    pallets.push(steps)
  }

  Truck { pallets }
}
