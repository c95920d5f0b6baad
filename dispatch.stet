// Loads one truck from the cartons that are waiting. Nothing here reads how many trucks there are,
// so hiring another never changes a load.

import ./freight { Carton, Fleet, Pallet, Step }
import ./loading
import ./rules

// Each pallet's building sequence, in the order that they go into the truck.
pub data Truck { pallets: List<List<Step>> }

// Its cartons' positions in the order.
pub fn Truck.indexes(self) -> Set<Size> {
  Set.of(@pallets.flat_map(steps => steps.map(step => step.index)))
}

// Loads an empty truck with the lowest stops, whose cartons are at the end of the line.
pub fn load_next(pallet: Pallet, fleet: Fleet, cartons: [Carton], waiting: [Size]) -> Truck {
  proved require rules.is_a_queue(pallet, cartons, waiting) and waiting.size > 0

  // Everything may fit even though a part of it doesn't, so that's tried first.
  starts = stop_starts(cartons, waiting)
  if starts.size > 1 and load_whole(pallet, fleet, cartons, waiting) is some(truck) { return truck }

  var too_many = 0, taken = starts.size - 1
  lowest = waiting[starts[taken]..]
  var truck = load_stop(pallet, fleet, cartons, lowest)
  if not truck.indexes().has_all(Set.of(lowest)) { return truck }

  // Each try plans a truckload, so adding one stop at a time would be too slow. This still ends
  // with a truck that has tried the next stop, and can't take it.
  while taken - too_many > 1 {
    decreases taken - too_many

    tried = (too_many + taken) / 2
    match load_whole(pallet, fleet, cartons, waiting[starts[tried]..]) {
      some(fuller) => (truck, taken) = (fuller, tried)
      none => too_many = tried
    }
  }

  truck
}

// Where each stop begins in the line.
fn stop_starts(cartons: [Carton], waiting: [Size]) -> List<Size> {
  proved require rules.is_in_loading_order(cartons, waiting)

  var starts = List<Size>()
  for at, index in waiting {
    if at == 0 or cartons[waiting[at - 1]].stop != cartons[index].stop { starts.push(at) }
  }

  starts
}

// Loads an empty truck with all of one stop's cartons, or else with as many as the search can.
fn load_stop(pallet: Pallet, fleet: Fleet, cartons: [Carton], waiting: [Size]) -> Truck {
  proved require rules.is_a_queue(pallet, cartons, waiting)

  load_whole(pallet, fleet, cartons, waiting) else fill(pallet, fleet, cartons, waiting)
}

// Plans these cartons as if there were no fleet. It's none if that plan is over a truck's limits.
fn load_whole(pallet: Pallet, fleet: Fleet, cartons: [Carton], waiting: [Size]) -> Truck? {
  proved require rules.is_a_queue(pallet, cartons, waiting)

  var spare: Int = fleet.payload
  for index in waiting {
    spare -= cartons[index].weight
    if spare < 0 { return none }
  }

  most = if fleet.pallet_weight == 0 {
    fleet.places
  } else {
    min(fleet.places, spare / fleet.pallet_weight)
  }

  var left = copy waiting
  pallets = loading.fill_pallets(pallet, cartons, edit left, most)
  if left.is_empty() { Truck { pallets } } else { none }
}

// Adds pallets until the places or the payload run out, and builds each as light as it has to be.
fn fill(pallet: Pallet, fleet: Fleet, cartons: [Carton], waiting: [Size]) -> Truck {
  proved require rules.is_a_queue(pallet, cartons, waiting)

  var pallets = List<List<Step>>(), left = copy waiting, spare: Int = fleet.payload
  while pallets.size < fleet.places {
    decreases fleet.places - pallets.size

    max_weight = min(pallet.max_weight, spare - fleet.pallet_weight)
    left.retain(index => cartons[index].weight <= max_weight)
    if left.is_empty() { break }

    steps = loading.fill_pallets(Pallet { ..pallet, max_weight }, cartons, edit left, most: 1)[0]
    spare -= fleet.pallet_weight + steps.sum(step => step.carton.weight)
    pallets.push(steps)
  }

  Truck { pallets }
}
