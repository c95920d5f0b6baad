// The rules that a plan keeps, stated for the claims. None of this runs, and it calls none of the
// code that it judges.

import ./deck { DeckPosition }
import ./dispatch { Truck }
import ./freight { Carton, Fleet, Pallet, Reason, Shape, Space, Step, longest_side }

spec fn fits(pallet: Pallet, length: Int, width: Int, height: Int) -> Bool {
  length <= pallet.length + 2 * pallet.overhang
    and width <= pallet.width + 2 * pallet.overhang
    and height <= pallet.max_height
}

spec fn fits_standing(pallet: Pallet, a: Int, b: Int, height: Int) -> Bool {
  fits(pallet, a, b, height) or fits(pallet, b, a, height)
}

// This is none for a carton that could go on an empty pallet.
pub spec fn reason_to_leave_off(pallet: Pallet, carton: Carton) -> Reason? {
  Carton { length, width, height, weight, crush_limit, .. } = carton
  fits_tipped =
    fits_standing(pallet, length, height, width) or fits_standing(pallet, width, height, length)

  if length <= 0 or width <= 0 or height <= 0 or weight <= 0 or crush_limit < 0 {
    :bad_measurements
  } else if weight > pallet.max_weight {
    :too_heavy
  } else if fits_standing(pallet, length, width, height) {
    none
  } else if not fits_tipped {
    :too_large
  } else if carton.must_stay_upright {
    :only_fits_tipped
  } else {
    none
  }
}

// This is none for a carton that could go on an empty pallet, in an empty truck of any fleet given.
pub spec fn reason_not_to_ship(pallet: Pallet, any_fleet: Fleet?, carton: Carton) -> Reason? {
  if reason_to_leave_off(pallet, carton) is some(reason) { return reason }
  fleet = any_fleet else return none
  if carton.weight + fleet.pallet_weight > fleet.payload { :too_heavy_for_truck } else { none }
}

pub spec fn can_go(pallet: Pallet, carton: Carton) -> Bool {
  reason_to_leave_off(pallet, carton) is none
}

pub spec fn can_all_go(pallet: Pallet, cartons: [Carton], waiting: [Size]) -> Bool {
  every index in waiting { index < cartons.size and can_go(pallet, cartons[index]) }
}

// It's properly measured, and small enough for the largest pallet.
pub spec fn is_in_range(carton: Carton) -> Bool {
  0 < carton.length <= longest_side
    and 0 < carton.width <= longest_side
    and 0 < carton.height <= longest_side
    and carton.weight > 0
    and carton.crush_limit >= 0
}

pub spec fn times_placed(pallets: [List<Step>], index: Int) -> Int {
  pallets.sum(steps => steps.count(step => step.index == index))
}

// Each step describes its carton as the order does.
pub spec fn match_the_order(steps: [Step], cartons: [Carton]) -> Bool {
  every step in steps {
    step.index < cartons.size and step.carton == cartons[step.index]
  }
}

// The last stop's cartons are first in line.
pub spec fn is_in_loading_order(cartons: [Carton], waiting: [Size]) -> Bool {
  (every index in waiting { index < cartons.size }) and every later in 0..waiting.size {
    every earlier in 0..later {
      cartons[waiting[earlier]].stop >= cartons[waiting[later]].stop
    }
  }
}

// The waiting cartons can all go, and each is in line once, in loading order.
pub spec fn is_a_queue(pallet: Pallet, cartons: [Carton], waiting: [Size]) -> Bool {
  can_all_go(pallet, cartons, waiting)
    and is_in_loading_order(cartons, waiting)
    and every i: Int { waiting.count(index => index == i) <= 1 }
}

// The steps are for waiting cartons, and their stops read just as those at the head of the line do.
pub spec fn draws_from(steps: [Step], cartons: [Carton], waiting: [Size]) -> Bool {
  match_the_order(steps, cartons) and steps.size <= waiting.size and every at, step in steps {
    waiting.has(step.index) and cartons.get(waiting[at])?.stop == step.carton.stop
  }
}

// Each pallet can be built from this order's cartons, and they can go into a truck as they're
// listed.
pub spec fn can_be_loaded(pallet: Pallet, cartons: [Carton], pallets: [List<Step>]) -> Bool {
  is_in_truck_order(pallets) and every steps in pallets {
    steps.size > 0 and is_sound(pallet, steps) and match_the_order(steps, cartons)
  }
}

// Everything that has to be true of one pallet's building sequence.
pub spec fn is_sound(pallet: Pallet, steps: [Step]) -> Bool {
  opaque
  is_sound_on(pallet, DeckPosition { x: 0, y: 0 }, steps)
}

// While a load is being planned, the deck's corner may be somewhere else.
pub spec fn is_sound_on(pallet: Pallet, deck: DeckPosition, steps: [Step]) -> Bool {
  keeps_limits(pallet, steps)
    and suits_the_deck(pallet, deck, steps)
    and has_clear_paths(steps)
    and is_well_supported(steps)
    and topples_nothing(pallet, steps)
    and crushes_nothing(steps)
    and is_in_delivery_order(steps)
}

// The pallet's limits

pub spec fn keeps_limits(pallet: Pallet, steps: [Step]) -> Bool {
  steps.sum(step => step.carton.weight) <= pallet.max_weight and every step in steps {
    step.carton.weight > 0
      and top(step.space) <= pallet.max_height
      and keeps_its_shape(step.carton, step.space.shape)
  }
}

// The carton may be turned to this shape, and then fits on an empty pallet.
pub spec fn is_a_way_to_load(pallet: Pallet, carton: Carton, shape: Shape) -> Bool {
  fits(pallet, shape.length, shape.width, shape.height) and keeps_its_shape(carton, shape)
}

pub spec fn top(space: Space) -> Int { space.z + space.shape.height }

pub spec fn keeps_its_shape(carton: Carton, shape: Shape) -> Bool {
  Carton { length, width, height, must_stay_upright, .. } = carton
  sides = (Int(shape.length), Int(shape.width), Int(shape.height))
  is_upright = sides == (length, width, height) or sides == (width, length, height)
  is_tipped = sides == (length, height, width)
    or sides == (height, length, width)
    or sides == (width, height, length)
    or sides == (height, width, length)

  is_upright or (is_tipped and not must_stay_upright)
}

// The deck

pub spec fn suits_the_deck(pallet: Pallet, deck: DeckPosition, steps: [Step]) -> Bool {
  opaque
  is_longer_or_within(pallet, deck, steps)
    and is_wider_or_within(pallet, deck, steps)
    and every step in steps {
      is_within_overhang(pallet, deck, step.space) and is_over_the_deck(pallet, deck, step.space)
    }
}

pub spec fn is_within_overhang(pallet: Pallet, deck: DeckPosition, space: Space) -> Bool {
  is_within(space.x - deck.x, space.shape.length, pallet.length, pallet.overhang)
    and is_within(space.y - deck.y, space.shape.width, pallet.width, pallet.overhang)
}

// A range goes no more than this margin past either end of one side of the deck.
spec fn is_within(start: Int, size: Int, side: Int, margin: Int) -> Bool {
  -margin <= start and start + size <= side + margin
}

// A load that's no longer than the deck stays within its length.
pub spec fn is_longer_or_within(pallet: Pallet, deck: DeckPosition, steps: [Step]) -> Bool {
  is_longer_than(steps, pallet.length) or every step in steps {
    is_within(step.space.x - deck.x, step.space.shape.length, pallet.length, 0)
  }
}

pub spec fn is_wider_or_within(pallet: Pallet, deck: DeckPosition, steps: [Step]) -> Bool {
  is_wider_than(steps, pallet.width) or every step in steps {
    is_within(step.space.y - deck.y, step.space.shape.width, pallet.width, 0)
  }
}

spec fn is_longer_than(steps: [Step], length: Int) -> Bool {
  any near in steps {
    any far in steps { far.space.x + far.space.shape.length - near.space.x > length }
  }
}

spec fn is_wider_than(steps: [Step], width: Int) -> Bool {
  any near in steps {
    any far in steps { far.space.y + far.space.shape.width - near.space.y > width }
  }
}

// The room past the deck's edges holds nothing up. So the middle of each quarter of a carton's base
// is over the deck, and a carton that stands on the deck has three quarters of its base there.
pub spec fn is_over_the_deck(pallet: Pallet, deck: DeckPosition, space: Space) -> Bool {
  Shape { length, width, .. } = space.shape
  (x, y) = (space.x - deck.x, space.y - deck.y)
  contact = common(x, length, 0, pallet.length) * common(y, width, 0, pallet.width)

  0 <= x + length / 4
    and x + length - 1 - length / 4 < pallet.length
    and 0 <= y + width / 4
    and y + width - 1 - width / 4 < pallet.width
    and (space.z > 0 or 4 * contact >= 3 * length * width)
}

// Room

// How much of their length two ranges share.
pub spec fn common(a: Int, a_size: Int, b: Int, b_size: Int) -> Int {
  max(0, min(a + a_size, b + b_size) - max(a, b))
}

pub spec fn overlap_from_above(a: Space, b: Space) -> Bool {
  common(a.x, a.shape.length, b.x, b.shape.length) > 0
    and common(a.y, a.shape.width, b.y, b.shape.width) > 0
}

// Each carton can be lowered straight into place, past all that went on before it.
pub spec fn has_clear_paths(steps: [Step]) -> Bool {
  every later in 0..steps.size {
    every earlier in 0..later {
      if overlap_from_above(steps[earlier].space, steps[later].space) {
        top(steps[earlier].space) <= steps[later].space.z
      }
    }
  }
}

// Support

// Each carton is supported by the deck or by cartons that went on before it. `is_over_the_deck`
// says that the deck is really there.
pub spec fn is_well_supported(steps: [Step]) -> Bool {
  every at, step in steps { is_supported(steps[..at], step.space) }
}

// Three quarters of its base is in contact. That alone would let cartons jut out like a
// staircase and topple, so it also needs solid freight down to the deck, under the middle of each
// quarter of its base. Its weight then has a way straight down, whatever is added later.
pub spec fn is_supported(below: [Step], space: Space) -> Bool {
  Shape { length, width, .. } = space.shape
  near_x = space.x + length / 4
  near_y = space.y + width / 4
  far_x = space.x + length - 1 - length / 4
  far_y = space.y + width - 1 - width / 4

  space.z == 0
    or (4 * below.sum(step => contact_area(space, step.space)) >= 3 * length * width
      and is_solid(below, near_x, near_y, space.z)
      and is_solid(below, near_x, far_y, space.z)
      and is_solid(below, far_x, near_y, space.z)
      and is_solid(below, far_x, far_y, space.z))
}

pub spec fn contact_area(upper: Space, lower: Space) -> Int {
  if upper.z != top(lower) { return 0 }
  common(upper.x, upper.shape.length, lower.x, lower.shape.length)
    * common(upper.y, upper.shape.width, lower.y, lower.shape.width)
}

// At x and y, every millimeter from the deck up to this height is inside some carton.
pub spec fn is_solid(steps: [Step], x: Int, y: Int, height: Int) -> Bool {
  every z in 0..height {
    any step in steps { occupies(step.space, x, y, z) }
  }
}

pub spec fn occupies(space: Space, x: Int, y: Int, z: Int) -> Bool {
  space.x <= x < space.x + space.shape.length
    and space.y <= y < space.y + space.shape.width
    and space.z <= z < top(space)
}

// Toppling

pub spec fn topples_nothing(pallet: Pallet, steps: [Step]) -> Bool {
  every step in steps {
    stands_well(pallet, step.carton, step.space.shape)
      and step.needs_bracing == (not is_steady(step.space.shape))
  }
}

// The carton is steady, or else it has no steady way to stand, and no lower one.
pub spec fn stands_well(pallet: Pallet, carton: Carton, shape: Shape) -> Bool {
  is_steady(shape) or every other: Shape {
    if is_a_way_to_load(pallet, carton, other) {
      not is_steady(other) and other.height >= shape.height
    }
  }
}

pub spec fn may_be_placed(pallet: Pallet, carton: Carton, shape: Shape) -> Bool {
  is_a_way_to_load(pallet, carton, shape) and stands_well(pallet, carton, shape)
}

pub spec fn is_steady(shape: Shape) -> Bool {
  shape.height <= 3 * shape.length and shape.height <= 3 * shape.width
}

// Crushing

// This holds after every step, and not only the last.
pub spec fn crushes_nothing(steps: [Step]) -> Bool {
  every done in 0..=steps.size {
    every at in 0..done { load_on(steps[..done], at) <= steps[at].carton.crush_limit }
  }
}

// The whole weight of each carton that presses on this one. However the weight really divides
// where a carton rests on several others, this one can't be bearing more.
pub spec fn load_on(steps: [Step], at: Int) -> Int {
  claim if every step in steps { step.carton.weight > 0 } { result >= 0 }

  if not (0 <= at < steps.size - 1) { return 0 }
  below = steps[..steps.size - 1]
  last = steps[steps.size - 1]
  load_on(below, at) + if presses_on(below, last.space, at) { last.carton.weight } else { 0 }
}

// A carton in this space rests on the one at `at`, directly or through others.
pub spec fn presses_on(below: [Step], space: Space, at: Int) -> Bool {
  decreases below.size - at

  if not (0 <= at < below.size) { return false }
  rests_on(space, below[at].space) or any between in at + 1..below.size {
    rests_on(below[between].space, below[at].space) and presses_on(below, space, between)
  }
}

pub spec fn rests_on(upper: Space, lower: Space) -> Bool {
  upper.z == top(lower) and overlap_from_above(upper, lower)
}

// Delivery

// The last stop's cartons go on first, so the driver unloads by following the steps backward.
pub spec fn is_in_delivery_order(steps: [Step]) -> Bool {
  every later in 0..steps.size {
    every earlier in 0..later { steps[earlier].carton.stop >= steps[later].carton.stop }
  }
}

// The first pallet goes in first, farthest from the door, and the stop never rises after it.
pub spec fn is_in_truck_order(pallets: [List<Step>]) -> Bool {
  every later in 0..pallets.size {
    every earlier in 0..later {
      every inner in pallets[earlier] {
        every outer in pallets[later] { inner.carton.stop >= outer.carton.stop }
      }
    }
  }
}

// Trucks

pub spec fn weight_on(pallets: [List<Step>]) -> Int {
  pallets.sum(steps => steps.sum(step => step.carton.weight))
}

pub spec fn weight_waiting(cartons: [Carton], waiting: [Size]) -> Int {
  waiting.sum(index => cartons.get(index)?.weight else 0)
}

// Everything that has to be true of one truck's pallets.
pub spec fn is_a_truckload(
  pallet: Pallet,
  fleet: Fleet,
  cartons: [Carton],
  pallets: [List<Step>],
) -> Bool {
  1 <= pallets.size <= fleet.places
    and weight_on(pallets) + pallets.size * fleet.pallet_weight <= fleet.payload
    and can_be_loaded(pallet, cartons, pallets)
}

pub spec fn can_carry_each(fleet: Fleet, cartons: [Carton], waiting: [Size]) -> Bool {
  every index in waiting {
    index < cartons.size and cartons[index].weight + fleet.pallet_weight <= fleet.payload
  }
}

pub spec fn carries(truck: Truck, index: Int) -> Bool { times_placed(truck.pallets, index) > 0 }

pub spec fn times_carried(trucks: [Truck], index: Int) -> Int {
  trucks.sum(truck => times_placed(truck.pallets, index))
}

// The truck has only waiting cartons, and none of them twice.
pub spec fn is_loaded_from(truck: Truck, waiting: [Size]) -> Bool {
  every i: Int {
    times_placed(truck.pallets, i) <= waiting.count(index => index == i)
  }
}

pub spec fn for_stop(cartons: [Carton], waiting: [Size], stop: Int) -> [Size] {
  waiting.filter(index => cartons.get(index)?.stop == stop)
}

// The truck has some of these cartons, but not all.
pub spec fn splits(truck: Truck, indexes: [Size]) -> Bool {
  indexes.any(index => carries(truck, index)) and indexes.any(index => not carries(truck, index))
}

// Nothing on the truck is for a higher stop than this one.
pub spec fn ends_by(truck: Truck, cartons: [Carton], stop: Int) -> Bool {
  every index, carton in cartons {
    if carries(truck, index) { carton.stop <= stop }
  }
}

// No carton is for a lower stop than one on an earlier truck.
pub spec fn is_in_route_order(trucks: [Truck], cartons: [Carton]) -> Bool {
  every later in 0..trucks.size {
    every earlier in 0..later {
      every index, carton in cartons {
        if carries(trucks[later], index) { ends_by(trucks[earlier], cartons, carton.stop) }
      }
    }
  }
}

// What the rules above are there to prevent

pub proof fn no_two_cartons_collide(pallet: Pallet, steps: [Step], i: Size, j: Size) {
  require is_sound(pallet, steps), i < steps.size, j < steps.size, i != j

  spec a = steps[i].space
  spec b = steps[j].space

  claim not (overlap_from_above(a, b) and common(a.z, a.shape.height, b.z, b.shape.height) > 0)
}

// However high a carton is, it's within the overhang, and its middle is over the deck.
pub proof fn no_carton_tips_off_the_edge(pallet: Pallet, steps: [Step], step: Step) {
  require is_sound(pallet, steps), steps.has(step)

  spec x = step.space.x
  spec y = step.space.y
  spec end_x = x + step.space.shape.length
  spec end_y = y + step.space.shape.width

  claim max(-x, end_x - pallet.length) <= pallet.overhang
  claim max(-y, end_y - pallet.width) <= pallet.overhang
  claim 0 < x + end_x < 2 * pallet.length and 0 < y + end_y < 2 * pallet.width
}

pub proof fn no_later_stop_is_in_the_way(pallet: Pallet, steps: [Step], wanted: Step, other: Step) {
  require is_sound(pallet, steps), steps.has(wanted), steps.has(other)
  require overlap_from_above(wanted.space, other.space), top(other.space) > wanted.space.z

  claim other.carton.stop <= wanted.carton.stop
}

// When the driver comes for a carton, no pallet nearer the door has freight that's staying on.
pub proof fn no_pallet_is_in_the_way(pallets: [List<Step>], at: Size, wanted: Step) {
  require is_in_truck_order(pallets), at < pallets.size, pallets[at].has(wanted)

  claim every nearer in at + 1..pallets.size {
    not pallets[nearer].any(other => other.carton.stop > wanted.carton.stop)
  }
}

// No weight is lost on the way down: a carton is charged for one on top of it, and all of its load.
pub proof fn weight_is_passed_down(steps: [Step], lower: Size, upper: Size) {
  require lower < upper < steps.size, rests_on(steps[upper].space, steps[lower].space)
  require every step in steps { step.carton.weight > 0 }
  claim load_on(steps, lower) >= steps[upper].carton.weight + load_on(steps, upper)

  if upper < steps.size - 1 { weight_is_passed_down(steps[..steps.size - 1], lower, upper) }
}
