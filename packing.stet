// Follows a recipe, to make one attempt at a pallet.

part proofs/packing

import ./centering
import ./corners { Corner, Corners }
import ./deck { DeckPosition }
import ./freight { Carton, Pallet, Shape, Step }
import ./recipe { Aim, Lot }
import ./rules
import ./stack { Refusal, Stack }

pub type Packing {
  pub readonly stack: Stack,
  corners: Corners,

  // Roughly how many corners and cartons have been looked at. It's only compared with a limit, so
  // it can stop at the largest Int.
  pub readonly work: Int,
}
  claim @corners.pallet == @stack.pallet

// A way to set a carton down. Lower costs are tried first.
type Choice { corner: Size, shape: Shape, cost: (Bool, Int) }

pub fn Packing.new(pallet: Pallet) -> Packing {
  claim result.stack.pallet == pallet and result.is_new()

  Packing { stack: Stack(pallet), corners: Corners(pallet), work: 0 }
}

pub spec fn Packing.is_new(self) -> Bool {
  @stack.steps.is_empty() and @stack.deck == DeckPosition {} and @corners.is_bare()
}

// The stop that the next carton has to be for, or none if they're all on. The waiting cartons are
// sorted by stop, so this only moves on once every one of a stop's cartons has been placed.
pub fn Packing.stop_due(self, cartons: [Carton], waiting: [Size]) -> Int? {
  proved require rules.is_in_loading_order(cartons, waiting)

  cartons[try waiting.get(@stack.steps.size)].stop
}

// Adds as many of each lot's cartons as there's a place for, and aren't on yet. If one has to wait
// for the next pallet, so do all those for earlier stops, or that pallet would block them in the
// truck.
pub fn Packing.add_lots(edit self, lots: [Lot], cartons: [Carton], waiting: [Size]) {
  proved require rules.is_in_loading_order(cartons, waiting)
  proved require every lot in lots { lot.describes(cartons, waiting) }
  claim @stack.pallet == old @stack.pallet
  claim if rules.draws_from(old @stack.steps, cartons, waiting) {
    rules.draws_from(@stack.steps, cartons, waiting)
  }

  // Nothing comes off, and an empty pallet doesn't stay empty.
  claim @stack.steps.size >= (old @stack.steps).size
  claim if (old self).is_new() and lots.size > 0 and rules.can_go(@stack.pallet, lots[0].carton) {
    if lots[0].carton.stop == cartons[waiting[0]].stop { @stack.steps.size > 0 }
  }

  for at, lot in lots {
    invariant if at == 0 { identical(self, old self) }

    shapes = @stack.pallet.shapes_for(lot.carton)
    spec before = self
    for done, index in waiting[lot.first..lot.end] {
      invariant if done > 0 { @stack.steps.size > 0 }
      invariant if done == 0 { identical(self, before) }

      if @stack.has(index) { continue }
      if @stop_due(cartons, waiting) != lot.carton.stop { return }

      // If one doesn't fit, nor will the next, since they're identical.
      if not @place(index, cartons[index], lot, shapes) { break }
    }
  }
}

// Puts a carton in the best place that the stack accepts, and says whether there was one.
fn Packing.place(edit self, index: Size, carton: Carton, lot: Lot, shapes: [Shape]) -> Bool {
  proved require shapes.size <= 6
  claim @stack.pallet == old @stack.pallet
  claim if result {
    @stack.steps.last() is some(step)
      and step.index == index
      and step.carton == carton
      and @stack.steps == old @stack.steps + [step]
  } else {
    @stack.steps == old @stack.steps
  }

  // An empty pallet takes any carton that can go, at the first try.
  spec is_first = (old self).is_new()
    and lot.carton == carton
    and rules.can_go((old self).stack.pallet, carton)
    and shapes.size > 0
    and every shape in shapes { rules.may_be_placed((old self).stack.pallet, carton, shape) }

  claim if is_first { result }

  if carton.weight > @stack.spare_weight() { return false }

  @work = @work.saturating_add(@corners.open.size * shapes.size)
  var choices = list_choices(@corners, @stack.deck, lot, shapes)
  while choices.find_min_by(choice => choice.cost) is some(best) {
    invariant @stack.steps == old @stack.steps
    invariant if is_first { @is_new() and choices.size > 0 }
    invariant every choice in choices {
      choice.corner < @corners.open.size and shapes.has(choice.shape)
    }

    choice = choices.remove(best)
    corner = @corners.open[choice.corner]
    if not @corners.may_take(corner, choice.shape, carton.weight) { continue }

    @work = @work.saturating_add(4 * @stack.steps.size + choices.size)
    match @set_down(Step(index, carton, corner.space_for(choice.shape))) {
      none => {
        @corners.update(@stack.steps)
        return true
      }
      some(:would_crush) => @corners.note_too_heavy(choice.corner, carton.weight)
      some(_) => @corners.note_refused(choice.corner, choice.shape)
    }
  }

  false
}

// Tries a step with the deck moved to suit the carton, and then with the carton moved to suit the
// deck. Near an edge, a small carton may have too little of the deck under it otherwise.
fn Packing.set_down(edit self, step: Step) -> Refusal? {
  claim @stack.pallet == old @stack.pallet and identical(@corners, old @corners)
  claim if result is none {
    @stack.steps.last() is some(last)
      and last.index == step.index
      and last.carton == step.carton
      and @stack.steps == old @stack.steps + [last]
  } else {
    @stack.steps == old @stack.steps
  }

  spec is_first = (old self).is_new()
    and step.space.x == step.space.y == step.space.z == 0
    and rules.can_go((old self).stack.pallet, step.carton)
    and rules.may_be_placed((old self).stack.pallet, step.carton, step.space.shape)

  claim if is_first { result is none }
  claim if result == :would_crush { step.carton.weight > 0 }

  (pallet, deck) = (@stack.pallet, @stack.deck)
  centered = centering.deck_under(deck, pallet, @stack.steps, step.space)
  prove if is_first { rules.is_sound_on(pallet, centered, @stack.steps + [step]) } by {
    holds_a_lone_carton(pallet, centered, step)
  }

  refusal = @stack.add(step, centered)
  if refusal is not some(:over_a_limit | :off_the_deck) { return refusal }

  @work = @work.saturating_add(4 * @stack.steps.size)
  @stack.add(Step { ..step, space: centering.line_up(deck, pallet, step.space) }, deck)
}

// Among equal costs, the lower corner comes first, and then the lot's own turn.
fn list_choices(corners: Corners, deck: DeckPosition, lot: Lot, shapes: [Shape]) -> List<Choice> {
  claim every choice in result {
    choice.corner < corners.open.size and shapes.has(choice.shape)
  }

  spec takes_all = corners.open.size > 0
    and corners.open[0].z == 0
    and shapes.size > 0
    and every shape in shapes {
      corners.may_take(corners.open[0], shape, lot.carton.weight)
        and centering.may_reach(deck, corners.pallet, corners.open[0].space_for(shape))
    }

  claim if takes_all { result.size > 0 }

  var choices = List<Choice>()
  turned = List.filled_by(shapes.size, i => shapes[(lot.turn + i) % shapes.size])
  ceiling = corners.pallet.max_height - lot.headroom
  for at, corner in corners.open {
    invariant if takes_all and at > 0 { choices.size > 0 }

    for rank, shape in turned {
      if corner.z > 0 and corner.z + shape.height > ceiling { continue }
      if not corners.may_take(corner, shape, lot.carton.weight) { continue }
      if not centering.may_reach(deck, corners.pallet, corner.space_for(shape)) { continue }
      cost = (lot.keeps_turn and rank > 0, cost_of(lot.aim, corner, shape))
      choices.push(Choice { corner: at, shape, cost })
    }
  }

  choices
}

fn cost_of(aim: Aim, corner: Corner, shape: Shape) -> Int {
  match aim {
    :lowest => corner.z
    :nearest_end => corner.x
    :snuggest => {
      spare_x = min(corner.room_x, corner.ledge_x) - shape.length
      spare_y = min(corner.room_y, corner.ledge_y) - shape.width
      spare_x.abs() + spare_y.abs()
    }
  }
}
