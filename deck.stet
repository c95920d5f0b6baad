// Decides whether the pallet's deck would hold a load that may stick out past its edges.

import ./freight { Offset, Pallet, Space, Step }
import ./rules

// Where the deck's corner is, under a load that's being planned. Nobody knows yet how far that load
// will stick out, and it's quicker to move the deck than every carton.
pub data DeckPosition { x: Offset = 0, y: Offset = 0 }

// Whether this space is within the pallet's overhang and its height.
pub fn DeckPosition.has_room_for(self, pallet: Pallet, space: Space) -> Bool {
  @is_within(pallet, space, margin: pallet.overhang) and space.top() <= pallet.max_height
}

// Whether this space is at most so far past each edge.
pub fn DeckPosition.is_within(self, pallet: Pallet, space: Space, margin: Offset) -> Bool {
  @x - margin <= space.x
    and space.end_x() <= @x + pallet.length + margin
    and @y - margin <= space.y
    and space.end_y() <= @y + pallet.width + margin
}

// Whether the deck may be at `to`, once the next carton has joined those that it holds now.
pub fn DeckPosition.can_move(
  self,
  to: DeckPosition,
  pallet: Pallet,
  steps: [Step],
  next: Step,
) -> Bool {
  proved require rules.suits_the_deck(pallet, self, steps)
  claim result == rules.suits_the_deck(pallet, to, steps + [next])

  if not to.supports(pallet, next.space) { return false }

  // Most cartons are wholly over a deck that stays put, and then the others needn't be looked at.
  if to == self and @is_within(pallet, next.space, margin: 0) { return true }
  to.holds(pallet, steps + [next])
}

fn DeckPosition.holds(self, pallet: Pallet, steps: [Step]) -> Bool {
  proved require steps.size > 0
  claim result == rules.suits_the_deck(pallet, self, steps)

  steps.all(step => @supports(pallet, step.space))
    and not @overhangs_ends_needlessly(pallet, steps)
    and not @overhangs_sides_needlessly(pallet, steps)
}

fn DeckPosition.overhangs_ends_needlessly(self, pallet: Pallet, steps: [Step]) -> Bool {
  proved require steps.size > 0
  claim result != rules.is_longer_or_within(pallet, self, steps)

  near = (steps.min_by(step => step.space.x) else never).space.x
  far = (steps.max_by(step => step.space.end_x()) else never).space.end_x()
  far - near <= pallet.length and (near < @x or far > @x + pallet.length)
}

fn DeckPosition.overhangs_sides_needlessly(self, pallet: Pallet, steps: [Step]) -> Bool {
  proved require steps.size > 0
  claim result != rules.is_wider_or_within(pallet, self, steps)

  near = (steps.min_by(step => step.space.y) else never).space.y
  far = (steps.max_by(step => step.space.end_y()) else never).space.end_y()
  far - near <= pallet.width and (near < @y or far > @y + pallet.width)
}

// Whether a carton is within the overhang, and has enough of the deck under it.
fn DeckPosition.supports(self, pallet: Pallet, space: Space) -> Bool {
  claim result
    == (rules.is_within_overhang(pallet, self, space)
      and rules.is_over_the_deck(pallet, self, space))

  if not @is_within(pallet, space, margin: pallet.overhang) { return false }

  (length, width) = (space.shape.length, space.shape.width)
  (past_near_x, past_far_x) = (max(0, @x - space.x), max(0, space.end_x() - @x - pallet.length))
  (past_near_y, past_far_y) = (max(0, @y - space.y), max(0, space.end_y() - @y - pallet.width))
  if max(past_near_x, past_far_x) > length / 4 or max(past_near_y, past_far_y) > width / 4 {
    return false
  }

  (along, across) = (length - past_near_x - past_far_x, width - past_near_y - past_far_y)
  prove along == rules.common(space.x - @x, length, 0, pallet.length)
  prove across == rules.common(space.y - @y, width, 0, pallet.width)
  space.z > 0 or 4 * (along * across) >= 3 * length * width
}

// The rest only makes suggestions, which the stack may refuse.

// A quick test, which keeps small cartons from being tried all along the far edges. A quarter of a
// carton may be past one, and centering the deck would at best halve how far it sticks out.
pub fn DeckPosition.may_reach(self, pallet: Pallet, space: Space) -> Bool {
  (length, width) = (space.shape.length, space.shape.width)
  space.end_x() - pallet.length <= max(length / 2, @x + length / 4)
    and space.end_y() - pallet.width <= max(width / 2, @y + width / 4)
}

// Where the deck would be under the middle of the load, with one more carton in this space.
pub fn DeckPosition.centered_under(
  self,
  pallet: Pallet,
  steps: [Step],
  space: Space,
) -> DeckPosition {
  // So any carton that fits the overhang can go on an empty pallet.
  claim if steps.is_empty() and @x == @y == 0 and space.x == space.y == 0 {
    result.x == max(0, space.shape.length - pallet.length) / 2
      and result.y == max(0, space.shape.width - pallet.width) / 2
  }

  if @is_within(pallet, space, margin: 0) { return self }

  // A load begins at 0, unless a carton has been lined up with the deck.
  var near_x = 0, near_y = 0
  for step in steps {
    (near_x, near_y) = (min(near_x, step.space.x), min(near_y, step.space.y))
  }

  DeckPosition {
    x: max(@x, (near_x + space.end_x() - pallet.length) / 2),
    y: max(@y, (near_y + space.end_y() - pallet.width) / 2),
  }
}

// Moves a carton in to the deck's near edges, or centers it where it's larger than the deck.
pub fn DeckPosition.line_up(self, pallet: Pallet, space: Space) -> Space {
  (extra_x, extra_y) = (space.shape.length - pallet.length, space.shape.width - pallet.width)
  Space {
    ..space,
    x: if extra_x > 0 { @x - extra_x / 2 } else { max(@x, space.x) },
    y: if extra_y > 0 { @y - extra_y / 2 } else { max(@y, space.y) },
  }
}

// With an overhang of at most a twentieth, ten elevenths of each side is over the deck, and that's
// more than three quarters of the base.
pub proof fn holds_a_lone_carton(pallet: Pallet, deck: DeckPosition, step: Step) {
  spec length = step.space.shape.length
  spec width = step.space.shape.width

  require rules.is_a_way_to_load(pallet, step.carton, step.space.shape)
  require step.space.x == 0, deck.x == max(0, length - pallet.length) / 2
  require step.space.y == 0, deck.y == max(0, width - pallet.width) / 2

  claim rules.suits_the_deck(pallet, deck, [step])

  spec along = rules.common(step.space.x - deck.x, length, 0, pallet.length)
  spec across = rules.common(step.space.y - deck.y, width, 0, pallet.width)
  prove 11 * along >= 10 * length
  prove 11 * across >= 10 * width
}
