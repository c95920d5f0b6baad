// Decides whether the pallet's deck would hold a load that may stick out past its edges.

import ./freight { Offset, Pallet, Space, Step }
import ./rules

// Where the deck's corner is, under a load that's being planned. Nobody knows yet how far that load
// will stick out, and it's quicker to move the deck than every carton.
pub data Deck { x: Offset = 0, y: Offset = 0 }

// Whether this space is within the pallet's overhang and its height.
pub fn Deck.has_room_for(self, pallet: Pallet, space: Space) -> Bool {
  @is_within(pallet, space, margin: pallet.overhang) and space.top() <= pallet.max_height
}

// Whether this space is at most so far past each edge.
pub fn Deck.is_within(self, pallet: Pallet, space: Space, margin: Offset) -> Bool {
  @x - margin <= space.x
    and space.end_x() <= @x + pallet.length + margin
    and @y - margin <= space.y
    and space.end_y() <= @y + pallet.width + margin
}

// Whether the deck may be here, under these cartons and the next.
pub fn Deck.holds(self, pallet: Pallet, steps: [Step], next: Step) -> Bool {
  claim result == rules.suits_the_deck(pallet, self, steps + [next])

  space = next.space
  var near_x = space.x, far_x = space.end_x(), near_y = space.y, far_y = space.end_y()
  for step in steps {
    if not @supports(pallet, step.space) { return false }
    (near_x, far_x) = (min(near_x, step.space.x), max(far_x, step.space.end_x()))
    (near_y, far_y) = (min(near_y, step.space.y), max(far_y, step.space.end_y()))
  }

  @supports(pallet, space)
    and not sticks_out_needlessly(near_x - @x, far_x - @x, pallet.length)
    and not sticks_out_needlessly(near_y - @y, far_y - @y, pallet.width)
}

fn sticks_out_needlessly(near: Int, far: Int, side: Int) -> Bool {
  far - near <= side and (near < 0 or far > side)
}

// Whether a carton is within the overhang, and has enough of the deck under it.
fn Deck.supports(self, pallet: Pallet, space: Space) -> Bool {
  claim result
    == (rules.is_within_overhang(pallet, self, space)
      and rules.is_over_the_deck(pallet, self, space))

  if not @is_within(pallet, space, margin: pallet.overhang) { return false }

  (length, width) = (space.shape.length, space.shape.width)
  (past_near_x, past_far_x) = (max(0, @x - space.x), max(0, space.end_x() - @x - pallet.length))
  (past_near_y, past_far_y) = (max(0, @y - space.y), max(0, space.end_y() - @y - pallet.width))
  if max(past_near_x, past_far_x) > length / 4 or max(past_near_y, past_far_y) > width / 4 {
    return false
  }

  contact = (length - past_near_x - past_far_x) * (width - past_near_y - past_far_y)
  space.z > 0 or 4 * contact >= 3 * length * width
}

// The rest only makes suggestions, which the stack may refuse.

// A quick test, which keeps small cartons from being tried all along the far edges. A quarter of a
// carton may be past one, and centering the deck would at best halve how far it sticks out.
pub fn Deck.may_reach(self, pallet: Pallet, space: Space) -> Bool {
  (length, width) = (space.shape.length, space.shape.width)
  space.end_x() - pallet.length <= max(length / 2, @x + length / 4)
    and space.end_y() - pallet.width <= max(width / 2, @y + width / 4)
}

// Where the deck would be under the middle of the load, with one more carton in this space.
pub fn Deck.centered_under(self, pallet: Pallet, steps: [Step], space: Space) -> Deck {
  if @is_within(pallet, space, margin: 0) { return self }

  // A load begins at 0, unless a carton has been lined up with the deck.
  var near_x = 0, near_y = 0
  for step in steps {
    (near_x, near_y) = (min(near_x, step.space.x), min(near_y, step.space.y))
  }

  Deck {
    x: max(@x, (near_x + space.end_x() - pallet.length) / 2),
    y: max(@y, (near_y + space.end_y() - pallet.width) / 2),
  }
}

// Moves a carton in to the deck's near edges, or centers it where it's larger than the deck.
pub fn Deck.line_up(self, pallet: Pallet, space: Space) -> Space {
  (extra_x, extra_y) = (space.shape.length - pallet.length, space.shape.width - pallet.width)
  Space {
    ..space,
    x: if extra_x > 0 { @x - extra_x / 2 } else { max(@x, space.x) },
    y: if extra_y > 0 { @y - extra_y / 2 } else { max(@y, space.y) },
  }
}
