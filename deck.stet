// Decides whether the pallet's deck would hold a load that may stick out past its edges.

import ./axis { FlatAxis }
import ./freight { Offset, Pallet, Space, Step }
import ./rules

// Where the deck's corner is, under a load that's being planned. Nobody knows yet how far that load
// will stick out, and it's quicker to move the deck than every carton.
pub data DeckPosition { x: Offset = 0, y: Offset = 0 }

// Whether this space is within the pallet's overhang and its height.
pub fn DeckPosition.has_room_for(self, pallet: Pallet, space: Space) -> Bool {
  @is_within(pallet, space, margin: pallet.overhang) and space.top() <= pallet.max_height
}

// Whether this space is at most so far past each edge.
pub fn DeckPosition.is_within(self, pallet: Pallet, space: Space, margin: Offset) -> Bool {
  @x - margin <= space.x
    and space.end_x() <= @x + pallet.length + margin
    and @y - margin <= space.y
    and space.end_y() <= @y + pallet.width + margin
}

// Whether the deck may be at `to`, once the next carton has joined those that it holds now.
pub fn DeckPosition.can_move(
  self,
  to: DeckPosition,
  pallet: Pallet,
  steps: [Step],
  next: Step,
) -> Bool {
  proved require rules.suits_the_deck(pallet, self, steps)
  claim result == rules.suits_the_deck(pallet, to, steps + [next])

  if not to.supports(pallet, next.space) { return false }

  // Most cartons are wholly over a deck that stays put, and then the others needn't be looked at.
  if to == self and @is_within(pallet, next.space, margin: 0) { return true }
  to.holds(pallet, steps + [next])
}

fn DeckPosition.holds(self, pallet: Pallet, steps: [Step]) -> Bool {
  proved require steps.size > 0
  claim result == rules.suits_the_deck(pallet, self, steps)

  steps.all(step => @supports(pallet, step.space))
    and not @sticks_out_needlessly(pallet, steps, :along)
    and not @sticks_out_needlessly(pallet, steps, :across)
}

// Whether the load is past an edge in this direction, though the deck is large enough for it.
fn DeckPosition.sticks_out_needlessly(self, pallet: Pallet, steps: [Step], axis: FlatAxis) -> Bool {
  proved require steps.size > 0
  claim if axis == :along { result != rules.is_longer_or_within(pallet, self, steps) }
  claim if axis == :across { result != rules.is_wider_or_within(pallet, self, steps) }

  (edge, side) = if axis == :along { (@x, pallet.length) } else { (@y, pallet.width) }
  near = axis.start_of((steps.min_by(step => axis.start_of(step.space)) else never).space)
  far = axis.end_of((steps.max_by(step => axis.end_of(step.space)) else never).space)
  far - near <= side and (near < edge or far > edge + side)
}

// Whether a carton is within the overhang, and has enough of the deck under it.
fn DeckPosition.supports(self, pallet: Pallet, space: Space) -> Bool {
  claim result
    == (rules.is_within_overhang(pallet, self, space)
      and rules.is_over_the_deck(pallet, self, space))

  if not @is_within(pallet, space, margin: pallet.overhang) { return false }

  (length, width) = (space.shape.length, space.shape.width)
  (past_near_x, past_far_x) = (max(0, @x - space.x), max(0, space.end_x() - @x - pallet.length))
  (past_near_y, past_far_y) = (max(0, @y - space.y), max(0, space.end_y() - @y - pallet.width))
  if max(past_near_x, past_far_x) > length / 4 or max(past_near_y, past_far_y) > width / 4 {
    return false
  }

  (along, across) = (length - past_near_x - past_far_x, width - past_near_y - past_far_y)
  prove along == rules.common(space.x - @x, length, 0, pallet.length)
  prove across == rules.common(space.y - @y, width, 0, pallet.width)
  space.z > 0 or 4 * (along * across) >= 3 * length * width
}
