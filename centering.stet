// Suggests where the deck and the next carton should go, once a load sticks out. These are only
// guesses, which the stack may refuse.

import ./deck { DeckPosition }
import ./freight { Pallet, Space, Step }

// A quick test, which keeps small cartons from being tried all along the far edges. A quarter of a
// carton may be past one, and centering the deck would at best halve how far it sticks out.
pub fn may_reach(deck: DeckPosition, pallet: Pallet, space: Space) -> Bool {
  (length, width) = (space.shape.length, space.shape.width)
  space.end_x() - pallet.length <= max(length / 2, deck.x + length / 4)
    and space.end_y() - pallet.width <= max(width / 2, deck.y + width / 4)
}

// Where the deck would be under the middle of the load, with one more carton in this space.
pub fn deck_under(deck: DeckPosition, pallet: Pallet, steps: [Step], space: Space) -> DeckPosition {
  // So any carton that fits the overhang can go on an empty pallet.
  claim if steps.is_empty() and deck.x == deck.y == 0 and space.x == space.y == 0 {
    result.x == max(0, space.shape.length - pallet.length) / 2
      and result.y == max(0, space.shape.width - pallet.width) / 2
  }

  if deck.is_within(pallet, space, margin: 0) { return deck }

  // A load begins at 0, unless a carton has been lined up with the deck.
  var near_x = 0, near_y = 0
  for step in steps {
    (near_x, near_y) = (min(near_x, step.space.x), min(near_y, step.space.y))
  }

  DeckPosition {
    x: max(deck.x, (near_x + space.end_x() - pallet.length) / 2),
    y: max(deck.y, (near_y + space.end_y() - pallet.width) / 2),
  }
}

// Moves a carton in to the deck's near edges, or centers it where it's larger than the deck.
pub fn line_up(deck: DeckPosition, pallet: Pallet, space: Space) -> Space {
  (extra_x, extra_y) = (space.shape.length - pallet.length, space.shape.width - pallet.width)
  Space {
    ..space,
    x: if extra_x > 0 { deck.x - extra_x / 2 } else { max(deck.x, space.x) },
    y: if extra_y > 0 { deck.y - extra_y / 2 } else { max(deck.y, space.y) },
  }
}
