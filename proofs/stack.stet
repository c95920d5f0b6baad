// Why a load keeps the rules when it's measured from the deck's corner.

part of stack

// The same steps, measured from this deck's corner.
spec fn is_moved(deck: DeckPosition, steps: [Step], moved: [Step]) -> Bool {
  moved.size == steps.size and every at in 0..steps.size {
    moved[at].carton == steps[at].carton and is_same_space(deck, steps[at].space, moved[at].space)
  }
}

spec fn is_same_space(deck: DeckPosition, space: Space, moved: Space) -> Bool {
  moved.x == space.x - deck.x
    and moved.y == space.y - deck.y
    and moved.z == space.z
    and moved.shape == space.shape
}

proof fn moving_keeps_the_rules(pallet: Pallet, deck: DeckPosition, steps: [Step], moved: [Step]) {
  require is_moved(deck, steps, moved), rules.is_sound_on(pallet, deck, steps)
  claim rules.is_sound(pallet, moved)

  moving_keeps_the_deck(pallet, deck, steps, moved)
  prove rules.keeps_limits(pallet, moved)
  prove rules.has_clear_paths(moved)
  prove rules.topples_nothing(pallet, moved)
  prove rules.is_in_delivery_order(moved)
  prove every at in 0..moved.size { rules.is_supported(moved[..at], moved[at].space) } by {
    moving_keeps_support(deck, steps[..at], moved[..at], steps[at].space, moved[at].space)
  }

  prove every done in 0..=moved.size {
    every at in 0..done {
      rules.load_on(moved[..done], at) == rules.load_on(steps[..done], at)
    }
  } by {
    moving_keeps_loads(deck, steps[..done], moved[..done])
  }
}

proof fn moving_keeps_the_deck(pallet: Pallet, deck: DeckPosition, steps: [Step], moved: [Step]) {
  require is_moved(deck, steps, moved), rules.suits_the_deck(pallet, deck, steps)
  claim rules.suits_the_deck(pallet, DeckPosition {}, moved)

  prove rules.is_longer_or_within(pallet, DeckPosition {}, moved)
  prove rules.is_wider_or_within(pallet, DeckPosition {}, moved)
}

proof fn moving_keeps_support(
  deck: DeckPosition,
  steps: [Step],
  moved: [Step],
  from: Space,
  to: Space,
) {
  require is_moved(deck, steps, moved), is_same_space(deck, from, to)
  require rules.is_supported(steps, from)
  claim rules.is_supported(moved, to)

  prove every at in 0..steps.size {
    rules.contact_area(to, moved[at].space) == rules.contact_area(from, steps[at].space)
  }

  prove every x: Int {
    every y: Int {
      if rules.is_solid(steps, x, y, from.z) { rules.is_solid(moved, x - deck.x, y - deck.y, to.z) }
    }
  }
}

proof fn moving_keeps_loads(deck: DeckPosition, steps: [Step], moved: [Step]) {
  require is_moved(deck, steps, moved)
  claim every at in 0..steps.size { rules.load_on(moved, at) == rules.load_on(steps, at) }

  if steps.size > 0 {
    last = steps.size - 1
    moving_keeps_loads(deck, steps[..last], moved[..last])
    prove every at in 0..last {
      rules.presses_on(moved[..last], moved[last].space, at)
        == rules.presses_on(steps[..last], steps[last].space, at)
    } by {
      moving_keeps_bearers(
        deck,
        steps[..last],
        moved[..last],
        steps[last].space,
        moved[last].space,
        0,
      )
    }
  }
}

proof fn moving_keeps_bearers(
  deck: DeckPosition,
  steps: [Step],
  moved: [Step],
  from: Space,
  to: Space,
  first: Int,
) {
  require is_moved(deck, steps, moved), is_same_space(deck, from, to), first >= 0
  claim every at in first..steps.size {
    rules.presses_on(moved, to, at) == rules.presses_on(steps, from, at)
  }

  decreases steps.size - first

  if first < steps.size {
    moving_keeps_bearers(deck, steps, moved, from, to, first + 1)
  }
}
