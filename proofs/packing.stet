// Why an empty pallet takes any carton that can go, once the deck is centered under it.

part of packing

// With an overhang of at most a twentieth, ten elevenths of each side is over the deck, and that's
// more than three quarters of the base.
proof fn holds_a_lone_carton(pallet: Pallet, deck: DeckPosition, step: Step) {
  spec length = step.space.shape.length
  spec width = step.space.shape.width

  require rules.is_a_way_to_load(pallet, step.carton, step.space.shape)
  require step.space.x == 0, deck.x == max(0, length - pallet.length) / 2
  require step.space.y == 0, deck.y == max(0, width - pallet.width) / 2

  claim rules.suits_the_deck(pallet, deck, [step])

  spec along = rules.common(step.space.x - deck.x, length, 0, pallet.length)
  spec across = rules.common(step.space.y - deck.y, width, 0, pallet.width)
  prove 11 * along >= 10 * length
  prove 11 * across >= 10 * width
}
