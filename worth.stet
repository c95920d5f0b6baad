// Scores a pallet, so that the search can compare two ways to fill it.

import ./freight { Carton, Pallet }
import ./rules
import ./stack { Stack }

// How much of the remaining work this pallet gets done.
pub fn worth_of(stack: Stack) -> F64 {
  proved require every step in stack.steps { rules.can_go(stack.pallet, step.carton) }

  stack.steps.sum(step => share_of(stack.pallet, step.carton))
}

// Its share of a pallet's volume and weight limits, as either may be what runs out. A fragile
// carton also counts the air that it would leave above a pile of its own kind. Otherwise all the
// fragile ones would be left to the end, and take a pallet for each layer.
pub fn share_of(pallet: Pallet, carton: Carton) -> F64 {
  proved require rules.can_go(pallet, carton)

  tallest = pallet.shapes_for(carton).max_by(shape => shape.height) else never
  pile_height = F64(tallest.height) * (1.0 + F64(carton.crush_limit / carton.weight))
  room = F64(pallet.max_length() * pallet.max_width()) * min(pile_height, F64(pallet.max_height))
  F64(carton.volume()) / room + F64(carton.weight) / F64(pallet.max_weight)
}
