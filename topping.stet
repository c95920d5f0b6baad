// Gets fragile cartons to ride on top of strong ones. Left to the end, they'd take a pallet for
// each layer.

import ./freight { Carton, Offset, Pallet }
import ./recipe { Lot, Proposal, best_turn, in_grids, is_by_stop, is_made_from, most_lots }
import ./rules
import ./stack { Stack }
import ./worth { share_of }

// A recipe with more lots than the others has to be this much better, since they would get those
// lots as gap fillers.
const long_recipe_margin = 1.15

// A recipe that leaves room on top for fragile cartons. It's none if no stop has both kinds.
pub fn propose(pallet: Pallet, lots: [Lot]) -> Proposal? {
  proved require lots.size > 0 and is_by_stop(lots)
  proved require every lot in lots { lot.first < lot.end and rules.can_go(pallet, lot.carton) }
  claim if result is some(proposal) { is_made_from(proposal.lots, lots) }

  topped = strong_first(pallet, enough_of_each(pallet, lots))
  if not leaves_headroom(topped) { return none }
  Proposal { lots: topped, margin: if topped.size > most_lots { long_recipe_margin } else { 1.0 } }
}

// The first lots may all be strong, or all fragile, as when each carton was weighed. So this adds
// strong ones until they'd fill the pallet's room and its weight, and fragile ones to top those.
fn enough_of_each(pallet: Pallet, lots: [Lot]) -> List<Lot> {
  proved require lots.size > 0 and is_by_stop(lots)
  proved require every lot in lots { lot.first < lot.end and rules.can_go(pallet, lot.carton) }
  claim is_made_from(result, lots)

  var kept = List<Lot>(), strong_share = 0.0, fragile_lots = 0
  for at, lot in lots {
    invariant if at == 0 {
      kept.is_empty() and fragile_lots == 0
    } else {
      is_made_from(kept, lots[..at])
    }

    has_enough = at >= most_lots and strong_share >= 2.0
    if has_enough and kept.last()?.carton.stop != lot.carton.stop { break }

    if lot.carton.is_fragile() and fragile_lots < most_lots {
      kept.push(lot)
      fragile_lots += 1
    } else if not lot.carton.is_fragile() and not has_enough {
      kept.push(lot)
      strong_share += share_of(pallet, lot.carton) * F64(lot.end - lot.first)
    }
  }

  kept
}

// Each stop's strong cartons go first, and leave room on top for a layer of its fragile ones.
fn strong_first(pallet: Pallet, lots: [Lot]) -> List<Lot> {
  proved require lots.size > 0 and is_by_stop(lots)
  proved require every lot in lots { lot.first < lot.end and rules.can_go(pallet, lot.carton) }
  claim is_made_from(result, lots)

  var headrooms = Map<Int, Offset>()
  for lot in lots {
    if lot.carton.is_fragile() and not headrooms.has(lot.carton.stop) {
      headrooms[lot.carton.stop] = best_turn(pallet, lot.carton).shape.height
    }
  }

  lowered = lots.map(lot => {
    headroom = if lot.carton.is_fragile() { 0 } else { headrooms.get(lot.carton.stop) else 0 }
    Lot { ..lot, headroom }
  })

  in_grids(pallet, lowered).sorted_by(lot => (~lot.carton.stop, lot.carton.is_fragile()))
}

fn leaves_headroom(lots: [Lot]) -> Bool { lots.any(lot => lot.headroom > 0) }

// The lots to try again after a recipe, so that strong cartons take whatever room the fragile ones
// didn't. There are none unless it left some.
pub fn second_pass(lots: [Lot]) -> List<Lot> {
  claim every lot in result {
    any source in lots { lot == Lot { ..source, headroom: 0 } }
  }

  if leaves_headroom(lots) { lots.map(lot => Lot { ..lot, headroom: 0 }) } else { [] }
}

// The rest helps the search judge a layout for cartons of one size.

// Whether the cartons must stay upright, and any that filled these places would be light enough.
pub fn suits_plain_piles(pallet: Pallet, places: Size, cartons: [Carton], waiting: [Size]) -> Bool {
  proved require every index in waiting { index < cartons.size }

  heaviest = waiting.map(index => cartons[index].weight).sorted().last_items(places)
  heaviest.sum(weight => i128(weight)) <= pallet.max_weight
    and waiting.all(index => cartons[index].must_stay_upright)
}

pub fn is_any_fragile(cartons: [Carton], waiting: [Size]) -> Bool {
  proved require every index in waiting { index < cartons.size }

  waiting.any(index => cartons[index].is_fragile())
}

// In plain piles, what's left needs a place for each carton and a pile for each fragile one. So a
// pallet that leaves more of either could cost another, whatever it's worth.
pub fn leaves_less_to_pile(stack: Stack, other: Stack) -> Bool {
  claim if result { stack.steps.size > 0 }

  stack.steps.size > other.steps.size or count_fragile(stack) > count_fragile(other)
}

fn count_fragile(stack: Stack) -> Int { stack.steps.count(step => step.carton.is_fragile()) }
