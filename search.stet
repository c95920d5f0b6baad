// Chooses which cartons go on the next pallet, and where, by trying many recipes.

import random
import ./freight { Carton, Pallet }
import ./packing { Packing }
import ./recipe { Lot }
import ./rules
import ./stack { Stack }
import ./tiling

// The search for each pallet stops at either of these. It counts work and not time, so that an
// order gets the same plan on any machine.
const most_attempts = 1000
const most_work = 10_000_000

// A recipe has only this many lots, unless it needs more to top off a pallet. Any others go on
// after them, in loading order.
const most_lots = 100

// A recipe with more lots has to be this much better, since the rest would get those as gap
// fillers.
const topping_margin = 1.15

// Fills one pallet from the cartons whose indexes are waiting, which are in loading order.
pub fn fill_pallet(pallet: Pallet, cartons: [Carton], waiting: [Size]) -> Stack {
  proved require waiting.size > 0 and rules.can_all_go(pallet, cartons, waiting)
  proved require rules.is_in_loading_order(cartons, waiting)
  claim result.pallet == pallet and rules.draws_from(result.steps, cartons, waiting)
  claim result.steps.size > 0

  var best = try_recipes(pallet, cartons, waiting)
  if best.steps.size == waiting.size { return best }

  has_fragile = is_any_fragile(cartons, waiting)
  for spaces in tiling.layouts(pallet, cartons, waiting) {
    if spaces.size <= best.steps.size and not has_fragile { continue }

    // In plain piles, what's left needs a place for each carton and a pile for each fragile one. So
    // a pallet that leaves more of either could cost another, whatever it's worth.
    tiled = tiling.fill(pallet, spaces, cartons, waiting)
    is_better = if suits_plain_piles(pallet, spaces.size, cartons, waiting) {
      tiled.steps.size > best.steps.size or count_fragile(tiled) > count_fragile(best)
    } else {
      tiled.steps.size > 0 and worth_of(tiled) > worth_of(best)
    }

    if is_better { best = tiled }
  }

  best
}

// Whether the cartons must stay upright, and any that filled these places would be light enough.
fn suits_plain_piles(pallet: Pallet, places: Size, cartons: [Carton], waiting: [Size]) -> Bool {
  proved require every index in waiting { index < cartons.size }

  heaviest = waiting.map(index => cartons[index].weight).sorted().last_items(places)
  heaviest.sum(weight => i128(weight)) <= pallet.max_weight
    and waiting.all(index => cartons[index].must_stay_upright)
}

fn is_any_fragile(cartons: [Carton], waiting: [Size]) -> Bool {
  proved require every index in waiting { index < cartons.size }

  waiting.any(index => cartons[index].is_fragile())
}

fn count_fragile(stack: Stack) -> Int { stack.steps.count(step => step.carton.is_fragile()) }

fn try_recipes(pallet: Pallet, cartons: [Carton], waiting: [Size]) -> Stack {
  proved require waiting.size > 0 and rules.can_all_go(pallet, cartons, waiting)
  proved require rules.is_in_loading_order(cartons, waiting)
  claim result.pallet == pallet and rules.draws_from(result.steps, cartons, waiting)
  claim result.steps.size > 0

  lots = recipe.lots_of(cartons, waiting)
  searched = lots.first_items(most_lots)
  others = lots[searched.size..]
  starts = recipe.obvious(pallet, searched)
  topped = recipe.topped(pallet, lots_for_topping(pallet, lots))
  var is_topped_due = recipe.leaves_headroom(topped)

  var rng = random.new(1), work = 0
  var best = Packing(pallet), best_lots = List<Lot>(), best_worth = 0.0
  for attempt in 0..most_attempts {
    invariant attempt == 0 or (recipe.is_made_from(best_lots, lots) and best.stack.steps.size > 0)

    stop_due = best.stop_due(cartons, waiting) else break
    var tried = if attempt < starts.size { starts[attempt] } else { best_lots }

    // The topped recipe follows the obvious ones, or cuts in if they're using up the work.
    var to_beat = best_worth
    if is_topped_due and (attempt == starts.size or work >= most_work / 2) {
      (tried, is_topped_due) = (topped, false)
      if topped.size > searched.size { to_beat *= topping_margin }
    } else if attempt >= starts.size {
      for _ in 0..=rng.below(3) {
        invariant recipe.is_made_from(tried, lots)

        recipe.vary(edit tried, stop_due, edit rng)
      }
    }

    packing = follow(pallet, tried, others, cartons, waiting)
    work = work.saturating_add(packing.work)

    // Taking ties lets the search drift past changes that make no difference by themselves.
    worth = worth_of(packing.stack)
    if attempt == 0 or worth >= to_beat { (best, best_lots, best_worth) = (packing, tried, worth) }

    if work >= most_work { break }
  }

  // Whatever is left fills the best attempt's gaps.
  best.add_lots(lots, cartons, waiting)
  best.stack
}

// The first lots may all be strong, or all fragile, as when each carton was weighed. So this adds
// strong ones until they'd fill the pallet's room and its weight, and fragile ones to top those.
fn lots_for_topping(pallet: Pallet, lots: [Lot]) -> List<Lot> {
  proved require lots.size > 0 and recipe.is_by_stop(lots)
  proved require every lot in lots { lot.first < lot.end and rules.can_go(pallet, lot.carton) }
  claim recipe.is_made_from(result, lots)

  var kept = List<Lot>(), strong_share = 0.0, fragile_lots = 0
  for at, lot in lots {
    invariant if at == 0 {
      kept.is_empty() and fragile_lots == 0
    } else {
      recipe.is_made_from(kept, lots[..at])
    }

    has_enough = at >= most_lots and strong_share >= 2.0
    if has_enough and kept.last()?.carton.stop != lot.carton.stop { break }

    if lot.carton.is_fragile() and fragile_lots < most_lots {
      kept.push(lot)
      fragile_lots += 1
    } else if not lot.carton.is_fragile() and not has_enough {
      kept.push(lot)
      strong_share += share_of(pallet, lot.carton) * F64(lot.end - lot.first)
    }
  }

  kept
}

// Makes one attempt at the pallet.
fn follow(
  pallet: Pallet,
  tried: [Lot],
  others: [Lot],
  cartons: [Carton],
  waiting: [Size],
) -> Packing {
  proved require rules.is_in_loading_order(cartons, waiting)
  proved require tried.size > 0 and every lot in tried { lot.describes(cartons, waiting) }
  proved require every lot in others { lot.describes(cartons, waiting) }
  claim result.stack.pallet == pallet and rules.draws_from(result.stack.steps, cartons, waiting)
  claim if rules.can_go(pallet, tried[0].carton)
      and tried[0].carton.stop == cartons[waiting[0]].stop {
    result.stack.steps.size > 0
  }

  var packing = Packing(pallet)
  packing.add_lots(tried, cartons, waiting)

  // Strong cartons take whatever room the fragile ones didn't.
  if recipe.leaves_headroom(tried) {
    packing.add_lots(tried.map(lot => Lot { ..lot, headroom: 0 }), cartons, waiting)
  }

  carry_on(edit packing, tried, others, cartons, waiting)
  packing
}

// Goes on from a recipe to the other lots, until one doesn't fit. Otherwise all the attempts that
// fit the recipe would tie, however little room they left.
fn carry_on(
  edit packing: Packing,
  tried: [Lot],
  others: [Lot],
  cartons: [Carton],
  waiting: [Size],
) {
  proved require rules.is_in_loading_order(cartons, waiting)
  proved require tried.size > 0 and every lot in others { lot.describes(cartons, waiting) }
  claim packing.stack.pallet == old packing.stack.pallet
  claim packing.stack.steps.size >= (old packing.stack.steps).size
  claim if rules.draws_from(old packing.stack.steps, cartons, waiting) {
    rules.draws_from(packing.stack.steps, cartons, waiting)
  }

  // A pallet that turned away most of the recipe's cartons is as good as full.
  if others.first() is some(next) and 2 * packing.stack.steps.size < next.first { return }

  for lot in others {
    before = packing.stack.steps.size
    packing.add_lots([lot.following(tried[tried.size - 1])], cartons, waiting)
    if packing.stack.steps.size - before < lot.end - lot.first { return }
  }
}

// How much of the remaining work this pallet gets done.
fn worth_of(stack: Stack) -> F64 {
  proved require every step in stack.steps { rules.can_go(stack.pallet, step.carton) }

  stack.steps.sum(step => share_of(stack.pallet, step.carton))
}

// Its share of a pallet's volume and weight limits, as either may be what runs out. A fragile
// carton also counts the air that it would leave above a pile of its own kind. Otherwise all the
// fragile ones would be left to the end, and take a pallet for each layer.
fn share_of(pallet: Pallet, carton: Carton) -> F64 {
  proved require rules.can_go(pallet, carton)

  tallest = pallet.shapes_for(carton).max_by(shape => shape.height) else never
  pile_height = F64(tallest.height) * (1.0 + F64(carton.crush_limit / carton.weight))
  room = F64(pallet.max_length() * pallet.max_width()) * min(pile_height, F64(pallet.max_height))
  F64(carton.volume()) / room + F64(carton.weight) / F64(pallet.max_weight)
}

// The last stop comes first, and then the largest cartons. Identical cartons end up together.
pub fn sort_for_loading(edit waiting: List<Size>, cartons: [Carton]) {
  proved require every index in waiting {
    index < cartons.size and rules.is_in_range(cartons[index])
  }

  claim is_permutation(waiting, old waiting)
  claim rules.is_in_loading_order(cartons, waiting)

  waiting.sort_by(index => sort_key(cartons[index]))
}

// ~ reverses the stops as - would, but can't overflow.
fn sort_key(carton: Carton) -> (Int, Int, Int, Int, Int, Int, Bool) {
  proved require rules.is_in_range(carton)

  Carton { length, width, weight, crush_limit, stop, must_stay_upright, .. } = carton
  (~stop, -carton.volume(), -crush_limit, -weight, -length, -width, not must_stay_upright)
}
