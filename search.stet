// Chooses which cartons go on the next pallet, and where, by trying many recipes.

import random { Rng }
import ./freight { Carton, Pallet }
import ./packing { Packing }
import ./recipe { Lot, Proposal }
import ./rules
import ./stack { Stack }
import ./tiling
import ./topping
import ./worth { worth_of }

// The search for each pallet stops at either of these. It counts work and not time, so that an
// order gets the same plan on any machine.
const most_attempts = 1000
const most_work = 10_000_000

// Fills one pallet from the cartons whose indexes are waiting, which are in loading order.
pub fn fill_pallet(pallet: Pallet, cartons: [Carton], waiting: [Size]) -> Stack {
  proved require waiting.size > 0 and rules.can_all_go(pallet, cartons, waiting)
  proved require rules.is_in_loading_order(cartons, waiting)
  claim result.pallet == pallet and rules.draws_from(result.steps, cartons, waiting)
  claim result.steps.size > 0

  var best = try_recipes(pallet, cartons, waiting)
  if best.steps.size == waiting.size { return best }

  has_fragile = topping.is_any_fragile(cartons, waiting)
  for spaces in tiling.layouts(pallet, cartons, waiting) {
    if spaces.size <= best.steps.size and not has_fragile { continue }

    tiled = tiling.build(pallet, spaces, cartons, waiting)
    if is_better_tiled(tiled, best, spaces.size, cartons, waiting) { best = tiled }
  }

  best
}

// Whether a pallet that was built in a layout of so many places should replace the best so far.
fn is_better_tiled(
  tiled: Stack,
  best: Stack,
  places: Size,
  cartons: [Carton],
  waiting: [Size],
) -> Bool {
  proved require every index in waiting { index < cartons.size }
  proved require every step in tiled.steps { rules.can_go(tiled.pallet, step.carton) }
  proved require every step in best.steps { rules.can_go(best.pallet, step.carton) }
  claim if result { tiled.steps.size > 0 }

  if topping.suits_plain_piles(tiled.pallet, places, cartons, waiting) {
    return topping.leaves_less_to_pile(tiled, best)
  }

  tiled.steps.size > 0 and worth_of(tiled) > worth_of(best)
}

fn try_recipes(pallet: Pallet, cartons: [Carton], waiting: [Size]) -> Stack {
  proved require waiting.size > 0 and rules.can_all_go(pallet, cartons, waiting)
  proved require rules.is_in_loading_order(cartons, waiting)
  claim result.pallet == pallet and rules.draws_from(result.steps, cartons, waiting)
  claim result.steps.size > 0

  lots = recipe.lots_of(cartons, waiting)
  others = lots[min(lots.size, recipe.most_lots)..]
  var proposer = Proposer(pallet, lots), work = 0
  var best = Attempt { lots: [], packing: Packing(pallet), worth: 0.0 }
  for number in 0..most_attempts {
    invariant number == 0
      or (recipe.is_made_from(best.lots, lots) and best.packing.stack.steps.size > 0)

    stop_due = best.packing.stop_due(cartons, waiting) else break
    proposal = proposer.next(number, work, best.lots, stop_due)
    packing = follow(pallet, proposal.lots, others, cartons, waiting)
    work = work.saturating_add(packing.work)

    // Taking ties lets the search drift past changes that make no difference by themselves.
    worth = worth_of(packing.stack)
    if number == 0 or worth >= best.worth * proposal.margin {
      best = Attempt { lots: proposal.lots, packing, worth }
    }

    if work >= most_work { break }
  }

  // Whatever is left fills the best attempt's gaps.
  best.packing.add_lots(lots, cartons, waiting)
  best.packing.stack
}

// A recipe, and what came of following it.
type Attempt { lots: List<Lot>, packing: Packing, worth: F64 }

// Says which recipe to try next: the obvious ones, then the topped one, and then changes to the
// best.
type Proposer {
  lots: [Lot],
  obvious: List<List<Lot>>,
  topped: Proposal?,  // It's none once it's been tried.
  rng: Rng,
}
  claim @obvious.size > 0 and every start in @obvious { recipe.is_made_from(start, @lots) }
  claim if @topped is some(topped) { recipe.is_made_from(topped.lots, @lots) }

fn Proposer.new(pallet: Pallet, lots: [Lot]) -> Proposer {
  proved require lots.size > 0 and recipe.is_by_stop(lots)
  proved require every lot in lots { lot.first < lot.end and rules.can_go(pallet, lot.carton) }
  claim result.lots == lots

  Proposer {
    lots,
    obvious: recipe.obvious(pallet, lots.first_items(recipe.most_lots)),
    topped: topping.propose(pallet, lots),
    rng: random.new(1),
  }
}

// The recipe for the attempt with this number, once the earlier ones have done so much work.
fn Proposer.next(edit self, number: Size, work: Int, best: [Lot], stop_due: Int) -> Proposal {
  proved require number == 0 or recipe.is_made_from(best, @lots)
  claim @lots == old @lots and recipe.is_made_from(result.lots, @lots)

  // If the obvious recipes are using up the work, the topped one takes the turn of one of them.
  is_topped_due = number == @obvious.size or work >= most_work / 2
  if is_topped_due and @topped.take() is some(topped) { return topped }
  if number < @obvious.size { return Proposal { lots: @obvious[number] } }

  var varied = copy best
  for _ in 0..=@rng.below(3) { recipe.vary(edit varied, stop_due, edit @rng) }

  Proposal { lots: varied }
}

// Makes one attempt at the pallet.
fn follow(
  pallet: Pallet,
  tried: [Lot],
  others: [Lot],
  cartons: [Carton],
  waiting: [Size],
) -> Packing {
  proved require rules.is_in_loading_order(cartons, waiting)
  proved require tried.size > 0 and every lot in tried { lot.describes(cartons, waiting) }
  proved require every lot in others { lot.describes(cartons, waiting) }
  claim result.stack.pallet == pallet and rules.draws_from(result.stack.steps, cartons, waiting)
  claim if rules.can_go(pallet, tried[0].carton)
      and tried[0].carton.stop == cartons[waiting[0]].stop {
    result.stack.steps.size > 0
  }

  var packing = Packing(pallet)
  packing.add_lots(tried, cartons, waiting)
  packing.add_lots(topping.second_pass(tried), cartons, waiting)
  carry_on(edit packing, tried, others, cartons, waiting)
  packing
}

// Goes on from a recipe to the other lots, until one doesn't fit. Otherwise all the attempts that
// fit the recipe would tie, however little room they left.
fn carry_on(
  edit packing: Packing,
  tried: [Lot],
  others: [Lot],
  cartons: [Carton],
  waiting: [Size],
) {
  proved require rules.is_in_loading_order(cartons, waiting)
  proved require tried.size > 0 and every lot in others { lot.describes(cartons, waiting) }
  claim packing.stack.pallet == old packing.stack.pallet
  claim packing.stack.steps.size >= (old packing.stack.steps).size
  claim if rules.draws_from(old packing.stack.steps, cartons, waiting) {
    rules.draws_from(packing.stack.steps, cartons, waiting)
  }

  // A pallet that turned away most of the recipe's cartons is as good as full.
  if others.first() is some(next) and 2 * packing.stack.steps.size < next.first { return }

  for lot in others {
    before = packing.stack.steps.size
    packing.add_lots([lot.following(tried[tried.size - 1])], cartons, waiting)
    if packing.stack.steps.size - before < lot.end - lot.first { return }
  }
}
