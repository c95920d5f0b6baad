// A recipe says in which order to try the waiting cartons, and how to turn and place them. The
// search tries a few obvious recipes, and then small changes to the best so far.

import random { Rng }
import ./freight { Carton, Offset, Pallet, Shape }
import ./rules

// A recipe has only this many lots, unless it needs more to top off a pallet. Any others go on
// after them, in loading order.
pub const most_lots = 100

// A recipe to try, and how many times the best attempt's worth it has to reach to take its place.
pub data Proposal { lots: List<Lot>, margin: F64 = 1.0 }

// Identical cartons, at first..end in the list of those that are waiting.
pub data Lot {
  carton: Carton,
  first: Size,
  end: Size,
  turn: Size = 0,  // Which of its shapes to try first, counting around if it has fewer than six.
  keeps_turn: Bool = false,  // Whether to try that shape at every corner, before any other shape.
  aim: Aim = :lowest,
  headroom: Offset = 0,  // How much height its piles leave, for fragile cartons to go on top.
}

// Which corner to prefer.
pub type Aim = lowest | nearest_end | snuggest

// Which cartons of a stop go first.
pub type Priority = largest | widest | strongest | tallest

// The lot has at least one of the waiting cartons, and they're all as it says.
pub spec fn Lot.describes(self, cartons: [Carton], waiting: [Size]) -> Bool {
  @first < @end <= waiting.size and every at in @first..@end {
    waiting[at] < cartons.size and cartons[waiting[at]] == @carton
  }
}

// Cartons of the same size as the leader's are set down as those are, which keeps up their pattern.
pub fn Lot.following(self, leader: Lot) -> Lot {
  claim result.carton == @carton and result.first == @first and result.end == @end

  (ours, theirs) = (@carton, leader.carton)
  if (ours.length, ours.width, ours.height) != (theirs.length, theirs.width, theirs.height) {
    return self
  }

  Lot { ..self, turn: leader.turn, keeps_turn: leader.keeps_turn, aim: leader.aim }
}

pub spec fn is_by_stop(lots: [Lot]) -> Bool {
  every later in 0..lots.size {
    every earlier in 0..later { lots[earlier].carton.stop >= lots[later].carton.stop }
  }
}

// The lots begin with the same stop as the sources, and each is some or all of one of them.
pub spec fn is_made_from(lots: [Lot], sources: [Lot]) -> Bool {
  begins_alike =
    lots.size > 0 and sources.size > 0 and lots[0].carton.stop == sources[0].carton.stop
  begins_alike and is_by_stop(lots) and every lot in lots {
    any source in sources {
      lot.carton == source.carton and source.first <= lot.first < lot.end <= source.end
    }
  }
}

// Groups neighbors in the list that are identical.
pub fn lots_of(cartons: [Carton], waiting: [Size]) -> List<Lot> {
  proved require rules.is_in_loading_order(cartons, waiting)
  claim (result.size > 0) == (waiting.size > 0)
  claim every lot in result { lot.describes(cartons, waiting) }
  claim is_by_stop(result) and if result.first() is some(lot) { lot.first == 0 }

  var lots = List<Lot>()
  for at, index in waiting {
    invariant if lots.last() is some(lot) { lot.end == at }

    if edit lots.last() is some(lot) and lot.carton == cartons[index] {
      lot.end = at + 1
    } else {
      lots.push(Lot { carton: cartons[index], first: at, end: at + 1 })
    }
  }

  lots
}

// The first of these builds low, with cartons the right way up where they fit.
pub fn obvious(pallet: Pallet, lots: [Lot]) -> List<List<Lot>> {
  proved require lots.size > 0 and is_by_stop(lots)
  proved require every lot in lots { lot.first < lot.end and rules.can_go(pallet, lot.carton) }
  claim result.size > 0 and every recipe in result { is_made_from(recipe, lots) }

  tiled = in_grids(pallet, lots)
  var recipes = List<List<Lot>>()
  for priority in Priority.all {
    invariant every recipe in recipes { is_made_from(recipe, lots) }

    for aim in Aim.all { recipes.push(arrange(lots, priority, aim)) }
    recipes.push(arrange(tiled, priority, :lowest))
  }

  recipes
}

fn arrange(lots: [Lot], priority: Priority, aim: Aim) -> List<Lot> {
  proved require lots.size > 0 and is_by_stop(lots)
  proved require every lot in lots { lot.first < lot.end and rules.is_in_range(lot.carton) }
  claim is_made_from(result, lots)

  // ~ reverses the order as - would, but can't overflow.
  lots.sorted_by(lot => (~lot.carton.stop, -priority.of(lot.carton))).map(lot => Lot { ..lot, aim })
}

// Has each lot keep to its best turn.
pub fn in_grids(pallet: Pallet, lots: [Lot]) -> List<Lot> {
  proved require every lot in lots { rules.can_go(pallet, lot.carton) }
  claim result.size == lots.size and every at, lot in result {
    lot.carton == lots[at].carton and lot.first == lots[at].first and lot.end == lots[at].end
  }

  lots.map(lot => Lot {
    ..lot,
    turn: best_turn(pallet, lot.carton, lot.headroom).turn,
    keeps_turn: true,
  })
}

pub data Turned { turn: Size, shape: Shape }

// The turn that would fit the most of this carton on a pallet, in a plain grid.
pub fn best_turn(pallet: Pallet, carton: Carton, headroom: Offset = 0) -> Turned {
  proved require rules.can_go(pallet, carton)

  shapes = pallet.shapes_for(carton)
  turn = shapes.find_max_by(shape => count_in_grid(pallet, carton, shape, headroom)) else never
  Turned { turn, shape: shapes[turn] }
}

fn count_in_grid(pallet: Pallet, carton: Carton, shape: Shape, headroom: Offset) -> Int {
  proved require carton.is_measured()

  layers = max(1, (pallet.max_height - headroom) / shape.height)
  upper_layers = min(layers - 1, carton.crush_limit / carton.weight)
  (pallet.max_length() / shape.length) * (pallet.max_width() / shape.width) * (1 + upper_layers)
}

fn Priority.of(self, carton: Carton) -> Int {
  proved require rules.is_in_range(carton)
  claim result >= 0

  match self {
    :largest => carton.volume()
    :widest => carton.length * carton.width
    :strongest => carton.crush_limit
    :tallest => carton.height
  }
}

// Makes one random change, which keeps the stops in order. The pallet filled up during `stop_due`,
// so a change to an earlier stop's lots would make no difference.
pub fn vary(edit lots: List<Lot>, stop_due: Int, edit rng: Rng) {
  proved require lots.size > 0 and is_by_stop(lots) and every lot in lots { lot.first < lot.end }
  claim is_made_from(lots, old lots)

  reached = 1 + lots[1..].partition_point(lot => lot.carton.stop >= stop_due)
  at = rng.below(reached)
  match rng.below(8) {
    0..=2 => {
      lots[at].turn = rng.below(6)
      lots[at].keeps_turn = rng.chance(0.5)
    }
    3 => lots[at].aim = Aim.all[rng.below(Aim.all.size)]
    4 => split(edit lots, at, edit rng)
    else => move_within_stop(edit lots, at, edit rng)
  }
}

// Lets some of a lot's cartons be turned another way, or go on at another time.
fn split(edit lots: List<Lot>, at: Size, edit rng: Rng) {
  require at < lots.size

  lot = lots[at]
  if lot.end - lot.first < 2 { return }

  middle = lot.first + 1 + rng.below(lot.end - lot.first - 1)
  lots[at].end = middle
  lots.insert(at + 1, Lot { ..lot, first: middle, turn: rng.below(6) })
}

fn move_within_stop(edit lots: List<Lot>, at: Size, edit rng: Rng) {
  require at < lots.size

  lot = lots.remove(at)
  first = lots.partition_point(other => other.carton.stop > lot.carton.stop)
  same_stop = lots[first..].partition_point(other => other.carton.stop == lot.carton.stop)
  lots.insert(first + rng.below(same_stop + 1), lot)
}
