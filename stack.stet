// One pallet as it's being built. This is the only way to add a carton to a plan, and it refuses
// just the steps that would break a pallet's rules, so the search can propose whatever it likes.

part proofs/stack

import ./deck { DeckPosition }
import ./freight { Grams, Pallet, Space, Step }
import ./rules
import ./support { are_footings, find_bearers, find_footing, is_supported }

pub type Refusal =
  | not_this_carton
  | over_a_limit
  | would_topple
  | out_of_order
  | blocked
  | poorly_supported
  | off_the_deck
  | already_on
  | would_crush

// Whether this really is wrong with taking a step after those before it.
spec fn Refusal.is_true(
  self,
  pallet: Pallet,
  deck: DeckPosition,
  before: [Step],
  step: Step,
) -> Bool {
  after = before + [step]
  match self {
    :not_this_carton => {
      step.carton.weight <= 0
        or step.carton.crush_limit < 0
        or not rules.keeps_its_shape(step.carton, step.space.shape)
    }
    :over_a_limit => {
      after.sum(each => each.carton.weight) > pallet.max_weight
        or rules.top(step.space) > pallet.max_height
        or not rules.is_within_overhang(pallet, deck, step.space)
    }
    :would_topple => not rules.stands_well(pallet, step.carton, step.space.shape)
    :out_of_order => not rules.is_in_delivery_order(after)
    :blocked => not rules.has_clear_paths(after)
    :poorly_supported => not rules.is_supported(before, step.space)
    :off_the_deck => not rules.suits_the_deck(pallet, deck, after)
    :already_on => before.any(other => other.index == step.index)
    :would_crush => step.carton.weight > 0 and not rules.crushes_nothing(after)
  }
}

pub type Stack {
  pub readonly pallet: Pallet,
  pub readonly deck: DeckPosition,
  pub readonly steps: List<Step>,  // These stay put when the deck moves.
  indexes: Set<Size>,
  weight: Grams,
  loads: List<Grams>,          // What each carton bears.
  footings: List<List<Size>>,  // What each rests on, so that its weight is quick to follow down.
}
  claim rules.is_sound_on(@pallet, @deck, @steps)
  claim every step in @steps { @steps.count(other => other.index == step.index) == 1 }
  claim every index: Size {
    @indexes.has(index) == @steps.any(step => step.index == index)
  }
  claim @weight == @steps.sum(step => step.carton.weight)
  claim @loads.size == @steps.size
    and every at, load in @loads { load == rules.load_on(@steps, at) }
  claim are_footings(@footings, @steps)

pub fn Stack.new(pallet: Pallet) -> Stack {
  Stack {
    pallet,
    deck: DeckPosition {},
    steps: [],
    indexes: Set(),
    weight: 0,
    loads: [],
    footings: [],
  }
}

// Takes the step and moves the deck to this place, or else says why that can't be done.
pub fn Stack.add(edit self, step: Step, deck: DeckPosition = DeckPosition {}) -> Refusal? {
  claim @pallet == old @pallet
  claim @deck == if result is none { deck } else { old @deck }
  claim @steps == if result is none { old @steps + [step] } else { old @steps }

  // A good step is never refused, since that would cost pallets.
  claim (result is none)
    == (rules.is_sound_on(@pallet, deck, old @steps + [step])
      and not (old @steps).any(other => other.index == step.index))
  claim if result is some(refusal) { refusal.is_true(@pallet, deck, @steps, step) }

  spec after = @steps + [step]
  prove after[@steps.size] == step and after[..@steps.size] == @steps

  Step { carton, space, .. } = step
  if not carton.is_measured() or not carton.can_take(space.shape) { return :not_this_carton }
  if carton.weight > @spare_weight() or not deck.has_room_for(@pallet, space) {
    return :over_a_limit
  }

  if not @pallet.lets_stand(carton, space.shape) { return :would_topple }
  if @steps.last() is some(last) and last.carton.stop < carton.stop { return :out_of_order }
  if is_blocked(@steps, space) { return :blocked }
  if not is_supported(@steps, space) { return :poorly_supported }
  if not @deck.can_move(deck, @pallet, @steps, step) { return :off_the_deck }
  if @has(step.index) { return :already_on }

  bearers = find_bearers(@steps, @footings, space)
  for at, bears in bearers {
    if bears and carton.weight > @steps[at].carton.crush_limit - @loads[at] {
      prove not rules.crushes_nothing(after)
      return :would_crush
    }
  }

  for at, bears in bearers {
    if bears { @loads[at] += carton.weight }
  }

  @deck = deck
  @loads.push(0)
  @footings.push(find_footing(@steps, space))
  @steps.push(step)
  _ = @indexes.add(step.index)
  @weight += carton.weight
  none
}

// The steps as the packer gets them, measured from the deck's corner.
pub fn Stack.sequence(self) -> List<Step> {
  claim rules.is_sound(@pallet, result)
  claim result.size == @steps.size and every at, step in result {
    step.index == @steps[at].index and step.carton == @steps[at].carton
  }

  claim result.sum(step => step.carton.weight) == @steps.sum(step => step.carton.weight)
  claim every i: Int {
    result.count(step => step.index == i) == @steps.count(step => step.index == i)
  }

  prove every step in @steps { rules.is_within_overhang(@pallet, @deck, step.space) }
  moved = @steps.map(step => {
    space = Space { ..step.space, x: step.space.x - @deck.x, y: step.space.y - @deck.y }
    Step { ..step, space }
  })

  proof moving_keeps_the_rules(@pallet, @deck, @steps, moved)
  moved
}

pub fn Stack.has(self, index: Size) -> Bool { @indexes.has(index) }

pub fn Stack.spare_weight(self) -> Int { @pallet.max_weight - @weight }

// Whether a carton is in this space, or anywhere above it.
fn is_blocked(steps: [Step], space: Space) -> Bool {
  steps.any(step => step.space.top() > space.z and step.space.shares_ground(space))
}
