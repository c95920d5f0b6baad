// One pallet as it's being built. This is the only way to add a carton to a plan, and it refuses
// any step that would break a rule, so the search can propose whatever it likes.

import ./freight { Grams, Pallet, Space, Step }
import ./rules
import ./support { is_supported }

pub type Refusal = not_this_carton | over_a_limit | out_of_order | blocked | poorly_supported

pub type Stack { pub readonly pallet: Pallet, pub readonly steps: List<Step>, weight: Grams }
  claim rules.is_sound(@pallet, @steps)
  claim @weight == @steps.sum(step => step.carton.weight)

pub fn Stack.new(pallet: Pallet) -> Stack { Stack { pallet, steps: [], weight: 0 } }

// Takes the step, or else says why it can't be taken.
pub fn Stack.add(edit self, step: Step) -> Refusal? {
  claim @pallet == old @pallet
  claim @steps == if result is none { old @steps + [step] } else { old @steps }

  Step { carton, space, .. } = step
  if carton.weight <= 0 or not carton.can_take(space.shape) { return :not_this_carton }
  if carton.weight > @spare_weight() or not @pallet.contains(space) { return :over_a_limit }
  if @steps.last() is some(last) and last.carton.stop < carton.stop { return :out_of_order }
  if is_blocked(@steps, space) { return :blocked }
  if not is_supported(@steps, space) { return :poorly_supported }

  @steps.push(step)
  @weight += carton.weight
  none
}

pub fn Stack.spare_weight(self) -> Int { @pallet.max_weight - @weight }

// Whether a carton is in this space, or anywhere above it.
fn is_blocked(steps: [Step], space: Space) -> Bool {
  steps.any(step => step.space.top() > space.z and step.space.shares_ground(space))
}
