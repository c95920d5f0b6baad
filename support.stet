// Decides whether the cartons on a pallet would hold up another one, and which of them would bear
// it.

import ./freight { Space, Step, longest_side }
import ./rules

pub fn is_supported(below: [Step], space: Space) -> Bool {
  proved require rules.has_clear_paths(below)
  claim result == rules.is_supported(below, space)

  if space.z == 0 { return true }

  contact = below.sum(step => i128(contact_area(space, step.space)))
  if 4 * contact < 3 * space.shape.length * space.shape.width { return false }

  inset_x = space.shape.length / 4
  inset_y = space.shape.width / 4
  (near_x, far_x) = (space.x + inset_x, space.end_x() - 1 - inset_x)
  (near_y, far_y) = (space.y + inset_y, space.end_y() - 1 - inset_y)
  solid_height(below, near_x, near_y) >= space.z
    and solid_height(below, near_x, far_y) >= space.z
    and solid_height(below, far_x, near_y) >= space.z
    and solid_height(below, far_x, far_y) >= space.z
}

fn contact_area(upper: Space, lower: Space) -> Int {
  claim result == rules.contact_area(upper, lower)
  claim 0 <= result <= longest_side * longest_side

  if not upper.rests_on(lower) { return 0 }
  length = min(upper.end_x(), lower.end_x()) - max(upper.x, lower.x)
  width = min(upper.end_y(), lower.end_y()) - max(upper.y, lower.y)
  length * width
}

// How high the freight at this point rises from the deck before its first gap. One pass is enough,
// since the cartons over any point went on from the bottom up.
fn solid_height(steps: [Step], x: Int, y: Int) -> Int {
  proved require rules.has_clear_paths(steps)
  claim result >= 0 and rules.is_solid(steps, x, y, result)
  claim every step in steps { not rules.occupies(step.space, x, y, result) }

  var height = 0
  for at, step in steps {
    // A carton that's passed over can't straddle this height, since it would overlap the one that
    // ends there.
    invariant height == 0 or any i in 0..at {
      steps[i].space.covers(x, y) and steps[i].space.top() == height
    }

    if step.space.z == height and step.space.covers(x, y) { height = step.space.top() }
  }

  height
}

// The positions of just those steps that a carton in this space would rest on directly.
pub spec fn is_footing(footing: [Size], below: [Step], space: Space) -> Bool {
  (every at in footing { at < below.size })
    and every at, step in below { footing.has(at) == rules.rests_on(space, step.space) }
}

pub spec fn are_footings(footings: [List<Size>], steps: [Step]) -> Bool {
  footings.size == steps.size
    and every at, step in steps { is_footing(footings[at], steps[..at], step.space) }
}

pub fn find_footing(below: [Step], space: Space) -> List<Size> {
  claim is_footing(result, below, space)

  var footing = List<Size>()
  for at, step in below {
    if space.rests_on(step.space) { footing.push(at) }
  }

  footing
}

// Says for each carton whether it would bear one in this space, directly or through others.
pub fn find_bearers(below: [Step], footings: [List<Size>], space: Space) -> List<Bool> {
  proved require are_footings(footings, below)
  claim result.size == below.size
  claim every at, bears in result { bears == rules.presses_on(below, space, at) }

  // A carton only rests on earlier ones, so one pass backward follows the weight all the way down.
  var bearers = below.map(step => space.rests_on(step.space))
  for at, footing in reverse footings {
    // The weight has been passed down from each carton that the pass has reached.
    invariant bearers.size == below.size and every i, bears in bearers {
      bears
        == (rules.rests_on(space, below[i].space) or any upper in at..below.size {
          footings[upper].has(i) and rules.presses_on(below, space, upper)
        })
    }

    if not bearers[at] { continue }
    spec before = bearers
    for done, lower in footing {
      invariant bearers.size == before.size
        and every i, bears in bearers { bears == (before[i] or footing[..done].has(i)) }

      bearers[lower] = true
    }
  }

  bearers
}
