// Lays out a pallet whose cartons are all of one size. The search seldom finds a layout that's an
// exact fit, but here it can be worked out.

import ./axis { Axis }
import ./freight { Carton, Offset, Pallet, Shape, Space, Span, Step }
import ./rules
import ./stack { Stack }

// Cartons are joined to make rows, rows to make slices, and slices to fill the pallet. These are
// the directions in which that can be done. In the first two, the slices are layers.
const directions: [[Axis; 3]; 6] = [
  [:across, :along, :up],
  [:along, :across, :up],
  [:across, :up, :along],
  [:up, :across, :along],
  [:along, :up, :across],
  [:up, :along, :across],
]

// A carton, a row or a slice.
type Block { size: Shape, spaces: List<Space> }

// The layouts that are worth trying, each from the bottom up. There are none unless the waiting
// cartons are all of one size.
pub fn layouts(pallet: Pallet, cartons: [Carton], waiting: [Size]) -> List<List<Space>> {
  proved require waiting.size > 0 and rules.can_all_go(pallet, cartons, waiting)

  var shapes = pallet.shapes_for(cartons[waiting[0]])
  shapes.retain(shape => waiting.all(index => cartons[index].can_take(shape)))
  if shapes.is_empty() { return [] }

  room = Shape { length: pallet.length, width: pallet.width, height: pallet.max_height }
  lightest = cartons[waiting.min_by(index => cartons[index].weight) else never]
  most = Size(min(waiting.size, pallet.max_weight / lightest.weight))

  // Layers that are all alike make plain piles, so each carton is sure to be supported.
  var piles = List<Space>()
  for _, level in shapes.group_by(shape => shape.height) {
    for axes in directions[..2] { keep_larger(edit piles, tile(room, level, axes, most)) }
  }

  var mixed = copy piles
  for axes in directions { keep_larger(edit mixed, tile(room, shapes, axes, most)) }

  if mixed.size > piles.size { [piles, mixed.sorted_by(space => space.z)] } else { [piles] }
}

fn keep_larger(edit best: List<Space>, take other: List<Space>) {
  if other.size > best.size { best = other }
}

// It stops at `most` spaces, since there may be room for billions.
fn tile(room: Shape, shapes: [Shape], axes: [Axis], most: Size) -> List<Space> {
  var blocks =
    shapes.map(shape => Block { size: shape, spaces: [Space { x: 0, y: 0, z: 0, shape }] })
  for axis in axes {
    side = axis.size_of(room)
    blocks = blocks
      .group_by(block => axis.resize(block.size, side))
      .map((size, alike) => Block { size, spaces: join(alike, axis, side, most) })
  }

  blocks.flat_map(block => block.spaces)
}

// Fills one side with the mix of blocks that holds the most. They only differ in their thickness.
fn join(blocks: [Block], axis: Axis, side: Span, most: Size) -> List<Space> {
  // A layer with gaps goes above those that have fewer.
  densest = blocks.sorted_by(block => -F64(block.spaces.size) / F64(axis.size_of(block.size)))
  kinds =
    densest.map(block => Kind { thickness: axis.size_of(block.size), holds: block.spaces.size })

  var spaces = List<Space>(), start = 0
  for at, kind in kinds {
    count = count_of_first(kinds[at..], side - start, most - spaces.size)
    for i in 0..count {
      spaces.extend(densest[at].spaces.map(space => axis.move(space, start + i * kind.thickness)))
    }

    spaces.truncate(most)
    start += count * kind.thickness
  }

  spaces
}

type Kind { thickness: Span, holds: Size }

const no_kind = Kind { thickness: 1, holds: 0 }

// How many of the first kind are in the mix that holds the most, or else in one that holds enough.
// There are at most three kinds, since a carton has three sides.
fn count_of_first(kinds: [Kind], room: Offset, enough: Size) -> Offset {
  proved require kinds.size > 0
  claim result * kinds[0].thickness <= room

  (first, second, third) = (kinds[0], kinds.get(1) else no_kind, kinds.get(2) else no_kind)
  var best = 0, best_holds = 0
  for firsts in reverse 0..=first.most_in(room, enough) {
    rest = room - firsts * first.thickness
    for seconds in 0..=second.most_in(rest, enough) {
      thirds = third.most_in(rest - seconds * second.thickness, enough)
      holds = firsts * first.holds + seconds * second.holds + thirds * third.holds
      if holds >= enough { return firsts }
      if holds > best_holds { (best, best_holds) = (firsts, holds) }
    }
  }

  best
}

// How many of these fit the room, and are of use.
fn Kind.most_in(self, room: Offset, enough: Size) -> Offset {
  claim result * @thickness <= room and result * @holds <= enough + @holds

  if @holds == 0 { 0 } else { min(room / @thickness, enough.ceil_div(@holds)) }
}

// Puts the waiting cartons in these spaces, and leaves empty any that the stack refuses.
pub fn build(pallet: Pallet, spaces: [Space], cartons: [Carton], waiting: [Size]) -> Stack {
  proved require rules.is_in_loading_order(cartons, waiting)
  claim result.pallet == pallet and rules.draws_from(result.steps, cartons, waiting)

  // `loading.sort_key` puts a stop's weakest cartons last, and they're the ones to go on top.
  var line = copy waiting
  lower = spaces.count(space => space.top() + space.shape.height <= pallet.max_height)
  if waiting.get(lower) is some(next) {
    same_stop = waiting[lower..].partition_point(index => cartons[index].stop == cartons[next].stop)
    line[lower..lower + same_stop].reverse()
  }

  var stack = Stack(pallet)
  for space in spaces {
    index = line.get(stack.steps.size) else break
    _ = stack.add(Step(index, cartons[index], space))
  }

  stack
}
