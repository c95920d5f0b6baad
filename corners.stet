// The places where a carton is worth trying: the corners left by those already on the pallet.
// These are only suggestions. The stack decides whether a carton can really go there.

import ./axis { FlatAxis, sideways }
import ./freight { Grams, Offset, Pallet, Position, Shape, Space, Step, longest_side }
import ./rules

// How far it may be from a position to the far end of a carton.
pub type Distance = Int where 0 <= it <= 3 * longest_side

// A point that's open to the sky.
pub data Corner {
  x: Position,
  y: Position,
  z: Offset,

  // How far it is to a taller carton or the end of the largest load.
  room_x: Distance,
  room_y: Distance,

  // How far it is to the last support at this height.
  ledge_x: Distance,
  ledge_y: Distance,

  // This comes down as the stack refuses cartons here that would crush something.
  max_weight: Int,

  // The latest shapes that the stack has refused here, whatever they weighed. Thousands of corners
  // can look promising but be no good, and trying one means looking at the whole load.
  refused: List<Shape> = [],
}

// Enough for each way to turn several products. A longer list would cost more to read than it saved
// when the cartons are all different.
const most_refused = 48

pub fn Corner.space_for(self, shape: Shape) -> Space { Space { x: @x, y: @y, z: @z, shape } }

// The lowest corners come first.
pub type Corners { pub readonly pallet: Pallet, pub readonly open: List<Corner> }

pub fn Corners.new(pallet: Pallet) -> Corners {
  claim result.pallet == pallet and result.is_bare()

  var corners = Corners { pallet, open: [] }
  corners.add([], 0, 0)
  corners
}

// There's one corner, and it has the whole pallet to itself.
pub spec fn Corners.is_bare(self) -> Bool {
  @open is [corner]
    and corner.x == 0
    and corner.y == 0
    and corner.z == 0
    and corner.room_x == corner.ledge_x == @pallet.max_length()
    and corner.room_y == corner.ledge_y == @pallet.max_width()
    and corner.max_weight == @pallet.max_weight
    and corner.refused.is_empty()
}

// A quick test, which rules out most corners before the stack has to look at its cartons.
pub fn Corners.may_take(self, corner: Corner, shape: Shape, weight: Int) -> Bool {
  shape.length <= corner.room_x
    and shape.width <= corner.room_y
    and 3 * shape.length <= 4 * corner.ledge_x
    and 3 * shape.width <= 4 * corner.ledge_y
    and corner.z + shape.height <= @pallet.max_height
    and weight <= corner.max_weight
    and not corner.refused.has(shape)
}

pub fn Corners.note_too_heavy(edit self, at: Size, weight: Grams) {
  require at < @open.size
  claim @pallet == old @pallet and @open.size == (old @open).size

  @open[at].max_weight = weight - 1
}

pub fn Corners.note_refused(edit self, at: Size, shape: Shape) {
  require at < @open.size
  claim @pallet == old @pallet and @open.size == (old @open).size

  edit refused = @open[at].refused
  if refused.size == most_refused { _ = refused.remove(0) }
  refused.push(shape)
}

// Brings the corners up to date, once the last of these steps has been taken.
pub fn Corners.update(edit self, steps: [Step]) {
  require steps.size > 0
  proved require rules.keeps_limits(@pallet, steps) and rules.has_clear_paths(steps)
  claim @pallet == old @pallet

  placed = steps[steps.size - 1].space
  covered = @open.filter(corner => placed.covers(corner.x, corner.y))
  @open.retain(corner => not placed.covers(corner.x, corner.y))
  for edit corner in @open {
    corner.allow_for(placed)
    corner.reconsider(placed)
  }

  @add(steps, placed.x, placed.y)
  for corner in covered {
    @add(steps, placed.end_x(), corner.y)
    @add(steps, corner.x, placed.end_y())
  }

  // A carton that reaches past its neighbors also makes a corner with whatever is behind them.
  @add(steps, placed.end_x(), slide_back(steps, placed, :across))
  @add(steps, slide_back(steps, placed, :along), placed.end_y())
}

// Adds a corner on top of whatever is at this point.
fn Corners.add(edit self, steps: [Step], x: Int, y: Int) {
  proved require x >= -longest_side and y >= -longest_side
  proved require rules.keeps_limits(@pallet, steps) and rules.has_clear_paths(steps)
  claim @pallet == old @pallet

  if x >= @pallet.max_length() or y >= @pallet.max_width() { return }
  if @open.any(corner => corner.x == x and corner.y == y) { return }

  (room_x, room_y) = (@pallet.max_length() - x, @pallet.max_width() - y)
  var corner = Corner {
    x,
    y,
    z: 0,
    room_x,
    room_y,
    ledge_x: room_x,
    ledge_y: room_y,
    max_weight: @pallet.max_weight,
  }

  if steps.last_where(step => step.space.covers(x, y)) is some(under) {
    corner = Corner {
      ..corner,
      z: under.space.top(),
      ledge_x: 0,
      ledge_y: 0,
      max_weight: under.carton.crush_limit,
    }
  }

  for step in steps { corner.allow_for(step.space) }

  at = @open.partition_point(other => (other.z, other.x, other.y) < (corner.z, corner.x, corner.y))
  @open.insert(at, corner)
}

// A taller carton shortens the corner's room, and one that's level with it lengthens its ledge.
fn Corner.allow_for(edit self, other: Space) {
  proved require not (other.covers(@x, @y) and other.top() > @z)

  if other.top() < @z or other.end_x() <= @x or other.end_y() <= @y { return }

  is_level = other.top() == @z
  if other.y <= @y and other.x < @x + @room_x {
    if is_level { @ledge_x = max(@ledge_x, other.end_x() - @x) } else { @room_x = other.x - @x }
  }

  if other.x <= @x and other.y < @y + @room_y {
    if is_level { @ledge_y = max(@ledge_y, other.end_y() - @y) } else { @room_y = other.y - @y }
  }
}

// A shape that was refused gets another try, once there's a new carton that it would rest on.
fn Corner.reconsider(edit self, placed: Space) {
  (x, y, z) = (@x, @y, @z)
  if z == placed.top() {
    @refused.retain(shape => not Space { x, y, z, shape }.rests_on(placed))
  }
}

// How far a point beside the placed carton can slide toward 0 on this axis, before it meets a
// carton that rises above it.
fn slide_back(steps: [Step], placed: Space, axis: FlatAxis) -> Int {
  side = sideways(axis)
  (start, track) = (axis.start_of(placed), side.end_of(placed))
  var limit = 0
  for step in steps {
    other = step.space
    if other.top() <= placed.z or axis.end_of(other) > start { continue }
    if side.start_of(other) <= track < side.end_of(other) { limit = max(limit, axis.end_of(other)) }
  }

  limit
}
