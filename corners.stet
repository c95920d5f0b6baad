// The places where a carton is worth trying: the corners left by those already on the pallet.
// These are only suggestions. The stack decides whether a carton can really go there.

import ./freight { Offset, Pallet, Shape, Space, Step }

// A point that's open to the sky, and how far it is from there to a taller carton or the edge.
pub data Corner { x: Offset, y: Offset, z: Offset, room_x: Int, room_y: Int }

// The lowest corners come first.
pub type Corners { pallet: Pallet, pub readonly open: List<Corner> }

pub fn Corners.new(pallet: Pallet) -> Corners {
  Corners {
    pallet,
    open: [Corner { x: 0, y: 0, z: 0, room_x: pallet.length, room_y: pallet.width }],
  }
}

// A quick test, which rules out most corners before the stack has to look at its cartons.
pub fn Corners.has_room(self, corner: Corner, shape: Shape) -> Bool {
  shape.length <= corner.room_x
    and shape.width <= corner.room_y
    and corner.z + shape.height <= @pallet.max_height
}

// Brings the corners up to date, once the last of these steps has been taken.
pub fn Corners.update(edit self, steps: [Step]) {
  placed = steps[steps.size - 1].space
  covered = @open.filter(corner => placed.covers(corner.x, corner.y))
  @open.retain(corner => not placed.covers(corner.x, corner.y))
  for edit corner in @open { corner.stop_at(placed) }

  @add(steps, placed.x, placed.y)
  for corner in covered {
    @add(steps, placed.end_x(), corner.y)
    @add(steps, corner.x, placed.end_y())
  }

  // A carton that sticks out past its neighbors also makes a corner with whatever is behind them.
  @add(steps, placed.end_x(), slide_back_y(steps, placed.end_x(), placed.y, placed.z))
  @add(steps, slide_back_x(steps, placed.x, placed.end_y(), placed.z), placed.end_y())
}

// Adds a corner on top of whatever is at this point.
fn Corners.add(edit self, steps: [Step], x: Int, y: Int) {
  if x >= @pallet.length or y >= @pallet.width { return }
  if @open.any(corner => corner.x == x and corner.y == y) { return }

  z = if steps.last_where(step => step.space.covers(x, y)) is some(step) {
    step.space.top()
  } else {
    0
  }

  var corner = Corner { x, y, z, room_x: @pallet.length - x, room_y: @pallet.width - y }
  for step in steps { corner.stop_at(step.space) }

  at = @open.partition_point(other => (other.z, other.x, other.y) < (corner.z, corner.x, corner.y))
  @open.insert(at, corner)
}

// Shortens the corner's room, if this carton stands in the way.
fn Corner.stop_at(edit self, other: Space) {
  if other.top() <= @z { return }
  if other.x > @x and other.covers(other.x, @y) { @room_x = min(@room_x, other.x - @x) }
  if other.y > @y and other.covers(@x, other.y) { @room_y = min(@room_y, other.y - @y) }
}

// How far a point can slide toward x = 0 before it meets a taller carton.
fn slide_back_x(steps: [Step], x: Int, y: Int, z: Int) -> Int {
  var limit = 0
  for step in steps {
    other = step.space
    if other.top() > z and other.end_x() <= x and other.covers(other.x, y) {
      limit = max(limit, other.end_x())
    }
  }

  limit
}

fn slide_back_y(steps: [Step], x: Int, y: Int, z: Int) -> Int {
  var limit = 0
  for step in steps {
    other = step.space
    if other.top() > z and other.end_y() <= y and other.covers(x, other.y) {
      limit = max(limit, other.end_y())
    }
  }

  limit
}
