// Chooses which cartons go on the next pallet, and where.

import ./corners { Corners }
import ./freight { Carton, Pallet, Shape, Space, Step }
import ./rules
import ./stack { Stack }

// Fills one pallet from the cartons whose indexes are waiting, in that order.
pub fn fill_pallet(pallet: Pallet, cartons: [Carton], waiting: [Size]) -> Stack {
  claim result.pallet == pallet and rules.draws_from(result.steps, cartons, waiting)

  var stack = Stack(pallet), corners = Corners(pallet)
  for index in waiting {
    carton = cartons[index]
    if place(edit stack, corners, index, carton, pallet.shapes_for(carton)) {
      corners.update(stack.steps)
    }
  }

  stack
}

// Puts a carton at the first corner that will take it, and says whether there was one.
fn place(
  edit stack: Stack,
  corners: Corners,
  index: Size,
  carton: Carton,
  shapes: [Shape],
) -> Bool {
  for corner in corners.open {
    for shape in shapes {
      if not corners.has_room(corner, shape) { continue }
      space = Space { x: corner.x, y: corner.y, z: corner.z, shape }
      if stack.add(Step { index, carton, space }) is none { return true }
    }
  }

  false
}

// The last stop comes first, and then the largest cartons.
pub fn loading_order(a: Carton, b: Carton) -> Bool {
  if a.stop != b.stop { a.stop > b.stop } else { a.volume() > b.volume() }
}
