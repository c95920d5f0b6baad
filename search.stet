// Chooses which cartons go on the next pallet, and where.

import ./corners { Corners }
import ./freight { Carton, Pallet, Shape, Space, Step }
import ./rules
import ./stack { Stack }

// Fills one pallet from the cartons whose indexes are waiting, in that order.
pub fn fill_pallet(pallet: Pallet, cartons: [Carton], waiting: [Size]) -> Stack {
  claim result.pallet == pallet and rules.draws_from(result.steps, cartons, waiting)

  var stack = Stack(pallet), corners = Corners(pallet)
  for index in waiting {
    carton = cartons[index]
    if place(edit stack, edit corners, index, carton, pallet.shapes_for(carton)) {
      corners.update(stack.steps)
    }
  }

  stack
}

// Puts a carton at the first corner that will take it, and says whether there was one.
fn place(
  edit stack: Stack,
  edit corners: Corners,
  index: Size,
  carton: Carton,
  shapes: [Shape],
) -> Bool {
  if carton.weight > stack.spare_weight() { return false }

  for at in 0..corners.open.size {
    for shape in shapes {
      corner = corners.open[at]
      if not corners.may_take(corner, shape, carton.weight) { continue }
      space = Space { x: corner.x, y: corner.y, z: corner.z, shape }
      refusal = stack.add(Step { index, carton, space }) else return true
      if refusal is :would_crush { corners.note_too_heavy(at, carton.weight) }
    }
  }

  false
}

// The last stop comes first, and then the largest cartons.
pub fn loading_order(a: Carton, b: Carton) -> Bool {
  if a.stop != b.stop { a.stop > b.stop } else { a.volume() > b.volume() }
}
