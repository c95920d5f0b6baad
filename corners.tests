import ./samples { carton, euro }

fn corners_after(spaces: [Space]) -> Corners {
  var corners = Corners(euro), steps = List<Step>()
  for index, space in spaces {
    steps.push(Step { index, carton: carton(1, 1, 1), space })
    corners.update(steps)
  }

  corners
}

fn Corners.points(self) -> List<(Int, Int, Int)> {
  @open.map(corner => (Int(corner.x), Int(corner.y), Int(corner.z)))
}

fn block(x: Int, y: Int, z: Int, length: Int, width: Int) -> Space {
  Space { x, y, z, shape: Shape { length, width, height: 100 } }
}

test "a carton leaves two corners beside it, and one on top" {
  expect corners_after([block(0, 0, 0, 400, 300)]).points()
    == [(0, 300, 0), (400, 0, 0), (0, 0, 100)]
}

test "there's no corner at the pallet's edge" {
  expect corners_after([block(0, 0, 0, 1200, 800)]).points() == [(0, 0, 100)]
}

test "a carton that sticks out makes a corner with the edge, and takes room from another" {
  corners = corners_after([block(0, 0, 0, 400, 300), block(0, 300, 0, 600, 300)])
  expect corners.open.has(Corner { x: 600, y: 0, z: 0, room_x: 600, room_y: 800 })
  expect corners.open.has(Corner { x: 400, y: 0, z: 0, room_x: 800, room_y: 300 })
}

test "a corner that's covered by an overhang moves out past it" {
  corners = corners_after([block(0, 0, 0, 400, 800), block(0, 0, 100, 450, 800)])
  expect corners.points() == [(450, 0, 0), (0, 0, 200)]
}
