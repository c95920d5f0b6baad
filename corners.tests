import ./samples { carton, euro }

fn corners_after(spaces: [Space]) -> Corners {
  var corners = Corners(euro), steps = List<Step>()
  for index, space in spaces {
    steps.push(Step(index, carton(1, 1, 1), space))
    corners.update(steps)
  }

  corners
}

fn Corners.points(self) -> List<(Int, Int, Int)> {
  @open.map(corner => (Int(corner.x), Int(corner.y), Int(corner.z)))
}

fn block(x: Int, y: Int, z: Int, length: Int, width: Int) -> Space {
  Space { x, y, z, shape: Shape { length, width, height: 100 } }
}

test "a carton leaves two corners beside it, and one on top" {
  expect corners_after([block(0, 0, 0, 400, 300)]).points()
    == [(0, 300, 0), (400, 0, 0), (0, 0, 100)]
}

test "there's no corner at the pallet's edge" {
  expect corners_after([block(0, 0, 0, 1200, 800)]).points() == [(0, 0, 100)]
}

test "a carton that's longer than its neighbor makes a corner with the edge, and takes room from another" {
  corners = corners_after([block(0, 0, 0, 400, 300), block(0, 300, 0, 600, 300)])
  rooms = corners.open.map(corner => [corner.x, corner.y, corner.z, corner.room_x, corner.room_y])
  expect rooms.has([600, 0, 0, 600, 800])
  expect rooms.has([400, 0, 0, 800, 300])
}

test "a corner that's under a jutting carton moves out past it" {
  corners = corners_after([block(0, 0, 0, 400, 800), block(0, 0, 100, 450, 800)])
  expect corners.points() == [(450, 0, 0), (0, 0, 200)]
}

test "a corner takes a longer carton once there's a second support, level with the first" {
  first = block(0, 0, 0, 400, 800)
  long = Shape { length: 900, width: 800, height: 100 }
  alone = corners_after([first])
  expect not alone.open.any(corner => alone.may_take(corner, long, 1))
  paired = corners_after([first, block(400, 0, 0, 400, 800)])
  expect paired.open.count(corner => paired.may_take(corner, long, 1)) == 1
}

test "a corner isn't tried again with a weight that it couldn't bear" {
  var corners = corners_after([block(0, 0, 0, 1200, 800)])
  shape = Shape { length: 100, width: 100, height: 100 }
  corners.note_too_heavy(0, 5000)
  expect not corners.may_take(corners.open[0], shape, 5000)
  expect corners.may_take(corners.open[0], shape, 4999)
}

test "a shape that's refused isn't tried again, until there's more for it to rest on" {
  var corners = Corners(euro), steps = List<Step>()
  (long, short) = (block(0, 0, 0, 500, 400).shape, block(0, 0, 0, 400, 400).shape)
  var is_tried = List<Bool>()
  for space in [block(0, 0, 0, 400, 400), block(0, 400, 0, 400, 400), block(400, 0, 0, 400, 400)] {
    steps.push(Step(steps.size, carton(1, 1, 1), space))
    corners.update(steps)
    at = corners.points().find((0, 0, 100)) else panic("the first carton has a corner on top")
    if steps.size == 1 { corners.note_refused(at, long) }

    expect corners.may_take(corners.open[at], short, 1)
    is_tried.push(corners.may_take(corners.open[at], long, 1))
  }

  expect is_tried == [false, false, true]
}
