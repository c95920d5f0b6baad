import ./freight { Carton, Shape }
import ./samples { carton, euro, roomy, upright }

// Puts a carton on as it stands, with its corner at x, y and z.
fn Stack.put(
  edit self,
  carton: Carton,
  x: Int,
  y: Int,
  z: Int,
  deck: DeckPosition = DeckPosition {},
) -> Refusal? {
  shape = Shape { length: carton.length, width: carton.width, height: carton.height }
  @add(Step(@steps.size, carton, Space { x, y, z, shape }), deck)
}

const cube = carton(400, 400, 400)

test "cartons may touch, but not overlap" {
  var stack = Stack(euro)
  expect stack.put(cube, 0, 0, 0) is none
  expect stack.put(cube, 399, 399, 0) == :blocked
  expect stack.put(cube, 0, 0, 399) == :blocked
  expect stack.put(cube, 400, 0, 0) is none
  expect stack.put(cube, 0, 400, 0) is none
  expect stack.put(cube, 0, 0, 400) is none
  expect stack.steps.size == 4
}

test "a carton isn't slid under one that juts out" {
  var stack = Stack(euro)
  expect stack.put(cube, 0, 0, 0) is none
  expect stack.put(cube, 50, 0, 400) is none
  expect stack.put(cube, 400, 0, 0) == :blocked
  expect stack.put(cube, 450, 0, 0) is none
}

test "the load stays inside the pallet's edges, height and weight" {
  var stack = Stack(Pallet { ..euro, max_height: 799, max_weight: 20_000 })
  expect stack.put(cube, 801, 0, 0) == :over_a_limit
  expect stack.put(cube, 0, 401, 0) == :over_a_limit
  expect stack.put(cube, 800, 400, 0) is none
  expect stack.put(cube, 800, 400, 400) == :over_a_limit
  expect stack.put(Carton { ..cube, weight: 10_001 }, 0, 0, 0) == :over_a_limit
  expect stack.put(cube, 0, 0, 0) is none
}

test "a carton keeps its size, and stays upright if it must" {
  var stack = Stack(euro)
  space = Space { x: 0, y: 0, z: 0, shape: Shape { length: 400, width: 200, height: 300 } }
  expect stack.add(Step(0, cube, space)) == :not_this_carton
  expect stack.add(Step(0, upright(400, 300, 200), space)) == :not_this_carton
  expect stack.add(Step(0, carton(400, 300, 200), space)) is none
}

test "a carton only stands unsteady if it has to, and then as low as it can" {
  var stack = Stack(euro)
  expect stack.put(carton(100, 200, 301), 0, 0, 0) == :would_topple
  expect stack.put(carton(900, 30, 1100), 0, 0, 0) == :would_topple
  expect stack.put(carton(1100, 30, 900), 0, 0, 0) is none
  expect stack.put(carton(100, 200, 300), 0, 100, 0) is none
  expect stack.put(upright(100, 200, 301), 0, 300, 0) is none
}

test "a later stop's carton can't follow an earlier stop's" {
  var stack = Stack(euro)
  expect stack.put(Carton { ..cube, stop: 2 }, 0, 0, 0) is none
  expect stack.put(Carton { ..cube, stop: 3 }, 0, 0, 400) == :out_of_order
  expect stack.put(Carton { ..cube, stop: 1 }, 0, 0, 400) is none
}

test "a carton can't float, even by a millimeter" {
  var stack = Stack(euro)
  expect stack.put(cube, 0, 0, 1) == :poorly_supported
  expect stack.put(cube, 0, 0, 0) is none
  expect stack.put(cube, 0, 0, 401) == :poorly_supported
}

test "three quarters of a base has to be in contact" {
  var stack = Stack(euro)
  expect stack.put(cube, 0, 0, 0) is none
  expect stack.put(cube, 101, 0, 400) == :poorly_supported
  expect stack.put(cube, 60, 60, 400) == :poorly_supported
  expect stack.put(cube, 100, 0, 400) is none
}

test "a carton can bridge a gap, but only between cartons of one height" {
  far_height = each(400, 399)
  var stack = Stack(euro)
  expect stack.put(cube, 0, 0, 0) is none
  expect stack.put(carton(400, 400, far_height), 600, 0, 0) is none
  expect (stack.put(carton(1000, 400, 100), 0, 0, 400) is none) == (far_height == 400)
}

test "cartons that jut out can't add up to a staircase" {
  slab = carton(400, 400, 100)
  var stack = Stack(euro)
  expect stack.put(slab, 0, 0, 0) is none
  expect stack.put(slab, 80, 0, 100) is none
  expect stack.put(slab, 160, 0, 200) == :poorly_supported
}

test "a carton can't stand on the jutting part of another, which would tip" {
  var stack = Stack(euro)
  expect stack.put(cube, 0, 0, 0) is none
  expect stack.put(cube, 100, 0, 400) is none
  expect stack.put(carton(100, 100, 100), 400, 0, 800) == :poorly_supported
  expect stack.put(carton(100, 100, 100), 300, 0, 800) is none
}

test "a carton bears up to its limit, counting all the layers above it" {
  slab = carton(400, 400, 100)
  var stack = Stack(euro)
  expect stack.put(Carton { ..slab, crush_limit: 25_000 }, 0, 0, 0) is none
  expect stack.put(slab, 0, 0, 100) is none
  expect stack.put(slab, 0, 0, 200) is none
  expect stack.put(Carton { ..slab, weight: 5001 }, 0, 0, 300) == :would_crush
  expect stack.put(Carton { ..slab, weight: 5000 }, 0, 0, 300) is none
  expect stack.loads == [25_000, 15_000, 5000, 0]
}

test "a carton that can bear nothing isn't even overlapped at its edge" {
  var stack = Stack(euro)
  expect stack.put(cube, 0, 0, 0) is none
  expect stack.put(Carton { ..cube, crush_limit: 0 }, 400, 0, 0) is none
  expect stack.put(cube, 1, 0, 400) == :would_crush
  expect stack.put(cube, 0, 0, 400) is none
}

test "each end of a bridge bears all of it, and what's under both ends bears it once" {
  var stack = Stack(euro)
  expect stack.put(carton(800, 400, 100), 0, 0, 0) is none
  expect stack.put(cube, 0, 0, 100) is none
  expect stack.put(cube, 400, 0, 100) is none
  expect stack.put(carton(800, 400, 100), 0, 0, 500) is none
  expect stack.loads == [30_000, 10_000, 10_000, 0]
}

test "a carton can't go on twice" {
  var stack = Stack(euro)
  expect stack.put(cube, 0, 0, 0) is none
  first = stack.steps[0]
  expect stack.add(Step { ..first, space: Space { ..first.space, x: 400 } }) == :already_on
}

test "a carton may reach just as far as the overhang past each edge, at any height" {
  slab = carton(1250, 850, 100)
  var stack = Stack(roomy)
  expect stack.put(slab, -40, -40, 0) is none
  (x, y) = each((-41, -40), (-40, -41), (-9, -10), (-10, -9))
  expect stack.put(slab, x, y, 100) == :over_a_limit
  expect stack.put(slab, -10, -10, 100) is none
}

test "a load only sticks out in a direction in which it's larger than the deck" {
  var stack = Stack(roomy)
  (x, y) = each((-1, 0), (0, -1), (801, 0), (0, 401))
  expect stack.put(cube, x, y, 0) == :off_the_deck
  expect stack.put(cube, 1, 0, 0) is none
  expect stack.put(cube, 801, 0, 0) == :off_the_deck
  expect stack.put(cube, 802, -1, 0) == :off_the_deck
  expect stack.put(cube, 802, 0, 0) is none
}

test "the room past the deck's edges holds nothing up" {
  small = carton(100, 100, 100)
  var stack = Stack(roomy)
  expect stack.put(cube, 800, 400, 0) is none
  expect stack.put(small, -26, 0, 0) == :off_the_deck
  expect stack.put(small, -14, -14, 0) == :off_the_deck
  expect stack.put(small, -25, 0, 0) is none
}

test "a carton can't stand on the part of another that's past the deck" {
  small = carton(100, 100, 100)
  var stack = Stack(roomy)
  expect stack.put(carton(1280, 880, 100), -40, -40, 0) is none
  expect stack.put(small, -26, 0, 100) == :off_the_deck
  expect stack.put(small, 0, 726, 100) == :off_the_deck
  expect stack.put(small, -25, 725, 100) is none
}

test "the deck can't be moved out from under a carton" {
  long = carton(1260, 400, 100)
  var stack = Stack(roomy)
  expect stack.put(carton(100, 100, 100), 0, 0, 0) is none
  expect stack.put(long, 0, 100, 0, DeckPosition { x: 26 }) == :off_the_deck
  expect stack.deck == DeckPosition {}
  expect stack.put(long, 0, 100, 0, DeckPosition { x: 25 }) is none
  expect stack.deck == DeckPosition { x: 25 }
}
