import ./samples { carton, euro, upright }

// How many cartons each layout has room for, when so many are waiting.
fn sizes(pallet: Pallet, count: Size, like: Carton) -> List<Int> {
  cartons = List.filled(count, Carton { ..like, weight: 1 })
  layouts(pallet, cartons, List<Size>.filled_by(count, i => i)).map(spaces => spaces.size)
}

test "cartons of different sizes have no layout" {
  expect layouts(euro, [carton(400, 300, 200), carton(400, 300, 201)], [0, 1]) == []
}

test "one carton that must stay upright keeps the others upright" {
  [spaces] = layouts(euro, [carton(200, 300, 400), upright(400, 300, 200)], [0, 1])
    else panic("they're of one size")
  expect spaces.map(space => space.shape.height) == [200, 200]
}

test "layers of different heights are offered too, if they hold more" {
  // Three layers of eight and one of six fill the pallet.
  expect sizes(Pallet { ..euro, max_height: 1300 }, 99, carton(400, 400, 300)) == [24, 26]
  expect sizes(euro, 99, upright(400, 400, 300)) == [30]
}

test "a layout has no more spaces than there are cartons, however large the pallet" {
  side = 1_000_000
  pallet = Pallet { ..euro, length: side, width: side, max_height: side }
  expect sizes(pallet, 50, carton(1, 2, 3)) == [50]
}
