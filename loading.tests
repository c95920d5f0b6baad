import ./samples { euro, upright }

test "stopping early gives the first pallets, and leaves the other cartons waiting" {
  order = List.filled(12, upright(1200, 800, 300))
  var waiting = List<Size>.filled_by(12, index => index)
  var everything = copy waiting
  pallets = fill_pallets(euro, order, edit everything, most: 12)
  expect pallets.size == 3 and everything.is_empty()
  expect fill_pallets(euro, order, edit waiting, most: 2) == pallets[..2]
  expect waiting == pallets[2].map(step => step.index).sorted()
}

test "a stop's weakest cartons of one size are last in line, however heavy or turned" {
  order = [
    Carton { ..upright(600, 400, 300), weight: 9000, crush_limit: 0 },
    Carton { ..upright(400, 600, 300), weight: 1000, crush_limit: 50_000 },
    Carton { ..upright(600, 400, 300), weight: 5000, crush_limit: 20_000 },
    Carton { ..upright(600, 400, 300), crush_limit: 0, stop: 2 },
  ]

  var waiting: List<Size> = [0, 1, 2, 3]
  sort_for_loading(edit waiting, order)
  expect waiting == [3, 1, 2, 0]
}
