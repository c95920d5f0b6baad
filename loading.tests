import ./samples { euro, upright }

test "stopping early gives the first pallets, and leaves the other cartons waiting" {
  order = List.filled(12, upright(1200, 800, 300))
  var waiting = List<Size>.filled_by(12, index => index)
  var everything = copy waiting
  pallets = fill_pallets(euro, order, edit everything, most: 12)
  expect pallets.size == 3 and everything.is_empty()
  expect fill_pallets(euro, order, edit waiting, most: 2) == pallets[..2]
  expect waiting == pallets[2].map(step => step.index).sorted()
}
