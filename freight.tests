import ./samples { carton, euro, upright }

test "a carton has up to six shapes, or two if it must stay upright" {
  expect euro.shapes_for(carton(400, 300, 200)).size == 6
  expect euro.shapes_for(carton(300, 300, 200)).size == 3
  expect euro.shapes_for(carton(300, 300, 300)).size == 1
  expect euro.shapes_for(upright(400, 300, 200)) == [
    Shape { length: 400, width: 300, height: 200 },
    Shape { length: 300, width: 400, height: 200 },
  ]
}

test "a carton can take just the shapes that are listed for it" {
  sample = Carton { ..carton(2, 3, each(2, 4)), must_stay_upright: each(false, true) }
  shape = Shape { length: each(2, 3, 4), width: each(2, 3, 4), height: each(2, 3, 4) }
  expect sample.can_take(shape) == euro.shapes_for(sample).has(shape)
}

test "a carton at exactly the pallet's limits can go" {
  expect euro.reason_to_leave_off(Carton { ..upright(800, 1200, 1500), weight: 500_000 }) is none
}

test "a carton past a limit is left off, with the reason" {
  expect euro.reason_to_leave_off(Carton { ..carton(1, 1, 1), weight: 500_001 }) == :too_heavy
  expect euro.reason_to_leave_off(carton(1501, 100, 100)) == :too_large
  expect euro.reason_to_leave_off(upright(900, 900, 1300)) == :too_large
  expect euro.reason_to_leave_off(carton(Int.max_value(), 1, 1)) == :too_large
  expect euro.reason_to_leave_off(upright(1400, 100, 100)) == :only_fits_tipped
  expect euro.reason_to_leave_off(carton(1400, 100, 100)) is none
}

test "a carton with a missing or negative measurement is left off" {
  bad = each(
    carton(0, 1, 1),
    carton(1, -1, 1),
    carton(1, 1, Int.min_value()),
    Carton { ..carton(1, 1, 1), weight: 0 },
    Carton { ..carton(1, 1, 1), crush_limit: -1 },
  )

  expect euro.reason_to_leave_off(bad) == :bad_measurements
}
