// Values that several files of tests start from.

import ./freight { Carton, Pallet }

pub const euro = Pallet { length: 1200, width: 800, max_height: 1500, max_weight: 500_000 }

// A carton of 10 kg for the first stop, which can bear anything that the pallet can.
pub fn carton(length: Int, width: Int, height: Int) -> Carton {
  Carton { length, width, height, weight: 10_000, crush_limit: 500_000, stop: 1 }
}

pub fn upright(length: Int, width: Int, height: Int) -> Carton {
  Carton { ..carton(length, width, height), must_stay_upright: true }
}
