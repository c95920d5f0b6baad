// Values that several files of tests start from.

import ./freight { Carton, Fleet, Pallet }

pub const euro = Pallet { length: 1200, width: 800, max_height: 1500, max_weight: 500_000 }
pub const roomy = Pallet { ..euro, overhang: 40 }

// A carton of 10 kg for the first stop, which can bear anything that the pallet can.
pub fn carton(length: Int, width: Int, height: Int) -> Carton {
  Carton { length, width, height, weight: 10_000, crush_limit: 500_000, stop: 1 }
}

pub fn upright(length: Int, width: Int, height: Int) -> Carton {
  Carton { ..carton(length, width, height), must_stay_upright: true }
}

pub const tonne = Pallet { ..euro, max_weight: 1_000_000 }
pub const wide = Pallet { ..tonne, width: 1000 }

// So many cartons that each bear a tonne.
pub fn strong(count: Size, like: Carton, weight: Int) -> List<Carton> {
  List.filled(count, Carton { ..like, weight, crush_limit: 1_000_000 })
}

// The same cartons, each a gram heavier than the one before.
pub fn weighed(cartons: [Carton]) -> List<Carton> {
  List.filled_by(cartons.size, i => Carton { ..cartons[i], weight: cartons[i].weight + i })
}

pub const meter_high = Pallet { ..euro, max_height: 1000, max_weight: 1_000_000 }
pub const vans = Fleet { trucks: 9, places: 2, payload: 5_000_000, pallet_weight: 25_000 }

// A carton of 100 kg for each of these stops. Two fill a pallet that's a meter high.
pub fn slabs(stops: [Int]) -> List<Carton> {
  stops.map(stop => Carton {
    ..upright(1200, 800, 500),
    weight: 100_000,
    crush_limit: 1_000_000,
    stop,
  })
}
