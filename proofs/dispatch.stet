// Why a stop that fits one truck is never split, and why a pallet may be built lighter.

part of dispatch

// Each stop that fits one truck is still waiting just as it was ordered, or else is gone.
spec fn has_whole_stops(
  pallet: Pallet,
  fleet: Fleet,
  cartons: [Carton],
  ordered: [Size],
  waiting: [Size],
) -> Bool {
  opaque
  every stop: Int {
    all = rules.for_stop(cartons, ordered, stop)
    left = rules.for_stop(cartons, waiting, stop)
    identical(left, all) or left.is_empty() or needs_several_trucks(pallet, fleet, cartons, all)
  }
}

// The truck has everything from where a stop begins to the end of the line.
proof fn no_stop_is_split(
  pallet: Pallet,
  fleet: Fleet,
  cartons: [Carton],
  waiting: [Size],
  start: Size,
  truck: Truck,
) {
  require rules.is_in_loading_order(cartons, waiting), start < waiting.size
  require start == 0 or cartons[waiting[start - 1]].stop != cartons[waiting[start]].stop
  require every i: Int {
    rules.times_placed(truck.pallets, i) == waiting[start..].count(index => index == i)
  }

  claim keeps_stops_whole(pallet, fleet, cartons, waiting, [truck])
  claim every index in waiting {
    rules.carries(truck, index) or rules.ends_by(truck, cartons, cartons[index].stop)
  }

  spec highest = cartons[waiting[start]].stop
  prove every index in waiting {
    rules.carries(truck, index) == (cartons[index].stop <= highest)
  }
}

// The truck only has cartons for the last stop in the line, which is too much for it.
proof fn only_the_lowest_is_split(
  pallet: Pallet,
  fleet: Fleet,
  cartons: [Carton],
  waiting: [Size],
  start: Size,
  truck: Truck,
) {
  require rules.is_in_loading_order(cartons, waiting), start < waiting.size

  spec lowest = cartons[waiting[start]].stop

  require start == 0 or cartons[waiting[start - 1]].stop != lowest
  require every at in start..waiting.size { cartons[waiting[at]].stop == lowest }
  require rules.is_loaded_from(truck, waiting[start..])
  require needs_several_trucks(pallet, fleet, cartons, waiting[start..])

  claim keeps_stops_whole(pallet, fleet, cartons, waiting, [truck])
  claim every index in waiting {
    rules.carries(truck, index) or rules.ends_by(truck, cartons, cartons[index].stop)
  }

  filter_all(waiting[start..], index => cartons.get(index)?.stop == lowest)
  prove identical(rules.for_stop(cartons, waiting, lowest), waiting[start..])
  prove every index in waiting {
    if rules.carries(truck, index) { cartons[index].stop == lowest }
  }
}

// A truck that keeps the waiting stops whole also keeps them whole as they were ordered.
proof fn one_more_truck(
  pallet: Pallet,
  fleet: Fleet,
  cartons: [Carton],
  ordered: [Size],
  waiting: [Size],
  trucks: [Truck],
  truck: Truck,
  loaded: Set<Size>,
) {
  require keeps_stops_whole(pallet, fleet, cartons, ordered, trucks)
  require has_whole_stops(pallet, fleet, cartons, ordered, waiting)
  require keeps_stops_whole(pallet, fleet, cartons, waiting, [truck])
  require rules.is_loaded_from(truck, waiting)
  require every index: Size { loaded.has(index) == rules.carries(truck, index) }

  spec rest = waiting.filter(index => not loaded.has(index))

  claim keeps_stops_whole(pallet, fleet, cartons, ordered, trucks + [truck])
  claim has_whole_stops(pallet, fleet, cartons, ordered, rest)

  prove every stop: Int {
    all = rules.for_stop(cartons, ordered, stop)
    left = rules.for_stop(cartons, rest, stop)
    needs_several_trucks(pallet, fleet, cartons, all)
      or (not rules.splits(truck, all) and (identical(left, all) or left.is_empty()))
  } by {
    spec before = rules.for_stop(cartons, waiting, stop)
    prove if rules.splits([truck][0], before) {
      needs_several_trucks(pallet, fleet, cartons, before)
    }

    prove if before.is_empty() {
      not rules.splits(truck, rules.for_stop(cartons, ordered, stop))
    }

    what_is_left_of_a_stop(cartons, waiting, loaded, stop)
  }
}

proof fn what_is_left_of_a_stop(cartons: [Carton], waiting: [Size], loaded: Set<Size>, stop: Int) {
  spec before = rules.for_stop(cartons, waiting, stop)
  spec after = rules.for_stop(cartons, waiting.filter(index => not loaded.has(index)), stop)

  claim if before.all(index => loaded.has(index)) { after.is_empty() }
  claim if before.all(index => not loaded.has(index)) { identical(after, before) }
}

proof fn a_lighter_load_is_sound(pallet: Pallet, lighter: Pallet, steps: [Step]) {
  require lighter == Pallet { ..pallet, max_weight: lighter.max_weight }
  require lighter.max_weight <= pallet.max_weight, rules.is_sound(lighter, steps)
  claim rules.is_sound(pallet, steps)
}
