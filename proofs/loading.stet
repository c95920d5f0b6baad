// Why the pallets come out in delivery order, and why no carton or weight is lost between them.

part of loading

// A pallet that has a carton for some stop has all that were waiting for later ones.
proof fn no_later_stop_waits(steps: [Step], cartons: [Carton], waiting: [Size]) {
  require rules.is_in_loading_order(cartons, waiting), rules.draws_from(steps, cartons, waiting)
  require every step in steps { steps.count(other => other.index == step.index) == 1 }
  claim every at in 0..steps.size {
    every place in 0..waiting.size {
      if cartons[waiting[place]].stop > steps[at].carton.stop {
        steps.any(step => step.index == waiting[place])
      }
    }
  }

  prove every at in 0..steps.size {
    every place in 0..waiting.size {
      if cartons[waiting[place]].stop > steps[at].carton.stop {
        steps.any(step => step.index == waiting[place])
      }
    }
  } by {
    later_stops_are_all_on(steps, cartons, waiting, at)
  }
}

// When a stop begins, there have been as many steps as there are cartons for later stops, and each
// took a different one of those.
proof fn later_stops_are_all_on(steps: [Step], cartons: [Carton], waiting: [Size], at: Int) {
  require rules.is_in_loading_order(cartons, waiting), rules.draws_from(steps, cartons, waiting)
  require steps.all_distinct(step => step.index), 0 <= at < steps.size
  claim every index in waiting {
    if cartons[index].stop > steps[at].carton.stop { steps.any(step => step.index == index) }
  }

  if at > 0 and steps[at - 1].carton.stop == steps[at].carton.stop {
    later_stops_are_all_on(steps, cartons, waiting, at - 1)
  } else {
    pigeonhole(steps[..at], step => step.index, waiting[..at])
  }
}

proof fn each_is_placed_or_left(steps: [Step], placed: Set<Size>, before: [Size], after: [Size]) {
  require identical(placed, Set.of(steps.map(step => step.index)))
  require after == before.filter(index => not placed.has(index))
  require every step in steps { before.has(step.index) }
  require every step in steps { steps.count(other => other.index == step.index) == 1 }
  require every i: Int { before.count(index => index == i) <= 1 }
  claim every i: Int {
    after.count(index => index == i) + steps.count(step => step.index == i)
      == before.count(index => index == i)
  }

  // Splitting the count this way keeps the proof's search short.
  prove every i: Int { placed.has(i) == steps.any(step => step.index == i) }

  // Each carton that was placed has just one step.
  prove every i: Int { steps.count(step => step.index == i) == Int(placed.has(i)) }

  prove every i: Int {
    after.count(index => index == i)
      == if placed.has(i) { 0 } else { before.count(index => index == i) }
  }
}

proof fn no_weight_is_lost(steps: [Step], cartons: [Carton], before: [Size], after: [Size]) {
  require rules.match_the_order(steps, cartons)
  require every i: Int {
    after.count(index => index == i) + steps.count(step => step.index == i)
      == before.count(index => index == i)
  }

  claim steps.sum(step => step.carton.weight) + rules.weight_waiting(cartons, after)
    == rules.weight_waiting(cartons, before)

  placed = steps.map(step => step.index)
  prove every i: Int {
    placed.count(index => index == i) == steps.count(step => step.index == i)
  }

  prove every i: Size { (after + placed).count_of(i) == before.count_of(i) } by {
    prove after.count_of(i) == after.count(index => index == i)
    prove placed.count_of(i) == placed.count(index => index == i)
    prove before.count_of(i) == before.count(index => index == i)
  }

  prove is_permutation(after + placed, before)
}
