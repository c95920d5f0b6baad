// Builds the plans for tiny generated orders in a grid of cells, as a packer would, and unloads
// them as a driver would. It's written from SPEC.md, and uses nothing of the library's but `plan`.

import ../freight { Carton, Pallet, Step }
import ../pallets { plan }

type Side = Int where 1 <= it <= 5
type PalletSide = Int where 4 <= it <= 9
type Small = Int where 0 <= it <= 3

data Product {
  sides: (Side, Side, Side),
  weight: Side,
  strength: Small,
  stop: Small,
  upright: Bool,
  spares: Small,
}

// Which step's carton is in each cell.
type Cells = Map<(Int, Int, Int), Size>

fn order_of(products: [Product]) -> List<Carton> {
  products.flat_map(product => {
    (length, width, height) = product.sides
    carton = Carton {
      length,
      width,
      height,
      weight: product.weight,
      crush_limit: 4 * product.strength,
      stop: product.stop,
      must_stay_upright: product.upright,
    }

    List.filled(1 + product.spares, carton)
  })
}

fn base_of(step: Step) -> List<(Int, Int)> {
  var base = List<(Int, Int)>()
  for x in 0..step.space.shape.length {
    for y in 0..step.space.shape.width { base.push((step.space.x + x, step.space.y + y)) }
  }

  base
}

// Sets each carton down, and passes its weight to everything that's under it.
fn build(pallet: Pallet, order: [Carton], steps: [Step]) -> Cells {
  var cells = Cells(), bearers = List<Set<Size>>(), loads = List.filled(steps.size, 0)
  for at, step in steps {
    (carton, shape, bottom) = (order[step.index], step.space.shape, Int(step.space.z))
    turned: List<Int> = [shape.length, shape.width, shape.height]
    expect turned.sorted() == [carton.length, carton.width, carton.height].sorted()
    expect not carton.must_stay_upright or shape.height == carton.height
    expect bottom + shape.height <= pallet.max_height

    var under = Set<Size>(), touching = 0
    for (x, y) in base_of(step) {
      expect 0 <= x < pallet.length and 0 <= y < pallet.width
      for z in bottom..pallet.max_height { expect not cells.has((x, y, z)) }
      for z in bottom..bottom + shape.height { cells[(x, y, z)] = at }
      if cells.get((x, y, bottom - 1)) is some(lower) {
        touching += 1
        under.add(lower)
        under.add_all(bearers[lower])
      }
    }

    expect bottom == 0 or 4 * touching >= 3 * shape.length * shape.width
    for lower in under {
      loads[lower] += carton.weight
      expect loads[lower] <= order[steps[lower].index].crush_limit
    }

    bearers.push(under)
  }

  expect steps.sum(step => order[step.index].weight) <= pallet.max_weight
  cells
}

// At each stop, lifts out that stop's cartons. Nothing that stays on may be above one.
fn unload(pallet: Pallet, order: [Carton], steps: [Step], take cells: Cells) {
  var left = cells
  for stop in 0..=3 {
    left.retain((_, at) => order[steps[at].index].stop != stop)
    for step in steps.filter(step => order[step.index].stop == stop) {
      for (x, y) in base_of(step) {
        for z in step.space.z..pallet.max_height { expect not left.has((x, y, z)) }
      }
    }
  }

  expect left.is_empty()
}

// At each stop, the driver works inward from the door, and can't get past freight that stays on.
fn unload_truck(order: [Carton], take pallets: List<List<Step>>) {
  var truck = pallets
  for stop in 0..=3 {
    while truck.pop() is some(nearest) {
      staying = nearest.filter(step => order[step.index].stop != stop)
      if not staying.is_empty() {
        truck.push(staying)
        break
      }
    }
  }

  expect truck.is_empty()
}

test "a plan can be built and unloaded by hand" (
  room: (PalletSide, PalletSide, PalletSide),
  products: [Product; 6],
) {
  pallet = Pallet { length: room.0, width: room.1, max_height: room.2, max_weight: 40 }
  order = order_of(products)
  result = plan(pallet, order)
  unload_truck(order, result.pallets)

  var listed = result.left_off.map(left => left.index)
  for steps in result.pallets {
    unload(pallet, order, steps, build(pallet, order, steps))
    listed.append(steps.map(step => step.index))
  }

  expect listed.sorted() == List.filled_by(order.size, index => index)
}
