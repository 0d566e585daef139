// Finds an order that meets a set of demands. It knows nothing of files: a layer is just a number.
//
// This isn't a plain topological sort, since any one of several layers may satisfy a demand. But
// placing a layer never makes another harder to place, so the order can be built from the top
// without ever going back.

// One of `highs` has to be in the stack, above every one of `lows`.
pub data Demand { highs: List<Size>, lows: List<Size> }

// `stuck` holds the layers that couldn't be placed.
pub type Solution = ordered(List<Size>) | stuck(List<Size>)

// Each of the lows in this order has one of the highs above it.
pub spec fn Demand.is_kept(self, order: [Size]) -> Bool {
  every at in 0..order.size {
    if @lows.has(order[at]) {
      any above in 0..at { @highs.has(order[above]) }
    }
  }
}

pub spec fn keeps_all(demands: [Demand], order: [Size]) -> Bool {
  every demand in demands { demand.is_kept(order) }
}

// Each of these layers is held down by a demand whose highs are all among them.
pub spec fn is_deadlock(demands: [Demand], layers: [Size]) -> Bool {
  layers.size > 0 and every layer in layers {
    any demand in demands {
      demand.lows.has(layer) and every high in demand.highs { layers.has(high) }
    }
  }
}

// The order has each of the layers that are numbered below `count`, and nothing else.
pub spec fn has_each_layer(order: [Size], count: Int) -> Bool {
  order.size == count
    and (every layer in order { layer < count })
    and every layer in 0..count { order.has(layer) }
}

// The layers already keep every demand in the order of their numbers.
pub spec fn is_in_order(demands: [Demand], count: Int) -> Bool {
  every demand in demands {
    every low in demand.lows {
      if low < count {
        any high in demand.highs { high < low }
      }
    }
  }
}

// Orders the layers that are numbered below `count`. Each step takes the first that may go next, so
// a layer only sinks as far as it has to.
pub fn solve(demands: [Demand], count: Size) -> Solution {
  proved require every demand in demands {
    every high in demand.highs { high < count }
  }

  claim if result is :ordered(order) { has_each_layer(order, count) and keeps_all(demands, order) }
  claim if result is :stuck(left) {
    is_deadlock(demands, left) and every layer in left { layer < count }
  }

  claim if is_in_order(demands, count) {
    result is :ordered(order) and every at in 0..order.size { order[at] == at }
  }

  var placed = List<Size>(), left: List<Size> = List.filled_by(count, layer => layer)
  var waiting = copy demands
  while not left.is_empty() {
    invariant placed.size + left.size == count
    invariant (every layer in placed { layer < count }) and every layer in left { layer < count }
    invariant every layer in 0..count { placed.has(layer) or left.has(layer) }
    invariant every demand in waiting {
      demands.has(demand) and every high in demand.highs { not placed.has(high) }
    }

    invariant every demand in demands {
      waiting.has(demand) or any at in 0..placed.size { demand.highs.has(placed[at]) }
    }

    // A layer is only placed once every demand that holds it down has a high above it.
    invariant keeps_all(demands, placed)

    // If the layers are in order already, the first that's left is always free.
    invariant if is_in_order(demands, count) {
      (every at in 0..placed.size { placed[at] == at })
        and every at in 0..left.size { left[at] == placed.size + at }
    }

    at = first_free(left, waiting) else return :stuck(left)
    next = left.remove(at)
    placed.push(next)
    waiting.retain(demand => not demand.highs.has(next))
  }

  :ordered(placed)
}

// Returns the position of the first of these layers that none of the demands holds down.
fn first_free(layers: [Size], demands: [Demand]) -> Size? {
  claim if result is some(at) {
    at < layers.size and every demand in demands { not demand.lows.has(layers[at]) }
  }

  claim every at in 0..(result else layers.size) {
    any demand in demands { demand.lows.has(layers[at]) }
  }

  var blocked = Set<Size>()
  for at, demand in demands {
    invariant every layer in blocked {
      any done in 0..at { demands[done].lows.has(layer) }
    }

    invariant every done in 0..at {
      every layer in demands[done].lows { blocked.has(layer) }
    }

    blocked.extend(demand.lows)
  }

  layers.find_where(layer => not blocked.has(layer))
}

// Whichever layer of a deadlock is highest breaks a demand, so no order can keep them all.
pub proof fn deadlock_has_no_order(demands: [Demand], layers: [Size], order: [Size]) {
  require is_deadlock(demands, layers) and every layer in layers { order.has(layer) }

  claim not keeps_all(demands, order)

  prove order.has(layers[0])

  if order.find_where(layer => layers.has(layer)) is some(top) {
    prove any demand in demands { not demand.is_kept(order) and demand.lows.has(order[top]) }
  }
}

pub proof fn order_has_no_repeats(order: [Size], count: Int) {
  require has_each_layer(order, count)

  claim order.all_distinct(layer => layer)

  pigeonhole(range_list(0, count), layer => layer, order.map(layer => Int(layer)))
}
