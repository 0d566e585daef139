// Turns the layers' needs into demands on the order, and repairs a stack with them. A layer
// is named by its position in the stack.
part proofs/repair

import ./layer { Layer, Need, PathNeed, Pin }
import ./ordering { Demand, has_each_layer, is_in_order, keeps_all }
import ./stack { Stack, is_granted, is_met, is_unopposed, unpinned, works }

pub spec fn arranged(stack: [Frozen<Layer>], order: [Size]) -> [Frozen<Layer>] {
  require every at in order { at < stack.size }

  claim result.size == order.size
  claim every at in 0..order.size { identical(result[at], stack[order[at]]) }

  order.map(at => stack[at])
}

// The need is met once the stack is put in this order, wherever that puts its owner.
pub spec fn is_met_in(stack: [Frozen<Layer>], order: [Size], owner: Int, need: Need) -> Bool {
  require every at in order { at < stack.size }

  every at in 0..order.size {
    if order[at] == owner { is_met(arranged(stack, order), at, need) }
  }
}

pub spec fn has_working_order(stack: [Frozen<Layer>]) -> Bool {
  any order: List<Size> {
    has_each_layer(order, stack.size) and works(arranged(stack, order))
  }
}

// The highs grant the need, and the lows would make anything else of its path.
pub spec fn is_path_demand(demand: Demand, stack: [Frozen<Layer>], need: PathNeed) -> Bool {
  (every at in demand.highs { at < stack.size and stack[at].grants(need) })
    and (every at in demand.lows {
      at < stack.size and stack[at].effect(need.place) is not none and not stack[at].grants(need)
    })
    and every at in 0..stack.size {
      if stack[at].effect(need.place) is not none { demand.highs.has(at) or demand.lows.has(at) }
    }
}

pub fn path_demand(stack: [Frozen<Layer>], need: PathNeed) -> Demand {
  claim is_path_demand(result, stack, need)

  var highs = List<Size>(), lows = List<Size>()
  for at, candidate in stack {
    effect = candidate.effect(need.place) else continue
    if need.wanted.accepts(effect) { highs.push(at) } else { lows.push(at) }
  }

  Demand { highs, lows }
}

// The owner's pin is to be kept with respect to `other`, so one of them has to be above the other.
pub spec fn ranks(highs: [Size], low: Int, owner: Int, pin: Pin, other: Int) -> Bool {
  highs.size == 1
    and if pin is :top {
      highs[0] == owner and low == other
    } else {
      highs[0] == other and low == owner
    }
}

spec fn is_pin_demand(demand: Demand, owner: Int, pin: Pin, other: Int) -> Bool {
  demand.lows.size == 1 and ranks(demand.highs, demand.lows[0], owner, pin, other)
}

// The demand is one that this need makes.
pub spec fn comes_from(demand: Demand, stack: [Frozen<Layer>], owner: Int, need: Need) -> Bool {
  match need {
    :path(asked) => not is_unopposed(stack, asked) and is_path_demand(demand, stack, asked)
    :pin(pin) => any other in 0..stack.size {
      not stack[other].is_pinned(pin) and is_pin_demand(demand, owner, pin, other)
    }
  }
}

// All that this need makes are among the demands.
pub spec fn has_all_demands(
  demands: [Demand],
  stack: [Frozen<Layer>],
  owner: Int,
  need: Need,
) -> Bool {
  match need {
    :path(asked) => is_unopposed(stack, asked)
      or any demand in demands { is_path_demand(demand, stack, asked) }
    :pin(pin) => every other in 0..stack.size {
      stack[other].is_pinned(pin)
        or any demand in demands { is_pin_demand(demand, owner, pin, other) }
    }
  }
}

pub fn need_demands(stack: [Frozen<Layer>], owner: Size, need: Need) -> List<Demand> {
  claim has_all_demands(result, stack, owner, need)
  claim every demand in result { comes_from(demand, stack, owner, need) }

  match need {
    :path(asked) => {
      // A path that's needed gone demands nothing unless some layer supplies it.
      demand = path_demand(stack, asked)
      if asked.wanted is :gone and demand.lows.is_empty() { [] } else { [demand] }
    }
    :pin(:top) => unpinned(stack, :top).map(low => Demand { highs: [owner], lows: [low] })
    :pin(:bottom) => unpinned(stack, :bottom).map(high => Demand { highs: [high], lows: [owner] })
  }
}

// Each need in the stack has its demands, and each demand comes from a need.
spec fn are_demands_of(demands: [Demand], stack: [Frozen<Layer>]) -> Bool {
  (every owner in 0..stack.size {
    every need in stack[owner].needs { has_all_demands(demands, stack, owner, need) }
  })
    and every demand in demands {
      any owner in 0..stack.size {
        any need in stack[owner].needs { comes_from(demand, stack, owner, need) }
      }
    }
}

// Thousands of needs usually come down to a few demands.
fn distinct_demands(stack: [Frozen<Layer>]) -> List<Demand> {
  claim are_demands_of(result, stack)

  by_owner = List.filled_by(stack.size, owner => layer_demands(stack, owner))
  demands = Set.of(by_owner.flat_map(own => own)).keys()
  prove every owner in 0..stack.size {
    every demand in by_owner[owner] { demands.has(demand) }
  }

  prove every owner in 0..stack.size {
    every need in stack[owner].needs { has_all_demands(by_owner[owner], stack, owner, need) }
  }

  demands
}

fn layer_demands(stack: [Frozen<Layer>], owner: Size) -> List<Demand> {
  claim every need in stack[owner].needs { has_all_demands(result, stack, owner, need) }
  claim every demand in result {
    any need in stack[owner].needs { comes_from(demand, stack, owner, need) }
  }

  stack[owner].needs.flat_map(need => need_demands(stack, owner, need))
}

// Returns the positions of the layers in an order that works, or none if there isn't one.
pub fn working_order(stack: [Frozen<Layer>]) -> List<Size>? {
  // **A repaired order has the same layers, and meets every need.**
  claim if result is some(order) {
    has_each_layer(order, stack.size) and works(arranged(stack, order))
  }

  // **A stack that works is left untouched.**
  claim if works(stack) {
    result is some(order) and every at in 0..order.size { order[at] == at }
  }

  // **It only gives up if no order works.**
  claim if result is none {
    every order: List<Size> {
      if has_each_layer(order, stack.size) { not works(arranged(stack, order)) }
    }
  }

  demands = distinct_demands(stack)
  proof working_stack_is_in_order(demands, stack)
  prove every order: List<Size> {
    if has_each_layer(order, stack.size) {
      works(arranged(stack, order)) == (all_have_highs(demands) and keeps_all(demands, order))
    }
  } by {
    works_if_demands_are_kept(demands, stack, order)
  }

  if demands.any(demand => demand.highs.is_empty()) { return none }
  match ordering.solve(demands, stack.size) {
    :ordered(order) => order
    :stuck(left) => {
      prove every order: List<Size> {
        if has_each_layer(order, stack.size) { not keeps_all(demands, order) }
      } by {
        ordering.deadlock_has_no_order(demands, left, order)
      }

      none
    }
  }
}
