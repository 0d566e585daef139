// Turns the applications' needs into demands on the order, and repairs a stack with them. A layer
// is named by its position in the stack.
part proofs/repair

import ./layer { Layer, Need }
import ./ordering { Demand, has_each_layer, is_in_order, keeps_all }
import ./stack { Stack, is_met, is_unopposed, works }

pub spec fn arranged(stack: [Frozen<Layer>], order: [Size]) -> [Frozen<Layer>] {
  require every at in order { at < stack.size }

  claim result.size == order.size
  claim every at in 0..order.size { identical(result[at], stack[order[at]]) }

  order.map(at => stack[at])
}

pub spec fn has_working_order(stack: [Frozen<Layer>]) -> Bool {
  any order: List<Size> {
    has_each_layer(order, stack.size) and works(arranged(stack, order))
  }
}

// The suppliers grant the need, and the spoilers would make anything else of its path.
pub spec fn stands_for(demand: Demand, stack: [Frozen<Layer>], need: Need) -> Bool {
  (every at in demand.suppliers { at < stack.size and stack[at].grants(need) })
    and (every at in demand.spoilers {
      at < stack.size and stack[at].effect(need.place) is not none and not stack[at].grants(need)
    })
    and every at in 0..stack.size {
      if stack[at].effect(need.place) is not none {
        demand.suppliers.has(at) or demand.spoilers.has(at)
      }
    }
}

pub fn demand_for(stack: [Frozen<Layer>], need: Need) -> Demand {
  claim stands_for(result, stack, need)

  var suppliers = List<Size>(), spoilers = List<Size>()
  for at, candidate in stack {
    effect = candidate.effect(need.place) else continue
    if need.wanted.accepts(effect) { suppliers.push(at) } else { spoilers.push(at) }
  }

  Demand { suppliers, spoilers }
}

// A path that's needed gone demands nothing unless some layer supplies it.
pub fn demands_for(stack: [Frozen<Layer>], need: Need) -> List<Demand> {
  demand = demand_for(stack, need)
  if need.wanted is :gone and demand.spoilers.is_empty() { [] } else { [demand] }
}

// Each need in the stack has a demand, and each demand comes from a need.
spec fn stand_for(demands: [Demand], stack: [Frozen<Layer>]) -> Bool {
  (every owner in stack {
    every need in owner.needs {
      is_unopposed(stack, need) or any demand in demands { stands_for(demand, stack, need) }
    }
  })
    and every demand in demands {
      any owner in stack {
        any need in owner.needs {
          not is_unopposed(stack, need) and stands_for(demand, stack, need)
        }
      }
    }
}

// Thousands of needs usually come down to a few demands.
fn distinct_demands(stack: [Frozen<Layer>]) -> List<Demand> {
  claim stand_for(result, stack)

  Set.of(stack.flat_map(owner => owner.needs.flat_map(need => demands_for(stack, need)))).keys()
}

// Returns the positions of the layers in an order that works, or none if there isn't one.
pub fn working_order(stack: [Frozen<Layer>]) -> List<Size>? {
  // **A repaired order has the same layers, and meets every need.**
  claim if result is some(order) {
    has_each_layer(order, stack.size) and works(arranged(stack, order))
  }

  // **A stack that works is left untouched.**
  claim if works(stack) {
    result is some(order) and every at in 0..order.size { order[at] == at }
  }

  // **It only gives up if no order works.**
  claim if result is none {
    every order: List<Size> {
      if has_each_layer(order, stack.size) { not works(arranged(stack, order)) }
    }
  }

  demands = distinct_demands(stack)
  proof working_stack_is_in_order(demands, stack)
  prove every order: List<Size> {
    if has_each_layer(order, stack.size) {
      works(arranged(stack, order)) == (are_supplied(demands) and keeps_all(demands, order))
    }
  } by {
    works_if_demands_are_kept(demands, stack, order)
  }

  if demands.any(demand => demand.suppliers.is_empty()) { return none }
  match ordering.solve(demands, stack.size) {
    :ordered(order) => order
    :stuck(left) => {
      prove every order: List<Size> {
        if has_each_layer(order, stack.size) { not keeps_all(demands, order) }
      } by {
        ordering.deadlock_has_no_order(demands, left, order)
      }

      none
    }
  }
}
