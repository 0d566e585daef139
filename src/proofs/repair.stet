// Why keeping the demands is the same as meeting the needs.
part of repair

spec fn all_have_highs(demands: [Demand]) -> Bool {
  every demand in demands { demand.highs.size > 0 }
}

proof fn kept_demand_meets_need(
  demand: Demand,
  stack: [Frozen<Layer>],
  need: PathNeed,
  order: [Size],
) {
  require is_path_demand(demand, stack, need) and has_each_layer(order, stack.size)
  require demand.highs.size > 0 and demand.is_kept(order)

  claim is_granted(arranged(stack, order), need)

  // The first of the highs is the one that wins.
  prove order.has(demand.highs[0])

  if order.find_where(at => demand.highs.has(at)) is some(top) {
    prove every above in 0..top { not demand.lows.has(order[above]) }
  }
}

proof fn works_if_needs_are_met(stack: [Frozen<Layer>], order: [Size]) {
  require has_each_layer(order, stack.size)

  claim works(arranged(stack, order)) == every owner in 0..stack.size {
    every need in stack[owner].needs { is_met_in(stack, order, owner, need) }
  }
}

// Wherever the second layer is in this order, the first is above it.
pub spec fn is_above(order: [Size], high: Int, low: Int) -> Bool {
  every at in 0..order.size {
    if order[at] == low {
      any above in 0..at { order[above] == high }
    }
  }
}

pub spec fn is_nearer_end(order: [Size], owner: Int, pin: Pin, other: Int) -> Bool {
  if pin is :top { is_above(order, owner, other) } else { is_above(order, other, owner) }
}

pub proof fn met_pin_is_nearer_end(
  stack: [Frozen<Layer>],
  order: [Size],
  owner: Int,
  pin: Pin,
  other: Int,
) {
  require has_each_layer(order, stack.size) and 0 <= owner < stack.size and 0 <= other < stack.size
  require stack[owner].needs.has(:pin(pin)) and not stack[other].is_pinned(pin)
  require is_met_in(stack, order, owner, :pin(pin))

  claim is_nearer_end(order, owner, pin, other)
}

pub proof fn nearer_end_meets_pin(stack: [Frozen<Layer>], order: [Size], owner: Int, pin: Pin) {
  require has_each_layer(order, stack.size)
  require every other in 0..stack.size {
    stack[other].is_pinned(pin) or is_nearer_end(order, owner, pin, other)
  }

  claim is_met_in(stack, order, owner, :pin(pin))

  ordering.order_has_no_repeats(order, stack.size)
}

proof fn met_need_keeps_demand(
  demand: Demand,
  stack: [Frozen<Layer>],
  order: [Size],
  owner: Int,
  need: Need,
) {
  require has_each_layer(order, stack.size) and 0 <= owner < stack.size
  require stack[owner].needs.has(need) and comes_from(demand, stack, owner, need)
  require is_met_in(stack, order, owner, need)

  claim demand.highs.size > 0 and demand.is_kept(order)
}

pub proof fn unopposed_in_any_order(stack: [Frozen<Layer>], order: [Size], need: PathNeed) {
  require has_each_layer(order, stack.size)

  claim is_unopposed(arranged(stack, order), need) == is_unopposed(stack, need)
}

proof fn kept_demands_meet_need(
  demands: [Demand],
  stack: [Frozen<Layer>],
  order: [Size],
  owner: Int,
  need: Need,
) {
  require has_each_layer(order, stack.size) and has_all_demands(demands, stack, owner, need)
  require all_have_highs(demands) and keeps_all(demands, order)

  claim is_met_in(stack, order, owner, need)

  match need {
    :path(asked) => {
      prove every demand in demands {
        if is_path_demand(demand, stack, asked) { is_granted(arranged(stack, order), asked) }
      } by {
        kept_demand_meets_need(demand, stack, asked, order)
      }
    }
    :pin(pin) => nearer_end_meets_pin(stack, order, owner, pin)
  }
}

proof fn works_if_demands_are_kept(demands: [Demand], stack: [Frozen<Layer>], order: [Size]) {
  require are_demands_of(demands, stack) and has_each_layer(order, stack.size)

  claim works(arranged(stack, order)) == (all_have_highs(demands) and keeps_all(demands, order))

  // It's enough to look at one need at a time.
  works_if_needs_are_met(stack, order)
  if all_have_highs(demands) and keeps_all(demands, order) {
    prove every owner in 0..stack.size {
      every need in stack[owner].needs { is_met_in(stack, order, owner, need) }
    } by {
      kept_demands_meet_need(demands, stack, order, owner, need)
    }
  }

  if works(arranged(stack, order)) {
    prove every demand in demands {
      every owner in 0..stack.size {
        every need in stack[owner].needs {
          if comes_from(demand, stack, owner, need) {
            demand.highs.size > 0 and demand.is_kept(order)
          }
        }
      }
    } by {
      met_need_keeps_demand(demand, stack, order, owner, need)
    }
  }
}

proof fn working_stack_is_in_order(demands: [Demand], stack: [Frozen<Layer>]) {
  require are_demands_of(demands, stack)

  claim if works(stack) { all_have_highs(demands) and is_in_order(demands, stack.size) }
}

pub proof fn own_order_counts(stack: Stack) {
  claim if works(stack) { has_working_order(stack) }

  spec order: [Size] = range_list(0, stack.size).map(at => Size(at))
  prove has_each_layer(order, stack.size)
  prove identical(arranged(stack, order), stack[..])
}
