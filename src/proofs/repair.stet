// Why keeping the demands is the same as meeting the needs.
part of repair

spec fn are_supplied(demands: [Demand]) -> Bool {
  every demand in demands { demand.suppliers.size > 0 }
}

proof fn kept_demand_meets_need(
  demand: Demand,
  stack: [Frozen<Layer>],
  need: PathNeed,
  order: [Size],
) {
  require stands_for(demand, stack, need) and has_each_layer(order, stack.size)
  require demand.suppliers.size > 0 and demand.is_kept(order)

  claim is_granted(arranged(stack, order), need)

  // The highest supplier is the one that wins.
  prove order.has(demand.suppliers[0])

  if order.find_where(at => demand.suppliers.has(at)) is some(top) {
    prove every above in 0..top { not demand.spoilers.has(order[above]) }
  }
}

proof fn works_if_demands_are_kept(demands: [Demand], stack: [Frozen<Layer>], order: [Size]) {
  require stand_for(demands, stack) and has_each_layer(order, stack.size)

  claim works(arranged(stack, order)) == (are_supplied(demands) and keeps_all(demands, order))
}

proof fn working_stack_is_in_order(demands: [Demand], stack: [Frozen<Layer>]) {
  require stand_for(demands, stack)

  claim if works(stack) { are_supplied(demands) and is_in_order(demands, stack.size) }
}

pub proof fn own_order_counts(stack: Stack) {
  claim if works(stack) { has_working_order(stack) }

  spec order: [Size] = range_list(0, stack.size).map(at => Size(at))
  prove has_each_layer(order, stack.size)
  prove identical(arranged(stack, order), stack[..])
}
