// What a verdict that's right of the stack says of the lane's names.
part of survey

proof fn verdict_fits_lane(verdict: Verdict, stack: Stack, library: Library, lane: [Text]) {
  require is_stack_of(stack, library, lane) and is_right(verdict, stack)
  require (verdict is :unknown(_)) == not library.has_all(lane)

  claim fits_lane(verdict, library, lane)

  if library.has_all(lane) {
    prove identical(library.stack(lane), stack[..])
    repair.own_order_counts(stack)
  }

  if verdict is :repairable(names) {
    prove every order: List<Size> {
      if is_repair(names, order, stack) { library.is_working_order(names, lane) }
    } by {
      repaired_names_work(names, order, stack, library, lane)
    }
  }
}

proof fn repaired_names_work(
  names: [Text],
  order: [Size],
  stack: Stack,
  library: Library,
  lane: [Text],
) {
  require is_stack_of(stack, library, lane) and library.has_all(lane) and not library.runs(lane)
  require is_repair(names, order, stack)

  claim library.is_working_order(names, lane)

  prove every at in 0..lane.size { order.has(at) and names.has(lane[at]) }
  prove identical(library.stack(names), arranged(stack, order))
}
