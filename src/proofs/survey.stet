// What a survey's verdict, which is about positions, says of the lane's names.
part of survey

pub proof fn verdict_fits_lane(shown: Survey, library: Library, lane: [Text]) {
  require shown.is_of(library, lane)

  claim library.runs(lane) == (shown.verdict is :works)
  claim library.can_run(lane) == (shown.verdict is :works | :repairable(_))

  if library.has_all(lane) {
    prove identical(library.stack(lane), shown.stack[..])
    repair.own_order_counts(shown.stack)
  }
}

pub proof fn repaired_names_work(
  shown: Survey,
  library: Library,
  lane: [Text],
  order: [Size],
  names: [Text],
) {
  require shown.is_of(library, lane) and shown.verdict is :repairable(found) and found == order
  require names.size == order.size
    and every at in 0..names.size { names[at] == shown.stack[order[at]].name }

  claim library.is_working_order(names, lane)

  verdict_fits_lane(shown, library, lane)
  prove every at in 0..names.size { names[at] == lane[order[at]] }
  prove every at in 0..lane.size { order.has(at) and names.has(lane[at]) }
  prove identical(library.stack(names), arranged(shown.stack, order))
}
