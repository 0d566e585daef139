// Why the rules that have been derived so far cover each need that's been added.
part of rules

proof fn still_covers(
  earlier: Draft,
  draft: Draft,
  stack: [Frozen<Layer>],
  owner: Size,
  need: Need,
) {
  require draft.extends(earlier) and earlier.covers(stack, owner, need)

  claim draft.covers(stack, owner, need)
}

proof fn demands_cover_need(
  draft: Draft,
  demands: [Demand],
  stack: [Frozen<Layer>],
  reason: Reason,
) {
  require repair.has_all_demands(demands, stack, reason.owner, reason.need)
  require every demand in demands { draft.has_demand(demand, reason) }

  claim draft.covers(stack, reason.owner, reason.need)
}
