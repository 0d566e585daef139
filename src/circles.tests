import ./samples { Plan, Sample }

fn circle_in(lists: [Text]) -> List<(List<Size>, Size)>? {
  circle = try find_circle(rules.derive(Sample(lists).stack).rules, lists.size)
  circle.map(rule => (rule.highs, rule.low))
}

test "a circle is walked in order, without the layers that hang below it" {
  expect circle_in([
    "file 0 w",
    "file 1 x;need 1 x;file 0 z;file 1 w;need 1 w",
    "file 1 y;need 1 y;file 0 x",
    "file 1 z;need 1 z;file 0 y",
  ]) == [([3], 1), ([2], 3), ([1], 2)]
}

test "a circle takes in every layer that could have supplied a copy" {
  expect circle_in(["file 1 x;need 1 x", "file 2 x;need 2 x", "file 2 x"])
    == [([1, 2], 0), ([0], 1), ([0], 2)]
}

test "the rules hold just when the applications run, and a circle is real" (drawn: List<Plan>) {
  plans = samples.small_valid_plans(drawn)
  sample = Sample(plans.map(plan => plan.list()))
  derived = rules.derive(sample.stack)
  is_supplied = derived.missing.is_empty()
  expect samples.all_run(plans) == (is_supplied and derived.rules.all(rule => rule.is_kept()))

  circle = find_circle(derived.rules, plans.size)
  expect samples.any_order_runs(plans) == (is_supplied and circle is none)

  // The layers on the circle have no working order among themselves, with just the needs it cites.
  links = circle else return
  expect links.all(link => link.highs.all(high => links.count(other => other.low == high) == 1))
  expect links.all(link => links.any(other => other.highs.has(link.low)))
  var cited = List<Plan>()
  for at, plan in plans {
    wants = links.filter(link => link.reason.owner == at).map(link => sample.want(link.reason.need))
    expect wants.all(want => plan.wants().has(want))
    asking = plan.wanting(wants)
    is_on_circle = links.any(link => link.low == at)
    cited.push(
      if is_on_circle { asking } else { Plan { ..asking, files: [], folders: [], deletes: [] } }
    )
  }

  expect not samples.any_order_runs(cited)
}
