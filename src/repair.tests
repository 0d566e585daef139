import ./samples { Plan, Sample }

fn repaired(lists: [Text]) -> List<Size>? { working_order(Sample(lists).stack) }

test "a layer with another copy, or a deletion, sinks below the one that's needed" {
  spoiler = each("file 1 sys/x", "delete sys/x", "delete sys", "file 1 sys", "folder sys/x")
  expect repaired([spoiler, "file 2 sys/x", "need 2 sys/x"]) == [1, 0, 2]
}

test "a layer's own copy can be the one in its way" {
  expect repaired(["file 1 x;need 2 x", "file 2 x"]) == [1, 0]
}

test "an identical copy in another layer meets a need" {
  expect repaired(["file 2 x", "file 1 x", "file 2 x;need 2 x"]) == [0, 1, 2]
}

test "there's no order if a copy is missing, or two needs clash" {
  expect repaired(["file 1 x", "need 2 x"]) is none
  expect repaired(["need 2 x"]) is none
  expect repaired(["file 1 x;need 1 x", "file 2 x;need 2 x"]) is none
}

test "an empty stack works" { expect repaired([]) == [] }

test "repair agrees with installing the layers in every order" (drawn: List<Plan>) {
  plans = samples.small_valid_plans(drawn)
  found = repaired(plans.map(plan => plan.list()))
  expect (found is not none) == samples.any_order_runs(plans)
  if found is some(order) {
    expect order.size == plans.size and Set.of(order).size == plans.size
    expect samples.all_run(order.map(at => plans[at]))
    expect order.is_sorted() == samples.all_run(plans)
  }
}
