import ./samples { Plan, Sample }

const lists: List<Text> = ["file 1 x;need 1 x", "file 2 x", "need 2 x"]

fn survey_of(names: [Text]) -> Survey { Survey(Sample(lists).library(), names) }

test "a lane works, can be repaired, or can't" {
  expect survey_of(["b", "c"]).verdict is :works and survey_of([]).verdict is :works
  expect survey_of(["b", "a"]).verdict == :repairable(["a", "b"])
  expect survey_of(["a", "b", "c"]).verdict is :impossible
  expect survey_of(["a", "b", "c"]).circle is some([_, _])
  expect survey_of(["c"]).verdict is :impossible
  expect survey_of(["c"]).missing is Missing { copies: [_], deletions: [] }
}

test "nothing is promised of a lane whose lists aren't all loaded" {
  expect survey_of(["gone", "a"]).verdict == :unknown(["gone"])
}

test "the broken layers are those with a need that installing them wouldn't meet" (
  drawn: List<Plan>,
) {
  plans = samples.small_valid_plans(drawn)
  library = Sample(plans.map(plan => plan.list())).library()
  names = library.layer_names()
  broken = Survey(library, names).broken_apps()
  for at, name in names {
    expect broken.has(name) == not samples.unmet(plans, at).is_empty()
  }
}
