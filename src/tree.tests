import ./samples { Plan, Sample, Spot }

const lists: List<Text> = [
  "delete old;file 2 sys/lib/x;file 1 sys/same",
  "file 1 sys/lib/x;file 1 sys/same;file 1 sys/Alone;file 1 old/y;file 1 app/z;delete never/had",
]

// A dot stands for each level of depth, and a + for a closed folder.
fn outline(options: Options) -> Text {
  sample = Sample(lists)
  shown = rows(sample.known, sample.stack, options).map(row => {
    "{".".repeat(row.depth)}{sample.known.nodes[row.id].name}{if row.fold is :closed { "+" } else { "" }}"
  })

  shown.join(" ")
}

test "the way to each contested file starts open, and folders come first" {
  expect outline(Options {}) == "app+ old+ sys .lib ..x .Alone .same"
}

test "identical copies aren't contested, and deleted files are" {
  expect outline(Options { filter: :contested }) == "old+ sys .lib ..x"
}

test "the desktop leaves out what's hidden" {
  expect outline(Options { filter: :desktop }) == "app+ sys .lib ..x .Alone .same"
}

test "folders can be opened and closed by hand" {
  var sample = Sample(lists)
  opened = Map.of_pairs([(sample.place("old").id, true), (sample.place("sys").id, false)])
  expect outline(Options { opened }) == "app+ old .y sys+"
}

test "a query opens the way to its matches, whatever their case" {
  expect outline(Options { query: "aLO" }) == "sys .Alone"
  expect outline(Options { query: each("li/X", `sys\lib\x`) }) == "sys .lib ..x"
  expect outline(Options { query: "app" }) == "app+"
  expect outline(Options { query: each("sys/x", "had", "*", `"sys"`) }) == ""
}

fn listed(sample: Sample, filter: Filter) -> Set<Spot> {
  opened = Map.of_pairs(List.filled_by(sample.known.nodes.size, id => (PathId(id), true)))
  found = rows(sample.known, sample.stack, Options { filter, opened })
  Set.of(found.map(row => sample.spot(row.id)))
}

test "the desktop has just what installing the layers leaves" (drawn: List<Plan>) {
  plans = samples.small_valid_plans(drawn)
  expect listed(Sample(plans.map(plan => plan.list())), :desktop)
    == Set.of(samples.install(plans).keys())
}

test "a path is contested if putting some layer on top changes it, or what's in it" (
  drawn: List<Plan>,
) {
  plans = samples.small_valid_plans(drawn)
  disk = samples.install(plans)
  others = plans.map(plan => samples.install([plan] + plans))
  changing = Spot.all.filter(spot => others.any(other => other.get(spot) != disk.get(spot)))
  expected = Spot.all.filter(spot => changing.any(inner => inner.is_within(spot)))
  expect listed(Sample(plans.map(plan => plan.list())), :contested) == Set.of(expected)
}
