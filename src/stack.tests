import ./samples { Plan, Sample, Spot }

fn Sample.gets(edit self, path: Str) -> Text? {
  place = @place(path)
  match try outcome(@stack, place) {
    :file(version) => version
    :folder => "folder"
    :hidden => none
  }
}

fn desktop_gets(lists: [Text], path: Str) -> Text? {
  var sample = Sample(lists)
  sample.gets(path)
}

test "the higher copy wins" {
  expect desktop_gets(["file 1 other", "file 2 x", "file 3 X"], "x") == "2"
  expect desktop_gets([], "x") is none
}

test "a deleted folder hides lower files, and not higher ones" {
  lists: List<Text> = ["file 1 d/high", "delete d;file 1 d/own", "file 1 d/low;file 1 d2/low"]
  expect desktop_gets(lists, each("d/high", "d/own", "d2/low")) == "1"
  expect desktop_gets(lists, "d/low") is none
}

test "a folder that's supplied again above a file doesn't bring back what the file hid" {
  lists: List<Text> = ["file 1 d/high", "file 1 d", "file 1 d/low"]
  expect desktop_gets(lists, "d") == "folder" and desktop_gets(lists, "d/low") is none
}

test "every path ends up as if the layers were installed from the bottom up" (drawn: List<Plan>) {
  plans = samples.small_valid_plans(drawn)
  disk = samples.install(plans)
  var sample = Sample(plans.map(plan => plan.list()))
  for spot in Spot.all { expect sample.gets(spot.path) == disk.get(spot) }
}
