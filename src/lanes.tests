import sim
import system { FakeDisk }
import tasks

fn empty_site() -> FakeDisk {
  var disk = FakeDisk.new()
  disk.files["site/base.layer"] = []
  disk
}

with Fs, Disk, FileInfo, FileControl = empty_site()

const sales: List<Lane> = [Lane { team: "Sales", layers: ["crm", "base"] }]
const support: List<Lane> = [Lane { team: "Support", layers: ["base"] }]

test "whatever lanes are saved read back the same" (lanes: List<Lane>) {
  run_as_written()
  expect load("site").is_empty()
  save("site", [], lanes) catch Refusal(_) { return }
  expect load("site") == lanes
}

test "lanes that couldn't be exported or told apart are refused" {
  expect save("site", [], [Lane { team: " " }]) fails Refusal.blank_team
  expect save(
    "site",
    [],
    [Lane { team: each("..", "a/b", `a\b`, "a\nb", "a?") }],
  ) fails Refusal.bad_team
  expect save("site", [], sales + [Lane { team: "SALES" }]) fails Refusal.repeated_team
  expect save("site", [], [Lane { team: "a", layers: ["x", "x"] }]) fails Refusal.repeated_layer
  expect save("site", [], [Lane { team: "a", layers: ["x\ny"] }]) fails Refusal.bad_layer
  expect not Fs.files.has("site/lanes.json")
}

test "a damaged file is reported, and never overwritten" {
  contents = each("", "shopping list", `{"lanes":[{"team":""}]}`, `{"lanes":[],"newer":1}`)
  io.save("site/lanes.json", contents)
  expect load("site") fails Damaged { .. }
  expect save("site", [], sales) fails Damaged { .. }
  expect io.read_text("site/lanes.json") == contents
}

fn is_saved(lanes: [Lane]) -> Bool {
  save("site", [], lanes) catch Refusal.changed_on_disk { return false }
  true
}

test "of two runs that save at once, one is kept and the other is told" {
  choices = [sales, support]
  results = tasks.map(choices, lanes => is_saved(lanes))
  expect results.count(was_saved => was_saved) == 1
  expect load("site") == if results[0] { sales } else { support }
}

test "a power cut leaves the old lanes or the new, and the new if the save succeeded" {
  save("site", [], sales)
  Disk.power_loss_after = each(0..12)
  var was_saved = true
  save("site", sales, support) catch _ { was_saved = false }
  Disk.restart(each(0..10))
  expect load("site") == support or (not was_saved and load("site") == sales)
}
