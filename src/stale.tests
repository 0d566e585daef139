// The folder can change while a run is open, and an export mustn't go by what used to be there.
import file_details
import io
import system { FakeDisk }
import tasks
import ./desk { Desk, NamedList, left, open_site, right }
import ./lanes { Lane }

const crm = "file 2 Windows\\net.dll\nneed 2 Windows\\net.dll\n"
const patched_crm = "file 2 Windows\\net.dll\nneed 3 Windows\\net.dll\n"
const phone = "file 1 Phone\\p.exe\n"

const lists: List<NamedList> = [
  ("win", "file 1 Windows\\net.dll\nfile 1 Program Files\\IE\\ie.exe\n"),
  ("crm", crm),
  ("phone", phone),
  ("spare", "file 1 s\n"),
]

const teams: List<Lane> = [
  Lane { team: "Sales", layers: ["crm", "win"] },
  Lane { team: "Billing", layers: ["phone", "win"] },
]

// A small screen is quick to draw.
const small = (80, 16)

with Fs, Disk, FileInfo, FileControl = FakeDisk.new()

// The contents of each file in `exports`.
fn exported() -> Map<Text, Text> {
  if not io.exists("site/exports") { return Map() }
  Map.of(io.list_names("site/exports"), name => (name, io.read_text("site/exports/{name}")))
}

// The key writes nothing, and the screen warns with one of these messages.
fn expect_export_refused(edit seat: Desk, key: Str, messages: [Text]) {
  before = exported()
  seat.press(key)
  expect messages.has(seat.said()) and seat.app.notice?.is_bad == true
  expect exported() == before
}

fn list_changed(name: Str) -> Text {
  "Not done: the list of {name} has changed, so press l to load it."
}

test "an edited list stops E and its own lane's e, even with the same size and date" {
  var seat = open_site(lists, teams, small)
  seat.press("E")
  before = io.stat("site/crm.layer") else panic("it was just saved")
  io.save("site/crm.layer", patched_crm)
  file_details.set_times("site/crm.layer", before.modified, before.modified)
  expect_export_refused(edit seat, each("E", "e"), [list_changed("crm")])

  seat.press("{right}e")
  expect seat.said() == "Exported this order to exports/Billing.txt."
  seat.press("lE")
  expect seat.said() == "Exported 1 team to exports/teams.csv. Left out Sales (copy missing)."
}

test "a list that's saved unchanged, or is in no lane, doesn't stop E" {
  var seat = open_site(lists, teams, small)
  io.save("site/crm.layer", crm)
  io.save("site/spare.layer", "oops")
  io.save("site/new.layer", "file 1 n")
  seat.press("E")
  expect seat.said() == "Exported 2 teams to exports/teams.csv."
}

test "a list that has gone or appeared stops E" {
  var seat = open_site(lists, teams, small)
  io.remove("site/phone.layer")
  expect_export_refused(edit seat, "E", [list_changed("phone")])
  seat.press("lE")
  expect seat.said()
    == "Exported 1 team to exports/teams.csv. Left out Billing (a list isn't loaded)."

  io.save("site/phone.layer", phone)
  expect_export_refused(edit seat, "E", [list_changed("phone")])
}

test "a list that can no longer be read stops E, until it's loaded as unreadable" {
  var seat = open_site(lists, teams, small)
  Fs.denied = ["site/phone.layer"]
  expect_export_refused(edit seat, "E", ["The export failed: site/phone.layer: access is denied."])
  seat.press("lE")
  expect seat.said().ends_with("Left out Billing (a list isn't loaded).")

  Fs.denied = []
  expect_export_refused(edit seat, "E", [list_changed("phone")])
}

test "a name in a lane that l never loads doesn't stop E for ever" {
  var seat = open_site(lists, teams, small)
  Fs.ignores_case = true
  io.save("site/.old.layer", phone)
  odd = Lane { team: "Odd", layers: [each(".old", "CRM", "../site/crm", "")] }
  lanes.save("site", teams, [odd])
  seat.press("lE")
  expect seat.said().ends_with("Left out Odd (a list isn't loaded).")
}

const lanes_changed = "Not done: someone else has changed the lanes, so press l to load them."

test "another run's new team stops E and e, and keeps its rows" {
  var first = open_site(lists, teams, small), second = Desk()
  second.press("cSupport\rE")
  sheet = io.read_text("site/exports/teams.csv")
  expect sheet.contains("Support,1,crm")
  expect_export_refused(edit first, each("E", "e"), [lanes_changed])

  first.press("lE")
  expect first.said() == "Exported 3 teams to exports/teams.csv."
  expect io.read_text("site/exports/teams.csv") == sheet
}

test "changed lanes are reported ahead of a changed list, and in a run that has no team" {
  var seat = open_site(lists, teams, small)
  seat.press(each("", "D\rD\r"))
  lanes.save("site", seat.app.workspace.lanes, [teams[1]])
  io.save("site/crm.layer", patched_crm)
  expect_export_refused(edit seat, each("E", "e"), [lanes_changed])
}

test "damaged lanes stop an export, with the same message as a change" {
  var seat = open_site(lists, teams, small)
  io.save("site/lanes.json", "shopping list")
  seat.press("-")
  refusal = seat.said()
  expect refusal.starts_with("Not done: lanes.json is damaged")
  expect_export_refused(edit seat, each("E", "e"), [refusal])
}

test "this run's own changes, or the same lanes laid out in another way, don't stop E" {
  var seat = open_site(lists, teams, small)
  seat.press("cSupport\r-u")
  io.save("site/lanes.json", io.read_text("site/lanes.json").replace("\n", ""))
  seat.press("E")
  expect seat.said() == "Exported 3 teams to exports/teams.csv."
}

test "of several runs that each add a team and press E at once, only the one that added it exports" {
  var runs = [open_site(lists, teams, small), Desk(), Desk()].map(seat => seat.app)
  for at, edit run in runs { run.typed = "Team {at}" }
  said = tasks.map(runs, opened => {
    var run = copy opened
    run.name_team(:duplicate)
    run.export_sheet()
    copy run.notice?.text else ""
  })

  expect said.sorted() == ["Exported 3 teams to exports/teams.csv.", lanes_changed, lanes_changed]
  expect exported()["teams.csv"].contains("{lanes.load("site")[2].team},1,crm")
}

type Name = win | crm | phone | spare

// What can be under a list's name. Those that look alike have the same size.
type Contents =
  | original
  | commented
  | emptied
  | supplies
  | clashes
  | typo
  | other_typo
  | latin_1
  | other_latin_1
  | folder
  | gone

fn put(name: Name, contents: Contents) {
  file: Path = "site/{name.name}.layer"
  (_, original) = lists[Int(name)]
  io.remove_tree(file)
  match contents {
    :original => io.save(file, original)
    :commented => io.save(file, "{original}# Patched\n")
    :emptied => io.save(file, "")
    :supplies => io.save(file, `file 3 Windows\net.dll`)
    :clashes => io.save(file, `need 3 Windows\net.dll`)
    :typo => io.save(file, "fiel 1 a")
    :other_typo => io.save(file, "fiel 2 a")
    :latin_1 => io.save(file, ['#', 0xe9])
    :other_latin_1 => io.save(file, ['#', 0xe8])
    :folder => io.make_folders(file)
    :gone => {}
  }
}

type Team = leftmost | rightmost

// What someone else can leave in lanes.json.
type Saved = original | reordered | renamed | shortened | extended | removed

fn lanes_in(saved: Saved) -> List<Lane> {
  match saved {
    :original => teams
    :reordered => [Lane { ..teams[0], layers: ["win", "crm"] }, teams[1]]
    :renamed => [teams[0], Lane { ..teams[1], team: "Accounts" }]
    :shortened => [teams[0]]
    :extended => teams + [Lane { team: "Support", layers: ["spare", "win"] }]
    :removed => []
  }
}

fn put_lanes(saved: Saved) {
  io.remove("site/lanes.json")
  if saved is not :removed { lanes.save("site", [], lanes_in(saved)) }
}

// `export` presses e on that team, or E if there's none.
type Step = edit_list(Name, Contents) | edit_lanes(Saved) | reload | export(Team?)

// The key says and writes just what it does in a run that has only now been started.
fn expect_as_new_run(edit seat: Desk, keys: Str) {
  io.remove_tree("site/exports")
  seat.press(keys)
  written = exported()

  io.remove_tree("site/exports")
  var fresh = Desk(small)
  fresh.press(keys)
  expect seat.said() == fresh.said() and written == exported()
}

test "an export is of the folder as it is now, or is refused for what has changed" (
  steps: List<Step>,
) {
  run_as_written()
  set_time_limit(120s)
  var seat = open_site(lists, teams, small)
  var on_disk = List.filled(Name.all.size, Contents.original), loaded = copy on_disk
  var saved = Saved.original, shown = Saved.original
  for step in steps.first_items(12) + [:export(none)] {
    match step {
      :edit_list(name, contents) => {
        put(name, contents)
        on_disk[Int(name)] = contents
      }
      :edit_lanes(edited) => {
        put_lanes(edited)
        saved = edited
      }
      :reload => {
        seat.press("l")
        (loaded, shown) = (on_disk, saved)
      }
      :export(team) => {
        (keys, used): (Text, List<Lane>) = match team {
          some(:leftmost) => ("{left}{left}e", lanes_in(shown).first_items(1))
          some(:rightmost) => ("{right}{right}e", lanes_in(shown).last_items(1))
          none => ("E", lanes_in(shown))
        }

        changed = Name.all.filter(name => {
          on_disk[Int(name)] != loaded[Int(name)] and used.any(lane => lane.layers.has(name.name))
        })

        if saved != shown {
          expect_export_refused(edit seat, keys, [lanes_changed])
        } else if changed.is_empty() {
          expect_as_new_run(edit seat, keys)
        } else {
          expect_export_refused(edit seat, keys, changed.map(name => list_changed(name.name)))
        }
      }
    }
  }
}
