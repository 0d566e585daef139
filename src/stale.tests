// The folder can change while a run is open, and an export mustn't go by what used to be there.
import file_details
import io
import system { FakeDisk }
import ./desk { Desk, left, right }
import ./lanes { Lane }

const crm = "file 2 Windows\\net.dll\nneed 2 Windows\\net.dll\n"
const patched_crm = "file 2 Windows\\net.dll\nneed 3 Windows\\net.dll\n"
const phone = "file 1 Phone\\p.exe\n"

const lists: List<(Text, Text)> = [
  ("win", "file 1 Windows\\net.dll\nfile 1 Program Files\\IE\\ie.exe\n"),
  ("crm", crm),
  ("phone", phone),
  ("spare", "file 1 s\n"),
]

const teams: List<Lane> = [
  Lane { team: "Sales", layers: ["crm", "win"] },
  Lane { team: "Billing", layers: ["phone", "win"] },
]

with Fs, Disk, FileInfo, FileControl = FakeDisk.new()

fn open_site() -> Desk {
  io.make_folders("site")
  for (name, list) in lists { io.save("site/{name}.layer", list) }
  lanes.save("site", [], teams)
  Desk((80, 16))
}

// The contents of each file in `exports`.
fn exported() -> Map<Text, Text> {
  if not io.exists("site/exports") { return Map() }
  Map.of(io.list_names("site/exports"), name => (name, io.read_text("site/exports/{name}")))
}

// The key writes nothing, and the screen warns with one of these messages.
fn expect_refused(edit seat: Desk, key: Str, messages: [Text]) {
  before = exported()
  seat.press(key)
  expect messages.has(seat.said()) and seat.app.notice?.is_bad == true
  expect exported() == before
}

fn list_changed(name: Str) -> Text {
  "Not done: the list of {name} has changed, so press l to load it."
}

test "an edited list stops E and its own lane's e, even with the same size and date" {
  var seat = open_site()
  seat.press("E")
  before = io.stat("site/crm.layer") else panic("it was just saved")
  io.save("site/crm.layer", patched_crm)
  file_details.set_times("site/crm.layer", before.modified, before.modified)
  expect_refused(edit seat, each("E", "e"), [list_changed("crm")])

  seat.press("{right}e")
  expect seat.said() == "Exported this order to exports/Billing.txt."
  seat.press("lE")
  expect seat.said() == "Exported 1 team to exports/teams.csv. Left out Sales (copy missing)."
}

test "a list that's saved unchanged, or is in no lane, doesn't stop E" {
  var seat = open_site()
  io.save("site/crm.layer", crm)
  io.save("site/spare.layer", "oops")
  io.save("site/new.layer", "file 1 n")
  seat.press("E")
  expect seat.said() == "Exported 2 teams to exports/teams.csv."
}

test "a list that has gone or appeared stops E" {
  var seat = open_site()
  io.remove("site/phone.layer")
  expect_refused(edit seat, "E", [list_changed("phone")])
  seat.press("lE")
  expect seat.said()
    == "Exported 1 team to exports/teams.csv. Left out Billing (a list isn't loaded)."

  io.save("site/phone.layer", phone)
  expect_refused(edit seat, "E", [list_changed("phone")])
}
