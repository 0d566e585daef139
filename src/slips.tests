// A slip in a list can leave a line that reads as another path, so that a clash goes unseen.
import io
import json
import system { FakeDisk }
import ./desk { Desk }
import ./lanes { Lane }

with Fs, Disk, FileInfo, FileControl = FakeDisk.new()

const portal_file = `Program Files\Internet Explorer\ieproxy.dll`
const portal = "file 11 {portal_file}\nneed 11 {portal_file}"

const hardening = "# Hardening # 2027\ndelete Program Files\\Internet Explorer"

const remark_reason = "a comment needs a line to itself"

// Opens a site whose one team, Sales, has these layers from the top. Each is a name and a list.
fn open_lane(layers: [(Text, Text)]) -> Desk {
  io.make_folders("site")
  for (name, list) in layers { io.save("site/{name}.layer", list) }
  names = json.encode(layers.map(((name, _)) => name))
  io.save("site/lanes.json", `{"lanes":[{"team":"Sales","layers":` + names + "}]}")
  Desk()
}

fn Desk.verdict(self) -> Text { @box_lines("▸ ")[0] }

// The lane isn't judged, repaired or exported, and the broken needs say why.
fn expect_refused(edit seat: Desk, name: Str, line: Int, reason: Str) {
  saved = io.read("site/lanes.json")
  seat.press("er2")
  expect seat.verdict() == "A list isn't loaded"
  expect seat.panel_lines()[0].trim() == "? {name} isn't loaded: line {line}: {reason}"
  expect not io.exists("site/exports") and io.read("site/lanes.json") == saved
}

test "a remark after a path is refused, and the clash shows once it's taken off" {
  var seat = open_lane([("hard", "{hardening} # unused"), ("portal", portal)])
  expect_refused(edit seat, "hard", 2, remark_reason)

  io.save("site/hard.layer", hardening)
  seat.press("l")
  expect seat.verdict() == "1 broken, can repair"
  seat.press("r")
  expect seat.layers() == "portal hard"
}

test "a lone # is refused wherever it stands in a line" {
  line = each("delete Old #", "file 1 a.dll # new", "need # a.dll", "folder\t# old")
  var seat = open_lane([("hard", line)])
  expect_refused(edit seat, "hard", 1, remark_reason)
}

test "a refused list stays in its lane, and doesn't hold up a team that does without it" {
  var seat = open_lane([("hard", "{hardening} # unused"), ("portal", portal)])
  seat.press("nBilling\raportal\r{desk.escape}")
  seat.press("e")
  expect seat.shows("│A list isn't loaded ││Works │")
  expect io.read_text("site/exports/Billing.txt")
    == "Billing: this order meets every need.\n\nLayers, from the top:\n1. portal\n"
  expect lanes.load("site")[0] == Lane { team: "Sales", layers: ["hard", "portal"] }
}
