import io
import ./desk { Desk, down, escape, right }
import ./lanes { Lane }

with Fs, Disk, FileInfo, FileControl = desk.demo_disk()

test "a first lane is built from nothing, from the bottom up" {
  io.remove("site/lanes.json")
  var seat = Desk()
  expect seat.shows("Press n to make a lane")
  seat.press("a")
  expect seat.shows("There's no team yet.")

  seat.press("n Night shift \raWIN\r{down}\r")
  expect seat.shows("Added crm on top.")
  seat.press("{escape}-")
  expect lanes.load("site") == [Lane { team: "Night shift", layers: ["windows-11", "crm"] }]
  expect seat.highlighted == "✗ crm"
}

test "a layer that's in the lane, or couldn't be loaded, can't be added" {
  io.save("site/typo.layer", "fiel 1 x")
  var seat = Desk()
  before = seat.layers()
  seat.press("acrm\r\x15typo\r")
  expect seat.shows("Can't add typo: line 1:") and seat.layers() == before
}

test "taking a layer out says what that breaks or mends" {
  var seat = Desk()
  seat.press("{right}x")
  expect seat.shows("Took vc-runtime out of the lane. Breaks softphone.")
  seat.press("xxxxx")
  expect seat.shows("No layers yet")
}

test "a name that's taken is refused, and can be corrected" {
  var seat = Desk()
  seat.press("csales\r")
  expect seat.shows("Not done: two teams can't have")
  seat.press(" 2\r")
  saved = lanes.load("site")
  expect saved[3] == Lane { team: "sales 2", layers: saved[0].layers } and seat.shows("▸ sales 2")
}

test "a name that no export could have is refused" {
  (name, reason): (Text, Text) =
    each(("é".repeat(126), "too long"), ("Aux", "Windows keeps"), ("com1 .east", "Windows keeps"))
  var seat = Desk()
  seat.press("{each("n", "c", "m\x15")}{name}\r")
  expect seat.shows(reason)
    and lanes.load("site").map(lane => lane.team) == ["Billing", "Sales", "Quality"]
}

test "a name that only comes close to those is accepted" {
  name: Text = each("a".repeat(251), "Auxiliary", "Comm", "COM10")
  var seat = Desk()
  seat.press("n{name}\re")
  expect io.exists("site/exports/{name}.txt")
}

test "a team that was saved with such a name isn't lost" {
  io.save("site/lanes.json", `{"lanes":[{"team":"Aux","layers":["crm"]}]}`)
  var seat = Desk()
  seat.press("D\ru")
  expect lanes.load("site") == [Lane { team: "Aux", layers: ["crm"] }]
}

test "a team can be renamed, and Esc cancels that" {
  var seat = Desk()
  seat.press("m east\rm gone{escape}")
  expect lanes.load("site").map(lane => lane.team) == ["Billing east", "Sales", "Quality"]
}

test "D asks first, and Esc keeps the lane" {
  var seat = Desk()
  seat.press("{right}D")
  expect seat.shows("Delete the lane of Sales?")
  seat.press("{escape}{right}D\r")
  expect lanes.load("site").map(lane => lane.team) == ["Billing", "Sales"]
}

test "deleted teams come back with undo" {
  before = lanes.load("site")
  var seat = Desk()
  seat.press("D\r".repeat(4))
  expect lanes.load("site").is_empty()
  seat.press("uuu")
  expect lanes.load("site") == before and seat.highlighted == "✓ hardening"
}

test "a Left arrow that arrives in two pieces doesn't delete the lane" {
  before = lanes.load("site")
  var seat = Desk()
  seat.press(escape)
  seat.press("[D")
  expect lanes.load("site") == before
}

test "the help fits a small terminal" {
  var seat = Desk((80, 24))
  seat.press("?")
  expect help_text.lines().all(line => seat.screen.contains(line))
}
