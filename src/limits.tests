// Worked cases of what might surprise a technician. README.md or NOTES.md gives each of them.
import io
import system { FakeDisk }
import ./desk { Desk, NamedList, open_lane }

with Fs, Disk, FileInfo, FileControl = FakeDisk.new()

const win: NamedList = ("win", `file stock Windows\hosts`)
const crm: NamedList = ("crm", `file 2 Windows\net.dll; need 2 Windows\net.dll`)
const app: NamedList = ("app", `file 1 Windows\net.dll; file mine Windows\hosts`)

test "a narrow or a figure space stays as written inside a path" {
  path = "a{each("\u{202f}", "\u{2007}")}b"
  expect open_lane([("x", "file 1 {path}; gone {path}")]).verdict() == "1 broken, no deletion"
  expect open_lane([("x", "file 1 {path}; gone a b")]).verdict() == "Works"
}

test "an exported repair may change who wins a file, which the tree only shows after r" {
  var seat = open_lane([app, win, crm])
  seat.press("E")
  expect seat.said() == "Exported 1 team to exports/teams.csv. Used a repaired order for Sales."
  expect io.read_text("site/exports/teams.csv")
    == "team,position,layer\r\nSales,1,win\r\nSales,2,crm\r\nSales,3,app\r\n"
  expect seat.shows("hosts app +1 mine")

  seat.press("r")
  expect seat.layers() == "win crm app" and seat.shows("hosts win +1 stock")
}

test "an old export stays when e refuses, and l drops the lanes once lanes.json is removed" {
  var seat = open_lane([crm, win], spare: [app])
  seat.press("e")
  exported = io.read("site/exports/Sales.txt")
  io.save("site/crm.layer", "oops")
  seat.press("le")
  expect seat.said() == "Can't export without the file list of crm."
  expect io.read("site/exports/Sales.txt") == exported

  io.remove("site/lanes.json")
  seat.press("E")
  expect seat.said() == "Not done: someone else has changed the lanes, so press l to load them."
  seat.press("lu")
  expect seat.app.workspace.lanes.is_empty() and seat.said() == "There's nothing to undo."
  seat.press("e")
  expect seat.app.notice is none and io.list_names("site/exports") == ["Sales.txt"]
  expect io.read("site/exports/Sales.txt") == exported
}

test "an empty list loads, and one whose name ends in .LAYER is passed over" {
  desk.write_site([win, crm, app, ("x", "")], [desk.sales(["x", "crm", "win"])])
  io.save("site/B.LAYER", "file 1 b")
  seat = Desk()
  expect seat.said() == "Loaded 4 file lists." and seat.verdict() == "Works"
}

test "other remarks, a network path and a variable further in are taken as part of a path" {
  expect open_lane([("x", "gone Windows"), win]).verdict() == "1 broken, no deletion"

  path = each("Windows #old", "Windows // old", `\\pc\c$\Windows`, `Windows\%NAME%`)
  expect open_lane([("x", "gone {path}"), win]).verdict() == "Works"
}

test "/ takes no wildcards" {
  var seat = open_lane([crm, win], spare: [app])
  seat.press("/*.dll\r")
  expect seat.shows("No files.")
  seat.press("/.dll\r")
  expect seat.shows("net.dll") and not seat.shows("No files.")
}

test "a adds the first match by name, even if another is exact" {
  var seat = open_lane([crm, win], spare: [app, ("office", ""), ("ms-office", "")])
  seat.press("aoffice\r")
  expect seat.layers() == "ms-office crm win"
}

test "the selection stays on its row after an undo" {
  var seat = open_lane([crm, app, win])
  seat.press("-ux")
  expect seat.said() == "Took app out of the lane."
}
