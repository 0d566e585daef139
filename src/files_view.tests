import io
import ./desk { Desk, down, escape, left, right }

with Fs, Disk, FileInfo, FileControl = desk.demo_disk()

test "the tree says whose copy wins, and which applications that breaks" {
  seat = Desk()
  expect seat.shows("msvcp140.dll crm +2 14.29 ✗ softphone")
  expect seat.shows("▸ Internet Explorer hardening removed ✗ billing-portal")
  expect not seat.shows("•")
}

test "moving a layer changes the tree, and marks the rows that changed" {
  var seat = Desk()
  seat.press("{down}{down}+\t+")
  expect seat.shows("• ▸ Internet Explorer │") and seat.shows("│ msvcp140.dll crm")
  seat.press("u")
  expect seat.shows("• ▸ Internet Explorer hardening removed")
  seat.press("\t{right}")
  expect seat.shows("msvcp140.dll vc-runtime +3 14.38 │") and not seat.shows("•")
}

test "the arrows open and close folders, and the selection stays on its path" {
  var seat = Desk()
  seat.press("\t{down.repeat(4)}{right}{down}")
  expect seat.highlighted == "ieproxy.dll hardening removed ✗ billing-portal"
  seat.press("r")
  expect seat.highlighted == "• ieproxy.dll billing-portal +1 11.0"
  seat.press("{left}{left}")
  expect seat.highlighted == "• ▸ Internet Explorer" and not seat.shows("ieproxy")
}

test "f narrows the tree to what's contested, and then to what agents get" {
  var seat = Desk()
  seat.press("f")
  expect seat.shows("msvcp140.dll") and not seat.shows("kernel32.dll")
  seat.press("f")
  expect seat.shows("kernel32.dll") and not seat.shows("Internet Explorer")
}

test "a search narrows the tree until Esc" {
  var seat = Desk()
  seat.press("/lnk\r")
  expect seat.shows("CRM.lnk") and not seat.shows("Windows")
  seat.press("/zzz\r")
  expect seat.shows("No files")
  seat.press(escape)
  expect seat.shows("msvcp140.dll")
}

test "Enter shows every layer's say on a path" {
  var seat = Desk()
  seat.press("/ieproxy\r{down}{down}\r")
  for line in [
    `Program Files\Internet Explorer\ieproxy.dll`,
    "▸ hardening deletes Internet Explorer, and decides",
    "billing-portal has 11.0",
    "✗ billing-portal needs 11.0",
  ] {
    expect seat.shows(line)
  }
}

test "a reload that renumbers the paths starts the tree afresh" {
  var seat = Desk()
  seat.press("r\t\x1b[F")
  for name in io.list_names("site") {
    if name.ends_with(".layer") { io.save("site/{name}", "file 1 only") }
  }

  seat.press("l")
  expect seat.highlighted == "only billing-portal +4 1"
}
