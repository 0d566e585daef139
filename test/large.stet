// Runs the built program on a large site, and prints how long each key takes. It has a base image
// and an update of 150,000 files each, and 40 applications with 10,000 files and 1,000 needs each.
// A second run pins the base image and the update, and adds a layer that needs 29,000 folders gone.
import io
import json
import ./driver

const app_count = 40

fn system_list(version: Str) -> Text {
  var list = ""
  for n in 0..145_000 {
    list.add("file {version} Windows/WinSxS/amd64_component_{n / 5}/part{n}.dll\n")
  }

  for n in 0..5_000 { list.add("file {version} Windows/System32/shared{n}.dll\n") }
  list
}

// Each application needs its copy of a file that the one before it also has, so just one order of
// the applications works.
fn app_list(app: Int) -> Text {
  var list = ""
  for n in 0..10_000 {
    file = "1.{n} Program Files/App {app}/module{n / 100}/file{n}.dll\n"
    list.add("file {file}")
    if n % 10 == 0 { list.add("need {file}") }
  }

  own = "app{app} Windows/System32/shared{app}.dll\n"
  "{list}file {own}need {own}file app{app} Windows/System32/shared{app + 1}.dll\n"
}

fn hardening_list() -> Text {
  var list = "pin top\ndelete Windows/WinSxS\n"
  for n in 0..29_000 { list.add("gone Windows/WinSxS/amd64_component_{n}\n") }
  list
}

fn run_hardened() {
  io.save("site/base.layer", "pin bottom\n{system_list("old")}")
  io.save("site/update.layer", "pin bottom\n{system_list("new")}")
  io.save("site/hardening.layer", hardening_list())
  driver.drive((edit session) => {
    session.press("", "41 broken, can repair")
    session.press("r", "Repaired.")
    session.press("ahard\r", "Added hardening on top.")
    session.press("\x1b", "r repair")
    session.press("-", "Moved hardening down. Breaks hardening.")
    session.press("3", "[3 Rules (161)]")
    session.press("e", "Exported a repaired order")
  })

  exported = io.read_text("site/exports/Team 0.txt")
  if not exported.contains("\n1. hardening\n")
      or not exported.contains("\n42. update\n43. base\n") {
    panic("a pinned layer is out of place")
  }
}

// The base image is last in each lane, so E has to read every list to find that it has changed.
fn time_the_check(edit session: driver.Session) {
  io.save("site/base.layer", system_list("odd"))
  start = Clock.monotonic()
  session.press("E", "Not done: the list of base has changed")
  checked = Clock.monotonic()
  session.press("l", "Loaded 42 file lists")
  if (checked - start) * 3 > Clock.monotonic() - checked { panic("the check is too slow") }
}

fn main() {
  io.make_folders("site")
  io.save("site/base.layer", system_list("old"))
  io.save("site/update.layer", system_list("new"))
  var names: List<Text> = ["update"]
  for app in 0..app_count {
    io.save("site/app{app}.layer", app_list(app))
    names.push("app{app}")
  }

  layers = json.encode(names + ["base"])
  lanes = List.filled_by(8, team => `{"team":"` + "Team {team}" + `","layers":` + layers + "}")
  io.save("site/lanes.json", `{"lanes":[` + lanes.join(",") + "]}")

  driver.drive((edit session) => {
    session.press("", "40 broken, can repair")
    session.press("\x1b[B+", "Moved app0 up. Mends app0.")
    session.press("r", "Repaired.")
    session.press("f", "Files (contested)")
    session.press("f", "Files (what agents get)")
    session.press("/.dll\r", "matching .dll")
    session.press("-", "Moved app0 down. Breaks app0.")
    session.press("3", "[3 Rules (119)]")
    session.press("e", "Exported a repaired order")
    session.press("E", "Exported 8 teams")
    time_the_check(edit session)
  })

  exported = io.read_text("site/exports/Team 0.txt")
  sheet = io.read_text("site/exports/teams.csv")
  if sheet.lines().size != 1 + 8 * (app_count + 2) { panic("the sheet lacks a row") }
  for app in 0..app_count {
    if not exported.contains("\n{app_count - app}. app{app}\n")
        or not sheet.contains("\nTeam 7,{app_count - app},app{app}\r\n") {
      panic("app{app} is out of place")
    }
  }

  run_hardened()
}
