import sim
import tasks
import ./desk { Desk, NamedList, open_site, right }
import ./samples { Plan }
import ./site_model { Site }

with Fs, Disk, FileInfo, FileControl = desk.demo_disk()

const header = "team,position,layer\r\n"

// The whole sheet that has these rows.
fn sheet_of(lines: [Text]) -> Text { header + lines.map(line => "{line}\r\n").join("") }

fn saved_sheet() -> Text { io.read_text("site/exports/teams.csv") }

const demo_rows: List<Text> = [
  "Billing,1,billing-portal",
  "Billing,2,hardening",
  "Billing,3,softphone",
  "Billing,4,crm",
  "Billing,5,windows-11",
  "Sales,1,vc-runtime",
  "Sales,2,crm",
  "Sales,3,softphone",
  "Sales,4,windows-11",
]

test "the demo's sheet has Billing repaired, Sales as it is, and nothing of Quality's circle" {
  expect save(Workspace.load("site")).teams_with_rows() == 2
  expect saved_sheet() == sheet_of(demo_rows)
}

test "README.md's example goes from the demo to the sheet as it says" {
  var seat = Desk((80, 24))
  expect seat.shows("Internet Explorer hardening removed")
  seat.press("r")
  expect seat.said() == "Repaired. Mends billing-portal, softphone." and not seat.shows("removed")
  seat.press("{right}{right}r")
  expect seat.said() == "No order works: the needs go in a circle."
  expect seat.shows("↻ softphone must sit above recorder")
  expect seat.shows("↻ recorder must sit above softphone")
  seat.press("E")
  expect seat.said() == "Exported 2 teams to exports/teams.csv. Left out Quality (in a circle)."
  expect saved_sheet() == sheet_of(demo_rows)
}

test "a name is only quoted if it has to be, and isn't altered to suit a spreadsheet" {
  (name, cell): (Text, Text) = each(
    ("a,b", `"a,b"`),
    (`"`, `""""`),
    ("=1+1", "=1+1"),
    ("-old", "-old"),
    ("007", "007"),
    (" a; b ", " a; b "),
    ("crm (top)", "crm (top)"),
  )

  expect encode(rows([Lane { team: name, layers: [name] }])) == sheet_of(["{cell},1,{cell}"])
}

test "any names read back exactly" (orders: List<Lane>) {
  lines = csv.rows(encode(rows(orders)), ',')[1..]
  expect lines.map(cells => (cells[0], cells[2]))
    == orders.flat_map(order => order.layers.map(name => (order.team, name)))
}

const office = `Büro, "neu"`

const lists: List<NamedList> = [
  ("win", `pin bottom; file 1 Windows\net.dll`),
  ("crm", `file 2 Windows\net.dll; need 2 Windows\net.dll`),
  ("phone", `file 1 Phone\p.exe`),
  (office, `file 1 Office\o.exe`),
]

const sales = Lane { team: "Sales", layers: ["phone", "crm", "win"] }
const billing = Lane { team: "Billing", layers: ["crm", "win"] }

const sales_and_billing: List<Text> = [
  "Sales,1,phone", "Sales,2,crm", "Sales,3,win", "Billing,1,crm", "Billing,2,win",
]

test "E exports every team, whichever is selected and wherever the focus is" {
  var seat = open_site(lists, [sales, billing])
  seat.press("{each("", "{right}\t", "2\t", "3\t")}E")
  expect seat.said() == "Exported 2 teams to exports/teams.csv." and seat.shows(seat.said())
  expect seat.app.notice?.is_bad == false
  expect io.list_names("site/exports") == ["teams.csv"]
  expect saved_sheet() == sheet_of(sales_and_billing)
}

test "a new sheet replaces the last, and adds no step to undo" {
  var seat = open_site(lists, [sales, billing])
  seat.press("E-{right}D\rE")
  expected = sheet_of(["Sales,1,crm", "Sales,2,phone", "Sales,3,win"])
  expect seat.said() == "Exported 1 team to exports/teams.csv." and saved_sheet() == expected
  seat.press("u")
  expect lanes.load("site") == [Lane { ..sales, layers: ["crm", "phone", "win"] }, billing]
  expect saved_sheet() == expected
}

test "names with commas and quotes are quoted" {
  var seat = open_site(lists, [Lane { team: "Sales, East", layers: [office, "win"] }])
  seat.press("E")
  expect saved_sheet() == sheet_of([`"Sales, East",1,"Büro, ""neu"""`, `"Sales, East",2,win`])
}

test "a team with no layers has no rows, and with no teams there's just the first line" {
  var seat = open_site(lists, [Lane { team: "Spare" }, billing])
  seat.press("E")
  expect seat.said() == "Exported 1 team to exports/teams.csv."
  expect saved_sheet() == sheet_of(["Billing,1,crm", "Billing,2,win"])
  seat.press("D\rD\rE")
  expect seat.shows("Exported 0 teams to exports/teams.csv.") and saved_sheet() == header
}

test "the sheet and a team's own export leave each other alone" {
  var seat = open_site(lists, [Lane { ..billing, team: "teams" }])
  seat.press("e")
  own = io.read("site/exports/teams.txt")
  seat.press("E")
  expected = sheet_of(["teams,1,crm", "teams,2,win"])
  expect io.read("site/exports/teams.txt") == own and saved_sheet() == expected
  seat.press("xe")
  expect io.read("site/exports/teams.txt") != own and saved_sheet() == expected
}

test "a file in place of the exports folder is left alone, and the program goes on" {
  var seat = open_site(lists, [sales, billing])
  io.save("site/exports", "mine")
  seat.press("E")
  expect seat.said().starts_with("The export failed:") and seat.app.notice?.is_bad == true
  expect io.read_text("site/exports") == "mine"
  seat.press("-")
  expect seat.shows("Moved phone down.")
}

test "an E that's typed as a team's name writes no sheet" {
  var seat = open_site(lists, [sales, billing])
  seat.press("nE\r")
  expect lanes.load("site")[2] == Lane { team: "E" } and not io.exists("site/exports")
}

test "neither e nor E exports while a box is open" {
  var seat = open_site(lists, [sales, billing])
  seat.press("{each("a", "c", "m", "D", "/", "?", "\t\r")}eE")
  expect seat.app.dialog is not none and not io.exists("site/exports")
}

test "the help has E" {
  var seat = Desk((80, 24))
  seat.press("?")
  expect seat.shows("E export all teams to one sheet")
}

test "a broken lane's rows are repaired, and the lane stays as it is" {
  teams: List<Lane> = [Lane { ..sales, layers: ["phone", "win", "crm"] }, billing]
  var seat = open_site(lists, teams)
  seat.press("E")
  expect seat.said() == "Exported 2 teams to exports/teams.csv. Used a repaired order for Sales."
  expect seat.app.notice?.is_bad == false and saved_sheet() == sheet_of(sales_and_billing)
  expect seat.app.workspace.lanes == teams and lanes.load("site") == teams
  seat.press("u")
  expect seat.said() == "There's nothing to undo."
}

test "a team with no working order is left out, with the reason, and loses its earlier rows" {
  (list, reason): (Text, Text) = each(
    ("need 9 x", "copy missing"),
    ("gone Windows", "no deletion"),
    ("file 3 Windows/net.dll\nneed 3 Windows/net.dll", "in a circle"),
    ("file 1 x # new", "a list isn't loaded"),
  )

  var seat = open_site(lists, [sales, billing])
  seat.press("E")
  io.save("site/phone.layer", list)
  seat.press("lE")
  expect seat.said() == "Exported 1 team to exports/teams.csv. Left out Sales ({reason})."
  expect seat.app.notice?.is_bad == true
  expect saved_sheet() == sheet_of(["Billing,1,crm", "Billing,2,win"])
}

test "the last sheet stays until a lost list is loaded, and then the sheet has no rows" {
  var seat = open_site(lists, [sales, billing])
  seat.press("E")
  io.remove("site/win.layer")
  seat.press("E")
  expect seat.said() == "Not done: the list of win has changed, so press l to load it."
  expect saved_sheet() == sheet_of(sales_and_billing)
  seat.press("lE")
  expect seat.said().starts_with("Exported 0 teams") and saved_sheet() == header
}

test "the demo's message names the team that's left out before the one that's repaired" {
  var seat = Desk()
  seat.press("E")
  expect seat.said()
    == "Exported 2 teams to exports/teams.csv. Left out Quality (in a circle). Used a repaired order for Billing."
}

test "a small terminal shows all of twelve teams that are left out" {
  layers = List.filled_by(20, at => "lost{at}")
  var seat = open_site(
    lists,
    List.filled_by(12, at => Lane { team: "Customer care {at}", layers }),
    (80, 24),
  )
  seat.press("E")
  expect seat.said().count("Customer care") == 12
  expect seat.screen.words().list().join(" ").contains(seat.said())
}

// The team's rows are the order in its own export, and that order runs on the model's desktop.
fn expect_rows(site: Site, team: Str, lines: [Text]) {
  order = site.lane.sorted_by(member => {
    lines.find_where(line => line.ends_with(",{member.name}")) else panic("a layer has no row")
  })

  expect lines == List.filled_by(order.size, at => "{team},{at + 1},{order[at].name}")
  expect samples.all_run(order.map(member => member.plan))
  if site.broken().is_empty() { expect order == site.lane }
  expect io.read_text("site/exports/{team}.txt")
    .contains(List.filled_by(order.size, at => "\n{at + 1}. {order[at].name}").join(""))
}

test "every row and word of E agrees with the model" (drawn: List<Plan>) {
  run_as_written()
  set_time_limit(120s)
  whole = Site(drawn)
  teams: List<(Text, Site)> = [
    ("Sales", whole),
    ("Billing", Site { ..whole, lane: whole.lane.reversed() }),
    ("Night", Site { ..whole, lane: whole.lane.last_items(2) }),
  ]

  planned = teams.map(((team, site)) => Lane { team, layers: site.names() })
  var seat = open_site(whole.lists(), planned, (80, 24))
  seat.press("e{right}e{right}eE")

  var lines = saved_sheet().lines()[1..].map(line => Text(line))
  expect saved_sheet() == sheet_of(lines) and lanes.load("site") == planned
  var count = 0, left_out = List<Text>(), repaired = List<Text>()
  for (team, site) in teams {
    if site.obstacle() is some(reason) {
      left_out.push("{team} ({reason})")
      continue
    }

    expect_rows(site, team, lines.first_items(site.lane.size))
    lines.remove_range(0, site.lane.size)
    if not site.lane.is_empty() { count += 1 }
    if not site.broken().is_empty() { repaired.push(team) }
  }

  var said = "Exported {count} {if count == 1 { "team" } else { "teams" }} to exports/teams.csv."
  if not left_out.is_empty() { said.add(" Left out {left_out.join(", ")}.") }
  if not repaired.is_empty() {
    said.add(" Used a repaired order for {repaired.join(", ")}.")
  }

  expect lines.is_empty() and seat.said() == said
  expect seat.app.notice?.is_bad == not left_out.is_empty()
}

test "a full disk leaves the last sheet" {
  var seat = open_site(lists, [sales, billing])
  seat.press("E-")
  Fs.free_bytes = each(0, 30)
  seat.press("E")
  expect seat.shows("The export failed:") and saved_sheet() == sheet_of(sales_and_billing)
  expect io.list_names("site/exports") == ["teams.csv"]
}

test "wherever the disk or the power fails, the sheet is the old one or the new" {
  run_as_written()
  set_time_limit(120s)
  var seat = open_site(lists, [sales, billing], (80, 16))
  seat.press("ED\r")

  // The last choice is past the end of a save.
  calls_before = each(0..=60)
  if each(true, false) {
    Fs.failing_calls = [calls_before]
  } else {
    Fs.garbles_torn_writes = true
    Fs.power_loss_after = calls_before
  }

  seat.press("E")
  Fs.failing_calls = []
  Disk.restart(each(0..3))
  is_new = saved_sheet() == sheet_of(["Billing,1,crm", "Billing,2,win"])
  if calls_before == 60 or seat.said().starts_with("Exported") {
    expect is_new and seat.said().starts_with("Exported")
  } else {
    expect seat.said().starts_with("The export failed:")
    expect is_new or saved_sheet() == sheet_of(sales_and_billing)
  }
}

test "two runs that export at once on a failing disk leave one whole sheet" {
  desk.write_site(lists, [sales, billing])
  var workspace = Workspace.load("site")
  _ = save(workspace)
  workspace.change([billing])
  first = copy workspace
  workspace.change([Lane { ..billing, layers: ["win"] }])
  runs = [first, workspace]
  wholes = [
    sheet_of(sales_and_billing),
    sheet_of(["Billing,1,crm", "Billing,2,win"]),
    sheet_of(["Billing,1,win"]),
  ]

  counts = simulate(() => tasks.map(runs, run => save(run).teams_with_rows() catch _ { 0 }))
  Disk.restart(Sim.below(9))
  expect wholes[if counts.has(1) { 1 } else { 0 }..].has(saved_sheet())
}
