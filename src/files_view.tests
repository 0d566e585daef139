import io
import unicode
import ./desk { Desk, down, escape, left, open_drawn, right, up }
import ./samples { Plan, Spot }
import ./site_model { Site }
import ./tree

with Fs, Disk, FileInfo, FileControl = desk.demo_disk()

test "the tree says whose copy wins, and which applications that breaks" {
  seat = Desk()
  expect seat.shows("msvcp140.dll crm +2 14.29 ✗ softphone")
  expect seat.shows("▸ Internet Explorer hardening removed ✗ billing-portal")
  expect not seat.shows("•")
}

test "moving a layer changes the tree, and marks the rows that changed" {
  var seat = Desk()
  seat.press("{down}{down}+\t+")
  expect seat.shows("• ▸ Internet Explorer │") and seat.shows("│ msvcp140.dll crm")
  seat.press("u")
  expect seat.shows("• ▸ Internet Explorer hardening removed")
  seat.press("\t{right}")
  expect seat.shows("msvcp140.dll vc-runtime +3 14.38 │") and not seat.shows("•")
}

test "a closed folder is marked if a move changes what's in it" {
  io.save("site/hardening.layer", "delete Dialer\nfile 2 Dialer/dial.exe")
  io.save("site/crm.layer", "file 1 Dialer/dial.exe")
  var seat = Desk()
  seat.press("-")
  expect seat.shows("• ▸ Dialer")
}

test "the arrows open and close folders, and the selection stays on its path" {
  var seat = Desk()
  seat.press("\t{down.repeat(4)}{right}{down}")
  expect seat.highlighted == "ieproxy.dll hardening removed ✗ billing-portal"
  seat.press("r")
  expect seat.highlighted == "• ieproxy.dll billing-portal +1 11.0"
  seat.press("{left}{left}")
  expect seat.highlighted == "• ▸ Internet Explorer" and not seat.shows("ieproxy")
}

test "f narrows the tree to what's contested, and then to what agents get" {
  var seat = Desk()
  seat.press("f")
  expect seat.shows("msvcp140.dll") and not seat.shows("kernel32.dll")
  seat.press("f")
  expect seat.shows("kernel32.dll") and not seat.shows("Internet Explorer")
}

test "what agents get still shows that a deleted folder breaks an application" {
  var seat = Desk()
  seat.press("ff")
  expect seat.shows("▾ Program Files ✗ billing-portal")
}

test "a search narrows the tree until Esc" {
  var seat = Desk()
  seat.press("/lnk\r")
  expect seat.shows("CRM.lnk") and not seat.shows("Windows")
  seat.press("/zzz\r")
  expect seat.shows("No files")
  seat.press(escape)
  expect seat.shows("msvcp140.dll")
}

test "Enter shows every layer's say on a path" {
  var seat = Desk()
  seat.press("/ieproxy\r{down}{down}\r")
  for line in [
    `Program Files\Internet Explorer\ieproxy.dll`,
    "▸ hardening deletes Internet Explorer, and decides",
    "billing-portal has 11.0",
    "✗ billing-portal needs 11.0",
  ] {
    expect seat.shows(line)
  }
}

test "Enter doesn't call a need met while a list that could spoil it is missing" {
  io.remove("site/crm.layer")
  var seat = Desk()
  seat.press("/msvcp\r{down}{down}\r")
  expect seat.box_lines("Who decides this path") == [
    `Windows\System32\msvcp140.dll`,
    "? crm isn't loaded, so it's left out",
    "▸ softphone has 14.38, and decides",
    "windows-11 has 14.20",
    "? softphone needs 14.38",
  ]
}

test "a reload that renumbers the paths starts the tree afresh" {
  var seat = Desk()
  seat.press("r\t\x1b[F")
  for name in io.list_names("site") {
    if name.ends_with(".layer") { io.save("site/{name}", "file 1 only") }
  }

  seat.press("l")
  expect seat.highlighted == "only billing-portal +4 1"
}

test "a folder in place of a needed file says what it breaks, and isn't counted as a copy" {
  io.save("site/hardening.layer", "file 1 clash/inner")
  io.save("site/crm.layer", "file 1 clash\nneed 1 clash")
  var seat = Desk()
  seat.press("/clash\r{right}")
  expect seat.highlighted == "▾ clash ✗ crm"
  seat.press("-")
  expect seat.highlighted == "• ▾ clash crm 1"
}

// One row of the tree, as it's read off the screen.
data Cells { spot: Spot, is_marked: Bool, name: Text, columns: List<Text> }

fn cells_on(seat: Desk) -> List<Cells> {
  lines = seat.panel_lines()
  header = lines.find_where(line => line.contains("Decided by")) else panic("the tree has a header")
  starts =
    ["Decided by", "Copy", "Breaks"].map(title => lines[header].cut_text(title).0.char_count())
  lines[header + 1..].map(line => {
    path = between(line, 0, starts[0])
    name = path.words().last() else panic("a row has a name")
    spot = Spot.all.first_where(each_spot => each_spot.path.ends_with(unicode.lower(name)))
    Cells {
      spot: spot else panic("no spot is named {name}"),
      is_marked: path.contains("•"),
      name,
      columns: [
        between(line, starts[0], starts[1]),
        between(line, starts[1], starts[2]),
        between(line, starts[2], line.char_count()),
      ],
    }
  })
}

fn between(line: Str, from: Int, to: Int) -> Text {
  var text = ""
  for at, char in line.char_list() {
    if from <= at < to { text.push_char(char) }
  }

  text.trim()
}

// Who decides a path, and what it ends up as. A row says neither of a folder.
fn result_at(site: Site, spot: Spot) -> (Text, Text) {
  result = site.gets(spot) else "removed"
  if result == "folder" { ("", "") } else { (site.decider(spot)?.name else "nobody", result) }
}

// Each path is spoken for by its own row, or else by the innermost one that it lies in.
fn Cells.speaks_for(self, spot: Spot, rows: [Cells]) -> Bool {
  rows.last_where(row => spot.is_within(row.spot))?.spot == @spot
}

fn expected_columns(site: Site, row: Cells, rows: [Cells]) -> List<Text> {
  (decider, result) = result_at(site, row.spot)
  copies = site.lane.count(member => member.leaves(row.spot) is some(own) and own != "folder")
  hidden = if copies > 1 and result != "removed" and result != "" { " +{copies - 1}" } else { "" }
  var broken = site.broken()
    .filter(wish => wish.spot() is some(spot) and row.speaks_for(spot, rows))
    .map(wish => "✗ {wish.owner}")
  broken.dedup()
  ["{decider}{hidden}", result, broken.join(" ")]
}

fn expect_tree(seat: Desk, site: Site, before: Site) {
  rows = cells_on(seat)
  changed = Spot.all.filter(spot => {
    (site.lane + before.lane).any(member => member.leaves(spot) is not none)
      and result_at(site, spot) != result_at(before, spot)
  })

  for row in rows {
    expect row.name == site.file_name(row.spot)
    expect row.columns == expected_columns(site, row, rows)
    expect row.is_marked == changed.any(spot => row.speaks_for(spot, rows))
  }
}

test "every cell of the tree agrees with the model, open or closed, and after a change" (
  drawn: List<Plan>,
  filter: tree.Filter,
) {
  run_as_written()
  set_time_limit(120s)
  site = Site(drawn)
  var seat = open_drawn(site, (180, 18))  // This is wide enough for all five names under Breaks.
  seat.press("{"f".repeat(Int(filter))}\t{"{right}{down}".repeat(Spot.all.size)}")
  expect_tree(seat, site, site)
  if filter is :everything {
    supplied = Spot.all.filter(spot => site.lane.any(member => member.leaves(spot) is not none))
    expect cells_on(seat).map(row => row.spot.path).sorted() == supplied.map(spot => spot.path)
  }

  var moved = copy site
  if moved.lane.size > 1 { moved.lane.swap(0, 1) }
  seat.press("-")
  expect_tree(seat, moved, site)

  // This closes the folders in turn, from the innermost.
  for _ in 0..2 * Spot.all.size {
    is_open = seat.highlighted.contains("▾")
    seat.press(if is_open { left } else { up })
    expect_tree(seat, moved, site)
  }

  // This takes out the layer that was moved, and then puts it back.
  if site.lane.is_empty() { return }
  fewer = Site { lane: site.lane[1..], spare: [site.lane[0]] }
  seat.press("x")
  expect_tree(seat, fewer, moved)
  seat.press("u")
  expect_tree(seat, moved, fewer)
}

test "each layer's say on a path, and who needs it, agree with the model" (drawn: List<Plan>) {
  run_as_written()
  set_time_limit(120s)
  site = Site(drawn)
  var seat = open_drawn(site, (80, 24))
  seat.press("\t")
  for at in 0..Spot.all.size {
    seat.press(right)
    spot = (cells_on(seat).get(at) else break).spot
    var expected: List<Text> = [site.path(spot)]
    for member in site.lane.filter(member => member.has_say(spot)) {
      say = "{member.name} {site.action(member, spot)}"
      expected.push(if site.decider(spot) == member { "▸ {say}, and decides" } else { say })
    }

    for wish in site.wishes().filter(wish => wish.spot() == spot) {
      mark = if site.broken().has(wish) { "✗" } else { "✓" }
      wanted = if wish.want is :file(_, version) { version.text } else { "it gone" }
      expected.push("{mark} {wish.owner} needs {wanted}")
    }

    seat.press("\r")
    expect seat.box_lines("Who decides this path") == expected
    seat.press("\r{down}")
  }
}
