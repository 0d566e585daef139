import io
import random
import ./desk { Desk, down, left, open_drawn, right }
import ./lanes
import ./samples { Plan, Spot }
import ./site_model { Site }
import ./tree

with Fs, Disk, FileInfo, FileControl = desk.demo_disk()

const billing = "hardening crm billing-portal softphone windows-11"

test "each lane shows whether it works, and which applications are broken" {
  seat = Desk((80, 24))
  expect seat.shows("│2 broken, can repair ││Works ││1 broken, in a circle │")
  expect seat.shows("│✗ billing-portal ││✓ softphone ││✓ crm │")
  expect seat.shows("Loaded 7 file lists.")
}

test "moving a layer says what it mends or breaks, and is saved at once" {
  var seat = Desk()
  seat.press("{down}{down}{down}++")
  expect seat.layers() == "hardening softphone crm billing-portal windows-11"
  expect seat.shows("Moved softphone up. Mends softphone.") and seat.highlighted == "✓ softphone"
  expect lanes.load("site")[0].layers[1] == "softphone"
  seat.press("-")
  expect seat.shows("Moved softphone down. Breaks softphone.")
}

test "Shift with an arrow moves a layer too" {
  var seat = Desk()
  seat.press("\x1b[1;2B\x1b[1;2B\x1b[1;2A")
  expect seat.layers() == "crm hardening billing-portal softphone windows-11"
}

test "a layer can't be moved off either end" {
  var seat = Desk()
  seat.press("+{down.repeat(9)}-")
  expect seat.layers() == billing
}

test "repair mends a lane, and undo takes that back from any lane" {
  var seat = Desk()
  seat.press("r")
  expect seat.layers() == "billing-portal hardening softphone crm windows-11"
  expect seat.shows("Repaired. Mends billing-portal, softphone.")
    and seat.highlighted == "✓ hardening"
  seat.press("{right}u")
  expect seat.layers() == billing
  seat.press("u")
  expect seat.shows("There's nothing to undo.")
}

test "repair leaves a working lane and a hopeless one as they are" {
  saved = io.read("site/lanes.json")
  var seat = Desk()
  seat.press("{right}r")
  expect seat.shows("This order already works")
  seat.press("{right}r")
  expect seat.shows("No order works: the needs go in a circle.")
  expect io.read("site/lanes.json") == saved
}

test "a narrow screen turns the page to reach the other lanes" {
  var seat = Desk((60, 24))
  seat.press(right.repeat(5))
  expect seat.shows("▸ Quality (3/3)") and not seat.shows("Billing")
  seat.press(left.repeat(5))
  expect seat.shows("▸ Billing (1/3)")
}

test "a list that's damaged is reported, and its lanes aren't judged" {
  var seat = Desk()
  io.save("site/crm.layer", "file 1 x\nfile 2 x")
  seat.press("l")
  expect seat.shows("Couldn't load 1. crm: line 2: the layer already supplies another copy")
  expect seat.shows("? crm") and not seat.shows("Works") and not seat.shows("✓")
  seat.press("r")
  expect seat.shows("Can't repair without the file list of crm.") and seat.layers() == billing
}

test "a drive, or a dot or a space after a name, doesn't hide a clash" {
  path = each(
    `C:\Windows\System32\msvcp140.dll`,
    `Windows\System32\msvcp140.dll.`,
    `Windows\System32 \msvcp140.dll`,
  )

  io.save("site/update.layer", "file 14.50 {path}")
  var seat = Desk()
  seat.press("{right}aupdate\r")
  expect seat.shows("Added update on top. Breaks softphone.")
}

test "a move that can't be saved says so, and doesn't happen" {
  var seat = Desk()
  Fs.free_bytes = 0
  seat.press("-")
  expect seat.shows("Not done:") and seat.layers() == billing and seat.app.layer == 0
}

test "a save that fails after replacing the file isn't said to be not done" {
  var seat = Desk()
  Fs.syncs_before_failure = 1
  seat.press("D\r")
  expect lanes.load("site").map(lane => lane.team) == ["Sales", "Quality"]
  expect seat.shows("may have the change even so") and not seat.shows("Not done")
}

test "wherever the disk fails, the screen doesn't deny what reached it" {
  run_as_written()
  set_time_limit(120s)
  var seat = Desk((120, 16))
  seat.press("-")
  before = lanes.load("site")

  // One call fails, or all of them from there on. The last choice is past the end of a save.
  calls_before = each(0..=60)
  Fs.failing_calls = [calls_before] + List.filled(each(0, 99), 0)
  seat.press(each("+", "u", "e"))
  if calls_before == 60 {
    expect Fs.failing_calls.size > 0 and seat.app.notice?.is_bad == false
  }

  Fs.failing_calls = []

  saved = lanes.load("site")
  if seat.shows("Not ") {
    expect saved == before and not io.exists("site/exports/Billing.txt")
  }

  expect seat.app.workspace.lanes == saved or seat.shows("may have the change")
}

// The selection is inside what's shown, the screen is what's saved, and no survey is stale.
fn expect_consistent(seat: Desk) {
  current = seat.app.workspace
  expect current.lanes == lanes.load("site") and current.surveys.size == current.lanes.size
  for team, lane in current.lanes {
    expect current.surveys[team].stack.map(source => source.name) == lane.layers
  }

  shown = seat.app.survey() else return
  expect seat.app.layer < max(shown.stack.size, 1)
  expect seat.app.browser.rows.value
    == tree.rows(current.library.known, shown.stack, seat.app.browser.options)
}

test "any keys, at any size, keep the screen true" (choices: List<u8>, columns: u8, rows: u8) {
  run_as_written()
  set_time_limit(120s)
  var seat = Desk((columns % 130 + 1, rows % 50 + 1))
  for choice in choices.first_items(40) {
    events = seat.session.active_events()
    seat.session.send_event(events[choice % events.size])
    seat.press("")
    expect_consistent(seat)
  }
}

// Presses this many of the keys that are active, at random, but passes over q.
fn play_at_random(edit seat: Desk, edit rng: random.Rng, key_count: Int) {
  for _ in 0..key_count {
    event = rng.choice(seat.session.active_events()) else panic("Tab is always active")
    if event is :key(:char('q'), _) { continue }

    seat.session.send_event(event)
    seat.press("")
    expect_consistent(seat)
  }
}

test "a long session of keys keeps the screen true" {
  run_as_written()
  set_time_limit(120s)
  var seat = Desk(), rng = random.new(each(0..4))
  play_at_random(edit seat, edit rng, 500)
}

test "a long session keeps the screen true while the lists change, break and vanish" {
  run_as_written()
  set_time_limit(120s)
  names = io.list_names("site").filter(name => name.ends_with(".layer"))
  lists =
    names.map(name => io.read_text("site/{name}")) + ["fiel 1 x", "delete Windows", "file 1 Users"]
  var seat = Desk((80, 24)), rng = random.new(each(0..4))
  for _ in 0..20 {
    file: Path = "site/{names[rng.below(names.size)]}"
    if lists.get(rng.below(lists.size + 1)) is some(list) {
      io.save(file, list)
    } else {
      io.remove(file)
    }

    seat.press("l")
    play_at_random(edit seat, edit rng, 20)
  }
}

fn expected_lane(site: Site) -> List<Text> {
  broken = Set.of(site.broken().map(wish => wish.owner))
  verdict: Text = if site.lane.is_empty() {
    "No layers yet"
  } else if broken.is_empty() {
    "Works"
  } else {
    "{broken.size} broken, {site.obstacle() else "can repair"}"
  }

  [verdict] + site.lane.map(member => {
    mark = if broken.has(member.name) {
      "✗ "
    } else if member.plan.wants().is_empty() {
      ""
    } else {
      "✓ "
    }

    if member.plan.pin is some(end) {
      "{mark}{member.name} ({end.name})"
    } else {
      "{mark}{member.name}"
    }
  })
}

test "a lane's verdict and marks agree with the model, before r and after" (drawn: List<Plan>) {
  run_as_written()
  set_time_limit(120s)
  site = Site(drawn)
  var seat = open_drawn(site, (80, 24))
  expect seat.box_lines("▸ Sales") == expected_lane(site)

  seat.press("r")
  saved = lanes.load("site")[0].layers
  repaired = Site { ..site, lane: site.lane.sorted_by(member => saved.find(member.name) else 0) }
  expect repaired.names() == saved and seat.box_lines("▸ Sales") == expected_lane(repaired)
  expect repaired.broken().is_empty() == site.can_meet(site.wishes())
  if site.broken().is_empty() or not repaired.broken().is_empty() { expect saved == site.names() }
}

test "a new layer's place, and what's said of it, agree with the model" (drawn: List<Plan>) {
  run_as_written()
  set_time_limit(120s)
  site = Site(drawn, has_spare: true)
  [added] = site.spare else return
  var seat = open_drawn(site, (120, 40))
  seat.press("a")
  is_promised_top = seat.shows("on top")
  seat.press("\r")

  // It starts at its end of the lane, and passes the layers that have a better right to that end.
  var lane = copy site.lane, at = if added.plan.pin == :bottom { lane.size } else { 0 }
  while added.plan.pin == :bottom and lane.get(at - 1)?.plan.pin == :bottom { at -= 1 }
  while added.plan.pin is none and lane.get(at)?.plan.pin == :top { at += 1 }
  lane.insert(at, added)
  grown = Site { lane, spare: [] }
  expect lanes.load("site")[0].layers == grown.names() and seat.app.layer == at
  expect seat.shows("Added {added.name} on top.") == (at == 0) and is_promised_top == (at == 0)

  was_broken = site.broken().map(wish => wish.owner)
  is_broken = grown.broken().map(wish => wish.owner)
  breaks = grown.names().filter(name => is_broken.has(name) and not was_broken.has(name))
  mends = grown.names().filter(name => was_broken.has(name) and not is_broken.has(name))
  expect seat.shows(if breaks.is_empty() { ". Breaks" } else { ". Breaks {breaks.join(", ")}." })
    != breaks.is_empty()
  expect seat.shows(if mends.is_empty() { "Mends" } else { "Mends {mends.join(", ")}." })
    != mends.is_empty()
}

fn expect_unjudged(seat: Desk) {
  verdicts = ["✓", "✗", "↻", "Works", "broken,", ". Breaks", "Mends", "order works"]
  expect verdicts.filter(word => seat.screen.contains(word)) == []
}

test "no screen judges a lane that lacks a list" (drawn: List<Plan>, lost: u8, is_damaged: Bool) {
  run_as_written()
  set_time_limit(120s)
  site = Site(drawn)
  if site.lane.is_empty() { return }

  desk.write_site(site.lists(), [desk.sales(site.names())])
  file: Path = "site/{site.names()[lost % site.lane.size]}.layer"
  if is_damaged { io.save(file, "fiel 1 a") } else { io.remove(file) }

  var seat = Desk((80, 24))
  each_row: List<Text> = Spot.all.flat_map(_ => [right, "\r", desk.escape, down])
  for key in [Text("\t")] + each_row + ["-", "u", "2", "\r", "3", "\r", "r", "e", "E"] {
    seat.press(key)
    expect_unjudged(seat)
  }
}

// What terminals send for the keys that only look around, after the Esc that begins each: the
// arrows in both modes and with Ctrl, Home, End, the page keys, a click and the wheel.
const looking_keys =
  "[A [B [C [D OA OB OC OD [1;5C [1;5D [H [F [5~ [6~ [<0;40;4M [<0;40;4m [<65;9;3M"

test "looking around changes no lane, even if the keys arrive in pieces" (keys: List<(u8, Bool)>) {
  run_as_written()
  set_time_limit(120s)
  saved = io.read("site/lanes.json")
  endings = looking_keys.words().list()
  var seat = Desk((80, 24))
  for (choice, is_late) in keys.first_items(20) {
    ending = endings[choice % endings.size]
    if is_late { seat.press(desk.escape) }
    seat.press(if is_late { ending } else { "{desk.escape}{ending}" })
    expect io.read("site/lanes.json") == saved
  }
}
