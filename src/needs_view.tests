import io
import ./desk { Desk, down, open_drawn, right }
import ./samples { Plan }
import ./site_model { Ranking, Site }

with Fs, Disk, FileInfo, FileControl = desk.demo_disk()

test "each broken need says what's in its way, until it's repaired" {
  var seat = Desk()
  seat.press("2")
  expect seat.shows("[2 Broken (2)]")
  expect seat.shows(`✗ softphone needs 14.38 of Windows\System32\msvcp140.dll`)
  expect seat.shows("crm has 14.29, and sits above softphone.")
  expect seat.shows(
    "hardening deletes Internet Explorer, and sits above billing-portal or windows-11."
  )
  seat.press("\t{down}\r")
  expect seat.shows("▸ crm has 14.29, and decides")
  seat.press("\rr")
  expect seat.shows("Every application gets the copies that it needs.")
}

test "a missing copy names the layers that could supply it" {
  io.save("site/ivr.layer", "need 3.0 program files/recorder/record.exe\nneed 1 nowhere")
  var seat = Desk()
  seat.press("{right}aivr\r{desk.escape}2")
  expect seat.shows("1 broken, copy missing")
  expect seat.shows("No layer in this lane has that copy, but recorder has it.")
  expect seat.shows("No layer has that copy.")
  seat.press("\t{down}\r")
  expect seat.shows("No layer in this lane has it.")
  seat.press("\r3")
  expect seat.shows("Keeping these isn't enough")
}

test "the rules say which layers must sit above which, and whether they do" {
  var seat = Desk()
  seat.press("3")
  expect seat.shows("✗ softphone must sit above crm")
    and seat.shows("✓ crm must sit above windows-11")
  seat.press(right)
  expect seat.shows("✓ softphone or vc-runtime must sit above crm")
}

test "a repair that fails shows the circle" {
  var seat = Desk()
  seat.press("{right}{right}r")
  expect seat.shows("↻ softphone must sit above recorder")
    and seat.shows("↻ recorder must sit above softphone")
  expect seat.shows(
    `recorder needs 1.1 of Program Files\Common Files\Audio\opus.dll, and softphone has 1.4.`
  )
}

test "of Quality's five rules, just the two in its circle are marked" {
  var seat = Desk()
  seat.press("{right}{right}3")
  expect seat.shows("[3 Rules (5)]")
  expect seat.panel_lines().filter(line => line.starts_with("↻")).map(line => Text(line.trim()))
    == ["↻ softphone must sit above recorder", "↻ recorder must sit above softphone"]
}

test "with a list missing, nothing is called broken or working" {
  io.remove("site/crm.layer")
  var seat = Desk()
  seat.press(each("2", "3"))
  expect seat.shows("? crm isn't loaded: there's no such file") and not seat.shows("✗")
}

// Every row of a drawn site's tab fits on this screen.
const tall = (130, 100)

test "the broken needs, and why each is broken, agree with the model" (
  drawn: List<Plan>,
  has_spare: Bool,
) {
  run_as_written()
  set_time_limit(120s)
  site = Site(drawn, has_spare)
  expected: List<Text> =
    site.broken().flat_map(wish => ["✗ {site.need_sentence(wish)}", site.why_broken(wish)])
  var seat = open_drawn(site, tall)
  expect seat.tab("2")
    == if expected.is_empty() {
      ["Every application gets the copies that it needs."]
    } else {
      expected
    }
}

fn mark(site: Site, rule: Ranking) -> Str {
  highest = site.names().first_where(name => name == rule.low.name or rule.highs.has(name))
  if highest == rule.low.name { "✗" } else { "✓" }
}

test "the rules, their marks and their reasons agree with the model" (drawn: List<Plan>) {
  run_as_written()
  set_time_limit(120s)
  site = Site(drawn)
  var seat = open_drawn(site, tall)
  lines = seat.tab("3")
  circle = site.expect_circle(lines.filter_map(line => Text(try line.strip_prefix("↻ "))))

  var expected = List<Text>()
  if not circle.is_empty() {
    expected.push("No order can keep all of the rules marked ↻.")
  } else if not site.missing().is_empty() {
    expected.push("Keeping these isn't enough: a needed copy is in none of the layers.")
  } else if not site.undeleted().is_empty() {
    expected.push("Keeping these isn't enough: none of the layers hides a path that's needed gone.")
  } else if site.rankings().is_empty() {
    expected.push("No layer is in another's way, so any order works.")
  }

  for rule in circle + site.rankings().filter(rule => not circle.has(rule)) {
    expected.push("{if circle.has(rule) { "↻" } else { mark(site, rule) }} {rule.sentence()}")
    expected.push(site.why_ranked(rule))
  }

  expect lines == expected
}
