import ./desk { Desk, open_drawn, right }
import ./samples { Plan, Sample }
import ./site_model { Ranking, Site, Wish }

with Fs, Disk, FileInfo, FileControl = desk.demo_disk()

fn report_on(lists: [Text]) -> Text {
  library = Sample(lists).library()
  lane = Lane { team: "Sales", layers: library.layer_names() }
  report(library, lane, Survey(library, lane.layers))
}

test "a working order is exported with its rules" {
  expect report_on(["file 1 d/x;file 1 d/y", "delete d", "need 1 d/x;need 1 d/y"]) == """
    Sales: this order meets every need.

    Layers, from the top:
    1. a
    2. b
    3. c

    Rules that it keeps:
    - a must sit above b
      c needs 1 of d\\x, and b deletes d. The same goes for 1 other need.

    """
}

test "a circle and a missing copy are both exported" {
  expect report_on(["file 1 x;need 1 x", "file 1 x/y;need 1 x/y", "need 1 z"]) == """
    Sales: no order meets every need.

    These rules go in a circle:
    - b must sit above a
      b needs 1 of x\\y, and a has a file in place of x.
    - a must sit above b
      a needs 1 of x, and b has a folder there.

    These copies are missing:
    - c needs 1 of z
      No layer has that copy.

    """
}

test "the exported order runs every application, or else no order does" (drawn: List<Plan>) {
  plans = samples.small_valid_plans(drawn)
  text = report_on(plans.map(plan => plan.list()))
  numbered = text.lines().filter(line => line.size == 4 and line[0].is_digit())
  if samples.any_order_runs(plans) {
    expect numbered.size == plans.size and Set.of(numbered.map(line => line[3])).size == plans.size
    expect samples.all_run(numbered.map(line => plans[line[3] - 'a']))
  } else {
    expect numbered.is_empty()
    expect ["go in a circle", "are missing", "have no deletion"].any(words => text.contains(words))
  }
}

test "e exports a repaired order, and leaves the lane as it is" {
  var seat = Desk()
  before = seat.layers()
  seat.press("e")
  expect seat.shows("Exported a repaired order to exports/Billing.txt.") and seat.layers() == before
  expect io.read_text("site/exports/Billing.txt").contains("1. billing-portal\n2. hardening\n")
}

test "a circle replaces the order that was exported before" {
  var seat = Desk()
  seat.press("{right}earec\r{desk.escape}e")
  expect seat.shows("No order works. Exported why to exports/Sales.txt.")
  expect io.read_text("site/exports/Sales.txt").starts_with("Sales: no order")
}

test "Quality's export has the two rules in its circle, and names no other layer" {
  var seat = Desk()
  seat.press("{right}{right}e")
  text = io.read_text("site/exports/Quality.txt")
  expect text.lines().filter(line => line.starts_with("- "))
    == ["- softphone must sit above recorder", "- recorder must sit above softphone"]
  expect not text.contains("crm") and not text.contains("windows-11")
}

test "nothing is exported with a list missing, or to a full disk" {
  var seat = Desk()
  Fs.free_bytes = 0
  seat.press("e")
  expect seat.shows("The export failed:")
  io.remove("site/crm.layer")
  seat.press("le")
  expect seat.shows("Can't export without the file list of crm.")
  expect not io.exists("site/exports/Billing.txt")
}

fn rule_lines(site: Site, heading: Str, listed: [Ranking]) -> List<Text> {
  if listed.is_empty() { return [] }
  lines: List<Text> = listed.flat_map(rule => ["- {rule.sentence()}", "  {site.why_ranked(rule)}"])
  [Text(""), heading] + lines
}

fn need_lines(site: Site, heading: Str, unmet: [Wish]) -> List<Text> {
  if unmet.is_empty() { return [] }
  lines: List<Text> =
    unmet.flat_map(wish => ["- {site.need_sentence(wish)}", "  {site.why_broken(wish)}"])
  [Text(""), heading] + lines
}

fn expect_working(site: Site, lines: [Text]) {
  names = lines[3..3 + site.lane.size].map(line => Text(line[3..]))
  expect names.sorted() == site.names().sorted()
  expect samples.all_run(
    names.map(name => site.plans()[site.names().find(name) else panic("it's there")])
  )

  var broken = site.broken().map(wish => wish.owner)
  broken.dedup()
  var heading = "Sales: this order meets every need."
  if broken.is_empty() {
    expect names == site.names()
  } else {
    heading.add(" It's repaired from the lane's, which breaks {broken.join(", ")}.")
  }

  expect lines
    == [heading, "", "Layers, from the top:"]
      + List.filled_by(names.size, at => "{at + 1}. {names[at]}")
      + rule_lines(site, "Rules that it keeps:", site.rankings())
}

fn expect_hopeless(site: Site, lines: [Text]) {
  rule_sentences =
    lines.filter(line => line.contains("must sit above")).map(line => Text(line[2..]))
  var expected: List<Text> = ["Sales: no order meets every need."]
  expected += rule_lines(site, "These rules go in a circle:", site.expect_circle(rule_sentences))
  expected += need_lines(site, "These copies are missing:", site.missing())
  expected += need_lines(site, "These paths have no deletion:", site.undeleted())
  expect lines == expected
}

test "every line that e writes agrees with the model" (drawn: List<Plan>, has_spare: Bool) {
  run_as_written()
  set_time_limit(120s)
  site = Site(drawn, has_spare)
  var seat = open_drawn(site)
  seat.press("e")
  lines = io.read_text("site/exports/Sales.txt").lines().map(line => Text(line))
  if site.can_meet(site.wishes()) {
    expect_working(site, lines)
  } else {
    expect_hopeless(site, lines)
  }
}
