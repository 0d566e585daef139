// Lanes that pin layers or keep a deleted path gone, as the technician sees them.
import io
import system { FakeDisk }
import ./desk { Desk, NamedList, escape, open_lane }

with Fs, Disk, FileInfo, FileControl = FakeDisk.new()

const win: NamedList = ("win", `pin bottom; file 11 IE\ie.dll; file 1 Windows\net.dll`)
const lang: NamedList = ("lang", `pin bottom; file 3 Windows\net.dll; need 3 Windows\net.dll`)
const agent: NamedList = ("agent", `pin top; file 1 Agent\a.exe`)
const hard: NamedList = ("hard", "delete IE; gone IE")
const audit: NamedList = ("audit", "gone ie/IE.DLL")
const crm: NamedList = ("crm", `file 9 CRM\crm.exe`)
const patch: NamedList = ("patch", `file 2 Windows\net.dll`)
const old_app: NamedList = ("old", `need 1 Windows\net.dll`)
const viewer: NamedList = ("viewer", `file 12 IE\ie.dll; need 12 IE\ie.dll`)
const skin: NamedList = ("skin", `folder IE\Skins`)
const redo: NamedList = ("redo", `delete IE; file 1 IE\readme.txt; gone IE`)

const all_lists: List<NamedList> = [
  win,
  lang,
  agent,
  hard,
  audit,
  crm,
  patch,
  old_app,
  viewer,
  skin,
  redo,
]

fn Desk.lane(self) -> List<Text> { @box_lines("▸ Sales") }

fn Desk.exported(edit self) -> Text {
  @press("e")
  io.read_text("site/exports/Sales.txt")
}

fn Desk.expect_no_repair(edit self, why: Str) {
  (layers, saved) = (@layers(), io.read("site/lanes.json"))
  @press("r")
  expect @shows("No order works: {why}.")
  expect @layers() == layers and io.read("site/lanes.json") == saved
}

test "a patch isn't buried below a layer that's pinned to the bottom" {
  var seat = open_lane([old_app, patch, win])
  expect seat.verdict() == "1 broken, in a circle"
  seat.expect_no_repair("the needs go in a circle")
  expect seat.shows("[3 Rules (3)]")
  expect seat.tab("3").filter(line => line.contains("must sit above"))
    == ["↻ win must sit above patch", "↻ patch must sit above win", "✓ old must sit above win"]
  expect seat.exported() == """
    Sales: no order meets every need.

    These rules go in a circle:
    - win must sit above patch
      old needs 1 of Windows\\net.dll, and patch has 2.
    - patch must sit above win
      win is pinned to the bottom, and patch isn't.

    """

  io.save("site/win.layer", io.read_text("site/win.layer").replace("pin bottom", ""))
  seat.press("l")
  expect seat.verdict() == "1 broken, can repair"
  seat.press("r")
  expect seat.layers() == "old win patch"
}

test "a circle doesn't detour through a layer that a pin merely ties to it" {
  clashing_patch: NamedList = ("patch", `file 2 Windows\net.dll; file 2 d.sys; need 2 d.sys`)
  var seat = open_lane([old_app, clashing_patch, ("driver", "file 1 d.sys"), win])
  expect seat.tab("3").filter(line => line.starts_with("↻"))
    == ["↻ win must sit above patch", "↻ patch must sit above win"]

  pinned_hard: NamedList = ("hard", "pin top; delete IE")
  seat = open_lane([pinned_hard, crm, viewer, ("win", "pin bottom; file 12 IE/ie.dll")])
  expect seat.tab("3").filter(line => line.starts_with("↻")) == [
    "↻ viewer or win must sit above hard",
    "↻ hard must sit above viewer",
    "↻ hard must sit above win",
  ]
}

test "an unmet pin is one broken need, and is the reason of each rule that it gives" {
  var seat = open_lane([crm, win, agent, hard])
  expect seat.verdict() == "3 broken, can repair"
  expect seat.tab("2") == [
    "✗ win is pinned to the bottom",
    "It sits above agent, hard.",
    "✗ agent is pinned to the top",
    "It sits below crm, win.",
    "✗ hard needs IE gone",
    "win has a folder there, and sits above hard.",
  ]

  expect seat.tab("3") == [
    "✗ agent must sit above crm",
    "agent is pinned to the top, and crm isn't.",
    "✓ agent must sit above hard",
    "agent is pinned to the top, and hard isn't.",
    "✗ agent must sit above win",
    "win is pinned to the bottom, and agent isn't. The same goes for 1 other need.",
    "✓ crm must sit above win",
    "win is pinned to the bottom, and crm isn't.",
    "✗ hard must sit above win",
    "win is pinned to the bottom, and hard isn't. The same goes for 1 other need.",
  ]
}

test "export and repair put pinned layers in their places" {
  var seat = open_lane([crm, win, agent, hard])
  expect seat.exported().contains("top:\n1. agent\n2. crm\n3. hard\n4. win\n\n")
  seat.press("r")
  expect seat.layers() == "agent crm hard win" and seat.shows("Repaired. Mends win, agent, hard.")
  seat.press("r")
  expect seat.layers() == "agent crm hard win" and seat.shows("This order already works")
}

test "a pin is the reason even if a higher layer's need gave the rule first" {
  var seat = open_lane([hard, win])
  expect seat.tab("3") == [
    "✓ hard must sit above win",
    "win is pinned to the bottom, and hard isn't. The same goes for 1 other need.",
  ]
}

test "a pin isn't in the tree, and Enter on it does nothing" {
  var seat = open_lane([win, crm])
  expect seat.verdict() == "1 broken, can repair"
  expect not seat.panel_lines().any(line => line.contains("✗"))
  seat.press("{each("2", "3")}\t")
  before = copy seat.screen
  seat.press("\r")
  expect seat.screen == before and seat.app.dialog is none
}

test "layers with the same pin are ordered by their other needs" {
  var seat = open_lane([crm, win, lang])
  expect seat.lane() == ["1 broken, can repair", "crm", "✓ win (bottom)", "✗ lang (bottom)"]
  seat.press("r")
  expect seat.layers() == "crm lang win"
}

test "a pin shows after its layer's name in every lane, even one that isn't judged" {
  var seat = open_lane([agent, crm, win])
  seat.press("cBilling\r")
  expect seat.shows("│✓ agent (top) ││✓ agent (top) │")
  io.remove("site/crm.layer")
  seat.press("l")
  expect seat.shows("│ win (bottom) ││ win (bottom) │")
}

test "a long name doesn't push its pin out of the lane" {
  seat = open_lane([("windows-".repeat(20), "pin bottom")])
  expect seat.lane()[1].starts_with("✓ windows-") and seat.lane()[1].ends_with("… (bottom)")
}

test "layers are added where their pins belong, and can then be moved anywhere" {
  var seat = open_lane([], spare: all_lists)
  seat.press("nBilling\rawin\r")
  expect seat.shows("Added win on top.")
  seat.press("agent")
  expect seat.shows("Enter puts it on top")
  seat.press("\r")
  expect seat.shows("Added agent on top.")
  seat.press("crm\r")
  expect seat.shows("Added crm below agent.") and not seat.shows("on top")
  seat.press("lang\r{escape}")
  expect seat.layers() == "agent crm lang win" and seat.verdict() == "Works"
  expect seat.highlighted == "✓ lang (bottom)"

  seat.press("{desk.up}+")
  expect seat.layers() == "crm agent lang win" and seat.shows("Moved crm up. Breaks agent.")
  expect seat.verdict() == "1 broken, can repair"
  seat.press("u")
  expect seat.layers() == "agent crm lang win" and seat.verdict() == "Works"
}

test "only the pinned layers that head or end a lane are passed by a new one" {
  var seat = open_lane([win, agent, crm], spare: all_lists)
  seat.press("apatch\r")
  expect seat.layers() == "patch win agent crm" and seat.shows("Added patch on top.")
  seat.press("lang\r")
  expect seat.layers() == "patch win agent crm lang" and seat.shows("Added lang below crm.")
}

test "a layer whose list isn't loaded counts as unpinned" {
  var seat = open_lane([agent, win], spare: all_lists)
  for name in ["agent", "win"] { io.save("site/{name}.layer", "pin top\npin bottom") }
  seat.press("lacrm\rlang\r")
  expect seat.layers() == "crm agent win lang"
}

test "a repeated pin or gone line is one need" {
  twice = "pin top\ngone IE\npin top\ngone IE"
  expect open_lane([viewer, ("twice", twice)]).shows("2 Broken (2)")
}

test "an application that needs a file that's needed gone makes a circle" {
  var seat = open_lane([viewer, hard, win])
  expect seat.lane() == ["1 broken, in a circle", "✓ viewer", "✗ hard", "✓ win (bottom)"]
  seat.expect_no_repair("the needs go in a circle")
  expect seat.tab("3").filter(line => line.starts_with("↻"))
    == ["↻ hard must sit above viewer", "↻ viewer must sit above hard"]
}

test "no order works if nothing would hide a path that's needed gone" {
  var seat = open_lane([audit, win])
  expect seat.verdict() == "1 broken, no deletion"
  seat.expect_no_repair("none of these layers hides a path that's needed gone")
  expect seat.shows("[2 Broken (1)]") and seat.shows(`✗ audit needs ie\IE.DLL gone`)
  expect seat.tab("3")[0]
    == "Keeping these isn't enough: none of the layers hides a path that's needed gone."
  expect seat.exported() == """
    Sales: no order meets every need.

    These paths have no deletion:
    - audit needs ie\\IE.DLL gone
      win has 11, and no layer in this lane would hide it.

    """
}

test "a path is gone if no layer supplies it, or another layer hides it" {
  expect open_lane([audit, crm]).lane() == ["Works", "✓ audit", "crm"]
  expect open_lane([audit, hard, win]).verdict() == "Works"

  hider: Text = each(`delete IE\ie.dll`, "file 1 IE", "delete IE\nfolder IE")
  seat = open_lane([audit, ("hider", hider), win])
  expect seat.verdict() == "Works"
}

test "a missing copy heads the lane before a missing deletion, and both are exported" {
  var seat = open_lane([audit, old_app, viewer])
  expect seat.verdict() == "2 broken, copy missing"
  expect seat.exported() == """
    Sales: no order meets every need.

    These copies are missing:
    - old needs 1 of Windows\\net.dll
      No layer has that copy.

    These paths have no deletion:
    - audit needs ie\\IE.DLL gone
      viewer has 12, and no layer in this lane would hide it.

    """
}

test "a missing deletion heads the lane before a circle, and both are exported" {
  var seat = open_lane([audit, win, old_app, lang])
  expect seat.verdict() == "3 broken, no deletion"
  expect seat.exported().lines().filter(line => line.starts_with("- "))
    == ["- lang must sit above win", "- win must sit above lang", `- audit needs ie\IE.DLL gone`]
}

test "a folder inside a path that's needed gone brings it back, until that's repaired" {
  var seat = open_lane([skin, hard, win])
  expect seat.verdict() == "1 broken, can repair" and seat.shows("IE ✗ hard")
  expect seat.tab("2") == ["✗ hard needs IE gone", "skin has a folder there, and sits above hard."]
  seat.press("\t\r")
  expect seat.box_lines("Who decides this path").last() == "✗ hard needs it gone"
  seat.press("\rr")
  expect seat.layers() == "hard skin win" and seat.shows("Repaired. Mends hard.")
}

test "a layer's own file stays in a folder that it deletes, so another has to hide it" {
  var seat = open_lane([redo, win])
  expect seat.verdict() == "1 broken, no deletion"
  expect seat.tab("2") == [
    "✗ redo needs IE gone",
    "redo has a folder there, and no layer in this lane would hide it. It's also supplied by win.",
  ]

  seat = open_lane([redo, hard, win])
  expect seat.verdict() == "2 broken, can repair"
  seat.press("r")
  expect seat.layers() == "hard redo win"
}
