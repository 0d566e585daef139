// A slip in a list can leave a line that reads as another path, so that a clash goes unseen.
import io
import system { FakeDisk }
import ./desk { Desk, down, open_lane, right }
import ./file_list { BadLine }
import ./lanes { Lane }
import ./layer { Layer, PathNeed }
import ./paths { PathNode, PathTable }

with Fs, Disk, FileInfo, FileControl = FakeDisk.new()

const portal_file = `Program Files\Internet Explorer\ieproxy.dll`
const portal = "file 11 {portal_file}\nneed 11 {portal_file}"
const phone_file = `Windows\System32\msvcp140.dll`
const phone = "file 14.38 {phone_file}\nneed 14.38 {phone_file}"
const hardening = "# Hardening # 2027\ndelete Program Files\\Internet Explorer"

const remark_reason = "a comment needs a line to itself"
const copy_reason = "the copy comes before the path, so put its version or hash first"
const variable_reason = "write the folder out, since a path can't begin with a %variable%"
const words_reason = "a copy has to be one word, with no final comma or ( after it"
const colon_reason = "a copy has to be one word, and a path only has : after a drive"
const invisible_reason = "the line has an invisible character, so type it again"
const quote_reason = "expected a path, with no quotes, wildcards, . or .. in it"

// The lane isn't judged, repaired or exported, and the broken needs say why.
fn expect_list_refused(edit seat: Desk, name: Str, line: Int, reason: Str) {
  saved = io.read("site/lanes.json")
  seat.press("er2")
  expect seat.verdict() == "A list isn't loaded"
  expect seat.panel_lines()[0].trim() == "? {name} isn't loaded: line {line}: {reason}"
  expect not io.exists("site/exports") and io.read("site/lanes.json") == saved

  seat.press("E")
  expect seat.said().ends_with("Left out Sales (a list isn't loaded).")
  expect io.read_text("site/exports/teams.csv") == "team,position,layer\r\n"
  io.remove_tree("site/exports")
}

test "a remark after a path is refused, and the clash shows once it's taken off" {
  var seat = open_lane([("hard", "{hardening} # unused"), ("portal", portal)])
  expect_list_refused(edit seat, "hard", 2, remark_reason)

  io.save("site/hard.layer", hardening)
  seat.press("l")
  expect seat.verdict() == "1 broken, can repair"
  seat.press("r")
  expect seat.layers() == "portal hard"
}

test "a lone # is refused wherever it stands in a line" {
  line = each("delete Old #", "file 1 a.dll # new", "need # a.dll", "folder\t# old")
  var seat = open_lane([("hard", line)])
  expect_list_refused(edit seat, "hard", 1, remark_reason)
}

test "a refused list stays in its lane, and doesn't hold up a team that does without it" {
  var seat = open_lane([("hard", "{hardening} # unused"), ("portal", portal)])
  seat.press("nBilling\raportal\r{desk.escape}")
  seat.press("e")
  expect seat.shows("│A list isn't loaded ││Works │")
  expect io.read_text("site/exports/Billing.txt")
    == "Billing: this order meets every need.\n\nLayers, from the top:\n1. portal\n"
  expect lanes.load("site")[0] == Lane { team: "Sales", layers: ["hard", "portal"] }
}

test "a line whose copy is forgotten, or comes last, is refused" {
  line = each(
    `file Program Files\Internet Explorer\ieproxy.dll`,
    `file C:\Program Files\x.dll`,
    `need PROGRAM Files (x86)\x.dll`,
    `file Windows\System32\msvcp140.dll 14.29`,
  )

  var seat = open_lane([("patch", line), ("portal", portal), ("phone", phone)])
  expect_list_refused(edit seat, "patch", 1, copy_reason)
}

test "a path that begins with a variable is refused, and the clash shows once it's written out" {
  line = each(
    `file 14.29 %SystemRoot%\System32\msvcp140.dll`,
    "delete %TEMP%",
    `folder %ProgramData%\CRM`,
    `need 1 %windir%\x.dll`,
  )

  var seat = open_lane([("crm", line), ("phone", phone)])
  expect_list_refused(edit seat, "crm", 1, variable_reason)

  io.save("site/crm.layer", `file 14.29 Windows\System32\msvcp140.dll`)
  seat.press("l")
  expect seat.verdict() == "1 broken, can repair"
}

test "lines that only look like slips load, and their files are in the tree" {
  copies = [
    `1 Tools\C# Samples\a.cs`,
    `1 Forms\Form #3.docx`,
    `1 #Shared\x`,
    `sha256:q/8+Zw== Windows\a.dll`,
    "Program2 b.dll",
    `1 Logs\Setup%4Operational.evtx`,
    `1 Users\%USERNAME%\c.ini`,
    `1 C:\%odd%\d`,
  ]

  var seat = open_lane([("odd", copies.map(rest => "file {rest}\nneed {rest}\n").join(""))])
  expect seat.verdict() == "Works"
  seat.press("\t")
  for _ in 0..17 { seat.press("{right}{down}") }
  files = seat.panel_lines().filter(row => row.contains(" odd "))
  expect files.map(row => Text(row.cut_text(" odd ").0.trim()))
    == ["x", "d", "Form #3.docx", "Setup%4Operational.evtx", "a.cs", "c.ini", "a.dll", "b.dll"]
}

// Puts x, with this list, above crm and win.
fn open_above_crm(list: Str) -> Desk {
  open_lane([
    ("x", list),
    ("crm", "file 2 Windows\\net.dll\nneed 2 Windows\\net.dll"),
    ("win", "file 1 Windows\\net.dll\nfile 1 Program Files\\IE\\ie.exe"),
  ])
}

// The lane works, and the list's line names this path.
fn expect_loads(list: Str, path: Str) {
  seat = open_above_crm(list)
  known = seat.app.workspace.library.known
  expect seat.verdict() == "Works" and known.spell(known.nodes.size - 1) == path
}

test "a version of several words is refused" {
  (line, reason): (Text, Text) = each(
    (`file 10.0.22621.1 (WinBuild.160101.0800) Windows\net.dll`, words_reason),
    (`file 1, 0, 0, 1 Windows\net.dll`, words_reason),
    (`need 4.8.9032.0 built by: NET481REL1 Windows\net.dll`, colon_reason),
    (`file 1.0 beta C:\Windows\net.dll`, colon_reason),
  )

  var seat = open_above_crm(line)
  expect_list_refused(edit seat, "x", 1, reason)
}

test "commas, brackets and colons load where they're no sign of a second word" {
  expect_loads(`file 1,0,0,1 Program Files (x86)\a.dll`, `Program Files (x86)\a.dll`)
  expect_loads(`file sha256:ab D:\a.dll`, `D:\a.dll`)
  expect_loads(`file 1 C:\(old)\a.dll`, `(old)\a.dll`)
  expect_loads("delete (old)", "(old)")
}

test "a no-break space between the words of a line doesn't hide a clash" {
  var seat = open_above_crm(
    each(
      "file 1 \u{a0} Windows\\net.dll",
      "file \u{a0} 1 Windows\\net.dll",
      "file\u{a0}1\u{a0}Windows\\net.dll",
      "delete \u{a0} Windows\\net.dll",
    )
  )

  expect seat.verdict() == "1 broken, can repair"
  seat.press("E")
  expect io.read_text("site/exports/teams.csv").contains("Sales,1,crm\r\nSales,2,x\r\n")
}

test "a no-break space before a gone path doesn't hide that nothing deletes it" {
  expect open_above_crm("gone \u{a0} Program Files\\IE").verdict() == "1 broken, no deletion"
}

test "an invisible character in a path is refused, and one beside it hides no other slip" {
  (line, reason): (Text, Text) = each(
    ("gone Program\u{a0}Files\\IE", invisible_reason),
    ("gone Program Files\\IE\u{200b}", invisible_reason),
    ("gone \u{feff}Program Files\\IE", invisible_reason),
    ("gone \u{a0} %ProgramFiles%\\IE", variable_reason),
    ("gone Program Files\\IE\u{a0}# old", remark_reason),
  )

  var seat = open_above_crm(line)
  expect_list_refused(edit seat, "x", 1, reason)
}

test "a name keeps its other blanks, and a comment or a list's start may have invisible ones" {
  expect_loads("file 1 Docs\\a\u{3000}b.txt", "Docs\\a\u{3000}b.txt")
  expect_loads("\u{feff}file 1 a.dll\n#\u{a0}From\u{200b} a mail", "a.dll")
}

test "a path in quotes other than the plain double ones is refused" {
  var seat = open_above_crm(
    each(
      `gone “Program Files\IE”`,
      `gone 'Program Files\IE'`,
      `gone „Program Files\IE“`,
      `gone «Program Files\IE»`,
      "gone `Program Files\\IE`",
      `file 1 ‘Windows\net.dll’`,
    )
  )

  expect_list_refused(edit seat, "x", 1, quote_reason)
}

test "further into a path, those quotes are ordinary characters" {
  expect_loads(`file 1 Users\O'Neil\a.ini`, `Users\O'Neil\a.ini`)
  expect_loads(`file 1 Docs\“Welcome”.docx`, `Docs\“Welcome”.docx`)
  expect_loads(`folder C:\'s-Hertogenbosch`, "'s-Hertogenbosch")
  expect_loads("folder Agents'", "Agents'")
}

// The parts of a drawn line. Many of them look like a slip, and none is one.
table Word | takes_copy: Bool {
  file     | true
  need     | true
  folder   | false
  delete   | false
  gone     | false
}

table Version | text: Str {
  number      | "14.38"
  hash        | "sha256:q/8+Zw=="
  longer      | "Program2"
  shorter     | "Progra"
  numbered    | "#1"
  percent     | "%1%"
  commas      | "1,0,0,1"
  bracketed   | "(1)"
}

table Start     | text: Str              | spelled: Str {
  drive         | `C:\`                  | ""
  other_drive   | `d:\`                  | `d:\`
  bracketed     | `C:\(old)\`            | `(old)\`
  backslash     | `\`                    | ""
  windows       | `Windows\`             | `Windows\`
  shared_folder | `#Shared\`             | `#Shared\`
  programs      | `Program Files\`       | `Program Files\`
  old_programs  | "pROGRAM Files (x86)/" | `pROGRAM Files (x86)\`
}

table Name      | text: Str {
  plain         | "a.dll"
  program       | "Program"
  sharp         | "C# Samples"
  numbered      | "Form #3.docx"
  doubled       | "a ## b"
  ends_in_sharp | "F#"
  only_sharp    | "#"
  event_log     | "Setup%4Operational.evtx"
  odd           | "%odd%"
  bracketed     | "(x86)"
  comma         | "a, b,"
  apostrophe    | "'s O'Neil'"
  quoted        | "“a” «b» `c`"
  spaced        | "a\u{3000}b\u{202f}c"
}

// All that Unicode counts as white space, apart from the endings of lines.
const blanks = " \t\u{a0}\u{1680}\u{2000}\u{2001}\u{2002}\u{2003}\u{2004}\u{2005}\u{2006}"
  + "\u{2007}\u{2008}\u{2009}\u{200a}\u{202f}\u{205f}\u{3000}"

// A run of blanks, of which each number chooses one.
data Gap { first: u8, others: List<u8> }

fn Gap.text(self) -> Text {
  choices = blanks.char_list()
  ([@first] + @others).map(choice => "{choices[choice % choices.size]}").join("")
}

// Lines that may come before the drawn one. They count towards its number.
table Filler | text: Str {
  blank      | ""
  comment    | "# file %TEMP%\\x # old #"
  indented   | " \t#"
}

data Entry {
  above: List<Filler>,
  word: Word,
  version: Version,
  start: Start,
  outermost: Name,
  inner: List<Name>,
  gap: Gap,
}

fn Entry.names(self) -> Text { ([@outermost] + @inner).map(name => name.text).join("\\") }

fn Entry.path(self) -> Text { "{@start.text}{@names()}" }

// The parts of a line that names this path.
fn Entry.parts(self, path: Str) -> List<Text> {
  if @word.takes_copy { [@word.name, @version.text, path] } else { [@word.name, path] }
}

fn Entry.list(self, parts: [Text]) -> Text {
  @above.map(line => "{line.text}\n").join("") + parts.join(@gap.text()) + "\r\n"
}

// Puts a list whose last line has these parts above the portal's.
fn Entry.expect_slip(self, parts: [Text], reason: Str) {
  var seat = open_lane([("patch", @list(parts)), ("portal", portal)])
  expect_list_refused(edit seat, "patch", @above.size + 1, reason)
}

// `at` counts characters.
fn with_inserted(text: Str, inserted: Str, at: Int) -> Text {
  chars = text.char_list().map(char => "{char}")
  chars[..at].join("") + inserted + chars[at..].join("")
}

test "a line with no slip is read as it was meant" (entry: Entry) {
  var known = PathTable.new()
  parsed = file_list.parse("patch", entry.list(entry.parts(entry.path())), edit known)
  id = known.nodes.size - 1
  place = known.place(id)
  expect known.spell(id) == "{entry.start.spelled}{entry.names()}"
  expect match entry.word {
    :file => parsed.marks[id].supply == :file(entry.version.text)
    :need => parsed.needs == [:path(PathNeed { place, wanted: :file(entry.version.text) })]
    :gone => parsed.needs == [:path(PathNeed { place, wanted: :gone })]
    :folder => parsed.has_folder(id)
    :delete => parsed.marks[id].is_deleted
  }
}

test "no lane is judged with a remark in a line of its lists" (
  entry: Entry,
  cut: u8,
  remark: List<Name>,
) {
  run_as_written()
  set_time_limit(120s)
  var parts = entry.parts(entry.path())
  parts.truncate(parts.size - cut % parts.size)
  entry.expect_slip(parts + ["#"] + remark.map(name => Text(name.text)), remark_reason)
}

test "no lane is judged with a path in place of a copy in its lists" (entry: Entry) {
  run_as_written()
  set_time_limit(120s)
  word = each("file", "need")
  entry.expect_slip([word, entry.path()], copy_reason)
  entry.expect_slip([word, entry.path(), entry.version.text], copy_reason)
}

test "no lane is judged with a path that begins with a variable in its lists" (entry: Entry) {
  run_as_written()
  set_time_limit(120s)
  variable = "%{entry.outermost.text}%"
  for path in [variable, "{variable}\\{entry.names()}", "%~dp0{entry.names()}"] {
    entry.expect_slip(entry.parts(path), variable_reason)
  }
}

test "no lane is judged with a copy that shows a second word in its lists" (entry: Entry) {
  run_as_written()
  set_time_limit(120s)
  word = each("file", "need")
  (version, name) = (entry.version.text, entry.outermost.text)
  entry.expect_slip([word, "{version},", version, entry.path()], words_reason)
  entry.expect_slip([word, version, "({version}{name})", entry.path()], words_reason)
  entry.expect_slip([word, version, "built by: {version} {entry.path()}"], colon_reason)
  entry.expect_slip([word, version, "beta C:\\{entry.names()}"], colon_reason)
}

test "no lane is judged with a colon that isn't a drive's in a path in its lists" (
  entry: Entry,
  cut: u8,
) {
  run_as_written()
  set_time_limit(120s)
  path = entry.path()
  inside = with_inserted(path, ":", 2 + cut % (path.char_count() - 1))
  for slip in [inside, ":{path}", "1:{path}", "é:{path}", "C:D:{path}"] {
    entry.expect_slip(entry.parts(slip), colon_reason)
  }
}

// The layer and the paths that a list names, or else why it's refused.
type Meaning = loaded(Layer, List<PathNode>) | refused(BadLine)

fn meaning(list: Str) -> Meaning {
  var known = PathTable.new()
  parsed = file_list.parse("patch", list, edit known) catch bad_line { return :refused(bad_line) }
  :loaded(parsed, known.nodes)
}

test "a line means the same whichever blanks part its words, even if it has a slip" (
  entry: Entry,
  gaps: [Gap; 4],
) {
  paths = [entry.path(), "%TEMP%", "(old)", "a # b", "#", ""]
  for parts in paths.map(path => entry.parts(path)) + [["pin", "top"], ["pin", "#", "top"]] {
    var line = gaps[3].text()
    for at, part in parts { line.add("{part}{gaps[at].text()}") }
    expect meaning(line) == meaning(parts.join(" "))
  }
}

test "no lane is judged with an invisible character in a copy or a path in its lists" (
  entry: Entry,
  cut: u8,
) {
  run_as_written()
  set_time_limit(120s)
  (version, path) = (entry.version.text, entry.path())
  inside = with_inserted(path, "\u{a0}", 1 + cut % (path.char_count() - 1))

  // Beside a `#` it would make a remark.
  if not path.contains("#") { entry.expect_slip(entry.parts(inside), invisible_reason) }

  mark = each("\u{200b}", "\u{feff}")
  marked_path = with_inserted(path, mark, cut % (path.char_count() + 1))
  entry.expect_slip(entry.parts(marked_path), invisible_reason)
  marked_copy = with_inserted(version, mark, cut % (version.size + 1))
  entry.expect_slip([each("file", "need"), marked_copy, path], invisible_reason)
}

// Unicode's quotation marks, the angle brackets that Tibetan quotes with, the apostrophe that's a
// letter, and the backtick.
const quotes =
  "\"'«»‘’‚‛“”„\u{201f}‹›⹂「」『』\u{301d}\u{301e}\u{301f}﹁﹂﹃﹄\u{ff02}＇｢｣〈〉《》ʼ`"

test "no path may begin with any quote, closed or not, but a name after the drive may" (
  entry: Entry,
) {
  for quote in quotes.chars {
    for path in ["{quote}{entry.path()}{quote}", "{quote}{entry.names()}"] {
      expect meaning(entry.list(entry.parts(path)))
        == :refused(BadLine { number: entry.above.size + 1, problem: :bad_path })
    }

    after_drive = meaning(entry.list(entry.parts("C:\\{quote}{entry.names()}")))
    expect quote == '"'
      or (after_drive is :loaded(_, [_, outermost, ..])
        and outermost.name == "{quote}{entry.outermost.text}")
  }
}

test "a line with two slips gets one reason" {
  (line, reason): (Text, Text) = each(
    ("oops # old", remark_reason),
    ("file 1\u{200b}, a", invisible_reason),
    ("file Program (x86)\\a\u{200b}", copy_reason),
    (`file 1, %TEMP%\a`, words_reason),
    (`gone %TEMP%\a*`, variable_reason),
    ("gone 'a\u{200b}", invisible_reason),
    ("gone a:b:*", quote_reason),
  )

  var seat = open_lane([("x", line)])
  expect_list_refused(edit seat, "x", 1, reason)
}
