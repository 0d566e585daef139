// Says what the layer with this list makes of a path.
fn effect_on(list: Str, path: Str) -> Text {
  var known = PathTable.new()
  parsed = parse("test", list, edit known)
  match parsed.effect(parse_path(path, edit known)) {
    some(:file(version)) => "file {version}"
    some(:folder) => "folder"
    some(:hidden) => "hidden"
    none => "no say"
  }
}

fn problem_in(list: Str) -> BadLine? {
  var known = PathTable.new()
  _ = parse("test", list, edit known) catch bad_line { return bad_line }
  none
}

fn wanted_by(parsed: Layer) -> List<layer.Wanted> {
  parsed.needs.filter_map(need => if need is :path(asked) { asked.wanted } else { none })
}

test "a file brings its folders, and its path may have spaces" {
  list = "\u{feff}# A comment\r\n\r\n  file\t1.0   Program Files\\Dialer #2\\dial.exe  \r\n"
  expect effect_on(list, "program files/dialer #2/dial.exe") == "file 1.0"
  expect effect_on(list, "Program Files") == "folder"
  expect effect_on(list, "Program Files/other.exe") == "no say"
}

test "a deletion covers what's inside, but not the folder above or a longer name" {
  expect effect_on("delete a/b", each("a/b", "a/b/c/d")) == "hidden"
  expect effect_on("delete a/b", each("a", "a/bc", "b")) == "no say"
}

test "a layer keeps its own files in a folder that it deletes, whichever line is first" {
  list = each("delete a\nfile 1 a/new", "file 1 a/new\ndelete a")
  expect effect_on(list, "a/new") == "file 1" and effect_on(list, "a") == "folder"
  expect effect_on(list, "a/old") == "hidden"
}

test "a file hides what a folder of its name would hold, and a folder hides nothing" {
  expect effect_on("file 1 a", "a/b") == "hidden"
  expect effect_on("folder a", "a/b") == "no say"
}

test "a need supplies nothing, and a repeated line counts once" {
  expect effect_on("need 1 a", "a") == "no say"
  var known = PathTable.new()
  parsed = parse("test", "need 1 a\nneed 1 A\nfile 2 b\nfile 2 b", edit known)
  expect wanted_by(parsed) == [:file("1")] and parsed.marks.size == 1
}

test "a gone line deletes nothing, counts once, and doesn't clash with a needed copy" {
  expect effect_on("gone a", each("a", "a/b")) == "no say"
  var known = PathTable.new()
  parsed = parse("test", "gone a\nneed 1 a\ngone C:/A.", edit known)
  expect wanted_by(parsed) == [:gone, :file("1")]
}

test "a gone path is refused just as a deleted one is" (path: Text) {
  if not path.contains("\n") {
    expect problem_in("gone {path}") == problem_in("delete {path}")
  }
}

test "a pin is followed by just top or bottom" {
  expect problem_in(each("pin", "pin middle", "pin Top", "pin top now", "pin top bottom"))
    == BadLine { number: 1, problem: :bad_pin }
  expect problem_in("pin top # first") == BadLine { number: 1, problem: :remark }
}

test "a list can repeat its pin, but can't have both" {
  expect problem_in(each("pin top\npin bottom", "pin bottom\npin top"))
    == BadLine { number: 2, problem: :two_pins }
  pin = each(Pin.all)
  var known = PathTable.new()
  expect parse("test", "pin {pin.name}\n pin\t {pin.name} \r\n", edit known).needs == [:pin(pin)]
}

test "a mistake is reported with its line" {
  mistakes: List<(Text, Problem)> = [
    ("remove a", :unknown_word),
    ("file a", :no_copy),
    ("need", :no_copy),
    ("delete", :bad_path),
    (`delete \`, :bad_path),
    ("gone", :bad_path),
    (`gone IE\*`, :bad_path),
    (`gone "a b"`, :bad_path),
    (`gone a/b"c`, :bad_path),
    ("gone %TEMP%", :variable),
    ("gone IE # old", :remark),
    ("file 1 a/../b", :bad_path),
    ("file 1 a\x1b[2J", :control_character),
    ("file 1\x07 a", :control_character),
    ("file 2 X/Y", :two_copies),
    ("file 1 x", :file_and_folder),
    ("file 1 x/y/z", :file_and_folder),
    ("folder x/y", :file_and_folder),
    ("need 2 x/y", :two_needs),
  ]
  for (line, problem) in mistakes {
    expect problem_in("file 1 x/y\nneed 1 x/y\n{line}") == BadLine { number: 3, problem }
  }
}

test "a list whose lines end in CR alone doesn't pass for one long comment" {
  expect problem_in("# The dialer\rfile 2 audio.dll\rneed 2 audio.dll\r")
    == BadLine { number: 1, problem: :control_character }
}

// All that Unicode counts as the end of a line.
table Ending          | text: Str {
  lf                  | "\n"
  cr_lf               | "\r\n"
  cr                  | "\r"
  vertical_tab        | "\u{b}"
  form_feed           | "\u{c}"
  next_line           | "\u{85}"
  line_separator      | "\u{2028}"
  paragraph_separator | "\u{2029}"
}

test "every line of a list counts or the list is refused, however its lines end" (
  lines: List<(Bool, Ending)>,
) {
  var list = "", file_count = 0
  for at, (is_comment, ending) in lines {
    list.add(if is_comment { "#\ta note{ending.text}" } else { "file 1 f{at}{ending.text}" })
    if not is_comment { file_count += 1 }
  }

  var known = PathTable.new()
  parsed = parse("test", list, edit known) catch _ {
    expect lines.any(((_, ending)) => ending is not :lf | :cr_lf)
    return
  }

  expect parsed.marks.size == file_count
}

test "a line's ending isn't taken for a blank between two words" {
  start = each("gone", "gone ", "file ", "file 1", "file 1 ")
  expect problem_in("{start}{each(Ending.all).text}file 2 x") is some(BadLine { number: 1, .. })
}

test "any text is read or refused, with no panic" (start: Bool, text: Text) {
  _ = problem_in(if start { "file {text}" } else { text })
}
