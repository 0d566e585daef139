// Reads a layer's file list, which has one of these on each line:
//
//     file COPY PATH
//     folder PATH
//     delete PATH
//     need COPY PATH
//     gone PATH
//     pin top
//     pin bottom
import unicode
import ./characters { is_blank, is_line_ending, is_quote }
import ./layer { Layer, Mark, Need, PathNeed, Pin, Supply }
import ./paths { PathId, PathTable, Place }

pub table Problem   | message: Str {
  unknown_word      | "a line has to begin with file, folder, delete, need, gone or pin"
  control_character | "the line has a control character"
  invisible         | "the line has an invisible character, so type it again"
  remark            | "a comment needs a line to itself"
  no_copy           | "expected a copy and then a path"
  path_as_copy      | "the copy comes before the path, so put its version or hash first"
  several_words     | "a copy has to be one word, with no final comma or ( after it"
  stray_colon       | "a copy has to be one word, and a path only has : after a drive"
  bad_path          | "expected a path, with no quotes, wildcards, . or .. in it"
  variable          | "write the folder out, since a path can't begin with a %variable%"
  two_copies        | "the layer already supplies another copy of this file"
  file_and_folder   | "the layer would have a file and a folder with the same path"
  two_needs         | "the layer already needs another copy of this file"
  bad_pin           | "expected just top or bottom after pin"
  two_pins          | "the layer can't be pinned to both the top and the bottom"
}

pub data BadLine { number: Int, problem: Problem }

// A list has at most one need on each subject.
type Subject = file(PathId) | gone(PathId) | pin

type Draft { marks: Map<PathId, Mark> = Map(), needs: Map<Subject, Need> = Map() }

// Adds the paths that the list names to `known`.
pub fn parse(name: Str, text: Str, edit known: PathTable) -> Layer {
  var draft = Draft {}
  for index, line in text.lines() {
    draft.add_line(unicode.trim(line), edit known) catch problem {
      fail BadLine { number: index + 1, problem }
    }
  }

  Layer { name, marks: draft.marks, needs: draft.needs.values() }
}

fn Draft.add_line(edit self, line: Str, edit known: PathTable) {
  if line.is_empty() { return }
  if line.starts_with("#") {
    // Lines are only split at LF, so a comment that ends any other way would swallow the next.
    if line.chars.any(char => is_line_ending(char)) { fail Problem.control_character }
    return
  }

  if has_remark(line) { fail Problem.remark }

  (word, rest) = first_word(line)
  match word {
    "file" => {
      (version, place) = parse_copy(rest, edit known)
      @supply(place, :file(version))
    }
    "folder" => @supply(parse_path(rest, edit known), :folder)
    "delete" => @delete(parse_path(rest, edit known))
    "need" => {
      (version, place) = parse_copy(rest, edit known)
      need = Need.path(PathNeed { place, wanted: :file(version) })
      if @needs.get_or_insert(:file(place.id), need) != need { fail Problem.two_needs }
    }
    "gone" => {
      place = parse_path(rest, edit known)
      @needs[:gone(place.id)] = :path(PathNeed { place, wanted: :gone })
    }
    "pin" => {
      need = Need.pin(Pin.from_name(rest) else fail Problem.bad_pin)
      if @needs.get_or_insert(:pin, need) != need { fail Problem.two_pins }
    }
    else => fail Problem.unknown_word
  }
}

// A remark would be read as the end of the path. Few lines have a `#`, so that's tested first.
fn has_remark(line: Str) -> Bool {
  line.has('#') and unicode.split_where(line, is_blank).any(word => word == "#")
}

fn first_word(text: Str) -> (Str, Str) {
  (word, rest) = unicode.split_prefix_where(text, char => not is_blank(char))
  (word, unicode.split_prefix_where(rest, is_blank).1)
}

fn parse_copy(text: Str, edit known: PathTable) -> (Text, Place) {
  (version, path) = first_word(text)
  refuse_invisible_characters(version)
  if looks_like_path(version) { fail Problem.path_as_copy }
  if path.is_empty() { fail Problem.no_copy }
  refuse_control_characters(version)

  // Windows shows versions such as `1, 0, 0, 1` and `10.0.22621.1 (WinBuild.160101.0800)`.
  if version.ends_with(",") or path.starts_with("(") { fail Problem.several_words }
  (version, parse_path(path, edit known))
}

// `Program` is the first word of Program Files. A `/` or a `:` is no sign, since hashes have them.
fn looks_like_path(version: Str) -> Bool {
  version.has('\\') or version.equals_no_case_ascii("Program")
}

fn parse_path(text: Str, edit known: PathTable) -> Place {
  if text.starts_with("%") { fail Problem.variable }
  refuse_control_characters(text)
  refuse_invisible_characters(text)
  if text.chars.first() is some(first) and is_quote(first) { fail Problem.bad_path }
  names = paths.split(text) else fail Problem.bad_path
  if has_stray_colon(text) { fail Problem.stray_colon }
  known.add(names)
}

// No name on Windows has a colon, so one that isn't a drive's shows that more than a path is there.
fn has_stray_colon(path: Str) -> Bool {
  (drive, some(rest)) = path.cut(':') else return false
  drive.size != 1 or not drive[0].is_letter() or rest.has(':')
}

fn refuse_control_characters(text: Str) {
  if characters.has_control(text) { fail Problem.control_character }
}

fn refuse_invisible_characters(text: Str) {
  if characters.has_invisible(text) { fail Problem.invisible }
}

// A layer that supplies a path also supplies the folders that it lies in.
fn Draft.supply(edit self, place: Place, supply: Supply) {
  for folder in place.folders { @supply_one(folder, :folder) }
  @supply_one(place.id, supply)
}

fn Draft.supply_one(edit self, id: PathId, supply: Supply) {
  edit mark = @marks.get_or_insert(id, Mark {})
  if mark.supply is some(earlier) and earlier != supply {
    fail if earlier is :file(_) and supply is :file(_) {
      Problem.two_copies
    } else {
      Problem.file_and_folder
    }
  }

  mark.supply = supply
}

fn Draft.delete(edit self, place: Place) {
  for folder in place.folders { _ = @marks.get_or_insert(folder, Mark {}) }
  @marks.get_or_insert(place.id, Mark {}).is_deleted = true
}
