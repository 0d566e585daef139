// Reads a layer's file list, which has one of these on each line:
//
//     file COPY PATH
//     folder PATH
//     delete PATH
//     need COPY PATH
//     gone PATH
//     pin top
//     pin bottom
part file_list/slips

import unicode
import ./characters
import ./layer { Layer, Mark, Need, PathNeed, Pin, Supply }
import ./paths { PathId, PathTable, Place }

pub table Problem   | message: Str {
  unknown_word      | "a line has to begin with file, folder, delete, need, gone or pin"
  control_character | "the line has a control character"
  invisible         | "the line has an invisible character, so type it again"
  remark            | "a comment needs a line to itself"
  no_copy           | "expected a copy and then a path"
  path_as_copy      | "the copy comes before the path, so put its version or hash first"
  several_words     | "a copy has to be one word, with no final comma or ( after it"
  stray_colon       | "a copy has to be one word, and a path only has : after a drive"
  bad_path          | "expected a path, with no quotes, wildcards, . or .. in it"
  variable          | "write the folder out, since a path can't begin with a %variable%"
  two_copies        | "the layer already supplies another copy of this file"
  file_and_folder   | "the layer would have a file and a folder with the same path"
  two_needs         | "the layer already needs another copy of this file"
  bad_pin           | "expected just top or bottom after pin"
  two_pins          | "the layer can't be pinned to both the top and the bottom"
}

pub data BadLine { number: Int, problem: Problem }

// A list has at most one need on each subject.
type Subject = file(PathId) | gone(PathId) | pin

type Draft { marks: Map<PathId, Mark> = Map(), needs: Map<Subject, Need> = Map() }

// Adds the paths that the list names to `known`.
pub fn parse(name: Str, text: Str, edit known: PathTable) -> Layer {
  claim if succeeds { result.name == name }

  var draft = Draft {}
  for index, line in text.lines() {
    draft.add_line(unicode.trim(line), edit known) catch problem {
      fail BadLine { number: index + 1, problem }
    }
  }

  Layer { name, marks: draft.marks, needs: draft.needs.values() }
}

fn Draft.add_line(edit self, line: Str, edit known: PathTable) {
  if line.is_empty() { return }
  if line.starts_with("#") { return check_comment(line) }

  check_line(line)
  (word, rest) = first_word(line)
  match word {
    "file" => {
      (version, place) = parse_copy(rest, edit known)
      @supply(place, :file(version))
    }
    "folder" => @supply(parse_path(rest, edit known), :folder)
    "delete" => @delete(parse_path(rest, edit known))
    "need" => {
      (version, place) = parse_copy(rest, edit known)
      need = Need.path(PathNeed { place, wanted: :file(version) })
      if @needs.get_or_insert(:file(place.id), need) != need { fail Problem.two_needs }
    }
    "gone" => {
      place = parse_path(rest, edit known)
      @needs[:gone(place.id)] = :path(PathNeed { place, wanted: :gone })
    }
    "pin" => {
      need = Need.pin(Pin.from_name(rest) else fail Problem.bad_pin)
      if @needs.get_or_insert(:pin, need) != need { fail Problem.two_pins }
    }
    else => fail Problem.unknown_word
  }
}

fn first_word(text: Str) -> (Str, Str) {
  (word, rest) = unicode.split_prefix_where(text, char => not characters.is_blank(char))
  (word, unicode.split_prefix_where(rest, characters.is_blank).1)
}

fn parse_copy(text: Str, edit known: PathTable) -> (Text, Place) {
  (version, path) = first_word(text)
  check_copy(version, path)
  (version, parse_path(path, edit known))
}

fn parse_path(text: Str, edit known: PathTable) -> Place { known.add(checked_names(text)) }

// A layer that supplies a path also supplies the folders that it lies in.
fn Draft.supply(edit self, place: Place, supply: Supply) {
  for folder in place.folders { @supply_one(folder, :folder) }
  @supply_one(place.id, supply)
}

fn Draft.supply_one(edit self, id: PathId, supply: Supply) {
  edit mark = @marks.get_or_insert(id, Mark {})
  if mark.supply is some(earlier) and earlier != supply {
    fail if earlier is :file(_) and supply is :file(_) {
      Problem.two_copies
    } else {
      Problem.file_and_folder
    }
  }

  mark.supply = supply
}

fn Draft.delete(edit self, place: Place) {
  for folder in place.folders { _ = @marks.get_or_insert(folder, Mark {}) }
  @marks.get_or_insert(place.id, Mark {}).is_deleted = true
}
