// Gives every path a number, so that layers can be compared without comparing text. Paths follow
// Windows' rules: case is ignored, and `\` is the same as `/`.
import unicode

pub type PathId = Size

// The folder that holds everything else. No file list can name it.
pub const root: PathId = 0

// A path, with the folders that it lies in, from the outermost inward. The root isn't among them.
pub data Place { id: PathId, folders: List<PathId> }

// `name` is spelled as it was when the path was first added.
pub data PathNode { name: Text, parent: PathId, children: List<PathId> = [] }

pub type PathTable { pub readonly nodes: List<PathNode>, ids: Map<(PathId, Text), PathId> }

const separators = ascii_set("/\\")

// Windows allows none of these in a name. A wildcard would quietly match nothing.
const forbidden = ascii_set("*?<>|")

// Windows drops these from the end of a name, so `hosts.` is `hosts`.
const name_padding = ascii_set(". ")

// Returns the names in a path, or none if it isn't one. A path with no drive is on C:, so that
// drive is left out. `.` and `..` are refused, since they would give one file two spellings.
pub fn split(path: Str) -> List<Str>? {
  if path.find_in(forbidden) is not none { return none }
  on_drive = path.strip_prefix("C:") else path.strip_prefix("c:") else path
  written = on_drive.split_in(separators).filter(name => not name.is_empty())
  names = written.map(name => name.trim_end_chars(name_padding))
  if names.is_empty() or names.any(name => name.is_empty()) { return none }
  names
}

// Windows compares names a character at a time in upper case, so ß and ss differ.
pub fn fold_case(name: Str) -> Text {
  if name.bytes.is_ascii() { return name.upper_ascii() }
  var folded = ""
  for char in name.chars { folded.push_char(unicode.upper_char(char)) }
  folded
}

pub fn PathTable.new() -> PathTable {
  PathTable { nodes: [PathNode { name: "", parent: root }], ids: Map() }
}

// Returns the place of the path with these names, adding it and its folders if they're new.
pub fn PathTable.add(edit self, names: [Str]) -> Place {
  require not names.is_empty()

  var id = root, folders = List<PathId>()
  for name in names {
    if id != root { folders.push(id) }
    id = @add_child(id, name)
  }

  Place { id, folders }
}

fn PathTable.add_child(edit self, parent: PathId, name: Str) -> PathId {
  unused = @nodes.size
  id = copy @ids.get_or_insert((parent, fold_case(name)), unused)
  if id == unused {
    @nodes.push(PathNode { name, parent })
    @nodes[parent].children.push(id)
  }

  id
}

// Sorts the contents of each folder by name, with those that have contents of their own first.
pub fn PathTable.sort(edit self) {
  for id in 0..@nodes.size {
    if @nodes[id].children.size < 2 { continue }

    keyed = @nodes[id].children.map(
      child => (@nodes[child].children.is_empty(), fold_case(@nodes[child].name), child)
    )
    @nodes[id].children = keyed.sorted().map(((_, _, child)) => child)
  }
}

pub fn PathTable.place(self, id: PathId) -> Place {
  var folders = List<PathId>(), folder = @nodes[id].parent
  while folder != root {
    folders.push(folder)
    folder = @nodes[folder].parent
  }

  folders.reverse()
  Place { id, folders }
}

pub fn PathTable.spell(self, id: PathId) -> Text {
  (@place(id).folders + [id]).map(step => @nodes[step].name).join("\\")
}
