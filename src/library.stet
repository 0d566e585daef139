// All the layers that lanes can be built from, as read from the file lists in a folder.
import io
import printf
import sha256
import ./characters
import ./file_list
import ./layer { Layer }
import ./paths { PathTable }
import ./repair { has_working_order }
import ./stack { works }

const list_suffix = ".layer"

// The SHA-256 of a list's bytes. Its size and date can stay the same when its contents change.
pub type Hash = [u8; 32]

// What came of a list that was in the folder. The text says why it couldn't be loaded.
pub type ListState = loaded(Frozen<Layer>, Hash) | refused(Text, Hash) | unreadable(Text)

pub type Library { pub readonly known: PathTable, lists: Map<Text, ListState> }
  // A name that's saved or exported leads back to the layer that it was taken from.
  claim are_filed_by_name(@lists)

pub spec fn are_filed_by_name(lists: Map<Text, ListState>) -> Bool {
  every name, list in lists {
    if list is :loaded(loaded, _) { loaded.name == name }
  }
}

pub fn Library.new(take known: PathTable, take lists: Map<Text, ListState>) -> Library {
  proved require are_filed_by_name(lists)

  Library { known, lists }
}

// Returns none unless the layer's list is loaded.
pub fn Library.layer(self, name: Str) -> Frozen<Layer>? {
  if @lists.get(name) is some(:loaded(loaded, _)) { loaded } else { none }
}

// Returns the layers whose lists are loaded, by name.
pub fn Library.layers(self) -> List<Frozen<Layer>> { @lists.filter_map((name, _) => @layer(name)) }

pub fn Library.layer_names(self) -> List<Text> { @layers().map(loaded => loaded.name) }

// Says, for each list that couldn't be loaded, why not. The names are safe to show.
pub fn Library.problems(self) -> Map<Text, Text> {
  var problems = Map<Text, Text>()
  for name, list in @lists {
    if list is :refused(reason, _) | :unreadable(reason) {
      problems[printf.replace_control_chars(name)] = reason
    }
  }

  problems
}

pub spec fn Library.is_loaded(self, name: Text) -> Bool { @lists.get(name) is some(:loaded(_, _)) }

// This very layer was loaded from the list with that name.
pub spec fn Library.has_layer(self, name: Text, layer: Frozen<Layer>) -> Bool {
  @lists.get(name) is some(:loaded(loaded, _)) and identical(layer, loaded)
}

pub spec fn Library.has_all(self, names: [Text]) -> Bool {
  every name in names { @is_loaded(name) }
}

pub spec fn Library.stack(self, names: [Text]) -> [Frozen<Layer>] {
  require @has_all(names)

  claim result.size == names.size
  claim every at in 0..names.size { @has_layer(names[at], result[at]) }

  names.map(name => {
    if @lists[name] is :loaded(loaded, _) { loaded } else { Frozen.of(Layer { name }) }
  })
}

// A desktop that's built from the layers with these names meets every need.
pub spec fn Library.runs(self, names: [Text]) -> Bool { @has_all(names) and works(@stack(names)) }

pub spec fn Library.can_run(self, lane: [Text]) -> Bool {
  @has_all(lane) and has_working_order(@stack(lane))
}

// The names are the lane's, in an order that meets every need. If the lane's does, it's that one.
pub spec fn Library.is_working_order(self, names: [Text], lane: [Text]) -> Bool {
  names.size == lane.size
    and (every name in names { lane.has(name) })
    and (every name in lane { names.has(name) })
    and @runs(names)
    and if @runs(lane) { names == lane }
}

type Unreadable { reason: Text }

// A list that can't be loaded doesn't stop the others, and no part of it is used.
pub fn load(folder: Path) -> Library {
  var known = PathTable.new(), lists = Map<Text, ListState>()
  for name in list_names(folder) { lists[name] = load_list(folder, name, edit known) }

  known.sort()
  Library(known, lists)
}

fn load_list(folder: Path, name: Str, edit known: PathTable) -> ListState {
  claim if result is :loaded(loaded, _) { loaded.name == name }

  contents = read_list(folder, name) catch e {
    return match e {
      Unreadable(problem) => :unreadable(problem.reason)
      io.Error(problem) => :unreadable(problem.unquoted())
    }
  }

  hash = sha256.sha256(contents)
  text = contents.utf8() else return :refused("it isn't saved as UTF-8", hash)
  parsed = file_list.parse(name, text, edit known) catch line {
    return :refused("line {line.number}: {line.problem.message}", hash)
  }

  :loaded(Frozen.of(parsed), hash)
}

// This layer's list has other contents than were loaded, or it has gone or appeared.
pub data Changed { name: Text }

pub fn Changed.message(self) -> Text { "the list of {@name} has changed, so press l to load it" }

// The folder has been looked at again, and this layer's list is just as it was when it was loaded.
pub spec fn Library.has_confirmed(self, name: Text) -> Bool {
  match @lists.get(name) {
    some(:loaded(_, hash) | :refused(_, hash)) => any read_list(_, reread) returned contents {
      reread == name and sha256.sha256(contents) == hash
    }
    some(:unreadable(_)) => read_list(name: name) failed _
    none => any list_names(_) returned listed { not listed.has(name) }
  }
}

// Reads the lists of these layers again, and fails if one isn't as it was loaded.
pub fn Library.check_unchanged(self, folder: Path, names: [Text]) {
  claim if succeeds {
    every name in names { @has_confirmed(name) }
  }

  listed = list_names(folder)
  distinct = Set.of(names).keys()
  for at, name in distinct {
    invariant every done in distinct[..at] { @has_confirmed(done) }

    is_same = match @lists.get(name) {
      some(list) => listed.has(name) and is_as_it_was(folder, name, list)
      none => not listed.has(name)
    }

    if not is_same { fail Changed { name } }
  }
}

// If a list that was read can't be read now, the disk's error is passed on, since it may or may not
// have changed.
fn is_as_it_was(folder: Path, name: Str, list: ListState) -> Bool {
  was_read = list is not :unreadable(_)
  contents = read_list(folder, name) catch e {
    return match e {
      io.Error(problem) if was_read and problem.reason is not :missing => fail problem
      else => not was_read
    }
  }

  match list {
    :loaded(_, hash) | :refused(_, hash) => sha256.sha256(contents) == hash
    :unreadable(_) => false
  }
}

// Returns the names of the layers that have a list in the folder.
fn list_names(folder: Path) -> List<Text> {
  visible = io.list_names(folder).filter(file_name => not file_name.starts_with("."))
  visible.filter_map(file_name => Text(try file_name.strip_suffix(list_suffix)))
}

fn read_list(folder: Path, name: Str) -> List<u8> {
  if characters.has_control(name) {
    fail Unreadable { reason: "its name has a control character" }
  }

  // Reading a named pipe could wait for ever.
  file: Path = "{folder}/{name}{list_suffix}"
  if io.stat(file) is some(stat) and stat.kind is not :file {
    fail Unreadable { reason: "it isn't a file" }
  }

  io.read(file)
}
