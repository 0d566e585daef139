// All the layers that lanes can be built from, as read from the file lists in a folder.
import io
import printf
import sha256
import ./characters
import ./file_list
import ./layer { Layer }
import ./paths { PathTable }
import ./repair { has_working_order }
import ./stack { works }

const list_suffix = ".layer"

// What was under a list's name. Its size and date can stay the same when its contents change.
pub type Fingerprint = hash([u8; 32]) | unreadable

fn fingerprint(contents: [u8]) -> Fingerprint { :hash(sha256.sha256(contents)) }

// `problems` says, for each layer whose list couldn't be loaded, why not.
pub type Library {
  pub readonly known: PathTable,
  pub readonly layers: Map<Text, Frozen<Layer>>,
  pub readonly problems: Map<Text, Text>,
  // Each list that was in the folder has one, even if it couldn't be loaded.
  fingerprints: Map<Text, Fingerprint>,
}
  // A name that's saved or exported leads back to the layer that it was taken from.
  claim every name, loaded in @layers { loaded.name == name }

pub fn Library.new(
  take known: PathTable,
  layers: [Frozen<Layer>],
  take problems: Map<Text, Text> = Map(),
  take fingerprints: Map<Text, Fingerprint> = Map(),
) -> Library {
  Library { known, layers: Map.of(layers, loaded => (loaded.name, loaded)), problems, fingerprints }
}

pub spec fn Library.has_all(self, names: [Text]) -> Bool {
  every name in names { @layers.has(name) }
}

pub spec fn Library.stack(self, names: [Text]) -> [Frozen<Layer>] {
  require @has_all(names)

  claim result.size == names.size
  claim every at in 0..names.size { identical(result[at], @layers[names[at]]) }

  names.map(name => @layers[name])
}

// A desktop that's built from the layers with these names meets every need.
pub spec fn Library.runs(self, names: [Text]) -> Bool { @has_all(names) and works(@stack(names)) }

pub spec fn Library.can_run(self, lane: [Text]) -> Bool {
  @has_all(lane) and has_working_order(@stack(lane))
}

// The names are the lane's, in an order that meets every need. If the lane's does, it's that one.
pub spec fn Library.is_working_order(self, names: [Text], lane: [Text]) -> Bool {
  names.size == lane.size
    and (every name in names { lane.has(name) })
    and (every name in lane { names.has(name) })
    and @runs(names)
    and if @runs(lane) { names == lane }
}

type Unloadable { reason: Text }

// A list that can't be loaded doesn't stop the others, and no part of it is used.
pub fn load(folder: Path) -> Library {
  var known = PathTable.new(), layers = List<Frozen<Layer>>(), problems = Map<Text, Text>()
  var fingerprints = Map<Text, Fingerprint>()
  for name in list_names(folder) {
    fingerprints[name] = :unreadable
    loaded = {
      contents = read_list(folder, name)
      fingerprints[name] = fingerprint(contents)
      text = contents.utf8() else fail Unloadable { reason: "it isn't saved as UTF-8" }
      file_list.parse(name, text, edit known)
    } catch e {
      problems[printf.replace_control_chars(name)] = match e {
        Unloadable(problem) => problem.reason
        file_list.BadLine(line) => "line {line.number}: {line.problem.message}"
        io.Error(problem) => problem.unquoted()
      }

      continue
    }

    layers.push(Frozen.of(loaded))
  }

  known.sort()
  Library(known, layers, problems, fingerprints)
}

// This layer's list has other contents than were loaded, or it has gone or appeared.
pub data Changed { name: Text }

pub fn Changed.message(self) -> Text { "the list of {@name} has changed, so press l to load it" }

// The folder has been looked at again, and this layer's list is just as it was when it was loaded.
pub spec fn Library.has_confirmed(self, name: Text) -> Bool {
  match @fingerprints.get(name) {
    some(:hash(loaded)) => any read_list(_, reread) returned contents {
      reread == name and sha256.sha256(contents) == loaded
    }
    some(:unreadable) => read_list(name: name) failed _
    none => any list_names(_) returned listed { not listed.has(name) }
  }
}

// Reads the lists of these layers again, and fails if one isn't as it was loaded.
pub fn Library.check_unchanged(self, folder: Path, names: [Text]) {
  claim if succeeds {
    every name in names { @has_confirmed(name) }
  }

  listed = list_names(folder)
  distinct = Set.of(names).keys()
  for at, name in distinct {
    invariant every done in distinct[..at] { @has_confirmed(done) }

    is_same = match @fingerprints.get(name) {
      some(loaded) => listed.has(name) and still_has(folder, name, loaded)
      none => not listed.has(name)
    }

    if not is_same { fail Changed { name } }
  }
}

// If a list that was read can't be read now, the disk's error is passed on, since it may or may not
// have changed.
fn still_has(folder: Path, name: Str, loaded: Fingerprint) -> Bool {
  contents = read_list(folder, name) catch e {
    return match e {
      io.Error(problem) if loaded is :hash(_) and problem.reason is not :missing => fail problem
      else => loaded is :unreadable
    }
  }

  fingerprint(contents) == loaded
}

// Returns the names of the layers that have a list in the folder.
fn list_names(folder: Path) -> List<Text> {
  visible = io.list_names(folder).filter(file_name => not file_name.starts_with("."))
  visible.filter_map(file_name => Text(try file_name.strip_suffix(list_suffix)))
}

fn read_list(folder: Path, name: Str) -> List<u8> {
  if characters.has_control(name) {
    fail Unloadable { reason: "its name has a control character" }
  }

  // Reading a named pipe could wait for ever.
  file: Path = "{folder}/{name}{list_suffix}"
  if io.stat(file) is some(stat) and stat.kind is not :file {
    fail Unloadable { reason: "it isn't a file" }
  }

  io.read(file)
}
