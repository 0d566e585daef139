// All the layers that lanes can be built from, as read from the file lists in a folder.
import io
import printf
import ./file_list
import ./layer { Layer }
import ./paths { PathTable }
import ./repair { has_working_order }
import ./stack { works }

const list_suffix = ".layer"

// `problems` says, for each layer whose list couldn't be loaded, why not.
pub type Library {
  pub readonly known: PathTable,
  pub readonly layers: Map<Text, Frozen<Layer>>,
  pub readonly problems: Map<Text, Text>,
}
  // A name that's saved or exported leads back to the layer that it was taken from.
  claim every name, loaded in @layers { loaded.name == name }

pub fn Library.new(
  take known: PathTable,
  layers: [Frozen<Layer>],
  take problems: Map<Text, Text> = Map(),
) -> Library {
  Library { known, layers: Map.of(layers, loaded => (loaded.name, loaded)), problems }
}

pub spec fn Library.has_all(self, names: [Text]) -> Bool {
  every name in names { @layers.has(name) }
}

pub spec fn Library.stack(self, names: [Text]) -> [Frozen<Layer>] {
  require @has_all(names)

  claim result.size == names.size
  claim every at in 0..names.size { identical(result[at], @layers[names[at]]) }

  names.map(name => @layers[name])
}

// A desktop that's built from the layers with these names meets every need.
pub spec fn Library.runs(self, names: [Text]) -> Bool { @has_all(names) and works(@stack(names)) }

pub spec fn Library.can_run(self, lane: [Text]) -> Bool {
  @has_all(lane) and has_working_order(@stack(lane))
}

// The names are the lane's, in an order that meets every need. If the lane's does, it's that one.
pub spec fn Library.is_working_order(self, names: [Text], lane: [Text]) -> Bool {
  names.size == lane.size
    and (every name in names { lane.has(name) })
    and (every name in lane { names.has(name) })
    and @runs(names)
    and if @runs(lane) { names == lane }
}

type Unloadable { reason: Text }

// A list that can't be loaded doesn't stop the others, and no part of it is used.
pub fn load(folder: Path) -> Library {
  var known = PathTable.new(), layers = List<Frozen<Layer>>(), problems = Map<Text, Text>()
  for file_name in io.list_names(folder) {
    name = file_name.strip_suffix(list_suffix) else continue
    if file_name.starts_with(".") { continue }

    loaded = read_layer(name, "{folder}/{file_name}", edit known) catch e {
      problems[printf.replace_control_chars(name)] = match e {
        Unloadable(problem) => problem.reason
        file_list.BadLine(line) => "line {line.number}: {line.problem.message}"
        io.Error(problem) => if problem.reason is :not_utf8 {
          "it isn't saved as UTF-8"
        } else {
          problem.unquoted()
        }
      }

      continue
    }

    layers.push(Frozen.of(loaded))
  }

  known.sort()
  Library(known, layers, problems)
}

fn read_layer(name: Str, file: Path, edit known: PathTable) -> Layer {
  if name.chars.any(char => char.is_unsafe_to_print()) {
    fail Unloadable { reason: "its name has a control character" }
  }

  // Reading a named pipe could wait for ever.
  if io.stat(file) is some(stat) and stat.kind is not :file {
    fail Unloadable { reason: "it isn't a file" }
  }

  file_list.parse(name, io.read_text(file), edit known)
}
