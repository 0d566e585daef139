// All the layers that lanes can be built from, as read from the file lists in a folder.
import io
import printf
import ./file_list
import ./layer { Layer }
import ./paths { PathTable }

const list_suffix = ".layer"

// `problems` says, for each layer whose list couldn't be loaded, why not.
pub data Library {
  known: PathTable,
  layers: Map<Text, Frozen<Layer>> = Map(),
  problems: Map<Text, Text> = Map(),
}

type Unloadable { reason: Text }

// A list that can't be loaded doesn't stop the others, and no part of it is used.
pub fn load(folder: Path) -> Library {
  var library = Library { known: PathTable.new() }
  for file_name in io.list_names(folder) {
    name = file_name.strip_suffix(list_suffix) else continue
    if file_name.starts_with(".") { continue }

    loaded = read_layer(name, "{folder}/{file_name}", edit library.known) catch e {
      library.problems[printf.replace_control_chars(name)] = match e {
        Unloadable(problem) => problem.reason
        file_list.BadLine(line) => "line {line.number}: {line.problem.message}"
        io.Error(problem) => if problem.reason is :not_utf8 {
          "it isn't saved as UTF-8"
        } else {
          problem.unquoted()
        }
      }

      continue
    }

    library.layers[name] = Frozen.of(loaded)
  }

  library.known.sort()
  library
}

fn read_layer(name: Str, file: Path, edit known: PathTable) -> Layer {
  if name.chars.any(char => char.is_unsafe_to_print()) {
    fail Unloadable { reason: "its name has a control character" }
  }

  // Reading a named pipe could wait for ever.
  if io.stat(file) is some(stat) and stat.kind is not :file {
    fail Unloadable { reason: "it isn't a file" }
  }

  file_list.parse(name, io.read_text(file), edit known)
}
