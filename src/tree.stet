// Chooses the rows of a lane's combined folder tree. What each path holds is only worked out for
// the rows that are on the screen. The walks here use no recursion, since a list sets their depth.
import ./layer { Layer }
import ./paths { PathId, PathTable, root }
import ./stack

pub table Filter | title: Str        | next: Filter {
  everything     | "all"             | :contested
  contested      | "contested"       | :desktop
  desktop        | "what agents get" | :everything
}

// `opened` has the folders that the technician has opened or closed by hand.
pub data Options {
  filter: Filter = :everything,
  query: Text = "",
  opened: Map<PathId, Bool> = Map(),
}

pub type Fold = leaf | open | closed

pub data Row { id: PathId, depth: Size, fold: Fold }

// A folder starts open if it leads to a match for the query. With no query, it does if it leads to
// a contested file, unless a layer deletes it, since that contests everything in it.
pub fn rows(known: PathTable, layers: [Frozen<Layer>], options: Options) -> List<Row> {
  contested = contested_paths(known, layers)
  matches = matching_paths(known, layers, options.query)
  leads = folders_above(known, matches)

  var found = List<Row>()
  var pending = known.nodes[root].children.reversed().map(id => (id, 0, options.query.is_empty()))
  while pending.pop() is some((id, depth, is_in_match)) {
    is_matched = is_in_match or matches.has(id)
    if not (is_matched or leads.has(id)) or not layers.any(source => source.has(id)) { continue }

    var is_folder = layers.any(source => source.has_folder(id))
    match options.filter {
      :everything => {}
      :contested => if not contested.has(id) { continue }
      :desktop => {
        outcome = stack.outcome(layers, known.place(id))
        if outcome is some(:hidden) { continue }
        is_folder = outcome is some(:folder)
      }
    }

    fold: Fold = if not is_folder {
      :leaf
    } else if options.opened.get(id) is some(is_open) {
      if is_open { :open } else { :closed }
    } else if options.query.is_empty() {
      if contested.has(id) and not layers.any(source => source.hides_contents(id)) {
        :open
      } else {
        :closed
      }
    } else {
      if leads.has(id) { :open } else { :closed }
    }

    found.push(Row { id, depth, fold })
    if fold is :open {
      for _, child in reverse known.nodes[id].children {
        pending.push((child, depth + 1, is_matched))
      }
    }
  }

  found
}

// Returns the paths whose outcome depends on the order, and the folders above them. It only enters
// a folder in which at least two layers could have a say.
fn contested_paths(known: PathTable, layers: [Frozen<Layer>]) -> Set<PathId> {
  var contested = Set<PathId>()
  var pending: List<(PathId, List<Size>)> = [(root, List.filled_by(layers.size, at => at))]
  while pending.pop() is some((folder, involved)) {
    var place = paths.Place {
      id: folder,
      folders: if folder == root { [] } else { known.place(folder).folders + [folder] },
    }

    hiding = involved.filter(at => place.folders.any(id => layers[at].hides_contents(id)))
    for child in known.nodes[folder].children {
      rivals = involved.filter(at => hiding.has(at) or layers[at].marks.has(child))
      if rivals.size < 2 { continue }

      place.id = child
      effects = rivals.filter_map(at => layers[at].effect(place))
      if effects.any(effect => effect != effects[0]) { contested.add(child) }
      if not known.nodes[child].children.is_empty() { pending.push((child, rivals)) }
    }
  }

  contested.union(folders_above(known, contested))
}

// A query such as `system32\msvc` matches a name that contains its last part, in folders whose
// names contain the earlier parts.
fn matching_paths(known: PathTable, layers: [Frozen<Layer>], query: Str) -> Set<PathId> {
  var matches = Set<PathId>()
  parts = (paths.split(query) else return matches).map(name => paths.fold_case(name))
  for id in root + 1..known.nodes.size {
    if ends_with_parts(known, id, parts) and layers.any(source => source.has(id)) {
      matches.add(id)
    }
  }

  matches
}

fn ends_with_parts(known: PathTable, id: PathId, parts: [Text]) -> Bool {
  var step = id
  for _, wanted in reverse parts {
    if not paths.fold_case(known.nodes[step].name).contains(wanted) { return false }
    step = known.nodes[step].parent
  }

  true
}

fn folders_above(known: PathTable, ids: Set<PathId>) -> Set<PathId> {
  var folders = Set<PathId>()
  for id in ids {
    var folder = known.nodes[id].parent
    while folder != root and folders.add(folder) { folder = known.nodes[folder].parent }
  }

  folders
}
