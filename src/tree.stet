// Chooses the rows of a lane's combined folder tree. What each path holds is only worked out for
// the rows that are on the screen. The walks here use no recursion, since a list sets their depth.
import ./layer { Layer }
import ./paths { PathId, PathTable, Place, root }
import ./stack { Stack }

pub table Filter | title: Str        | next: Filter {
  everything     | "all"             | :contested
  contested      | "contested"       | :desktop
  desktop        | "what agents get" | :everything
}

// `opened` has the folders that the technician has opened or closed by hand.
pub data Options {
  filter: Filter = :everything,
  query: Text = "",
  opened: Map<PathId, Bool> = Map(),
}

pub type Fold = leaf | open | closed

pub data Row { id: PathId, depth: Size, fold: Fold }

// A path that a walk has reached. Most folders belong to one or two layers, so it keeps those that
// could have a say on the path or on what's in it, which saves asking all the rest about each file.
data Visit { place: Place, layers: Stack }

fn Visit.of_root(layers: [Frozen<Layer>]) -> Visit {
  Visit { place: Place { id: root, folders: [] }, layers }
}

fn Visit.children(self, known: PathTable) -> List<Visit> {
  folders: List<PathId> = if @place.id == root { [] } else { @place.folders + [@place.id] }
  is_hiding = @layers.map(source => folders.any(id => source.hides_contents(id)))
  known.nodes[@place.id].children.map(id => {
    var layers: Stack = []
    for at, source in @layers {
      if is_hiding[at] or source.marks.has(id) { layers.push(source) }
    }

    Visit { place: Place { id, folders }, layers }
  })
}

fn Visit.is_supplied(self) -> Bool { @layers.any(source => source.has(@place.id)) }

fn Visit.has_same_layers(self, other: Visit) -> Bool {
  @layers.map(source => source.name[..]) == other.layers.map(source => source.name[..])
}

// A folder starts open if it leads to a match for the query. With no query, it does if it leads to
// a contested file, unless a layer deletes it, since that contests everything in it.
pub fn rows(known: PathTable, layers: [Frozen<Layer>], options: Options) -> List<Row> {
  contested = contested_paths(known, layers)
  matches = matching_paths(known, layers, options.query)
  leads = folders_above(known, matches)

  var found = List<Row>()
  var pending =
    Visit.of_root(layers).children(known).reversed().map(visit => (visit, options.query.is_empty()))
  while pending.pop() is some((visit, is_in_match)) {
    id = visit.place.id
    is_matched = is_in_match or matches.has(id)
    if not (is_matched or leads.has(id)) or not visit.is_supplied() { continue }

    var is_folder = visit.layers.any(source => source.has_folder(id))
    match options.filter {
      :everything => {}
      :contested => if not contested.has(id) { continue }
      :desktop => {
        outcome = stack.outcome(visit.layers, visit.place)
        if outcome is some(:hidden) { continue }
        is_folder = outcome is some(:folder)
      }
    }

    starts_open = if options.query.is_empty() {
      contested.has(id) and not visit.layers.any(source => source.hides_contents(id))
    } else {
      leads.has(id)
    }

    is_open = is_folder and (options.opened.get(id) else starts_open)
    fold: Fold = if is_open { :open } else if is_folder { :closed } else { :leaf }
    found.push(Row { id, depth: visit.place.folders.size, fold })
    if is_open {
      var children = visit.children(known)
      while children.pop() is some(child) { pending.push((child, is_matched)) }
    }
  }

  found
}

// Returns the paths whose outcome depends on the order, and the folders above them.
fn contested_paths(known: PathTable, layers: [Frozen<Layer>]) -> Set<PathId> {
  var contested = Set<PathId>(), pending: List<Visit> = [Visit.of_root(layers)]
  while pending.pop() is some(folder) {
    for visit in take folder.children(known) {
      if visit.layers.size < 2 { continue }

      effects = visit.layers.filter_map(source => source.effect(visit.place))
      if effects.any(effect => effect != effects[0]) { contested.add(visit.place.id) }
      if not known.nodes[visit.place.id].children.is_empty() { pending.push(visit) }
    }
  }

  contested.union(folders_above(known, contested))
}

// Returns the paths that either stack supplies, and of which the two would say different things.
pub fn changed_paths(
  known: PathTable,
  before: [Frozen<Layer>],
  after: [Frozen<Layer>],
) -> List<PathId> {
  var changed = List<PathId>()
  var pending: List<(Visit, Visit)> = [(Visit.of_root(before), Visit.of_root(after))]
  while pending.pop() is some((old_folder, new_folder)) {
    old_visits = old_folder.children(known)
    for at, now in new_folder.children(known) {
      was = old_visits[at]
      id = now.place.id
      if now.has_same_layers(was) or not (was.is_supplied() or now.is_supplied()) { continue }

      if summary(was.layers, was.place) != summary(now.layers, now.place) { changed.push(id) }
      if not known.nodes[id].children.is_empty() { pending.push((was, now)) }
    }
  }

  changed
}

// What a row says of a path, which for a folder doesn't include who supplies it.
fn summary(layers: [Frozen<Layer>], place: Place) -> (Str, layer.Effect)? {
  winner = try stack.decider(layers, place)
  outcome = try layers[winner].effect(place)
  (if outcome is :folder { "" } else { layers[winner].name[..] }, outcome)
}

// A query such as `system32\msvc` matches a name that contains its last part, in folders whose
// names contain the earlier parts.
fn matching_paths(known: PathTable, layers: [Frozen<Layer>], query: Str) -> Set<PathId> {
  var matches = Set<PathId>()
  if query.has('"') { return matches }  // No name has one, so there's no need to look.

  parts = (paths.split(query) else return matches).map(name => paths.fold_case(name))
  for source in layers {
    for id, mark in source.marks {
      if mark.supply is not none and ends_with_parts(known, id, parts) { matches.add(id) }
    }
  }

  matches
}

fn ends_with_parts(known: PathTable, id: PathId, parts: [Text]) -> Bool {
  var step = id
  for _, wanted in reverse parts {
    if not paths.fold_case(known.nodes[step].name).contains(wanted) { return false }
    step = known.nodes[step].parent
  }

  true
}

fn folders_above(known: PathTable, ids: Set<PathId>) -> Set<PathId> {
  var folders = Set<PathId>()
  for id in ids {
    var folder = known.nodes[id].parent
    while folder != root and folders.add(folder) { folder = known.nodes[folder].parent }
  }

  folders
}
