// The technician's view of one lane's tree: its rows, and the one that's selected.
import ./paths { PathId, PathTable }
import ./survey { Survey }
import ./tree { Row }

pub data Browser {
  options: tree.Options = tree.Options {},
  rows: Frozen<List<Row>> = Frozen.of([]),
  selected: Size = 0,
  // For each row, the positions of the layers that have a broken need there.
  breaks: Frozen<Map<PathId, List<Size>>> = Frozen.of(Map()),
  // The paths that the lane's last change affected, and the rows that are marked for them.
  changed: Frozen<List<PathId>> = Frozen.of([]),
  marked: Frozen<Set<PathId>> = Frozen.of(Set()),
}

pub fn Browser.row(self) -> Row? { @rows.value.get(@selected) }

// Call this after a change to the lane or the options. The selection stays on its path, or else
// goes to the nearest folder above it that's still shown.
pub fn Browser.refresh(edit self, known: PathTable, shown: Survey) {
  was_selected = @row()?.id else paths.root
  @rows = Frozen.of(tree.rows(known, shown.stack, @options))
  listed = Set.of(@rows.value.map(row => row.id))
  @breaks = Frozen.of(breaks_by_row(known, listed, shown))
  @marked = Frozen.of(Set.of(@changed.value.map(id => nearest_row(known, listed, id))))
  @selected = 0
  @select(nearest_row(known, listed, was_selected))
}

// A path that has no row is spoken for by the innermost folder that has one, or else by the root.
fn nearest_row(known: PathTable, listed: Set<PathId>, path: PathId) -> PathId {
  var id = path
  while id != paths.root and not listed.has(id) { id = known.nodes[id].parent }
  id
}

// Does nothing if no row has that path.
fn Browser.select(edit self, id: PathId) {
  @selected = @rows.value.find_where(row => row.id == id) else return
}

fn breaks_by_row(known: PathTable, listed: Set<PathId>, shown: Survey) -> Map<PathId, List<Size>> {
  var owners = Map<PathId, List<Size>>()
  if shown.verdict is :unknown(_) { return owners }

  for owner, needs in shown.broken {
    for need in needs {
      :path(asked) = need else continue
      owners.get_or_insert(nearest_row(known, listed, asked.place.id), []).push_unique(owner)
    }
  }

  owners
}

pub fn Browser.open(edit self, known: PathTable, shown: Survey) {
  row = @row() else return
  if row.fold is not :closed { return }

  @options.opened[row.id] = true
  @refresh(known, shown)
}

// Closes an open folder. From any other row, it goes up to the folder that holds it.
pub fn Browser.close(edit self, known: PathTable, shown: Survey) {
  row = @row() else return
  if row.fold is :open {
    @options.opened[row.id] = false
    @refresh(known, shown)
  } else {
    @select(known.nodes[row.id].parent)
  }
}
