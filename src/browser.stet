// The technician's view of one lane's tree: its rows, and the one that's selected.
import ./paths { PathId, PathTable }
import ./survey { Survey }
import ./tree { Row }

pub data Browser {
  options: tree.Options = tree.Options {},
  rows: Frozen<List<Row>> = Frozen.of([]),
  selected: Size = 0,
  // The positions of the layers that have a broken need at or below each path.
  broken_below: Frozen<Map<PathId, List<Size>>> = Frozen.of(Map()),
}

pub fn Browser.row(self) -> Row? { @rows.value.get(@selected) }

// Call this after a change to the lane or the options. The selection stays on its path, or else
// goes to the nearest folder above it that's still shown.
pub fn Browser.refresh(edit self, known: PathTable, shown: Survey) {
  var id = @row()?.id else paths.root
  @rows = Frozen.of(tree.rows(known, shown.stack, @options))
  @broken_below = Frozen.of(broken_below(shown))
  @selected = 0
  while id != paths.root and not @select(id) { id = known.nodes[id].parent }
}

// Returns false if no row has that path.
fn Browser.select(edit self, id: PathId) -> Bool {
  @selected = @rows.value.find_where(row => row.id == id) else return false
  true
}

fn broken_below(shown: Survey) -> Map<PathId, List<Size>> {
  var owners = Map<PathId, List<Size>>()
  if shown.verdict is :unknown(_) { return owners }

  for owner, needs in shown.broken {
    for need in needs {
      for id in need.place.folders + [need.place.id] {
        owners.get_or_insert(id, []).push_unique(owner)
      }
    }
  }

  owners
}

pub fn Browser.open(edit self, known: PathTable, shown: Survey) {
  row = @row() else return
  if row.fold is not :closed { return }

  @options.opened[row.id] = true
  @refresh(known, shown)
}

// Closes an open folder. From any other row, it goes up to the folder that holds it.
pub fn Browser.close(edit self, known: PathTable, shown: Survey) {
  row = @row() else return
  if row.fold is :open {
    @options.opened[row.id] = false
    @refresh(known, shown)
  } else {
    _ = @select(known.nodes[row.id].parent)
  }
}
