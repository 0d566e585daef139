// The folder that the technician works in. A change to the lanes only takes effect once it's saved,
// so the screen never shows work that could be lost.
import ./lanes { Lane }
import ./library { Library }
import ./survey { Survey }

pub type Workspace {
  pub readonly folder: Path,
  pub readonly library: Frozen<Library>,
  pub readonly lanes: List<Lane> = [],
  pub readonly surveys: List<Frozen<Survey>> = [],
  // The lanes before each change, the oldest first.
  history: List<Frozen<List<Lane>>> = [],
}
  // **Each lane's survey is of that lane as it is now, with the lists as they were last loaded.**
  claim @surveys.size == @lanes.size
    and every team in 0..@lanes.size { @surveys[team].is_of(@library.value, @lanes[team].layers) }

spec fn Workspace.past(self) -> [List<Lane>] { @history.map(step => step.value) }

pub fn Workspace.load(folder: Path) -> Workspace {
  // A lane keeps all of its layers, whether or not their lists load.
  claim if succeeds { last lanes.load returned saved and result.lanes == saved }

  var workspace = Workspace { folder, library: Frozen.of(library.load(folder)) }
  workspace.adopt(lanes.load(folder))
  workspace
}

// Reads the folder again. If someone else has changed the lanes, undoing would overwrite their
// work, so the history is dropped.
pub fn Workspace.reload(edit self) {
  claim if succeeds {
    last lanes.load returned saved and @lanes == saved
  } else {
    @lanes == old @lanes
  }

  claim @lanes == old @lanes or @history.size == 0
  claim if @lanes == old @lanes { identical(@history, old @history) }

  // The lists really are read again.
  claim if succeeds {
    last library.load returned loaded and identical(@library.value, loaded)
  }

  var fresh = Workspace.load(@folder)
  if fresh.lanes == @lanes { fresh.history = @history }
  self = fresh
}

// Fails unless the folder still has this run's lanes, and these layers' lists as they were loaded.
pub fn Workspace.check_up_to_date(self, layers: [Text]) {
  if lanes.load(@folder) != @lanes { fail lanes.Refusal.changed_on_disk }
  @library.check_unchanged(@folder, layers)
}

pub fn Workspace.change(edit self, take changed: List<Lane>) {
  claim before lanes.save(_, expected, _) { expected == old @lanes }
  claim before Workspace.adopt(_, adopted) { lanes.save(_, _, adopted) returned _ }
  claim @lanes == old @lanes or lanes.save(_, _, @lanes) returned _
  claim @lanes == if fails { old @lanes } else { old changed }
  claim identical(@library, old @library)

  // Each change adds one step to undo, which leads back to the lanes before it.
  claim @past()
    == if @lanes == old @lanes { (old self).past() } else { (old self).past() + [old @lanes] }

  if changed == @lanes { return }
  lanes.save(@folder, @lanes, changed)
  @history.push(Frozen.of(@lanes))
  @adopt(changed)
}

// Returns false if there's nothing to undo.
pub fn Workspace.undo(edit self) -> Bool {
  claim before lanes.save(_, expected, _) { expected == old @lanes }
  claim before Workspace.adopt(_, adopted) { lanes.save(_, _, adopted) returned _ }
  claim @lanes == old @lanes or lanes.save(_, _, @lanes) returned _
  claim if fails { @lanes == old @lanes }

  // **Undo brings back the lanes from before the last change,** if there's been one.
  claim if succeeds { result == ((old @history).size > 0) }
  claim if succeeds and result {
    @past() + [@lanes] == (old self).past()
  } else {
    @past() == (old self).past()
  }

  earlier = copy (@history.last() else return false).value
  lanes.save(@folder, @lanes, earlier)
  _ = @history.pop()
  @adopt(earlier)
  true
}

// Only the lanes whose layers have changed are surveyed again.
fn Workspace.adopt(edit self, take changed: List<Lane>) {
  @surveys = changed.map(lane => {
    same = @lanes.find_where(earlier => earlier.layers == lane.layers)
    if same is some(at) { @surveys[at] } else { Frozen.of(Survey(@library.value, lane.layers)) }
  })

  @lanes = changed
}
