import io
import sim
import system { FakeDisk }
import tasks

fn site() -> FakeDisk {
  var disk = FakeDisk.new()
  disk.files["site/new.layer"] = copy "file 2 x\nneed 2 x".bytes
  disk.files["site/old.layer"] = copy "file 1 x".bytes
  disk
}

with Fs, Disk, FileInfo, FileControl = site()

const working: List<Lane> = [Lane { team: "Sales", layers: ["new", "old"] }]
const broken: List<Lane> = [Lane { team: "Sales", layers: ["old", "new"] }]

fn workspace_with(lanes: [Lane]) -> Workspace {
  var workspace = Workspace.load("site")
  workspace.change(lanes)
  workspace
}

test "a change is saved and surveyed, and so is undoing it" {
  var workspace = workspace_with(working)
  workspace.change(broken)
  workspace.change(broken)
  expect lanes.load("site") == broken and workspace.surveys[0].broken_apps() == ["new"]
  expect workspace.undo()
  expect lanes.load("site") == working and workspace.surveys[0].verdict is :works
  expect workspace.undo() and workspace.lanes.is_empty() and not workspace.undo()
}

test "a change that can't be saved doesn't happen" {
  var workspace = workspace_with(working)
  Fs.free_bytes = 0
  expect workspace.change(broken) fails io.Error { reason: :full, .. }
  expect workspace.undo() fails io.Error { reason: :full, .. }
  expect workspace.lanes == working and lanes.load("site") == working
}

test "a changed list counts after a reload, and a lost one stays in its lane" {
  var workspace = workspace_with(broken)
  io.save("site/old.layer", "file 2 x")
  workspace.reload()
  expect workspace.surveys[0].verdict is :works

  io.remove("site/old.layer")
  workspace.reload()
  expect workspace.lanes == broken and workspace.surveys[0].verdict == :unknown(["old"])
  expect workspace.undo()
}

test "someone else's change can't be overwritten or undone" {
  var mine = workspace_with(working)
  _ = workspace_with(broken)
  expect mine.change([]) fails lanes.Refusal.changed_on_disk
  expect mine.undo() fails lanes.Refusal.changed_on_disk
  mine.reload()
  expect mine.lanes == broken and not mine.undo()
}

type Run = first | second
type Order = empty | new_on_top | old_on_top
type OldList = as_it_was | fixed | damaged | gone
type Step = change(Run, Order) | undo(Run) | reload(Run) | edit_list(OldList) | fill_disk(Bool)

table lanes_for(order: Order) -> List<Lane> {
  :empty      => []
  :new_on_top => working
  :old_on_top => broken
}

// What one run should have on its screen, and what it can undo to.
data Seen { order: Order = :empty, past: List<Order> = [], list: OldList = :as_it_was }

fn write_list(list: OldList) {
  match list {
    :as_it_was => Fs.files["site/old.layer"] = copy "file 1 x".bytes
    :fixed => Fs.files["site/old.layer"] = copy "file 2 x".bytes
    :damaged => Fs.files["site/old.layer"] = copy "fiel 1 x".bytes
    :gone => _ = Fs.files.swap_remove("site/old.layer")
  }
}

fn expected_verdicts(seen: Seen) -> List<survey.Verdict> {
  match (seen.order, seen.list) {
    (:empty, _) => []
    (_, :damaged | :gone) => [:unknown(["old"])]
    (:old_on_top, :as_it_was) => [:repairable(["new", "old"])]
    else => [:works]
  }
}

test "two runs agree with a model, whatever becomes of the lists and the disk" (steps: List<Step>) {
  run_as_written()
  set_time_limit(120s)
  var runs = [Workspace.load("site"), Workspace.load("site")], seen = [Seen {}, Seen {}]
  var saved = Order.empty, list = OldList.as_it_was, is_full = false
  for step in steps.first_items(30) {
    match step {
      :change(run, order) => {
        runs[Int(run)].change(lanes_for(order)) catch _ {}
        edit mine = seen[Int(run)]
        if order != mine.order and mine.order == saved and not is_full {
          mine.past.push(mine.order)
          (mine.order, saved) = (order, order)
        }
      }
      :undo(run) => {
        _ = runs[Int(run)].undo() catch _ { false }
        edit mine = seen[Int(run)]
        if mine.order == saved and not is_full and mine.past.pop() is some(order) {
          (mine.order, saved) = (order, order)
        }
      }
      :reload(run) => {
        runs[Int(run)].reload()
        past = if seen[Int(run)].order == saved { seen[Int(run)].past } else { [] }
        seen[Int(run)] = Seen { order: saved, past, list }
      }
      :edit_list(edited) => {
        write_list(edited)
        list = edited
      }
      :fill_disk(fills) => {
        Fs.free_bytes = if fills { 0 } else { 1 << 30 }
        is_full = fills
      }
    }

    expect lanes.load("site") == lanes_for(saved)
    for at, run in runs {
      expect run.lanes == lanes_for(seen[at].order)
      expect run.surveys.map(shown => shown.verdict) == expected_verdicts(seen[at])
    }
  }
}

// Adds a team in a run of its own, and returns whether the technician is shown that it's there.
fn add_team(team: Str) -> Bool {
  var workspace = Workspace.load("site") catch _ { return false }
  workspace.change(workspace.lanes + [Lane { team }]) catch _ { return false }
  true
}

test "of several runs at once on a failing disk, none loses a lane that another was shown" {
  _ = workspace_with(working)
  teams: List<Text> = ["a", "b", "c"]
  were_added = simulate(() => tasks.map(teams, team => add_team(team) or add_team(team)))
  Disk.restart(Sim.below(9))
  saved = lanes.load("site")
  expect saved[..1] == working
  for at, team in teams {
    if were_added[at] { expect saved.has(Lane { team }) }
  }
}
