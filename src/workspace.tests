import io
import system { FakeDisk }

fn site() -> FakeDisk {
  var disk = FakeDisk.new()
  disk.files["site/new.layer"] = copy "file 2 x\nneed 2 x".bytes
  disk.files["site/old.layer"] = copy "file 1 x".bytes
  disk
}

with Fs, Disk, FileInfo, FileControl = site()

const working: List<Lane> = [Lane { team: "Sales", layers: ["new", "old"] }]
const broken: List<Lane> = [Lane { team: "Sales", layers: ["old", "new"] }]

fn workspace_with(lanes: [Lane]) -> Workspace {
  var workspace = Workspace.load("site")
  workspace.change(lanes)
  workspace
}

test "a change is saved and surveyed, and so is undoing it" {
  var workspace = workspace_with(working)
  workspace.change(broken)
  workspace.change(broken)
  expect lanes.load("site") == broken and workspace.surveys[0].broken_apps() == ["new"]
  expect workspace.undo()
  expect lanes.load("site") == working and workspace.surveys[0].verdict is :works
  expect workspace.undo() and workspace.lanes.is_empty() and not workspace.undo()
}

test "a change that can't be saved doesn't happen" {
  var workspace = workspace_with(working)
  Fs.free_bytes = 0
  expect workspace.change(broken) fails io.Error { reason: :full, .. }
  expect workspace.undo() fails io.Error { reason: :full, .. }
  expect workspace.lanes == working and lanes.load("site") == working
}

test "a changed list counts after a reload, and a lost one stays in its lane" {
  var workspace = workspace_with(broken)
  io.save("site/old.layer", "file 2 x")
  workspace.reload()
  expect workspace.surveys[0].verdict is :works

  io.remove("site/old.layer")
  workspace.reload()
  expect workspace.lanes == broken and workspace.surveys[0].verdict == :unknown(["old"])
  expect workspace.undo()
}

test "someone else's change can't be overwritten or undone" {
  var mine = workspace_with(working)
  _ = workspace_with(broken)
  expect mine.change([]) fails lanes.Refusal.changed_on_disk
  expect mine.undo() fails lanes.Refusal.changed_on_disk
  mine.reload()
  expect mine.lanes == broken and not mine.undo()
}
