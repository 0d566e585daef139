// Builds stacks for tests, and has a slow model of a desktop that uses none of the program's code.
import ./file_list
import ./library { Library }
import ./paths { PathTable, Place }
import ./stack { Stack }

pub data Sample { known: PathTable, stack: Stack }

// The layers are named a, b, c and so on, from the top. In a list, `;` separates lines.
pub fn Sample.new(lists: [Text]) -> Sample {
  var known = PathTable.new(), stack: Stack = []
  for at, list in lists {
    parsed = file_list.parse("{Char(u8(97 + at))}", list.replace(";", "\n"), edit known) catch e {
      panic("line {e.number}: {e.problem.message}")
    }

    stack.push(Frozen.of(parsed))
  }

  known.sort()
  Sample { known, stack }
}

pub fn Sample.library(self) -> Library {
  Library { known: @known, layers: Map.of(@stack, each_layer => (each_layer.name, each_layer)) }
}

pub fn Sample.place(edit self, path: Str) -> Place {
  @known.add(paths.split(path) else panic("bad path"))
}

// There are few paths and copies, so that generated layers often clash.
pub table Spot | path: Str {
  a            | "a"
  ab           | "a/b"
  abc          | "a/b/c"
  ad           | "a/d"
  e            | "e"
}

pub type Version = v1 | v2

pub data Plan { files: List<(Spot, Version)>, deletes: List<Spot>, needs: List<(Spot, Version)> }

fn is_within(inner: Str, outer: Str) -> Bool { inner == outer or inner.starts_with("{outer}/") }

// Cuts generated layers down to a few short lists, each of which is consistent in itself.
pub fn tidy(plans: [Plan]) -> List<Plan> {
  plans.first_items(5).map(plan => {
    var files = List<(Spot, Version)>()
    for (spot, version) in plan.files.first_items(3) {
      if not files.any(
        ((had, _)) => is_within(had.path, spot.path) or is_within(spot.path, had.path)
      ) {
        files.push((spot, version))
      }
    }

    // Needs that are drawn at random mostly miss, so half of the layers need their own first file.
    needs = if plan.needs.size % 2 == 0 { files.first_items(1) } else { plan.needs.first_items(1) }
    Plan { files, deletes: plan.deletes.first_items(plan.deletes.size % 3), needs }
  })
}

pub fn Plan.list(self) -> Text {
  files = @files.map(((spot, version)) => "file {version.name} {spot.path}")
  needs = @needs.map(((spot, version)) => "need {version.name} {spot.path}")
  (files + @deletes.map(spot => "delete {spot.path}") + needs).join(";")
}

// Installs the layers on an empty disk, from the bottom up. Returns each path's copy, or "folder".
pub fn install(plans: [Plan]) -> Map<Text, Text> {
  var disk = Map<Text, Text>()
  for plan in plans.reversed() {
    for spot in plan.deletes { disk.retain((path, _) => not is_within(path, spot.path)) }
    for (spot, version) in plan.files {
      disk.retain((path, _) => not is_within(path, spot.path))
      for outer in Spot.all {
        if is_within(spot.path, outer.path) { disk[outer.path] = "folder" }
      }

      disk[spot.path] = version.name
    }
  }

  disk
}

// Whether every application finds its copies once the layers are installed.
pub fn all_run(plans: [Plan]) -> Bool {
  disk = install(plans)
  plans.all(plan => plan.needs.all(((spot, version)) => disk.get(spot.path) == version.name))
}

// Tries every order of `left` below `placed`.
pub fn any_order_runs(left: [Plan], placed: [Plan] = []) -> Bool {
  if left.is_empty() { return all_run(placed) }
  for at, plan in left {
    if any_order_runs(left[..at] + left[at + 1..], placed + [plan]) { return true }
  }

  false
}
