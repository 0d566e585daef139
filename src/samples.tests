// Builds stacks for tests, and has a slow model of a desktop that uses none of the program's code.
import unicode
import ./file_list
import ./layer { Need }
import ./library { Library, ListState }
import ./paths { PathId, PathTable, Place }
import ./stack { Stack }

pub data Sample { known: PathTable, stack: Stack }

// The layers are named a, b, c and so on, from the top. In a list, `;` separates lines.
pub fn Sample.new(lists: [Text]) -> Sample {
  var known = PathTable.new(), stack: Stack = []
  for at, list in lists {
    parsed = file_list.parse("{Char(u8(97 + at))}", list.replace(";", "\n"), edit known) catch e {
      panic("line {e.number}: {e.problem.message}")
    }

    stack.push(Frozen.of(parsed))
  }

  known.sort()
  Sample { known, stack }
}

// These lists were never on a disk, so any hash will do.
pub fn Sample.library(self) -> Library {
  Library(@known, Map.of(@stack, loaded => (loaded.name, ListState.loaded(loaded, [0; 32]))))
}

pub fn Sample.place(edit self, path: Str) -> Place {
  @known.add(paths.split(path) else panic("bad path"))
}

// Returns the spot that has this id, however the lists spelled it.
pub fn Sample.spot(self, id: PathId) -> Spot {
  path = unicode.lower(@known.spell(id)).replace("\\", "/")
  Spot.all.first_where(spot => spot.path == path) else panic("no spot is at {path}")
}

// Returns the need as the slow model has it.
pub fn Sample.want(self, need: Need) -> Want {
  :path(asked) = need else return :pin(if need is :pin(:top) { :top } else { :bottom })
  spot = @spot(asked.place.id)
  :file(text) = asked.wanted else return :gone(spot)
  :file(spot, Version.all.first_where(version => version.text == text) else panic("no such copy"))
}

// There are few paths and copies, so that generated layers often clash.
pub table Spot | path: Str {
  a            | "a"
  ab           | "a/b"
  abc          | "a/b/c"
  ad           | "a/d"
  e            | "é"
}

// Copies that differ only in case are different copies.
pub table Version | text: Str {
  v1              | "v1"
  v2              | "v2"
  upper_v1        | "V1"
}

pub type End = top | bottom

// `style` chooses how each line spells its path, and whether deletions come before files.
pub data Plan {
  files: List<(Spot, Version)> = [],
  folders: List<Spot> = [],
  deletes: List<Spot> = [],
  needs: List<(Spot, Version)> = [],
  gones: List<Spot> = [],
  pin: End? = none,
  // The needs that the model doesn't hold it to. A pin that's waived still counts for other layers.
  waived: List<Want> = [],
  style: u8 = 0,
}

// One of a plan's needs, of any kind.
pub type Want = file(Spot, Version) | gone(Spot) | pin(End)

// They're in the order of their lines.
pub fn Plan.wants(self) -> List<Want> {
  var wants = @needs.map(((spot, version)) => Want.file(spot, version))
  wants += @gones.map(spot => Want.gone(spot))
  if @pin is some(end) { wants.push(:pin(end)) }
  wants
}

// The same layer, held to just these needs.
pub fn Plan.wanting(self, wants: [Want]) -> Plan {
  Plan { ..self, waived: @wants().filter(want => not wants.has(want)) }
}

pub fn Spot.is_within(self, outer: Spot) -> Bool {
  self == outer or @path.starts_with("{outer.path}/")
}

// Cuts generated layers down to a few short lists, each of which is consistent in itself.
pub fn small_valid_plans(drawn: [Plan]) -> List<Plan> {
  var plans = drawn.first_items(5).map(plan => without_clashes(plan))
  all_files = plans.flat_map(plan => plan.files)
  all_deletes = plans.flat_map(plan => plan.deletes)

  // Pins decide much of an order, and a gone path can rule all out, so many sites go without.
  mix = plans.sum(plan => Int(plan.style) + plan.files.size)
  for edit plan in plans {
    plan.needs = likely_needs(plan, all_files)
    plan.gones = if mix % 5 < 3 { likely_gones(plan, all_deletes) } else { [] }
    if mix % 2 == 0 { plan.pin = none }
  }

  plans
}

fn without_clashes(plan: Plan) -> Plan {
  var files = List<(Spot, Version)>()
  for (spot, version) in plan.files.first_items(3) {
    if not files.any(((had, _)) => had.is_within(spot) or spot.is_within(had)) {
      files.push((spot, version))
    }
  }

  folders = plan.folders.filter(spot => not files.any(((had, _)) => spot.is_within(had)))
  Plan {
    ..plan,
    files,
    waived: [],
    folders: folders.first_items(plan.folders.size % 3),
    deletes: plan.deletes.first_items(plan.deletes.size % 3),
  }
}

// Needs that are drawn at random mostly miss, so most become one for a file of the layer's own, or
// of any layer.
fn likely_needs(plan: Plan, all_files: [(Spot, Version)]) -> List<(Spot, Version)> {
  var needs = List<(Spot, Version)>()
  for (spot, version) in plan.needs.first_items(plan.needs.size % 4) {
    pick = Int(spot) * Version.all.size + Int(version)
    choices: List<(Spot, Version)> = match (pick + plan.style) % 8 {
      0..=4 => plan.files
      5 | 6 => all_files
      else => [(spot, version)]
    }

    if choices.is_empty() { continue }

    need = choices[pick % choices.size]
    if not needs.any(((had, _)) => had == need.0) { needs.push(need) }
  }

  needs
}

// Most layers need nothing gone, and most of the others name a path that some layer deletes.
fn likely_gones(plan: Plan, all_deletes: [Spot]) -> List<Spot> {
  if plan.gones.size % 3 != 1 { return [] }

  gones = plan.gones.first_items(2).filter_map(spot => {
    if (Int(spot) + plan.style) % 4 == 3 { return spot }
    all_deletes.get(Int(spot) % max(all_deletes.size, 1))
  })

  Set.of(gones).keys()
}

fn spelled(spot: Spot, style: Int) -> Text {
  match style % 7 {
    0 => spot.path
    1 => unicode.upper(spot.path)
    2 => "\\{spot.path.replace("/", "\\")}"
    3 => "C:\\{spot.path}"
    4 => "{spot.path.replace("/", " /")}."
    5 => "c:/{unicode.upper(spot.path).replace("/", "./")} ."
    else => "{unicode.upper(spot.path).replace("/", "\\/")}/"
  }
}

// `start` is all that comes before the path.
pub data Line { start: Text, spot: Spot, path: Text }

pub fn Plan.lines(self) -> List<Line> {
  supplied = @files.map(((spot, version)) => ("file {version.text}", spot))
    + @folders.map(spot => (Text("folder"), spot))
  deleted = @deletes.map(spot => (Text("delete"), spot))
  needed = @needs.map(((spot, version)) => ("need {version.text}", spot))
    + @gones.map(spot => (Text("gone"), spot))
  parts = if @style % 8 < 4 { supplied + deleted + needed } else { needed + deleted + supplied }
  List.filled_by(parts.size, at => {
    (start, spot) = parts[at]
    Line { start, spot, path: spelled(spot, @style + at) }
  })
}

pub fn Plan.list(self) -> Text {
  var lines = @lines().map(line => "{line.start} {line.path}")
  if @pin is some(end) { lines.push("pin {end.name}") }
  lines.join("\n")
}

// Installs the layers on an empty disk, from the bottom up. Returns each path's copy, or "folder".
pub fn install(plans: [Plan]) -> Map<Spot, Text> {
  var disk = Map<Spot, Text>()
  for plan in plans.reversed() {
    for spot in plan.deletes { disk.retain((had, _) => not had.is_within(spot)) }
    for spot in plan.folders { make_folders(edit disk, spot) }
    for (spot, version) in plan.files {
      disk.retain((had, _) => not had.is_within(spot))
      make_folders(edit disk, spot)
      disk[spot] = version.text
    }
  }

  disk
}

fn make_folders(edit disk: Map<Spot, Text>, innermost: Spot) {
  for spot in Spot.all {
    if innermost.is_within(spot) { disk[spot] = "folder" }
  }
}

// The positions of the layers between this one and that end of the lane that aren't pinned there.
pub fn in_the_way(plans: [Plan], owner: Size, end: End) -> List<Size> {
  var found = List<Size>()
  for at, plan in plans {
    if plan.pin != end and (at < owner) == (end is :top) { found.push(at) }
  }

  found
}

// The needs of the layer at this position that aren't met once the layers are installed.
pub fn unmet(plans: [Plan], owner: Size) -> List<Want> {
  plans[owner].wants().filter(want => match want {
    :file(spot, version) => install(plans).get(spot) != version.text
    :gone(spot) => install(plans).any((had, _) => had.is_within(spot))
    :pin(end) => not in_the_way(plans, owner, end).is_empty()
  })
}

// Whether every layer's needs are met, apart from those that it waives.
pub fn all_run(plans: [Plan]) -> Bool {
  for owner, plan in plans {
    if not unmet(plans, owner).all(want => plan.waived.has(want)) { return false }
  }

  true
}

// Tries every order of `left` below `placed`.
pub fn any_order_runs(left: [Plan], placed: [Plan] = []) -> Bool {
  if left.is_empty() { return all_run(placed) }
  for at, plan in left {
    if any_order_runs(left[..at] + left[at + 1..], placed + [plan]) { return true }
  }

  false
}
