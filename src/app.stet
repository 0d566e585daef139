// The state of the interface, and what the technician can do to it.
import io
import text_search
import unicode
import ./browser { Browser }
import ./export
import ./lanes { Lane }
import ./library
import ./paths { PathId }
import ./sheet
import ./stack { Stack }
import ./survey { Survey }
import ./tree
import ./workspace { Workspace }

// The line that says what the last key did.
pub data Notice { text: Text, is_bad: Bool = false }

// What a team's name is being asked for.
pub table Naming | title: Str {
  new            | "New team"
  duplicate      | "New team with the same layers"
  rename         | "Rename the team"
}

// What's shown below the lanes.
pub table Tab | key: Char | title: Str {
  files       | '1'       | "Files"
  broken      | '2'       | "Broken"
  rules       | '3'       | "Rules"
}

pub type Dialog = team_name(Naming) | delete_team | add_layer | search | details(PathId) | help

pub data App {
  workspace: Workspace,
  // The selected lane, and the selected layer in it. Each is 0 if there's nothing to select.
  team: Size = 0,
  layer: Size = 0,
  tab: Tab = :files,
  browser: Browser = Browser {},
  // The selected row among the broken needs or the rules.
  finding: Size = 0,
  notice: Notice? = none,
  dialog: Dialog? = none,
  // The text that's been typed in the dialog, and its selected row.
  typed: Text = "",
  choice: Size = 0,
}

pub fn App.new(take workspace: Workspace) -> App {
  var app = App { workspace }
  app.refresh()
  app.report_load()
  app
}

pub fn App.lane(self) -> read Lane? { @workspace.lanes.get(@team) }

pub fn App.survey(self) -> Frozen<Survey>? { @workspace.surveys.get(@team) }

fn App.say(edit self, text: Str) { @notice = Notice { text } }

fn App.warn(edit self, text: Str) { @notice = Notice { text, is_bad: true } }

// Selects this lane, or the nearest one.
pub fn App.select_team(edit self, team: Int) {
  @team = team.clamp(0, max(@workspace.lanes.size - 1, 0))
  @browser.changed = Frozen.of([])
  @refresh()
}

pub fn App.select_tab(edit self, tab: Tab) {
  if tab != @tab { @finding = 0 }
  @tab = tab
}

// Brings the selection and the tree into line with the lanes.
fn App.refresh(edit self) {
  @layer = min(@layer, max((@lane()?.layers.size else 0) - 1, 0))
  if @survey() is some(current) { @browser.refresh(@workspace.library.known, current.value) }
}

// Refreshes, and marks in the tree how the selected lane differs from what it was.
fn App.show_change(edit self, earlier: Stack) {
  now = @workspace.surveys[@team].stack
  @browser.changed = Frozen.of(tree.changed_paths(@workspace.library.known, earlier, now))
  @refresh()
}

// Runs a step that reads or saves the lanes. If that fails, this says why and returns false.
// Otherwise the caller has to refresh.
fn App.attempt(
  edit self,
  step: fn(edit Workspace) fails lanes.Refusal | lanes.Damaged | lanes.Unconfirmed | io.Error,
) -> Bool {
  step(edit @workspace) catch e {
    @warn(match e {
      lanes.Refusal(refusal) => "Not done: {refusal.message}."
      lanes.Damaged(damaged) => "Not done: {damaged.message()}."
      io.Error(problem) => "Not done: {problem.unquoted()}."
      lanes.Unconfirmed(save) => "The save failed, but the file may have the change even so. Press l to see. {save.problem.unquoted()}."
    })

    return false
  }

  true
}

// Gives the selected lane these layers, and says what that does to its applications.
fn App.set_layers(edit self, take layers: List<Text>, summary: Str) -> Bool {
  before = @survey() else return false
  var changed = copy @workspace.lanes
  changed[@team].layers = layers
  if not @attempt((edit current) => current.change(changed)) { return false }

  @show_change(before.stack)
  after = @workspace.surveys[@team]
  were_broken = before.broken_apps()
  are_broken = after.broken_apps()
  broken = are_broken.filter(name => not were_broken.has(name))
  mended = were_broken.filter(name => layers.has(name) and not are_broken.has(name))
  if before.verdict is :unknown(_) or after.verdict is :unknown(_) {
    @say(summary)
  } else {
    text = "{summary}{sentence("Breaks", broken)}{sentence("Mends", mended)}"
    @notice = Notice { text, is_bad: not broken.is_empty() }
  }

  true
}

fn sentence(verb: Str, names: [Text]) -> Text {
  if names.is_empty() { "" } else { " {verb} {names.join(", ")}." }
}

pub type Direction = up | down

pub fn App.move_layer(edit self, direction: Direction) {
  var layers = copy (@lane() else return).layers
  target = if direction is :up { @layer - 1 } else { @layer + 1 }
  if not 0 <= target < layers.size { return }

  summary = "Moved {layers[@layer]} {direction.name}."
  layers.swap(@layer, target)
  if @set_layers(layers, summary) { @layer = target }
}

pub fn App.remove_layer(edit self) {
  var layers = copy (@lane() else return).layers
  if layers.is_empty() { return }

  removed = layers.remove(@layer)
  _ = @set_layers(layers, "Took {removed} out of the lane.")
}

// Returns the layers that the lane doesn't have and whose names match what's typed. Those that
// couldn't be loaded are last, so that the technician can see why.
pub fn App.addable_layers(self) -> List<Text> {
  current = @lane() else return []
  names = @workspace.library.layers.keys() + @workspace.library.problems.keys()
  names.filter(name => not current.layers.has(name) and text_search.contains(name, @typed))
}

// Returns the position in the selected lane that the chosen layer would be given.
pub fn App.entry_point(self) -> Size {
  current = @survey() else return 0
  name = copy @addable_layers().get(@choice) else ""
  stack.entry_point(current.stack, @workspace.library.layers.get(name)?.pin())
}

// The dialog stays open, since a lane usually needs several layers.
pub fn App.add_chosen_layer(edit self) {
  name = copy @addable_layers().get(@choice) else return
  if @workspace.library.problems.get(name) is some(problem) {
    return @warn("Can't add {name}: {problem}.")
  }

  var layers = copy (@lane() else return).layers
  at = @entry_point()
  summary = if at == 0 { "Added {name} on top." } else { "Added {name} below {layers[at - 1]}." }
  layers.insert(at, name)
  if @set_layers(layers, summary) {
    @layer = at
    @typed = ""
  }
}

pub fn App.open(edit self, take dialog: Dialog) {
  if @lane() is none and dialog is not :team_name(:new) {
    return @warn("There's no team yet. Press n to make one.")
  }

  @typed = if dialog is :team_name(:rename) { @workspace.lanes[@team].team } else { "" }
  @choice = 0
  @dialog = dialog
}

// The dialog stays open if the name is refused.
pub fn App.name_team(edit self, naming: Naming) {
  team: Text = unicode.trim(@typed)
  var changed = copy @workspace.lanes
  match naming {
    :new => changed.push(Lane { team })
    :duplicate => changed.push(Lane { ..changed[@team], team })
    :rename => changed[@team].team = team
  }

  is_done = @attempt((edit current) => {
    lanes.check_new_team(team)
    current.change(changed)
  })

  if not is_done { return }
  @dialog = none
  if naming is not :rename { @select_team(changed.size - 1) }
  if naming is :new { @say("Press a to add layers to this lane.") }
}

pub fn App.delete_team(edit self) {
  @dialog = none
  var changed = copy @workspace.lanes
  deleted = changed.remove(@team)
  if @attempt((edit current) => current.change(changed)) {
    @select_team(@team)
    @say("Deleted the lane of {deleted.team}. Press u to bring it back.")
  }
}

// Only this team's order differs, and its new one works.
spec fn is_repair(before: Workspace, team: Int, after: [Lane]) -> Bool {
  0 <= team < before.lanes.size
    and after.size == before.lanes.size
    and after[team].team == before.lanes[team].team
    and before.library.value.is_working_order(after[team].layers, before.lanes[team].layers)
    and every other in 0..after.size { other == team or after[other] == before.lanes[other] }
}

pub fn App.repair(edit self) {
  // **What's saved and shown is a working order of the selected lane, and the others as they
  // were.**
  claim before lanes.save(_, _, saved) { is_repair(old @workspace, old @team, saved) }
  claim @workspace.lanes == old @workspace.lanes
    or is_repair(old @workspace, old @team, @workspace.lanes)

  // **A lane that works is left untouched.**
  claim if (old @workspace.lanes).get(old @team) is some(lane)
      and (old @workspace.library).value.runs(lane.layers) {
    lanes.save never called and @workspace.lanes == old @workspace.lanes
  }

  // **If any order works, the lane ends up with one, unless the save fails.**
  claim if (old @workspace.lanes).get(old @team) is some(lane)
      and (old @workspace.library).value.can_run(lane.layers) {
    lanes.save failed _ or is_repair(old @workspace, old @team, @workspace.lanes)
  }

  current = @survey() else return
  spec lane = @workspace.lanes[@team].layers
  proof survey.verdict_fits_lane(current.value, @workspace.library.value, lane)
  match current.verdict {
    :works => @say("This order already works, so it's left as it is.")
    :repairable(order) => {
      followed = order.find(@layer) else panic("a repair keeps every layer")
      names = current.names(order)
      proof survey.repaired_names_work(current.value, @workspace.library.value, lane, order, names)
      if @set_layers(names, "Repaired.") { @layer = followed }
    }
    :impossible => {
      obstacle = current.obstacle()
      @warn("No order works: {obstacle.explanation}.")
      @select_tab(if obstacle is :circle { :rules } else { :broken })
    }
    :unknown(names) => {
      @warn("Can't repair without the file list of {names.join(", ")}.")
      @select_tab(:broken)
    }
  }
}

// Returns whether the lanes and these layers' lists are still as this run has them. If they aren't,
// this says why.
fn App.confirm_up_to_date(edit self, layers: [Text]) -> Bool {
  @workspace.check_up_to_date(layers) catch e {
    match e {
      lanes.Refusal(refusal) => @warn("Not done: {refusal.message}.")
      lanes.Damaged(damaged) => @warn("Not done: {damaged.message()}.")
      library.Changed(list) =>
        @warn("Not done: the list of {list.name} has changed, so press l to load it.")
      io.Error(problem) => @warn_of_failed_export(problem)
    }

    return false
  }

  true
}

pub fn App.export(edit self) {
  // **What's written is a working order of the selected lane, unless it has none.**
  claim before io.save(_, text, _) {
    (old @workspace.lanes).get(old @team) is some(lane)
      and export.is_export_of(text, (old @workspace.library).value, lane)
  }

  // **Nothing is written unless lanes.json has just been found to have this run's lanes.**
  claim before io.save(_, _, _) {
    last lanes.load returned saved and saved == old @workspace.lanes
  }

  // **Nor unless each of the lane's lists has just been found unchanged.**
  claim before io.save(_, _, _) {
    (old @workspace.lanes).get(old @team) is some(lane)
      and every name in lane.layers { (old @workspace.library).value.has_confirmed(name) }
  }

  claim old @team >= (old @workspace.lanes).size
    or export.save called
    or Workspace.check_up_to_date failed _
  claim lanes.save never called and @workspace.lanes == old @workspace.lanes

  if not @confirm_up_to_date(copy @lane()?.layers else []) { return }

  current = @survey() else return
  lane = @workspace.lanes[@team]
  file = export.save(@workspace.folder, @workspace.library.value, lane, current.value) catch e {
    return match e {
      export.Unloaded(layers) =>
        @warn("Can't export without the file list of {layers.names.join(", ")}.")
      io.Error(problem) => @warn_of_failed_export(problem)
    }
  }

  match current.verdict {
    :works => @say("Exported this order to {file}.")
    :repairable(_) => @say("Exported a repaired order to {file}. Press r to make it the lane's.")
    :impossible | :unknown(_) => @warn("No order works. Exported why to {file}.")
  }
}

// The sheet has no room for remarks, so the notice names each team whose rows aren't its lane.
pub fn App.export_sheet(edit self) {
  // **What's written has a working order of each lane that has one, and nothing of the others.**
  claim before io.save(_, text, _) {
    sheet.is_sheet_of(text, (old @workspace.library).value, old @workspace.lanes)
  }

  // **Nothing is written unless lanes.json has just been found to have this run's lanes.**
  claim before io.save(_, _, _) {
    last lanes.load returned saved and saved == old @workspace.lanes
  }

  // **Nor unless each list in any lane has just been found unchanged.**
  claim before io.save(_, _, _) {
    every lane in old @workspace.lanes {
      every name in lane.layers { (old @workspace.library).value.has_confirmed(name) }
    }
  }

  // **No team is left out without a warning.**
  claim @notice is some(said)
    and said.is_bad
      == (Workspace.check_up_to_date failed _
        or sheet.save failed _
        or any lane in @workspace.lanes { not @workspace.library.value.can_run(lane.layers) })

  // **No lane changes, and nor does what can be undone.**
  claim lanes.save never called and identical(@workspace, old @workspace)
  claim sheet.save called or Workspace.check_up_to_date failed _

  if not @confirm_up_to_date(@workspace.lanes.flat_map(lane => lane.layers)) { return }

  count = sheet.save(@workspace) catch problem { return @warn_of_failed_export(problem) }
  var left_out = List<Text>(), repaired = List<Text>()
  for team, lane in @workspace.lanes {
    shown = @workspace.surveys[team]
    proof survey.verdict_fits_lane(shown.value, @workspace.library.value, lane.layers)
    match shown.verdict {
      :works => {}
      :repairable(_) => repaired.push(lane.team)
      :impossible => left_out.push("{lane.team} ({shown.obstacle().heading})")
      :unknown(_) => left_out.push("{lane.team} (a list isn't loaded)")
    }
  }

  text = "Exported {count.with_noun("team", "teams")} to {sheet.file}."
    + sentence("Left out", left_out)
    + sentence("Used a repaired order for", repaired)
  @notice = Notice { text, is_bad: not left_out.is_empty() }
}

fn App.warn_of_failed_export(edit self, problem: io.Error) {
  @warn("The export failed: {problem.unquoted()}.")
}

// Undoes the last change, and selects the lane that it was in.
pub fn App.undo(edit self) {
  before = copy @workspace
  var was_undone = false
  if not @attempt((edit current) => { was_undone = current.undo() }) { return }
  if not was_undone { return @say("There's nothing to undo.") }

  @team = @workspace.lanes.find_where(lane => not before.lanes.has(lane)) else @team
  if before.lanes.size == @workspace.lanes.size {
    @show_change(before.surveys[@team].stack)
  } else {
    @select_team(@team)
  }

  @say("Undone.")
}

pub fn App.reload(edit self) {
  if not @attempt((edit current) => current.reload()) { return }

  // The paths have new numbers, so nothing that holds the old ones can be kept.
  @browser = Browser { options: tree.Options { ..@browser.options, opened: Map() } }
  @select_team(@team)
  @report_load()
}

pub fn App.cycle_filter(edit self) {
  @browser.options.filter = @browser.options.filter.next
  @tab = :files
  @refresh()
}

// An empty query shows the whole tree again.
pub fn App.search(edit self, query: Str) {
  @browser.options = tree.Options { filter: @browser.options.filter, query: unicode.trim(query) }
  @dialog = none
  @tab = :files
  @refresh()
  if not query.is_empty() { @browser.selected = 0 }
}

fn App.report_load(edit self) {
  loaded = "Loaded {@workspace.library.layers.size.with_noun("file list", "file lists")}."
  match @workspace.library.problems.entry_list() {
    [] => @say(loaded)
    [first, ..] => {
      count = @workspace.library.problems.size
      @warn("{loaded} Couldn't load {count}. {first.key}: {first.value}.")
    }
  }
}
