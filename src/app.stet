// The state of the interface: what's selected, and what the last key did. Its parts have what the
// technician can do to the lanes.
part app/asking, app/editing, app/exporting, app/repairing

import io
import text_search
import unicode
import ./browser { Browser }
import ./export
import ./lanes { Lane }
import ./library
import ./paths { PathId }
import ./sheet
import ./stack { Stack }
import ./survey { Survey }
import ./tree
import ./workspace { Workspace }

// The line that says what the last key did.
pub data Notice { text: Text, is_bad: Bool = false }

// What's shown below the lanes.
pub table Tab | key: Char | title: Str {
  files       | '1'       | "Files"
  broken      | '2'       | "Broken"
  rules       | '3'       | "Rules"
}

pub data App {
  workspace: Workspace,
  // The selected lane, and the selected layer in it. Each is 0 if there's nothing to select.
  team: Size = 0,
  layer: Size = 0,
  tab: Tab = :files,
  browser: Browser = Browser {},
  // The selected row among the broken needs or the rules.
  finding: Size = 0,
  notice: Notice? = none,
  dialog: Dialog? = none,
  // The text that's been typed in the dialog, and its selected row.
  typed: Text = "",
  choice: Size = 0,
}

pub fn App.new(take workspace: Workspace) -> App {
  var app = App { workspace }
  app.refresh()
  app.report_load()
  app
}

pub fn App.lane(self) -> read Lane? { @workspace.lanes.get(@team) }

pub fn App.survey(self) -> Frozen<Survey>? { @workspace.surveys.get(@team) }

fn App.say(edit self, text: Str) { @notice = Notice { text } }

fn App.warn(edit self, text: Str) { @notice = Notice { text, is_bad: true } }

fn App.refuse(edit self, reason: Str) { @warn("Not done: {reason}.") }

// Returns a sentence to add to a notice, or nothing if there are no names.
fn sentence(verb: Str, names: [Text]) -> Text {
  if names.is_empty() { "" } else { " {verb} {names.join(", ")}." }
}

// Selects this lane, or the nearest one.
pub fn App.select_team(edit self, team: Int) {
  @team = team.clamp(0, max(@workspace.lanes.size - 1, 0))
  @browser.changed = Frozen.of([])
  @refresh()
}

pub fn App.select_tab(edit self, tab: Tab) {
  if tab != @tab { @finding = 0 }
  @tab = tab
}

// Brings the selection and the tree into line with the lanes.
fn App.refresh(edit self) {
  @layer = min(@layer, max((@lane()?.layers.size else 0) - 1, 0))
  if @survey() is some(current) { @browser.refresh(@workspace.library.known, current.value) }
}

// What a disk's error has stopped, which decides how the notice of it begins.
table Job | failure: Str {
  lanes   | "Not done"
  export  | "The export failed"
}

fn App.warn_of_disk_error(edit self, job: Job, problem: io.Error) {
  @warn("{job.failure}: {problem.unquoted()}.")
}

// Runs a step that reads the folder or saves the lanes. If that fails, this says why and returns
// false. If it changes the workspace, the caller has to refresh.
fn App.attempt(
  edit self,
  step: fn(
    edit Workspace,
  ) fails lanes.Refusal | lanes.Damaged | library.Changed | lanes.Unconfirmed | io.Error,
  job: Job = :lanes,
) -> Bool {
  step(edit @workspace) catch e {
    match e {
      lanes.Refusal(refusal) => @refuse(refusal.message)
      lanes.Damaged(damaged) => @refuse(damaged.message())
      library.Changed(list) => @refuse(list.message())
      io.Error(problem) => @warn_of_disk_error(job, problem)
      lanes.Unconfirmed(save) => @warn(
        "The save failed, but the file may have the change even so. Press l to see. {save.problem.unquoted()}."
      )
    }

    return false
  }

  true
}

pub fn App.reload(edit self) {
  if not @attempt((edit current) => current.reload()) { return }

  // The paths have new numbers, so nothing that holds the old ones can be kept.
  @browser = Browser { options: tree.Options { ..@browser.options, opened: Map() } }
  @select_team(@team)
  @report_load()
}

pub fn App.cycle_filter(edit self) {
  @browser.options.filter = @browser.options.filter.next
  @tab = :files
  @refresh()
}

// An empty query shows the whole tree again.
pub fn App.search(edit self, query: Str) {
  @browser.options = tree.Options { filter: @browser.options.filter, query: unicode.trim(query) }
  @dialog = none
  @tab = :files
  @refresh()
  if not query.is_empty() { @browser.selected = 0 }
}

fn App.report_load(edit self) {
  loaded = "Loaded {@workspace.library.layers().size.with_noun("file list", "file lists")}."
  problems = @workspace.library.problems().entry_list()
  match problems {
    [] => @say(loaded)
    [first, ..] => @warn("{loaded} Couldn't load {problems.size}. {first.key}: {first.value}.")
  }
}
