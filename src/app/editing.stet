// Changes to the selected lane's layers, and undo.
part of app

// Refreshes, and marks in the tree how the selected lane differs from what it was.
fn App.show_change(edit self, earlier: Stack) {
  now = @workspace.surveys[@team].stack
  @browser.changed = Frozen.of(tree.changed_paths(@workspace.library.known, earlier, now))
  @refresh()
}

// Gives the selected lane these layers, and says what that does to its applications.
fn App.set_layers(edit self, take layers: List<Text>, summary: Str) -> Bool {
  before = @survey() else return false
  var changed = copy @workspace.lanes
  changed[@team].layers = layers
  if not @attempt((edit current) => current.change(changed)) { return false }

  @show_change(before.stack)
  after = @workspace.surveys[@team]
  were_broken = before.broken_apps()
  are_broken = after.broken_apps()
  broken = are_broken.filter(name => not were_broken.has(name))
  mended = were_broken.filter(name => layers.has(name) and not are_broken.has(name))
  if before.verdict is :unknown(_) or after.verdict is :unknown(_) {
    @say(summary)
  } else {
    text = "{summary}{sentence("Breaks", broken)}{sentence("Mends", mended)}"
    @notice = Notice { text, is_bad: not broken.is_empty() }
  }

  true
}

pub type Direction = up | down

pub fn App.move_layer(edit self, direction: Direction) {
  var layers = copy (@lane() else return).layers
  target = if direction is :up { @layer - 1 } else { @layer + 1 }
  if not 0 <= target < layers.size { return }

  summary = "Moved {layers[@layer]} {direction.name}."
  layers.swap(@layer, target)
  if @set_layers(layers, summary) { @layer = target }
}

pub fn App.remove_layer(edit self) {
  var layers = copy (@lane() else return).layers
  if layers.is_empty() { return }

  removed = layers.remove(@layer)
  _ = @set_layers(layers, "Took {removed} out of the lane.")
}

// Undoes the last change, and selects the lane that it was in.
pub fn App.undo(edit self) {
  before = copy @workspace
  var was_undone = false
  if not @attempt((edit current) => { was_undone = current.undo() }) { return }
  if not was_undone { return @say("There's nothing to undo.") }

  @team = @workspace.lanes.find_where(lane => not before.lanes.has(lane)) else @team
  if before.lanes.size == @workspace.lanes.size {
    @show_change(before.surveys[@team].stack)
  } else {
    @select_team(@team)
  }

  @say("Undone.")
}
