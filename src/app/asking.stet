// The dialogs' state, and what the technician's answers do.
part of app

// What a team's name is being asked for.
pub table Naming | title: Str {
  new            | "New team"
  duplicate      | "New team with the same layers"
  rename         | "Rename the team"
}

pub type Dialog = team_name(Naming) | delete_team | add_layer | search | details(PathId) | help

pub fn App.open(edit self, take dialog: Dialog) {
  if @lane() is none and dialog is not :team_name(:new) {
    return @warn("There's no team yet. Press n to make one.")
  }

  @typed = if dialog is :team_name(:rename) { @workspace.lanes[@team].team } else { "" }
  @choice = 0
  @dialog = dialog
}

// Returns the layers that the lane doesn't have and whose names match what's typed. Those that
// couldn't be loaded are last, so that the technician can see why.
pub fn App.addable_layers(self) -> List<Text> {
  current = @lane() else return []
  names = @workspace.library.layer_names() + @workspace.library.problems().keys()
  names.filter(name => not current.layers.has(name) and text_search.contains(name, @typed))
}

// Returns the position in the selected lane that the chosen layer would be given.
pub fn App.entry_point(self) -> Size {
  current = @survey() else return 0
  name = copy @addable_layers().get(@choice) else ""
  stack.entry_point(current.stack, @workspace.library.layer(name)?.pin())
}

// The dialog stays open, since a lane usually needs several layers.
pub fn App.add_chosen_layer(edit self) {
  name = copy @addable_layers().get(@choice) else return
  if @workspace.library.problems().get(name) is some(problem) {
    return @warn("Can't add {name}: {problem}.")
  }

  var layers = copy (@lane() else return).layers
  at = @entry_point()
  summary = if at == 0 { "Added {name} on top." } else { "Added {name} below {layers[at - 1]}." }
  layers.insert(at, name)
  if @set_layers(layers, summary) {
    @layer = at
    @typed = ""
  }
}

// The dialog stays open if the name is refused.
pub fn App.name_team(edit self, naming: Naming) {
  team: Text = unicode.trim(@typed)
  var changed = copy @workspace.lanes
  match naming {
    :new => changed.push(Lane { team })
    :duplicate => changed.push(Lane { ..changed[@team], team })
    :rename => changed[@team].team = team
  }

  is_done = @attempt((edit current) => {
    lanes.check_new_team(team)
    current.change(changed)
  })

  if not is_done { return }
  @dialog = none
  if naming is not :rename { @select_team(changed.size - 1) }
  if naming is :new { @say("Press a to add layers to this lane.") }
}

pub fn App.delete_team(edit self) {
  @dialog = none
  var changed = copy @workspace.lanes
  deleted = changed.remove(@team)
  if @attempt((edit current) => current.change(changed)) {
    @select_team(@team)
    @say("Deleted the lane of {deleted.team}. Press u to bring it back.")
  }
}
