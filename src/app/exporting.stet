// Exports the selected lane, or all of them to the sheet.
part of app

// Returns whether the lanes and these layers' lists are still as this run has them. If they aren't,
// this says why.
fn App.confirm_up_to_date(edit self, layers: [Text]) -> Bool {
  @attempt((edit current) => current.check_up_to_date(layers), job: :export)
}

pub fn App.export(edit self) {
  // **What's written is a working order of the selected lane, unless it has none.**
  claim before io.save(_, text, _) {
    (old @workspace.lanes).get(old @team) is some(lane)
      and export.is_export_of(text, (old @workspace.library).value, lane)
  }

  // **Nothing is written unless lanes.json has just been found to have this run's lanes.**
  claim before io.save(_, _, _) {
    last lanes.load returned saved and saved == old @workspace.lanes
  }

  // **Nor unless each of the lane's lists has just been found unchanged.**
  claim before io.save(_, _, _) {
    (old @workspace.lanes).get(old @team) is some(lane)
      and every name in lane.layers { (old @workspace.library).value.has_confirmed(name) }
  }

  claim old @team >= (old @workspace.lanes).size
    or export.save called
    or Workspace.check_up_to_date failed _
  claim lanes.save never called and @workspace.lanes == old @workspace.lanes

  // This comes before looking for a lane, since a run that has no team still has to be told that
  // someone else has made one.
  if not @confirm_up_to_date(copy @lane()?.layers else []) { return }

  current = @survey() else return
  lane = @workspace.lanes[@team]
  file = export.save(@workspace.folder, @workspace.library.value, lane, current.value) catch e {
    return match e {
      export.Unloaded(layers) =>
        @warn("Can't export without the file list of {layers.names.join(", ")}.")
      io.Error(problem) => @warn_of_disk_error(:export, problem)
    }
  }

  match current.verdict {
    :works => @say("Exported this order to {file}.")
    :repairable(_) => @say("Exported a repaired order to {file}. Press r to make it the lane's.")
    :impossible | :unknown(_) => @warn("No order works. Exported why to {file}.")
  }
}

// The sheet has no room for remarks, so the notice names each team whose rows aren't its lane.
pub fn App.export_sheet(edit self) {
  // **What's written has a working order of each lane that has one, and nothing of the others.**
  claim before io.save(_, text, _) {
    sheet.is_sheet_of(text, (old @workspace.library).value, old @workspace.lanes)
  }

  // **Nothing is written unless lanes.json has just been found to have this run's lanes.**
  claim before io.save(_, _, _) {
    last lanes.load returned saved and saved == old @workspace.lanes
  }

  // **Nor unless each list in any lane has just been found unchanged.**
  claim before io.save(_, _, _) {
    every lane in old @workspace.lanes {
      every name in lane.layers { (old @workspace.library).value.has_confirmed(name) }
    }
  }

  // **No team is left out without a warning.**
  claim @notice is some(said)
    and said.is_bad
      == (Workspace.check_up_to_date failed _
        or sheet.save failed _
        or any lane in @workspace.lanes { not @workspace.library.value.can_run(lane.layers) })

  // **No lane changes, and nor does what can be undone.**
  claim lanes.save never called and identical(@workspace, old @workspace)
  claim sheet.save called or Workspace.check_up_to_date failed _

  if not @confirm_up_to_date(@workspace.lanes.flat_map(lane => lane.layers)) { return }

  saved = sheet.save(@workspace) catch problem { return @warn_of_disk_error(:export, problem) }
  text = "Exported {saved.teams_with_rows().with_noun("team", "teams")} to {sheet.file}."
    + sentence("Left out", saved.left_out.map(left => "{left.team} ({left.reason})"))
    + sentence("Used a repaired order for", saved.repaired)
  @notice = Notice { text, is_bad: not saved.left_out.is_empty() }
}
