// Puts the selected lane in an order that works, or says why there's none.
part of app

// Only this team's order differs, and its new one works.
spec fn is_repair(before: Workspace, team: Int, after: [Lane]) -> Bool {
  0 <= team < before.lanes.size
    and after.size == before.lanes.size
    and after[team].team == before.lanes[team].team
    and before.library.value.is_working_order(after[team].layers, before.lanes[team].layers)
    and every other in 0..after.size { other == team or after[other] == before.lanes[other] }
}

pub fn App.repair(edit self) {
  // **What's saved and shown is a working order of the selected lane, and the others as they
  // were.**
  claim before lanes.save(_, _, saved) { is_repair(old @workspace, old @team, saved) }
  claim @workspace.lanes == old @workspace.lanes
    or is_repair(old @workspace, old @team, @workspace.lanes)

  // **A lane that works is left untouched.**
  claim if (old @workspace.lanes).get(old @team) is some(lane)
      and (old @workspace.library).value.runs(lane.layers) {
    lanes.save never called and @workspace.lanes == old @workspace.lanes
  }

  // **If any order works, the lane ends up with one, unless the save fails.**
  claim if (old @workspace.lanes).get(old @team) is some(lane)
      and (old @workspace.library).value.can_run(lane.layers) {
    lanes.save failed _ or is_repair(old @workspace, old @team, @workspace.lanes)
  }

  current = @survey() else return
  match current.verdict {
    :works => @say("This order already works, so it's left as it is.")
    :repairable(names) => {
      followed = names.find(current.name(@layer)) else panic("a repair keeps every layer")
      if @set_layers(names, "Repaired.") { @layer = followed }
    }
    :impossible => {
      obstacle = current.obstacle()
      @warn("No order works: {obstacle.explanation}.")
      @select_tab(if obstacle is :circle { :rules } else { :broken })
    }
    :unknown(names) => {
      @warn("Can't repair without the file list of {names.join(", ")}.")
      @select_tab(:broken)
    }
  }
}
