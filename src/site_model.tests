// What the technician should be told about a drawn site. It's worked out from the slow model in
// samples.tests, and uses none of the program's code.
import io
import json
import ./samples { Plan, Spot, Version, install }

// They're out of order, so that a layer's position can't pass for its place among the names.
const layer_names: List<Text> = ["crm", "av", "phone", "base", "excel"]

pub data Member { name: Text, plan: Plan }

// `lane` is the layers of the site's one team, from the top. `spare` is those that it leaves out.
pub data Site { lane: List<Member>, spare: List<Member> }

pub data Wish { owner: Text, spot: Spot, version: Version }

pub fn Site.new(drawn: [Plan], has_spare: Bool = false) -> Site {
  plans = samples.tidy(drawn)
  var lane = List.filled_by(plans.size, at => Member { name: layer_names[at], plan: plans[at] })
  spare = lane.split_off(if has_spare { max(lane.size - 1, 0) } else { lane.size })
  Site { lane, spare }
}

// Replaces the folder `site` on the fake disk.
pub fn Site.write(self) {
  io.remove_tree("site")
  io.make_folders("site")
  for member in @by_name() { io.save("site/{member.name}.layer", member.plan.list()) }
  io.save("site/lanes.json", `{"lanes":[{"team":"Sales","layers":` + json.encode(@names()) + "}]}")
}

fn Site.by_name(self) -> List<Member> { (@lane + @spare).sorted_by(member => member.name) }

pub fn Site.names(self) -> List<Text> { @lane.map(member => member.name) }

pub fn Site.plans(self) -> List<Plan> { @lane.map(member => member.plan) }

// The last name in the path, as it's first spelled in the lists taken by name.
pub fn Site.file_name(self, spot: Spot) -> Text {
  lines = @by_name().flat_map(member => member.plan.lines())
  first = lines.first_where(line => line.spot.is_within(spot)) else panic("no list names it")
  path = first.path.replace("\\", "/")
  path.split('/').filter(name => not name.is_empty())[spot.path.count("/")]
}

// What the layer leaves at the path on an empty disk: a copy, "folder" or nothing.
pub fn Member.leaves(self, spot: Spot) -> Text? { install([@plan]).get(spot) }

// A layer has a say if it makes no difference which copy lies below it.
pub fn Member.has_say(self, spot: Spot) -> Bool {
  install([@plan, Plan { files: [(spot, :v1)] }]).get(spot)
    == install([@plan, Plan { files: [(spot, :v2)] }]).get(spot)
}

pub fn Site.decider(self, spot: Spot) -> Member? {
  @lane.first_where(member => member.has_say(spot))
}

// A copy, "folder" or nothing.
pub fn Site.gets(self, spot: Spot) -> Text? { install(@plans()).get(spot) }

// Every need in the lane, from the top.
pub fn Site.wishes(self) -> List<Wish> {
  @lane.flat_map(member => {
    member.plan.needs.map(((spot, version)) => Wish { owner: member.name, spot, version })
  })
}

pub fn Site.broken(self) -> List<Wish> {
  @wishes().filter(wish => @gets(wish.spot) != wish.version.text)
}
