// What the technician should be told about a drawn site. It's worked out from the slow model in
// samples.tests, and uses none of the program's code.
import ./samples { Plan, Spot, Want, install }

// They're out of order, so that a layer's position can't pass for its place among the names.
const layer_names: List<Text> = ["crm", "av", "phone", "base", "excel"]

pub data Member { name: Text, plan: Plan }

// `lane` is the layers of the site's one team, from the top. `spare` is those that it leaves out.
pub data Site { lane: List<Member>, spare: List<Member> }

pub data Wish { owner: Text, want: Want }

// A pin has none.
pub fn Wish.spot(self) -> Spot? {
  match @want {
    :file(spot, _) | :gone(spot) => spot
    :pin(_) => none
  }
}

pub fn Site.new(drawn: [Plan], has_spare: Bool = false) -> Site {
  plans = samples.small_valid_plans(drawn)
  var lane = List.filled_by(plans.size, at => Member { name: layer_names[at], plan: plans[at] })
  spare = lane.split_off(if has_spare { max(lane.size - 1, 0) } else { lane.size })
  Site { lane, spare }
}

// The name and the list of each layer in the folder.
pub fn Site.lists(self) -> List<(Text, Text)> {
  @by_name().map(member => (member.name, member.plan.list()))
}

fn Site.by_name(self) -> List<Member> { (@lane + @spare).sorted_by(member => member.name) }

pub fn Site.names(self) -> List<Text> { @lane.map(member => member.name) }

pub fn Site.plans(self) -> List<Plan> { @lane.map(member => member.plan) }

// The last name in the path, as it's first spelled in the lists taken by name.
pub fn Site.file_name(self, spot: Spot) -> Text {
  lines = @by_name().flat_map(member => member.plan.lines())
  first = lines.first_where(line => line.spot.is_within(spot)) else panic("no list names it")

  // Each name is one letter, and all else in a spelling is a drive, slashes, dots or spaces.
  letters = (first.path.cut_last(':').1 else first.path).char_list()
    .filter(char => char is not '/' | '\\' | '.' | ' ')
  "{letters[spot.path.count("/")]}"
}

// What the layer leaves at the path on an empty disk: a copy, "folder" or nothing.
pub fn Member.leaves(self, spot: Spot) -> Text? { install([@plan]).get(spot) }

// A layer has a say if it makes no difference which copy lies below it.
pub fn Member.has_say(self, spot: Spot) -> Bool {
  install([@plan, Plan { files: [(spot, :v1)] }]).get(spot)
    == install([@plan, Plan { files: [(spot, :v2)] }]).get(spot)
}

pub fn Site.decider(self, spot: Spot) -> Member? {
  @lane.first_where(member => member.has_say(spot))
}

// A copy, "folder" or nothing.
pub fn Site.gets(self, spot: Spot) -> Text? { install(@plans()).get(spot) }

// Every need in the lane, from the top.
pub fn Site.wishes(self) -> List<Wish> {
  @lane.flat_map(member => member.plan.wants().map(want => Wish { owner: member.name, want }))
}

pub fn Site.broken(self) -> List<Wish> {
  var broken = List<Wish>()
  for at, member in @lane {
    broken += samples.unmet(@plans(), at).map(want => Wish { owner: member.name, want })
  }

  broken
}

pub fn Site.path(self, spot: Spot) -> Text {
  Spot.all.filter(outer => spot.is_within(outer)).map(outer => @file_name(outer)).join("\\")
}

// What a layer that has a say does to the path.
pub fn Site.action(self, member: Member, spot: Spot) -> Text {
  if member.leaves(spot) is some(left) {
    return if left == "folder" { "has a folder there" } else { "has {left}" }
  }

  for outer in Spot.all.filter(outer => outer != spot and spot.is_within(outer)) {
    if member.plan.files.any(((had, _)) => had == outer) {
      return "has a file in place of {@file_name(outer)}"
    }

    if member.plan.deletes.has(outer) { return "deletes {@file_name(outer)}" }
  }

  "deletes it"
}

fn Wish.is_granted_by(self, member: Member) -> Bool {
  match @want {
    :file(spot, version) => member.leaves(spot) == version.text
    :gone(spot) => member.has_say(spot) and member.leaves(spot) is none
    :pin(_) => false
  }
}

// The names of the layers that have the copy, or would hide the path, sorted.
fn Wish.granters(self, members: [Member]) -> List<Text> {
  members.filter(member => @is_granted_by(member)).map(member => member.name).sorted()
}

pub fn Site.missing(self) -> List<Wish> {
  @wishes().filter(wish => wish.want is :file(_, _) and wish.granters(@lane).is_empty())
}

// The names of the layers that supply the path, from the top.
fn Site.holders(self, spot: Spot) -> List<Text> {
  @lane.filter(member => member.leaves(spot) is not none).map(member => member.name)
}

pub fn Site.undeleted(self) -> List<Wish> {
  @wishes().filter(wish => {
    wish.want is :gone(spot) and not @holders(spot).is_empty() and wish.granters(@lane).is_empty()
  })
}

pub fn Site.need_sentence(self, wish: Wish) -> Text {
  match wish.want {
    :file(spot, version) => "{wish.owner} needs {version.text} of {@path(spot)}"
    :gone(spot) => "{wish.owner} needs {@path(spot)} gone"
    :pin(end) => "{wish.owner} is pinned to the {end.name}"
  }
}

pub fn Site.why_broken(self, wish: Wish) -> Text {
  if wish.want is :pin(end) {
    owner = @names().find(wish.owner) else panic("it's in the lane")
    others = samples.in_the_way(@plans(), owner, end).map(at => @lane[at].name).join(", ")
    return if end is :top { "It sits below {others}." } else { "It sits above {others}." }
  }

  spot = wish.spot() else panic("only a pin has none")
  granters = wish.granters(@lane).join(" or ")
  if not @missing().has(wish) and @decider(spot) is some(winner) {
    says = "{winner.name} {@action(winner, spot)}"
    if not granters.is_empty() { return "{says}, and sits above {granters}." }

    others = @holders(spot).filter(name => name != winner.name).join(", ")
    if others.is_empty() { return "{says}, and no layer in this lane would hide it." }
    return "{says}, and no layer in this lane would hide it. It's also supplied by {others}."
  }

  elsewhere = wish.granters(@spare).join(" or ")
  if elsewhere.is_empty() { return "No layer has that copy." }
  "No layer in this lane has that copy, but {elsewhere} has it."
}

// `wishes` are all of those that call for the rule, with the pins first.
pub data Ranking { highs: List<Text>, low: Member, wishes: List<Wish> }

// For each rule that this need gives `low`, the layers of which one must sit above it.
fn Site.above(self, low: Member, wish: Wish) -> List<List<Text>> {
  match wish.want {
    :pin(:top) => if low.plan.pin == :top { [] } else { [[wish.owner]] }
    :pin(:bottom) if low.name != wish.owner => []
    :pin(:bottom) => @lane.filter(high => high.plan.pin != :bottom).map(high => [high.name])
    :file(spot, _) | :gone(spot) => {
      highs = wish.granters(@lane)
      if low.has_say(spot) and not wish.is_granted_by(low) and not highs.is_empty() {
        [highs]
      } else {
        []
      }
    }
  }
}

// The rules, by the name of the lower layer and then those of the higher ones.
pub fn Site.rankings(self) -> List<Ranking> {
  var rankings = List<Ranking>()
  for low in @lane.sorted_by(member => member.name) {
    for highs in Set.of(@wishes().flat_map(wish => @above(low, wish))).keys().sorted() {
      wishes = @wishes().filter(wish => @above(low, wish).has(highs))
      rankings.push(Ranking {
        highs,
        low,
        wishes: wishes.sorted_by(wish => wish.want is not :pin(_)),
      })
    }
  }

  rankings
}

pub fn Ranking.sentence(self) -> Text { "{@highs.join(" or ")} must sit above {@low.name}" }

pub fn Site.why_ranked(self, ranking: Ranking) -> Text {
  wish = ranking.wishes[0]
  more: Text = match ranking.wishes.size {
    1 => ""
    2 => " The same goes for 1 other need."
    else => " The same goes for {ranking.wishes.size - 1} other needs."
  }

  clash = match wish.want {
    :file(spot, _) | :gone(spot) => "{ranking.low.name} {@action(ranking.low, spot)}"
    :pin(_) =>
      "{if wish.owner == ranking.low.name { ranking.highs[0] } else { ranking.low.name }} isn't"
  }

  "{@need_sentence(wish)}, and {clash}.{more}"
}

// Whether the lane has an order that meets these needs, whatever becomes of the others.
pub fn Site.can_meet(self, wishes: [Wish]) -> Bool {
  samples.any_order_runs(@lane.map(member => {
    member.plan.wanting(wishes.filter(wish => wish.owner == member.name).map(wish => wish.want))
  }))
}

// Why the lane has no working order, or none if it has one.
pub fn Site.obstacle(self) -> Text? {
  if @can_meet(@wishes()) { return none }
  if not @missing().is_empty() { return "copy missing" }
  if @undeleted().is_empty() { "in a circle" } else { "no deletion" }
}

// The rules that are come to from `start`, by following the layers that must sit above.
fn reached_from(start: Ranking, rules: [Ranking]) -> List<Ranking> {
  var reached = List<Ranking>()
  for _ in rules {
    reached = rules.filter(rule => ([start] + reached).any(had => had.highs.has(rule.low.name)))
  }

  reached
}

// Finds the rules with these sentences, and expects each to lead round to them all, and the needs
// that they cite to rule out every order. If there are none, only a missing copy or deletion
// may do that.
pub fn Site.expect_circle(self, sentences: [Text]) -> List<Ranking> {
  circle = sentences.filter_map(text => @rankings().first_where(rule => rule.sentence() == text))
  expect circle.size == sentences.size
  expect circle.all(link => reached_from(link, circle) == circle)
  expect Set.of(circle.map(link => link.low.name)).size == circle.size
  if circle.is_empty() {
    expect @can_meet(@wishes().filter(wish => not (@missing() + @undeleted()).has(wish)))
  } else {
    expect not @can_meet(circle.map(link => link.wishes[0]))
  }

  circle
}
