// Everything that follows from one lane's order: what's broken, the rules, and what can be done.
part proofs/survey

import ./circles { has_no_bystanders, is_closed, rules_out_every_order }
import ./layer { Layer, Need }
import ./library { Library }
import ./ordering { has_each_layer }
import ./repair { arranged, has_working_order }
import ./rules { Missing, Reason, Rule, are_missing_from, are_rules_of }
import ./stack { Stack, is_met, works }

// `repairable` holds the lane's layers in an order that works. `unknown` holds the layers whose
// lists aren't loaded, since nothing can be promised without them.
pub type Verdict = works | repairable(List<Text>) | impossible | unknown(List<Text>)

// Why no order works, as the lane's heading says it, as repair does, and above the list of rules.
pub table Obstacle | heading: Str   | explanation: Str | above_rules: Str {
  missing_copy     | "copy missing" | "a needed copy is in none of these layers"
    | "Keeping these isn't enough: a needed copy is in none of the layers."
  no_deletion      | "no deletion"  | "none of these layers hides a path that's needed gone"
    | "Keeping these isn't enough: none of the layers hides a path that's needed gone."
  circle           | "in a circle"  | "the needs go in a circle"
    | "No order can keep all of the rules marked ↻."
}

pub type Survey {
  pub readonly stack: Stack,
  // For each layer, its own needs that aren't met.
  pub readonly broken: List<List<Need>>,
  pub readonly verdict: Verdict,
  pub readonly rules: List<Rule>,
  pub readonly missing: Missing,
  pub readonly circle: List<Rule>?,
}
  // **A need is listed as broken exactly when it isn't met.**
  claim @broken.size == @stack.size
    and every at in 0..@stack.size { lists_unmet(@broken[at], @stack, at) }

  claim is_right(@verdict, @stack)
  claim are_rules_of(@rules, @stack) and are_missing_from(@missing, @stack)

  // **The circle is the reason.** No order meets even the needs that it cites.
  claim if @circle is some(links) {
    is_closed(links)
      and (every link in links { @rules.has(link) })
      and rules_out_every_order(links, @stack)
  }

  // **The circle has only rules that are part of it.**
  claim if @circle is some(links) { has_no_bystanders(links) }

  // **There's a circle, a missing copy or a missing deletion to show just when no order works.**
  claim @verdict is :unknown(_)
    or (@verdict is :impossible) == (@circle is not none or not @missing.is_empty())

// This is the survey of the lane with these layers.
pub spec fn Survey.is_of(self, library: Library, names: [Text]) -> Bool {
  is_stack_of(@stack, library, names) and fits_lane(@verdict, library, names)
}

// What a verdict says of the lane's names. It's only judged if all of their lists are loaded.
pub spec fn fits_lane(verdict: Verdict, library: Library, lane: [Text]) -> Bool {
  (verdict is :unknown(_)) == not library.has_all(lane)
    and (verdict is :works) == library.runs(lane)
    and (verdict is :works | :repairable(_)) == library.can_run(lane)
    and if verdict is :repairable(names) { library.is_working_order(names, lane) }
}

pub spec fn Survey.is_in_circle(self, rule: Rule) -> Bool {
  @circle is some(links) and links.has(rule)
}

// A layer whose list isn't loaded keeps its position, as an empty one.
pub spec fn is_stack_of(stack: [Frozen<Layer>], library: Library, names: [Text]) -> Bool {
  stack.size == names.size and every at in 0..names.size {
    stack[at].name == names[at]
      and if library.is_loaded(names[at]) {
        library.has_layer(names[at], stack[at])
      } else {
        stack[at].marks.size == 0 and stack[at].needs.size == 0
      }
  }
}

pub fn Survey.new(library: Library, names: [Text]) -> Survey {
  claim result.is_of(library, names)

  stack = stack_of(library, names)
  broken = List.filled_by(stack.size, owner => unmet_needs(stack, owner))
  unloaded = names.filter(name => library.layer(name) is none)
  verdict = if unloaded.is_empty() { judge(stack, broken) } else { :unknown(unloaded) }
  proof verdict_fits_lane(verdict, stack, library, names)

  derived = rules.derive(stack)
  listed = by_name(derived.rules, names)
  prove are_rules_of(listed, stack)
  circle = circles.find_circle(listed, stack.size)
  proof repair.own_order_counts(stack)
  proof circles.explains_every_order(listed, derived.missing, circle, stack)
  Survey { stack, broken, verdict, rules: listed, missing: derived.missing, circle }
}

fn stack_of(library: Library, names: [Text]) -> Stack {
  claim is_stack_of(result, library, names)

  names.map(name => library.layer(name) else Frozen.of(Layer { name }))
}

// Sorting by name keeps each rule on its row while the layers move.
fn by_name(listed: [Rule], names: [Text]) -> List<Rule> {
  claim (every rule in result { listed.has(rule) }) and every rule in listed { result.has(rule) }

  listed.sorted_by(rule => (names[rule.low], rule.highs.map(high => names[high]).sorted()))
}

spec fn lists_unmet(listed: [Need], stack: [Frozen<Layer>], owner: Int) -> Bool {
  0 <= owner < stack.size
    and (every need in listed {
      stack[owner].needs.has(need) and not is_met(stack, owner, need)
    })
    and every need in stack[owner].needs { listed.has(need) or is_met(stack, owner, need) }
}

fn unmet_needs(layers: [Frozen<Layer>], owner: Size) -> List<Need> {
  claim lists_unmet(result, layers, owner)

  layers[owner].needs.filter(need => not stack.meets(layers, owner, need))
}

// The layers work in this order of their positions, and these are their names in it.
spec fn is_repair(names: [Text], order: [Size], stack: [Frozen<Layer>]) -> Bool {
  has_each_layer(order, stack.size)
    and works(arranged(stack, order))
    and names.size == order.size
    and every at in 0..names.size { names[at] == stack[order[at]].name }
}

spec fn is_right(verdict: Verdict, stack: [Frozen<Layer>]) -> Bool {
  match verdict {
    :works => works(stack)
    :repairable(names) => not works(stack)
      and any order: List<Size> { is_repair(names, order, stack) }
    :impossible => not has_working_order(stack)
    :unknown(_) => true
  }
}

fn judge(stack: [Frozen<Layer>], broken: [List<Need>]) -> Verdict {
  proved require broken.size == stack.size
    and every at in 0..stack.size { lists_unmet(broken[at], stack, at) }

  claim is_right(result, stack) and result is not :unknown(_)

  if broken.all(needs => needs.is_empty()) { return :works }
  order = repair.working_order(stack) else return :impossible
  names: List<Text> = order.map(at => stack[at].name)
  :repairable(names)
}

// Some layer needs a deletion, or else a copy, that no layer has.
spec fn lacks(stack: [Frozen<Layer>], is_deletion: Bool) -> Bool {
  any owner in 0..stack.size {
    any need in stack[owner].needs {
      rules.is_missing(stack, need)
        and need is :path(asked)
        and (asked.wanted is :gone) == is_deletion
    }
  }
}

// Returns the first of the obstacles that apply, for a lane that has no working order.
pub fn Survey.obstacle(self) -> Obstacle {
  // **It's one that the lane really has,** and none that comes before it applies.
  claim (result is :missing_copy) == lacks(@stack, is_deletion: false)
  claim (result is :no_deletion)
    == (lacks(@stack, is_deletion: true) and not lacks(@stack, is_deletion: false))
  claim if @verdict is :impossible and result is :circle { @circle is not none }

  if not @missing.copies.is_empty() { return :missing_copy }
  if @missing.deletions.is_empty() { :circle } else { :no_deletion }
}

pub fn Survey.name(self, at: Size) -> Str { @stack[at].name }

// Returns the names of the layers at these positions.
pub fn Survey.names(self, order: [Size]) -> List<Text> { order.map(at => @stack[at].name) }

// Returns the names of the layers that have an unmet need, from the top.
pub fn Survey.broken_apps(self) -> List<Text> {
  var names = List<Text>()
  for at, needs in @broken {
    if not needs.is_empty() { names.push(@name(at)) }
  }

  names
}

pub fn Survey.broken_count(self) -> Size { @broken.sum(needs => needs.size) }

// Counts through the broken needs of all the layers, from the top.
pub fn Survey.broken_need(self, position: Size) -> Reason {
  var left = position
  for owner, needs in @broken {
    if needs.get(left) is some(need) { return Reason { owner, need } }
    left -= needs.size
  }

  panic("the position is below broken_count")
}
