// Everything that follows from one lane's order: what's broken, the rules, and what can be done.
import ./layer { Layer, Need }
import ./library { Library }
import ./ordering { has_each_layer }
import ./repair { arranged }
import ./rules { Reason, Rule }
import ./stack { Stack, is_met, works }

// `repairable` holds the positions of the layers in an order that works. `unknown` holds the layers
// whose lists aren't loaded, since nothing can be promised without them.
pub type Verdict = works | repairable(List<Size>) | impossible | unknown(List<Text>)

pub data Survey {
  stack: Stack,
  // For each layer, the needs of its application that aren't met.
  broken: List<List<Need>>,
  verdict: Verdict,
  rules: List<Rule>,
  missing: List<Reason>,
  circle: List<Rule>?,
}

// A layer whose list isn't loaded keeps its position, as an empty one.
pub fn Survey.new(library: Library, names: [Text]) -> Survey {
  claim result.stack.size == names.size
  claim every at in 0..names.size {
    if library.layers.get(names[at]) is some(loaded) { identical(result.stack[at], loaded) }
  }

  // **A need is listed as broken exactly when it isn't met.**
  claim result.broken.size == result.stack.size
  claim every at in 0..result.stack.size {
    lists_unmet(result.broken[at], result.stack, result.stack[at])
  }

  claim (result.verdict is :unknown(_)) == any name in names { not library.layers.has(name) }
  claim is_right(result.verdict, result.stack)

  stack: Stack = names.map(name => library.layers.get(name) else Frozen.of(Layer { name }))
  broken = stack.map(owner => unmet_needs(stack, owner))
  unloaded = names.filter(name => not library.layers.has(name))
  verdict = if unloaded.is_empty() { judge(stack, broken) } else { :unknown(unloaded) }

  // Sorting by name keeps each rule on its row while the layers move.
  var derived = rules.derive(stack)
  derived.rules.sort_by(rule => (names[rule.low], rule.highs.map(high => names[high]).sorted()))
  circle = rules.find_circle(derived.rules, stack.size)
  Survey { stack, broken, verdict, rules: derived.rules, missing: derived.missing, circle }
}

spec fn lists_unmet(listed: [Need], stack: [Frozen<Layer>], owner: Layer) -> Bool {
  (every need in listed { owner.needs.has(need) and not is_met(stack, need) })
    and every need in owner.needs { listed.has(need) or is_met(stack, need) }
}

fn unmet_needs(layers: [Frozen<Layer>], owner: Layer) -> List<Need> {
  claim lists_unmet(result, layers, owner)

  owner.needs.filter(need => not stack.meets(layers, need))
}

spec fn is_right(verdict: Verdict, stack: [Frozen<Layer>]) -> Bool {
  match verdict {
    :works => works(stack)
    :repairable(order) =>
      not works(stack) and has_each_layer(order, stack.size) and works(arranged(stack, order))
    :impossible => every order: List<Size> {
      if has_each_layer(order, stack.size) { not works(arranged(stack, order)) }
    }
    :unknown(_) => true
  }
}

fn judge(stack: [Frozen<Layer>], broken: [List<Need>]) -> Verdict {
  proved require broken.size == stack.size
    and every at in 0..stack.size { lists_unmet(broken[at], stack, stack[at]) }

  claim is_right(result, stack) and result is not :unknown(_)

  if broken.all(needs => needs.is_empty()) { return :works }
  :repairable(repair.working_order(stack) else return :impossible)
}

pub fn Survey.name(self, at: Size) -> Str { @stack[at].name }

// Returns the names of the layers whose applications are broken, from the top.
pub fn Survey.broken_apps(self) -> List<Text> {
  var names = List<Text>()
  for at, needs in @broken {
    if not needs.is_empty() { names.push(@name(at)) }
  }

  names
}

pub fn Survey.broken_count(self) -> Size { @broken.sum(needs => needs.size) }

// Counts through the broken needs of all the layers, from the top.
pub fn Survey.broken_need(self, position: Size) -> Reason {
  var left = position
  for owner, needs in @broken {
    if needs.get(left) is some(need) { return Reason { owner, need } }
    left -= needs.size
  }

  panic("the position is below broken_count")
}
