// Works out which layers must sit above which, and finds a circle among those rules. A layer is
// named by its position in the stack.
import ./layer { Layer, Need }
import ./ordering { Demand }
import ./repair

// A need, and the layer whose application has it.
pub data Reason { owner: Size, need: Need }

// One of `highs` must sit above `low`. `reason` is the first of the needs that say so.
pub data Rule { highs: List<Size>, low: Size, reason: Reason, need_count: Int }
  where not highs.is_empty()

// `missing` has the needs whose copy no layer supplies, which no order can help.
pub data Derived { rules: List<Rule>, missing: List<Reason> }

pub fn Rule.is_kept(self) -> Bool { @highs.any(high => high < @low) }

pub fn derive(stack: [Frozen<Layer>]) -> Derived {
  var rules = Map<(List<Size>, Size), Rule>(), missing = List<Reason>()
  for owner, candidate in stack {
    for need in candidate.needs {
      demand = repair.demand_for(stack, need)
      if demand.suppliers.is_empty() {
        missing.push(Reason { owner, need })
        continue
      }

      for low in demand.spoilers {
        edit rule = rules.get_or_insert_by((demand.suppliers, low), () => {
          Rule { highs: demand.suppliers, low, reason: Reason { owner, need }, need_count: 0 }
        })

        rule.need_count += 1
      }
    }
  }

  Derived { rules: rules.values(), missing }
}

// Every layer that these rules could put on top of another is itself held down by one of them.
pub spec fn is_closed(circle: [Rule]) -> Bool {
  circle.size > 0 and every rule in circle {
    every high in rule.highs {
      any other in circle { other.low == high }
    }
  }
}

// Returns rules that can't all be kept, or none if all can. They're in the order of a walk around
// the circle, and layers that are merely stuck below it are left out.
pub fn find_circle(rules: [Rule], layer_count: Size) -> List<Rule>? {
  require every rule in rules {
    every high in rule.highs { high < layer_count }
  }

  // **A circle is made of the given rules, and has no way out.**
  claim if result is some(circle) {
    is_closed(circle) and every rule in circle { rules.has(rule) }
  }

  demands = rules.map(rule => Demand { suppliers: rule.highs, spoilers: [rule.low] })
  :stuck(stuck) = ordering.solve(demands, layer_count) else return none
  holding = Map.of(stuck, low => (low, holding_rule(rules, stuck, low)))
  prove every _, rule in holding { rules.has(rule) }

  // The fewest layers that any walk reaches are ones that all lead back to each other.
  circles = stuck.map(start => walk(holding, start))
  prove every circle in circles {
    every rule in circle { rules.has(rule) }
  }

  circles.min_by(circle => circle.size) else panic("some layer is stuck")
}

// A rule with one high layer is preferred, since it makes for a plain circle.
fn holding_rule(rules: [Rule], stuck: [Size], low: Size) -> Rule {
  claim rules.has(result) and result.low == low

  blocking = rules.filter(rule => rule.low == low and rule.highs.all(high => stuck.has(high)))
  blocking.min_by(rule => rule.highs.size) else panic("a stuck layer is held by a rule")
}

// Follows the rule that holds down each layer, to the layers that have to sit above it.
fn walk(holding: Map<Size, Rule>, start: Size) -> List<Rule> {
  proved require every low, rule in holding { rule.low == low }

  claim is_closed(result) and every rule in result { holding.get(rule.low) == some(rule) }

  var circle: List<Rule> = [holding[start]], done = 0
  while done < circle.size {
    invariant every rule in circle[..done] {
      every high in rule.highs {
        any other in circle { other.low == high }
      }
    }

    fresh = circle[done].highs.filter(high => not circle.any(rule => rule.low == high))
    circle.append(fresh.map(high => holding[high]))
    done += 1
  }

  circle
}
