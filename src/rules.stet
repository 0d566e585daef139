// Works out which layers must sit above which, and finds a circle among those rules. A layer is
// named by its position in the stack.
import graph
import ./layer { Layer, Need }
import ./ordering { Demand }
import ./repair

// A need, and the layer whose application has it.
pub data Reason { owner: Size, need: Need }

// One of `highs` must sit above `low`. `reason` is the first of the needs that say so.
pub data Rule { highs: List<Size>, low: Size, reason: Reason, need_count: Int }
  where not highs.is_empty()

// `missing` has the needs whose copy no layer supplies, which no order can help.
pub data Derived { rules: List<Rule>, missing: List<Reason> }

pub fn Rule.is_kept(self) -> Bool { @highs.any(high => high < @low) }

pub fn derive(stack: [Frozen<Layer>]) -> Derived {
  var rules = Map<(List<Size>, Size), Rule>(), missing = List<Reason>()
  for owner, candidate in stack {
    for need in candidate.needs {
      demand = repair.demand_for(stack, need)
      if demand.suppliers.is_empty() {
        missing.push(Reason { owner, need })
        continue
      }

      for low in demand.spoilers {
        edit rule = rules.get_or_insert_by((demand.suppliers, low), () => {
          Rule { highs: demand.suppliers, low, reason: Reason { owner, need }, need_count: 0 }
        })

        rule.need_count += 1
      }
    }
  }

  Derived { rules: rules.values(), missing }
}

// Returns rules that can't all be kept, or none if all can. Each holds down a different layer, and
// every layer that it names as high is held down by another of them. They're in the order of a walk
// around the circle, and layers that are merely stuck below it are left out.
pub fn find_circle(rules: [Rule], layer_count: Size) -> List<Rule>? {
  require every rule in rules {
    every high in rule.highs { high < layer_count }
  }

  demands = rules.map(rule => Demand { suppliers: rule.highs, spoilers: [rule.low] })
  :stuck(stuck) = ordering.solve(demands, layer_count) else return none

  // A rule with one high layer is preferred, since it makes for a plain circle.
  holding = Map.of(stuck, low => {
    blocking = rules.filter(rule => rule.low == low and rule.highs.all(high => stuck.has(high)))
    (low, blocking.min_by(rule => rule.highs.size) else panic("a stuck layer is held by a rule"))
  })

  // The fewest layers that any walk reaches are ones that all lead back to each other.
  walks = stuck.map(start => graph.reachable([start], low => holding[low].highs).keys())
  shortest = walks.min_by(walk => walk.size) else panic("some layer is stuck")
  shortest.map(low => holding[low])
}
