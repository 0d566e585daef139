// Finds a circle among a lane's rules. A layer is named by its position in the stack.
part proofs/circles

import ./layer { Layer, Need }
import ./ordering { Demand, has_each_layer }
import ./repair { arranged, has_working_order, is_met_in }
import ./rules { Missing, Reason, Rule, are_missing_from, are_rules_of, is_missing, is_protected }
import ./stack { is_granted, works }

// Every layer that these rules could put on top of another is itself held down by one of them.
pub spec fn is_closed(circle: [Rule]) -> Bool {
  circle.size > 0 and every rule in circle {
    every high in rule.highs {
      any other in circle { other.low == high }
    }
  }
}

// Following the circle's rules upward from any of these layers only comes to others of them.
spec fn has_all_above(layers: [Size], circle: [Rule]) -> Bool {
  every rule in circle {
    if layers.has(rule.low) {
      every high in rule.highs { layers.has(high) }
    }
  }
}

// Following the layers that must sit above, from `start`, comes to every rule in the circle.
spec fn leads_to_all(start: Size, circle: [Rule]) -> Bool {
  every reached: List<Size> {
    if reached.has(start) and has_all_above(reached, circle) {
      every rule in circle { reached.has(rule.low) }
    }
  }
}

// Each layer is held down by one rule, and each rule leads round to all of the others.
pub spec fn has_no_bystanders(circle: [Rule]) -> Bool {
  circle.all_distinct(rule => rule.low) and every rule in circle { leads_to_all(rule.low, circle) }
}

pub spec fn can_all_be_kept(rules: [Rule], layer_count: Int) -> Bool {
  any order: List<Size> {
    has_each_layer(order, layer_count) and every rule in rules { rule.is_kept_in(order) }
  }
}

// Every order of the stack breaks one of the needs that these rules cite.
pub spec fn rules_out_every_order(circle: [Rule], stack: [Frozen<Layer>]) -> Bool {
  every order: List<Size> {
    if has_each_layer(order, stack.size) {
      any rule in circle {
        not is_met_in(stack, order, rule.reason.owner, rule.reason.need)
      }
    }
  }
}

// Returns rules that can't all be kept, or none if all can. They're in the order of a walk around
// the circle, and layers that are merely stuck below it are left out.
pub fn find_circle(rules: [Rule], layer_count: Size) -> List<Rule>? {
  require every rule in rules {
    every high in rule.highs { high < layer_count }
  }

  // **A circle is made of the given rules, and has no way out.**
  claim if result is some(circle) {
    is_closed(circle) and every rule in circle { rules.has(rule) }
  }

  // **It has only rules that are part of it.**
  claim if result is some(circle) { has_no_bystanders(circle) }

  // **If there's no circle, some order keeps every rule.**
  claim if result is none { can_all_be_kept(rules, layer_count) }

  demands = rules.map(rule => Demand { highs: rule.highs, lows: [rule.low] })
  stuck = match ordering.solve(demands, layer_count) {
    :ordered(order) => {
      prove every at in 0..rules.size { demands[at].is_kept(order) and rules[at].is_kept_in(order) }
      return none
    }
    :stuck(left) => left
  }

  holding = Map.of(stuck, low => (low, holding_rule(rules, stuck, low)))
  prove every _, rule in holding { rules.has(rule) and stuck.has(rule.low) }

  // The fewest layers that any walk reaches are ones that all lead back to each other.
  circles = stuck.map(start => walk(holding, start))
  shortest = circles.min_by(circle => circle.size) else panic("some layer is stuck")
  prove every rule in shortest { stuck.has(rule.low) }
  prove every rule in shortest { leads_to_all(rule.low, shortest) } by {
    prove every other in circles {
      if is_walk(other, holding, rule.low) { leads_to_all(rule.low, shortest) }
    } by {
      shortest_walk_leads_round(shortest, other, holding, rule.low)
    }
  }

  shortest
}

// A pin ties its layer to all the others, so a circle could detour through any of them. A rule that
// clashes head-on is preferred for that, and then one with one high layer, for a plain circle.
fn holding_rule(rules: [Rule], stuck: [Size], low: Size) -> Rule {
  claim rules.has(result) and result.low == low

  blocking = rules.filter(rule => rule.low == low and is_blocked_by(rule, stuck))
  opposing = rules.filter(rule => rule.highs.has(low) and is_blocked_by(rule, stuck))
  blocking.min_by(rule => (not clashes_over_pin(rule, opposing), rule.highs.size))
    else panic("a stuck layer is held by a rule")
}

fn is_blocked_by(rule: Rule, stuck: [Size]) -> Bool { rule.highs.all(high => stuck.has(high)) }

// An opposing rule holds down a layer that this one puts on top, and one of the two cites a pin.
fn clashes_over_pin(rule: Rule, opposing: [Rule]) -> Bool {
  opposing.any(other => {
    rule.highs.has(other.low) and (rule.reason.need is :pin(_) or other.reason.need is :pin(_))
  })
}

// The rules of `holding` that are come to from `start`, once each.
spec fn is_walk(circle: [Rule], holding: Map<Size, Rule>, start: Size) -> Bool {
  is_closed(circle)
    and (every rule in circle { holding.get(rule.low) == some(rule) })
    and circle.all_distinct(rule => rule.low)
    and leads_to_all(start, circle)
}

// Follows the rule that holds down each layer, to the layers that have to sit above it.
fn walk(holding: Map<Size, Rule>, start: Size) -> List<Rule> {
  proved require every low, rule in holding { rule.low == low }

  claim is_walk(result, holding, start)

  var circle: List<Rule> = [holding[start]], done = 0
  while done < circle.size {
    invariant every rule in circle { holding.get(rule.low) == some(rule) }
    invariant circle.all_distinct(rule => rule.low)

    highs = copy circle[done].highs
    for at, high in highs {
      invariant circle.all_distinct(rule => rule.low)
      invariant is_chained(circle)
      invariant every rule in circle[..done] {
        every above in rule.highs {
          any other in circle { other.low == above }
        }
      }

      invariant every above in highs[..at] {
        any other in circle { other.low == above }
      }

      if not circle.any(rule => rule.low == high) { circle.push(holding[high]) }
    }

    done += 1
  }

  proof chain_leads_to_all(circle)

  circle
}
