// Why a circle rules out every order, and why nothing else but a missing copy or deletion does.
part of circles

pub proof fn explains_every_order(
  rules: [Rule],
  missing: Missing,
  circle: List<Rule>?,
  stack: [Frozen<Layer>],
) {
  require are_rules_of(rules, stack) and are_missing_from(missing, stack)
  require if circle is some(links) {
    is_closed(links) and every link in links { rules.has(link) }
  } else {
    can_all_be_kept(rules, stack.size)
  }

  claim if circle is some(links) { rules_out_every_order(links, stack) }
  claim has_working_order(stack) == (circle is none and missing.is_empty())

  if circle is some(links) {
    circle_rules_out_every_order(links, stack)
  } else if (missing.copies.first() else missing.deletions.first()) is some(reason) {
    // No order can supply a missing copy or deletion.
    prove every order: List<Size> {
      if has_each_layer(order, stack.size) { not works(arranged(stack, order)) }
    } by {
      missing_need_is_unmet(reason, stack, order)
    }
  } else {
    prove every order: List<Size> {
      if has_each_layer(order, stack.size) and every rule in rules { rule.is_kept_in(order) } {
        works(arranged(stack, order))
      }
    } by {
      kept_rules_make_it_work(rules, stack, order)
    }
  }
}

proof fn missing_need_is_unmet(reason: Reason, stack: [Frozen<Layer>], order: [Size]) {
  require reason.is_in(stack) and is_missing(stack, reason.need)
  require has_each_layer(order, stack.size)

  claim not is_met_in(stack, order, reason.owner, reason.need)
}

proof fn circle_rules_out_every_order(circle: [Rule], stack: [Frozen<Layer>]) {
  require is_closed(circle) and every rule in circle { rule.is_real(stack) }

  claim rules_out_every_order(circle, stack)

  prove every order: List<Size> {
    if has_each_layer(order, stack.size) {
      any rule in circle {
        not is_met_in(stack, order, rule.reason.owner, rule.reason.need)
      }
    }
  } by {
    circle_breaks_order(circle, stack, order)
  }
}

// Whichever layer of the circle is highest has none of its rule's highs above it.
proof fn circle_breaks_order(circle: [Rule], stack: [Frozen<Layer>], order: [Size]) {
  require is_closed(circle) and every rule in circle { rule.is_real(stack) }
  require has_each_layer(order, stack.size)

  claim any rule in circle {
    not is_met_in(stack, order, rule.reason.owner, rule.reason.need)
  }

  prove order.has(circle[0].low)

  if order.find_where(layer => circle.any(rule => rule.low == layer)) is some(top) {
    if circle.first_where(rule => rule.low == order[top]) is some(rule) {
      broken_rule_leaves_need_unmet(rule, stack, order, top)
    }
  }
}

proof fn broken_rule_leaves_need_unmet(
  rule: Rule,
  stack: [Frozen<Layer>],
  order: [Size],
  top: Size,
) {
  require rule.is_real(stack) and has_each_layer(order, stack.size)
  require top < order.size and order[top] == rule.low
  require every above in 0..top { not rule.highs.has(order[above]) }

  claim not is_met_in(stack, order, rule.reason.owner, rule.reason.need)

  owner = rule.reason.owner
  match rule.reason.need {
    :path(_) => prove order.has(owner)
    :pin(pin) => if is_met_in(stack, order, owner, :pin(pin)) {
      other = if pin is :top { rule.low } else { rule.highs[0] }
      repair.met_pin_is_nearer_end(stack, order, owner, pin, other)
    }
  }
}

proof fn kept_rules_make_it_work(rules: [Rule], stack: [Frozen<Layer>], order: [Size]) {
  require are_rules_of(rules, stack) and are_missing_from(Missing {}, stack)
  require has_each_layer(order, stack.size) and every rule in rules { rule.is_kept_in(order) }

  claim works(arranged(stack, order))

  prove every owner in 0..stack.size {
    every need in stack[owner].needs { is_met_in(stack, order, owner, need) }
  } by {
    kept_rules_meet_need(rules, stack, order, owner, need)
  }
}

// The highest layer that has a say can't spoil the need, since one that grants it would be higher.
proof fn kept_rules_meet_need(
  rules: [Rule],
  stack: [Frozen<Layer>],
  order: [Size],
  owner: Int,
  need: Need,
) {
  require not is_missing(stack, need) and is_protected(rules, stack, owner, need)
  require has_each_layer(order, stack.size) and every rule in rules { rule.is_kept_in(order) }

  claim is_met_in(stack, order, owner, need)

  match need {
    :path(asked) => if order.find_where(layer => stack[layer].grants(asked)) is some(top) {
      prove every above in 0..top { not stack[order[above]].spoils(asked) }
      prove is_granted(arranged(stack, order), asked)
    } else {
      prove every at in 0..stack.size { order.has(at) and not stack[at].grants(asked) }
      repair.unopposed_in_any_order(stack, order, asked)
    }
    :pin(pin) => repair.nearer_end_meets_pin(stack, order, owner, pin)
  }
}

// Each rule but the first holds down a layer that an earlier one puts on top.
spec fn is_chained(circle: [Rule]) -> Bool {
  every at in 1..circle.size {
    any earlier in 0..at { circle[earlier].highs.has(circle[at].low) }
  }
}

proof fn chain_leads_to_all(circle: [Rule]) {
  require circle.size > 0 and is_chained(circle)

  claim leads_to_all(circle[0].low, circle)
}

// A walk from one of the circle's layers stays inside it, so if it's no shorter, it has all of it.
proof fn shortest_walk_leads_round(
  circle: [Rule],
  other: [Rule],
  holding: Map<Size, Rule>,
  start: Size,
) {
  require is_closed(circle) and every rule in circle { holding.get(rule.low) == some(rule) }
  require any rule in circle { rule.low == start }
  require is_walk(other, holding, start) and circle.size <= other.size

  claim leads_to_all(start, circle)

  lows = circle.map(rule => rule.low)
  prove lows.has(start) and has_all_above(lows, other)
  prove every rule in other { lows.has(rule.low) }  // The other walk stays inside the circle.
  pigeonhole(other, rule => rule.low, lows)
  prove every rule in circle { other.has(rule) }  // So it has all of the circle's rules.
  prove every reached: List<Size> {
    if has_all_above(reached, circle) { has_all_above(reached, other) }
  }
}
