// Works out which layers must sit above which. A layer is named by its position in the stack.
part proofs/rules

import ./layer { Layer, Need, PathNeed }
import ./ordering { Demand }
import ./repair { ranks }
import ./stack { is_unopposed }

// A need, and the layer that has it.
pub data Reason { owner: Size, need: Need }

// One of `highs` must sit above `low`. Of the needs that say so, `reason` is the first pin, or else
// the first of all.
pub data Rule { highs: List<Size>, low: Size, reason: Reason, need_count: Int }
  where not highs.is_empty()

// The needs that no order can help, since no layer has their copy or would hide their path.
pub data Missing { copies: List<Reason> = [], deletions: List<Reason> = [] }

pub data Derived { rules: List<Rule>, missing: Missing }

pub fn Missing.is_empty(self) -> Bool { @copies.is_empty() and @deletions.is_empty() }

fn Missing.add(edit self, reason: Reason) {
  is_gone = reason.need is :path(asked) and asked.wanted is :gone
  if is_gone { @deletions.push(reason) } else { @copies.push(reason) }
}

pub fn Rule.is_kept(self) -> Bool { @highs.any(high => high < @low) }

// One of `highs` comes before `low` in this order.
pub spec fn Rule.is_kept_in(self, order: [Size]) -> Bool {
  every at in 0..order.size {
    if order[at] == @low {
      any above in 0..at { @highs.has(order[above]) }
    }
  }
}

pub spec fn Reason.is_in(self, stack: [Frozen<Layer>]) -> Bool {
  @owner < stack.size and stack[@owner].needs.has(@need)
}

// No layer has the needed copy, or some layer supplies a path that's needed gone and none hides it.
pub spec fn is_missing(stack: [Frozen<Layer>], need: Need) -> Bool {
  need is :path(asked)
    and not is_unopposed(stack, asked)
    and every at in 0..stack.size { not stack[at].grants(asked) }
}

// The stack has this need, and lacks the deletion for it, or else the copy.
spec fn Reason.lacks(self, stack: [Frozen<Layer>], is_deletion: Bool) -> Bool {
  @is_in(stack)
    and is_missing(stack, @need)
    and @need is :path(asked)
    and (asked.wanted is :gone) == is_deletion
}

spec fn Missing.has(self, reason: Reason) -> Bool { @copies.has(reason) or @deletions.has(reason) }

// Each of these needs is one that the stack has and can't meet, and is in the list for its kind.
spec fn Missing.is_real(self, stack: [Frozen<Layer>]) -> Bool {
  (every reason in @copies { reason.lacks(stack, is_deletion: false) })
    and every reason in @deletions { reason.lacks(stack, is_deletion: true) }
}

// These are all of the layers that grant the need, and no others.
pub spec fn are_granters(highs: [Size], stack: [Frozen<Layer>], need: PathNeed) -> Bool {
  (every high in highs { high < stack.size and stack[high].grants(need) })
    and every at in 0..stack.size {
      if stack[at].grants(need) { highs.has(at) }
    }
}

// The rule follows from the need that it cites, which is one that the stack has.
pub spec fn Rule.is_real(self, stack: [Frozen<Layer>]) -> Bool {
  @reason.is_in(stack) and @low < stack.size and match @reason.need {
    :path(asked) => are_granters(@highs, stack, asked) and stack[@low].spoils(asked)
    :pin(pin) => any other in 0..stack.size {
      not stack[other].is_pinned(pin) and ranks(@highs, @low, @reason.owner, pin, other)
    }
  }
}

// A rule holds down each layer that would spoil a path. A pin has a rule for each layer without
// that pin, and the rule cites a pin.
pub spec fn is_protected(rules: [Rule], stack: [Frozen<Layer>], owner: Int, need: Need) -> Bool {
  every other in 0..stack.size {
    match need {
      :path(asked) => if stack[other].spoils(asked) {
        any rule in rules { rule.low == other and are_granters(rule.highs, stack, asked) }
      }
      :pin(pin) => stack[other].is_pinned(pin) or any rule in rules {
        ranks(rule.highs, rule.low, owner, pin, other) and rule.reason.need is :pin(_)
      }
    }
  }
}

// No rule is made up, and none is left out.
pub spec fn are_rules_of(rules: [Rule], stack: [Frozen<Layer>]) -> Bool {
  (every rule in rules { rule.is_real(stack) }) and every owner in 0..stack.size {
    every need in stack[owner].needs {
      if not is_missing(stack, need) { is_protected(rules, stack, owner, need) }
    }
  }
}

// The lists have just the needs whose copy or deletion is in none of the layers.
pub spec fn are_missing_from(missing: Missing, stack: [Frozen<Layer>]) -> Bool {
  missing.is_real(stack) and every owner in 0..stack.size {
    every need in stack[owner].needs {
      not is_missing(stack, need) or missing.has(Reason { owner, need })
    }
  }
}

pub fn derive(stack: [Frozen<Layer>]) -> Derived {
  // **The rules are just what the needs call for.**
  claim are_rules_of(result.rules, stack)
  claim are_missing_from(result.missing, stack)

  var draft = Draft {}
  for owner, candidate in stack {
    for at, need in candidate.needs {
      invariant every done in 0..owner {
        every earlier in stack[done].needs { draft.covers(stack, done, earlier) }
      }

      invariant every earlier in candidate.needs[..at] { draft.covers(stack, owner, earlier) }

      draft.add(stack, owner, need)
    }
  }

  Derived { rules: draft.rules.values(), missing: draft.missing }
}

// What's been derived so far. A rule's key is its `highs` and its `low`.
type Draft { rules: Map<(List<Size>, Size), Rule> = Map(), missing: Missing = Missing {} }

spec fn Draft.is_real(self, stack: [Frozen<Layer>]) -> Bool {
  (every key, rule in @rules {
    key.0 == rule.highs and key.1 == rule.low and rule.is_real(stack)
  }) and @missing.is_real(stack)
}

spec fn Draft.covers(self, stack: [Frozen<Layer>], owner: Size, need: Need) -> Bool {
  if is_missing(stack, need) { return @missing.has(Reason { owner, need }) }
  every other in 0..stack.size {
    match need {
      :path(asked) => if stack[other].spoils(asked) {
        any key, _ in @rules { key.1 == other and are_granters(key.0, stack, asked) }
      }
      :pin(pin) => stack[other].is_pinned(pin) or any key, rule in @rules {
        ranks(key.0, key.1, owner, pin, other) and rule.reason.need is :pin(_)
      }
    }
  }
}

// There's a rule that one of `highs` must sit above `low`, which cites a pin if this need is one.
spec fn Draft.has_rule(self, highs: List<Size>, low: Size, need: Need) -> Bool {
  @rules.get((highs, low)) is some(rule) and (need is not :pin(_) or rule.reason.need is :pin(_))
}

// No rule or missing need is dropped, and a rule that cited a pin still does.
spec fn Draft.extends(self, earlier: Draft) -> Bool {
  (every key, rule in earlier.rules { @has_rule(key.0, key.1, rule.reason.need) })
    and (every reason in earlier.missing.copies { @missing.has(reason) })
    and every reason in earlier.missing.deletions { @missing.has(reason) }
}

// There's a rule for each of the demand's lows. If it has no highs, the need is listed as missing.
spec fn Draft.has_demand(self, demand: Demand, reason: Reason) -> Bool {
  if demand.highs.size == 0 { return @missing.has(reason) }
  every low in demand.lows { @has_rule(demand.highs, low, reason.need) }
}

fn Draft.add(edit self, stack: [Frozen<Layer>], owner: Size, need: Need) {
  proved require @is_real(stack) and Reason { owner, need }.is_in(stack)

  claim @is_real(stack) and @covers(stack, owner, need)
  claim every done: Size, earlier: Need {
    if (old self).covers(stack, done, earlier) { @covers(stack, done, earlier) }
  } by {
    still_covers(old self, self, stack, done, earlier)
  }

  reason = Reason { owner, need }
  demands = repair.need_demands(stack, owner, need)
  for at, demand in demands {
    invariant @is_real(stack) and @extends(old self)
    invariant every done in demands[..at] { @has_demand(done, reason) }

    @add_demand(stack, demand, reason)
  }

  proof demands_cover_need(self, demands, stack, reason)
}

fn Draft.add_demand(edit self, stack: [Frozen<Layer>], demand: Demand, reason: Reason) {
  proved require @is_real(stack) and reason.is_in(stack)
  proved require repair.comes_from(demand, stack, reason.owner, reason.need)

  claim @is_real(stack) and @has_demand(demand, reason)
  claim @extends(old self)

  if demand.highs.is_empty() { return @missing.add(reason) }

  for at, low in demand.lows {
    invariant @is_real(stack) and @extends(old self)
    invariant every done in demand.lows[..at] { @has_rule(demand.highs, done, reason.need) }

    edit rule = @rules.get_or_insert_by((demand.highs, low), () => {
      Rule { highs: demand.highs, low, reason, need_count: 0 }
    })

    rule.need_count += 1
    if reason.need is :pin(_) and rule.reason.need is not :pin(_) { rule.reason = reason }
  }
}
