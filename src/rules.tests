import ./samples { Sample }

test "needs that say the same thing make one rule" {
  derived = derive(Sample(["delete d", "file 1 d/x;file 1 d/y", "need 1 d/x;need 1 d/y"]).stack)
  expect derived.rules.map(rule => (rule.highs, rule.low)) == [([1], 0)]
    and derived.missing.is_empty()
  expect derived.rules[0].need_count == 2 and derived.rules[0].reason.owner == 2
  expect not derived.rules[0].is_kept()
}

test "a clash that nobody needs makes no rule, and neither does a missing copy" {
  derived = derive(Sample(["file 1 x;file 1 y", "file 2 x;need 3 y"]).stack)
  expect derived.rules.is_empty() and derived.missing.deletions.is_empty()
  expect derived.missing.copies.map(reason => reason.owner) == [1]
}
