// Why the order of tags and rules can't matter: only one set of tags is right.
part of inference

// Every rule of `a` is in `b` too, under any id.
pub spec fn has_rules_of(b: Map<RuleId, Rule>, a: Map<RuleId, Rule>) -> Bool {
  every _, rule in a {
    any _, other in b { other == rule }
  }
}

// The same rules and the same given tags lead to the same tags, however either is ordered, and
// whatever the rules' ids are.
pub proof fn order_never_matters(
  a: Rulebook,
  b: Rulebook,
  given_a: [TagId],
  given_b: [TagId],
  tag: TagId,
) {
  require has_rules_of(a.rules, b.rules), has_rules_of(b.rules, a.rules)
  require every one in given_a { given_b.has(one) }, every one in given_b { given_a.has(one) }
  claim infer(a, given_a).has(tag) == infer(b, given_b).has(tag)

  first = Run { rules: a.rules, given: given_a, found: infer(a, given_a) }
  second = Run { rules: b.rules, given: given_b, found: infer(b, given_b) }
  if first.found.has(tag) { is_found_by_both(first, second, a.stage_of, tag) }
  if second.found.has(tag) { is_found_by_both(second, first, a.stage_of, tag) }
}

spec data Run { rules: Map<RuleId, Rule>, given: [TagId], found: Map<TagId, Finding> }

// By induction on the tag's stage, and then on its step. What its rule needs was found earlier, so
// both runs have that. What its rule excludes has an earlier stage, so neither has that.
proof fn is_found_by_both(a: Run, b: Run, stage_of: Map<TagId, Size>, tag: TagId) {
  require is_right(a.rules, a.given, a.found), is_right(b.rules, b.given, b.found)
  require is_staged(a.rules, stage_of), is_staged(b.rules, stage_of)
  require has_rules_of(a.rules, b.rules), has_rules_of(b.rules, a.rules)
  require every one in a.given { b.given.has(one) }, every one in b.given { a.given.has(one) }
  require a.found.has(tag)
  claim b.found.has(tag)
  decreases (stage_number(stage_of, tag) + 1, a.found[tag].step)

  if a.found[tag].rule is some(id) {
    rule = a.rules[id]
    prove every needed in rule.when { b.found.has(needed) } by {
      is_found_by_both(a, b, stage_of, needed)
    }

    prove every excluded in rule.unless { not b.found.has(excluded) } by {
      if b.found.has(excluded) { is_found_by_both(b, a, stage_of, excluded) }
    }
  }
}
