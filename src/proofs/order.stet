// Why the order of tags and rules can't matter: only one set of tags is right.
part of inference

// Each of `others` is among `rules` too, under any id, unless it needs a tag that can't be
// supplied.
pub spec fn has_usable_rules_of(
  rules: Map<RuleId, Rule>,
  given: [TagId],
  others: Map<RuleId, Rule>,
) -> Bool {
  every _, other in others {
    if every needed in other.when { could_supply(rules, given, needed) } {
      any _, rule in rules { rule == other }
    }
  }
}

// The same usable rules and the same given tags lead to the same tags, however either is ordered,
// and whatever the rules' ids are.
pub proof fn order_never_matters(
  a: Rulebook,
  b: Rulebook,
  given_a: [TagId],
  given_b: [TagId],
  tag: TagId,
) {
  require has_usable_rules_of(a.rules, given_a, b.rules)
  require has_usable_rules_of(b.rules, given_b, a.rules)
  require every one in given_a { given_b.has(one) }, every one in given_b { given_a.has(one) }
  claim if infer(a, given_a) returns found_a and infer(b, given_b) returns found_b {
    found_a.has(tag) == found_b.has(tag)
  }

  if infer(a, given_a) returns found_a and infer(b, given_b) returns found_b {
    first = Run { rules: a.rules, given: given_a, found: found_a }
    second = Run { rules: b.rules, given: given_b, found: found_b }
    if first.found.has(tag) { is_found_by_both(first, second, a.stage_of, tag) }
    if second.found.has(tag) { is_found_by_both(second, first, a.stage_of, tag) }
  }
}

spec data Run { rules: Map<RuleId, Rule>, given: [TagId], found: Map<TagId, Finding> }

// By induction on the tag's stage, and then on its step. What its rule needs was found earlier, so
// both runs have that. What its rule excludes has an earlier stage, so neither has that.
proof fn is_found_by_both(a: Run, b: Run, stage_of: Map<TagId, Size>, tag: TagId) {
  require is_right(a.rules, a.given, a.found), is_right(b.rules, b.given, b.found)
  require is_staged(a.rules, stage_of) or is_staged(b.rules, stage_of)
  require has_usable_rules_of(a.rules, a.given, b.rules)
  require has_usable_rules_of(b.rules, b.given, a.rules)
  require every one in a.given { b.given.has(one) }, every one in b.given { a.given.has(one) }
  require a.found.has(tag)
  claim b.found.has(tag)
  decreases (stage_number(stage_of, tag) + 1, a.found[tag].step)

  if a.found[tag].rule is some(id) {
    rule = a.rules[id]
    uses_shared_rule(a, b, tag)
    prove every needed in rule.when { b.found.has(needed) } by {
      is_found_by_both(a, b, stage_of, needed)
    }

    prove every excluded in rule.unless { not b.found.has(excluded) } by {
      if b.found.has(excluded) { is_found_by_both(b, a, stage_of, excluded) }
    }
  }
}

// By induction on the tag's step, all that its rule needs could be supplied in the other run too.
proof fn uses_shared_rule(a: Run, b: Run, tag: TagId) {
  require is_right(a.rules, a.given, a.found), a.found.has(tag)
  require has_usable_rules_of(b.rules, b.given, a.rules), every one in a.given { b.given.has(one) }
  claim could_supply(b.rules, b.given, tag)
  claim if a.found[tag].rule is some(id) {
    any _, rule in b.rules { rule == a.rules[id] }
  }

  decreases a.found[tag].step

  if a.found[tag].rule is some(id) {
    prove every needed in a.rules[id].when { could_supply(b.rules, b.given, needed) } by {
      uses_shared_rule(a, b, needed)
    }
  }
}
