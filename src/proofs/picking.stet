// Why `rulebook_for` picks all the running rules that matter, whatever their order.
part of catalog

// Each tag that could be supplied has been looked up, or is waiting to be.
spec fn is_all_noted(
  given: [TagId],
  rules: Map<RuleId, Rule>,
  possible: Set<Text>,
  waiting: [Text],
) -> Bool {
  (possible.has(no_tag) or waiting.has(no_tag))
    and (every tag in given { possible.has(tag) or waiting.has(tag) })
    and every _, rule in rules { possible.has(rule.then) or waiting.has(rule.then) }
}

// A rule is picked when the last tag that it needs is looked up. `unread` is the rest of that
// lookup.
spec fn Catalog.has_picked(
  self,
  rules: Map<RuleId, Rule>,
  wanted: Kind,
  possible: Set<Text>,
  unread: SpecMap<RuleId, Rule>,
) -> Bool {
  (every id, rule in rules { @running_rule(id) == rule and rule.is_of(wanted) })
    and every id: RuleId {
      if @running_rule(id) is some(rule) and rule.is_of(wanted) and is_met(rule, possible) {
        rules.has(id) or unread.has(id)
      }
    }
}

spec fn is_met(rule: Rule, possible: Set<Text>) -> Bool {
  (possible.has(no_tag) or not rule.when.is_empty())
    and every needed in rule.when { possible.has(needed) }
}

pub proof fn reordering_gives_same_tags(a: Catalog, b: Catalog, given: [TagId], wanted: Kind) {
  require a.is_reordering_of(b)
  claim if a.rulebook_for(given, wanted) returns first
      and b.rulebook_for(given, wanted) returns second
      and infer(first, given) returns found_a
      and infer(second, given) returns found_b {
    every tag: TagId { found_a.has(tag) == found_b.has(tag) }
  }

  if a.rulebook_for(given, wanted) returns first
      and b.rulebook_for(given, wanted) returns second
      and infer(first, given) returns found_a
      and infer(second, given) returns found_b {
    prove every tag: TagId { found_a.has(tag) == found_b.has(tag) } by {
      order_never_matters(first, second, given, given, tag)
    }
  }
}
