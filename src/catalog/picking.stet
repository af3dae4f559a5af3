// Picks the rules that could apply to one work.
part of catalog

// The wanted rules that could apply to a work with these tags, if no `unless` stopped any. Other
// rules can't affect it, so explaining a work doesn't take longer as the rest of the catalog grows.
pub fn Catalog.rulebook_for(self, given: [TagId], wanted: Kind) -> Rulebook {
  claim @is_covered_by(result.rules, given, wanted)

  var rules = Map<RuleId, Rule>(), possible = Set<Text>(), waiting = Deque<Text>()
  waiting.push_back(no_tag)
  for at, tag in given {
    invariant waiting.items().has(no_tag)
    invariant every earlier in given[..at] { waiting.items().has(earlier) }

    waiting.push_back(tag)
  }

  while waiting.pop_front() is some(tag) {
    invariant is_all_noted(given, rules, possible, waiting.items())
    invariant @has_picked(rules, wanted, possible, SpecMap<RuleId, Rule>())

    if not possible.add(tag) { continue }
    for row in @rules.all_with_key(it => it.when, tag) {
      invariant is_all_noted(given, rules, possible, waiting.items())
      invariant @has_picked(rules, wanted, possible, _rest.rows_left())

      if row.read(rule => rule.is_of(wanted) and rule.when.all(needed => possible.has(needed))) {
        rule = row.value()
        waiting.push_back(rule.then)
        rules[row.key()] = rule
      }
    }
  }

  Rulebook.of(rules) catch _ { panic("put_rule refuses every cycle") }
}
