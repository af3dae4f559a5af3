// Looks for a tag that an edit would make depend on its own absence.
part of catalog

// The rules that depend on whether a work has this tag, directly or through others.
fn Catalog.rules_affected_by(self, tag: TagId) -> Map<RuleId, Rule> {
  claim @has_dependents_in(result, tag)

  var affected = Map<RuleId, Rule>(), seen = Set<TagId>(), waiting = Deque<TagId>()
  waiting.push_back(tag)
  while waiting.pop_front() is some(condition) {
    invariant @is_all_reached(tag, affected, seen, waiting.items())
    invariant @has_testers(affected, seen, [])

    if not seen.add(condition) { continue }
    testers = @rules_that_test(condition)
    for at, id in testers {
      invariant @is_all_reached(tag, affected, seen, waiting.items())
      invariant @has_testers(affected, seen, testers[at..])

      if affected.has(id) { continue }
      rule = @rules.get(id) else panic("an index has only saved rules")
      waiting.push_back(rule.then)
      affected[id] = rule
    }
  }

  affected
}

// One pass over all the rules serves for any number of new ones.
fn Catalog.check_no_cycle(self, change: Change) {
  claim if succeeds and (any _, rule in change.rules { rule is not none }) { @has_no_cycle() }

  if change.rules.all((_, rule) => rule is none) { return }

  _book = Rulebook.of(@rules.all().to_map()) catch cycle {
    link = cycle.chain.first_where(one => change.rules.has(one.rule))
      else panic("the saved rules have no cycle")
    fail refusals.depends_on_own_absence(cycle).blaming(:rule(link.rule))
  }

  prove every chain: List<Dependency> { not @has_cycle(chain) } by {
    if @has_cycle(chain) { no_tag_depends_on_its_own_absence(_book, chain) }
  }
}
