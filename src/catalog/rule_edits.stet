// Defines, pauses and deletes one rule at a time.
part of catalog

// Adds a rule, or replaces the one with this id.
pub fn Catalog.put_rule(edit self, id: RuleId, take rule: Rule) {
  claim if (old self).has_no_missing_tag() { @has_no_missing_tag() }
  claim if (old self).has_no_cycle() { @has_no_cycle() }
  claim if fails { identical(self, old self) }
  claim if succeeds {
    @rules.row(id) == old rule and @rules.differs_only_at(old @rules, id)
  }

  claim identical(self, Catalog { ..old self, rules: @rules, version: @version })

  if not @rules.has(id) { Quota.rules.check(@rules.size() + 1) }
  @check_defined(rule.tags())

  // The saved rules have no cycle, so a new one has to lead from this rule's tag back to this rule.
  var affected = @rules_affected_by(rule.then)
  spec (before, new, reached) = (self, rule, affected)
  affected[id] = rule
  _book = Rulebook.of(affected) catch cycle { fail refusals.depends_on_own_absence(cycle) }

  @rules.put(id, rule)
  @version += 1
  prove if before.has_no_cycle() { @has_no_cycle() } by {
    prove every chain: List<Dependency> { not @has_cycle(chain) } by {
      checking_affected_rules_is_enough(before, self, id, new, reached, _book, chain)
    }
  }
}

// Pauses or resumes a rule, and returns it, or none if there's no such rule. Edits are checked
// against paused rules too, so there's nothing to check here.
pub fn Catalog.set_paused(edit self, id: RuleId, paused: Bool) -> Rule? {
  claim if (old self).has_no_missing_tag() { @has_no_missing_tag() }
  claim if (old self).has_no_cycle() { @has_no_cycle() }
  claim match (old @rules).row(id) {
    some(was) => result == Rule { ..was, paused } and @version == old @version + 1
    none => result is none and identical(self, old self)
  }

  claim @rules.row(id) == result and @rules.differs_only_at(old @rules, id)
  claim identical(self, Catalog { ..old self, rules: @rules, version: @version })

  rule = Rule { ..try @rules.get(id), paused }
  @rules.put(id, rule)
  @version += 1
  rule
}

pub fn Catalog.remove_rule(edit self, id: RuleId) {
  claim if (old self).has_no_missing_tag() { @has_no_missing_tag() }
  claim if (old self).has_no_cycle() { @has_no_cycle() }
  claim @lacks_just_rule(id, old self)

  @rules.remove(id)
  @version += 1
}
