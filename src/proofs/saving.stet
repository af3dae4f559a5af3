// Why `put_rule` need only look for a cycle among the rules that the new one affects.
part of catalog

// `affected` has only saved rules, and each that tests `tag` or the tag of another in `affected`.
spec fn Catalog.has_dependents_in(self, affected: Map<RuleId, Rule>, tag: TagId) -> Bool {
  (every id, rule in affected { @rules.row(id) == rule }) and every id: RuleId {
    if @rules.row(id) is some(rule)
        and ((any tested in rule.when { is_reached(affected, tag, tested) })
          or any tested in rule.unless { is_reached(affected, tag, tested) }) {
      affected.has(id)
    }
  }
}

spec fn is_reached(affected: Map<RuleId, Rule>, start: TagId, tag: TagId) -> Bool {
  tag == start or any _, rule in affected { rule.then == tag }
}

// Each tag that the search has reached has been looked up, or is waiting to be.
spec fn Catalog.is_all_reached(
  self,
  start: TagId,
  affected: Map<RuleId, Rule>,
  seen: Set<TagId>,
  waiting: [TagId],
) -> Bool {
  (seen.has(start) or waiting.has(start)) and every id, rule in affected {
    @rules.row(id) == rule and (seen.has(rule.then) or waiting.has(rule.then))
  }
}

// Each rule that tests a tag in `seen` is affected. `unread` is the rest of the latest lookup.
spec fn Catalog.has_testers(
  self,
  affected: Map<RuleId, Rule>,
  seen: Set<TagId>,
  unread: [RuleId],
) -> Bool {
  every id: RuleId {
    if @rules.row(id) is some(rule)
        and ((any tag in rule.when { seen.has(tag) }) or any tag in rule.unless { seen.has(tag) }) {
      affected.has(id) or unread.has(id)
    }
  }
}

// A new cycle has to use the new rule. From there, the search reaches each link in turn, so the
// whole cycle would be in the rulebook, which can't have one.
proof fn checking_affected_rules_is_enough(
  before: Catalog,
  after: Catalog,
  id: RuleId,
  rule: Rule,
  affected: Map<RuleId, Rule>,
  book: Rulebook,
  chain: List<Dependency>,
) {
  require before.has_no_cycle(), before.has_dependents_in(affected, rule.then)
  require is_put(before, after, id, rule)
  require book.rules.get(id) == rule
  require every other, one in affected { other == id or book.rules.get(other) == one }
  claim not after.has_cycle(chain)

  if after.has_cycle(chain) {
    prove not before.has_cycle(chain)  // So the chain has to use the new rule.
    if chain.find_where(link => link.rule == id) is some(new) {
      reaches_earlier_links(before, after, id, rule, affected, chain, new)

      // The first link's tag is the last one's condition, so the search goes on from the end.
      prove is_reached(affected, rule.then, chain[chain.size - 1].of)
      reaches_link(before, after, id, rule, affected, chain, chain.size - 1)
      reaches_earlier_links(before, after, id, rule, affected, chain, chain.size - 1)
      prove every at in 0..chain.size {
        book.rules.get(chain[at].rule) is some(one) and is_link_of(chain[at], one)
      } by {
        reaches_link(before, after, id, rule, affected, chain, at)
      }

      no_tag_depends_on_its_own_absence(book, chain)
    }
  }
}

spec fn is_put(before: Catalog, after: Catalog, id: RuleId, rule: Rule) -> Bool {
  after.rules.row(id) == rule and every other: RuleId {
    other == id or after.rules.row(other) == before.rules.row(other)
  }
}

// A link whose condition is reached has an affected rule, or the new one, so its tag is reached
// too.
proof fn reaches_link(
  before: Catalog,
  after: Catalog,
  id: RuleId,
  rule: Rule,
  affected: Map<RuleId, Rule>,
  chain: List<Dependency>,
  at: Int,
) {
  require before.has_dependents_in(affected, rule.then), is_put(before, after, id, rule)
  require after.has_cycle(chain),
    0 <= at < chain.size,
    is_reached(affected, rule.then, chain[at].of)
  claim is_reached(affected, rule.then, chain[at].tag)
  claim chain[at].rule == id or affected.get(chain[at].rule) == after.rules.row(chain[at].rule)
}

proof fn reaches_earlier_links(
  before: Catalog,
  after: Catalog,
  id: RuleId,
  rule: Rule,
  affected: Map<RuleId, Rule>,
  chain: List<Dependency>,
  last: Int,
) {
  require before.has_dependents_in(affected, rule.then), is_put(before, after, id, rule)
  require after.has_cycle(chain),
    0 <= last < chain.size,
    is_reached(affected, rule.then, chain[last].tag)
  claim every at in 0..=last { is_reached(affected, rule.then, chain[at].tag) }

  if last > 0 {
    reaches_earlier_links(before, after, id, rule, affected, chain, last - 1)
  }
}
