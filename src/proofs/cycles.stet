// Why rules that are in stages can't make a tag depend on its own absence.
part of rulebook

// The link is one of this rule's conditions.
pub spec fn is_link_of(link: Dependency, rule: Rule) -> Bool {
  rule.then == link.tag
    and if link.depends_on is :absence { rule.unless.has(link.of) } else { rule.when.has(link.of) }
}

// Each link is one of a rule's conditions, and is about the tag that the link before depends on.
pub spec fn is_chain(rules: Map<RuleId, Rule>, chain: [Dependency]) -> Bool {
  (every link in chain {
    rules.get(link.rule) is some(rule) and is_link_of(link, rule)
  }) and every at in 1..chain.size { chain[at - 1].of == chain[at].tag }
}

// In a rulebook, no chain of any length that passes an absence leads back to where it began.
pub proof fn no_tag_depends_on_its_own_absence(book: Rulebook, chain: [Dependency]) {
  require is_chain(book.rules, chain), any link in chain { link.depends_on is :absence }
  claim chain[0].tag != chain[chain.size - 1].of

  stages_fall_along(book, chain, chain.size - 1)
}

proof fn stages_fall_along(book: Rulebook, chain: [Dependency], last: Int) {
  require is_chain(book.rules, chain), 0 <= last < chain.size
  claim stage_number(book.stage_of, chain[last].of) <= stage_number(book.stage_of, chain[0].tag)
  claim if any at in 0..=last { chain[at].depends_on is :absence } {
    stage_number(book.stage_of, chain[last].of) < stage_number(book.stage_of, chain[0].tag)
  }

  if last > 0 { stages_fall_along(book, chain, last - 1) }
}
