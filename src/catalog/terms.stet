// The terms of the claims about a catalog.
part of catalog

// Each tag that a tag, a rule or a viewer names is in the catalog.
pub spec fn Catalog.has_no_missing_tag(self) -> Bool {
  (every id: TagId {
    if @tags.row(id) is some(tag) { @defines(tag.series) }
  })
    and (every id: RuleId {
      if @rules.row(id) is some(rule) { @defines_tags_of(rule) }
    })
    and every id: ViewerId {
      if @filters.row(id) is some(filter) { @defines(filter.muted) }
    }
}

spec fn Catalog.defines_tags_of(self, rule: Rule) -> Bool {
  @defines(rule.when) and @defines(rule.unless) and @tags.row(rule.then) is not none
}

spec fn Catalog.defines_other_series(self, id: TagId, tag: Tag) -> Bool {
  every series in tag.series { series == id or @tags.row(series) is not none }
}

spec fn Catalog.defines(self, tags: [TagId]) -> Bool {
  every tag in tags { @tags.row(tag) is not none }
}

spec fn Catalog.is_unused(self, tag: TagId) -> Bool {
  (every id: TagId {
    if @tags.row(id) is some(other) { id == tag or not other.series.has(tag) }
  })
    and (every id: RuleId {
      if @rules.row(id) is some(rule) {
        not rule.when.has(tag) and not rule.unless.has(tag) and rule.then != tag
      }
    })
    and every id: ViewerId {
      if @filters.row(id) is some(filter) { not filter.muted.has(tag) }
    }
}

// By the saved rules, the chain leads from a tag back to that tag, and passes an absence.
spec fn Catalog.has_cycle(self, chain: [Dependency]) -> Bool {
  (any link in chain { link.depends_on is :absence })
    and (every link in chain {
      @rules.row(link.rule) is some(rule) and is_link_of(link, rule)
    })
    and (every at in 1..chain.size { chain[at - 1].of == chain[at].tag })
    and chain[chain.size - 1].of == chain[0].tag
}

// No tag depends on its own absence, through any number of saved rules. Paused ones count too, so
// that any of them can be resumed.
pub spec fn Catalog.has_no_cycle(self) -> Bool {
  every chain: List<Dependency> { not @has_cycle(chain) }
}

// The saved rule with this id, unless it's paused.
pub spec fn Catalog.running_rule(self, id: RuleId) -> Rule? {
  if @rules.row(id) is some(rule) and not rule.paused { rule } else { none }
}

// `picked` has only running rules of the wanted kind, and each of those whose `when` could be met.
pub spec fn Catalog.is_covered_by(
  self,
  picked: Map<RuleId, Rule>,
  given: [TagId],
  wanted: Kind,
) -> Bool {
  (every id, rule in picked { @running_rule(id) == rule and rule.is_of(wanted) })
    and every id: RuleId {
      if @running_rule(id) is some(rule)
          and rule.is_of(wanted)
          and every needed in rule.when { could_supply(picked, given, needed) } {
        picked.has(id)
      }
    }
}

// Each finding's rule is a running one of this kind, which gives that tag. What it needs was found
// at an earlier step, and what it excludes wasn't found.
pub spec fn Catalog.supports(self, found: Map<TagId, Finding>, kind: Kind) -> Bool {
  every tag, finding in found {
    if finding.rule is some(id) {
      @running_rule(id) is some(rule)
        and rule.is_of(kind)
        and rule.then == tag
        and (every needed in rule.when { is_earlier(needed, tag, found) })
        and every excluded in rule.unless { not found.has(excluded) }
    }
  }
}

// The two catalogs have the same tags and the same running rules, though the rules' ids may differ,
// and so may the order that they were saved in.
pub spec fn Catalog.is_reordering_of(self, other: Catalog) -> Bool {
  identical(@tags, other.tags) and @has_rules_of(other) and other.has_rules_of(self)
}

spec fn Catalog.has_rules_of(self, other: Catalog) -> Bool {
  every id: RuleId {
    if other.running_rule(id) is some(rule) {
      any same: RuleId { @running_rule(same) == rule }
    }
  }
}

// It's `other` without the rule that has this id.
pub spec fn Catalog.lacks_just_rule(self, id: RuleId, other: Catalog) -> Bool {
  identical(@tags, other.tags)
    and identical(@filters, other.filters)
    and @rules.row(id) is none
    and @rules.differs_only_at(other.rules, id)
}
