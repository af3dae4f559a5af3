// Which tags a work's named ones lead to, said without rulebooks, and why `infer` finds just those.
part of catalog

// `found` has the given tags, all that the running rules call for, and none without a true reason.
// Only the findings' steps matter, and not which rules they cite.
spec fn Catalog.is_outcome(self, given: [TagId], found: Map<TagId, Finding>) -> Bool {
  (every tag in given { found.has(tag) })
    and (every id: RuleId {
      if @running_rule(id) is some(rule) { is_obeyed(rule, found) }
    })
    and every tag, _ in found {
      given.has(tag) or any id: RuleId { @gives(id, tag, found) }
    }
}

spec fn Catalog.gives(self, id: RuleId, tag: TagId, found: Map<TagId, Finding>) -> Bool {
  @running_rule(id) is some(rule)
    and rule.then == tag
    and (every needed in rule.when { is_earlier(needed, tag, found) })
    and every excluded in rule.unless { not found.has(excluded) }
}

// A work whose names resolve to `given` gets this tag.
pub spec fn Catalog.leads_to(self, given: [TagId], tag: TagId) -> Bool {
  any found: Map<TagId, Finding> { @is_outcome(given, found) and found.has(tag) }
}

// The book may have been picked for more tags than are given.
pub proof fn inference_is_exact(
  catalog: Catalog,
  book: Rulebook,
  picked_for: [TagId],
  given: [TagId],
  found: Map<TagId, Finding>,
) {
  require catalog.is_covered_by(book.rules, picked_for, :any_rule)
  require every tag in given { picked_for.has(tag) }, is_right(book.rules, given, found)
  claim every tag: TagId { found.has(tag) == catalog.leads_to(given, tag) }

  prove every tag, finding in found {
    if finding.rule is some(id) { catalog.gives(id, tag, found) }
  }

  prove every other: Map<TagId, Finding> {
    every tag: TagId {
      if catalog.is_outcome(given, other) and other.has(tag) { found.has(tag) }
    }
  } by {
    if catalog.is_outcome(given, other) and other.has(tag) {
      outcomes_agree(catalog, book, picked_for, given, other, found, tag)
    }
  }
}

// By induction on the tag's stage, and then on its step.
proof fn outcomes_agree(
  catalog: Catalog,
  book: Rulebook,
  picked_for: [TagId],
  given: [TagId],
  a: Map<TagId, Finding>,
  b: Map<TagId, Finding>,
  tag: TagId,
) {
  require catalog.is_covered_by(book.rules, picked_for, :any_rule)
  require every one in given { picked_for.has(one) }
  require catalog.is_outcome(given, a), catalog.is_outcome(given, b), a.has(tag)
  claim b.has(tag)
  decreases (stage_number(book.stage_of, tag) + 1, a[tag].step)

  prove every id: RuleId {
    if catalog.gives(id, tag, a) { b.has(tag) }
  } by {
    if catalog.gives(id, tag, a) and catalog.running_rule(id) is some(rule) {
      prove every needed in rule.when { could_supply(book.rules, picked_for, needed) } by {
        book_supplies(catalog, book, picked_for, given, a, needed)
      }

      prove every needed in rule.when { b.has(needed) } by {
        outcomes_agree(catalog, book, picked_for, given, a, b, needed)
      }

      prove every excluded in rule.unless { not b.has(excluded) } by {
        if b.has(excluded) {
          outcomes_agree(catalog, book, picked_for, given, b, a, excluded)
        }
      }
    }
  }
}

// By induction on the tag's step, the book has each rule that an outcome uses.
proof fn book_supplies(
  catalog: Catalog,
  book: Rulebook,
  picked_for: [TagId],
  given: [TagId],
  found: Map<TagId, Finding>,
  tag: TagId,
) {
  require catalog.is_covered_by(book.rules, picked_for, :any_rule)
  require every one in given { picked_for.has(one) }
  require catalog.is_outcome(given, found), found.has(tag)
  claim could_supply(book.rules, picked_for, tag)
  decreases found[tag].step

  prove every id: RuleId {
    if catalog.gives(id, tag, found) { could_supply(book.rules, picked_for, tag) }
  } by {
    if catalog.gives(id, tag, found) and catalog.running_rule(id) is some(rule) {
      prove every needed in rule.when { could_supply(book.rules, picked_for, needed) } by {
        book_supplies(catalog, book, picked_for, given, found, needed)
      }
    }
  }
}

pub proof fn reordering_leads_alike(a: Catalog, b: Catalog, given: [TagId]) {
  require a.is_reordering_of(b)
  claim every tag: TagId { a.leads_to(given, tag) == b.leads_to(given, tag) }
}
