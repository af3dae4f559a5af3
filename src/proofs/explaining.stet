// Why no order changes an explanation, and what its steps claim along the way.
part of explanation

// The whole explanation is the same, whatever order the artist's names are in.
pub proof fn order_of_names_never_matters(catalog: Catalog, a: Submission, b: Submission) {
  require is_permutation(a.tags, b.tags), a.label == b.label
  claim if explain(catalog, a) returns first and explain(catalog, b) returns second {
    first == second
  }

  prove identical(a.tags.sorted(), b.tags.sorted())
}

// A work gets the same tags and unresolved names, whatever order the curators saved their rules in,
// and whatever ids they gave them.
pub proof fn order_of_rules_never_matters(a: Catalog, b: Catalog, work: Submission) {
  require a.is_reordering_of(b)
  claim if explain(a, work) returns first and explain(b, work) returns second {
    first.unresolved == second.unresolved
      and every tag: TagId { lists(first.tags, tag) == lists(second.tags, tag) }
  }

  if explain(a, work) returns _ and explain(b, work) returns _ {
    names = in_order(work.tags)
    reordering_settles_names_alike(a, b, names)
    reordering_gives_same_tags(a, b, resolve(a, names).resolved.map(one => one.tag), :any_rule)
  }
}

// A tag's reason has just the names that were resolved to it, and is a rule only if there are none.
spec fn credits_names(one: ExplainedTag, resolved: [Resolved]) -> Bool {
  (every name in resolved {
    if name.tag == one.tag { is_named_by(one, name.name) }
  })
    and if one.reason is :named(named) {
      not named.names.is_empty() and every typed in named.names {
        any name in resolved { name.tag == one.tag and name.name == typed.name }
      }
    }
}

spec fn is_true_of(reason: Reason, found: Map<TagId, Finding>) -> Bool {
  :inferred(why) = reason else return true
  (every tag in why.present { found.has(tag) }) and every tag in why.absent { not found.has(tag) }
}
