// Why no order changes an explanation, and what its steps claim along the way.
part of explanation

// The whole explanation is the same, whatever order the artist's names are in.
pub proof fn order_of_names_never_matters(catalog: Catalog, a: Submission, b: Submission) {
  require is_permutation(a.tags, b.tags), a.label == b.label
  claim if explain(catalog, a) returns first and explain(catalog, b) returns second {
    first == second
  }

  prove identical(a.tags.sorted(), b.tags.sorted())
}

// A work gets the same tags and unresolved names, whatever order the curators saved their rules in,
// and whatever ids they gave them.
pub proof fn order_of_rules_never_matters(a: Catalog, b: Catalog, work: Submission) {
  require a.is_reordering_of(b)
  claim if explain(a, work) returns first and explain(b, work) returns second {
    first.unresolved == second.unresolved
      and every tag: TagId { lists(first.tags, tag) == lists(second.tags, tag) }
  }

  if explain(a, work) returns _ and explain(b, work) returns _ {
    names = in_order(work.tags)
    reordering_settles_names_alike(a, b, names)
    reordering_gives_same_tags(a, b, resolve(a, names).resolved.map(one => one.tag), :any_rule)
  }
}

// It gets the same label and verdicts too.
pub proof fn order_of_rules_never_changes_verdicts(a: Catalog, b: Catalog, work: Submission) {
  require a.is_reordering_of(b), identical(a.viewers(), b.viewers())
  claim if explain(a, work) returns first and explain(b, work) returns second {
    first.label.value == second.label.value
      and first.audience.size == second.audience.size
      and every at, verdict in first.audience { verdict.sees == second.audience[at].sees }
  }

  if explain(a, work) returns first and explain(b, work) returns second {
    order_of_rules_never_matters(a, b, work)
    reordering_settles_names_alike(a, b, in_order(work.tags))
    resolved = resolve(a, in_order(work.tags)).resolved
    (names, named) = (outcomes_of(first.unresolved, resolved), named_tags(resolved))
    reordering_judges_names_alike(a, b, named)
    label_is_no_higher(a, b, first, second, names, named)
    label_is_no_higher(b, a, second, first, names, named)
    audience_is_no_wider(a, b, first, second, names, named, a.viewers())
    audience_is_no_wider(b, a, second, first, names, named, a.viewers())
  }
}

// While a rule is paused, a work has the tags, unresolved names, label and audience that it would
// have if the rule were deleted.
pub proof fn paused_is_as_if_deleted(
  paused: Catalog,
  deleted: Catalog,
  id: RuleId,
  work: Submission,
) {
  require paused.rules.row(id) is some(rule) and rule.paused
  require deleted.lacks_just_rule(id, paused)
  claim if explain(paused, work) returns first and explain(deleted, work) returns second {
    (every tag: TagId { lists(first.tags, tag) == lists(second.tags, tag) })
      and first.unresolved == second.unresolved
      and first.label.value == second.label.value
      and first.audience.size == second.audience.size
      and every at, verdict in first.audience {
        verdict.viewer == second.audience[at].viewer and verdict.sees == second.audience[at].sees
      }
  }

  if explain(paused, work) returns _ and explain(deleted, work) returns _ {
    // They have the same running rules, so each is a reordering of the other.
    prove every other: RuleId { paused.running_rule(other) == deleted.running_rule(other) }
    order_of_rules_never_matters(paused, deleted, work)
    order_of_rules_never_changes_verdicts(paused, deleted, work)
  }
}

proof fn label_is_no_higher(
  a: Catalog,
  b: Catalog,
  first: Explanation,
  second: Explanation,
  names: [Outcome],
  named: [TagId],
) {
  require identical(a.tags, b.tags), judges_names_alike(a, b, named)
  require has_right_label(first.label, first.tags, names, named, a)
  require has_right_label(second.label, second.tags, names, named, b)
  require first.label.chosen == second.label.chosen
  require every tag: TagId { lists(first.tags, tag) == lists(second.tags, tag) }
  claim first.label.value.rank <= second.label.value.rank
}

proof fn audience_is_no_wider(
  a: Catalog,
  b: Catalog,
  first: Explanation,
  second: Explanation,
  names: [Outcome],
  named: [TagId],
  viewers: [Viewer],
) {
  spec label = first.label.value

  require judges_names_alike(a, b, named)
  require is_audience(first.audience, viewers, label, first.tags, names, named, a)
  require is_audience(second.audience, viewers, label, second.tags, names, named, b)
  require every tag: TagId { lists(first.tags, tag) == lists(second.tags, tag) }

  claim every at, verdict in first.audience {
    if verdict.sees { second.audience[at].sees }
  }
}

// Whatever its clues, a name in doubt is never milder than all that it could mean.
pub proof fn doubt_is_never_harmless(catalog: Catalog, work: Submission, name: Unresolved) {
  require not name.candidates.is_empty()

  spec resolved = resolve(catalog, in_order(work.tags)).resolved
  spec named = named_tags(resolved)
  claim if explain(catalog, work) returns explained and explained.unresolved.has(name) {
    (any one in name.candidates {
      explained.label.value.rank >= label_of(catalog, one.tag).rank
    })
      and every at, viewer in catalog.viewers() {
        if every one in name.candidates { bars(one.tag, viewer.filter, named, catalog) } {
          not explained.audience[at].sees
        }
      }
  }

  if explain(catalog, work) returns explained and explained.unresolved.has(name) {
    prove outcomes_of(explained.unresolved, resolved).has(:unresolved(name))
    calls_for_an_own_label(name, named, catalog)
  }
}

// If a work has the series of a character whom one of its names could mean, its label is at least
// that character's, and nobody who muted them sees it. It doesn't matter how the series came, or
// what became of the name.
pub proof fn series_is_never_ignored(
  catalog: Catalog,
  work: Submission,
  name: Name,
  character: TagId,
  series: TagId,
) {
  require work.tags.has(name), catalog.meanings(name).has(character)
  require catalog.tags.row(character) is some(tag) and tag.series.has(series)
  claim if explain(catalog, work) returns explained and lists(explained.tags, series) {
    explained.label.value.rank >= label_of(catalog, character).rank
      and every at, viewer in catalog.viewers() {
        if viewer.filter.muted.has(character) { not explained.audience[at].sees }
      }
  }

  // Either the work has the character, or they're a suggested meaning of the name.
  if explain(catalog, work) returns explained
      and lists(explained.tags, series)
      and not lists(explained.tags, character) {
    resolution = resolve(catalog, in_order(work.tags))
    named = named_tags(resolution.resolved)
    prove is_suggested(character, named, catalog)
    no_meaning_is_lost(catalog, in_order(work.tags), name, character)
    prove any one in outcomes_of(explained.unresolved, resolution.resolved) {
      may_mean(one, character)
    }

    suggestion_counts(character, named, catalog)
  }
}

// A tag's reason has just the names that were resolved to it, and is a rule if there are none.
spec fn credits_names(one: ExplainedTag, resolved: [Resolved]) -> Bool {
  (every name in resolved {
    if name.tag == one.tag { is_named_by(one, name.name) }
  })
    and (if one.reason is :named(named) { not named.names.is_empty() })
    and every typed in names_in(one.reason) {
      any name in resolved { name.tag == one.tag and name.name == typed.name }
    }
}

// `found` has every tag that the running rules call for.
spec fn is_closed(found: Map<TagId, Finding>, catalog: Catalog) -> Bool {
  every id: RuleId {
    if catalog.running_rule(id) is some(rule) { is_obeyed(rule, found) }
  }
}

// However the shared names were settled, the work has each certain tag. By induction on its step.
proof fn certain_tag_is_found(
  catalog: Catalog,
  resolution: Resolution,
  found: Map<TagId, Finding>,
  tag: TagId,
) {
  require resolution.has_founded_clues(catalog), resolution.certain.has(tag)
  require is_closed(found, catalog), every name in resolution.resolved { found.has(name.tag) }
  claim found.has(tag)
  decreases resolution.certain[tag].step

  if resolution.certain[tag].rule is some(id) and catalog.running_rule(id) is some(rule) {
    prove every needed in rule.when { found.has(needed) } by {
      certain_tag_is_found(catalog, resolution, found, needed)
    }
  }
}

// `findings` has the tags of `found`. The certain ones are as in `certain`, and the rest follow.
spec fn has_clues_first(
  findings: Map<TagId, Finding>,
  certain: Map<TagId, Finding>,
  found: Map<TagId, Finding>,
) -> Bool {
  (every tag, _ in found { findings.has(tag) })
    and every tag, finding in findings { is_carried_over(tag, finding, certain, found) }
}

spec fn is_carried_over(
  tag: TagId,
  finding: Finding,
  certain: Map<TagId, Finding>,
  found: Map<TagId, Finding>,
) -> Bool {
  later = found.get(tag) else return false
  match certain.get(tag) {
    some(first) => finding == first
    none => finding.rule == later.rule and finding.step == certain.size + later.step
  }
}

// Each tag that no rule gave has a name whose clues were all found before it.
spec fn names_support(resolved: [Resolved], found: Map<TagId, Finding>) -> Bool {
  every tag, finding in found {
    if finding.rule is none {
      any name in resolved {
        name.tag == tag and every clue in name.clues { is_earlier(clue, tag, found) }
      }
    }
  }
}

proof fn clues_first_is_founded(
  catalog: Catalog,
  resolution: Resolution,
  found: Map<TagId, Finding>,
  findings: Map<TagId, Finding>,
) {
  require resolution.has_founded_clues(catalog), catalog.supports(found, :any_rule)
  require every tag, _ in resolution.certain { found.has(tag) }
  require every tag, finding in found {
    if finding.rule is none {
      any name in resolution.resolved { name.tag == tag }
    }
  }

  require has_clues_first(findings, resolution.certain, found)
  claim catalog.supports(findings, :any_rule)
  claim names_support(resolution.resolved, findings)
}

spec fn is_true_of(reason: Reason, found: Map<TagId, Finding>) -> Bool {
  :inferred(why) = reason else return true
  (every tag in why.present { found.has(tag) }) and every tag in why.absent { not found.has(tag) }
}
