// The terms of the claims about a name's effect. `named` has the tags that the work's names
// resolved to.
part of meanings

pub spec fn label_of(catalog: Catalog, tag: TagId) -> Label {
  catalog.tags.row(tag)?.label else :all_ages
}

// A meaning brings its own tag, and each that the work would gain if the name had resolved to it.
spec fn brings(meaning: TagId, tag: TagId, named: [TagId], catalog: Catalog) -> Bool {
  tag == meaning or (catalog.leads_to(named + [meaning], tag) and not catalog.leads_to(named, tag))
}

// The meaning's label is this one or higher.
spec fn reaches(meaning: TagId, label: Label, named: [TagId], catalog: Catalog) -> Bool {
  any tag: TagId {
    brings(meaning, tag, named, catalog) and label_of(catalog, tag).rank >= label.rank
  }
}

pub spec fn bars(meaning: TagId, filter: Filter, named: [TagId], catalog: Catalog) -> Bool {
  any tag: TagId {
    brings(meaning, tag, named, catalog)
      and (label_of(catalog, tag).rank > filter.up_to.rank or filter.muted.has(tag))
  }
}

// The work ends up without the meaning's tag, but with one of its series.
pub spec fn is_suggested(meaning: TagId, named: [TagId], catalog: Catalog) -> Bool {
  not catalog.leads_to(named, meaning)
    and catalog.tags.row(meaning) is some(tag)
    and any series in tag.series { catalog.leads_to(named, series) }
}

pub spec fn may_mean(name: Outcome, meaning: TagId) -> Bool {
  match name {
    :resolved(one) => one.meanings.has(meaning)
    :unresolved(one) => any candidate in one.candidates { candidate.tag == meaning }
  }
}

// The meaning is suggested, or is one of those whose clues conflict.
spec fn is_likely(meaning: TagId, name: Outcome, named: [TagId], catalog: Catalog) -> Bool {
  (may_mean(name, meaning) and is_suggested(meaning, named, catalog))
    or (name is :unresolved(one)
      and one.reason is :conflicting_clues
      and any candidate in one.candidates {
        candidate.tag == meaning and not candidate.clues.is_empty()
      })
}

// The name has meanings, and is unresolved for want of a clue.
spec fn lacks_clue(name: Outcome) -> Bool {
  name is :unresolved(one)
    and one.reason is not :conflicting_clues
    and not one.candidates.is_empty()
}

// The name calls for this label or a higher one. Like `hides`, it does what any likely meaning
// would, and if it lacks a clue, also what every meaning would.
pub spec fn calls_for(name: Outcome, label: Label, named: [TagId], catalog: Catalog) -> Bool {
  (any meaning: TagId {
    is_likely(meaning, name, named, catalog) and reaches(meaning, label, named, catalog)
  })
    or (lacks_clue(name) and every meaning: TagId {
      if may_mean(name, meaning) { reaches(meaning, label, named, catalog) }
    })
}

pub spec fn hides(name: Outcome, filter: Filter, named: [TagId], catalog: Catalog) -> Bool {
  (any meaning: TagId {
    is_likely(meaning, name, named, catalog) and bars(meaning, filter, named, catalog)
  })
    or (lacks_clue(name) and every meaning: TagId {
      if may_mean(name, meaning) { bars(meaning, filter, named, catalog) }
    })
}

pub spec fn calls_for_just(name: Outcome, label: Label, named: [TagId], catalog: Catalog) -> Bool {
  every other: Label {
    calls_for(name, other, named, catalog) == (other.rank <= label.rank)
  }
}

pub spec fn has_effect(name: Outcome, named: [TagId], catalog: Catalog) -> Bool {
  lacks_clue(name) or any meaning: TagId { is_likely(meaning, name, named, catalog) }
}

pub spec fn has_true_doubt(name: Outcome) -> Bool {
  if name is :unresolved(one) { one.has_true_doubt() }
}

pub spec fn is_cited_as(name: Outcome, citation: Citation) -> Bool {
  match citation {
    :unresolved(typed) => name is :unresolved(one) and one.name == typed
    :resolved(typed) => name is :resolved(one) and one.name == typed
  }
}

pub spec fn WorkTags.is_right(self, catalog: Catalog) -> Bool {
  every tag: TagId { @tags.has(tag) == catalog.leads_to(@named, tag) }
}

pub spec fn Effect.is_of(
  self,
  name: Outcome,
  named: [TagId],
  catalog: Catalog,
  viewers: [Viewer],
) -> Bool {
  is_cited_as(name, @name)
    and calls_for_just(name, @label, named, catalog)
    and @hides.size == viewers.size
    and every at, viewer in viewers { @hides[at] == hides(name, viewer.filter, named, catalog) }
}

spec fn Trial.is_of(
  self,
  meaning: TagId,
  named: [TagId],
  catalog: Catalog,
  viewers: [Viewer],
) -> Bool {
  (every other: Label {
    reaches(meaning, other, named, catalog) == (other.rank <= @label.rank)
  })
    and @bars.size == viewers.size
    and every at, viewer in viewers { @bars[at] == bars(meaning, viewer.filter, named, catalog) }
}
