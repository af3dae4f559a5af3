// The terms in which `effect_of` makes its claims. `named` has the tags that the work's other names
// resolved to.
part of meanings

pub spec fn label_of(catalog: Catalog, tag: TagId) -> Label {
  catalog.tags.row(tag)?.label else :all_ages
}

// A meaning brings its own tag, and each that the work would gain if the name had resolved to it.
spec fn brings(meaning: TagId, tag: TagId, named: [TagId], catalog: Catalog) -> Bool {
  tag == meaning or (catalog.leads_to(named + [meaning], tag) and not catalog.leads_to(named, tag))
}

// The meaning's label is this one or higher.
spec fn reaches(meaning: TagId, label: Label, named: [TagId], catalog: Catalog) -> Bool {
  any tag: TagId {
    brings(meaning, tag, named, catalog) and label_of(catalog, tag).rank >= label.rank
  }
}

pub spec fn bars(meaning: TagId, filter: Filter, named: [TagId], catalog: Catalog) -> Bool {
  any tag: TagId {
    brings(meaning, tag, named, catalog)
      and (label_of(catalog, tag).rank > filter.up_to.rank or filter.muted.has(tag))
  }
}

// The name calls for this label or a higher one.
pub spec fn calls_for(name: Unresolved, label: Label, named: [TagId], catalog: Catalog) -> Bool {
  if name.reason is :conflicting_clues {
    any one in name.candidates {
      not one.clues.is_empty() and reaches(one.tag, label, named, catalog)
    }
  } else {
    not name.candidates.is_empty()
      and every one in name.candidates { reaches(one.tag, label, named, catalog) }
  }
}

pub spec fn calls_for_just(
  name: Unresolved,
  label: Label,
  named: [TagId],
  catalog: Catalog,
) -> Bool {
  every other: Label {
    calls_for(name, other, named, catalog) == (other.rank <= label.rank)
  }
}

pub spec fn hides(name: Unresolved, filter: Filter, named: [TagId], catalog: Catalog) -> Bool {
  if name.reason is :conflicting_clues {
    any one in name.candidates {
      not one.clues.is_empty() and bars(one.tag, filter, named, catalog)
    }
  } else {
    not name.candidates.is_empty()
      and every one in name.candidates { bars(one.tag, filter, named, catalog) }
  }
}

pub spec fn WorkTags.is_right(self, catalog: Catalog) -> Bool {
  every tag: TagId { @tags.has(tag) == catalog.leads_to(@named, tag) }
}

pub spec fn Effect.is_of(
  self,
  name: Unresolved,
  named: [TagId],
  catalog: Catalog,
  viewers: [Viewer],
) -> Bool {
  @name == name.name
    and calls_for_just(name, @label, named, catalog)
    and @hides.size == viewers.size
    and every at, viewer in viewers { @hides[at] == hides(name, viewer.filter, named, catalog) }
}

spec fn Trial.is_of(
  self,
  meaning: TagId,
  named: [TagId],
  catalog: Catalog,
  viewers: [Viewer],
) -> Bool {
  (every other: Label {
    reaches(meaning, other, named, catalog) == (other.rank <= @label.rank)
  })
    and @bars.size == viewers.size
    and every at, viewer in viewers { @bars[at] == bars(meaning, viewer.filter, named, catalog) }
}
