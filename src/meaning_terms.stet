// The terms of the claims about a name's effect. `named` has the tags that the work's names
// resolved to.
part of meanings

pub spec fn label_of(catalog: Catalog, tag: TagId) -> Label {
  catalog.tags.row(tag)?.label else :all_ages
}

// A meaning brings its own tag, and each that the work would gain if the name had resolved to it.
spec fn brings(meaning: TagId, tag: TagId, named: [TagId], catalog: Catalog) -> Bool {
  tag == meaning or (catalog.leads_to(named + [meaning], tag) and not catalog.leads_to(named, tag))
}

// The meaning's label is this one or higher.
spec fn reaches(meaning: TagId, label: Label, named: [TagId], catalog: Catalog) -> Bool {
  any tag: TagId {
    brings(meaning, tag, named, catalog) and label_of(catalog, tag).rank >= label.rank
  }
}

pub spec fn bars(meaning: TagId, filter: Filter, named: [TagId], catalog: Catalog) -> Bool {
  any tag: TagId {
    brings(meaning, tag, named, catalog)
      and (label_of(catalog, tag).rank > filter.up_to.rank or filter.muted.has(tag))
  }
}

// The work ends up without the meaning's tag, but with one of its series.
pub spec fn is_suggested(meaning: TagId, named: [TagId], catalog: Catalog) -> Bool {
  not catalog.leads_to(named, meaning)
    and catalog.tags.row(meaning) is some(tag)
    and any series in tag.series { catalog.leads_to(named, series) }
}

pub spec fn has_suggestion(name: Resolved, named: [TagId], catalog: Catalog) -> Bool {
  any one in name.meanings { is_suggested(one, named, catalog) }
}

// One of the name's suggested meanings has this label or a higher one.
pub spec fn suggestion_reaches(
  name: Resolved,
  label: Label,
  named: [TagId],
  catalog: Catalog,
) -> Bool {
  any one in name.meanings {
    is_suggested(one, named, catalog) and reaches(one, label, named, catalog)
  }
}

pub spec fn suggestion_reaches_just(
  name: Resolved,
  label: Label,
  named: [TagId],
  catalog: Catalog,
) -> Bool {
  every other: Label {
    suggestion_reaches(name, other, named, catalog) == (other.rank <= label.rank)
  }
}

pub spec fn suggestion_bars(
  name: Resolved,
  filter: Filter,
  named: [TagId],
  catalog: Catalog,
) -> Bool {
  any one in name.meanings {
    is_suggested(one, named, catalog) and bars(one, filter, named, catalog)
  }
}

// The name calls for this label or a higher one.
pub spec fn calls_for(name: Unresolved, label: Label, named: [TagId], catalog: Catalog) -> Bool {
  by_doubt = if name.reason is :conflicting_clues {
    any one in name.candidates {
      not one.clues.is_empty() and reaches(one.tag, label, named, catalog)
    }
  } else {
    not name.candidates.is_empty()
      and every one in name.candidates { reaches(one.tag, label, named, catalog) }
  }

  by_doubt or any one in name.candidates {
    is_suggested(one.tag, named, catalog) and reaches(one.tag, label, named, catalog)
  }
}

pub spec fn calls_for_just(
  name: Unresolved,
  label: Label,
  named: [TagId],
  catalog: Catalog,
) -> Bool {
  every other: Label {
    calls_for(name, other, named, catalog) == (other.rank <= label.rank)
  }
}

pub spec fn hides(name: Unresolved, filter: Filter, named: [TagId], catalog: Catalog) -> Bool {
  by_doubt = if name.reason is :conflicting_clues {
    any one in name.candidates {
      not one.clues.is_empty() and bars(one.tag, filter, named, catalog)
    }
  } else {
    not name.candidates.is_empty()
      and every one in name.candidates { bars(one.tag, filter, named, catalog) }
  }

  by_doubt or any one in name.candidates {
    is_suggested(one.tag, named, catalog) and bars(one.tag, filter, named, catalog)
  }
}

pub spec fn WorkTags.is_right(self, catalog: Catalog) -> Bool {
  every tag: TagId { @tags.has(tag) == catalog.leads_to(@named, tag) }
}

pub spec fn Effect.is_of(
  self,
  name: Unresolved,
  named: [TagId],
  catalog: Catalog,
  viewers: [Viewer],
) -> Bool {
  @name == name.name
    and calls_for_just(name, @label, named, catalog)
    and @hides.size == viewers.size
    and every at, viewer in viewers { @hides[at] == hides(name, viewer.filter, named, catalog) }
}

pub spec fn Effect.is_of_resolved(
  self,
  name: Resolved,
  named: [TagId],
  catalog: Catalog,
  viewers: [Viewer],
) -> Bool {
  @name == name.name
    and suggestion_reaches_just(name, @label, named, catalog)
    and @hides.size == viewers.size
    and every at, viewer in viewers {
      @hides[at] == suggestion_bars(name, viewer.filter, named, catalog)
    }
}

spec fn Trial.is_of(
  self,
  meaning: TagId,
  named: [TagId],
  catalog: Catalog,
  viewers: [Viewer],
) -> Bool {
  (every other: Label {
    reaches(meaning, other, named, catalog) == (other.rank <= @label.rank)
  })
    and @bars.size == viewers.size
    and every at, viewer in viewers { @bars[at] == bars(meaning, viewer.filter, named, catalog) }
}
