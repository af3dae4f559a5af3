// Makes all of a change's edits, and then judges the catalog that they leave.
part of catalog

// Returns the catalog that the change would leave, or fails with the reason to refuse it.
pub fn Catalog.after(self, change: Change) -> Catalog {
  if change.version is some(version) and version != @version { fail refusals.stale(@version) }
  @check_ids(change)

  next = @with_edits(change)
  next.check_counts(change, self)
  next.check_definitions(change)

  // The change's own definitions have passed, so a use that's found now is in one that it left
  // alone.
  next.check_deletions(change)
  next.check_no_cycle(change)
  next
}

// Each edit is to something that may be changed, and deletes only what's there.
fn Catalog.check_ids(self, change: Change) {
  for id, tag in change.tags {
    if tag is none and not @tags.has(id) { fail refusals.not_found(:tag(id)) }
  }

  for id, rule in change.rules {
    if rule is none and not @rules.has(id) { fail refusals.not_found(:rule(id)) }
  }

  for id, filter in change.viewers {
    check_not_built_in(id) catch refusal { fail refusal.blaming(:viewer(id)) }
    if filter is none and not @filters.has(id) { fail refusals.not_found(:viewer(id)) }
  }
}

fn Catalog.with_edits(self, change: Change) -> Catalog {
  var next = copy self
  for id, definition in change.tags {
    if definition is some(tag) { next.tags.put(id, tag) } else { next.tags.remove(id) }
  }

  for id, definition in change.rules {
    if definition is some(rule) { next.rules.put(id, rule) } else { next.rules.remove(id) }
  }

  for id, definition in change.viewers {
    if definition is some(filter) { next.filters.put(id, filter) } else { next.filters.remove(id) }
  }

  next.version += 1
  next
}

// Only an edit that adds something can be to blame for there being too many.
fn Catalog.check_counts(self, change: Change, before: Catalog) {
  for id, _ in change.tags {
    if @tags.size() > max_tags and not before.tags.has(id) {
      fail refusals.limit_reached(max_tags, "tags").blaming(:tag(id))
    }
  }

  for id, _ in change.rules {
    if @rules.size() > max_rules and not before.rules.has(id) {
      fail refusals.limit_reached(max_rules, "rules").blaming(:rule(id))
    }
  }

  for id, _ in change.viewers {
    if @filters.size() > max_viewers and not before.filters.has(id) {
      fail refusals.limit_reached(max_viewers, "viewers").blaming(:viewer(id))
    }
  }
}

fn Catalog.check_definitions(self, change: Change) {
  for id, definition in change.tags {
    tag = definition else continue
    @check_tag(id, tag) catch refusal { fail refusal.blaming(:tag(id)) }
  }

  for id, definition in change.rules {
    rule = definition else continue
    @check_defined(rule.tags()) catch refusal { fail refusal.blaming(:rule(id)) }
  }

  for id, definition in change.viewers {
    filter = definition else continue
    @check_defined(filter.muted) catch refusal { fail refusal.blaming(:viewer(id)) }
  }
}

fn Catalog.check_deletions(self, change: Change) {
  for id, tag in change.tags {
    if tag is none {
      @check_unused(id) catch refusal { fail refusal.blaming(:tag(id)) }
    }
  }
}

// One pass over all the rules serves for any number of new ones.
fn Catalog.check_no_cycle(self, change: Change) {
  if change.rules.all((_, rule) => rule is none) { return }

  _ = Rulebook.of(@rules.all().to_map()) catch cycle {
    link = cycle.chain.first_where(one => change.rules.has(one.rule))
      else panic("the saved rules have no cycle")
    fail refusals.depends_on_own_absence(cycle).blaming(:rule(link.rule))
  }
}
