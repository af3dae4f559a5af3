// Makes all of a change's edits, and then judges the catalog that they leave.
part of catalog

// Returns the catalog that the change would leave, or fails with the reason to refuse it.
pub fn Catalog.after(self, change: Change) -> Catalog {
  claim if change.version is some(version) and version != @version {
    fails Refusal { error: :stale, at: none, .. }
  }

  claim if succeeds { result.has_just_edits(change, self) }
  claim if succeeds and @has_no_cycle() { result.has_no_cycle() }
  claim if succeeds and @has_no_missing_tag() { result.has_no_missing_tag() }

  if change.version is some(version) and version != @version { fail refusals.stale(@version) }
  @check_ids(change)

  next = @with_edits(change)
  next.check_counts(change, self)
  next.check_definitions(change, self)

  // The change's own definitions have passed, so a use that's found now is in one that it left
  // alone.
  next.check_deletions(change)
  next.check_no_cycle(change)

  next
}

// It's `before` with all of the change's edits and no others, at the next version.
spec fn Catalog.has_just_edits(self, change: Change, before: Catalog) -> Bool {
  @version == before.version + 1
    and (every id: TagId {
      @tags.row(id) == if change.tags.has(id) { change.tags[id] } else { before.tags.row(id) }
    })
    and (every id: RuleId {
      @rules.row(id) == if change.rules.has(id) { change.rules[id] } else { before.rules.row(id) }
    })
    and every id: ViewerId {
      @filters.row(id)
        == if change.viewers.has(id) { change.viewers[id] } else { before.filters.row(id) }
    }
}

// Each edit is to something that may be changed, and deletes only what's there.
fn Catalog.check_ids(self, change: Change) {
  for id, tag in change.tags {
    if tag is none and not @tags.has(id) { fail refusals.not_found(:tag(id)) }
  }

  for id, rule in change.rules {
    if rule is none and not @rules.has(id) { fail refusals.not_found(:rule(id)) }
  }

  for id, filter in change.viewers {
    check_not_built_in(id) catch refusal { fail refusal.blaming(:viewer(id)) }
    if filter is none and not @filters.has(id) { fail refusals.not_found(:viewer(id)) }
  }
}

fn Catalog.with_edits(self, change: Change) -> Catalog {
  claim result.has_just_edits(change, self)

  var next = copy self
  apply(edit next.tags, change.tags)
  apply(edit next.rules, change.rules)
  apply(edit next.filters, change.viewers)
  next.version += 1
  next
}

fn apply<V: Copy + Owned + Equal, By: store.Indexes<Id, V>>(
  edit table: store.Table<Id, V, store.InMemory, By>,
  edits: Map<Id, V?>,
) {
  claim every id: Id {
    table.row(id) == if edits.has(id) { edits[id] } else { (old table).row(id) }
  }

  for id, definition in edits {
    if definition is some(row) { table.put(id, row) } else { table.remove(id) }
  }
}

// If there are too many, the first edit that adds one is to blame.
fn Catalog.check_counts(self, change: Change, before: Catalog) {
  Quota.tags.check(@tags.size()) catch refusal {
    if first_added(change.tags, before.tags) is some(id) { fail refusal.blaming(:tag(id)) }
  }

  Quota.rules.check(@rules.size()) catch refusal {
    if first_added(change.rules, before.rules) is some(id) { fail refusal.blaming(:rule(id)) }
  }

  Quota.viewers.check(@filters.size()) catch refusal {
    if first_added(change.viewers, before.filters) is some(id) { fail refusal.blaming(:viewer(id)) }
  }
}

fn first_added<V: Copy + Owned + Equal, By: store.Indexes<Id, V>>(
  edits: Map<Id, V?>,
  table: store.Table<Id, V, store.InMemory, By>,
) -> Id? {
  edits.keys().first_where(id => not table.has(id))
}

spec fn Catalog.defines_tags_in(self, change: Change) -> Bool {
  (every id, one in change.tags {
    if one is some(tag) { @defines_other_series(id, tag) }
  })
    and (every _, one in change.rules {
      if one is some(rule) { @defines_tags_of(rule) }
    })
    and every _, one in change.viewers {
      if one is some(filter) { @defines(filter.muted) }
    }
}

fn Catalog.check_definitions(self, change: Change, before: Catalog) {
  claim if succeeds { @defines_tags_in(change) }

  for id, definition in change.tags {
    tag = definition else continue
    @check_tag(id, tag, before) catch refusal { fail refusal.blaming(:tag(id)) }
  }

  for id, definition in change.rules {
    rule = definition else continue
    @check_defined(rule.tags()) catch refusal { fail refusal.blaming(:rule(id)) }
  }

  for id, definition in change.viewers {
    filter = definition else continue
    @check_defined(filter.muted) catch refusal { fail refusal.blaming(:viewer(id)) }
  }
}

fn Catalog.check_deletions(self, change: Change) {
  claim if succeeds {
    every id, tag in change.tags { tag is not none or @is_unused(id) }
  }

  for id, tag in change.tags {
    if tag is none {
      @check_unused(id) catch refusal { fail refusal.blaming(:tag(id)) }
    }
  }
}
