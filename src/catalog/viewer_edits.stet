// Defines and deletes one sample viewer at a time.
part of catalog

pub fn Catalog.put_viewer(edit self, id: ViewerId, take filter: Filter) {
  claim if (old self).has_no_missing_tag() { @has_no_missing_tag() }

  check_not_built_in(id)
  if not @filters.has(id) { Quota.viewers.check(@filters.size() + 1) }
  @check_defined(filter.muted)
  @filters.put(id, filter)
  @version += 1
}

pub fn Catalog.remove_viewer(edit self, id: ViewerId) {
  claim if (old self).has_no_missing_tag() { @has_no_missing_tag() }

  check_not_built_in(id)
  @filters.remove(id)
  @version += 1
}

fn check_not_built_in(id: ViewerId) {
  if viewers.built_in().any(viewer => viewer.id == id) { fail refusals.built_in(id) }
}
