// Defines and deletes one tag at a time.
part of catalog

const max_meanings = 50

pub fn Catalog.put_tag(edit self, id: TagId, take tag: Tag) {
  claim if (old self).has_no_missing_tag() { @has_no_missing_tag() }

  is_new = not @tags.has(id)
  if is_new { Quota.tags.check(@tags.size() + 1) }

  @check_tag(id, tag, is_new)
  @tags.put(id, tag)
  @version += 1
}

// Tags may share an alias. They never share an id, so an artist can always say just which they
// mean.
fn Catalog.check_tag(self, id: TagId, tag: Tag, is_new: Bool) {
  claim if succeeds { @defines_other_series(id, tag) }

  @check_defined(tag.series.filter(series => series != id))
  for key in tag.name_keys(id) {
    // Only an older build can have saved an alias that matches a saved id, and it's ignored.
    if key == id and not is_new { continue }

    others = @tags_with_key(key).filter(other => other != id)
    if others.any(other => key == other or key == id) { fail refusals.alias_is_an_id(key) }
    if others.size >= max_meanings {
      fail refusals.limit_reached(max_meanings, "tags named {key}")
    }
  }
}

pub fn Catalog.remove_tag(edit self, id: TagId) {
  claim if (old self).has_no_missing_tag() { @has_no_missing_tag() }

  @check_unused(id)
  @tags.remove(id)
  @version += 1
}

fn Catalog.check_unused(self, id: TagId) {
  claim if succeeds { @is_unused(id) }

  rules = @rules_that_test(id) + @rules.all_with_key(it => it.then, id).keys()
  if rules.first() is some(rule) { fail refusals.tag_in_use(id, "the rule {rule}") }

  characters = @tags.all_with_key(it => it.series, id).keys().filter(other => other != id)
  if characters.first() is some(character) { fail refusals.tag_in_use(id, "the tag {character}") }

  if @viewers().first_where(one => one.filter.muted.has(id)) is some(viewer) {
    fail refusals.tag_in_use(id, "the viewer {viewer.id}")
  }
}
