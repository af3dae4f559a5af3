// Defines and deletes one tag at a time.
part of catalog

const max_meanings = 50

pub fn Catalog.put_tag(edit self, id: TagId, take tag: Tag) {
  claim if (old self).has_no_missing_tag() { @has_no_missing_tag() }

  if not @tags.has(id) { Quota.tags.check(@tags.size() + 1) }
  @check_tag(id, tag, before: self)
  @tags.put(id, tag)
  @version += 1
}

// Tags may share an alias. They never share an id, so an artist can always say just which they
// mean. `before` is the catalog without this edit, or without the change that it's part of.
fn Catalog.check_tag(self, id: TagId, tag: Tag, before: Catalog) {
  claim if succeeds { @defines_other_series(id, tag) }

  @check_defined(tag.series.filter(series => series != id))
  for key in tag.name_keys(id) {
    if key == id { @check_id(id, before) } else { @check_alias(key, id) }
  }
}

// A new tag can't take another's alias as its id. A saved tag already has its id, and `meanings`
// ignores any alias that has come to match it.
fn Catalog.check_id(self, id: TagId, before: Catalog) {
  if not before.tags.has(id) and @tags_with_key(id).any(other => other != id) {
    fail refusals.alias_is_an_id(id)
  }
}

// An alias can't be another tag's id, or give a name too many meanings.
fn Catalog.check_alias(self, key: Str, owner: TagId) {
  others = @tags_with_key(key).filter(other => other != owner)
  if others.any(other => other == key) { fail refusals.alias_is_an_id(key) }
  if others.size >= max_meanings {
    fail refusals.limit_reached(max_meanings, "tags named {key}")
  }
}

pub fn Catalog.remove_tag(edit self, id: TagId) {
  claim if (old self).has_no_missing_tag() { @has_no_missing_tag() }

  @check_unused(id)
  @tags.remove(id)
  @version += 1
}

fn Catalog.check_unused(self, id: TagId) {
  claim if succeeds { @is_unused(id) }

  rules = @rules_that_test(id) + @rules.all_with_key(it => it.then, id).keys()
  if rules.first() is some(rule) { fail refusals.tag_in_use(id, "the rule {rule}") }

  characters = @tags.all_with_key(it => it.series, id).keys().filter(other => other != id)
  if characters.first() is some(character) { fail refusals.tag_in_use(id, "the tag {character}") }

  if @viewers().first_where(one => one.filter.muted.has(id)) is some(viewer) {
    fail refusals.tag_in_use(id, "the viewer {viewer.id}")
  }
}
