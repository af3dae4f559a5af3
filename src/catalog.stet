// All that the curators maintain. Only this module can edit the tables, so every edit is checked
// here.
part catalog/changes, catalog/cycles, catalog/indexes, catalog/picking, catalog/rule_edits
part catalog/tag_edits, catalog/terms, catalog/viewer_edits
part proofs/outcomes, proofs/picking, proofs/saving

import server/store
import ./changes { Change }
import ./inference {
  Finding, could_supply, infer, is_earlier, is_obeyed, is_right, order_never_matters,
}
import ./names
import ./refusals { Refusal }
import ./rulebook { Rulebook, is_link_of, no_tag_depends_on_its_own_absence, stage_number }
import ./tag_rules { Dependency, Kind, Rule, RuleId }
import ./tags { Id, Tag, TagId }
import ./viewers { Filter, Viewer, ViewerId }

// How many of each a catalog may have. Built-in viewers don't count.
table Quota | most: Int {
  tags      | 200_000
  rules     | 20_000
  viewers   | 50
}

fn Quota.check(self, count: Int) {
  if count > @most { fail refusals.limit_reached(@most, @name) }
}

pub type Catalog {
  pub readonly tags: store.Table<TagId, Tag, store.InMemory, TagIndexes> = store.Table(),
  pub readonly rules: store.Table<RuleId, Rule, store.InMemory, RuleIndexes> = store.Table(),
  filters: store.Table<ViewerId, Filter> = store.Table(),
  pub readonly version: Int = 0,  // Each accepted edit adds one, even if it alters nothing.
}

pub Catalog is store.Tables

pub fn Catalog.new() -> Catalog { Catalog {} }

pub fn Catalog.is_unchanged_since(self, before: Catalog) -> Bool {
  Catalog { tags, rules, filters, version } = self  // A new field won't compile until it's here.
  version == before.version
    and tags.all_changes(before.tags, (_, _, _) => false)
    and rules.all_changes(before.rules, (_, _, _) => false)
    and filters.all_changes(before.filters, (_, _, _) => false)
}

// For a tag that the catalog has named, and so has.
pub fn Catalog.tag(self, id: TagId) -> Tag {
  @tags.get(id) else panic("a tag that's in use can't be removed")
}

// The tags that a name may mean, in the order of their ids. An id means only its own tag, even if
// `names.key` has come to match it with an alias that was saved before.
pub fn Catalog.meanings(self, name: Str) -> List<TagId> {
  key = names.key(name)
  tags = @tags_with_key(key)
  if tags.first_where(id => id == key) is some(id) { [id] } else { tags }
}

fn Catalog.tags_with_key(self, key: Str) -> List<TagId> {
  @tags.all_with_key(it => it.name, key).keys()
}

fn Catalog.check_defined(self, tags: [TagId]) {
  claim succeeds == @defines(tags)

  for tag in tags {
    if not @tags.has(tag) { fail refusals.unknown_tag(tag) }
  }
}

fn Catalog.rules_that_test(self, tag: TagId) -> List<RuleId> {
  claim every id: RuleId {
    if @rules.row(id) is some(rule) and (rule.when.has(tag) or rule.unless.has(tag)) {
      result.has(id)
    }
  }

  @rules.all_with_key(it => it.when, tag).keys()
    + @rules.all_with_key(it => it.paused_when, tag).keys()
    + @rules.all_with_key(it => it.unless, tag).keys()
}

// The built-in viewers, and then the curators' own.
pub fn Catalog.viewers(self) -> List<Viewer> {
  claim every id: ViewerId {
    if @filters.row(id) is some(filter) {
      any one in result { one.id == id and one.filter == filter }
    }
  }

  viewers.built_in() + @filters.all().to_list().map(((id, filter)) => Viewer { id, filter })
}
