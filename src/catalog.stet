// All that the curators maintain. Only this module can edit the tables, so every edit is checked
// here.
part catalog/changes, catalog/indexes, catalog/picking, catalog/terms
part proofs/outcomes, proofs/picking, proofs/saving

import server/store
import ./changes { Change }
import ./inference {
  Finding, could_supply, infer, is_earlier, is_obeyed, is_right, order_never_matters,
}
import ./names
import ./refusals { Refusal }
import ./rulebook { Rulebook, is_link_of, no_tag_depends_on_its_own_absence, stage_number }
import ./tag_rules { Dependency, Kind, Rule, RuleId }
import ./tags { Id, Tag, TagId }
import ./viewers { Filter, Viewer, ViewerId }

const max_tags = 200_000
const max_meanings = 50
const max_rules = 20_000
const max_viewers = 50

pub type Catalog {
  pub readonly tags: store.Table<TagId, Tag, store.InMemory, TagIndexes> = store.Table(),
  pub readonly rules: store.Table<RuleId, Rule, store.InMemory, RuleIndexes> = store.Table(),
  filters: store.Table<ViewerId, Filter> = store.Table(),
  pub readonly version: Int = 0,  // Each accepted edit adds one, even if it alters nothing.
}

pub Catalog is store.Tables

pub fn Catalog.new() -> Catalog { Catalog {} }

pub fn Catalog.is_unchanged_since(self, before: Catalog) -> Bool {
  Catalog { tags, rules, filters, version } = self  // A new field won't compile until it's here.
  version == before.version
    and tags.all_changes(before.tags, (_, _, _) => false)
    and rules.all_changes(before.rules, (_, _, _) => false)
    and filters.all_changes(before.filters, (_, _, _) => false)
}

// For a tag that the catalog has named, and so has.
pub fn Catalog.tag(self, id: TagId) -> Tag {
  @tags.get(id) else panic("a tag that's in use can't be removed")
}

// The tags that a name may mean, in the order of their ids. An id means only its own tag, even if
// `names.key` has come to match it with an alias that was saved before.
pub fn Catalog.meanings(self, name: Str) -> List<TagId> {
  key = names.key(name)
  tags = @tags_with_key(key)
  if tags.first_where(id => id == key) is some(id) { [id] } else { tags }
}

fn Catalog.tags_with_key(self, key: Str) -> List<TagId> {
  @tags.all_with_key(it => it.name, key).keys()
}

pub fn Catalog.put_tag(edit self, id: TagId, take tag: Tag) {
  claim if (old self).has_no_missing_tag() { @has_no_missing_tag() }

  is_new = not @tags.has(id)
  if is_new and @tags.size() >= max_tags { fail refusals.limit_reached(max_tags, "tags") }

  @check_tag(id, tag, is_new)
  @tags.put(id, tag)
  @version += 1
}

// Tags may share an alias. They never share an id, so an artist can always say just which they
// mean.
fn Catalog.check_tag(self, id: TagId, tag: Tag, is_new: Bool) {
  claim if succeeds { @defines_other_series(id, tag) }

  @check_defined(tag.series.filter(series => series != id))
  for key in tag.name_keys(id) {
    // Only an older build can have saved an alias that matches a saved id, and it's ignored.
    if key == id and not is_new { continue }

    others = @tags_with_key(key).filter(other => other != id)
    if others.any(other => key == other or key == id) { fail refusals.alias_is_an_id(key) }
    if others.size >= max_meanings {
      fail refusals.limit_reached(max_meanings, "tags named {key}")
    }
  }
}

pub fn Catalog.remove_tag(edit self, id: TagId) {
  claim if (old self).has_no_missing_tag() { @has_no_missing_tag() }

  @check_unused(id)
  @tags.remove(id)
  @version += 1
}

fn Catalog.check_unused(self, id: TagId) {
  claim if succeeds { @is_unused(id) }

  rules = @rules_that_test(id) + @rules.all_with_key(it => it.then, id).keys()
  if rules.first() is some(rule) { fail refusals.tag_in_use(id, "the rule {rule}") }

  characters = @tags.all_with_key(it => it.series, id).keys().filter(other => other != id)
  if characters.first() is some(character) { fail refusals.tag_in_use(id, "the tag {character}") }

  if @viewers().first_where(one => one.filter.muted.has(id)) is some(viewer) {
    fail refusals.tag_in_use(id, "the viewer {viewer.id}")
  }
}

fn Catalog.check_defined(self, tags: [TagId]) {
  claim succeeds == @defines(tags)

  for tag in tags {
    if not @tags.has(tag) { fail refusals.unknown_tag(tag) }
  }
}

// Adds a rule, or replaces the one with this id.
pub fn Catalog.put_rule(edit self, id: RuleId, take rule: Rule) {
  claim if (old self).has_no_missing_tag() { @has_no_missing_tag() }
  claim if (old self).has_no_cycle() { @has_no_cycle() }
  claim if fails { identical(self, old self) }
  claim if succeeds {
    @rules.row(id) == old rule and @rules.differs_only_at(old @rules, id)
  }

  claim identical(self, Catalog { ..old self, rules: @rules, version: @version })

  if not @rules.has(id) and @rules.size() >= max_rules {
    fail refusals.limit_reached(max_rules, "rules")
  }

  @check_defined(rule.tags())

  // The saved rules have no cycle, so a new one has to lead from this rule's tag back to this rule.
  var affected = @rules_affected_by(rule.then)
  spec (before, new, reached) = (self, rule, affected)
  affected[id] = rule
  _book = Rulebook.of(affected) catch cycle { fail refusals.depends_on_own_absence(cycle) }

  @rules.put(id, rule)
  @version += 1
  prove if before.has_no_cycle() { @has_no_cycle() } by {
    prove every chain: List<Dependency> { not @has_cycle(chain) } by {
      checking_affected_rules_is_enough(before, self, id, new, reached, _book, chain)
    }
  }
}

// Pauses or resumes a rule, and returns it, or none if there's no such rule. Edits are checked
// against paused rules too, so there's nothing to check here.
pub fn Catalog.set_paused(edit self, id: RuleId, paused: Bool) -> Rule? {
  claim if (old self).has_no_missing_tag() { @has_no_missing_tag() }
  claim if (old self).has_no_cycle() { @has_no_cycle() }
  claim match (old @rules).row(id) {
    some(was) => result == Rule { ..was, paused } and @version == old @version + 1
    none => result is none and identical(self, old self)
  }

  claim @rules.row(id) == result and @rules.differs_only_at(old @rules, id)
  claim identical(self, Catalog { ..old self, rules: @rules, version: @version })

  rule = Rule { ..try @rules.get(id), paused }
  @rules.put(id, rule)
  @version += 1
  rule
}

pub fn Catalog.remove_rule(edit self, id: RuleId) {
  claim if (old self).has_no_missing_tag() { @has_no_missing_tag() }
  claim if (old self).has_no_cycle() { @has_no_cycle() }
  claim @lacks_just_rule(id, old self)

  @rules.remove(id)
  @version += 1
}

fn Catalog.rules_that_test(self, tag: TagId) -> List<RuleId> {
  claim every id: RuleId {
    if @rules.row(id) is some(rule) and (rule.when.has(tag) or rule.unless.has(tag)) {
      result.has(id)
    }
  }

  @rules.all_with_key(it => it.when, tag).keys()
    + @rules.all_with_key(it => it.paused_when, tag).keys()
    + @rules.all_with_key(it => it.unless, tag).keys()
}

// The rules that depend on whether a work has this tag, directly or through others.
fn Catalog.rules_affected_by(self, tag: TagId) -> Map<RuleId, Rule> {
  claim @has_dependents_in(result, tag)

  var affected = Map<RuleId, Rule>(), seen = Set<TagId>(), waiting = Deque<TagId>()
  waiting.push_back(tag)
  while waiting.pop_front() is some(condition) {
    invariant @is_all_reached(tag, affected, seen, waiting.items())
    invariant @has_testers(affected, seen, [])

    if not seen.add(condition) { continue }
    testers = @rules_that_test(condition)
    for at, id in testers {
      invariant @is_all_reached(tag, affected, seen, waiting.items())
      invariant @has_testers(affected, seen, testers[at..])

      if affected.has(id) { continue }
      rule = @rules.get(id) else panic("an index has only saved rules")
      waiting.push_back(rule.then)
      affected[id] = rule
    }
  }

  affected
}

// The built-in viewers, and then the curators' own.
pub fn Catalog.viewers(self) -> List<Viewer> {
  claim every id: ViewerId {
    if @filters.row(id) is some(filter) {
      any one in result { one.id == id and one.filter == filter }
    }
  }

  viewers.built_in() + @filters.all().to_list().map(((id, filter)) => Viewer { id, filter })
}

pub fn Catalog.put_viewer(edit self, id: ViewerId, take filter: Filter) {
  claim if (old self).has_no_missing_tag() { @has_no_missing_tag() }

  check_not_built_in(id)
  if not @filters.has(id) and @filters.size() >= max_viewers {
    fail refusals.limit_reached(max_viewers, "viewers")
  }

  @check_defined(filter.muted)
  @filters.put(id, filter)
  @version += 1
}

pub fn Catalog.remove_viewer(edit self, id: ViewerId) {
  claim if (old self).has_no_missing_tag() { @has_no_missing_tag() }

  check_not_built_in(id)
  @filters.remove(id)
  @version += 1
}

fn check_not_built_in(id: ViewerId) {
  if viewers.built_in().any(viewer => viewer.id == id) { fail refusals.built_in(id) }
}
