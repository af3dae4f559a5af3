import ./catalog { Catalog }
import ./names { Name }
import ./refusals { Code, Refusal }
import ./samples { Letter, Sketch, catalog_of, has_tag_that_needs_own_absence, rule }

fn change(text: Str) -> Change { json.decode<Change>(text) }

fn fault_of(catalog: Catalog, text: Str) -> (Code, EditId?)? {
  _ = catalog.after(change(text)) catch Refusal(refusal) { return (refusal.error, refusal.at) }
  none
}

test "a stale change is refused ahead of any other fault" {
  catalog = catalog_of([])
  expect fault_of(catalog, `{"version":5,"viewers":{"r15":null}}`) == (:stale, none)
  expect fault_of(catalog, `{"version":7,"tags":{"x":{}}}`) == (:stale, none)
  expect catalog.after(change(`{"version":6,"tags":{"x":{},"y":{}}}`)).version == 7
}

test "two tags can swap an id for an alias" {
  var catalog = Catalog()
  catalog.put_tag("cat", Tag { aliases: ["neko"] })
  swapped = catalog.after(change(`{"tags":{"neko":{"aliases":["cat"]},"cat":null}}`))
  expect swapped.meanings("cat") == ["neko"] and catalog.meanings("cat") == ["cat"]
}

test "a name with 50 meanings can trade one for another" {
  var catalog = Catalog()
  for i in 0..50 { catalog.put_tag("s{i}", Tag { aliases: ["さくら"] }) }
  expect fault_of(catalog, `{"tags":{"x":{},"new":{"aliases":["さくら"]}}}`)
    == (:limit_reached, :tag("new"))
  expect fault_of(catalog, `{"tags":{"new":{"aliases":["さくら"]},"s0":{}}}`) is none
}

test "a full catalog takes a change that deletes as much as it adds, and blames an addition" {
  set_time_limit(120s)
  var catalog = Catalog()
  for i in 0..200_000 { catalog.put_tag("x{i}", Tag {}) }
  for i in 0..20_000 { catalog.put_rule("x{i}", rule("x8 > x9")) }
  for i in 0..50 { catalog.put_viewer("x{i}", Filter { up_to: :r15 }) }

  kinds: List<(Text, Text, EditId)> = [
    ("tags", `{}`, :tag("new")),
    ("rules", `{"when":["x8"],"then":"x9"}`, :rule("new")),
    ("viewers", `{"up_to":"r18"}`, :viewer("new")),
  ]

  for (kind, definition, added) in kinds {
    edits = "\"x0\":{definition},\"new\":{definition}"
    expect fault_of(catalog, "\{\"{kind}\":\{{edits}}}") == (:limit_reached, added)
    expect fault_of(catalog, "\{\"{kind}\":\{{edits},\"x1\":null}}") is none
  }
}

// A slow model of a catalog, written from README.md and NOTES.md. It has no indexes, and looks at
// every definition for every fault.
data Listing { tags: Map<TagId, Tag>, rules: Map<RuleId, Rule>, viewers: Map<ViewerId, Filter> }

fn Listing.of(catalog: Catalog) -> Listing {
  Listing {
    tags: catalog.tags.all().to_map(),
    rules: catalog.rules.all().to_map(),
    viewers: Map.of(catalog.viewers(), one => (one.id, one.filter)),
  }
}

fn edited<T: Copy + Owned>(saved: Map<TagId, T>, edits: Map<TagId, T?>) -> Map<TagId, T> {
  kept = saved.filter_map((id, one) => if edits.has(id) { none } else { (id, one) })
  Map.of_pairs(kept + edits.filter_map((id, one) => (id, try one)))
}

fn Listing.after(self, edits: Change) -> Listing {
  Listing {
    tags: edited(@tags, edits.tags),
    rules: edited(@rules, edits.rules),
    viewers: edited(@viewers, edits.viewers),
  }
}

// Each definition, with the tags that it names.
fn Listing.definitions(self) -> List<(EditId, List<TagId>)> {
  var found = List<(EditId, List<TagId>)>()
  for id, tag in @tags { found.push((:tag(id), tag.series)) }
  for id, one in @rules { found.push((:rule(id), one.when + one.unless + [one.then])) }
  for id, filter in @viewers { found.push((:viewer(id), filter.muted)) }
  found
}

// Each fault that a refusal may give, with each edit that it may blame.
fn Listing.faults(self, edits: Change) -> List<(Code, EditId?)> {
  next = @after(edits)
  ids = edits.tags.map((id, _) => EditId.tag(id))
    + edits.rules.map((id, _) => EditId.rule(id))
    + edits.viewers.map((id, _) => EditId.viewer(id))

  var faults = List<(Code, EditId?)>()
  for id in ids {
    if id == :viewer("r15") { faults.push((:built_in, id)) }
    if not (@definitions() + next.definitions()).any(one => one.0 == id) {
      faults.push((:not_found, id))
    }

    if id is :rule(_) and has_tag_that_needs_own_absence(next.rules.values()) {
      faults.push((:depends_on_own_absence, id))
    }
  }

  for (id, named) in next.definitions() {
    for missing in named.filter(tag => not next.tags.has(tag)) {
      faults.push(if ids.has(id) { (:unknown_tag, id) } else { (:tag_in_use, :tag(missing)) })
    }
  }

  for id, tag in next.tags {
    for other, _ in next.tags {
      if other != id and tag.aliases.any(alias => alias == other) {
        faults.extend([(:alias_is_an_id, :tag(id)), (:alias_is_an_id, :tag(other))])
      }
    }
  }

  faults.filter(((_, at)) => ids.any(id => at == id))
}

type Sample = kids | teen | r15
data AliasAndSeries { alias: Letter?, series: Letter? }
type EditSketch = tag(Letter, AliasAndSeries?) | rule(Letter, Sketch?) | viewer(Sample, Letter?)

fn change_of(sketches: [EditSketch]) -> Change {
  var tags = Map<TagId, Tag?>(), rules = Map<RuleId, Rule?>(), viewers = Map<ViewerId, Filter?>()
  for sketch in sketches {
    match sketch {
      :tag(id, tag) => tags[id.name] = tag.map(one => Tag {
        aliases: [one.alias].filter_map(alias => Name((try alias).name)),
        series: [one.series].filter_map(series => TagId((try series).name)),
      })
      :rule(id, one) => rules[id.name] = one?.to_rule()
      :viewer(id, muted) =>
        viewers[id.name] = muted.map(tag => Filter { up_to: :r18, muted: [tag.name] })
    }
  }

  Change { tags, rules, viewers }
}

test "after any changes, the catalog is the model's, and a refusal gives one of its faults" (
  sketches: [EditSketch; 60],
) {
  var catalog = catalog_of([])
  for group in sketches.chunks(each(1, 2, 3, 5)) {
    (edits, model) = (change_of(group), Listing.of(catalog))
    faults = model.faults(edits)
    catalog = catalog.after(edits) catch refusal {
      expect faults.has((refusal.error, refusal.at))
      expect (refusal.cycle is not none) == (refusal.error is :depends_on_own_absence)
      if refusal.cycle is some(chain) { expect chain.any(link => refusal.at == :rule(link.rule)) }
      continue
    }

    expect faults.is_empty() and Listing.of(catalog) == model.after(edits)
  }
}
