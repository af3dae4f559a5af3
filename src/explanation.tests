import random
import tasks
import ./model { Alias, CatalogSketch, Model, WorkSketch }
import ./refusals { Refusal }
import ./samples { Letter, Sketch, allowed_rules, catalog_of, model_tags, rule }
import ./tags { Tag }
import ./viewers { Filter }

test "each tag has its reason, and so has one that was blocked" {
  var catalog = catalog_of([rule("a !d > b"), rule("b !a > c"), rule("f !a > e")])
  catalog.put_tag("a", Tag { aliases: ["エー"] })
  expect explain(catalog, Submission { tags: ["ｴｰ", "謎", "A", "A"], label: :r15 }) == Explanation {
    tags: [
      ExplainedTag {
        tag: "a",
        reason: :named(Named { names: [TypedName { name: "A" }, TypedName { name: "ｴｰ" }] }),
      },
      ExplainedTag {
        tag: "b",
        reason: :inferred(Inferred { rule: "r0", present: ["a"], absent: ["d"] }),
      },
    ],
    unresolved: [Unresolved { name: "謎", reason: :unknown, candidates: [] }],
    blocked: [Blocked { tag: "c", rule: "r1", by: ["a"] }],
    label: Decision { value: :r15, chosen: :r15, raised_by: [] },
    audience: [
      Verdict { viewer: "all_ages", sees: false, hidden_by: [:label(:r15)] },
      Verdict { viewer: "r15", sees: true, hidden_by: [] },
      Verdict { viewer: "r18", sees: true, hidden_by: [] },
      Verdict { viewer: "r18g", sees: true, hidden_by: [] },
    ],
  }
}

fn submit(letters: [Letter]) -> Submission {
  Submission { tags: letters.map(letter => Name(letter.name)), label: :all_ages }
}

type Letters = List<Letter> where it.size <= 100

test "the catalog finds every rule that matters, in any order" (
  sketches: List<Sketch>,
  letters: Letters,
) {
  rules = allowed_rules(sketches)
  catalog = catalog_of(rules)
  explained = explain(catalog, submit(letters))
  expect explained.tags.map(one => "{one.tag}") == model_tags(rules, letters)
  expect explain(catalog, submit(letters.reversed())) == explained

  reordered = explain(catalog_of(rules.reversed()), submit(letters))
  expect reordered.tags.map(one => one.tag) == explained.tags.map(one => one.tag)
}

// The stopped rules reach the ring's tags in one order, and they really follow in the other.
test "a ring of tags that imply each other is explained quickly, with the most rules allowed" {
  set_time_limit(120s)
  var catalog = catalog_of([])
  for i in 0..10_000 { catalog.put_tag("t{i}", Tag {}) }
  for i in 0..10_000 { catalog.put_rule("s{i.zero_pad(4)}", rule("a !b > t{i}")) }
  for i in reverse 0..10_000 { catalog.put_rule("r{i}", rule("t{(i + 1) % 10_000} > t{i}")) }
  work = Submission { tags: ["a", "b", "t0"], label: :all_ages }
  limits = tasks.Limits { cpu: :total(5s) }  // as the routes have
  expect tasks.isolated(limits: limits, () => explain(catalog, work).tags.size) == 10_002
}

test "an inferred tag raises the label, and never lowers it" {
  var catalog = catalog_of([rule("a > b")])
  catalog.put_tag("b", Tag { label: :r18 })
  expect explain(catalog, Submission { tags: ["a"], label: :r15 }).label == Decision {
    value: :r18,
    chosen: :r15,
    raised_by: [Minimum { label: :r18, source: :tag("b") }],
  }

  expect explain(catalog, Submission { tags: ["a"], label: :r18g }).label.value == :r18g
}

test "an unresolved name gets the lowest label that it could mean" {
  var catalog = catalog_of([])
  catalog.put_tag("a", Tag { aliases: ["血"], label: :r18g })
  catalog.put_tag("b", Tag { aliases: ["血"], label: :r15 })
  label = explain(catalog, Submission { tags: ["血", "謎"], label: :all_ages }).label
  expect label.value == :r15
  expect label.raised_by == [Minimum { label: :r15, source: :unresolved_name("血") }]
}

test "100 names of 50 meanings each are all tried within the routes' CPU limit" {
  set_time_limit(120s)
  var catalog = catalog_of([])
  catalog.put_tag("gore", Tag { label: :r18g })
  names = List.filled_by(100, i => Name("名{i.zero_pad(2)}"))
  for i in 0..5_000 {
    catalog.put_tag("t{i}", Tag { aliases: [names[i / 50]] })
    catalog.put_rule("r{i}", rule("t{i} > gore"))
  }

  work = Submission { tags: names, label: :all_ages }
  limits = tasks.Limits { cpu: :total(5s) }
  expect tasks.isolated(limits: limits, () => explain(catalog, work).label) == Decision {
    value: :r18g,
    chosen: :all_ages,
    raised_by: names.map(name => Minimum { label: :r18g, source: :unresolved_name(name) }),
  }
}

test "paused rules don't slow an explanation, however many names it has to try" {
  set_time_limit(120s)
  var catalog = catalog_of(List.filled(20_000, Rule { ..rule("a b c > d"), paused: true }))
  names = List.filled_by(97, i => Name("名{i}"))
  for id in ["e", "f"] {
    for at, name in names { catalog.put_tag("{id}{at}", Tag { aliases: [name] }) }
  }

  work = Submission { tags: names + ["a", "b", "c"], label: :all_ages }
  limits = tasks.Limits { cpu: :total(50ms) }
  expect tasks.isolated(limits: limits, () => explain(catalog, work).tags.size) == 3
}

// レム may mean a, whose series is b, or else f.
fn explain_rem(rules: [Str], other: Name) -> List<ExplainedTag> {
  var catalog = catalog_of(rules.map(text => rule(text)))
  catalog.put_tag("a", Tag { aliases: ["レム"], series: ["b"] })
  catalog.put_tag("f", Tag { aliases: ["レム"] })
  explain(catalog, Submission { tags: ["レム", other], label: :all_ages }).tags
}

test "a series that settled a shared name isn't explained by that name's tag" {
  tags = explain_rem(["a > b", "c > d", "d > b"], "c")
  expect tags[0].reason == :named(Named { names: [TypedName { name: "レム", clues: ["b"] }] })
  expect tags[1].reason == :inferred(Inferred { rule: "r2", present: ["d"], absent: [] })
}

test "a tag that was its own clue is explained by the rule that supplied it" {
  reason = explain_rem(["c > a"], "c")[0].reason
  expect json.encode(reason)
    == `{"kind":"inferred","rule":"r0","present":["c"],"absent":[],`
      + `"names":[{"name":"レム","clues":["a"]}]}`
}

// A tag gets two aliases, so that tags often share one.
type Edit =
  | put_tag(Letter, [Alias; 2], Letter, Label)
  | remove_tag(Letter)
  | put_rule(Letter, Sketch)
  | remove_rule(Letter)
  | set_paused(Letter, Bool)
  | mute(Letter)

fn Edit.apply(self, edit catalog: Catalog) {
  match self {
    :put_tag(id, aliases, series, label) => catalog.put_tag(id.name, Tag {
      aliases: aliases.map(alias => Name(alias.name)),
      series: [series.name],
      label,
    })
    :remove_tag(id) => catalog.remove_tag(id.name)
    :put_rule(id, sketch) => catalog.put_rule(id.name, sketch.to_rule())
    :remove_rule(id) => catalog.remove_rule(id.name)
    :set_paused(id, paused) => _ = catalog.set_paused(id.name, paused)
    :mute(tag) => catalog.put_viewer("picky", Filter { up_to: :r18, muted: [tag.name] })
  }
}

fn typed_names(reason: Reason) -> List<TypedName> {
  match reason {
    :named(named) => named.names
    :inferred(why) => why.names
  }
}

test "after any edits, each name is accounted for once, and each clue is one of the work's tags" (
  edits: List<Edit>,
  letters: [Letter; 2],
) {
  var catalog = catalog_of([])
  names = submit(letters).tags + Alias.all.map(alias => Name(alias.name))
  for one in edits {
    one.apply(edit catalog) catch Refusal(_) { continue }
    explained = explain(catalog, Submission { tags: names, label: :all_ages })
    expect explain(catalog, Submission { tags: names.reversed(), label: :all_ages }) == explained

    var accounted = explained.unresolved.map(unresolved => unresolved.name)
    for tag in explained.tags {
      for typed in typed_names(tag.reason) {
        accounted.push(typed.name)
        expect typed.clues.all(clue => explained.tags.any(other => other.tag == clue))
      }
    }

    expect accounted.sorted() == Set.of(names).keys().sorted()
  }
}

test "names, tags, blocked rules, the label and the audience are the model's" (
  sketch: CatalogSketch,
  works: [WorkSketch; 8],
) {
  model = sketch.to_model()
  catalog = model.to_catalog()
  for work in works.map(one => one.to_submission()) {
    (explained, expected) = (explain(catalog, work), model.explain(work))
    expect explained.unresolved == expected.unresolved
    expect explained.tags.map(one => "{one.tag}") == expected.tags
    expect explained.blocked == expected.blocked
    expect explained.label
      == Decision { value: expected.label, chosen: work.label, raised_by: expected.raised_by }
    expect explained.audience == expected.verdicts

    for one in explained.tags {
      typed = expected.resolved.filter(name => name.tag == one.tag)
      expect typed_names(one.reason)
        == typed.map(name => TypedName { name: name.name, clues: name.clues })

      // A shared name is the reason only for a tag that wasn't certain without it.
      expect (one.reason is :named(_))
        == typed.any(name => name.clues.is_empty() or not name.clues.has(one.tag))
    }
  }
}

// This asks only what the service would say if the artist typed a meaning's id in the name's place.
test "leaving a name in doubt never shows a work to a viewer who'd be spared it once it's settled" (
  sketch: CatalogSketch,
  ids: [Letter?; 2],
) {
  catalog = sketch.to_model().to_catalog()
  plain = submit(ids.filter_map(id => id))
  for alias in Alias.all {
    doubtful = explain(catalog, Submission { ..plain, tags: plain.tags + [Name(alias.name)] })
    [name] = doubtful.unresolved else continue
    if name.reason is :unknown { continue }

    settled = name.candidates.map(one => {
      (one, explain(catalog, Submission { ..plain, tags: plain.tags + [Name(one.tag)] }))
    })

    expect settled.any(((_, work)) => work.label.value.rank <= doubtful.label.value.rank)
    for at, verdict in doubtful.audience {
      if not verdict.sees { continue }
      expect settled.any(((_, work)) => work.audience[at].sees)
      expect settled.all(((meaning, work)) => meaning.clues.is_empty() or work.audience[at].sees)
    }
  }
}

// Reads an explanation as an artist would, accepting a reason only once all that it cites has been.
fn believable(tags: [ExplainedTag]) -> Set<TagId> {
  var accepted = Set<TagId>()
  for _ in tags {
    for one in tags {
      is_founded = match one.reason {
        :inferred(why) => why.present.all(tag => accepted.has(tag))
        :named(named) => named.names.any(typed => typed.clues.all(clue => accepted.has(clue)))
      }

      if is_founded { accepted.add(one.tag) }
    }
  }

  accepted
}

test "every tag's reason leads back to what the artist typed or left out" (
  sketch: CatalogSketch,
  works: [WorkSketch; 8],
) {
  catalog = sketch.to_model().to_catalog()
  for work in works {
    tags = explain(catalog, work.to_submission()).tags
    expect believable(tags) == Set.of(tags.map(one => one.tag))
  }
}

// A rule's position gives it its id, so shuffling changes the ids as well as the order of saving.
test "the order of the rules doesn't change how shared names are settled, or what follows" (
  sketch: CatalogSketch,
  works: [WorkSketch; 8],
  seed: u64,
) {
  model = sketch.to_model()
  var rules = copy model.rules, rng = random.new(seed)
  rng.shuffle(edit rules)
  (catalog, shuffled) = (model.to_catalog(), Model { ..model, rules }.to_catalog())
  for work in works.map(one => one.to_submission()) {
    (first, second) = (explain(catalog, work), explain(shuffled, work))
    expect first.tags.map(one => one.tag) == second.tags.map(one => one.tag)
    expect first.unresolved == second.unresolved
    expect first.label == second.label and first.audience == second.audience
  }
}

test "a whole explanation is the same whether a rule is paused or deleted" (
  sketch: CatalogSketch,
  works: [WorkSketch; 4],
) {
  catalog = sketch.to_model().to_catalog()
  for (id, one) in catalog.rules.all().to_list() {
    var paused = copy catalog, deleted = copy catalog
    paused.put_rule(id, Rule { ..one, paused: true })
    deleted.remove_rule(id)
    for work in works.map(sent => sent.to_submission()) {
      expect explain(paused, work) == explain(deleted, work)
    }
  }
}
