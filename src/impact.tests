import json
import ./changes { Change }
import ./model { CatalogSketch, Model, WorkSketch }
import ./names { Name }
import ./samples { Letter, Sketch, allowed_rules, catalog_of, has_tag_that_needs_own_absence, rule }
import ./tags { Tag }
import ./viewers { Filter }
import ./tag_rules

// The tag e is for adults, and one viewer mutes the tag f.
fn moderated(rules: [tag_rules.Rule]) -> Catalog {
  var catalog = catalog_of(rules)
  catalog.put_tag("e", Tag { label: :r18 })
  catalog.put_viewer("no_f", Filter { up_to: :r18g, muted: ["f"] })
  catalog
}

test "one rule can hide a work from some viewers and reveal it to others" {
  rules = [rule("a !f > e"), rule("a > f")]
  work = Submission { tags: ["a"], label: :r15 }
  expect of_rule(moderated(rules[..1]), moderated(rules), work) == Impact {
    hidden_from: [Verdict { viewer: "no_f", sees: false, hidden_by: [:muted_tag("f")] }],
    revealed_to: ["r15"],
    gained_tags: ["f"],
    lost_tags: ["e"],
    label_before: :r18,
    label_after: :r15,
  }
}

test "a work that's already hidden isn't listed" {
  work = Submission { tags: ["a"], label: :r18 }
  expect of_rule(moderated([]), moderated([rule("a > e")]), work) is none
}

test "adding or replacing a rule has the model's impact, with shared names and any labels" (
  sketch: CatalogSketch,
  other_rules: List<Sketch>,
  proposal: Sketch,
  works: [WorkSketch; 4],
  ids: [Letter; 2],
) {
  set_time_limit(120s)

  // A sketch has at most eight rules, and a work's always has aliases, so these go beyond both.
  model = each(sketch.to_model(), Model { ..sketch.to_model(), rules: allowed_rules(other_rules) })
  plain = Submission { tags: ids.map(id => Name(id.name)), label: :all_ages }

  current = model.to_catalog()
  for at in 0..=model.rules.size {
    rules = model.rules[..at] + [proposal.to_rule()] + model.rules[min(at + 1, model.rules.size)..]
    if has_tag_that_needs_own_absence(rules) { continue }

    var proposed = copy current
    proposed.put_rule("r{at}", proposal.to_rule())
    for work in works.map(one => one.to_submission()) + [plain] {
      (before, after) = (model.explain(work), Model { ..model, rules }.explain(work))
      found = of_rule(current, proposed, work)
      expect (found is none) == (before.audience == after.audience)

      impact = found else continue
      expect impact.hidden_from.map(one => "{one.viewer}")
        == only_in(before.audience, after.audience)
      expect impact.revealed_to.map(id => "{id}") == only_in(after.audience, before.audience)
      expect impact.gained_tags.map(id => "{id}") == only_in(after.tags, before.tags)
      expect impact.lost_tags.map(id => "{id}") == only_in(before.tags, after.tags)
      expect (impact.label_before, impact.label_after) == (before.label, after.label)
    }
  }
}

test "any change has the model's impact, whether it adds, edits or deletes a viewer" (
  sketches: [CatalogSketch; 2],
  works: [WorkSketch; 4],
) {
  (was, will_be) = (sketches[0].to_model(), sketches[1].to_model())
  (is_added, is_deleted) = each((false, false), (true, false), (false, true))
  var current = was.to_catalog()
  if is_added { current.remove_viewer("picky") }
  var proposed = current.after(will_be.to_change(was.rules.size))
  if is_deleted { proposed.remove_viewer("picky") }

  for work in works.map(one => one.to_submission()) {
    var before = was.explain(work), after = will_be.explain(work)
    if is_added { before.audience.push_unique("picky") }
    if is_deleted {
      before.audience.retain(id => id != "picky")
      after.audience.retain(id => id != "picky")
    }

    names_before = before.unresolved.map(one => "{one.name}")
    names_after = after.unresolved.map(one => "{one.name}")
    same_audience = before.audience == after.audience
    found = of_change(current, proposed, work, :all)
    expect of_change(current, proposed, work, :audience) == if same_audience { none } else { found }
    expect (found is none)
      == (same_audience
        and before.tags == after.tags
        and Set.of(names_before) == Set.of(names_after))

    listed = found else continue
    impact = listed.common.value
    expect impact.hidden_from
      == after.verdicts.filter(one => only_in(before.audience, after.audience).has(one.viewer))
    expect impact.revealed_to.map(id => "{id}") == only_in(after.audience, before.audience)
    expect impact.gained_tags.map(id => "{id}") == only_in(after.tags, before.tags)
    expect impact.lost_tags.map(id => "{id}") == only_in(before.tags, after.tags)
    expect (impact.label_before, impact.label_after) == (before.label, after.label)
    expect listed.newly_unresolved.map(name => "{name}") == only_in(names_after, names_before)
    expect listed.newly_resolved.map(name => "{name}") == only_in(names_before, names_after)
  }
}

test "a name that stays unresolved for another reason is in neither list" {
  current = moderated([])
  shared = json.decode<Change>(`{"tags":{"a":{"aliases":["レム"]},"b":{"aliases":["レム"]}}}`)
  work = Submission { tags: ["レム"], label: :all_ages }
  expect of_change(current, current.after(shared), work, :all) is none
}

test "each spelling of a name that resolves is listed as typed, even if no tag is gained" {
  current = moderated([])
  proposed = current.after(json.decode<Change>(`{"tags":{"a":{"aliases":["レム"]}}}`))
  work = Submission { tags: ["ﾚﾑ", "a", "レム", "ﾚﾑ"], label: :all_ages }
  expect of_change(current, proposed, work, :all)?.newly_resolved == ["レム", "ﾚﾑ"]
  expect of_change(proposed, current, work, :all)?.newly_unresolved == ["レム", "ﾚﾑ"]
}

fn only_in(ids: [Text], others: [Text]) -> List<Text> { ids.filter(id => not others.has(id)) }
