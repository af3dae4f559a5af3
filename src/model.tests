// A slow model of a whole explanation, written from README.md and NOTES.md. It has no indexes,
// stages or rulebooks, and calls none of the code that it checks.
import ./catalog { Catalog }
import ./changes { Change }
import ./explanation { Blocked, Submission }
import ./labels { Label, Minimum }
import ./names { Name }
import ./resolution { Candidate, Resolved, Unresolved }
import ./samples { Letter, Sketch, allowed_rules, catalog_of, model_tags }
import ./tag_rules { Rule, RuleId }
import ./tags { Tag, TagId }
import ./viewers { Filter, Obstacle, Verdict, ViewerId }

// There are few aliases, so that tags often share one.
pub type Alias = sakura | rem | ram

pub data TagSketch { alias: Alias, other_alias: Alias?, series: [Letter?; 2], label: Label }

// There's a tag for each letter, and one viewer besides the built-in ones.
pub data CatalogSketch {
  tags: [TagSketch; 6],
  rules: [Sketch; 8],
  up_to: Label,
  muted: [Letter; 2],
}

pub data WorkSketch { ids: [Letter?; 2], aliases: [Alias; 2], label: Label }

pub fn WorkSketch.to_submission(self) -> Submission {
  names = @ids.filter_map(id => id?.name) + @aliases.map(alias => alias.name)
  Submission { tags: names.map(name => Name(name)), label: @label }
}

// Each tag's position is its letter's, and each rule's gives it its id.
pub data Model { tags: List<Tag>, rules: List<Rule>, filter: Filter }

pub fn CatalogSketch.to_model(self) -> Model {
  tags = @tags.map(tag => Tag {
    aliases: [some(tag.alias), tag.other_alias].filter_map(alias => Name((try alias).name)),
    series: tag.series.filter_map(series => TagId((try series).name)),
    label: tag.label,
  })

  Model {
    tags,
    rules: allowed_rules(@rules),
    filter: Filter { up_to: @up_to, muted: @muted.map(tag => TagId(tag.name)) },
  }
}

pub fn Model.to_catalog(self) -> Catalog {
  var catalog = catalog_of(@rules)
  for letter in Letter.all { catalog.put_tag(letter.name, @tags[Int(letter)]) }
  catalog.put_viewer("picky", @filter)
  catalog
}

// Turns an empty catalog, or that of a model with this many rules, into this model's.
pub fn Model.to_change(self, rule_count: Size) -> Change {
  var tags = Map<TagId, Tag?>(), rules = Map<RuleId, Rule?>()
  for at, tag in @tags { tags[Letter.all[at].name] = tag }
  for at in 0..max(rule_count, @rules.size) { rules["r{at}"] = @rules.get(at) }
  Change { tags, rules, viewers: Map.of_pairs([(ViewerId("picky"), some(@filter))]) }
}

fn letter_of(id: Str) -> Letter { Letter.from_name(id) else panic("each tag is a letter") }

fn Model.tag(self, id: Str) -> Tag { @tags[Int(letter_of(id))] }

fn Model.meanings(self, name: Name) -> List<TagId> {
  Letter.all
    .map(letter => TagId(letter.name))
    .filter(id => id == name or @tag(id).aliases.has(name))
}

// What a work should get. Each list is in the order that an explanation has it.
pub data Expected {
  resolved: List<Resolved> = [],
  unresolved: List<Unresolved> = [],
  tags: List<Text> = [],
  blocked: List<Blocked> = [],
  label: Label,
  raised_by: List<Minimum> = [],
  verdicts: List<Verdict> = [],
  audience: List<Text> = [],  // The viewers who see it.
}

pub fn Model.explain(self, work: Submission) -> Expected {
  var expected = Expected { label: work.label }
  @settle_names(Set.of(work.tags).keys().sorted(), edit expected)
  tags = model_tags(@rules, expected.resolved.map(one => letter_of(one.tag)))
  expected.tags = tags

  for at, rule in @rules {
    if rule.paused { continue }
    by = rule.unless.filter(tag => tags.has(tag))
    if rule.when.all(tag => tags.has(tag)) and not by.is_empty() and not tags.has(rule.then) {
      expected.blocked.push(Blocked { tag: rule.then, rule: "r{at}", by })
    }
  }

  @raise_label(work.label, edit expected)
  for limit in Label.all {
    expected.verdicts.push(@judge(limit.name, Filter { up_to: limit }, expected))
  }

  expected.verdicts.push(@judge("picky", @filter, expected))
  expected.audience = expected.verdicts.filter(one => one.sees).map(one => "{one.viewer}")
  expected
}

fn Model.settle_names(self, names: [Name], edit expected: Expected) {
  // Clues come from names with one meaning, and from rules that have no `unless`.
  plain = names.filter(name => @meanings(name).size == 1).map(name => letter_of(@meanings(name)[0]))
  clues = model_tags(@rules.filter(rule => rule.unless.is_empty()), plain)

  for name in names {
    meanings = @meanings(name)
    candidates = meanings.map(tag => {
      Candidate { tag, clues: ([tag] + @tag(tag).series).filter(clue => clues.has(clue)) }
    })

    backed = candidates.filter(candidate => candidate.clues.size > 0)
    match (candidates.size, backed.size) {
      (0, _) => expected.unresolved.push(Unresolved { name, reason: :unknown })
      (1, _) => expected.resolved.push(Resolved { name, meanings, tag: candidates[0].tag })
      (_, 0) => expected.unresolved.push(Unresolved { name, reason: :no_clue, candidates })
      (_, 1) => expected.resolved.push(Resolved {
        name,
        meanings,
        tag: backed[0].tag,
        clues: backed[0].clues,
      })
      else => expected.unresolved.push(Unresolved { name, reason: :conflicting_clues, candidates })
    }
  }

  // Names that need no clues are listed before the shared ones.
  expected.resolved.sort_by(one => not one.clues.is_empty())
  expected.unresolved.sort_by(one => not one.candidates.is_empty())
}

// Labels are compared by their positions here, so that a slip in their ranks would show.
fn Model.raise_label(self, chosen: Label, edit expected: Expected) {
  var minimums = expected.tags.map(tag => Minimum { label: @tag(tag).label, source: :tag(tag) })
  for one in expected.unresolved {
    labels = @brought_by(one, expected).map(tags => @highest_label(tags))
    label = match one.reason {
      :unknown => none
      :no_clue => Label.all.first_where(label => labels.has(label))
      :conflicting_clues => Label.all.last_where(label => labels.has(label))
    }

    least = label else continue
    suggested = @brought_by_suggested(one.name, expected).map(tags => @highest_label(tags))
    highest = Label.all.last_where(other => other == least or suggested.has(other)) else continue
    minimums.push(Minimum { label: highest, source: :unresolved_name(one.name) })
  }

  for one in expected.resolved {
    brought = @brought_by_suggested(one.name, expected).flat_map(tags => tags)
    if brought.is_empty() { continue }
    minimums.push(Minimum { label: @highest_label(brought), source: :shared_name(one.name) })
  }

  expected.raised_by = minimums.filter(minimum => Int(minimum.label) > Int(chosen))
  for minimum in expected.raised_by {
    if Int(minimum.label) > Int(expected.label) { expected.label = minimum.label }
  }
}

fn Model.brings(self, meaning: TagId, expected: Expected) -> List<Text> {
  named = expected.resolved.map(one => letter_of(one.tag))
  model_tags(@rules, named + [letter_of(meaning)])
    .filter(tag => tag == meaning or not expected.tags.has(tag))
}

// The tags that each meaning brings, for those meanings that count by their clues.
fn Model.brought_by(self, name: Unresolved, expected: Expected) -> List<List<Text>> {
  name.candidates
    .filter(one => name.reason is :no_clue or one.clues.size > 0)
    .map(meaning => @brings(meaning.tag, expected))
}

fn Model.brought_by_suggested(self, name: Name, expected: Expected) -> List<List<Text>> {
  @meanings(name)
    .filter(meaning => not expected.tags.has(meaning))
    .filter(meaning => @tag(meaning).series.any(series => expected.tags.has(series)))
    .map(meaning => @brings(meaning, expected))
}

fn Model.bars(self, brought: [Text], filter: Filter) -> Bool {
  Int(@highest_label(brought)) > Int(filter.up_to) or filter.muted.any(tag => brought.has(tag))
}

fn Model.highest_label(self, tags: [Text]) -> Label {
  Label.all.last_where(label => tags.any(tag => @tag(tag).label == label))
    else panic("a meaning brings its own tag")
}

fn Model.judge(self, viewer: Str, filter: Filter, expected: Expected) -> Verdict {
  var hidden_by = List<Obstacle>()
  for tag in filter.muted {
    if expected.tags.has(tag) { hidden_by.push_unique(:muted_tag(tag)) }
  }

  for name in expected.unresolved {
    bars = @brought_by(name, expected).map(tags => @bars(tags, filter))
    hides = match name.reason {
      :unknown => false
      :no_clue => not bars.has(false)
      :conflicting_clues => bars.has(true)
    }

    if hides or @brought_by_suggested(name.name, expected).any(tags => @bars(tags, filter)) {
      hidden_by.push(:unresolved_name(name.name))
    }
  }

  for name in expected.resolved {
    if @brought_by_suggested(name.name, expected).any(tags => @bars(tags, filter)) {
      hidden_by.push(:shared_name(name.name))
    }
  }

  if Int(expected.label) > Int(filter.up_to) { hidden_by.push(:label(expected.label)) }
  Verdict { viewer, sees: hidden_by.is_empty(), hidden_by }
}
