// What a rule or a change would do to one work.
import format { Flat }
import json { Json }
import ./catalog { Catalog }
import ./explanation { Explanation, Submission, explain, lists }
import ./labels { Label }
import ./names { Name }
import ./tags { TagId }
import ./viewers { Verdict, ViewerId }

// Which works to list: those whose audience would change, or also those whose tags or unresolved
// names would.
pub type Show = audience | all

pub data Impact is Json {
  hidden_from: List<Verdict>,
  // A new tag can stop a rule that needed its absence, so a rule can also reveal a work.
  revealed_to: List<ViewerId>,
  gained_tags: List<TagId>,
  lost_tags: List<TagId>,
  label_before: Label,
  label_after: Label,
}

// A change can edit tags too, and so alter which names resolve.
pub data ChangeImpact is Json {
  common: Flat<Impact>,
  newly_unresolved: List<Name>,
  newly_resolved: List<Name>,
}

// A weight counts the tags, viewers and labels that lists cite, with each name counted as several.
pub trait Weighted { weight(self) -> Int }

// A name can take eight times as many bytes as an id.
const name_weight = 8

pub Impact is Weighted {
  fn weight(self) -> Int {
    hidden = @hidden_from.sum(verdict => {
      1 + verdict.hidden_by.sum(reason => match reason {
        :label(_) | :muted_tag(_) => 1
        :unresolved_name(_) | :shared_name(_) => name_weight
      })
    })

    @gained_tags.size + @lost_tags.size + @revealed_to.size + hidden
  }
}

pub ChangeImpact is Weighted {
  fn weight(self) -> Int {
    @common.value.weight() + (@newly_unresolved.size + @newly_resolved.size) * name_weight
  }
}

// Viewers are matched by id. One who's new counts as having seen the work.
spec fn saw(before: [Verdict], viewer: ViewerId) -> Bool {
  not any verdict in before { verdict.viewer == viewer and not verdict.sees }
}

spec fn has_same_audience(before: Explanation, after: Explanation) -> Bool {
  every verdict in after.audience { verdict.sees == saw(before.audience, verdict.viewer) }
}

spec fn is_unresolved(name: Name, work: Explanation) -> Bool {
  any one in work.unresolved { one.name == name }
}

spec fn has_same_tags_and_names(before: Explanation, after: Explanation) -> Bool {
  (every tag: TagId { lists(before.tags, tag) == lists(after.tags, tag) })
    and every name: Name { is_unresolved(name, before) == is_unresolved(name, after) }
}

// The work is hidden from just those who saw it and no longer would, and revealed to just those who
// didn't see it and now would.
spec fn are_right_viewers(
  hidden_from: [Verdict],
  revealed_to: [ViewerId],
  before: [Verdict],
  after: [Verdict],
) -> Bool {
  (every verdict: Verdict {
    hidden_from.has(verdict)
      == (after.has(verdict) and not verdict.sees and saw(before, verdict.viewer))
  })
    and every viewer: ViewerId {
      revealed_to.has(viewer)
        == (not saw(before, viewer) and any one in after { one.viewer == viewer and one.sees })
    }
}

spec fn has_just_tags_only_in(tags: [TagId], one: Explanation, other: Explanation) -> Bool {
  every tag: TagId {
    tags.has(tag) == (lists(one.tags, tag) and not lists(other.tags, tag))
  }
}

spec fn has_just_names_only_in(names: [Name], one: Explanation, other: Explanation) -> Bool {
  every name: Name {
    names.has(name) == (is_unresolved(name, one) and not is_unresolved(name, other))
  }
}

spec fn is_impact(impact: Impact, before: Explanation, after: Explanation) -> Bool {
  are_right_viewers(impact.hidden_from, impact.revealed_to, before.audience, after.audience)
    and has_just_tags_only_in(impact.gained_tags, after, before)
    and has_just_tags_only_in(impact.lost_tags, before, after)
    and impact.label_before == before.label.value
    and impact.label_after == after.label.value
}

spec fn is_change_impact(impact: ChangeImpact, before: Explanation, after: Explanation) -> Bool {
  is_impact(impact.common.value, before, after)
    and has_just_names_only_in(impact.newly_unresolved, after, before)
    and has_just_names_only_in(impact.newly_resolved, before, after)
}

// Returns none if the same viewers would see the work.
pub fn of_rule(current: Catalog, proposed: Catalog, work: Submission) -> Impact? {
  spec was = explain(current, work)
  spec will_be = explain(proposed, work)
  claim (result is none) == has_same_audience(was, will_be)
  claim if result is some(impact) { is_impact(impact, was, will_be) }

  (before, after) = (explain(current, work), explain(proposed, work))
  shift = compare_audiences(before, after)
  if shift.is_empty() { none } else { Impact.of(shift, before, after) }
}

// Returns none if the work isn't to be listed.
pub fn of_change(
  current: Catalog,
  proposed: Catalog,
  work: Submission,
  show: Show,
) -> ChangeImpact? {
  spec was = explain(current, work)
  spec will_be = explain(proposed, work)
  claim (result is none)
    == (has_same_audience(was, will_be)
      and (show is :audience or has_same_tags_and_names(was, will_be)))

  claim if result is some(found) { is_change_impact(found, was, will_be) }

  (before, after) = (explain(current, work), explain(proposed, work))
  shift = compare_audiences(before, after)
  match show {
    :audience => if shift.is_empty() { none } else { ChangeImpact.of(shift, before, after) }
    :all => {
      impact = ChangeImpact.of(shift, before, after)
      proof is_empty_just_if_same(impact, before, after)
      if impact.is_empty() { none } else { impact }
    }
  }
}

// How a work's audience would change. It's worked out first, since the rest of an impact costs
// more, and most works aren't listed.
data Shift { hidden_from: List<Verdict>, revealed_to: List<ViewerId> }

fn Shift.is_empty(self) -> Bool { @hidden_from.is_empty() and @revealed_to.is_empty() }

fn compare_audiences(before: Explanation, after: Explanation) -> Shift {
  claim result.is_empty() == has_same_audience(before, after)
  claim are_right_viewers(result.hidden_from, result.revealed_to, before.audience, after.audience)

  // An added viewer isn't among these, and so counts as having seen the work.
  barred = Set.of(before.audience.filter_map(one => if one.sees { none } else { one.viewer }))
  prove every viewer: ViewerId { barred.has(viewer) == not saw(before.audience, viewer) }
  hidden_from = after.audience.filter(one => not one.sees and not barred.has(one.viewer))
  revealed_to =
    after.audience.filter(one => one.sees and barred.has(one.viewer)).map(one => one.viewer)
  Shift { hidden_from, revealed_to }
}

fn Impact.of(take shift: Shift, before: Explanation, after: Explanation) -> Impact {
  Shift { hidden_from, revealed_to } = take shift
  Impact {
    hidden_from,
    revealed_to,
    gained_tags: tags_only_in(after, before),
    lost_tags: tags_only_in(before, after),
    label_before: before.label.value,
    label_after: after.label.value,
  }
}

fn ChangeImpact.of(take shift: Shift, before: Explanation, after: Explanation) -> ChangeImpact {
  ChangeImpact {
    common: Flat(Impact.of(shift, before, after)),
    newly_unresolved: unresolved_only_in(after, before),
    newly_resolved: unresolved_only_in(before, after),
  }
}

fn ChangeImpact.is_empty(self) -> Bool {
  common = @common.value
  common.hidden_from.is_empty()
    and common.revealed_to.is_empty()
    and common.gained_tags.is_empty()
    and common.lost_tags.is_empty()
    and @newly_unresolved.is_empty()
    and @newly_resolved.is_empty()
}

proof fn is_empty_just_if_same(impact: ChangeImpact, before: Explanation, after: Explanation) {
  require is_change_impact(impact, before, after)
  claim impact.is_empty()
    == (has_same_audience(before, after) and has_same_tags_and_names(before, after))

  // The first item of any list shows that the two differ.
  common = impact.common.value
  if common.hidden_from.first() is some(verdict) { prove common.hidden_from.has(verdict) }
  if common.revealed_to.first() is some(viewer) { prove common.revealed_to.has(viewer) }
  if common.gained_tags.first() is some(tag) {
    prove lists(after.tags, tag) != lists(before.tags, tag)
  }

  if common.lost_tags.first() is some(tag) {
    prove lists(after.tags, tag) != lists(before.tags, tag)
  }

  if impact.newly_unresolved.first() is some(name) {
    prove is_unresolved(name, after) != is_unresolved(name, before)
  }

  if impact.newly_resolved.first() is some(name) {
    prove is_unresolved(name, after) != is_unresolved(name, before)
  }
}

fn tags_only_in(one: Explanation, other: Explanation) -> List<TagId> {
  claim has_just_tags_only_in(result, one, other)

  others = Set.of(other.tags.map(explained => explained.tag))
  one.tags.map(explained => explained.tag).filter(tag => not others.has(tag))
}

fn unresolved_only_in(one: Explanation, other: Explanation) -> List<Name> {
  claim has_just_names_only_in(result, one, other)

  others = Set.of(other.unresolved.map(unresolved => unresolved.name))
  one.unresolved.map(unresolved => unresolved.name).filter(name => not others.has(name))
}
