// What a change to the catalog would do to one work's audience.
import json { Json }
import ./catalog { Catalog }
import ./explanation { Explanation, Submission, explain, lists }
import ./labels { Label }
import ./tags { TagId }
import ./viewers { Verdict, ViewerId }

pub data Impact is Json {
  hidden_from: List<Verdict>,
  // A new tag can stop a rule that needed its absence, so a rule can also reveal a work.
  revealed_to: List<ViewerId>,
  gained_tags: List<TagId>,
  lost_tags: List<TagId>,
  label_before: Label,
  label_after: Label,
}

// A name can take eight times as many bytes as an id.
const name_weight = 8

// How many tags, viewers and labels its lists cite, with each name counted as several.
pub fn Impact.weight(self) -> Int {
  @gained_tags.size + @lost_tags.size + @revealed_to.size + @hidden_from.sum(verdict => {
    1 + verdict.hidden_by.sum(reason => if reason is :unresolved_name(_) { name_weight } else { 1 })
  })
}

spec fn has_same_audience(before: Explanation, after: Explanation) -> Bool {
  before.audience.size == after.audience.size
    and every at, verdict in after.audience { verdict.sees == before.audience[at].sees }
}

// The work is hidden from just those who saw it and no longer would, and revealed to just those who
// didn't see it and now would.
spec fn has_right_viewers(impact: Impact, before: [Verdict], after: [Verdict]) -> Bool {
  before.size == after.size
    and (every at, verdict in after {
      if before[at].sees and not verdict.sees { impact.hidden_from.has(verdict) }
    })
    and (every hidden in impact.hidden_from {
      not hidden.sees and any at, verdict in after { verdict == hidden and before[at].sees }
    })
    and (every at, verdict in after {
      if verdict.sees and not before[at].sees { impact.revealed_to.has(verdict.viewer) }
    })
    and every viewer in impact.revealed_to {
      any at, verdict in after {
        verdict.viewer == viewer and verdict.sees and not before[at].sees
      }
    }
}

spec fn has_just_tags_only_in(tags: [TagId], one: Explanation, other: Explanation) -> Bool {
  every tag: TagId {
    tags.has(tag) == (lists(one.tags, tag) and not lists(other.tags, tag))
  }
}

spec fn is_impact(found: Impact?, before: Explanation, after: Explanation) -> Bool {
  impact = found else return has_same_audience(before, after)
  not has_same_audience(before, after)
    and has_right_viewers(impact, before.audience, after.audience)
    and has_just_tags_only_in(impact.gained_tags, after, before)
    and has_just_tags_only_in(impact.lost_tags, before, after)
    and impact.label_before == before.label.value
    and impact.label_after == after.label.value
}

// Returns none if the same viewers would see the work. Both catalogs have the same viewers.
pub fn of_change(current: Catalog, proposed: Catalog, work: Submission) -> Impact? {
  claim is_impact(result, explain(current, work), explain(proposed, work))

  compare(explain(current, work), explain(proposed, work))
}

fn compare(before: Explanation, after: Explanation) -> Impact? {
  require before.audience.size == after.audience.size
  claim is_impact(result, before, after)

  var hidden_from = List<Verdict>(), revealed_to = List<ViewerId>()
  for at, verdict in after.audience {
    if verdict.sees == before.audience[at].sees { continue }
    if verdict.sees { revealed_to.push(verdict.viewer) } else { hidden_from.push(verdict) }
  }

  if hidden_from.is_empty() and revealed_to.is_empty() { return none }
  Impact {
    hidden_from,
    revealed_to,
    gained_tags: tags_only_in(after, before),
    lost_tags: tags_only_in(before, after),
    label_before: before.label.value,
    label_after: after.label.value,
  }
}

fn tags_only_in(one: Explanation, other: Explanation) -> List<TagId> {
  claim has_just_tags_only_in(result, one, other)

  others = Set.of(other.tags.map(explained => explained.tag))
  one.tags.map(explained => explained.tag).filter(tag => not others.has(tag))
}
