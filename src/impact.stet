// What a change to the catalog would do to one work's audience.
import json { Json }
import ./catalog { Catalog }
import ./explanation { Explanation, Submission, explain }
import ./labels { Label }
import ./tags { TagId }
import ./viewers { Verdict, ViewerId }

pub data Impact is Json {
  hidden_from: List<Verdict>,
  // A new tag can stop a rule that needed its absence, so a rule can also reveal a work.
  revealed_to: List<ViewerId>,
  gained_tags: List<TagId>,
  lost_tags: List<TagId>,
  label_before: Label,
  label_after: Label,
}

// Returns none if the same viewers would see the work. Both catalogs have the same viewers.
pub fn of_change(current: Catalog, proposed: Catalog, work: Submission) -> Impact? {
  compare(explain(current, work), explain(proposed, work))
}

fn compare(before: Explanation, after: Explanation) -> Impact? {
  require before.audience.size == after.audience.size
  claim (result is none)
    == every at, verdict in after.audience { verdict.sees == before.audience[at].sees }
  claim if result is some(impact) {
    every at, verdict in after.audience {
      if before.audience[at].sees and not verdict.sees { impact.hidden_from.has(verdict) }
    }
  }

  claim if result is some(impact) {
    every hidden in impact.hidden_from {
      not hidden.sees
        and any at, verdict in after.audience { verdict == hidden and before.audience[at].sees }
    }
  }

  var hidden_from = List<Verdict>(), revealed_to = List<ViewerId>()
  for at, verdict in after.audience {
    if verdict.sees == before.audience[at].sees { continue }
    if verdict.sees { revealed_to.push(verdict.viewer) } else { hidden_from.push(verdict) }
  }

  if hidden_from.is_empty() and revealed_to.is_empty() { return none }
  Impact {
    hidden_from,
    revealed_to,
    gained_tags: tags_only_in(after, before),
    lost_tags: tags_only_in(before, after),
    label_before: before.label.value,
    label_after: after.label.value,
  }
}

fn tags_only_in(one: Explanation, other: Explanation) -> List<TagId> {
  others = Set.of(other.tags.map(explained => explained.tag))
  one.tags.map(explained => explained.tag).filter(tag => not others.has(tag))
}
