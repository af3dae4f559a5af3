// Works out what an unresolved shared name does to a work, by trying each of its meanings.
part meaning_terms, proofs/judging

import ./catalog { Catalog, inference_is_exact, reordering_leads_alike }
import ./inference { infer }
import ./labels { Label }
import ./names { Name }
import ./resolution { Unresolved }
import ./tags { TagId }
import ./viewers { Filter, Viewer }

// `named` has the tags that the work's other names resolved to, and `tags` all that it has.
pub data WorkTags { named: List<TagId>, tags: Set<TagId> }

// The label that a name calls for, and whether it hides the work from each viewer.
pub data Effect { name: Name, label: Label, hides: List<Bool> }

// A meaning's label, and whether it bars each viewer.
data Trial { label: Label, bars: List<Bool> }

// Each shared name is tried on its own, while the others stay as they are.
pub fn effects_of(
  names: [Unresolved],
  work: WorkTags,
  catalog: Catalog,
  viewers: [Viewer],
) -> List<Effect> {
  proved require work.is_right(catalog)
  claim every effect in result {
    any name in names { effect.is_of(name, work.named, catalog, viewers) }
  }

  claim every name in names {
    name.candidates.is_empty()
      or any effect in result { effect.is_of(name, work.named, catalog, viewers) }
  }

  names.filter_map(name => effect_of(name, work, catalog, viewers))
}

// Returns none for an unknown name.
fn effect_of(name: Unresolved, work: WorkTags, catalog: Catalog, viewers: [Viewer]) -> Effect? {
  proved require work.is_right(catalog)
  claim (result is none) == name.candidates.is_empty()
  claim if result is some(effect) { effect.is_of(name, work.named, catalog, viewers) }

  if name.candidates.is_empty() { return none }

  // A crossover may show any meaning that has a clue. Otherwise only what all would do is sure.
  if name.reason is :conflicting_clues {
    meanings = name.candidates.filter(one => not one.clues.is_empty()).map(one => one.tag)
    trials = try_each(meanings, work, catalog, viewers)
    highest = trials.max_by(one => one.label.rank) else panic("clues conflict, so there are some")
    hides = List.filled_by(viewers.size, at => trials.any(one => one.bars[at]))
    Effect { name: name.name, label: highest.label, hides }
  } else {
    trials = try_each(name.candidates.map(one => one.tag), work, catalog, viewers)
    lowest = trials.min_by(one => one.label.rank) else panic("the name has meanings")
    hides = List.filled_by(viewers.size, at => trials.all(one => one.bars[at]))
    Effect { name: name.name, label: lowest.label, hides }
  }
}

// Picking and staging the rules takes much longer than applying them, so the meanings share a book.
fn try_each(meanings: [TagId], work: WorkTags, catalog: Catalog, viewers: [Viewer]) -> List<Trial> {
  proved require work.is_right(catalog)
  claim result.size == meanings.size
  claim every at, meaning in meanings { result[at].is_of(meaning, work.named, catalog, viewers) }

  book = catalog.rulebook_for(work.named + meanings, :any_rule)
  meanings.map(meaning => {
    given = (copy work.named) + [meaning]
    found = infer(book, given)
    proof inference_is_exact(catalog, book, work.named + meanings, given, found)
    brought = Set.of(found.keys().filter(tag => tag == meaning or not work.tags.has(tag)))
    prove every tag: TagId {
      brought.has(tag) == brings(meaning, tag, work.named, catalog)
    }

    trial = trial_of(brought, catalog, viewers)
    prove trial.is_of(meaning, work.named, catalog, viewers)
    trial
  })
}

fn trial_of(brought: Set<TagId>, catalog: Catalog, viewers: [Viewer]) -> Trial {
  claim any tag in brought { label_of(catalog, tag) == result.label }
  claim every tag in brought { label_of(catalog, tag).rank <= result.label.rank }
  claim result.bars.size == viewers.size and every at, viewer in viewers {
    result.bars[at]
      == (result.label.rank > viewer.filter.up_to.rank
        or any tag in viewer.filter.muted { brought.has(tag) })
  }

  label = brought.keys().map(tag => catalog.tag(tag).label).max_by(one => one.rank)
    else panic("a meaning brings its own tag")
  Trial { label, bars: viewers.map(viewer => not viewer.judge(label, brought, []).sees) }
}
