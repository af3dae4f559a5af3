// Works out what a shared name does to a work, by trying meanings that it didn't resolve to.
part meaning_terms, proofs/judging

import ./catalog { Catalog, inference_is_exact, reordering_leads_alike }
import ./inference { infer }
import ./labels { Label }
import ./names { Citation, Name }
import ./resolution { Outcome, Resolution, Unresolved, outcomes_of }
import ./tags { TagId }
import ./viewers { Filter, Viewer }

// `named` has the tags that the work's names resolved to, and `tags` all that it has.
pub data WorkTags { named: List<TagId>, tags: Set<TagId> }

fn WorkTags.suggests(self, meaning: TagId, catalog: Catalog) -> Bool {
  claim if @is_right(catalog) { result == is_suggested(meaning, @named, catalog) }

  not @tags.has(meaning) and catalog.tag(meaning).series.any(series => @tags.has(series))
}

// The label that a name calls for, and whether it hides the work from each viewer.
pub data Effect { name: Citation, label: Label, hides: List<Bool> }

// A meaning's label, and whether it bars each viewer.
data Trial { label: Label, bars: List<Bool> }

// Each shared name is tried on its own, while the others stay as they are.
pub fn effects_of(
  resolution: Resolution,
  work: WorkTags,
  catalog: Catalog,
  viewers: [Viewer],
) -> List<Effect> {
  spec names = outcomes_of(resolution.unresolved, resolution.resolved)
  proved require work.is_right(catalog)
  proved require every name in resolution.unresolved { name.has_true_doubt() }
  proved require every name in resolution.resolved {
    name.meanings.has(name.tag) and work.tags.has(name.tag)
  }

  claim every effect in result {
    any name in names { effect.is_of(name, work.named, catalog, viewers) }
  }

  claim every name in names {
    not has_effect(name, work.named, catalog)
      or any effect in result { effect.is_of(name, work.named, catalog, viewers) }
  }

  shared = resolution.shared_names()

  // The work has the tag of a name with one meaning, so that's never suggested.
  prove every name in names {
    shared.has(name) or not has_effect(name, work.named, catalog)
  }

  prove every name in shared { names.has(name) }
  shared.filter_map(name => effect_of(name, work, catalog, viewers))
}

fn effect_of(name: Outcome, work: WorkTags, catalog: Catalog, viewers: [Viewer]) -> Effect? {
  proved require work.is_right(catalog) and has_true_doubt(name)
  claim (result is not none) == has_effect(name, work.named, catalog)
  claim if result is some(effect) { effect.is_of(name, work.named, catalog, viewers) }

  // A name with no clue also does what all its meanings would. But a likely meaning is one of
  // those, and so does at least that much. The others needn't be tried.
  likely = likely_meanings(name, work, catalog)
  if not likely.is_empty() {
    return effect_of_any(name.citation(), likely, work, catalog, viewers)
  }

  :unresolved(doubt) = name else return none
  if doubt.candidates.is_empty() { return none }
  effect_of_all(name.citation(), doubt.candidates.map(one => one.tag), work, catalog, viewers)
}

// The meanings that the work may well show, though the name didn't resolve to them. Not every
// series that a work ends up with was a clue, so even a name that resolved can have some.
fn likely_meanings(name: Outcome, work: WorkTags, catalog: Catalog) -> List<TagId> {
  proved require work.is_right(catalog) and has_true_doubt(name)
  claim every meaning: TagId {
    result.has(meaning) == is_likely(meaning, name, work.named, catalog)
  }

  match name {
    :resolved(one) => one.meanings.filter(meaning => work.suggests(meaning, catalog))
    :unresolved(one) => one.candidates
      .filter(meaning => not meaning.clues.is_empty() or work.suggests(meaning.tag, catalog))
      .map(meaning => meaning.tag)
  }
}

// The name does all that any of these meanings would.
fn effect_of_any(
  name: Citation,
  meanings: [TagId],
  work: WorkTags,
  catalog: Catalog,
  viewers: [Viewer],
) -> Effect {
  proved require work.is_right(catalog) and not meanings.is_empty()
  claim result.name == name
  claim every label: Label {
    (label.rank <= result.label.rank)
      == any one in meanings { reaches(one, label, work.named, catalog) }
  }

  claim result.hides.size == viewers.size and every at, viewer in viewers {
    result.hides[at] == any one in meanings { bars(one, viewer.filter, work.named, catalog) }
  }

  trials = try_each(meanings, work, catalog, viewers)
  highest = trials.max_by(one => one.label.rank) else panic("there are meanings")
  hides = List.filled_by(viewers.size, at => trials.any(one => one.bars[at]))
  Effect { name, label: highest.label, hides }
}

// The name does only what all of these meanings would.
fn effect_of_all(
  name: Citation,
  meanings: [TagId],
  work: WorkTags,
  catalog: Catalog,
  viewers: [Viewer],
) -> Effect {
  proved require work.is_right(catalog) and not meanings.is_empty()
  claim result.name == name
  claim every label: Label {
    (label.rank <= result.label.rank)
      == every one in meanings { reaches(one, label, work.named, catalog) }
  }

  claim result.hides.size == viewers.size and every at, viewer in viewers {
    result.hides[at] == every one in meanings { bars(one, viewer.filter, work.named, catalog) }
  }

  trials = try_each(meanings, work, catalog, viewers)
  lowest = trials.min_by(one => one.label.rank) else panic("there are meanings")
  hides = List.filled_by(viewers.size, at => trials.all(one => one.bars[at]))
  Effect { name, label: lowest.label, hides }
}

// Picking and staging the rules takes much longer than applying them, so the meanings share a book.
fn try_each(meanings: [TagId], work: WorkTags, catalog: Catalog, viewers: [Viewer]) -> List<Trial> {
  proved require work.is_right(catalog)
  claim result.size == meanings.size
  claim every at, meaning in meanings { result[at].is_of(meaning, work.named, catalog, viewers) }

  book = catalog.rulebook_for(work.named + meanings, :any_rule)
  meanings.map(meaning => {
    given = (copy work.named) + [meaning]
    found = infer(book, given)
    proof inference_is_exact(catalog, book, work.named + meanings, given, found)
    brought = Set.of(found.keys().filter(tag => tag == meaning or not work.tags.has(tag)))
    prove every tag: TagId {
      brought.has(tag) == brings(meaning, tag, work.named, catalog)
    }

    trial = trial_of(brought, catalog, viewers)
    prove trial.is_of(meaning, work.named, catalog, viewers)
    trial
  })
}

fn trial_of(brought: Set<TagId>, catalog: Catalog, viewers: [Viewer]) -> Trial {
  claim any tag in brought { label_of(catalog, tag) == result.label }
  claim every tag in brought { label_of(catalog, tag).rank <= result.label.rank }
  claim result.bars.size == viewers.size and every at, viewer in viewers {
    result.bars[at]
      == (result.label.rank > viewer.filter.up_to.rank
        or any tag in viewer.filter.muted { brought.has(tag) })
  }

  label = brought.keys().map(tag => catalog.tag(tag).label).max_by(one => one.rank)
    else panic("a meaning brings its own tag")
  Trial { label, bars: viewers.map(viewer => viewer.filter.bars(label, brought)) }
}
