// Works out which tag each of an artist's names means.
part proofs/settling

import json { Json }
import ./catalog { Catalog, reordering_gives_same_tags }
import ./inference { Finding, infer }
import ./names { Citation, Name }
import ./tags { TagId }

// One meaning of a shared name. Its clues are those of the work's tags that point to it: the tag
// itself, or one of its series.
pub data Candidate { tag: TagId, clues: List<TagId> }

// `tag` is one of the name's `meanings`. If it's the only one, it needs no clues.
pub data Resolved { name: Name, meanings: List<TagId>, tag: TagId, clues: List<TagId> = [] }

pub type Doubt = unknown | no_clue | conflicting_clues

pub data Unresolved is Json { name: Name, reason: Doubt, candidates: List<Candidate> = [] }

// The name's clues are said to conflict just when its meanings have any.
pub spec fn Unresolved.has_true_doubt(self) -> Bool {
  (@reason is :conflicting_clues) == any one in @candidates { not one.clues.is_empty() }
}

// What became of one name.
pub type Outcome = resolved(Resolved) | unresolved(Unresolved)

pub fn Outcome.citation(self) -> Citation {
  match self {
    :resolved(one) => :resolved(one.name)
    :unresolved(one) => :unresolved(one.name)
  }
}

pub spec fn outcomes_of(unresolved: [Unresolved], resolved: [Resolved]) -> [Outcome] {
  claim every one in unresolved { result.has(:unresolved(one)) }
  claim every one in resolved { result.has(:resolved(one)) }
  claim every name in result {
    match name {
      :unresolved(one) => unresolved.has(one)
      :resolved(one) => resolved.has(one)
    }
  }

  unresolved.map(one => Outcome.unresolved(one)) + resolved.map(one => Outcome.resolved(one))
}

// `certain` has the tags that could serve as clues, and how each was found without a shared name.
pub data Resolution {
  resolved: List<Resolved> = [],
  unresolved: List<Unresolved> = [],
  certain: Map<TagId, Finding> = Map(),
}

// The names that have several meanings, with the unresolved ones first, as a reply cites them.
pub fn Resolution.shared_names(self) -> List<Outcome> {
  claim every name: Outcome {
    result.has(name) == match name {
      :unresolved(one) => @unresolved.has(one) and not one.candidates.is_empty()
      :resolved(one) => @resolved.has(one) and one.meanings.size > 1
    }
  }

  var shared = List<Outcome>()
  for one in @unresolved {
    if not one.candidates.is_empty() { shared.push(:unresolved(one)) }
  }

  for one in @resolved {
    if one.meanings.size > 1 { shared.push(:resolved(one)) }
  }

  shared
}

// Each clue is a certain tag. Each of those has a name that needed no clue, or follows from earlier
// ones by a rule that has no `unless`.
pub spec fn Resolution.has_founded_clues(self, catalog: Catalog) -> Bool {
  (every one in @resolved {
    every clue in one.clues { @certain.has(clue) }
  })
    and catalog.supports(@certain, :presence_only)
    and every tag, finding in @certain {
      finding.step < @certain.size
        and if finding.rule is none {
          any one in @resolved { one.tag == tag and one.clues.is_empty() }
        }
    }
}

// A name, and the tags that it may mean.
data Lookup { name: Name, meanings: List<TagId> }

pub fn resolve(catalog: Catalog, names: [Name]) -> Resolution {
  // No name is lost, and one that has a single meaning always resolves.
  claim every name in names {
    (any one in result.resolved { one.name == name })
      or (catalog.meanings(name).size != 1 and any one in result.unresolved { one.name == name })
  }

  // A name never stands for a tag that it doesn't mean.
  claim every one in result.resolved {
    names.has(one.name) and one.meanings == catalog.meanings(one.name) and one.meanings.has(one.tag)
  }

  claim every one in result.unresolved {
    names.has(one.name)
      and one.candidates.map(candidate => candidate.tag) == catalog.meanings(one.name)
  }

  claim every one in result.unresolved { one.has_true_doubt() }
  claim result.has_founded_clues(catalog)

  lookups = look_up(catalog, names)

  // All the shared names are judged by the same tags, so none can settle another by coming first.
  certain = certain_tags(catalog, lookups)
  settled = gather(lookups.map(one => settle(catalog, one, certain)))
  prove every one in settled.resolved {
    every clue in one.clues { certain.has(clue) }
  }

  prove every lookup in lookups {
    if lookup.meanings.size == 1 {
      any one in settled.resolved { one.tag == lookup.meanings[0] and one.clues.is_empty() }
    }
  }

  prove every lookup in lookups {
    (any one in settled.resolved { one.name == lookup.name })
      or (lookup.meanings.size != 1 and any one in settled.unresolved { one.name == lookup.name })
  }

  Resolution { ..settled, certain }
}

fn Lookup.is_shared(self) -> Bool { @meanings.size > 1 }

// The shared names come last.
fn look_up(catalog: Catalog, names: [Name]) -> List<Lookup> {
  claim every name in names {
    any one in result { one.name == name }
  }

  claim every one in result {
    names.has(one.name) and one.meanings == catalog.meanings(one.name)
  }

  names
    .map(name => Lookup { name, meanings: catalog.meanings(name) })
    .sorted_by(one => one.is_shared())
}

fn settle(catalog: Catalog, lookup: Lookup, certain: Map<TagId, Finding>) -> Outcome {
  claim if result is :resolved(one) {
    (lookup.is_shared() or one.clues.is_empty()) and every clue in one.clues { certain.has(clue) }
  }

  claim match result {
    :resolved(one) =>
      one.name == lookup.name and one.meanings == lookup.meanings and lookup.meanings.has(one.tag)
    :unresolved(one) => one.name == lookup.name
      and lookup.meanings.size != 1
      and one.has_true_doubt()
      and one.candidates.map(candidate => candidate.tag) == lookup.meanings
  }

  name = lookup.name
  match lookup.meanings {
    [] => :unresolved(Unresolved { name, reason: :unknown })
    [tag] => :resolved(Resolved { name, meanings: lookup.meanings, tag })
    else => settle_shared(name, candidates_for(catalog, lookup.meanings, certain))
  }
}

fn candidates_for(
  catalog: Catalog,
  meanings: [TagId],
  certain: Map<TagId, Finding>,
) -> List<Candidate> {
  claim result.map(one => one.tag) == meanings

  // A meaning's clues are those of the certain tags that are the tag itself, or one of its series.
  claim every one in result {
    every clue: TagId {
      one.clues.has(clue)
        == (certain.has(clue) and (clue == one.tag or catalog.tag(one.tag).series.has(clue)))
    }
  }

  meanings.map(tag => {
    Candidate { tag, clues: ([tag] + catalog.tag(tag).series).filter(clue => certain.has(clue)) }
  })
}

fn settle_shared(name: Name, candidates: [Candidate]) -> Outcome {
  // Nothing is guessed: a shared name resolves just when one of its meanings alone has a clue.
  claim (result is :resolved(_)) == (candidates.count(one => not one.clues.is_empty()) == 1)
  claim match result {
    :resolved(one) => one.name == name
      and one.meanings == candidates.map(candidate => candidate.tag)
      and not one.clues.is_empty()
      and any candidate in candidates { candidate.tag == one.tag and candidate.clues == one.clues }
    :unresolved(one) => one.name == name and one.candidates == candidates and one.has_true_doubt()
  }

  match candidates.filter(candidate => not candidate.clues.is_empty()) {
    [] => :unresolved(Unresolved { name, reason: :no_clue, candidates })
    [only] => {
      meanings = candidates.map(candidate => candidate.tag)
      :resolved(Resolved { name, meanings, tag: only.tag, clues: only.clues })
    }
    else => :unresolved(Unresolved { name, reason: :conflicting_clues, candidates })
  }
}

fn gather(take outcomes: List<Outcome>) -> Resolution {
  claim every one: Resolved {
    result.resolved.has(one) == (old outcomes).has(:resolved(one))
  }

  claim every one: Unresolved {
    result.unresolved.has(one) == (old outcomes).has(:unresolved(one))
  }

  var resolution = Resolution {}
  for outcome in take outcomes {
    match take outcome {
      :resolved(one) => resolution.resolved.push(one)
      :unresolved(one) => resolution.unresolved.push(one)
    }
  }

  resolution
}

// The tags that a work will have whatever its shared names turn out to mean. A rule with an
// `unless` is left out, since settling a name could stop it, and so take away the clue that settled
// the name.
fn certain_tags(catalog: Catalog, lookups: [Lookup]) -> Map<TagId, Finding> {
  claim catalog.supports(result, :presence_only)
  claim every tag, finding in result {
    finding.step < result.size
      and if finding.rule is none {
        any one in lookups { one.meanings.size == 1 and one.meanings[0] == tag }
      }
  }

  if not lookups.any(one => one.is_shared()) { return Map() }  // No name needs a clue.
  given = sole_meanings(lookups)
  infer(catalog.rulebook_for(given, :presence_only), given)
}

fn sole_meanings(lookups: [Lookup]) -> List<TagId> {
  lookups.filter(one => one.meanings.size == 1).map(one => one.meanings[0])
}
