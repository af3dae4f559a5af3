// Works out which tag each of an artist's names means.
import json { Json }
import ./catalog { Catalog }
import ./inference { infer }
import ./names { Name }
import ./tags { TagId }

// One meaning of a shared name. Its clues are those of the work's tags that point to it: the tag
// itself, or one of its series.
pub data Candidate { tag: TagId, clues: List<TagId> }

// A name that has only one meaning needs no clues.
pub data Resolved { name: Name, tag: TagId, clues: List<TagId> = [] }

pub type Doubt = unknown | no_clue | conflicting_clues

pub data Unresolved is Json { name: Name, reason: Doubt, candidates: List<Candidate> = [] }

pub data Resolution { resolved: List<Resolved> = [], unresolved: List<Unresolved> = [] }

pub fn resolve(catalog: Catalog, names: [Name]) -> Resolution {
  var resolution = Resolution {}, shared = List<(Name, List<TagId>)>()
  for name in names {
    meanings = catalog.meanings(name)
    match meanings {
      [] => resolution.unresolved.push(Unresolved { name, reason: :unknown })
      [tag] => resolution.resolved.push(Resolved { name, tag })
      else => shared.push((name, meanings))
    }
  }

  if shared.is_empty() { return resolution }

  // All the shared names are judged by the same tags, so none can settle another by coming first.
  certain = certain_tags(catalog, resolution.resolved.map(one => one.tag))
  for (name, meanings) in shared {
    candidates = meanings.map(tag => {
      Candidate { tag, clues: ([tag] + catalog.tag(tag).series).filter(clue => certain.has(clue)) }
    })

    match candidates.filter(candidate => not candidate.clues.is_empty()) {
      [] => resolution.unresolved.push(Unresolved { name, reason: :no_clue, candidates })
      [only] => resolution.resolved.push(Resolved { name, tag: only.tag, clues: only.clues })
      else =>
        resolution.unresolved.push(Unresolved { name, reason: :conflicting_clues, candidates })
    }
  }

  resolution
}

// The tags that a work will have whatever its shared names turn out to mean. A rule with an
// `unless` is left out, since settling a name could stop it, and so take away the clue that settled
// the name.
fn certain_tags(catalog: Catalog, given: [TagId]) -> Set<TagId> {
  book = catalog.rulebook_for(given, :presence_only)
  Set.of(infer(book, given).keys())
}
