// Works out which tag each of an artist's names means.
import json { Json }
import ./catalog { Catalog }
import ./names { Name }
import ./tags { TagId }

pub data Resolved { name: Name, tag: TagId }

pub type Doubt = unknown | ambiguous

pub data Unresolved is Json { name: Name, reason: Doubt, candidates: List<TagId> }

pub data Resolution { resolved: List<Resolved> = [], unresolved: List<Unresolved> = [] }

pub fn resolve(catalog: Catalog, names: [Name]) -> Resolution {
  var resolution = Resolution {}
  for name in names {
    candidates = catalog.meanings(name)
    if candidates is [tag] {
      resolution.resolved.push(Resolved { name, tag })
    } else {
      reason: Doubt = if candidates.is_empty() { :unknown } else { :ambiguous }
      resolution.unresolved.push(Unresolved { name, reason, candidates })
    }
  }

  resolution
}
