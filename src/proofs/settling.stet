// Why settling a name loses none of its meanings, and doesn't depend on the saved rules' order.
part of resolution

pub proof fn no_meaning_is_lost(catalog: Catalog, names: [Name], name: Name, meaning: TagId) {
  require names.has(name), catalog.meanings(name).has(meaning)
  claim if resolve(catalog, names) returns settled {
    (any one in settled.resolved { one.meanings.has(meaning) }) or any one in settled.unresolved {
      any candidate in one.candidates { candidate.tag == meaning }
    }
  }

  if resolve(catalog, names) returns settled {
    if settled.unresolved.first_where(other => other.name == name) is some(one)
        and catalog.meanings(name).find(meaning) is some(at) {
      prove one.candidates[at].tag == meaning
    }
  }
}

pub proof fn reordering_settles_names_alike(a: Catalog, b: Catalog, names: [Name]) {
  require a.is_reordering_of(b)
  claim if resolve(a, names) returns first and resolve(b, names) returns second {
    identical(first.resolved, second.resolved) and identical(first.unresolved, second.unresolved)
  }

  if resolve(a, names) returns _ and resolve(b, names) returns _ {
    lookups = look_up(a, names)
    (certain_a, certain_b) = (certain_tags(a, lookups), certain_tags(b, lookups))
    prove every tag: TagId { certain_a.has(tag) == certain_b.has(tag) } by {
      reordering_gives_same_tags(a, b, sole_meanings(lookups), :presence_only)
    }

    prove every one in lookups {
      identical(settle(a, one, certain_a), settle(b, one, certain_b))
    } by {
      gives_same_clues(a, b, one.meanings, certain_a, certain_b)
    }
  }
}

proof fn gives_same_clues(
  a: Catalog,
  b: Catalog,
  meanings: [TagId],
  certain_a: Map<TagId, Finding>,
  certain_b: Map<TagId, Finding>,
) {
  require identical(a.tags, b.tags), every tag: TagId { certain_a.has(tag) == certain_b.has(tag) }
  claim if candidates_for(a, meanings, certain_a) returns first
      and candidates_for(b, meanings, certain_b) returns second {
    identical(first, second)
  }

  if candidates_for(a, meanings, certain_a) returns first
      and candidates_for(b, meanings, certain_b) returns second {
    prove every at in 0..meanings.size { identical(first[at], second[at]) } by {
      if a.tags.row(meanings[at]) is some(tag) {
        possible = [meanings[at]] + tag.series
        prove first[at].clues == possible.filter(clue => certain_a.has(clue))
        prove second[at].clues == possible.filter(clue => certain_b.has(clue))
        prove possible.filter(clue => certain_a.has(clue))
          == possible.filter(clue => certain_b.has(clue))
      }
    }
  }
}
