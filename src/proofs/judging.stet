// What follows from the way that a shared name is judged.
part of meanings

// Each meaning brings its own tag, so the name calls for at least the lowest of their own labels.
pub proof fn calls_for_an_own_label(name: Unresolved, named: [TagId], catalog: Catalog) {
  require not name.candidates.is_empty(), name.has_true_doubt()
  claim any one in name.candidates {
    calls_for(:unresolved(name), label_of(catalog, one.tag), named, catalog)
  }
}

// A suggested meaning brings its own tag, so that counts for any name that has the meaning.
pub proof fn suggestion_counts(meaning: TagId, named: [TagId], catalog: Catalog) {
  spec label = label_of(catalog, meaning)

  require is_suggested(meaning, named, catalog)

  claim every name: Outcome {
    if may_mean(name, meaning) {
      calls_for(name, label, named, catalog) and every filter: Filter {
        if filter.muted.has(meaning) { hides(name, filter, named, catalog) }
      }
    }
  }
}

pub spec fn judges_names_alike(a: Catalog, b: Catalog, named: [TagId]) -> Bool {
  every name: Outcome {
    (every label: Label {
      calls_for(name, label, named, a) == calls_for(name, label, named, b)
    })
      and every filter: Filter {
        hides(name, filter, named, a) == hides(name, filter, named, b)
      }
  }
}

pub proof fn reordering_judges_names_alike(a: Catalog, b: Catalog, named: [TagId]) {
  require a.is_reordering_of(b)
  claim judges_names_alike(a, b, named)

  reordering_leads_alike(a, b, named)
  prove every meaning: TagId {
    is_suggested(meaning, named, a) == is_suggested(meaning, named, b)
  }

  prove every meaning: TagId {
    every tag: TagId {
      brings(meaning, tag, named, a) == brings(meaning, tag, named, b)
    }
  } by {
    reordering_leads_alike(a, b, named + [meaning])
  }

  prove every meaning: TagId {
    every label: Label {
      reaches(meaning, label, named, a) == reaches(meaning, label, named, b)
    }
  }

  prove every meaning: TagId {
    every filter: Filter {
      bars(meaning, filter, named, a) == bars(meaning, filter, named, b)
    }
  }
}
