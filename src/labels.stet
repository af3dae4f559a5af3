// Content labels, and how a work gets its own.
import json { Json }
import ./names { Citation }

// A higher rank suits fewer viewers. r18g is for adult work that's also grotesque.
pub table Label | rank: Int {
  all_ages      | 0
  r15           | 1
  r18           | 2
  r18g          | 3
}

pub Label is Json

// Something about a work that calls for at least this label.
pub data Minimum { label: Label, source: Source }
pub type Source = tag(Text) | unresolved_name(Text) | shared_name(Text)

pub fn Source.citing(citation: Citation) -> Source {
  match citation {
    :unresolved(name) => :unresolved_name(name)
    :resolved(name) => :shared_name(name)
  }
}

// `raised_by` has all that calls for a higher label than the artist chose.
pub data Decision is Json { value: Label, chosen: Label, raised_by: List<Minimum> }

pub fn decide(chosen: Label, minimums: [Minimum]) -> Decision {
  claim result.chosen == chosen and result.value.rank >= chosen.rank
  claim every minimum in minimums { result.value.rank >= minimum.label.rank }

  // The label is never raised without a reason that the artist is shown.
  claim result.value == chosen
    or any reason in result.raised_by { reason.label == result.value and minimums.has(reason) }

  claim every minimum: Minimum {
    result.raised_by.has(minimum) == (minimums.has(minimum) and minimum.label.rank > chosen.rank)
  }

  raised_by = minimums.filter(minimum => minimum.label.rank > chosen.rank)
  value = raised_by.max_by(minimum => minimum.label.rank)?.label else chosen
  Decision { value, chosen, raised_by }
}

test "the highest label wins, and only what's above the artist's is given as a reason" {
  minimums = Label.all.map(label => Minimum { label, source: :tag(label.name) })
  expect decide(:r15, minimums) == Decision { value: :r18g, chosen: :r15, raised_by: minimums[2..] }
  expect decide(:r18, minimums[..3]) == Decision { value: :r18, chosen: :r18, raised_by: [] }
  expect decide(:all_ages, []).value == :all_ages
}
