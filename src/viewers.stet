// Sample viewers, who stand for the filters that the community's members set.
import json { Json }
import ./labels { Label }
import ./names { Citation, Name }
import ./tags { Id, TagId }

pub type ViewerId = Id
pub type Muted = List<TagId> where it.size <= 100

pub data Filter is Json { up_to: Label, muted: Muted = [] }

pub fn Filter.bars(self, label: Label, tags: Set<TagId>) -> Bool {
  label.rank > @up_to.rank or @muted.any(tag => tags.has(tag))
}

pub data Viewer { id: ViewerId, filter: Filter }

// Each label has a viewer of the same name, who accepts up to that label and mutes nothing.
pub fn built_in() -> List<Viewer> {
  Label.all.map(label => Viewer { id: label.name, filter: Filter { up_to: label } })
}

pub type Obstacle = label(Label) | muted_tag(TagId) | unresolved_name(Name) | shared_name(Name)

fn Obstacle.citing(citation: Citation) -> Obstacle {
  match citation {
    :unresolved(name) => :unresolved_name(name)
    :resolved(name) => :shared_name(name)
  }
}

pub data Verdict is Json { viewer: ViewerId, sees: Bool, hidden_by: List<Obstacle> }

// `names` has those of the work's shared names that hide it from this viewer.
pub fn Viewer.judge(self, label: Label, tags: Set<TagId>, names: [Citation]) -> Verdict {
  claim result.viewer == @id and result.sees == result.hidden_by.is_empty()
  claim result.hidden_by.all_distinct(reason => reason)
  claim result.sees
    == (label.rank <= @filter.up_to.rank
      and names.is_empty()
      and every tag in @filter.muted { not tags.has(tag) })

  claim every tag: TagId {
    result.hidden_by.has(:muted_tag(tag)) == (@filter.muted.has(tag) and tags.has(tag))
  }

  claim every name: Name {
    result.hidden_by.has(:unresolved_name(name)) == names.has(:unresolved(name))
      and result.hidden_by.has(:shared_name(name)) == names.has(:resolved(name))
  }

  claim every shown: Label {
    result.hidden_by.has(:label(shown)) == (shown == label and label.rank > @filter.up_to.rank)
  }

  var obstacles = @filter.muted.filter(tag => tags.has(tag)).map(tag => Obstacle.muted_tag(tag))
    + names.map(name => Obstacle.citing(name))
  if label.rank > @filter.up_to.rank { obstacles.push(:label(label)) }
  Verdict { viewer: @id, sees: obstacles.is_empty(), hidden_by: Set.of(obstacles).keys() }
}

test "a viewer is given every reason that a work is hidden" {
  viewer = Viewer { id: "teen", filter: Filter { up_to: :r15, muted: ["spider", "blood"] } }
  expect viewer.judge(:r15, Set.of<TagId>(["cat"]), []).sees

  names: List<Citation> = [:unresolved("レム"), :resolved("ラム")]
  expect viewer.judge(:r18, Set.of<TagId>(["cat", "blood"]), names).hidden_by
    == [:muted_tag("blood"), :unresolved_name("レム"), :shared_name("ラム"), :label(:r18)]
}
