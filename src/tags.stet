// Tags, as curators define them.
import json { Json }
import ./labels { Label }
import ./names { Name }

// Curators choose the ids of what they define, such as `rem_rezero`.
pub type Id = Text where is_id(it), "must be 1 to 64 of a-z, 0-9, _ and -"
pub type TagId = Id

fn is_id(text: Str) -> Bool {
  1 <= text.size <= 64 and text.bytes.all(byte => byte is 'a'..='z' | '0'..='9' | '_' | '-')
}

pub type TagIds = List<TagId> where it.size <= 10
pub type Aliases = List<Name> where it.size <= 50

// A work that has this tag gets at least its `label`.
//
// `series` matters only for an alias that's shared with other tags. A work that has one of the
// series may have the alias resolved to this tag, or else is judged as if it might show it. It
// takes a rule to add the series.
pub data Tag is Json { aliases: Aliases = [], series: TagIds = [], label: Label = :all_ages }

// The keys of all the names that mean this tag, each once. Its id is one of them.
pub fn Tag.name_keys(self, id: Str) -> Set<Text> {
  var keys = Set.of(@aliases.map(alias => names.key(alias)))
  keys.add(id)
  keys
}
