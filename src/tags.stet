// Tags, as curators define them.
import json { Json }

// Curators choose the ids of what they define, such as `rem_rezero`.
pub type Id = Text where is_id(it), "must be 1 to 64 of a-z, 0-9, _ and -"
pub type TagId = Id

fn is_id(text: Str) -> Bool {
  1 <= text.size <= 64 and text.bytes.all(byte => byte is 'a'..='z' | '0'..='9' | '_' | '-')
}

pub type Aliases = List<Text> where it.size <= 50

pub data Tag is Json { aliases: Aliases = [] }
