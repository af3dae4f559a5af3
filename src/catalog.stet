// All that the curators maintain. Only this module can edit the tables, so every edit is checked
// here.
import server/store
import ./names
import ./refusals
import ./tags { Tag, TagId }

const max_tags = 200_000
const max_meanings = 50

data TagIndexes { name: store.Index<Text> }

TagIndexes is store.Indexes<TagId, Tag> {
  fn add_keys(edit self, id: TagId, tag: Tag) {
    for key in tag.name_keys(id) { @name.add(key) }
  }
}

pub type Catalog {
  pub readonly tags: store.Table<TagId, Tag, store.InMemory, TagIndexes> = store.Table(),
}

pub Catalog is store.Tables

pub fn Catalog.new() -> Catalog { Catalog {} }

pub fn Catalog.is_unchanged_since(self, before: Catalog) -> Bool {
  Catalog { tags } = self  // A new table won't compile until it's listed here.
  tags.all_changes(before.tags, (_, _, _) => false)
}

// The tags that a name may mean, in the order of their ids.
pub fn Catalog.meanings(self, name: Str) -> List<TagId> { @tags_with_key(names.key(name)) }

fn Catalog.tags_with_key(self, key: Str) -> List<TagId> {
  @tags.all_with_key(it => it.name, key).keys()
}

// Tags may share an alias. They never share an id, so an artist can always say just which they
// mean.
pub fn Catalog.put_tag(edit self, id: TagId, take tag: Tag) {
  if not @tags.has(id) and @tags.size() >= max_tags {
    fail refusals.limit_reached(max_tags, "tags")
  }

  for key in tag.name_keys(id) {
    others = @tags_with_key(key).filter(other => other != id)
    if others.any(other => key == other or key == id) { fail refusals.alias_is_an_id(key) }
    if others.size >= max_meanings {
      fail refusals.limit_reached(max_meanings, "tags named {key}")
    }
  }

  @tags.put(id, tag)
}

pub fn Catalog.remove_tag(edit self, id: TagId) { @tags.remove(id) }
