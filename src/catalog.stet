// All that the curators maintain. The tables are private, so that every edit is checked here.
import server/store
import ./tags { Tag, TagId }

pub type Catalog { tags: store.Table<Text, Tag> = store.Table() }
pub Catalog is store.Tables

pub fn Catalog.new() -> Catalog { Catalog {} }

pub fn Catalog.is_unchanged_since(self, before: Catalog) -> Bool {
  Catalog { tags } = self  // A new table won't compile until it's listed here.
  tags.all_changes(before.tags, (_, _, _) => false)
}

pub fn Catalog.put_tag(edit self, id: TagId, take tag: Tag) { @tags.put(id, tag) }
