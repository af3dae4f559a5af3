// The routes by which curators maintain the catalog.
import format { Flat }
import json { Json }
import server/http { Request, Response, Staff }
import server/verbs { Verbs }
import ./state { database }
import ./tags { Id, Tag, TagId }

pub fn add_routes(edit router: http.Router<Text>) {
  // allow(mass-assignment): a curator sets every field of a tag.
  router.write("PUT /tags/:id", put_tag)
}

// A definition, with its id beside its own fields.
data Entry<T> { id: Text, definition: Flat<T> }
Entry<T: Json> is Json

fn entry<T>(id: Str, take definition: T) -> Entry<T> {
  Entry { id, definition: Flat { value: definition } }
}

fn put_tag(curator: Staff<Text>, request: Request, id: TagId, tag: Tag) -> Response {
  database.write(request, curator, (state, _) => {
    state.catalog.put_tag(id, tag)
    http.json_of(200, entry(id, tag))
  })
}
