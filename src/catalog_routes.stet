// The routes for the catalog, which any member may read and only curators may edit.
import error
import format { Flat }
import json { Json }
import server/http { Request, Response, SignedIn, Staff }
import server/verbs { Verbs }
import ./catalog { Catalog }
import ./changes { Change }
import ./paging { Page, Wanted }
import ./refusals { Refusal }
import ./state { database }
import ./tag_rules { Rule, RuleId }
import ./tags { Tag, TagId, TagIds }
import ./viewers { Filter, ViewerId }

pub fn add_routes(edit router: http.Router<Text>) {
  router.read("GET /tags", list_tags)
  router.read("GET /tags/:id", show_tag)

  // allow(mass-assignment): a curator sets every field of a tag.
  router.write("PUT /tags/:id", put_tag)
  router.write("DELETE /tags/:id", delete_tag)

  router.read("GET /rules", list_rules)
  router.read("GET /rules/:id", show_rule)

  // allow(mass-assignment): a curator sets every field of a rule.
  router.write("PUT /rules/:id", put_rule)
  router.write("DELETE /rules/:id", delete_rule)
  router.write("POST /rules/:id/pause", pause_rule)
  router.write("POST /rules/:id/resume", resume_rule)

  router.read("GET /viewers", list_viewers)

  // allow(mass-assignment): a curator sets every field of a filter.
  router.write("PUT /viewers/:id", put_viewer)
  router.write("DELETE /viewers/:id", delete_viewer)

  // allow(mass-assignment): a curator sets every field of each definition.
  router.write("POST /changes", save_change)
}

// A definition, with its id beside its own fields.
data Entry<T> { id: Text, definition: Flat<T> }
Entry<T: Json> is Json

fn entry<T>(id: Str, take definition: T) -> Entry<T> { Entry { id, definition: Flat(definition) } }

// Makes one edit or change. If it's refused, nothing is saved and the curator is told why.
fn edit_catalog(
  curator: Staff<Text>,
  request: Request,
  change: fn(edit Catalog) -> Response fails Refusal | error.Error,
) -> Response {
  database.write(request, curator, (state, _) => {
    change(edit state.catalog) catch Refusal(refusal) { refusal.to_response() }
  })
}

fn list_tags(_: SignedIn<Text>, request: Request, wanted: Wanted) -> Page<Entry<Tag>> {
  database.read(request, state => {
    Page.of(state.catalog.tags.all().page(wanted.from, wanted.limit, (id, tag) => entry(id, tag)))
  })
}

fn show_tag(_: SignedIn<Text>, id: TagId) -> Entry<Tag> {
  entry(id, error.found(database.state().catalog.tags.get(id)))
}

fn put_tag(curator: Staff<Text>, request: Request, id: TagId, tag: Tag) -> Response {
  edit_catalog(curator, request, catalog => {
    catalog.put_tag(id, tag)
    http.json_of(200, entry(id, tag))
  })
}

fn delete_tag(curator: Staff<Text>, request: Request, id: TagId) -> Response {
  edit_catalog(curator, request, catalog => {
    if not catalog.tags.has(id) { fail error.not_found() }
    catalog.remove_tag(id)
    http.empty(204)
  })
}

// A running rule is shown without `paused`. `omits_defaults` would leave out an empty list too.
data ShownRule is Json { when: TagIds, unless: TagIds, then: TagId, paused: Bool? }

fn rule_entry(id: Str, take rule: Rule) -> Entry<ShownRule> {
  Rule { when, unless, then, paused } = take rule  // A new field won't compile until it's here.
  entry(id, ShownRule { when, unless, then, paused: if paused { true } else { none } })
}

fn list_rules(_: SignedIn<Text>, request: Request, wanted: Wanted) -> Page<Entry<ShownRule>> {
  database.read(request, state => {
    Page.of(
      state.catalog.rules.all().page(wanted.from, wanted.limit, (id, rule) => rule_entry(id, rule))
    )
  })
}

fn show_rule(_: SignedIn<Text>, id: RuleId) -> Entry<ShownRule> {
  rule_entry(id, error.found(database.state().catalog.rules.get(id)))
}

fn put_rule(curator: Staff<Text>, request: Request, id: RuleId, rule: Rule) -> Response {
  edit_catalog(curator, request, catalog => {
    catalog.put_rule(id, rule)
    http.json_of(200, rule_entry(id, rule))
  })
}

fn delete_rule(curator: Staff<Text>, request: Request, id: RuleId) -> Response {
  edit_catalog(curator, request, catalog => {
    if not catalog.rules.has(id) { fail error.not_found() }
    catalog.remove_rule(id)
    http.empty(204)
  })
}

fn pause_rule(curator: Staff<Text>, request: Request, id: RuleId) -> Response {
  set_paused(curator, request, id, paused: true)
}

fn resume_rule(curator: Staff<Text>, request: Request, id: RuleId) -> Response {
  set_paused(curator, request, id, paused: false)
}

fn set_paused(curator: Staff<Text>, request: Request, id: RuleId, paused: Bool) -> Response {
  edit_catalog(curator, request, catalog => {
    rule = error.found(catalog.set_paused(id, paused))
    http.json_of(200, rule_entry(id, rule))
  })
}

// There are few enough for one page.
fn list_viewers(_: SignedIn<Text>) -> Page<Entry<Filter>> {
  Page {
    items: database.state().catalog.viewers().map(one => entry(one.id, one.filter)),
    next: none,
  }
}

fn put_viewer(curator: Staff<Text>, request: Request, id: ViewerId, filter: Filter) -> Response {
  edit_catalog(curator, request, catalog => {
    catalog.put_viewer(id, filter)
    http.json_of(200, entry(id, filter))
  })
}

fn delete_viewer(curator: Staff<Text>, request: Request, id: ViewerId) -> Response {
  edit_catalog(curator, request, catalog => {
    if not catalog.viewers().any(viewer => viewer.id == id) { fail error.not_found() }
    catalog.remove_viewer(id)
    http.empty(204)
  })
}

data Saved is Json { version: Int }

fn save_change(curator: Staff<Text>, request: Request, change: Change) -> Response {
  edit_catalog(curator, request, catalog => {
    catalog = catalog.after(change)
    http.json_of(200, Saved { version: catalog.version })
  })
}
