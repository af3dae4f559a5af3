// Signing up, logging in, leaving, and choosing and listing admins and curators.
import error
import json { Json }
import settings
import server/account
import server/http { Anyone, NoLimit, Request, Response, SignedIn, Staff }
import server/members { Members }
import server/saved_state { Tx }
import server/verbs { HasRole, Verbs }
import ./paging { Page, Wanted }
import ./roles
import ./state { State, database }

pub fn add_routes(edit router: http.Router<Text>) {
  router.write("POST /logout", log_out)
  router.read("GET /curators", list_curators)
  router.write("PUT /curators/:name", appoint_curator)
  router.write("DELETE /curators/:name", dismiss_curator)

  // These hash a password, so they get a longer time limit.
  router.with(members.slow, group => {
    group.write("POST /join", join)
    group.write("POST /login", log_in)
    group.write("DELETE /me", leave)
  })

  members.on_removed(edit router, database, State.remove_member)
}

// Adds the admin that the settings name, unless that name was used before. The library then warns
// if its member lacks the role that's asked for, so a working admin is asked for at their own.
pub fn add_admin() {
  role = named_admin()?.role else new_admin_role()
  members.add_admin_from_env("ADMIN_NAME", "ADMIN_PASSWORD", database, role: role)
}

fn named_admin() -> members.Member? {
  member = try database.members().any_by_name(try settings.text("ADMIN_NAME"))
  if member.role >= roles.admin { member } else { none }
}

// A new admin outranks everyone, so they may dismiss the earlier admins.
fn new_admin_role() -> Int {
  highest = database.members().list().items.map(member => member.role).max() else roles.artist
  max(highest + 1, roles.admin)
}

// server/members limits the rate of these two itself.
fn join(_: Anyone<NoLimit>, request: Request) -> Response {
  members.sign_up_by_name(request, database)
}

fn log_in(_: Anyone<NoLimit>, request: Request) -> Response {
  members.log_in_by_name(request, database)
}

fn log_out(caller: SignedIn<Text>, request: Request) -> Response {
  members.log_out(request, caller, database)
}

// Ten minutes after logging in, a member has to send their password to do this.
fn leave(caller: SignedIn<Text>, request: Request) -> Response {
  password = account.password_if_sent(request)
  members.delete_account(request, caller, password, database, password_grace: 600s)
}

data Curator is Json { name: Text, role: Int }

fn list_curators(_: HasRole<Text, roles.admin>, request: Request, wanted: Wanted) -> Page<Curator> {
  everyone = database.members()
  request.compute(() => curators_among(everyone, wanted))
}

// Members have no index by role. They're read one at a time, so that a page can end just before the
// next curator, and has no `next` if only artists are left.
fn curators_among(everyone: Members, wanted: Wanted) -> Page<Curator> {
  var page = Page<Curator> { items: [], next: wanted.from }
  while page.next is some(cursor) {
    step = everyone.list(cursor, limit: 1)
    if step.items.first() is some(member) and member.role >= roles.curator {
      if page.items.size == wanted.limit { break }
      page.items.push(Curator { name: member.name, role: member.role })
    }

    page.next = step.next
  }

  page
}

fn appoint_curator(caller: Staff<Text>, request: Request, name: Str) -> Response {
  database.write(request, caller, (_, tx) => {
    member = chosen_by_admin(tx, name)
    if member.role >= roles.admin { fail stays_admin() }

    members.set_role(edit tx, member.id, roles.curator, members.as_staff(caller), database)
    http.empty(204)
  })
}

// An admin outranks the curators and the earlier admins, and may dismiss any of them.
fn dismiss_curator(caller: Staff<Text>, request: Request, name: Str) -> Response {
  database.write(request, caller, (_, tx) => {
    member = chosen_by_admin(tx, name)
    if member.role >= tx.role { fail stays_admin() }

    members.set_role(edit tx, member.id, roles.artist, members.as_staff(caller), database)
    http.empty(204)
  })
}

// The member whose role is to change. It fails unless the caller is an admin.
fn chosen_by_admin(tx: Tx, name: Str) -> members.Member {
  if tx.role < roles.admin { fail error.forbidden("Only an admin chooses curators.") }

  // `by_name` takes a name with an @ for an unconfirmed address. Here it's a name like any other.
  error.found(tx.members.any_by_name(name))
}

fn stays_admin() -> error.Error {
  error.conflict("An admin stays one until a later admin dismisses them.", code: "is_admin")
}
