// Signing in and leaving, and choosing and listing admins and curators.
import json
import tasks
import server/members
import server/saved_state
import server/scenarios { TestClient, anonymous, becomes_true, day, start, wait }
import /src/main
import /src/state { database }
import ./helpers {
  ask, cat_work, define, log_in, oni_rule, save_work, set_up_try_it, sign_up, with_server,
}

with scenarios

fn restart_with_admin(name: Str) {
  start(["ADMIN_NAME={name}", "ADMIN_PASSWORD={name} password"])
}

fn is_refused_as_admin(reply: scenarios.Reply) -> Bool {
  reply.status() == 409 and reply.text_at("error") == "is_admin"
}

fn warns_of_admin(restart: fn()) -> Bool {
  since = scenarios.checkpoint()
  restart()
  since.log_lines().any(line => line.contains("WARNING") and line.contains("admin"))
}

// The names on each page of the list of curators.
fn curator_pages(admin: TestClient, limit: Int) -> List<List<Text>> {
  var pages = List<List<Text>>(), from = ""
  loop {
    page = admin.get("/curators?limit={limit}&from={from}")
    pages.push(json.parse(page.json_at("items")).root().items().map(one => one.at("name").text()))
    if page.json_at("next") == "null" { return pages }
    from = page.text_at("next")
  }
}

test "an old session needs the password to delete the account" {
  with_server(() => {
    ann = sign_up("ann")
    wait(day)
    expect ann.delete("/me").status() == 403
    expect ann.call("DELETE", "/me", `{"password":"ann password"}`).status() == 204
  })
}

test "logging out ends just that token, and the health check needs none" {
  with_server(() => {
    (_, first) = set_up_try_it()
    second = log_in("ann")
    expect first.post("/logout", "").status() == 204
    expect first.get("/works").status() == 401 and second.get("/works").status() == 200
    expect anonymous().get("/healthz").status() == 200
  })
}

test "leaving deletes a member's works and role, and keeps what they curated" {
  with_server(() => {
    (admin, ann) = set_up_try_it()
    _ = save_work(ann, "鬼化", ["レム", "リゼロ"])
    expect admin.put("/curators/ann", "").status() == 204
    define(ann, "/tags/cat", `{}`)
    expect admin.post("/rules/oni/preview", oni_rule).int_at("checked") == 1

    expect ann.delete("/me").status() == 204
    expect becomes_true(10s, () => {
      admin.post("/rules/oni/preview", oni_rule).int_at("checked") == 0
    })

    expect admin.get("/tags/cat").status() == 200
    newcomer = sign_up("ann")
    expect newcomer.get("/works").int_at("items.size") == 0
    expect newcomer.put("/tags/cat", `{}`).status() == 403
  })
}

test "only an admin appoints and dismisses curators" {
  with_server(() => {
    (admin, ann, bo) = (log_in("admin"), sign_up("ann"), sign_up("bo"))
    expect bo.put("/curators/bo", "").status() == 403
    expect admin.put("/curators/nobody", "").status() == 404
    expect admin.delete("/curators/admin").status() == 409

    expect admin.put("/curators/ann", "").status() == 204
    expect ann.put("/tags/cat", `{}`).status() == 200
    expect ann.put("/curators/bo", "").status() == 403

    expect admin.delete("/curators/ann").status() == 204
    expect ann.put("/tags/dog", `{}`).status() == 403
  })
}

test "a later admin dismisses an earlier one, at once and for good" {
  with_server(() => {
    (admin, _) = set_up_try_it()
    work = admin.post("/works", cat_work).text_at("id")
    restart_with_admin("admin2")
    admin2 = log_in("admin2")
    expect is_refused_as_admin(admin.delete("/curators/admin2"))
    expect is_refused_as_admin(admin2.delete("/curators/admin2"))
    expect is_refused_as_admin(admin2.put("/curators/admin", ""))

    expect admin2.delete("/curators/admin").status() == 204
    expect admin.put("/tags/x", `{}`).status() == 403
    expect ask(admin, ["流血"]).text_at("label.value") == "r15"
    expect admin.get("/works/{work}").status() == 200

    restart_with_admin("admin")
    expect admin.put("/tags/x", `{}`).status() == 403
    expect log_in("admin").put("/tags/x", `{}`).status() == 403
  })
}

test "a restart warns of a dismissed admin's name or a curator's, and not of a working admin's" {
  with_server(() => {
    for name in ["admin", "admin2", "admin2", "admin", "ADMIN"] {
      expect not warns_of_admin(() => restart_with_admin(name))
    }

    expect not warns_of_admin(() => start(["ADMIN_NAME=admin", "ADMIN_PASSWORD="]))
    admin2 = log_in("admin2")
    expect admin2.get("/curators").json_at("items")
      == `[{"name":"admin","role":2},{"name":"admin2","role":3}]`

    _ = sign_up("eve")
    expect admin2.put("/curators/eve", "").status() == 204
    expect admin2.delete("/curators/admin").status() == 204
    for name in ["admin", "eve"] { expect warns_of_admin(() => restart_with_admin(name)) }
    expect admin2.get("/curators").json_at("items")
      == `[{"name":"admin2","role":3},{"name":"eve","role":1}]`

    for _ in 0..2 {
      expect not warns_of_admin(() => restart_with_admin("hana@example.jp"))
    }
  })
}

test "only an admin lists the curators, and finds those that a dismissed admin appointed" {
  with_server(() => {
    ((admin, ann), eve) = (set_up_try_it(), sign_up("eve"))
    expect admin.put("/curators/eve", "").status() == 204
    expect admin.get("/curators").body
      == `{"items":[{"name":"admin","role":2},{"name":"eve","role":1}],"next":null}`
    expect [eve, ann, anonymous()].map(other => other.get("/curators").status()) == [403, 403, 401]

    restart_with_admin("admin2")
    admin2 = log_in("admin2")
    expect admin2.delete("/curators/admin").status() == 204
    expect admin.get("/curators").status() == 403
    expect admin2.get("/curators").json_at("items")
      == `[{"name":"eve","role":1},{"name":"admin2","role":3}]`
    expect curator_pages(admin2, 1) == [["eve"], ["admin2"]]

    expect admin2.delete("/curators/eve").status() == 204
    expect curator_pages(admin2, 50) == [["admin2"]]
  })
}

test "a curator who leaves isn't listed, and the page after theirs still follows" {
  with_server(() => {
    admin = log_in("admin")
    members = ["eve", "ann", "Bo@c104", "cy"].map(name => sign_up(name))
    for name in ["Bo@c104", "eve"] {
      expect admin.put("/curators/{name.percent_encode()}", "").status() == 204
    }

    from = admin.get("/curators?limit=2").text_at("next")
    for member in members[..2] { expect member.delete("/me").status() == 204 }
    expect admin.get("/curators?from={from}").body
      == `{"items":[{"name":"Bo@c104","role":1}],"next":null}`
    expect curator_pages(admin, 2) == [["admin", "Bo@c104"]]
    expect admin.get("/curators?from=garbled").body == admin.get("/curators").body
  })
}

test "when three admins each dismiss the other two at once, only the latest is left" {
  with_server(() => {
    admins = Person.all[..3].map(person => {
      restart_with_admin(person.name)
      log_in(person.name)
    })

    _ = simulate(only: [], () => tasks.map_index(6, i => {
      admins[i % 3].delete("/curators/{Person.all[(i + 1 + i / 3) % 3].name}").status()
    }))

    expect admins.map(admin => admin.put("/tags/x", `{}`).status()) == [403, 403, 200]
  })
}

test "a member whose name has an @ can be appointed and dismissed like any other" {
  with_server(() => {
    name = each("絵師@c104", "hana@example.jp")
    (admin, member) = (log_in("admin"), sign_up(name))
    expect anonymous().post("/join", "name={name}&password=other+password", :form).status() == 409

    path = "/curators/{name.percent_encode()}"
    expect admin.put(path, "").status() == 204
    expect member.put("/tags/cat", `{}`).status() == 200
    expect admin.delete(path).status() == 204
    expect member.put("/tags/dog", `{}`).status() == 403
  })
}

test "a curator who's dismissed during an edit either makes it or is told no" {
  with_server(() => {
    (admin, ann) = (log_in("admin"), sign_up("ann"))
    expect admin.put("/curators/ann", "").status() == 204
    statuses = simulate(only: [], () => tasks.map_index(3, i => {
      reply = if i == 0 { admin.delete("/curators/ann") } else { ann.put("/tags/t{i}", `{}`) }
      reply.status()
    }))

    expect statuses[0] == 204
    for i in 1..3 {
      expect (statuses[i], admin.get("/tags/t{i}").status()) is (200, 200) | (403, 404)
    }
  })
}

// Every admin got the same role.
fn add_admin_as_older_builds_did() {
  with saved_state.Store = database.open() {
    members.add_admin_from_env("OLD_NAME", "OLD_PASSWORD", database, role: 2)
  }
}

fn main_after_older_builds() -> u8 {
  add_admin_as_older_builds_did() catch _ { return 1 }
  main.main()
}

test "admins that older builds added can't dismiss each other, and a new one can dismiss them" {
  scenarios.run(main_after_older_builds, autostart: false, () => {
    for name in ["ann", "bo"] { start(["OLD_NAME={name}", "OLD_PASSWORD={name} password"]) }
    restart_with_admin("bo")
    expect is_refused_as_admin(log_in("ann").delete("/curators/bo"))
    expect is_refused_as_admin(log_in("bo").delete("/curators/ann"))

    restart_with_admin("cy")
    for name in ["ann", "bo"] {
      expect log_in("cy").delete("/curators/{name}").status() == 204
    }
  })
}

type Person = cy | ada | dan | bea
type StaffStep = restart_with(Person) | dismiss(Person, Person) | appoint(Person, Person)

// `added` has everyone who was ever made an admin, in that order.
data StaffModel {
  added: List<Person> = [],
  admins: Set<Person> = Set(),
  curators: Set<Person> = Set(),
}

// Returns the status that `by` gets for appointing or dismissing someone.
fn StaffModel.choose(edit self, by: Person, whom: Person, appoints: Bool) -> Int {
  if not @admins.has(by) { return 403 }
  if not @added.has(whom) { return 404 }
  added_before = @added[..@added.find(by) else panic("an admin was added")]
  if @admins.has(whom) and (appoints or not added_before.has(whom)) { return 409 }

  _ = @admins.swap_remove(whom)
  if appoints { @curators.add(whom) } else { _ = @curators.swap_remove(whom) }
  204
}

test "after any restarts and dismissals, just the right people edit, dismiss and are listed" (
  steps: [StaffStep; 20],
) {
  set_time_limit(120s)
  with_server(() => {
    var model = StaffModel {}, clients = Map<Person, TestClient>()
    for step in Person.all[..3].map(person => StaffStep.restart_with(person)) + steps {
      match step {
        :restart_with(person) => {
          warned = warns_of_admin(() => restart_with_admin(person.name))
          if not model.added.has(person) {
            model.added.push(person)
            model.admins.add(person)
            clients[person] = log_in(person.name)
          }

          expect warned == not model.admins.has(person)
        }
        :dismiss(by, whom) | :appoint(by, whom) => {
          (client, appoints) = (clients.get(by) else continue, step is :appoint(_, _))
          reply = client.call(if appoints { "PUT" } else { "DELETE" }, "/curators/{whom.name}", "")
          expect reply.status() == model.choose(by, whom, appoints)
        }
      }

      for person, client in clients {
        may_edit = model.admins.has(person) or model.curators.has(person)
        expect client.put("/tags/x", `{}`).status() == if may_edit { 200 } else { 403 }
      }

      // The first admin joined before them all, and is never dismissed.
      editors = model.added.filter(person => model.admins.has(person) or model.curators.has(person))
      names = [Text("admin")] + editors.map(person => Text(person.name))
      for person, client in clients {
        if model.admins.has(person) {
          limit = Int(person) + 1
          expect curator_pages(client, limit) == names.chunks(limit).map(page => copy page)
        } else {
          expect client.get("/curators").status() == 403
        }
      }
    }
  })
}
