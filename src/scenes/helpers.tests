// What the scenes share. A helper that only one subject needs is in that subject's file.
import json
import server/scenarios { TestClient, anonymous, as_user }
import /src/main

// Starting the server, and signing in

pub fn with_server(scene: fn()) {
  scenarios.run(main.main, settings: ["ADMIN_NAME=admin", "ADMIN_PASSWORD=admin password"], scene)
}

pub fn sign_up(name: Str) -> TestClient {
  as_user(name).with_login(anonymous().post("/join", "name={name}&password={name}+password", :form))
}

pub fn log_in(name: Str) -> TestClient {
  as_user(name)
    .with_login(anonymous().post("/login", "name={name}&password={name}+password", :form))
}

// Sending requests

pub fn define(curator: TestClient, path: Str, body: Str) {
  expect curator.put(path, body).status() == 200
}

pub fn ask(artist: TestClient, names: List<Text>) -> scenarios.Reply {
  artist.post("/inferences", json.object().put("tags", names).put("label", "all_ages").finish())
}

pub fn save_work(artist: TestClient, title: Str, names: List<Text>) -> scenarios.Reply {
  work = json.object().put("title", title).put("tags", names).put("label", "all_ages")
  artist.post("/works", work.finish())
}

pub fn saved_version(curator: TestClient, change: Str) -> Int {
  reply = curator.post("/changes", change)
  expect reply.status() == 200 and reply.body == "\{\"version\":{reply.int_at("version")}}"
  reply.int_at("version")
}

pub fn current_version(curator: TestClient) -> Int {
  curator.post("/changes/preview", `{"tags":{"any":{}}}`).int_at("version")
}

pub fn at_version(version: Int, change: Str) -> Text { "\{\"version\":{version},{change[1..]}" }

// Both routes have to refuse the change alike. Returns the `error`, and then any `at`.
pub fn refusal_of(curator: TestClient, change: Str) -> Text {
  (preview, reply) = (curator.post("/changes/preview", change), curator.post("/changes", change))
  expect preview.status() == 409 and preview.body == reply.body
  expect reply.status() == 409 and not reply.text_at("message").is_empty()
  reply.text_at("error") + if reply.contains(`"at"`) { " {reply.json_at("at")}" } else { "" }
}

// Reading replies

pub fn tags_in(reply: scenarios.Reply, path: Str = "tags") -> List<Text> {
  json.parse(reply.json_at(path)).root().items().map(one => one.at("tag").text())
}

pub fn titles(preview: scenarios.Reply) -> List<Text> {
  json.parse(preview.body).at("items").items().map(item => item.at("title").text())
}

// A verdict as the server sent it, with `hidden_by` left as JSON.
data SentVerdict { viewer: Text, sees: Bool, hidden_by: Text }

fn verdicts_at(reply: scenarios.Reply, path: Str) -> List<SentVerdict> {
  json.parse(reply.json_at(path)).root().items().map(one => SentVerdict {
    viewer: one.at("viewer").text(),
    sees: one.at("sees").bool(),
    hidden_by: one.at("hidden_by").json(),
  })
}

// Each viewer who doesn't see the work, with their `hidden_by`.
pub fn barred_viewers(reply: scenarios.Reply, path: Str = "audience") -> List<(Text, Text)> {
  verdicts_at(reply, path).filter(one => not one.sees).map(one => (one.viewer, one.hidden_by))
}

// Reads the reply to `GET /works/:id`.
pub fn viewers_who_see(work: scenarios.Reply) -> List<Text> {
  verdicts_at(work, "explanation.audience").filter(one => one.sees).map(one => one.viewer)
}

// Returns each listed work, with the viewers that it would be hidden from or revealed to.
pub fn listed_changes(preview: scenarios.Reply) -> List<(Text, Set<Text>)> {
  json.parse(preview.body).at("items").items().map(item => {
    hidden_from = item.at("hidden_from").items().map(one => one.at("viewer").text())
    revealed_to = item.at("revealed_to").items().map(one => one.text())
    (item.at("work").text(), Set.of(hidden_from + revealed_to))
  })
}

// Sample works, rules and catalogs

pub const cat_work = `{"title":"落書き","tags":["猫"],"label":"all_ages"}`

pub const claws_rule = `{"when":["cat"],"then":"claws"}`

pub fn define_cats(curator: TestClient) {
  define(curator, "/tags/cat", `{"aliases":["猫"]}`)
  define(curator, "/tags/claws", `{"label":"r15"}`)
}

pub const oni_rule = `{"when":["rem_rezero"],"then":"blood"}`

pub const rename_change =
  `{"tags":{"blood":null,"bleeding":{"aliases":["流血","blood"],"label":"r15"}},`
    + `"rules":{"oni":{"when":["rem_rezero"],"then":"bleeding"}}}`

// Makes the catalog of README.md's "Try it", and returns the admin and Ann.
pub fn set_up_try_it() -> (TestClient, TestClient) {
  (admin, ann) = (log_in("admin"), sign_up("ann"))
  define(admin, "/tags/rezero", `{"aliases":["リゼロ","Re:Zero"]}`)
  define(admin, "/tags/deathnote", `{"aliases":["デスノート"]}`)
  define(admin, "/tags/rem_rezero", `{"aliases":["レム","Rem"],"series":["rezero"]}`)
  define(admin, "/tags/rem_deathnote", `{"aliases":["レム","Rem"],"series":["deathnote"]}`)
  define(admin, "/tags/blood", `{"aliases":["流血"],"label":"r15"}`)
  for id in ["fanart", "original"] { define(admin, "/tags/{id}", `{}`) }
  define(admin, "/rules/rezero", `{"when":["rezero"],"then":"fanart"}`)
  define(admin, "/rules/original", `{"unless":["fanart"],"then":"original"}`)
  define(admin, "/viewers/no_spoilers", `{"up_to":"r18","muted":["rem_deathnote"]}`)
  (admin, ann)
}

// The state that README.md's "Try it" leaves, which is version 10, with three more of Ann's works.
pub fn set_up_four_works() -> (TestClient, TestClient) {
  (admin, ann) = set_up_try_it()
  _ = save_work(ann, "鬼化", ["レム", "リゼロ"])
  expect admin.post("/rules/oni/preview", oni_rule).status() == 200
  expect admin.put("/rules/circular", `{"when":["original"],"then":"fanart"}`).status() == 409
  _ = save_work(ann, "傷", ["流血"])
  _ = save_work(ann, "死神", ["レム", "デスノート"])
  _ = save_work(ann, "青", ["青髪"])
  (admin, ann)
}
