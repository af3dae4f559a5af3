// These tests run the real server on a simulated network, disk and clock.
import tasks
import server/access_test { Customer }
import server/request_search
import server/scenarios { TestClient, anonymous, kill, start }
import server/two_worlds
import ./scenes/helpers {
  ask, at_version, barred_viewers, cat_work, claws_rule, current_version, define, define_cats,
  log_in, oni_rule, refusal_of, rename_change, save_work, saved_version, set_up_four_works,
  set_up_try_it, sign_up, tags_in, titles, with_server,
}

with scenarios

const cats_change = `{"tags":{"cat":{"aliases":["猫"]},"claws":{"series":["cat"],"label":"r15"}},`
  + `"rules":{"claws":{"when":["cat"],"then":"claws"},`
  + `"same":{"when":["cat"],"then":"cat","paused":true}},`
  + `"viewers":{"no_cats":{"up_to":"r18g","muted":["cat"]},`
  + `"teen":{"up_to":"r15"},"adult":{"up_to":"r18"}}}`

// A change that gives this definition to n0, n1 and so on.
fn change_defining(kind: Str, count: Size, definition: Str) -> Text {
  edits = List.filled_by(count, i => "\"n{i}\":{definition}")
  "\{\"{kind}\":\{{edits.join(",")}}}"
}

test "a change is judged by the catalog that it leaves, and each that's saved has a new version" {
  with_server(() => {
    (admin, ann) = set_up_four_works()
    define(admin, "/rules/oni", oni_rule)
    expect refusal_of(admin, at_version(10, rename_change)) == "stale"
    expect saved_version(admin, at_version(11, rename_change)) == 12
    kill()
    start([])
    renamed = ask(ann, ["blood"])
    expect tags_in(renamed) == ["bleeding", "original"] and renamed.text_at("label.value") == "r15"
    expect current_version(admin) == 12

    assume = `{"tags":{"x":{}},"rules":{"assume":{"unless":["original"],"then":"fanart"}}}`
    expect refusal_of(admin, assume) == `depends_on_own_absence {"rule":"assume"}`
    expect admin.post("/changes", assume).int_at("cycle.size") == 2
    expect admin.get("/tags/x").status() == 404
    replacing = each(
      assume.replace(`"assume"`, `"original":null,"assume"`),
      assume.replace(`"fanart"}`, `"fanart"},"original":null`),
    )
    expect saved_version(admin, replacing) == 13 and tags_in(ask(ann, [])) == ["fanart"]

    check_refused_changes(admin)
    expect current_version(admin) == 13
    expect saved_version(admin, `{"tags":{"a":{"series":["b"]},"b":{"series":["a"]}}}`) == 14
    expect saved_version(admin, `{"tags":{"a":null,"b":null}}`) == 15

    expect saved_version(admin, change_defining("viewers", 49, `{"up_to":"r15"}`)) == 16
    expect refusal_of(admin, `{"viewers":{"more":{"up_to":"r15"}}}`)
      == `limit_reached {"viewer":"more"}`
    expect saved_version(admin, `{"viewers":{"more":{"up_to":"r15"},"no_spoilers":null}}`) == 17
  })
}

fn check_refused_changes(admin: TestClient) {
  muted = `{"tags":{"x":null},"viewers":{"kids":{"up_to":"all_ages","muted":["x"]}}}`
  expect refusal_of(admin, muted) == `unknown_tag {"viewer":"kids"}`
  expect refusal_of(admin, `{"tags":{"bleeding":null}}`) == `tag_in_use {"tag":"bleeding"}`
  expect refusal_of(admin, `{"tags":{"p":{"aliases":["Q"]},"q":{}}}`)
    == `alias_is_an_id {"tag":"p"}`
  expect refusal_of(admin, `{"rules":{"nope":null}}`) == `not_found {"rule":"nope"}`
  expect refusal_of(admin, `{"viewers":{"r15":null}}`) == `built_in {"viewer":"r15"}`
}

test "a change has 1 to 1,000 edits that are well formed, and comes from a curator" {
  with_server(() => {
    (admin, ann) = set_up_try_it()
    path = each("/changes", "/changes/preview")
    malformed: List<Text> = [
      `{}`,
      `{"version":9,"tags":{}}`,
      `{"tags":{"Bad":{}}}`,
      `{"tags":{"y":{},"y":null}}`,
      `{"tags":{"y":{},"\u0079":{}}}`,
      `{"tags":{"y":{}},"tags":{"z":{}}}`,
      `{"tags":{"y":{"lable":"r18"}}}`,
      `{"rules":{"y":{"then":"blood"}}}`,
      `{"viewers":{"y":{}}}`,
      `{"version":null,"tags":{"y":{}}}`,
      `{"verison":9,"tags":{"y":{}}}`,
      change_defining("tags", 1_001, `{}`),
      change_defining("tags", 1_000, `{}`).replace(`"n999"`, `"n0"`),
      change_defining("tags", 1_000, `{}`).replace(`{"tags"`, `{"rules":{"rezero":null},"tags"`),
    ]

    for change in malformed { expect admin.post(path, change).status() == 400 }
    largest = at_version(10, change_defining("tags", 1_000, `{}`))
    expect ann.post(path, largest).status() == 403
    expect admin.post(path, largest).status() == 200
  })
}

test "only an accepted edit moves the version, and its repeat doesn't" {
  with_server(() => {
    (admin, ann) = set_up_four_works()
    expect admin.delete("/rules/nope").status() == 404
    expect admin.delete("/tags/fanart").status() == 409
    expect admin.put("/curators/ann", "").status() == 204 and ann.delete("/me").status() == 204

    define(admin, "/tags/fanart", `{}`)
    for path in ["/viewers/no_spoilers", "/rules/rezero", "/tags/blood"] {
      expect admin.delete(path).status() == 204
    }

    (same, keyed) = (`{"tags":{"fanart":{}}}`, admin.with_header("idempotency-key", "once"))
    expect saved_version(keyed, same) == 15 and saved_version(keyed, same) == 15
    kill()
    start([])
    expect saved_version(admin, same) == 16
  })
}

test "when two curators send changes for one version at once, just one is saved" {
  with_server(() => {
    (admin, ann) = set_up_try_it()
    expect admin.put("/curators/ann", "").status() == 204
    replies = simulate(only: [], () => tasks.map_index(2, i => {
      [admin, ann][i].post("/changes", at_version(10, "\{\"tags\":\{\"t{i}\":\{}}}"))
    }))

    winner = if replies[0].status() == 200 { 0 } else { 1 }
    expect replies[winner].body == `{"version":11}`
    expect replies[1 - winner].status() == 409 and replies[1 - winner].text_at("error") == "stale"
    expect ann.get("/tags/t{winner}").status() == 200
    expect ann.get("/tags/t{1 - winner}").status() == 404
  })
}

fn whole_catalog(member: TestClient) -> List<Text> {
  ["/tags", "/rules", "/viewers"].map(path => member.get(path).body)
}

test "whatever fails, nobody sees part of a change, and one that's acknowledged is kept" {
  set_time_limit(120s)
  with_server(() => {
    (admin, ann) = set_up_try_it()
    define(admin, "/rules/oni", oni_rule)
    before = whole_catalog(ann)
    replies = simulate(() => tasks.map_index(3, i => {
      if i == 1 { admin.post("/changes", rename_change) } else { ask(ann, ["rem_rezero", "流血"]) }
    }))

    for seen in [replies[0], replies[2]].filter(reply => reply.end is :status(200)) {
      expect tags_in(seen) is ["blood" | "bleeding", "original", "rem_rezero"]
      expect seen.int_at("unresolved.size") == 0
    }

    // The version has moved just if the rest has.
    if replies[1].end is :status(200) or whole_catalog(ann) != before {
      expect refusal_of(admin, at_version(11, rename_change)) == "stale"
    } else {
      expect saved_version(admin, at_version(11, rename_change)) == 12
    }

    expect ann.get("/tags/blood").status() == 404
    expect tags_in(ask(ann, ["rem_rezero"])) == ["bleeding", "original", "rem_rezero"]
  })
}

fn oni_with(paused: Str) -> Text { oni_rule.replace("}", ",\"paused\":{paused}}") }

fn changing_oni(definition: Str) -> Text { "\{\"rules\":\{\"oni\":{definition}}}" }

fn label_at(artist: TestClient, work: Text) -> Text {
  artist.get("/works/{work}").text_at("explanation.label.value")
}

test "`paused` is true or false, wherever a rule is defined" {
  with_server(() => {
    (admin, _) = set_up_try_it()
    for value in [`"yes"`, `"true"`, "1", "0", "null", "[]"] {
      expect admin.put("/rules/oni", oni_with(value)).status() == 400
      expect admin.post("/rules/oni/preview", oni_with(value)).status() == 400
      for path in ["/changes", "/changes/preview"] {
        expect admin.post(path, changing_oni(oni_with(value))).status() == 400
      }
    }
  })
}

test "a rule is shown with `paused` only while it's paused" {
  with_server(() => {
    (admin, ann) = set_up_try_it()
    running = `{"id":"oni","when":["rem_rezero"],"unless":[],"then":"blood"}`
    paused = `{"id":"oni","when":["rem_rezero"],"unless":[],"then":"blood","paused":true}`
    expect admin.put("/rules/oni", oni_with("true")).body == paused
    expect ann.get("/rules/oni").body == paused and ann.get("/rules").json_at("items.0") == paused
    expect admin.put("/rules/oni", oni_with("false")).body == running
    expect ann.get("/rules/oni").body == running and ann.get("/rules").json_at("items.0") == running
  })
}

test "a change can pause a rule, and a definition without `paused` sets it running again" {
  with_server(() => {
    (admin, ann) = set_up_try_it()
    work = save_work(ann, "鬼化", ["レム", "リゼロ"]).text_at("id")
    define(admin, "/rules/oni", oni_rule)

    pausing = changing_oni(oni_with("true"))
    preview = admin.post("/changes/preview", pausing)
    expect titles(preview) == ["鬼化"] and preview.json_at("items.0.lost_tags") == `["blood"]`
    expect preview.json_at("items.0.revealed_to") == `["all_ages"]`
    expect saved_version(admin, pausing) == 12 and label_at(ann, work) == "all_ages"

    define(admin, "/rules/oni", oni_rule)
    expect label_at(ann, work) == "r15"
  })
}

// Returns the reply, which has to be the rule as `GET` then shows it.
fn pause_or_resume(curator: TestClient, action: Str, rule: Str) -> Text {
  reply = curator.post("/rules/{rule}/{action}", "")
  expect reply.status() == 200 and reply.body == curator.get("/rules/{rule}").body
  reply.body
}

test "a pause applies to saved works at once and outlasts a restart, and resuming undoes it" {
  with_server(() => {
    (admin, ann) = set_up_try_it()
    path = "/works/{save_work(ann, "鬼化", ["レム", "リゼロ"]).text_at("id")}"
    original = `{"id":"original","when":[],"unless":["fanart"],"then":"original"}`
    running = `{"id":"rezero","when":["rezero"],"unless":[],"then":"fanart"}`
    paused = `{"id":"rezero","when":["rezero"],"unless":[],"then":"fanart","paused":true}`

    for _ in 0..2 { expect pause_or_resume(admin, "pause", "rezero") == paused }
    shown = ann.get(path)
    expect tags_in(shown, "explanation.tags") == ["original", "rem_rezero", "rezero"]
    expect shown.json_at("explanation.blocked") == "[]"

    kill()
    start([])
    expect ann.get(path).body == shown.body
    expect ann.get("/rules").json_at("items") == "[{original},{paused}]"

    for _ in 0..2 { expect pause_or_resume(admin, "resume", "rezero") == running }
    expect tags_in(ann.get(path), "explanation.tags") == ["fanart", "rem_rezero", "rezero"]
    expect ann.get(path).json_at("explanation.blocked")
      == `[{"tag":"original","rule":"original","by":["fanart"]}]`
  })
}

test "only a curator pauses or resumes a rule, and only one that exists" {
  with_server(() => {
    (admin, ann) = set_up_try_it()
    for action in ["pause", "resume"] {
      expect ann.post("/rules/rezero/{action}", "").status() == 403
      expect anonymous().post("/rules/rezero/{action}", "").status() == 401
      expect admin.post("/rules/nope/{action}", "").status() == 404
    }

    expect current_version(admin) == 10
  })
}

test "a draft does nothing until it's resumed, and can be previewed either way" {
  with_server(() => {
    (admin, ann) = set_up_try_it()
    work = save_work(ann, "鬼化", ["レム", "リゼロ"]).text_at("id")
    define(admin, "/rules/oni", oni_with("true"))
    expect label_at(ann, work) == "all_ages"
    expect titles(admin.post("/rules/oni/preview", oni_with("true"))).is_empty()

    preview = admin.post("/rules/oni/preview", oni_with("false"))
    expect titles(preview) == ["鬼化"]
    expect barred_viewers(preview, "items.0.hidden_from") == [("all_ages", `[{"label":"r15"}]`)]

    _ = pause_or_resume(admin, "resume", "oni")
    expect label_at(ann, work) == "r15"
  })
}

test "a paused rule supplies no clue" {
  with_server(() => {
    (admin, ann) = set_up_try_it()
    define(admin, "/rules/oni", oni_rule)
    define(admin, "/tags/ram", `{"aliases":["ラム"]}`)
    define(admin, "/rules/ram", `{"when":["ram"],"then":"rezero"}`)
    before = ask(ann, ["レム", "ラム"])
    expect tags_in(before) == ["blood", "fanart", "ram", "rem_rezero", "rezero"]
    expect before.text_at("label.value") == "r15"

    _ = pause_or_resume(admin, "pause", "ram")
    after = ask(ann, ["レム", "ラム"])
    expect tags_in(after) == ["original", "ram"] and after.text_at("label.value") == "all_ages"
    expect after.text_at("unresolved.0.name") == "レム"
    expect after.text_at("unresolved.0.reason") == "no_clue"
  })
}

test "a paused rule brings nothing to an unresolved name's meanings, and may be deleted" {
  with_server(() => {
    (admin, ann) = set_up_try_it()
    define(admin, "/rules/oni", oni_rule)
    define(admin, "/rules/note", `{"when":["rem_deathnote"],"then":"blood"}`)
    expect ask(ann, ["レム"]).text_at("label.value") == "r15"
    expect ask(ann, ["レム"]).json_at("label.raised_by")
      == `[{"label":"r15","source":{"unresolved_name":"レム"}}]`

    _ = pause_or_resume(admin, "pause", "note")
    expect ask(ann, ["レム"]).text_at("label.value") == "all_ages"
    expect admin.delete("/rules/note").status() == 204
    expect admin.post("/rules/note/resume", "").status() == 404
  })
}

test "a paused rule that needs only an absence adds no tag, and isn't listed as blocked" {
  with_server(() => {
    (admin, ann) = set_up_try_it()
    _ = pause_or_resume(admin, "pause", "original")
    expect tags_in(ask(ann, [])).is_empty()
    reply = ask(ann, ["リゼロ"])
    expect tags_in(reply) == ["fanart", "rezero"] and reply.json_at("blocked") == "[]"
  })
}

test "any pause or resumption makes an earlier preview stale, even one that alters nothing" {
  with_server(() => {
    (admin, _) = set_up_try_it()
    for at, action in ["pause", "pause", "resume", "resume"] {
      previewed = at_version(10 + at, changing_oni(oni_rule))
      expect admin.post("/changes/preview", previewed).status() == 200
      _ = pause_or_resume(admin, action, "rezero")
      expect refusal_of(admin, previewed) == "stale" and current_version(admin) == 11 + at
    }
  })
}

test "a change can't make room for a cycle, or free a tag, by pausing a rule" {
  with_server(() => {
    (admin, _) = set_up_try_it()
    cycle = `{"rules":{"original":{"unless":["fanart"],"then":"original","paused":true},`
      + `"circular":{"when":["original"],"then":"fanart"}}}`
    expect refusal_of(admin, cycle) == `depends_on_own_absence {"rule":"original"}`

    _ = pause_or_resume(admin, "pause", "original")
    expect refusal_of(admin, `{"tags":{"original":null}}`) == `tag_in_use {"tag":"original"}`
  })
}

test "a pause at the same time as an edit or a deletion never brings back the old rule" {
  with_server(() => {
    (admin, _) = set_up_try_it()
    edited = `{"when":["deathnote"],"unless":["blood"],"then":"rezero","paused":true}`
    statuses = simulate(only: [], () => tasks.map_index(4, i => {
      reply = match i {
        0 => admin.post("/rules/rezero/pause", "")
        1 => admin.put("/rules/rezero", edited)
        2 => admin.post("/rules/original/pause", "")
        else => admin.delete("/rules/original")
      }

      reply.status()
    }))

    expect (statuses, current_version(admin)) is ([200, 200, 200, 204], 14)
      | ([200, 200, 404, 204], 13)
    expect admin.get("/rules").json_at("items") == "[\{\"id\":\"rezero\",{edited[1..]}]"
  })
}

// The next three tests find each route by themselves. A customer is one artist here.
fn set_up_artist(name: Str) -> Customer {
  (artist, spare, admin) = (sign_up(name), log_in(name), log_in("admin"))
  define_cats(admin)
  define(admin, "/rules/claws", claws_rule)
  define(admin, "/viewers/no_cats", `{"up_to":"r18g","muted":["cat"]}`)
  for path in ["/changes/preview", "/changes"] {
    expect admin.post(path, cats_change).status() == 200
  }

  expect artist.post("/works", cat_work.replace("落書き", name)).status() == 201
  define(admin, "/tags/unused", `{}`)
  expect admin.delete("/tags/unused").status() == 204

  Customer {
    people: [artist],
    leavers: [(spare, spare.new_request("POST", "/logout", ""))],
    staff: [admin],
    staff_only: [
      "/changes",
      "/changes/preview",
      "/curators/*",
      "/rules/:id/pause",
      "/rules/:id/preview",
      "/rules/:id/resume",
      "PUT DELETE /tags/:id",
      "PUT DELETE /rules/:id",
      "PUT DELETE /viewers/:id",
    ],
  }
}

test "each route keeps artists apart" {
  set_time_limit(5m)

  // There's one catalog, which every member may read, and an inference reads nothing else.
  access_test.run(with_server, set_up_artist, [
    :shared("GET /tags/*"),
    :shared("GET /rules/*"),
    :shared("GET /viewers"),
    :shared("POST /inferences"),
  ])
}

test "no sequence of requests breaks a rule, panics or gets a 500" (seed: request_search.Seed) {
  set_time_limit(120s)
  request_search.run(with_server, seed, set_up_artist)
}

test "no other artist can tell that Ann has saved a work" {
  set_time_limit(120s)
  two_worlds.run(with_server, worlds => {
    (ann, bo) = (set_up_artist("ann").people[0], set_up_artist("bo").people[0])
    _ = worlds.secretly(
      owner: ann,
      outsiders: [bo, anonymous()],
      () => ann.post("/works", cat_work),
    )
  })
}
