// Pausing and resuming rules.
import tasks
import server/scenarios { TestClient, anonymous, kill, start }
import ./helpers {
  ask, at_version, barred_viewers, current_version, define, oni_rule, refusal_of, save_work,
  saved_version, set_up_try_it, tags_in, titles, with_server,
}

with scenarios

fn oni_with(paused: Str) -> Text { oni_rule.replace("}", ",\"paused\":{paused}}") }

fn changing_oni(definition: Str) -> Text { "\{\"rules\":\{\"oni\":{definition}}}" }

fn label_at(artist: TestClient, work: Text) -> Text {
  artist.get("/works/{work}").text_at("explanation.label.value")
}

// Returns the reply, which has to be the rule as `GET` then shows it.
fn pause_or_resume(curator: TestClient, action: Str, rule: Str) -> Text {
  reply = curator.post("/rules/{rule}/{action}", "")
  expect reply.status() == 200 and reply.body == curator.get("/rules/{rule}").body
  reply.body
}

test "`paused` is true or false, wherever a rule is defined" {
  with_server(() => {
    (admin, _) = set_up_try_it()
    for value in [`"yes"`, `"true"`, "1", "0", "null", "[]"] {
      expect admin.put("/rules/oni", oni_with(value)).status() == 400
      expect admin.post("/rules/oni/preview", oni_with(value)).status() == 400
      for path in ["/changes", "/changes/preview"] {
        expect admin.post(path, changing_oni(oni_with(value))).status() == 400
      }
    }
  })
}

test "a rule is shown with `paused` only while it's paused" {
  with_server(() => {
    (admin, ann) = set_up_try_it()
    running = `{"id":"oni","when":["rem_rezero"],"unless":[],"then":"blood"}`
    paused = `{"id":"oni","when":["rem_rezero"],"unless":[],"then":"blood","paused":true}`
    expect admin.put("/rules/oni", oni_with("true")).body == paused
    expect ann.get("/rules/oni").body == paused and ann.get("/rules").json_at("items.0") == paused
    expect admin.put("/rules/oni", oni_with("false")).body == running
    expect ann.get("/rules/oni").body == running and ann.get("/rules").json_at("items.0") == running
  })
}

test "a change can pause a rule, and a definition without `paused` sets it running again" {
  with_server(() => {
    (admin, ann) = set_up_try_it()
    work = save_work(ann, "鬼化", ["レム", "リゼロ"]).text_at("id")
    define(admin, "/rules/oni", oni_rule)

    pausing = changing_oni(oni_with("true"))
    preview = admin.post("/changes/preview", pausing)
    expect titles(preview) == ["鬼化"] and preview.json_at("items.0.lost_tags") == `["blood"]`
    expect preview.json_at("items.0.revealed_to") == `["all_ages"]`
    expect saved_version(admin, pausing) == 12 and label_at(ann, work) == "all_ages"

    define(admin, "/rules/oni", oni_rule)
    expect label_at(ann, work) == "r15"
  })
}

test "a pause applies to saved works at once and outlasts a restart, and resuming undoes it" {
  with_server(() => {
    (admin, ann) = set_up_try_it()
    path = "/works/{save_work(ann, "鬼化", ["レム", "リゼロ"]).text_at("id")}"
    original = `{"id":"original","when":[],"unless":["fanart"],"then":"original"}`
    running = `{"id":"rezero","when":["rezero"],"unless":[],"then":"fanart"}`
    paused = `{"id":"rezero","when":["rezero"],"unless":[],"then":"fanart","paused":true}`

    for _ in 0..2 { expect pause_or_resume(admin, "pause", "rezero") == paused }
    shown = ann.get(path)
    expect tags_in(shown, "explanation.tags") == ["original", "rem_rezero", "rezero"]
    expect shown.json_at("explanation.blocked") == "[]"

    kill()
    start([])
    expect ann.get(path).body == shown.body
    expect ann.get("/rules").json_at("items") == "[{original},{paused}]"

    for _ in 0..2 { expect pause_or_resume(admin, "resume", "rezero") == running }
    expect tags_in(ann.get(path), "explanation.tags") == ["fanart", "rem_rezero", "rezero"]
    expect ann.get(path).json_at("explanation.blocked")
      == `[{"tag":"original","rule":"original","by":["fanart"]}]`
  })
}

test "only a curator pauses or resumes a rule, and only one that exists" {
  with_server(() => {
    (admin, ann) = set_up_try_it()
    for action in ["pause", "resume"] {
      expect ann.post("/rules/rezero/{action}", "").status() == 403
      expect anonymous().post("/rules/rezero/{action}", "").status() == 401
      expect admin.post("/rules/nope/{action}", "").status() == 404
    }

    expect current_version(admin) == 10
  })
}

test "a draft does nothing until it's resumed, and can be previewed either way" {
  with_server(() => {
    (admin, ann) = set_up_try_it()
    work = save_work(ann, "鬼化", ["レム", "リゼロ"]).text_at("id")
    define(admin, "/rules/oni", oni_with("true"))
    expect label_at(ann, work) == "all_ages"
    expect titles(admin.post("/rules/oni/preview", oni_with("true"))).is_empty()

    preview = admin.post("/rules/oni/preview", oni_with("false"))
    expect titles(preview) == ["鬼化"]
    expect barred_viewers(preview, "items.0.hidden_from") == [("all_ages", `[{"label":"r15"}]`)]

    _ = pause_or_resume(admin, "resume", "oni")
    expect label_at(ann, work) == "r15"
  })
}

test "a paused rule supplies no clue" {
  with_server(() => {
    (admin, ann) = set_up_try_it()
    define(admin, "/rules/oni", oni_rule)
    define(admin, "/tags/ram", `{"aliases":["ラム"]}`)
    define(admin, "/rules/ram", `{"when":["ram"],"then":"rezero"}`)
    before = ask(ann, ["レム", "ラム"])
    expect tags_in(before) == ["blood", "fanart", "ram", "rem_rezero", "rezero"]
    expect before.text_at("label.value") == "r15"

    _ = pause_or_resume(admin, "pause", "ram")
    after = ask(ann, ["レム", "ラム"])
    expect tags_in(after) == ["original", "ram"] and after.text_at("label.value") == "all_ages"
    expect after.text_at("unresolved.0.name") == "レム"
    expect after.text_at("unresolved.0.reason") == "no_clue"
  })
}

test "a paused rule brings nothing to an unresolved name's meanings, and may be deleted" {
  with_server(() => {
    (admin, ann) = set_up_try_it()
    define(admin, "/rules/oni", oni_rule)
    define(admin, "/rules/note", `{"when":["rem_deathnote"],"then":"blood"}`)
    expect ask(ann, ["レム"]).text_at("label.value") == "r15"
    expect ask(ann, ["レム"]).json_at("label.raised_by")
      == `[{"label":"r15","source":{"unresolved_name":"レム"}}]`

    _ = pause_or_resume(admin, "pause", "note")
    expect ask(ann, ["レム"]).text_at("label.value") == "all_ages"
    expect admin.delete("/rules/note").status() == 204
    expect admin.post("/rules/note/resume", "").status() == 404
  })
}

test "a paused rule that needs only an absence adds no tag, and isn't listed as blocked" {
  with_server(() => {
    (admin, ann) = set_up_try_it()
    _ = pause_or_resume(admin, "pause", "original")
    expect tags_in(ask(ann, [])).is_empty()
    reply = ask(ann, ["リゼロ"])
    expect tags_in(reply) == ["fanart", "rezero"] and reply.json_at("blocked") == "[]"
  })
}

test "any pause or resumption makes an earlier preview stale, even one that alters nothing" {
  with_server(() => {
    (admin, _) = set_up_try_it()
    for at, action in ["pause", "pause", "resume", "resume"] {
      previewed = at_version(10 + at, changing_oni(oni_rule))
      expect admin.post("/changes/preview", previewed).status() == 200
      _ = pause_or_resume(admin, action, "rezero")
      expect refusal_of(admin, previewed) == "stale" and current_version(admin) == 11 + at
    }
  })
}

test "a change can't make room for a cycle, or free a tag, by pausing a rule" {
  with_server(() => {
    (admin, _) = set_up_try_it()
    cycle = `{"rules":{"original":{"unless":["fanart"],"then":"original","paused":true},`
      + `"circular":{"when":["original"],"then":"fanart"}}}`
    expect refusal_of(admin, cycle) == `depends_on_own_absence {"rule":"original"}`

    _ = pause_or_resume(admin, "pause", "original")
    expect refusal_of(admin, `{"tags":{"original":null}}`) == `tag_in_use {"tag":"original"}`
  })
}

test "a pause at the same time as an edit or a deletion never brings back the old rule" {
  with_server(() => {
    (admin, _) = set_up_try_it()
    edited = `{"when":["deathnote"],"unless":["blood"],"then":"rezero","paused":true}`
    statuses = simulate(only: [], () => tasks.map_index(4, i => {
      reply = match i {
        0 => admin.post("/rules/rezero/pause", "")
        1 => admin.put("/rules/rezero", edited)
        2 => admin.post("/rules/original/pause", "")
        else => admin.delete("/rules/original")
      }

      reply.status()
    }))

    expect (statuses, current_version(admin)) is ([200, 200, 200, 204], 14)
      | ([200, 200, 404, 204], 13)
    expect admin.get("/rules").json_at("items") == "[\{\"id\":\"rezero\",{edited[1..]}]"
  })
}
