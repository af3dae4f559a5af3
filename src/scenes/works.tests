// Saving, reading, replacing and deleting works.
import tasks
import server/scenarios { TestClient, kill, start }
import ./helpers {
  cat_work, claws_rule, define, define_cats, log_in, save_work, set_up_try_it, sign_up, with_server,
}

with scenarios

fn save_once(artist: TestClient, key: Int) -> scenarios.Reply {
  artist.with_header("idempotency-key", "key-{key}").post("/works", cat_work)
}

test "a saved work follows the catalog as it changes, and outlasts a crash" {
  with_server(() => {
    (admin, ann) = (log_in("admin"), sign_up("ann"))
    saved = ann.post("/works", cat_work)
    expect saved.status() == 201 and saved.text_at("explanation.unresolved.0.name") == "猫"

    define_cats(admin)
    define(admin, "/rules/claws", claws_rule)
    define(admin, "/viewers/no_cats", `{"up_to":"r18g","muted":["cat"]}`)
    kill()
    start([])

    shown = ann.get("/works/{saved.text_at("id")}")
    expect shown.json_at("submitted") == `{"tags":["猫"],"label":"all_ages"}`
    expect shown.text_at("explanation.label.value") == "r15"
    expect shown.text_at("explanation.audience.4.hidden_by.0.muted_tag") == "cat"
  })
}

test "only its artist replaces or deletes a work" {
  with_server(() => {
    (ann, other) = (sign_up("ann"), if each(true, false) { sign_up("bo") } else { log_in("admin") })
    path = "/works/{ann.post("/works", cat_work).text_at("id")}"
    finished = `{"title":"完成","tags":[],"label":"r18"}`
    expect other.get(path).status() == 404 and other.get("/works").int_at("items.size") == 0
    expect other.put(path, finished).status() == 404 and other.delete(path).status() == 404

    expect ann.put(path, finished).text_at("explanation.label.value") == "r18"
    expect ann.get("/works").text_at("items.0.title") == "完成"
    expect ann.delete(path).status() == 204 and ann.put(path, finished).status() == 404
  })
}

// This runs many times, with a crash, a power loss, a full disk or a failed sync at each write.
test "whatever fails, an acknowledged work is kept and a retry doesn't save it twice" {
  with_server(() => {
    ann = sign_up("ann")
    replies = simulate(() => tasks.map_index(3, i => save_once(ann, i)))
    listed = ann.get("/works")
    for reply in replies {
      if reply.end is :status(201) { expect listed.contains(reply.text_at("id")) }
    }

    expect tasks.map_index(3, i => save_once(ann, i)).all(reply => reply.status() == 201)
    expect ann.get("/works").int_at("items.size") == 3
  })
}

test "a work has a title of 1 to 200 characters, and at most 100 names" {
  with_server(() => {
    (_, ann) = set_up_try_it()
    largest = save_work(ann, "絵".repeat(200), List.filled(100, "猫"))
    expect largest.status() == 201
    expect largest.json_at("explanation.unresolved")
      == `[{"name":"猫","reason":"unknown","candidates":[]}]`

    for title in ["絵".repeat(201), ""] {
      refused = save_work(ann, title, ["猫"])
      expect refused.status() == 400 and refused.text_at("field") == "title"
    }

    too_many = save_work(ann, "絵", List.filled(101, "猫"))
    expect too_many.status() == 400 and too_many.text_at("field") == "tags"
  })
}

test "a page has 1 to 200 works" {
  with_server(() => {
    (_, ann) = set_up_try_it()
    expect [200, 0, 201].map(limit => ann.get("/works?limit={limit}").status()) == [200, 400, 400]
  })
}
