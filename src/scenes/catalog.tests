// Reading the catalog, and editing one tag, rule or viewer at a time.
import tasks
import server/scenarios { anonymous }
import ./helpers { define, log_in, set_up_try_it, sign_up, with_server }

with scenarios

test "a curator defines a tag, and nobody else can" {
  with_server(() => {
    tag = `{"aliases":["猫"]}`
    expect anonymous().put("/tags/cat", tag).status() == 401
    expect sign_up("ann").put("/tags/cat", tag).status() == 403

    admin = log_in("admin")
    expect admin.put("/tags/cat", tag).text_at("aliases.0") == "猫"
    expect admin.put("/tags/Cat", tag).status() == 404
  })
}

test "any member reads the tags, and a refused edit says why" {
  with_server(() => {
    (admin, ann) = (log_in("admin"), sign_up("ann"))
    for id in ["dog", "cat"] { expect admin.put("/tags/{id}", `{}`).status() == 200 }
    expect admin.put("/tags/dog", `{"aliases":[" "]}`).status() == 400

    refused = admin.put("/tags/dog", `{"aliases":["Cat"]}`)
    expect refused.status() == 409 and refused.text_at("error") == "alias_is_an_id"
    expect ann.get("/tags/dog").int_at("aliases.size") == 0

    first = ann.get("/tags?limit=1")
    expect first.text_at("items.0.id") == "cat"
    expect ann.get("/tags?from={first.text_at("next")}").text_at("items.0.id") == "dog"

    expect admin.delete("/tags/dog").status() == 204
    expect admin.delete("/tags/dog").status() == 404 and ann.get("/tags/dog").status() == 404
  })
}

test "a rule that makes a tag depend on its own absence is refused, with the cycle" {
  with_server(() => {
    admin = log_in("admin")
    for id in ["fanart", "original"] { define(admin, "/tags/{id}", `{}`) }
    define(admin, "/rules/default", `{"unless":["fanart"],"then":"original"}`)
    expect admin.put("/rules/always", `{"then":"original"}`).status() == 400

    refused = admin.put("/rules/back", `{"when":["original"],"then":"fanart"}`)
    expect refused.status() == 409 and refused.text_at("error") == "depends_on_own_absence"
    expect refused.json_at("cycle.0")
      == `{"tag":"original","depends_on":"absence","of":"fanart","rule":"default"}`
    expect refused.text_at("cycle.1.rule") == "back"
    expect admin.get("/rules").int_at("items.size") == 1

    expect admin.delete("/rules/default").status() == 204
    define(admin, "/rules/back", `{"when":["original"],"then":"fanart"}`)
    expect admin.get("/rules/back").text_at("then") == "fanart"
  })
}

test "when three requests each add a third of a cycle at once, just one is refused" {
  with_server(() => {
    admin = log_in("admin")
    for i in 0..3 { define(admin, "/tags/t{i}", `{}`) }
    statuses = simulate(only: [], () => tasks.map_index(3, i => {
      admin.put("/rules/r{i}", "\{\"unless\":[\"t{i}\"],\"then\":\"t{(i + 1) % 3}\"}").status()
    }))

    expect statuses.sorted() == [200, 200, 409]
  })
}

test "a sample viewer doesn't see a work with a muted tag, even one that's inferred" {
  with_server(() => {
    admin = log_in("admin")
    for id in ["tarantula", "spider"] { define(admin, "/tags/{id}", `{}`) }
    define(admin, "/rules/spiders", `{"when":["tarantula"],"then":"spider"}`)
    define(admin, "/viewers/no_spiders", `{"up_to":"r18","muted":["spider"]}`)
    expect admin.get("/viewers").text_at("items.4.id") == "no_spiders"

    reply = sign_up("ann").post("/inferences", `{"tags":["tarantula"],"label":"all_ages"}`)
    expect reply.json_at("audience.0") == `{"viewer":"all_ages","sees":true,"hidden_by":[]}`
    expect reply.json_at("audience.4")
      == `{"viewer":"no_spiders","sees":false,"hidden_by":[{"muted_tag":"spider"}]}`

    expect admin.put("/viewers/x", `{"up_to":"r18","muted":["moth"]}`).text_at("error")
      == "unknown_tag"
    expect admin.put("/viewers/all_ages", `{"up_to":"r18"}`).text_at("error") == "built_in"
    expect admin.delete("/viewers/all_ages").text_at("error") == "built_in"

    expect admin.delete("/rules/spiders").status() == 204
    expect admin.delete("/tags/spider").text_at("error") == "tag_in_use"
    expect admin.delete("/viewers/no_spiders").status() == 204
    expect admin.delete("/tags/spider").status() == 204
  })
}

test "the viewers are always one page, and an unknown one can't be deleted" {
  with_server(() => {
    (admin, ann) = set_up_try_it()
    page = ann.get("/viewers?limit=1")
    expect page.int_at("items.size") == 5 and page.json_at("next") == "null"
    expect admin.delete("/viewers/nope").status() == 404
  })
}
