// These tests run the real server on a simulated network, disk and clock.
import json
import tasks
import server/access_test { Customer }
import server/request_search
import server/scenarios { TestClient, anonymous, kill, start }
import server/two_worlds
import ./model { CatalogSketch, WorkSketch }
import ./samples { Letter }
import ./scenes/helpers {
  ask, at_version, barred_viewers, cat_work, claws_rule, current_version, define, define_cats,
  listed_changes, log_in, oni_rule, refusal_of, rename_change, save_work, saved_version,
  set_up_four_works, set_up_try_it, sign_up, tags_in, titles, viewers_who_see, with_server,
}

with scenarios

const cats_change = `{"tags":{"cat":{"aliases":["猫"]},"claws":{"series":["cat"],"label":"r15"}},`
  + `"rules":{"claws":{"when":["cat"],"then":"claws"},`
  + `"same":{"when":["cat"],"then":"cat","paused":true}},`
  + `"viewers":{"no_cats":{"up_to":"r18g","muted":["cat"]},`
  + `"teen":{"up_to":"r15"},"adult":{"up_to":"r18"}}}`

test "a preview lists the works that a rule would hide, and saves nothing" {
  with_server(() => {
    (admin, ann) = (log_in("admin"), sign_up("ann"))
    define_cats(admin)
    id = ann.post("/works", cat_work).text_at("id")
    _ = ann.post("/works", `{"title":"犬","tags":["犬"],"label":"all_ages"}`)
    expect ann.post("/rules/claws/preview", claws_rule).status() == 403

    preview = admin.post("/rules/claws/preview", claws_rule)
    expect preview.int_at("checked") == 2 and preview.json_at("next") == "null"
    expect preview.int_at("items.size") == 1 and preview.text_at("items.0.work") == id
    expect preview.json_at("items.0.hidden_from")
      == `[{"viewer":"all_ages","sees":false,"hidden_by":[{"label":"r15"}]}]`
    expect admin.get("/rules/claws").status() == 404
    expect ann.get("/works/{id}").json_at("explanation.audience.0.sees") == "true"

    define(admin, "/rules/claws", claws_rule)
    expect ann.get("/works/{id}").json_at("explanation.audience.0")
      == preview.json_at("items.0.hidden_from.0")

    // Under the same id, a rule is previewed in place of the saved one.
    replaced = admin.post("/rules/claws/preview", `{"unless":["cat"],"then":"claws"}`)
    expect replaced.int_at("items.size") == 2 and replaced.contains(`"revealed_to":["all_ages"]`)

    refused = admin.post("/rules/loop/preview", `{"unless":["claws"],"then":"cat"}`)
    expect refused.status() == 409 and refused.text_at("error") == "depends_on_own_absence"
  })
}

test "a preview's pages cover every artist's works once" {
  with_server(() => {
    (admin, artists) = (log_in("admin"), [sign_up("ann"), sign_up("bo")])
    define_cats(admin)
    var cats = List<Text>()
    for i in 0..50 {
      if i % 5 < 3 {
        cats.push(artists[i % 2].post("/works", cat_work).text_at("id"))
      } else {
        _ = artists[i % 2].post("/works", `{"title":"無題","tags":[],"label":"all_ages"}`)
      }
    }

    limit = each(7, 200)
    var listed = List<Text>(), checked = 0, cursor = ""
    loop {
      page = admin.post("/rules/claws/preview?limit={limit}&from={cursor}", claws_rule)
      expect page.int_at("items.size") <= limit
      for at in 0..page.int_at("items.size") { listed.push(page.text_at("items.{at}.work")) }
      checked += page.int_at("checked")
      if page.json_at("next") == "null" { break }
      cursor = page.text_at("next")
    }

    expect checked == 50 and listed.sorted() == cats.sorted()
  })
}

test "a preview changes nothing, and foretells just what saving the rule then does" (
  catalog: CatalogSketch,
  sent: [WorkSketch; 4],
) {
  set_time_limit(120s)
  with_server(() => {
    (admin, ann, model) = (log_in("admin"), sign_up("ann"), catalog.to_model())
    for letter in Letter.all { define(admin, "/tags/{letter.name}", `{}`) }
    for at, tag in model.tags {
      define(admin, "/tags/{Letter.all[at].name}", json.encode(tag))
    }

    define(admin, "/viewers/picky", json.encode(model.filter))
    works = sent.map(one => {
      work = one.to_submission()
      body = json.object().put("title", "無題").put("tags", work.tags).put("label", work.label)
      ann.post("/works", body.finish()).text_at("id")
    })

    // Some of these rules make a cycle, and the last few replace earlier ones.
    for at, proposal in catalog.rules {
      (path, rule) = ("/rules/r{at % 5}", json.encode(proposal.to_rule()))
      rules = admin.get("/rules").body
      before = works.map(id => viewers_who_see(ann.get("/works/{id}")))
      preview = admin.post("{path}/preview", rule)
      expect admin.get("/rules").body == rules

      saved = admin.put(path, rule)
      expect preview.status() == saved.status()
      if saved.status() != 200 {
        expect saved.text_at("error") == "depends_on_own_absence" and preview.body == saved.body
        expect admin.get("/rules").body == rules
        continue
      }

      var changes = List<(Text, Set<Text>)>()
      for i, id in works {
        after = viewers_who_see(ann.get("/works/{id}"))
        changed = (before[i] + after).filter(viewer => before[i].has(viewer) != after.has(viewer))
        if not changed.is_empty() { changes.push((id, Set.of(changed))) }
      }

      expect listed_changes(preview) == changes and preview.json_at("next") == "null"
    }
  })
}

// A change that gives this definition to n0, n1 and so on.
fn change_defining(kind: Str, count: Size, definition: Str) -> Text {
  edits = List.filled_by(count, i => "\"n{i}\":{definition}")
  "\{\"{kind}\":\{{edits.join(",")}}}"
}

test "a change is judged by the catalog that it leaves, and each that's saved has a new version" {
  with_server(() => {
    (admin, ann) = set_up_four_works()
    define(admin, "/rules/oni", oni_rule)
    expect refusal_of(admin, at_version(10, rename_change)) == "stale"
    expect saved_version(admin, at_version(11, rename_change)) == 12
    kill()
    start([])
    renamed = ask(ann, ["blood"])
    expect tags_in(renamed) == ["bleeding", "original"] and renamed.text_at("label.value") == "r15"
    expect current_version(admin) == 12

    assume = `{"tags":{"x":{}},"rules":{"assume":{"unless":["original"],"then":"fanart"}}}`
    expect refusal_of(admin, assume) == `depends_on_own_absence {"rule":"assume"}`
    expect admin.post("/changes", assume).int_at("cycle.size") == 2
    expect admin.get("/tags/x").status() == 404
    replacing = each(
      assume.replace(`"assume"`, `"original":null,"assume"`),
      assume.replace(`"fanart"}`, `"fanart"},"original":null`),
    )
    expect saved_version(admin, replacing) == 13 and tags_in(ask(ann, [])) == ["fanart"]

    check_refused_changes(admin)
    expect current_version(admin) == 13
    expect saved_version(admin, `{"tags":{"a":{"series":["b"]},"b":{"series":["a"]}}}`) == 14
    expect saved_version(admin, `{"tags":{"a":null,"b":null}}`) == 15

    expect saved_version(admin, change_defining("viewers", 49, `{"up_to":"r15"}`)) == 16
    expect refusal_of(admin, `{"viewers":{"more":{"up_to":"r15"}}}`)
      == `limit_reached {"viewer":"more"}`
    expect saved_version(admin, `{"viewers":{"more":{"up_to":"r15"},"no_spoilers":null}}`) == 17
  })
}

fn check_refused_changes(admin: TestClient) {
  muted = `{"tags":{"x":null},"viewers":{"kids":{"up_to":"all_ages","muted":["x"]}}}`
  expect refusal_of(admin, muted) == `unknown_tag {"viewer":"kids"}`
  expect refusal_of(admin, `{"tags":{"bleeding":null}}`) == `tag_in_use {"tag":"bleeding"}`
  expect refusal_of(admin, `{"tags":{"p":{"aliases":["Q"]},"q":{}}}`)
    == `alias_is_an_id {"tag":"p"}`
  expect refusal_of(admin, `{"rules":{"nope":null}}`) == `not_found {"rule":"nope"}`
  expect refusal_of(admin, `{"viewers":{"r15":null}}`) == `built_in {"viewer":"r15"}`
}

test "a change has 1 to 1,000 edits that are well formed, and comes from a curator" {
  with_server(() => {
    (admin, ann) = set_up_try_it()
    path = each("/changes", "/changes/preview")
    malformed: List<Text> = [
      `{}`,
      `{"version":9,"tags":{}}`,
      `{"tags":{"Bad":{}}}`,
      `{"tags":{"y":{},"y":null}}`,
      `{"tags":{"y":{},"\u0079":{}}}`,
      `{"tags":{"y":{}},"tags":{"z":{}}}`,
      `{"tags":{"y":{"lable":"r18"}}}`,
      `{"rules":{"y":{"then":"blood"}}}`,
      `{"viewers":{"y":{}}}`,
      `{"version":null,"tags":{"y":{}}}`,
      `{"verison":9,"tags":{"y":{}}}`,
      change_defining("tags", 1_001, `{}`),
      change_defining("tags", 1_000, `{}`).replace(`"n999"`, `"n0"`),
      change_defining("tags", 1_000, `{}`).replace(`{"tags"`, `{"rules":{"rezero":null},"tags"`),
    ]

    for change in malformed { expect admin.post(path, change).status() == 400 }
    largest = at_version(10, change_defining("tags", 1_000, `{}`))
    expect ann.post(path, largest).status() == 403
    expect admin.post(path, largest).status() == 200
  })
}

test "only an accepted edit moves the version, and its repeat doesn't" {
  with_server(() => {
    (admin, ann) = set_up_four_works()
    expect admin.delete("/rules/nope").status() == 404
    expect admin.delete("/tags/fanart").status() == 409
    expect admin.put("/curators/ann", "").status() == 204 and ann.delete("/me").status() == 204

    define(admin, "/tags/fanart", `{}`)
    for path in ["/viewers/no_spoilers", "/rules/rezero", "/tags/blood"] {
      expect admin.delete(path).status() == 204
    }

    (same, keyed) = (`{"tags":{"fanart":{}}}`, admin.with_header("idempotency-key", "once"))
    expect saved_version(keyed, same) == 15 and saved_version(keyed, same) == 15
    kill()
    start([])
    expect saved_version(admin, same) == 16
  })
}

test "when two curators send changes for one version at once, just one is saved" {
  with_server(() => {
    (admin, ann) = set_up_try_it()
    expect admin.put("/curators/ann", "").status() == 204
    replies = simulate(only: [], () => tasks.map_index(2, i => {
      [admin, ann][i].post("/changes", at_version(10, "\{\"tags\":\{\"t{i}\":\{}}}"))
    }))

    winner = if replies[0].status() == 200 { 0 } else { 1 }
    expect replies[winner].body == `{"version":11}`
    expect replies[1 - winner].status() == 409 and replies[1 - winner].text_at("error") == "stale"
    expect ann.get("/tags/t{winner}").status() == 200
    expect ann.get("/tags/t{1 - winner}").status() == 404
  })
}

fn whole_catalog(member: TestClient) -> List<Text> {
  ["/tags", "/rules", "/viewers"].map(path => member.get(path).body)
}

test "whatever fails, nobody sees part of a change, and one that's acknowledged is kept" {
  set_time_limit(120s)
  with_server(() => {
    (admin, ann) = set_up_try_it()
    define(admin, "/rules/oni", oni_rule)
    before = whole_catalog(ann)
    replies = simulate(() => tasks.map_index(3, i => {
      if i == 1 { admin.post("/changes", rename_change) } else { ask(ann, ["rem_rezero", "流血"]) }
    }))

    for seen in [replies[0], replies[2]].filter(reply => reply.end is :status(200)) {
      expect tags_in(seen) is ["blood" | "bleeding", "original", "rem_rezero"]
      expect seen.int_at("unresolved.size") == 0
    }

    // The version has moved just if the rest has.
    if replies[1].end is :status(200) or whole_catalog(ann) != before {
      expect refusal_of(admin, at_version(11, rename_change)) == "stale"
    } else {
      expect saved_version(admin, at_version(11, rename_change)) == 12
    }

    expect ann.get("/tags/blood").status() == 404
    expect tags_in(ask(ann, ["rem_rezero"])) == ["bleeding", "original", "rem_rezero"]
  })
}

test "a preview shows that sharing an alias would reveal an old work" {
  with_server(() => {
    (admin, _) = set_up_four_works()
    preview = admin.post("/changes/preview", `{"tags":{"band":{"aliases":["流血"]}}}`)
    expect preview.int_at("version") == 10 and preview.int_at("checked") == 4
    expect titles(preview) == ["傷"] and preview.json_at("next") == "null"
    expect preview.json_at("items.0").ends_with(
      `"hidden_from":[],"revealed_to":["all_ages"],"gained_tags":[],"lost_tags":["blood"],`
        + `"label_before":"r15","label_after":"all_ages",`
        + `"newly_unresolved":["流血"],"newly_resolved":[]}`
    )
    expect admin.get("/tags/band").status() == 404
  })
}

test "a work whose audience stays the same is listed only with show=all" {
  with_server(() => {
    (admin, _) = set_up_four_works()
    change = `{"tags":{"blue_hair":{"aliases":["青髪"]}}}`
    for query in ["", "?show=audience"] {
      expect titles(admin.post("/changes/preview{query}", change)).is_empty()
    }

    for value in ["", "ALL", "tags"] {
      expect admin.post("/changes/preview?show={value}", change).status() == 400
    }

    preview = admin.post("/changes/preview?show=all", change)
    expect titles(preview) == ["青"] and preview.json_at("items.0.gained_tags") == `["blue_hair"]`
    expect preview.json_at("items.0.newly_resolved") == `["青髪"]`
    for list in ["hidden_from", "revealed_to"] { expect preview.json_at("items.0.{list}") == "[]" }
  })
}

test "an added viewer counts as having seen every work, and a deleted one is left out" {
  with_server(() => {
    (admin, _) = set_up_four_works()
    change = `{"viewers":{"no_spoilers":{"up_to":"r18","muted":["blood"]},`
      + `"no_fanart":{"up_to":"r18g","muted":["fanart"]}}}`
    preview = admin.post("/changes/preview", change)
    expect titles(preview) == ["鬼化", "傷", "死神"]
    expect listed_changes(preview).all(((_, viewers)) => viewers.size == 1)
    expect preview.text_at("items.0.hidden_from.0.viewer") == "no_fanart"
    expect preview.text_at("items.1.hidden_from.0.viewer") == "no_spoilers"
    expect preview.text_at("items.2.revealed_to.0") == "no_spoilers"

    deleting = admin.post("/changes/preview?show=all", `{"viewers":{"no_spoilers":null}}`)
    expect titles(deleting).is_empty()
  })
}

test "a rename changes no audience, and its later pages are stale once the catalog moves" {
  with_server(() => {
    (admin, _) = set_up_four_works()
    define(admin, "/rules/oni", oni_rule)
    change = at_version(11, rename_change)
    expect titles(admin.post("/changes/preview", change)).is_empty()

    preview = admin.post("/changes/preview?show=all", change)
    expect titles(preview) == ["鬼化", "傷"]
    for at in 0..2 {
      expect preview.json_at("items.{at}").contains(
        `"gained_tags":["bleeding"],"lost_tags":["blood"],"label_before":"r15","label_after":"r15"`
      )
    }

    first = admin.post("/changes/preview?show=all&limit=1", change)
    rest = "/changes/preview?show=all&from={first.text_at("next")}"
    expect titles(first) == ["鬼化"] and titles(admin.post(rest, change)) == ["傷"]
    define(admin, "/rules/oni", oni_rule)
    expect admin.post(rest, change).text_at("error") == "stale"
    expect admin.post(rest, rename_change).int_at("version") == 12
  })
}

test "a rule's preview and its refusal have none of a change's fields" {
  with_server(() => {
    (admin, _) = set_up_four_works()
    preview = admin.post("/rules/oni/preview?show=other", oni_rule)
    expect preview.body.starts_with(`{"items":[{"artist":`)
    expect preview.body.ends_with(`"label_after":"r15"}],"checked":4,"next":null}`)
    expect admin.put("/rules/x", `{"when":["x"],"then":"x"}`).body
      == `{"error":"unknown_tag","message":"There's no tag x."}`
  })
}

// What its artist is told of a work.
data Seen { audience: Set<Text>, tags: Set<Text>, unresolved: Set<Text>, label: Text }

fn look_at(artist: TestClient, work: Text) -> Seen {
  reply = artist.get("/works/{work}")
  told = json.parse(reply.json_at("explanation"))
  Seen {
    audience: Set.of(viewers_who_see(reply)),
    tags: Set.of(tags_in(reply, "explanation.tags")),
    unresolved: Set.of(told.at("unresolved").items().map(one => one.at("name").text())),
    label: told.at("label").at("value").text(),
  }
}

fn texts_at(item: json.Node, field: Str) -> Set<Text> {
  Set.of(item.at(field).items().map(one => one.text()))
}

fn Seen.as_foretold_by(self, item: json.Node) -> Seen {
  hidden_from = Set.of(item.at("hidden_from").items().map(one => one.at("viewer").text()))
  Seen {
    audience: @audience.union(texts_at(item, "revealed_to")).difference(hidden_from),
    tags: @tags.union(texts_at(item, "gained_tags")).difference(texts_at(item, "lost_tags")),
    unresolved: @unresolved.union(texts_at(item, "newly_unresolved"))
      .difference(texts_at(item, "newly_resolved")),
    label: item.at("label_after").text(),
  }
}

test "a change that's saved at its preview's version does just what the preview said" (
  sketches: [CatalogSketch; 3],
  sent: [WorkSketch; 4],
) {
  set_time_limit(120s)
  with_server(() => {
    (admin, ann) = (log_in("admin"), sign_up("ann"))
    works = sent.map(one => save_work(ann, "無題", one.to_submission().tags).text_at("id"))
    var rule_count: Size = 0
    for at, model in sketches.map(one => one.to_model()) {
      change = json.encode(model.to_change(rule_count))
      rule_count = model.rules.size
      var foretold = Map.of(works, work => (work, look_at(ann, work)))

      // The first change adds this viewer, who counts as having seen every work.
      if at == 0 {
        for work in works { foretold[work].audience.add("picky") }
      }

      preview = admin.post("/changes/preview?show=all", change)
      page = json.parse(preview.body)
      for item in page.at("items").items() {
        edit work = foretold[item.at("work").text()]
        expect work.as_foretold_by(item) != work
        work = work.as_foretold_by(item)
      }

      version = preview.int_at("version")
      expect saved_version(admin, at_version(version, change)) == version + 1
      for work in works { expect look_at(ann, work) == foretold[work] }
    }
  })
}

fn oni_with(paused: Str) -> Text { oni_rule.replace("}", ",\"paused\":{paused}}") }

fn changing_oni(definition: Str) -> Text { "\{\"rules\":\{\"oni\":{definition}}}" }

fn label_at(artist: TestClient, work: Text) -> Text {
  artist.get("/works/{work}").text_at("explanation.label.value")
}

test "`paused` is true or false, wherever a rule is defined" {
  with_server(() => {
    (admin, _) = set_up_try_it()
    for value in [`"yes"`, `"true"`, "1", "0", "null", "[]"] {
      expect admin.put("/rules/oni", oni_with(value)).status() == 400
      expect admin.post("/rules/oni/preview", oni_with(value)).status() == 400
      for path in ["/changes", "/changes/preview"] {
        expect admin.post(path, changing_oni(oni_with(value))).status() == 400
      }
    }
  })
}

test "a rule is shown with `paused` only while it's paused" {
  with_server(() => {
    (admin, ann) = set_up_try_it()
    running = `{"id":"oni","when":["rem_rezero"],"unless":[],"then":"blood"}`
    paused = `{"id":"oni","when":["rem_rezero"],"unless":[],"then":"blood","paused":true}`
    expect admin.put("/rules/oni", oni_with("true")).body == paused
    expect ann.get("/rules/oni").body == paused and ann.get("/rules").json_at("items.0") == paused
    expect admin.put("/rules/oni", oni_with("false")).body == running
    expect ann.get("/rules/oni").body == running and ann.get("/rules").json_at("items.0") == running
  })
}

test "a change can pause a rule, and a definition without `paused` sets it running again" {
  with_server(() => {
    (admin, ann) = set_up_try_it()
    work = save_work(ann, "鬼化", ["レム", "リゼロ"]).text_at("id")
    define(admin, "/rules/oni", oni_rule)

    pausing = changing_oni(oni_with("true"))
    preview = admin.post("/changes/preview", pausing)
    expect titles(preview) == ["鬼化"] and preview.json_at("items.0.lost_tags") == `["blood"]`
    expect preview.json_at("items.0.revealed_to") == `["all_ages"]`
    expect saved_version(admin, pausing) == 12 and label_at(ann, work) == "all_ages"

    define(admin, "/rules/oni", oni_rule)
    expect label_at(ann, work) == "r15"
  })
}

// Returns the reply, which has to be the rule as `GET` then shows it.
fn pause_or_resume(curator: TestClient, action: Str, rule: Str) -> Text {
  reply = curator.post("/rules/{rule}/{action}", "")
  expect reply.status() == 200 and reply.body == curator.get("/rules/{rule}").body
  reply.body
}

test "a pause applies to saved works at once and outlasts a restart, and resuming undoes it" {
  with_server(() => {
    (admin, ann) = set_up_try_it()
    path = "/works/{save_work(ann, "鬼化", ["レム", "リゼロ"]).text_at("id")}"
    original = `{"id":"original","when":[],"unless":["fanart"],"then":"original"}`
    running = `{"id":"rezero","when":["rezero"],"unless":[],"then":"fanart"}`
    paused = `{"id":"rezero","when":["rezero"],"unless":[],"then":"fanart","paused":true}`

    for _ in 0..2 { expect pause_or_resume(admin, "pause", "rezero") == paused }
    shown = ann.get(path)
    expect tags_in(shown, "explanation.tags") == ["original", "rem_rezero", "rezero"]
    expect shown.json_at("explanation.blocked") == "[]"

    kill()
    start([])
    expect ann.get(path).body == shown.body
    expect ann.get("/rules").json_at("items") == "[{original},{paused}]"

    for _ in 0..2 { expect pause_or_resume(admin, "resume", "rezero") == running }
    expect tags_in(ann.get(path), "explanation.tags") == ["fanart", "rem_rezero", "rezero"]
    expect ann.get(path).json_at("explanation.blocked")
      == `[{"tag":"original","rule":"original","by":["fanart"]}]`
  })
}

test "only a curator pauses or resumes a rule, and only one that exists" {
  with_server(() => {
    (admin, ann) = set_up_try_it()
    for action in ["pause", "resume"] {
      expect ann.post("/rules/rezero/{action}", "").status() == 403
      expect anonymous().post("/rules/rezero/{action}", "").status() == 401
      expect admin.post("/rules/nope/{action}", "").status() == 404
    }

    expect current_version(admin) == 10
  })
}

test "a draft does nothing until it's resumed, and can be previewed either way" {
  with_server(() => {
    (admin, ann) = set_up_try_it()
    work = save_work(ann, "鬼化", ["レム", "リゼロ"]).text_at("id")
    define(admin, "/rules/oni", oni_with("true"))
    expect label_at(ann, work) == "all_ages"
    expect titles(admin.post("/rules/oni/preview", oni_with("true"))).is_empty()

    preview = admin.post("/rules/oni/preview", oni_with("false"))
    expect titles(preview) == ["鬼化"]
    expect barred_viewers(preview, "items.0.hidden_from") == [("all_ages", `[{"label":"r15"}]`)]

    _ = pause_or_resume(admin, "resume", "oni")
    expect label_at(ann, work) == "r15"
  })
}

test "a paused rule supplies no clue" {
  with_server(() => {
    (admin, ann) = set_up_try_it()
    define(admin, "/rules/oni", oni_rule)
    define(admin, "/tags/ram", `{"aliases":["ラム"]}`)
    define(admin, "/rules/ram", `{"when":["ram"],"then":"rezero"}`)
    before = ask(ann, ["レム", "ラム"])
    expect tags_in(before) == ["blood", "fanart", "ram", "rem_rezero", "rezero"]
    expect before.text_at("label.value") == "r15"

    _ = pause_or_resume(admin, "pause", "ram")
    after = ask(ann, ["レム", "ラム"])
    expect tags_in(after) == ["original", "ram"] and after.text_at("label.value") == "all_ages"
    expect after.text_at("unresolved.0.name") == "レム"
    expect after.text_at("unresolved.0.reason") == "no_clue"
  })
}

test "a paused rule brings nothing to an unresolved name's meanings, and may be deleted" {
  with_server(() => {
    (admin, ann) = set_up_try_it()
    define(admin, "/rules/oni", oni_rule)
    define(admin, "/rules/note", `{"when":["rem_deathnote"],"then":"blood"}`)
    expect ask(ann, ["レム"]).text_at("label.value") == "r15"
    expect ask(ann, ["レム"]).json_at("label.raised_by")
      == `[{"label":"r15","source":{"unresolved_name":"レム"}}]`

    _ = pause_or_resume(admin, "pause", "note")
    expect ask(ann, ["レム"]).text_at("label.value") == "all_ages"
    expect admin.delete("/rules/note").status() == 204
    expect admin.post("/rules/note/resume", "").status() == 404
  })
}

test "a paused rule that needs only an absence adds no tag, and isn't listed as blocked" {
  with_server(() => {
    (admin, ann) = set_up_try_it()
    _ = pause_or_resume(admin, "pause", "original")
    expect tags_in(ask(ann, [])).is_empty()
    reply = ask(ann, ["リゼロ"])
    expect tags_in(reply) == ["fanart", "rezero"] and reply.json_at("blocked") == "[]"
  })
}

test "any pause or resumption makes an earlier preview stale, even one that alters nothing" {
  with_server(() => {
    (admin, _) = set_up_try_it()
    for at, action in ["pause", "pause", "resume", "resume"] {
      previewed = at_version(10 + at, changing_oni(oni_rule))
      expect admin.post("/changes/preview", previewed).status() == 200
      _ = pause_or_resume(admin, action, "rezero")
      expect refusal_of(admin, previewed) == "stale" and current_version(admin) == 11 + at
    }
  })
}

test "a change can't make room for a cycle, or free a tag, by pausing a rule" {
  with_server(() => {
    (admin, _) = set_up_try_it()
    cycle = `{"rules":{"original":{"unless":["fanart"],"then":"original","paused":true},`
      + `"circular":{"when":["original"],"then":"fanart"}}}`
    expect refusal_of(admin, cycle) == `depends_on_own_absence {"rule":"original"}`

    _ = pause_or_resume(admin, "pause", "original")
    expect refusal_of(admin, `{"tags":{"original":null}}`) == `tag_in_use {"tag":"original"}`
  })
}

test "a pause at the same time as an edit or a deletion never brings back the old rule" {
  with_server(() => {
    (admin, _) = set_up_try_it()
    edited = `{"when":["deathnote"],"unless":["blood"],"then":"rezero","paused":true}`
    statuses = simulate(only: [], () => tasks.map_index(4, i => {
      reply = match i {
        0 => admin.post("/rules/rezero/pause", "")
        1 => admin.put("/rules/rezero", edited)
        2 => admin.post("/rules/original/pause", "")
        else => admin.delete("/rules/original")
      }

      reply.status()
    }))

    expect (statuses, current_version(admin)) is ([200, 200, 200, 204], 14)
      | ([200, 200, 404, 204], 13)
    expect admin.get("/rules").json_at("items") == "[\{\"id\":\"rezero\",{edited[1..]}]"
  })
}

// The next three tests find each route by themselves. A customer is one artist here.
fn set_up_artist(name: Str) -> Customer {
  (artist, spare, admin) = (sign_up(name), log_in(name), log_in("admin"))
  define_cats(admin)
  define(admin, "/rules/claws", claws_rule)
  define(admin, "/viewers/no_cats", `{"up_to":"r18g","muted":["cat"]}`)
  for path in ["/changes/preview", "/changes"] {
    expect admin.post(path, cats_change).status() == 200
  }

  expect artist.post("/works", cat_work.replace("落書き", name)).status() == 201
  define(admin, "/tags/unused", `{}`)
  expect admin.delete("/tags/unused").status() == 204

  Customer {
    people: [artist],
    leavers: [(spare, spare.new_request("POST", "/logout", ""))],
    staff: [admin],
    staff_only: [
      "/changes",
      "/changes/preview",
      "/curators/*",
      "/rules/:id/pause",
      "/rules/:id/preview",
      "/rules/:id/resume",
      "PUT DELETE /tags/:id",
      "PUT DELETE /rules/:id",
      "PUT DELETE /viewers/:id",
    ],
  }
}

test "each route keeps artists apart" {
  set_time_limit(5m)

  // There's one catalog, which every member may read, and an inference reads nothing else.
  access_test.run(with_server, set_up_artist, [
    :shared("GET /tags/*"),
    :shared("GET /rules/*"),
    :shared("GET /viewers"),
    :shared("POST /inferences"),
  ])
}

test "no sequence of requests breaks a rule, panics or gets a 500" (seed: request_search.Seed) {
  set_time_limit(120s)
  request_search.run(with_server, seed, set_up_artist)
}

test "no other artist can tell that Ann has saved a work" {
  set_time_limit(120s)
  two_worlds.run(with_server, worlds => {
    (ann, bo) = (set_up_artist("ann").people[0], set_up_artist("bo").people[0])
    _ = worlds.secretly(
      owner: ann,
      outsiders: [bo, anonymous()],
      () => ann.post("/works", cat_work),
    )
  })
}
