// Previewing a rule, and previewing a change.
import json
import server/scenarios { TestClient }
import /src/model { CatalogSketch, WorkSketch }
import /src/samples { Letter }
import ./helpers {
  at_version, cat_work, claws_rule, define, define_cats, listed_changes, log_in, oni_rule,
  rename_change, save_work, saved_version, set_up_four_works, sign_up, tags_in, titles,
  viewers_who_see, with_server,
}

with scenarios

test "a preview lists the works that a rule would hide, and saves nothing" {
  with_server(() => {
    (admin, ann) = (log_in("admin"), sign_up("ann"))
    define_cats(admin)
    id = ann.post("/works", cat_work).text_at("id")
    _ = ann.post("/works", `{"title":"犬","tags":["犬"],"label":"all_ages"}`)
    expect ann.post("/rules/claws/preview", claws_rule).status() == 403

    preview = admin.post("/rules/claws/preview", claws_rule)
    expect preview.int_at("checked") == 2 and preview.json_at("next") == "null"
    expect preview.int_at("items.size") == 1 and preview.text_at("items.0.work") == id
    expect preview.json_at("items.0.hidden_from")
      == `[{"viewer":"all_ages","sees":false,"hidden_by":[{"label":"r15"}]}]`
    expect admin.get("/rules/claws").status() == 404
    expect ann.get("/works/{id}").json_at("explanation.audience.0.sees") == "true"

    define(admin, "/rules/claws", claws_rule)
    expect ann.get("/works/{id}").json_at("explanation.audience.0")
      == preview.json_at("items.0.hidden_from.0")

    // Under the same id, a rule is previewed in place of the saved one.
    replaced = admin.post("/rules/claws/preview", `{"unless":["cat"],"then":"claws"}`)
    expect replaced.int_at("items.size") == 2 and replaced.contains(`"revealed_to":["all_ages"]`)

    refused = admin.post("/rules/loop/preview", `{"unless":["claws"],"then":"cat"}`)
    expect refused.status() == 409 and refused.text_at("error") == "depends_on_own_absence"
  })
}

test "a preview's pages cover every artist's works once" {
  with_server(() => {
    (admin, artists) = (log_in("admin"), [sign_up("ann"), sign_up("bo")])
    define_cats(admin)
    var cats = List<Text>()
    for i in 0..50 {
      if i % 5 < 3 {
        cats.push(artists[i % 2].post("/works", cat_work).text_at("id"))
      } else {
        _ = artists[i % 2].post("/works", `{"title":"無題","tags":[],"label":"all_ages"}`)
      }
    }

    limit = each(7, 200)
    var listed = List<Text>(), checked = 0, cursor = ""
    loop {
      page = admin.post("/rules/claws/preview?limit={limit}&from={cursor}", claws_rule)
      expect page.int_at("items.size") <= limit
      for at in 0..page.int_at("items.size") { listed.push(page.text_at("items.{at}.work")) }
      checked += page.int_at("checked")
      if page.json_at("next") == "null" { break }
      cursor = page.text_at("next")
    }

    expect checked == 50 and listed.sorted() == cats.sorted()
  })
}

test "a preview changes nothing, and foretells just what saving the rule then does" (
  catalog: CatalogSketch,
  sent: [WorkSketch; 4],
) {
  set_time_limit(120s)
  with_server(() => {
    (admin, ann, model) = (log_in("admin"), sign_up("ann"), catalog.to_model())
    for letter in Letter.all { define(admin, "/tags/{letter.name}", `{}`) }
    for at, tag in model.tags {
      define(admin, "/tags/{Letter.all[at].name}", json.encode(tag))
    }

    define(admin, "/viewers/picky", json.encode(model.filter))
    works = sent.map(one => {
      work = one.to_submission()
      body = json.object().put("title", "無題").put("tags", work.tags).put("label", work.label)
      ann.post("/works", body.finish()).text_at("id")
    })

    // Some of these rules make a cycle, and the last few replace earlier ones.
    for at, proposal in catalog.rules {
      (path, rule) = ("/rules/r{at % 5}", json.encode(proposal.to_rule()))
      rules = admin.get("/rules").body
      before = works.map(id => viewers_who_see(ann.get("/works/{id}")))
      preview = admin.post("{path}/preview", rule)
      expect admin.get("/rules").body == rules

      saved = admin.put(path, rule)
      expect preview.status() == saved.status()
      if saved.status() != 200 {
        expect saved.text_at("error") == "depends_on_own_absence" and preview.body == saved.body
        expect admin.get("/rules").body == rules
        continue
      }

      var changes = List<(Text, Set<Text>)>()
      for i, id in works {
        after = viewers_who_see(ann.get("/works/{id}"))
        changed = (before[i] + after).filter(viewer => before[i].has(viewer) != after.has(viewer))
        if not changed.is_empty() { changes.push((id, Set.of(changed))) }
      }

      expect listed_changes(preview) == changes and preview.json_at("next") == "null"
    }
  })
}

test "a rule's preview and its refusal have none of a change's fields" {
  with_server(() => {
    (admin, _) = set_up_four_works()
    preview = admin.post("/rules/oni/preview?show=other", oni_rule)
    expect preview.body.starts_with(`{"items":[{"artist":`)
    expect preview.body.ends_with(`"label_after":"r15"}],"checked":4,"next":null}`)
    expect admin.put("/rules/x", `{"when":["x"],"then":"x"}`).body
      == `{"error":"unknown_tag","message":"There's no tag x."}`
  })
}

test "a preview shows that sharing an alias would reveal an old work" {
  with_server(() => {
    (admin, _) = set_up_four_works()
    preview = admin.post("/changes/preview", `{"tags":{"band":{"aliases":["流血"]}}}`)
    expect preview.int_at("version") == 10 and preview.int_at("checked") == 4
    expect titles(preview) == ["傷"] and preview.json_at("next") == "null"
    expect preview.json_at("items.0").ends_with(
      `"hidden_from":[],"revealed_to":["all_ages"],"gained_tags":[],"lost_tags":["blood"],`
        + `"label_before":"r15","label_after":"all_ages",`
        + `"newly_unresolved":["流血"],"newly_resolved":[]}`
    )
    expect admin.get("/tags/band").status() == 404
  })
}

test "a work whose audience stays the same is listed only with show=all" {
  with_server(() => {
    (admin, _) = set_up_four_works()
    change = `{"tags":{"blue_hair":{"aliases":["青髪"]}}}`
    for query in ["", "?show=audience"] {
      expect titles(admin.post("/changes/preview{query}", change)).is_empty()
    }

    for value in ["", "ALL", "tags"] {
      expect admin.post("/changes/preview?show={value}", change).status() == 400
    }

    preview = admin.post("/changes/preview?show=all", change)
    expect titles(preview) == ["青"] and preview.json_at("items.0.gained_tags") == `["blue_hair"]`
    expect preview.json_at("items.0.newly_resolved") == `["青髪"]`
    for list in ["hidden_from", "revealed_to"] { expect preview.json_at("items.0.{list}") == "[]" }
  })
}

test "an added viewer counts as having seen every work, and a deleted one is left out" {
  with_server(() => {
    (admin, _) = set_up_four_works()
    change = `{"viewers":{"no_spoilers":{"up_to":"r18","muted":["blood"]},`
      + `"no_fanart":{"up_to":"r18g","muted":["fanart"]}}}`
    preview = admin.post("/changes/preview", change)
    expect titles(preview) == ["鬼化", "傷", "死神"]
    expect listed_changes(preview).all(((_, viewers)) => viewers.size == 1)
    expect preview.text_at("items.0.hidden_from.0.viewer") == "no_fanart"
    expect preview.text_at("items.1.hidden_from.0.viewer") == "no_spoilers"
    expect preview.text_at("items.2.revealed_to.0") == "no_spoilers"

    deleting = admin.post("/changes/preview?show=all", `{"viewers":{"no_spoilers":null}}`)
    expect titles(deleting).is_empty()
  })
}

test "a rename changes no audience, and its later pages are stale once the catalog moves" {
  with_server(() => {
    (admin, _) = set_up_four_works()
    define(admin, "/rules/oni", oni_rule)
    change = at_version(11, rename_change)
    expect titles(admin.post("/changes/preview", change)).is_empty()

    preview = admin.post("/changes/preview?show=all", change)
    expect titles(preview) == ["鬼化", "傷"]
    for at in 0..2 {
      expect preview.json_at("items.{at}").contains(
        `"gained_tags":["bleeding"],"lost_tags":["blood"],"label_before":"r15","label_after":"r15"`
      )
    }

    first = admin.post("/changes/preview?show=all&limit=1", change)
    rest = "/changes/preview?show=all&from={first.text_at("next")}"
    expect titles(first) == ["鬼化"] and titles(admin.post(rest, change)) == ["傷"]
    define(admin, "/rules/oni", oni_rule)
    expect admin.post(rest, change).text_at("error") == "stale"
    expect admin.post(rest, rename_change).int_at("version") == 12
  })
}

// What its artist is told of a work.
data Seen { audience: Set<Text>, tags: Set<Text>, unresolved: Set<Text>, label: Text }

fn look_at(artist: TestClient, work: Text) -> Seen {
  reply = artist.get("/works/{work}")
  told = json.parse(reply.json_at("explanation"))
  Seen {
    audience: Set.of(viewers_who_see(reply)),
    tags: Set.of(tags_in(reply, "explanation.tags")),
    unresolved: Set.of(told.at("unresolved").items().map(one => one.at("name").text())),
    label: told.at("label").at("value").text(),
  }
}

fn texts_at(item: json.Node, field: Str) -> Set<Text> {
  Set.of(item.at(field).items().map(one => one.text()))
}

fn Seen.as_foretold_by(self, item: json.Node) -> Seen {
  hidden_from = Set.of(item.at("hidden_from").items().map(one => one.at("viewer").text()))
  Seen {
    audience: @audience.union(texts_at(item, "revealed_to")).difference(hidden_from),
    tags: @tags.union(texts_at(item, "gained_tags")).difference(texts_at(item, "lost_tags")),
    unresolved: @unresolved.union(texts_at(item, "newly_unresolved"))
      .difference(texts_at(item, "newly_resolved")),
    label: item.at("label_after").text(),
  }
}

test "a change that's saved at its preview's version does just what the preview said" (
  sketches: [CatalogSketch; 3],
  sent: [WorkSketch; 4],
) {
  set_time_limit(120s)
  with_server(() => {
    (admin, ann) = (log_in("admin"), sign_up("ann"))
    works = sent.map(one => save_work(ann, "無題", one.to_submission().tags).text_at("id"))
    var rule_count: Size = 0
    for at, model in sketches.map(one => one.to_model()) {
      change = json.encode(model.to_change(rule_count))
      rule_count = model.rules.size
      var foretold = Map.of(works, work => (work, look_at(ann, work)))

      // The first change adds this viewer, who counts as having seen every work.
      if at == 0 {
        for work in works { foretold[work].audience.add("picky") }
      }

      preview = admin.post("/changes/preview?show=all", change)
      page = json.parse(preview.body)
      for item in page.at("items").items() {
        edit work = foretold[item.at("work").text()]
        expect work.as_foretold_by(item) != work
        work = work.as_foretold_by(item)
      }

      version = preview.int_at("version")
      expect saved_version(admin, at_version(version, change)) == version + 1
      for work in works { expect look_at(ann, work) == foretold[work] }
    }
  })
}
