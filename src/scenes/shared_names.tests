// What a name with several meanings does to a work's label and audience.
import server/scenarios { TestClient }
import ./helpers {
  ask, barred_viewers, define, oni_rule, save_work, saved_version, set_up_try_it, tags_in, titles,
  with_server,
}

with scenarios

const no_rem = `{"up_to":"r18g","muted":["rem_rezero","rem_deathnote"]}`
const by_rem = `[{"unresolved_name":"レム"}]`

// Re:Zero's レム is r18, and ラム gives her series by a rule that supplies no clue.
fn set_up_adult_rem() -> (TestClient, TestClient) {
  (admin, ann) = set_up_try_it()
  _ = save_work(ann, "鬼化", ["レム", "リゼロ"])
  change = `{"tags":{"ram":{"aliases":["ラム"]},"cosplay":{},`
    + `"rem_rezero":{"aliases":["レム","Rem"],"series":["rezero"],"label":"r18"}},`
    + `"rules":{"ram":{"when":["ram"],"unless":["cosplay"],"then":"rezero"}}}`
  _ = saved_version(admin, change)
  (admin, ann)
}

fn is_r18_only_by(reply: scenarios.Reply, sources: [Str]) -> Bool {
  raised_by = sources.map(source => "\{\"label\":\"r18\",\"source\":{source}}")
  reply.text_at("label.value") == "r18"
    and reply.json_at("label.raised_by") == "[{raised_by.join(",")}]"
}

test "an unresolved name gets the label that rules give to each of its meanings" {
  with_server(() => {
    (admin, ann) = set_up_try_it()
    define(admin, "/tags/gore", `{"label":"r18g"}`)
    define(admin, "/tags/censored", `{}`)
    for id in ["kaitai_a", "kaitai_b"] { define(admin, "/tags/{id}", `{"aliases":["解体"]}`) }
    define(admin, "/rules/a", `{"when":["kaitai_a"],"then":"gore"}`)
    define(admin, "/rules/b", `{"when":["kaitai_b"],"unless":["censored"],"then":"gore"}`)

    reply = ask(ann, ["解体"])
    expect reply.int_at("tags.size") == 1 and reply.text_at("tags.0.tag") == "original"
    expect reply.text_at("unresolved.0.reason") == "no_clue"
    expect reply.text_at("label.value") == "r18g"
    expect reply.json_at("label.raised_by")
      == `[{"label":"r18g","source":{"unresolved_name":"解体"}}]`
    expect barred_viewers(reply).map(one => one.0) == ["all_ages", "r15", "r18", "no_spoilers"]
    expect barred_viewers(reply)
      .all(one => one.1 == `[{"unresolved_name":"解体"},{"label":"r18g"}]`)

    censored = ask(ann, ["解体", "censored"])
    expect censored.text_at("label.value") == "all_ages" and barred_viewers(censored).is_empty()
  })
}

test "a viewer who muted every meaning of a name doesn't see the work" {
  with_server(() => {
    (admin, ann) = set_up_try_it()
    define(admin, "/viewers/no_rem", no_rem)
    reply = ask(ann, ["レム"])
    expect reply.text_at("label.value") == "all_ages"
      and barred_viewers(reply) == [("no_rem", by_rem)]
    expect ask(ann, ["レム", "流血"]).json_at("label")
      == `{"value":"r15","chosen":"all_ages","raised_by":[{"label":"r15","source":{"tag":"blood"}}]}`
  })
}

test "a saved crossover is judged by each meaning that has a clue, and so is its preview" {
  with_server(() => {
    (admin, ann) = set_up_try_it()
    define(admin, "/viewers/no_rem", no_rem)
    _ = save_work(ann, "鬼化", ["レム", "リゼロ"])
    _ = save_work(ann, "誰", ["レム"])
    crossover = save_work(ann, "共演", ["レム", "リゼロ", "デスノート"])
    expect crossover.text_at("explanation.label.value") == "all_ages"
    expect barred_viewers(crossover, "explanation.audience")
      == [("no_rem", by_rem), ("no_spoilers", by_rem)]

    preview = admin.post("/rules/oni/preview", oni_rule)
    expect preview.int_at("items.size") == 2 and preview.text_at("items.0.title") == "鬼化"
    expect preview.text_at("items.1.work") == crossover.text_at("id")
    expect preview.text_at("items.1.label_before") == "all_ages"
    expect preview.text_at("items.1.label_after") == "r15"
    expect barred_viewers(preview, "items.1.hidden_from")
      == [("all_ages", `[{"unresolved_name":"レム"},{"label":"r15"}]`)]
    for list in ["revealed_to", "gained_tags", "lost_tags"] {
      expect preview.json_at("items.1.{list}") == "[]"
    }

    define(admin, "/rules/oni", oni_rule)
    expect ann.get("/works/{crossover.text_at("id")}").text_at("explanation.label.value") == "r15"
  })
}

test "one meaning may bar a viewer by its label, and another by a muted tag" {
  with_server(() => {
    (admin, ann) = set_up_try_it()
    define(admin, "/viewers/no_rem", no_rem)
    define(admin, "/rules/oni", oni_rule)
    define(admin, "/viewers/kids", `{"up_to":"all_ages","muted":["rem_deathnote"]}`)
    reply = ask(ann, ["レム"])
    expect reply.text_at("label.value") == "all_ages"
    expect barred_viewers(reply) == [("kids", by_rem), ("no_rem", by_rem)]
  })
}

test "a series that's no clue still gives an unresolved name its character's label" {
  with_server(() => {
    (_, ann) = set_up_adult_rem()
    reply = ask(ann, ["レム", "ラム"])
    expect tags_in(reply) == ["fanart", "ram", "rezero"]
    expect reply.text_at("unresolved.0.name") == "レム"
    expect reply.text_at("unresolved.0.reason") == "no_clue"
    expect is_r18_only_by(reply, [`{"unresolved_name":"レム"}`])
  })
}

test "a series gives its character's label even if her name resolves to someone else" {
  with_server(() => {
    (_, ann) = set_up_adult_rem()
    reply = ask(ann, ["レム", "ラム", "デスノート"])
    expect tags_in(reply) == ["deathnote", "fanart", "ram", "rem_deathnote", "rezero"]
    expect reply.json_at("unresolved") == "[]"
    expect is_r18_only_by(reply, [`{"shared_name":"レム"}`])
    expect barred_viewers(reply) == [
      ("all_ages", `[{"shared_name":"レム"},{"label":"r18"}]`),
      ("r15", `[{"shared_name":"レム"},{"label":"r18"}]`),
      ("no_spoilers", `[{"muted_tag":"rem_deathnote"}]`),
    ]
  })
}

test "each spelling is a reason once, and the unresolved names come first" {
  with_server(() => {
    (admin, ann) = set_up_adult_rem()
    define(admin, "/tags/demon", `{"aliases":["鬼"],"label":"r15"}`)
    define(admin, "/tags/oni", `{"aliases":["鬼"],"series":["rezero"],"label":"r18"}`)
    define(admin, "/tags/twin", `{"aliases":["鬼","レム"],"series":["rezero"],"label":"r15"}`)

    reply = ask(ann, ["ﾚﾑ", "レム", "ラム", "鬼", "デスノート", "レム"])
    sources = [`{"unresolved_name":"鬼"}`, `{"shared_name":"レム"}`, `{"shared_name":"ﾚﾑ"}`]
    expect is_r18_only_by(reply, sources)
    expect reply.json_at("audience.0.hidden_by") == "[{sources.join(",")},\{\"label\":\"r18\"}]"
  })
}

test "a work without the series doesn't get its character's label" {
  with_server(() => {
    (_, ann) = set_up_adult_rem()
    works: List<List<Text>> = [
      ["レム"],
      ["レム", "デスノート"],
      ["レム", "ラム", "デスノート", "cosplay"],
    ]
    for names in works {
      reply = ask(ann, names)
      expect not tags_in(reply).has("rezero") and reply.text_at("label.value") == "all_ages"
    }
  })
}

test "a preview lists a work whose series suggests a character that the rule is about" {
  with_server(() => {
    (admin, ann) = set_up_adult_rem()
    define(admin, "/viewers/no_blood", `{"up_to":"r18g","muted":["blood"]}`)
    _ = save_work(ann, "二人", ["レム", "ラム", "デスノート"])

    preview = admin.post("/rules/oni/preview", oni_rule)
    expect titles(preview) == ["鬼化", "二人"]
    expect barred_viewers(preview, "items.0.hidden_from")
      == [("no_blood", `[{"muted_tag":"blood"}]`)]
    expect barred_viewers(preview, "items.1.hidden_from")
      == [("no_blood", `[{"shared_name":"レム"}]`)]
    for at, gained in [`["blood"]`, `[]`] {
      expect preview.json_at("items.{at}.gained_tags") == gained
      expect preview.json_at("items.{at}").ends_with(`"label_before":"r18","label_after":"r18"}`)
    }
  })
}

test "a series that comes from another shared name gives its character's label, in any order" {
  with_server(() => {
    (admin, ann) = set_up_adult_rem()
    change = `{"tags":{"maid":{},"lum":{"aliases":["ラム"]},`
      + `"ram":{"aliases":["ラム"],"series":["maid"]}},`
      + `"rules":{"ram":{"when":["ram"],"then":"rezero"}}}`
    _ = saved_version(admin, change)

    for order in 0..24 {
      var names: List<Text> = ["レム"]
      names.insert(order % 2, "ラム")
      names.insert(order / 2 % 3, "maid")
      names.insert(order / 6, "デスノート")
      reply = ask(ann, names)
      expect tags_in(reply) == ["deathnote", "fanart", "maid", "ram", "rem_deathnote", "rezero"]
      expect is_r18_only_by(reply, [`{"shared_name":"レム"}`])
    }
  })
}

test "a series that only a suggested meaning would bring suggests nothing more" {
  with_server(() => {
    (admin, ann) = set_up_try_it()
    change = `{"tags":{"ram":{"aliases":["ラム"]},"cosplay":{},"oni":{},`
      + `"demon":{"aliases":["角"],"series":["oni"],"label":"r18"},"horn":{"aliases":["角"]}},`
      + `"rules":{"ram":{"when":["ram"],"unless":["cosplay"],"then":"rezero"},`
      + `"oni":{"when":["rem_rezero"],"then":"oni"}}}`
    _ = saved_version(admin, change)

    suggested = ask(ann, ["レム", "ラム", "角"])
    expect tags_in(suggested) == ["fanart", "ram", "rezero"]
    expect suggested.text_at("label.value") == "all_ages"

    resolved = ask(ann, ["レム", "リゼロ", "角"])
    expect tags_in(resolved) == ["fanart", "oni", "rem_rezero", "rezero"]
    expect resolved.text_at("unresolved.0.name") == "角"
    expect resolved.text_at("unresolved.0.reason") == "no_clue"
    expect is_r18_only_by(resolved, [`{"unresolved_name":"角"}`])
  })
}

test "names are tried one at a time, so what only two would bring together is missed" {
  with_server(() => {
    (admin, ann) = set_up_try_it()
    for (id, alias) in [("a", "甲"), ("b", "乙")] {
      define(admin, "/tags/{id}", `{}`)
      for meaning in ["{id}1", "{id}2"] {
        define(admin, "/tags/{meaning}", "\{\"aliases\":[\"{alias}\"]}")
        define(admin, "/rules/{meaning}", "\{\"when\":[\"{meaning}\"],\"then\":\"{id}\"}")
      }
    }

    define(admin, "/rules/both", `{"when":["a","b"],"then":"blood"}`)
    two = ask(ann, ["甲", "乙"])
    expect tags_in(two) == ["original"] and two.text_at("label.value") == "all_ages"

    one = ask(ann, ["a1", "乙"])
    expect tags_in(one) == ["a", "a1", "original"] and one.text_at("label.value") == "r15"
    expect one.json_at("label.raised_by") == `[{"label":"r15","source":{"unresolved_name":"乙"}}]`
  })
}

test "a saved work loses its label while the alias that gave it is shared" {
  with_server(() => {
    (admin, ann) = set_up_try_it()
    path = "/works/{save_work(ann, "傷", ["流血"]).text_at("id")}"
    expect ann.get(path).text_at("explanation.label.value") == "r15"

    define(admin, "/tags/band", `{"aliases":["流血"]}`)
    shown = ann.get(path)
    expect shown.text_at("explanation.label.value") == "all_ages"
    expect shown.text_at("explanation.unresolved.0.name") == "流血"
    expect shown.text_at("explanation.unresolved.0.reason") == "no_clue"

    expect admin.delete("/tags/band").status() == 204
    expect ann.get(path).text_at("explanation.label.value") == "r15"
  })
}
