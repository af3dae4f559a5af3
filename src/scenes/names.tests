// How an artist's names and their spellings are explained.
import server/scenarios { anonymous }
import ./helpers {
  ask, barred_viewers, define, log_in, set_up_try_it, sign_up, tags_in, with_server,
}

with scenarios

test "an artist's names are expanded through aliases and rules" {
  with_server(() => {
    (admin, ann) = (log_in("admin"), sign_up("ann"))
    define(admin, "/tags/cat", `{"aliases":["猫"]}`)
    define(admin, "/tags/animal", `{}`)
    define(admin, "/rules/cats", `{"when":["cat"],"then":"animal"}`)

    reply = ann.post("/inferences", `{"tags":["猫","謎"],"label":"r15"}`)
    expect reply.json_at("tags.0")
      == `{"tag":"animal","reason":{"kind":"inferred","rule":"cats","present":["cat"],"absent":[]}}`
    expect reply.text_at("tags.1.reason.kind") == "named"
    expect reply.json_at("unresolved") == `[{"name":"謎","reason":"unknown","candidates":[]}]`
    expect reply.json_at("label") == `{"value":"r15","chosen":"r15","raised_by":[]}`

    // The artist has to choose a label.
    expect ann.post("/inferences", `{"tags":[]}`).status() == 400
    expect anonymous().post("/inferences", `{"tags":[]}`).status() == 401
  })
}

test "a tag that's muted twice is one reason" {
  with_server(() => {
    (admin, ann) = set_up_try_it()
    define(admin, "/viewers/twice", `{"up_to":"r18g","muted":["blood","blood"]}`)
    expect barred_viewers(ask(ann, ["流血"]))
      == [("all_ages", `[{"label":"r15"}]`), ("twice", `[{"muted_tag":"blood"}]`)]
  })
}

test "a braille blank is a space, and an annotation mark is invisible" {
  with_server(() => {
    (_, ann) = set_up_try_it()
    for name in ["流血\u{2800}", "\u{fff9}流血"] {
      reply = ask(ann, [name])
      expect reply.text_at("tags.0.tag") == "blood" and reply.text_at("label.value") == "r15"
    }

    for name in ["流\u{2800}血", "流 血"] {
      expect ask(ann, [name]).text_at("unresolved.0.reason") == "unknown"
    }
  })
}

test "the keyboard's choice of dash or apostrophe doesn't matter, but a long vowel is no dash" {
  with_server(() => {
    (admin, ann) = set_up_try_it()
    define(admin, "/tags/adult", `{"aliases":["R-18"],"label":"r18"}`)
    define(admin, "/tags/jojo", `{"aliases":["JoJo's"]}`)
    for name in ["R\u{2212}18", "R\u{2010}18", "Ｒ\u{2015}１８"] {
      reply = ask(ann, [name])
      expect tags_in(reply) == ["adult", "original"] and reply.text_at("label.value") == "r18"
      expect reply.text_at("tags.0.reason.names.0.name") == name
    }

    expect tags_in(ask(ann, ["JoJo’s"])) == ["jojo", "original"]

    long_vowel = ask(ann, ["R\u{30fc}18"])
    expect long_vowel.text_at("unresolved.0.reason") == "unknown"
    expect long_vowel.text_at("label.value") == "all_ages"
  })
}

test "a rule may exclude a tag that it needs, and one that's excluded twice is listed twice" {
  with_server(() => {
    (admin, ann) = set_up_try_it()
    define(admin, "/rules/never", `{"when":["blood"],"unless":["blood","blood"],"then":"fanart"}`)
    reply = ask(ann, ["流血"])
    expect tags_in(reply) == ["blood", "original"]
    expect reply.json_at("blocked") == `[{"tag":"fanart","rule":"never","by":["blood","blood"]}]`
  })
}
