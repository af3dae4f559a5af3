// Saving several edits as one change, and the catalog's version.
import tasks
import server/scenarios { TestClient, kill, start }
import ./helpers {
  ask, at_version, current_version, define, oni_rule, refusal_of, rename_change, saved_version,
  set_up_four_works, set_up_try_it, tags_in, with_server,
}

with scenarios

// A change that gives this definition to n0, n1 and so on.
fn change_defining(kind: Str, count: Size, definition: Str) -> Text {
  edits = List.filled_by(count, i => "\"n{i}\":{definition}")
  "\{\"{kind}\":\{{edits.join(",")}}}"
}

fn check_refused_changes(admin: TestClient) {
  muted = `{"tags":{"x":null},"viewers":{"kids":{"up_to":"all_ages","muted":["x"]}}}`
  expect refusal_of(admin, muted) == `unknown_tag {"viewer":"kids"}`
  expect refusal_of(admin, `{"tags":{"bleeding":null}}`) == `tag_in_use {"tag":"bleeding"}`
  expect refusal_of(admin, `{"tags":{"p":{"aliases":["Q"]},"q":{}}}`)
    == `alias_is_an_id {"tag":"p"}`
  expect refusal_of(admin, `{"rules":{"nope":null}}`) == `not_found {"rule":"nope"}`
  expect refusal_of(admin, `{"viewers":{"r15":null}}`) == `built_in {"viewer":"r15"}`
}

fn whole_catalog(member: TestClient) -> List<Text> {
  ["/tags", "/rules", "/viewers"].map(path => member.get(path).body)
}

test "a change is judged by the catalog that it leaves, and each that's saved has a new version" {
  with_server(() => {
    (admin, ann) = set_up_four_works()
    define(admin, "/rules/oni", oni_rule)
    expect refusal_of(admin, at_version(10, rename_change)) == "stale"
    expect saved_version(admin, at_version(11, rename_change)) == 12
    kill()
    start([])
    renamed = ask(ann, ["blood"])
    expect tags_in(renamed) == ["bleeding", "original"] and renamed.text_at("label.value") == "r15"
    expect current_version(admin) == 12

    assume = `{"tags":{"x":{}},"rules":{"assume":{"unless":["original"],"then":"fanart"}}}`
    expect refusal_of(admin, assume) == `depends_on_own_absence {"rule":"assume"}`
    expect admin.post("/changes", assume).int_at("cycle.size") == 2
    expect admin.get("/tags/x").status() == 404
    replacing = each(
      assume.replace(`"assume"`, `"original":null,"assume"`),
      assume.replace(`"fanart"}`, `"fanart"},"original":null`),
    )
    expect saved_version(admin, replacing) == 13 and tags_in(ask(ann, [])) == ["fanart"]

    check_refused_changes(admin)
    expect current_version(admin) == 13
    expect saved_version(admin, `{"tags":{"a":{"series":["b"]},"b":{"series":["a"]}}}`) == 14
    expect saved_version(admin, `{"tags":{"a":null,"b":null}}`) == 15

    expect saved_version(admin, change_defining("viewers", 49, `{"up_to":"r15"}`)) == 16
    expect refusal_of(admin, `{"viewers":{"more":{"up_to":"r15"}}}`)
      == `limit_reached {"viewer":"more"}`
    expect saved_version(admin, `{"viewers":{"more":{"up_to":"r15"},"no_spoilers":null}}`) == 17
  })
}

test "a change has 1 to 1,000 edits that are well formed, and comes from a curator" {
  with_server(() => {
    (admin, ann) = set_up_try_it()
    path = each("/changes", "/changes/preview")
    malformed: List<Text> = [
      `{}`,
      `{"version":9,"tags":{}}`,
      `{"tags":{"Bad":{}}}`,
      `{"tags":{"y":{},"y":null}}`,
      `{"tags":{"y":{},"\u0079":{}}}`,
      `{"tags":{"y":{}},"tags":{"z":{}}}`,
      `{"tags":{"y":{"lable":"r18"}}}`,
      `{"rules":{"y":{"then":"blood"}}}`,
      `{"viewers":{"y":{}}}`,
      `{"version":null,"tags":{"y":{}}}`,
      `{"verison":9,"tags":{"y":{}}}`,
      change_defining("tags", 1_001, `{}`),
      change_defining("tags", 1_000, `{}`).replace(`"n999"`, `"n0"`),
      change_defining("tags", 1_000, `{}`).replace(`{"tags"`, `{"rules":{"rezero":null},"tags"`),
    ]

    for change in malformed { expect admin.post(path, change).status() == 400 }
    largest = at_version(10, change_defining("tags", 1_000, `{}`))
    expect ann.post(path, largest).status() == 403
    expect admin.post(path, largest).status() == 200
  })
}

test "only an accepted edit moves the version, and its repeat doesn't" {
  with_server(() => {
    (admin, ann) = set_up_four_works()
    expect admin.delete("/rules/nope").status() == 404
    expect admin.delete("/tags/fanart").status() == 409
    expect admin.put("/curators/ann", "").status() == 204 and ann.delete("/me").status() == 204

    define(admin, "/tags/fanart", `{}`)
    for path in ["/viewers/no_spoilers", "/rules/rezero", "/tags/blood"] {
      expect admin.delete(path).status() == 204
    }

    (same, keyed) = (`{"tags":{"fanart":{}}}`, admin.with_header("idempotency-key", "once"))
    expect saved_version(keyed, same) == 15 and saved_version(keyed, same) == 15
    kill()
    start([])
    expect saved_version(admin, same) == 16
  })
}

test "when two curators send changes for one version at once, just one is saved" {
  with_server(() => {
    (admin, ann) = set_up_try_it()
    expect admin.put("/curators/ann", "").status() == 204
    replies = simulate(only: [], () => tasks.map_index(2, i => {
      [admin, ann][i].post("/changes", at_version(10, "\{\"tags\":\{\"t{i}\":\{}}}"))
    }))

    winner = if replies[0].status() == 200 { 0 } else { 1 }
    expect replies[winner].body == `{"version":11}`
    expect replies[1 - winner].status() == 409 and replies[1 - winner].text_at("error") == "stale"
    expect ann.get("/tags/t{winner}").status() == 200
    expect ann.get("/tags/t{1 - winner}").status() == 404
  })
}

test "whatever fails, nobody sees part of a change, and one that's acknowledged is kept" {
  set_time_limit(120s)
  with_server(() => {
    (admin, ann) = set_up_try_it()
    define(admin, "/rules/oni", oni_rule)
    before = whole_catalog(ann)
    replies = simulate(() => tasks.map_index(3, i => {
      if i == 1 { admin.post("/changes", rename_change) } else { ask(ann, ["rem_rezero", "流血"]) }
    }))

    for seen in [replies[0], replies[2]].filter(reply => reply.end is :status(200)) {
      expect tags_in(seen) is ["blood" | "bleeding", "original", "rem_rezero"]
      expect seen.int_at("unresolved.size") == 0
    }

    // The version has moved just if the rest has.
    if replies[1].end is :status(200) or whole_catalog(ann) != before {
      expect refusal_of(admin, at_version(11, rename_change)) == "stale"
    } else {
      expect saved_version(admin, at_version(11, rename_change)) == 12
    }

    expect ann.get("/tags/blood").status() == 404
    expect tags_in(ask(ann, ["rem_rezero"])) == ["bleeding", "original", "rem_rezero"]
  })
}
