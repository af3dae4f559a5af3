// Runs the built server with the most shared names and meanings that a work may have.
import exec
import json { Json }
import tasks
import web
import ./helpers { Rule, Work, call, check, id, ids, log_in, send, start }

const name_count = 100
const meaning_count = 50
const chain_size = 15_000  // With a rule for each meaning, that's the most rules allowed.

data Tag is Json { aliases: List<Text>, series: List<Text>, label: Text }

// Each meaning has a rule that gives gore. A name's first meaning is in one series, and the rest
// are in another, and r15.
fn define_names(api: web.Client, names: [Text]) {
  _ = call(api, "PUT", "/tags/gore", `{"label":"r18g"}`, 200)
  for series in ["first", "other"] { _ = call(api, "PUT", "/tags/{series}", `{}`, 200) }
  _ = tasks.map_index(name_count * meaning_count, max_tasks: 8, i => {
    (series, label) = if i % meaning_count == 0 { ("first", "all_ages") } else { ("other", "r15") }
    tag = json.encode(Tag { aliases: [names[i / meaning_count]], series: [series], label })
    _ = call(api, "PUT", "/tags/m{i}", tag, 200)
    _ = call(api, "PUT", "/rules/m{i}", json.encode(Rule { when: ["m{i}"], then: "gore" }), 200)
  })
}

// Each tag follows from the ten before it, and the first from gore.
fn define_chain(api: web.Client) {
  _ = tasks.map_index(chain_size, max_tasks: 8, i => call(api, "PUT", "/tags/{id(i)}", `{}`, 200))
  _ = tasks.map_index(chain_size, max_tasks: 8, i => {
    rule = Rule { when: if i == 0 { ["gore"] } else { ids(i - 10, 10) }, then: id(i) }
    _ = call(api, "PUT", "/rules/{id(i)}", json.encode(rule), 200)
  })
}

fn work_with(names: [Text]) -> Text {
  json.encode(Work { title: "絵", tags: names, label: "all_ages" })
}

fn check_raised_by_each(api: web.Client, names: [Text]) {
  saved = call(api, "POST", "/works", work_with(names), 201)
  label = saved.at("explanation").at("label")
  sources = label.at("raised_by").items().map(one => one.at("source").at("unresolved_name").text())
  check(label.at("value").text() == "r18g" and sources == names, "each name calls for r18g")
}

// Each name resolves to its first meaning, and all the others are suggested.
fn check_suggested(api: web.Client, names: [Text]) {
  late = Rule { when: ["gore"], then: "other" }
  _ = call(api, "PUT", "/rules/late", json.encode(late), 200)
  sent = json.object().put("tags", names + ["first"]).put("label", "all_ages").finish()
  raised_by = call(api, "POST", "/inferences", sent, 200)
    .at("label")
    .at("raised_by")
    .items()
    .filter_map(one => one.at("source").at("shared_name").opt_text())
  check(raised_by == names, "each resolved name raises the label")
  check(send(api, "DELETE", "/rules/late", "").status == 204, "the rule is deleted")
}

fn main() {
  server = start()
  api = log_in()
  names = List.filled_by(name_count, i => "名{i.zero_pad(2)}")
  define_names(api, names)
  check_raised_by_each(api, names)
  check_suggested(api, names[1..])

  // Now every meaning brings the whole chain. One name can still be tried in time, but all of them
  // would take minutes.
  define_chain(api)
  check_raised_by_each(api, names[..1])
  requests: List<(Url, Text)> = [
    ("/works", work_with(names)),
    ("/rules/m0/preview", json.encode(Rule { when: ["m0"], then: "m1" })),
    ("/changes/preview", `{"rules":{"m0":null}}`),
  ]

  statuses = tasks.map(requests, ((path, body)) => send(api, "POST", path, body).status)
  check(statuses.all(status => status >= 500), "a request that runs out of time fails")
  check(call(api, "GET", "/works", "", 200).at("items").items().count() == 2, "it saves nothing")
  check(exec.stop(server, :term, 10s) is :exited(0), "the server stops cleanly")
}
