// Previews five works that take several seconds each, on the built server. It takes over a minute.
// Run it in an empty folder, with PROGRAM, PORT and URL set as for the scripts in test/.
import exec
import json
import tasks
import web
import /test/helpers { Rule, Work, call, check, log_in, start }

const chain_size = 5_000
const meaning_count = 50

// Every name has the same meanings, and each of those sets off the whole chain.
fn define_catalog(api: web.Client, names: [Text]) {
  _ = call(api, "PUT", "/tags/gore", `{"label":"r18g"}`, 200)
  _ = tasks.map_index(chain_size + 1, max_tasks: 8, i => call(api, "PUT", "/tags/t{i}", `{}`, 200))
  _ = tasks.map_index(chain_size, max_tasks: 8, i => {
    _ = call(api, "PUT", "/rules/t{i}", json.encode(Rule { when: ["t{i}"], then: "t{i + 1}" }), 200)
  })

  for i in 0..meaning_count {
    _ = call(api, "PUT", "/tags/m{i}", json.object().put("aliases", names).finish(), 200)
    _ = call(api, "PUT", "/rules/m{i}", json.encode(Rule { when: ["m{i}"], then: "t0" }), 200)
  }
}

fn check_pages(works: [Text], page_from: fn(Text) -> json.Doc fails json.Error) {
  var listed = List<Text>(), checked = 0, from = ""
  loop {
    page = page_from(from)
    for item in page.at("items").items() {
      labels = (item.at("label_before").text(), item.at("label_after").text())
      check(labels == ("all_ages", "r18g"), "the work would become r18g")
      listed.push(item.at("work").text())
    }

    checked += page.at("checked").int()
    from = page.at("next").opt_text() else break
  }

  check(listed == works and checked == works.size, "the pages cover each work once")
}

fn main() {
  server = start()
  api = log_in()
  names = List.filled_by(50, i => "名{i}")
  define_catalog(api, names)
  work = json.encode(Work { title: "絵", tags: names, label: "all_ages" })
  works = List.filled_by(5, _ => call(api, "POST", "/works", work, 201).at("id").text())

  rule = Rule { when: ["t0"], then: "gore" }
  change = json.object().object("rules", json.object().put("x", rule)).finish()
  check_pages(
    works,
    from => call(api, "POST", "/rules/x/preview?from={from}", json.encode(rule), 200),
  )
  check_pages(works, from => call(api, "POST", "/changes/preview?from={from}", change, 200))
  check(exec.stop(server, :term, 10s) is :exited(0), "the server stops cleanly")
}
