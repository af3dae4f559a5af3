// Runs the built server with the most rules that it allows, all as large as can be and all applying
// to one work. That shows what a simulation can't: real sockets and files, time and memory.
import exec
import json
import tasks
import web
import ./helpers { Filter, Rule, Work, call, check, id, ids, log_in, start }

const rule_count = 20_000
const slow_work_count = 199

// Each tag follows from the ten before it, unless a work has one of ten others.
fn define_chain(api: web.Client) {
  _ = tasks.map_index(rule_count + 11, max_tasks: 8, i => {
    _ = call(
      api,
      "PUT",
      "/tags/{id(i)}",
      if i == rule_count { `{"label":"r18"}` } else { `{}` },
      200,
    )
  })

  _ = tasks.map_index(rule_count, max_tasks: 8, i => {
    rule = Rule { when: ids(i - 9, 10), unless: ids(rule_count + 1, 10), then: id(i + 1) }
    _ = call(api, "PUT", "/rules/{id(i)}", json.encode(rule), 200)
  })

  filter = json.encode(Filter { up_to: "r18g", muted: ids(1, 100) })
  for i in 0..=50 {
    _ = call(api, "PUT", "/viewers/{id(i)}", filter, if i < 50 { 200 } else { 409 })
  }
}

fn main() {
  var server = start()
  api = log_in()

  // These are saved first, while that's quick. Later each takes most of a second to preview.
  slow_work = json.encode(Work { title: "絵", tags: [id(0)], label: "r15" })
  slow_works = List.filled_by(
    slow_work_count,
    _ => call(api, "POST", "/works", slow_work, 201).at("id").text(),
  )
  define_chain(api)

  last: Url = "/rules/{id(rule_count - 1)}"
  cycle = json.encode(Rule { unless: [id(rule_count - 1)], then: id(0) })
  check(
    call(api, "PUT", last, cycle, 409).at("error").text() == "depends_on_own_absence",
    "the cycle is refused",
  )
  check(
    call(api, "PUT", "/rules/more", cycle, 409).at("error").text() == "limit_reached",
    "the rules are full",
  )

  names = [id(0)] + List.filled_by(99, i => "{i.zero_pad(2)}{"猫".repeat(98)}")
  work = json.encode(Work { title: "絵".repeat(200), tags: names, label: "r15" })
  saved = call(api, "POST", "/works", work, 201).at("id").text()

  // It's all really on the disk.
  _ = exec.stop(server, :kill, 0s)
  server = start()
  shown = call(api, "GET", "/works/{saved}", "", 200)
  explanation = shown.at("explanation")
  check(explanation.at("tags").items().count() == rule_count + 1, "every tag is inferred")
  check(explanation.at("unresolved").items().count() == 99, "the other names are unresolved")
  check(explanation.at("label").at("value").text() == "r18", "the last tag raises the label")

  // This rule stops all the others, so each work loses 20,000 tags.
  previewed: Url = "/rules/{id(rule_count - 1)}/preview?limit=200"
  stop = json.encode(Rule { when: [id(0)], then: id(rule_count + 1) })
  large = call(api, "POST", previewed, stop, 200)
  check(large.at("items").item(0).at("revealed_to").items().count() == 51, "the work is revealed")
  check(large.at("checked").int() == 5, "the page ends by its size")

  // This one takes away only the last tag. All the works would fit in a page, so only its time can
  // have ended it.
  shorten = json.encode(Rule { when: [id(0)], then: id(1) })
  preview = call(api, "POST", previewed, shorten, 200)
  checked = preview.at("checked").int()
  check(checked < slow_work_count, "the page ends by its time")
  check(preview.at("items").items().count() == checked, "each work so far is listed")
  from = preview.at("next").text()
  next = call(api, "POST", "/rules/{id(rule_count - 1)}/preview?limit=1&from={from}", shorten, 200)
  check(
    next.at("items").item(0).at("work").text() == slow_works[checked],
    "the next page goes on from there",
  )

  check(exec.stop(server, :term, 10s) is :exited(0), "the server stops cleanly")
}
