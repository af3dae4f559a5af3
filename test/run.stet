// Runs the built server with the most rules that it allows, all as large as can be and all applying
// to one work. That shows what a simulation can't: real sockets and files, time and memory.
import exec
import json
import tasks
import web
import ./helpers { Filter, Rule, Work, call, check, id, ids, log_in, start }

const rule_count = 20_000
const slow_work_count = 199

// Each tag follows from the ten before it, unless a work has one of ten others.
fn link(number: Int) -> Rule {
  Rule { when: ids(number - 9, 10), unless: ids(rule_count + 1, 10), then: id(number + 1) }
}

fn define_chain(api: web.Client) {
  _ = tasks.map_index(rule_count + 11, max_tasks: 8, i => {
    _ = call(
      api,
      "PUT",
      "/tags/{id(i)}",
      if i == rule_count { `{"label":"r18"}` } else { `{}` },
      200,
    )
  })

  _ = tasks.map_index(rule_count, max_tasks: 8, i => {
    _ = call(api, "PUT", "/rules/{id(i)}", json.encode(link(i)), 200)
  })

  filter = json.encode(Filter { up_to: "r18g", muted: ids(1, 100) })
  for i in 0..=50 {
    _ = call(api, "PUT", "/viewers/{id(i)}", filter, if i < 50 { 200 } else { 409 })
  }
}

// It nearly fills a request's body. Its rules are the first of the chain, so they affect the rest.
fn largest_change(version: Int) -> Text {
  var rules = json.object(), tags = json.object()
  for i in 0..100 { rules = rules.put(id(i), link(i)) }
  for i in 0..900 {
    tags = tags.object(id(i), json.object().put("label", "r18g"))
  }

  json.object().put("version", version).object("rules", rules).object("tags", tags).finish()
}

fn check_largest_change(api: web.Client, work: Text) {
  version = (rule_count + 11) + rule_count + 50  // One for each tag, rule and viewer.
  change = largest_change(version)
  preview = call(api, "POST", "/changes/preview?show=all&limit=200", change, 200)
  check(preview.at("version").int() == version, "the version outlasts a kill")
  check(preview.at("checked").int() < slow_work_count, "a change's page ends by its time")
  check(preview.at("items").item(0).at("label_after").text() == "r18g", "the label would rise")

  started = Clock.monotonic()
  saved = call(api, "POST", "/changes", change, 200)
  check(Clock.monotonic() - started < 5s, "1,000 edits are saved in a few seconds")
  check(saved.at("version").int() == version + 1, "they make one version")
  shown = call(api, "GET", "/works/{work}", "", 200)
  check(shown.at("explanation").at("label").at("value").text() == "r18g", "the label has risen")
}

fn tag_count(api: web.Client, work: Text) -> Int {
  call(api, "GET", "/works/{work}", "", 200).at("explanation").at("tags").items().count()
}

fn main() {
  var server = start()
  api = log_in()

  // These are saved first, while that's quick. Later each takes most of a second to preview.
  slow_work = json.encode(Work { title: "絵", tags: [id(0)], label: "r15" })
  slow_works = List.filled_by(
    slow_work_count,
    _ => call(api, "POST", "/works", slow_work, 201).at("id").text(),
  )
  define_chain(api)

  last: Url = "/rules/{id(rule_count - 1)}"
  cycle = json.encode(Rule { unless: [id(rule_count - 1)], then: id(0) })
  check(
    call(api, "PUT", last, cycle, 409).at("error").text() == "depends_on_own_absence",
    "the cycle is refused",
  )
  check(
    call(api, "PUT", "/rules/more", cycle, 409).at("error").text() == "limit_reached",
    "the rules are full",
  )

  names = [id(0)] + List.filled_by(99, i => "{i.zero_pad(2)}{"猫".repeat(98)}")
  work = json.encode(Work { title: "絵".repeat(200), tags: names, label: "r15" })
  saved = call(api, "POST", "/works", work, 201).at("id").text()

  // It's all really on the disk.
  _ = exec.stop(server, :kill, 0s)
  server = start()
  shown = call(api, "GET", "/works/{saved}", "", 200)
  explanation = shown.at("explanation")
  check(explanation.at("tags").items().count() == rule_count + 1, "every tag is inferred")
  check(explanation.at("unresolved").items().count() == 99, "the other names are unresolved")
  check(explanation.at("label").at("value").text() == "r18", "the last tag raises the label")

  // This rule stops all the others, so each work loses 20,000 tags.
  previewed: Url = "/rules/{id(rule_count - 1)}/preview?limit=200"
  stop = json.encode(Rule { when: [id(0)], then: id(rule_count + 1) })
  started = Clock.monotonic()
  large = call(api, "POST", previewed, stop, 200)
  (size, took) = (large.at("checked").int(), Clock.monotonic() - started)
  check(large.at("items").item(0).at("revealed_to").items().count() == 51, "the work is revealed")
  check(size == 5 or (size < 5 and took >= 5s), "the page ends by its size, unless its time is up")

  // This one takes away only the last tag. All the works would fit in a page, so only its time can
  // have ended it.
  shorten = json.encode(Rule { when: [id(0)], then: id(1) })
  preview = call(api, "POST", previewed, shorten, 200)
  checked = preview.at("checked").int()
  check(checked < slow_work_count, "the page ends by its time")
  check(preview.at("items").items().count() == checked, "each work so far is listed")
  from = preview.at("next").text()
  next = call(api, "POST", "/rules/{id(rule_count - 1)}/preview?limit=1&from={from}", shorten, 200)
  check(
    next.at("items").item(0).at("work").text() == slow_works[checked],
    "the next page goes on from there",
  )

  check_largest_change(api, saved)

  // All the other rules hang on the first.
  _ = call(api, "POST", "/rules/{id(0)}/pause", "", 200)
  _ = exec.stop(server, :kill, 0s)
  server = start()
  check(tag_count(api, saved) == 1, "a pause outlasts a kill")
  _ = call(api, "POST", "/rules/{id(0)}/resume", "", 200)
  check(tag_count(api, saved) == rule_count + 1, "resuming brings back every tag")

  check(exec.stop(server, :term, 10s) is :exited(0), "the server stops cleanly")
}
