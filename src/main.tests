// These tests find each route by themselves. Like the scenes in src/scenes/, which has a file for
// each subject, they run the real server on a simulated network, disk and clock.
import server/access_test { Customer }
import server/request_search
import server/scenarios { anonymous }
import server/two_worlds
import ./scenes/helpers { cat_work, claws_rule, define, define_cats, log_in, sign_up, with_server }

with scenarios

const cats_change = `{"tags":{"cat":{"aliases":["猫"]},"claws":{"series":["cat"],"label":"r15"}},`
  + `"rules":{"claws":{"when":["cat"],"then":"claws"},`
  + `"same":{"when":["cat"],"then":"cat","paused":true}},`
  + `"viewers":{"no_cats":{"up_to":"r18g","muted":["cat"]},`
  + `"teen":{"up_to":"r15"},"adult":{"up_to":"r18"}}}`

// A customer is one artist here.
fn set_up_artist(name: Str) -> Customer {
  (artist, spare, admin) = (sign_up(name), log_in(name), log_in("admin"))
  define_cats(admin)
  define(admin, "/rules/claws", claws_rule)
  define(admin, "/viewers/no_cats", `{"up_to":"r18g","muted":["cat"]}`)
  for path in ["/changes/preview", "/changes"] {
    expect admin.post(path, cats_change).status() == 200
  }

  expect artist.post("/works", cat_work.replace("落書き", name)).status() == 201
  define(admin, "/tags/unused", `{}`)
  expect admin.delete("/tags/unused").status() == 204

  Customer {
    people: [artist],
    leavers: [(spare, spare.new_request("POST", "/logout", ""))],
    staff: [admin],
    staff_only: [
      "/changes",
      "/changes/preview",
      "/curators/*",
      "/rules/:id/pause",
      "/rules/:id/preview",
      "/rules/:id/resume",
      "PUT DELETE /tags/:id",
      "PUT DELETE /rules/:id",
      "PUT DELETE /viewers/:id",
    ],
  }
}

test "each route keeps artists apart" {
  set_time_limit(5m)

  // There's one catalog, which every member may read, and an inference reads nothing else.
  access_test.run(with_server, set_up_artist, [
    :shared("GET /tags/*"),
    :shared("GET /rules/*"),
    :shared("GET /viewers"),
    :shared("POST /inferences"),
  ])
}

test "no sequence of requests breaks a rule, panics or gets a 500" (seed: request_search.Seed) {
  set_time_limit(120s)
  request_search.run(with_server, seed, set_up_artist)
}

test "no other artist can tell that Ann has saved a work" {
  set_time_limit(120s)
  two_worlds.run(with_server, worlds => {
    (ann, bo) = (set_up_artist("ann").people[0], set_up_artist("bo").people[0])
    _ = worlds.secretly(
      owner: ann,
      outsiders: [bo, anonymous()],
      () => ann.post("/works", cat_work),
    )
  })
}
