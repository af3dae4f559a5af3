// These tests break each rule in `State.rules` on purpose, which the routes never do.
import ./tags { Tag }
import ./viewers { Filter }
import ./samples { rule }

const doodle = Work { title: "落書き", tags: [], label: :all_ages }

fn add_work(edit state: State, artist: Str, number: Int) {
  state.works.put((artist, "{number}"), Private(artist, doodle))
}

// Returns whether the rules allow this edit, starting from one tag and one work of Ann's.
fn is_allowed(user_id: Str, role: Int, make_edit: fn(edit State)) -> Bool {
  var before = State {}
  before.catalog.put_tag("cat", Tag {})
  add_work(edit before, "ann", 0)
  var after = copy before, tx = saved_state.fake_tx(user_id, Moment.epoch(), role)
  make_edit(edit after)
  saved_state.run_rules(before, after, edit tx)
  tx.broken_rule is none
}

test "only curators change the catalog" {
  role = each(roles.artist, roles.curator, roles.admin)
  is_curator = role != roles.artist
  expect is_allowed("ann", role, state => state.catalog.put_tag("dog", Tag {})) == is_curator
  expect is_allowed("ann", role, state => state.catalog.put_rule("same", rule("cat > cat")))
    == is_curator
  expect is_allowed("ann", role, state => state.catalog.put_viewer("teen", Filter { up_to: :r15 }))
    == is_curator
}

test "the catalog can't change without its version rising by just one" {
  edits = each(0..4)
  is_kept = is_allowed("ann", roles.curator, state => {
    state.catalog = Catalog()  // The one that this replaces is at version 1.
    for _ in 0..edits { state.catalog.put_tag("dog", Tag {}) }
  })

  expect is_kept == (edits == 2)
}

test "an artist changes only their own works, and a curator is no exception" {
  role = each(roles.artist, roles.admin)
  expect is_allowed("ann", role, state => state.works.remove(("ann", "0")))
  expect not is_allowed("bo", role, state => state.works.remove(("ann", "0")))
  expect not is_allowed("bo", role, state => add_work(edit state, "ann", 1))
  expect not is_allowed(
    "bo",
    role,
    state => state.works.insert(("bo", "1"), Private("ann", doodle)),
  )
}

test "an artist has at most 10,000 works" {
  expect is_allowed(
    "ann",
    roles.artist,
    state => for i in 1..10_000 { add_work(edit state, "ann", i) },
  )
  expect not is_allowed(
    "ann",
    roles.artist,
    state => for i in 1..10_001 { add_work(edit state, "ann", i) },
  )
}

test "a removed member's works are deleted, and nobody else's are" {
  var state = State {}, tx = saved_state.fake_tx("ann", Moment.epoch())
  for artist in ["ann", "bo"] { add_work(edit state, artist, 0) }
  state.remove_member(edit tx, "ann")
  expect state.works.size() == 1 and state.works.has(("bo", "0"))
}
