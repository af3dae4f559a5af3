// These tests break each rule in `State.rules` on purpose, which the routes never do.
import ./tags { Tag }
import ./viewers { Filter }
import ./samples { rule }

fn is_allowed(user_id: Str, role: Int, make_edit: fn(edit State)) -> Bool {
  var before = State {}
  before.catalog.put_tag("cat", Tag {})
  var after = copy before, tx = saved_state.fake_tx(user_id, Moment.epoch(), role)
  make_edit(edit after)
  saved_state.run_rules(before, after, edit tx)
  tx.broken_rule is none
}

test "only curators change the catalog" {
  role = each(roles.artist, roles.curator, roles.admin)
  is_curator = role != roles.artist
  expect is_allowed("ann", role, state => state.catalog.put_tag("dog", Tag {})) == is_curator
  expect is_allowed("ann", role, state => state.catalog.put_rule("same", rule("cat > cat")))
    == is_curator
  expect is_allowed("ann", role, state => state.catalog.put_viewer("teen", Filter { up_to: :r15 }))
    == is_curator
}
