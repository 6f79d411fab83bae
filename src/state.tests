// These tests break each rule in `State.rules` on purpose. The routes never do, so nothing else
// would notice if a rule were weakened.
import ./samples { shelter_at }

fn is_allowed(before: State, make_edit: fn(edit State)) -> Bool {
  var after = copy before, tx = saved_state.fake_tx("", Moment.epoch())
  make_edit(edit after)
  saved_state.run_rules(before, after, edit tx)
  tx.broken_rule is none
}

test "a shelter is never removed" {
  var before = State {}
  before.shelters.insert("s0", shelter_at(0))
  expect is_allowed(before, state => state.shelters.put("s0", shelter_at(1)))
  expect not is_allowed(before, state => state.shelters.remove("s0"))
}
