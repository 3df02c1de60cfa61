// These tests break each rule in `State.rules` on purpose. The routes never do, so nothing else
// would notice if a rule were weakened or removed.
import ./catalog { Branch }

fn is_allowed(before: State, role: Role, make_edit: fn(edit State)) -> Bool {
  var after = copy before, tx = saved_state.fake_tx("someone", Moment.epoch(), role.rank)
  make_edit(edit after)
  saved_state.run_rules(before, after, edit tx)
  tx.broken_rule is none
}

test "only a coordinator changes a branch" {
  role = each(Role.all)
  expect is_allowed(State {}, role, state => {
    state.catalog.branches.put("stable", Branch { is_supported: true })
  }) == (role is not :maintainer)
}
