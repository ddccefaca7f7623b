test "at most 1,000 installers are certified at once" {
  var state = State {}
  for i in 0..1_000 { state.certify("installer-{i}") }
  expect state.certify("late") fails :limit

  state.certify("installer-0")  // They already have their place.
  state.decertify("installer-1")
  state.certify("late")
  expect state.is_certified("late") and not state.is_certified("installer-1")
}

// ## The rules
// A rule that allows too much would be proved too, so these try changes that no route makes.

fn allows(before: State, caller: Str, change: fn(edit State) fails Refusal) -> Bool {
  var after = copy before, tx = saved_state.fake_tx(caller, Moment.epoch())
  change(edit after)
  saved_state.run_rules(before, after, edit tx)
  tx.broken_rule is none
}

test "only the desk changes who is certified" {
  var before = State {}
  before.certify("ann")
  caller = each("desk", "ann", "")
  expect allows(before, caller, state => state.certify("bob")) == (caller == "desk")
  expect allows(before, caller, state => state.decertify("ann")) == (caller == "desk")
}
