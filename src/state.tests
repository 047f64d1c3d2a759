// These tests break each rule in `State.rules` on purpose. The mutations never do, so nothing else
// would notice if a rule were weakened or removed.
import ../share/pipe { Line }

// Returns whether the rules let this person make this edit.
fn is_allowed(user_id: Str, role: Role, make_edit: fn(edit State)) -> Bool {
  before = State {}
  var after = copy before, tx = saved_state.fake_tx(user_id, Moment.epoch(), role.rank())
  make_edit(edit after)
  saved_state.run_rules(before, after, edit tx)
  tx.broken_rule is none
}

test "only a head rigger sets someone else's name" {
  expect is_allowed("ann", :touring, db => db.names.put("ann", "Ann"))
  expect not is_allowed("bo", :engineer, db => db.names.put("ann", "Ann"))
  expect is_allowed("bo", :rigger, db => db.names.put("ann", "Ann"))
}

test "only a head rigger changes the pipes" (role: Role) {
  pipe = Pipe {
    name: "A",
    depth: 1,
    lines: [Line { position: -1, limit: 9 }, Line { position: 1, limit: 9 }],
  }

  expect is_allowed("bo", role, db => db.pipes.put("a", pipe)) == (role == :rigger)
}
