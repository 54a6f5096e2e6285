// These tests break each rule in `State.rules` on purpose. The mutations never do, so nothing else
// would notice if a rule were weakened or removed.

fn work_permit() -> Permit {
  Permit { office: "Town hall", name: "Work", advice: "", is_open: true }
}

// Returns whether the rules let `user_id` make this edit, starting from a State with one permit.
fn is_allowed(user_id: Str, role: Int = 0, make_edit: fn(edit State)) -> Bool {
  var before = State {}
  before.permits.insert("work", work_permit())
  var after = copy before, tx = saved_state.fake_tx(user_id, Moment.epoch(), role)
  make_edit(edit after)
  saved_state.run_rules(before, after, edit tx)
  tx.broken_rule is none  // It's an Error, whose text() is the rule's message, or else its name.
}

test "only a moderator can set someone else's name" {
  expect is_allowed("ann", current => current.names.put("ann", "Ann"))
  expect not is_allowed("bo", current => current.names.put("ann", "Ann"))
  expect is_allowed("bo", Role.moderator.rank(), current => current.names.put("ann", "Ann"))
}

test "only a moderator changes the list of permits" {
  (id, role) = (each("work", "study"), each(Role.all))
  is_moderator = role is not :applicant
  closed = Permit { ..work_permit(), is_open: false }
  expect is_allowed("bo", role.rank(), db => db.permits.put(id, closed)) == is_moderator
  expect is_allowed("bo", role.rank(), db => db.permits.remove("work")) == is_moderator
}
