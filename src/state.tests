// These tests break each rule in `State.rules` on purpose. The mutations never do, so nothing else
// would notice if a rule were weakened or removed.
import ./workshop { sample_workshop }

// Returns whether the rules let `user_id` make this edit, starting from a State with one workshop.
fn is_allowed(user_id: Str, role: Int = 0, make_edit: fn(edit State)) -> Bool {
  var before = State {}
  before.workshops.insert("1", sample_workshop())
  var after = copy before, tx = saved_state.fake_tx(user_id, Moment.epoch(), role)
  make_edit(edit after)
  saved_state.run_rules(before, after, edit tx)
  tx.broken_rule is none  // It's an Error, whose text() is the rule's message, or else its name.
}

test "only an organizer can set someone else's name" {
  expect is_allowed("ann", current => current.names.put("ann", "Ann"))
  expect not is_allowed("bo", current => current.names.put("ann", "Ann"))
  expect is_allowed("bo", Role.organizer.rank(), current => current.names.put("ann", "Ann"))
}

test "only an organizer posts, edits or cancels" {
  (id, canceled) = (each("1", "2"), Workshop { ..sample_workshop(), is_canceled: true })
  expect is_allowed("olga", Role.organizer.rank(), current => current.workshops.put(id, canceled))
  expect not is_allowed("ann", current => current.workshops.put(id, canceled))
}
