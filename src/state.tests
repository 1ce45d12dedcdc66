// These tests break each rule in `State.rules` on purpose. The mutations never do, so nothing else
// would notice if a rule were weakened or removed.
import ../share/bed { Bed }
import ../share/tulip { Profile }

const lifted = Bed { bulbs: 15, keep: 10, growth: 1.5, summer: 1970, is_lifted: true }

// Returns whether the rules let `user_id` make this edit, starting from a State that has one
// variety.
fn is_allowed(user_id: Str, role: Int = 0, make_edit: fn(edit State)) -> Bool {
  var before = State {}
  before.varieties.insert("absalon", Variety { profile: Profile { name: "Absalon" }, bed: lifted })
  var after = copy before, tx = saved_state.fake_tx(user_id, Moment.epoch(), role)
  make_edit(edit after)
  saved_state.run_rules(before, after, edit tx)
  tx.broken_rule is none  // It's an Error, whose text() is the rule's message, or else its name.
}

test "only a grower can set someone else's name" {
  expect is_allowed("ann", current => current.names.put("ann", "Ann"))
  expect not is_allowed("bo", current => current.names.put("ann", "Ann"))
  expect is_allowed("bo", Role.grower.rank(), current => current.names.put("ann", "Ann"))
}

test "only a grower changes a variety" {
  renamed = Variety { profile: Profile { name: "Viceroy" }, bed: lifted }
  id = each("absalon", "new")
  expect is_allowed("marijke", Role.grower.rank(), current => current.varieties.put(id, renamed))
  expect not is_allowed("ann", current => current.varieties.put(id, renamed))
  expect not is_allowed("ann", current => current.varieties.remove("absalon"))
}
