// These tests break each rule in `State.rules` on purpose. The mutations never do, so nothing else
// would notice if a rule were weakened or removed.

// Returns whether the rules let someone make this edit to a small league.
fn is_allowed(user_id: Str, role: Role, make_edit: fn(edit State)) -> Bool {
  before = small_league()
  var after = copy before, tx = saved_state.fake_tx(user_id, Moment.epoch(), role.rank())
  make_edit(edit after)
  saved_state.run_rules(before, after, edit tx)
  tx.broken_rule is none
}

fn small_league() -> State {
  var db = State {}
  for id in ["herons", "otters", "snipes"] { db.clubs.insert(id, club_named(id)) }
  db
}

fn club_named(name: Str) -> Club { Club { name, arena: "The rink", color: :purple } }

test "only an admin can set someone else's name" {
  expect is_allowed("ann", :member, db => db.names.put("ann", "Ann"))
  expect not is_allowed("bo", each(Role.member, :commissioner), db => db.names.put("ann", "Ann"))
  expect is_allowed("bo", :admin, db => db.names.put("ann", "Ann"))
}

test "only a commissioner or an admin keeps the clubs, and none is erased" {
  officer = each(Role.commissioner, :admin)
  expect is_allowed("ann", officer, db => db.clubs.put("eels", club_named("Eels")))
  expect not is_allowed("ann", :member, db => db.clubs.put("herons", club_named("Eels")))
  expect not is_allowed("ann", officer, db => db.clubs.remove("snipes"))
}
