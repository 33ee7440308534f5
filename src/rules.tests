// These break each rule about a person or the log on purpose.
import ./league { Entry, Player }
import ./state { eli, is_allowed, keeps_rules, opener, review, small_league, stamp }

test "only an admin can set someone else's name" {
  expect is_allowed("ann", :member, db => db.names.put("ann", "Ann"))
  expect not is_allowed("bo", each(Role.member, :commissioner), db => db.names.put("ann", "Ann"))
  expect is_allowed("bo", :admin, db => db.names.put("ann", "Ann"))
}

test "only an admin says who belongs to which club" {
  coach = Ties { coaches: "otters" }
  expect is_allowed("ann", :admin, db => db.ties.put("bo", coach))
  expect not is_allowed("bo", each(Role.member, :commissioner), db => db.ties.put("bo", coach))
  expect not is_allowed("otter", :commissioner, db => db.ties.remove("otter"))
}

test "the log is only added to" {
  entry = Entry { made: stamp("ann"), text: "did that" }
  expect is_allowed("ann", :admin, db => db.log.put("2", entry))
  expect not is_allowed("bo", :admin, db => db.log.put("2", entry))
  expect not is_allowed("ann", :admin, db => db.log.put("1", entry))
  expect not is_allowed("ann", :admin, db => db.log.remove("1"))
}

type Changed = case | game | player | ties

test "every change to a case, a game, a player or someone's clubs is logged" {
  changed = each(Changed.case, :game, :player, :ties)
  role: Role = if changed is :ties { :admin } else { :commissioner }
  expect is_allowed("rita", role, db => change(edit db, changed))
  expect not keeps_rules(small_league(), "rita", role, db => change(edit db, changed))
}

fn change(edit db: State, changed: Changed) {
  match changed {
    :case => review(edit db, :rescinded(stamp("rita")))
    :game => db.games.put("opener", Game { ..opener, status: :played })
    :player => db.players.put("eli", Player { ..eli, name: "Elijah" })
    :ties => db.ties.remove("otter")
  }
}
