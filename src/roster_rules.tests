// These break each rule about a club or a player on purpose.
import ./league { Club, Ties }
import ./roles { Role }
import ./state {
  club_named, earlier, eli, is_allowed, is_allowed_in, now, review, small_league, stamp,
}

test "only a commissioner or an admin keeps the clubs, and none is erased" {
  officer = each(Role.commissioner, :admin)
  expect is_allowed("ann", officer, db => db.clubs.put("eels", club_named("Eels")))
  expect not is_allowed("ann", :member, db => db.clubs.put("herons", club_named("Eels")))
  expect not is_allowed("ann", officer, db => db.clubs.remove("snipes"))
}

test "no club is added or renamed under the name of another" {
  var before = small_league()
  (id, twin) = (each("otters", "new"), club_named(each("her ons", "herons\u{200b}")))
  expect not is_allowed_in(before, "ann", :admin, db => db.clubs.put(id, twin))

  before.clubs.put(id, twin)
  edited = each(Club { ..twin, arena: "The box" }, Club { ..twin, name: twin.name.upper_ascii() })
  expect is_allowed_in(before, "ann", :admin, db => db.clubs.put(id, edited))
}

test "only a commissioner or an admin keeps the rosters, and no move is backdated" {
  moved = Player {
    ..eli,
    club: "otters",
    earlier: [Stay { club: "herons", until: now, number: 9 }],
  }

  backdated = Player { ..moved, earlier: [Stay { club: "herons", until: earlier, number: 9 }] }
  expect is_allowed("ann", each(Role.commissioner, :admin), db => db.players.put("eli", moved))
  expect not is_allowed("ann", :member, db => db.players.put("eli", moved))
  expect not is_allowed("ann", :admin, db => db.players.put("eli", backdated))
  expect not is_allowed("ann", :admin, db => db.players.put("eli", Player {
    ..eli,
    club: "otters",
  }))

  expect not is_allowed("ann", :admin, db => db.players.remove("eli"))
}

test "a move saves the number that the player had until then" {
  stay = Stay { club: "herons", until: now, number: each(some(9), some(4), none) }
  moved = Player { ..eli, club: "otters", number: 4, earlier: [stay] }
  expect is_allowed("ann", :admin, db => db.players.put("eli", moved)) == (stay.number == 9)
}

test "no commissioner moves a player to or from their own club" {
  moved = Player {
    ..eli,
    club: "otters",
    earlier: [Stay { club: "herons", until: now, number: 9 }],
  }

  expect not is_allowed(each("cora", "otter"), :commissioner, db => db.players.put("eli", moved))
}

test "no commissioner brings a released player back to their own club" {
  var before = small_league()
  released = Player { ..eli, is_released: true, earlier: [Stay { club: "herons", until: earlier }] }

  back = Player { ..eli, earlier: released.earlier + [Stay { club: none, until: now, number: 9 }] }
  before.players.put("eli", released)
  before.ties.put("hank", Ties { belongs_to: ["herons"] })
  user_id = each("cora", "hank", "otter", "rita")
  expect is_allowed_in(before, user_id, :commissioner, db => db.players.put("eli", back))
    == (user_id == "otter" or user_id == "rita")
  expect is_allowed_in(before, user_id, :admin, db => db.players.put("eli", back))

  // Renaming him isn't a move, so it's open to them all once he has no games left.
  for number in [1, 2] { before.cases.remove(number) }
  renamed = Player { ..released, name: "Elijah" }
  expect is_allowed_in(before, user_id, :commissioner, db => db.players.put("eli", renamed))
}

// Eli's first suspension is rescinded, so his only games left are those under appeal, if any.
fn league_where_eli(has_games_left: Bool) -> State {
  var db = small_league()
  review(edit db, :rescinded(stamp("rita", at: earlier + 4h)))
  if not has_games_left { db.cases.remove(2) }
  db
}

test "nobody is added or renamed under the name of another player who has games left" {
  has_games_left = each(true, false)
  var before = league_where_eli(has_games_left)
  before.players.put("joe", Player { name: "Joe", number: 1, club: "otters" })
  (id, twin) = (each("joe", "new"), Player { name: each("Eli", "e LI"), number: 2, club: "otters" })
  expect is_allowed_in(before, "ann", :admin, db => db.players.put(id, twin)) != has_games_left
  expect is_allowed_in(before, "ann", :admin, db => db.players.put("eli", Player {
    ..eli,
    name: "ELI",
  }))

  before.players.put(id, twin)
  expect is_allowed_in(before, "ann", :admin, db => db.players.put(id, Player {
    ..twin,
    number: 3,
  }))
}

test "no commissioner changes the name or number of their own club's player who has games left" {
  has_games_left = each(true, false)
  var before = league_where_eli(has_games_left)
  before.ties.put("hank", Ties { belongs_to: ["herons"] })
  edited = each(Player { ..eli, name: "Elijah" }, Player { ..eli, number: 10 })
  user_id = each("cora", "hank", "otter", "rita")
  expect is_allowed_in(before, user_id, :commissioner, db => db.players.put("eli", edited))
    == (not has_games_left or user_id == "otter" or user_id == "rita")
  expect is_allowed_in(before, user_id, :admin, db => db.players.put("eli", edited))
}
