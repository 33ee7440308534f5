// A small book in memory, and ways to try an edit on it. rules.tests and each of the _rules.tests
// use these to break their rules on purpose. The mutations never do, so nothing else would notice
// if a rule were weakened or removed.
import ./discipline { Appeal, Review, Ruling }

// Returns whether the rules let someone make this edit to a small league, if they log it.
pub fn is_allowed(user_id: Str, role: Role, make_edit: fn(edit State)) -> Bool {
  is_allowed_in(small_league(), user_id, role, make_edit)
}

pub fn is_allowed_in(before: State, user_id: Str, role: Role, make_edit: fn(edit State)) -> Bool {
  keeps_rules(before, user_id, role, db => {
    make_edit(edit db)
    db.log.insert("new", Entry { made: stamp(user_id), text: "made this edit" })
  })
}

pub fn keeps_rules(before: State, user_id: Str, role: Role, make_edit: fn(edit State)) -> Bool {
  var after = copy before, tx = saved_state.fake_tx(user_id, now, role.rank())
  make_edit(edit after)
  saved_state.run_rules(before, after, edit tx)
  tx.broken_rule is none
}

pub const earlier = Moment.epoch()
pub const now = Moment.epoch() + 240h
pub const eli = Player { name: "Eli", number: 9, club: "herons" }
pub const opener = Game { home: "herons", away: "otters", starts: earlier, arena: "The rink" }
pub const friendly = Game { home: "snipes", away: "eels", starts: earlier + 24h, arena: "The rink" }
pub const coras_appeal = Appeal { filed: Stamp { by: "cora", at: earlier + 4h }, club: "herons" }

pub fn stamp(by: Str, at: Moment = now) -> Stamp { Stamp { by, at } }

// Rita made both rulings, and Cora has appealed the second. "otter" belongs to the opposing club.
pub fn small_league() -> State {
  var db = State {}
  for id in ["herons", "otters", "snipes"] { db.clubs.insert(id, club_named(id)) }
  db.players.insert("eli", eli)
  db.games.insert("opener", opener)
  db.ties.insert("otter", Ties { belongs_to: ["otters"] })
  db.cases.insert(1, Case { ruling: ruling_by("rita", earlier + 3h) })
  db.cases.insert(2, Case {
    ruling: ruling_by("rita", earlier + 3h),
    review: :appealed(coras_appeal),
  })

  db.ties.insert("cora", Ties { coaches: "herons" })
  db.papers.insert((1, "report"), Private("1", "He swung twice."))
  db.log.insert("1", Entry { made: stamp("ann", at: earlier), text: "did this" })
  db
}

pub fn ruling_by(commissioner: Str, at: Moment) -> Ruling {
  Ruling {
    made: stamp(commissioner, at: at),
    player: "eli",
    club: "herons",
    game: "opener",
    game_clubs: ["herons", "otters"],
    offence: "Slashing",
    length: 3,
  }
}

pub fn review(edit db: State, next: Review) {
  _ = db.cases.update(1, case => { case.review = next })
}

pub fn club_named(name: Str) -> Club { Club { name, arena: "The rink", color: :purple } }
