// These tests break each rule in `State.rules` on purpose. The mutations never do, so nothing else
// would notice if a rule were weakened or removed.
import ./discipline { Appeal, Ending, Outcome, Paper, Review, Ruling }
import ./league { GameStatus, Stay, Stamp }

// Returns whether the rules let someone make this edit to a small league, if they log it.
fn is_allowed(user_id: Str, role: Role, make_edit: fn(edit State)) -> Bool {
  is_allowed_in(small_league(), user_id, role, make_edit)
}

pub fn is_allowed_in(before: State, user_id: Str, role: Role, make_edit: fn(edit State)) -> Bool {
  keeps_rules(before, user_id, role, db => {
    make_edit(edit db)
    db.log.insert("new", Entry { made: stamp(user_id), text: "made this edit" })
  })
}

pub fn keeps_rules(before: State, user_id: Str, role: Role, make_edit: fn(edit State)) -> Bool {
  var after = copy before, tx = saved_state.fake_tx(user_id, now, role.rank())
  make_edit(edit after)
  saved_state.run_rules(before, after, edit tx)
  tx.broken_rule is none
}

const earlier = Moment.epoch()
pub const now = Moment.epoch() + 240h
const eli = Player { name: "Eli", number: 9, club: "herons" }
const opener = Game { home: "herons", away: "otters", starts: earlier, arena: "The rink" }
const coras_appeal = Appeal { filed: Stamp { by: "cora", at: earlier + 4h }, club: "herons" }

pub fn stamp(by: Str, at: Moment = now) -> Stamp { Stamp { by, at } }

// Rita made both rulings, and Cora has appealed the second. "otter" belongs to the opposing club.
pub fn small_league() -> State {
  var db = State {}
  for id in ["herons", "otters", "snipes"] { db.clubs.insert(id, club_named(id)) }
  db.players.insert("eli", eli)
  db.games.insert("opener", opener)
  db.ties.insert("otter", Ties { belongs_to: ["otters"] })
  db.cases.insert(1, Case { ruling: ruling_by("rita", earlier + 3h) })
  db.cases.insert(2, Case {
    ruling: ruling_by("rita", earlier + 3h),
    review: :appealed(coras_appeal),
  })

  db.ties.insert("cora", Ties { coaches: "herons" })
  db.papers.insert((1, "report"), Private("1", "He swung twice."))
  db.log.insert("1", Entry { made: stamp("ann", at: earlier), text: "did this" })
  db
}

fn ruling_by(commissioner: Str, at: Moment) -> Ruling {
  Ruling {
    made: stamp(commissioner, at: at),
    player: "eli",
    club: "herons",
    game: "opener",
    game_clubs: ["herons", "otters"],
    offence: "Slashing",
    length: 3,
  }
}

fn review(edit db: State, next: Review) {
  _ = db.cases.update(1, case => { case.review = next })
}

fn club_named(name: Str) -> Club { Club { name, arena: "The rink", color: :purple } }

test "only an admin can set someone else's name" {
  expect is_allowed("ann", :member, db => db.names.put("ann", "Ann"))
  expect not is_allowed("bo", each(Role.member, :commissioner), db => db.names.put("ann", "Ann"))
  expect is_allowed("bo", :admin, db => db.names.put("ann", "Ann"))
}

test "only a commissioner or an admin keeps the clubs, and none is erased" {
  officer = each(Role.commissioner, :admin)
  expect is_allowed("ann", officer, db => db.clubs.put("eels", club_named("Eels")))
  expect not is_allowed("ann", :member, db => db.clubs.put("herons", club_named("Eels")))
  expect not is_allowed("ann", officer, db => db.clubs.remove("snipes"))
}

test "no club is added or renamed under the name of another" {
  var before = small_league()
  (id, twin) = (each("otters", "new"), club_named(each("her ons", "herons\u{200b}")))
  expect not is_allowed_in(before, "ann", :admin, db => db.clubs.put(id, twin))

  before.clubs.put(id, twin)
  edited = each(Club { ..twin, arena: "The box" }, Club { ..twin, name: twin.name.upper_ascii() })
  expect is_allowed_in(before, "ann", :admin, db => db.clubs.put(id, edited))
}

test "only a commissioner or an admin keeps the rosters, and no move is backdated" {
  moved = Player {
    ..eli,
    club: "otters",
    earlier: [Stay { club: "herons", until: now, number: 9 }],
  }

  backdated = Player { ..moved, earlier: [Stay { club: "herons", until: earlier, number: 9 }] }
  expect is_allowed("ann", each(Role.commissioner, :admin), db => db.players.put("eli", moved))
  expect not is_allowed("ann", :member, db => db.players.put("eli", moved))
  expect not is_allowed("ann", :admin, db => db.players.put("eli", backdated))
  expect not is_allowed("ann", :admin, db => db.players.put("eli", Player {
    ..eli,
    club: "otters",
  }))

  expect not is_allowed("ann", :admin, db => db.players.remove("eli"))
}

test "a move saves the number that the player had until then" {
  stay = Stay { club: "herons", until: now, number: each(some(9), some(4), none) }
  moved = Player { ..eli, club: "otters", number: 4, earlier: [stay] }
  expect is_allowed("ann", :admin, db => db.players.put("eli", moved)) == (stay.number == 9)
}

test "no commissioner moves a player to or from their own club" {
  moved = Player {
    ..eli,
    club: "otters",
    earlier: [Stay { club: "herons", until: now, number: 9 }],
  }

  expect not is_allowed(each("cora", "otter"), :commissioner, db => db.players.put("eli", moved))
}

test "no commissioner brings a released player back to their own club" {
  var before = small_league()
  released = Player { ..eli, is_released: true, earlier: [Stay { club: "herons", until: earlier }] }

  back = Player { ..eli, earlier: released.earlier + [Stay { club: none, until: now, number: 9 }] }
  before.players.put("eli", released)
  before.ties.put("hank", Ties { belongs_to: ["herons"] })
  user_id = each("cora", "hank", "otter", "rita")
  expect is_allowed_in(before, user_id, :commissioner, db => db.players.put("eli", back))
    == (user_id == "otter" or user_id == "rita")
  expect is_allowed_in(before, user_id, :admin, db => db.players.put("eli", back))

  // Renaming him isn't a move, so it's open to them all once he has no games left.
  for number in [1, 2] { before.cases.remove(number) }
  renamed = Player { ..released, name: "Elijah" }
  expect is_allowed_in(before, user_id, :commissioner, db => db.players.put("eli", renamed))
}

// Eli's first suspension is rescinded, so his only games left are those under appeal, if any.
fn league_where_eli(has_games_left: Bool) -> State {
  var db = small_league()
  review(edit db, :rescinded(stamp("rita", at: earlier + 4h)))
  if not has_games_left { db.cases.remove(2) }
  db
}

test "nobody is added or renamed under the name of another player who has games left" {
  has_games_left = each(true, false)
  var before = league_where_eli(has_games_left)
  before.players.put("joe", Player { name: "Joe", number: 1, club: "otters" })
  (id, twin) = (each("joe", "new"), Player { name: each("Eli", "e LI"), number: 2, club: "otters" })
  expect is_allowed_in(before, "ann", :admin, db => db.players.put(id, twin)) != has_games_left
  expect is_allowed_in(before, "ann", :admin, db => db.players.put("eli", Player {
    ..eli,
    name: "ELI",
  }))

  before.players.put(id, twin)
  expect is_allowed_in(before, "ann", :admin, db => db.players.put(id, Player {
    ..twin,
    number: 3,
  }))
}

test "no commissioner changes the name or number of their own club's player who has games left" {
  has_games_left = each(true, false)
  var before = league_where_eli(has_games_left)
  before.ties.put("hank", Ties { belongs_to: ["herons"] })
  edited = each(Player { ..eli, name: "Elijah" }, Player { ..eli, number: 10 })
  user_id = each("cora", "hank", "otter", "rita")
  expect is_allowed_in(before, user_id, :commissioner, db => db.players.put("eli", edited))
    == (not has_games_left or user_id == "otter" or user_id == "rita")
  expect is_allowed_in(before, user_id, :admin, db => db.players.put("eli", edited))
}

test "only a commissioner changes the schedule" {
  played = Game { ..opener, status: :played }
  expect is_allowed("ann", :commissioner, db => db.games.put("opener", played))
  expect not is_allowed("ann", each(Role.member, :admin), db => db.games.put("opener", played))
}

test "no game is marked as played before it begins" {
  game = Game { ..opener, status: :played, starts: now }
  expect is_allowed("ann", :commissioner, db => db.games.put("2", game))
  expect not is_allowed("ann", :commissioner, db => db.games.put("2", Game {
    ..game,
    starts: now + 1ms,
  }))
}

fn may_save(before: State, id: Str, game: Game) -> Bool {
  is_allowed_in(before, "rita", :commissioner, db => db.games.put(id, game))
}

const friendly = Game { home: "snipes", away: "eels", starts: earlier + 24h, arena: "The rink" }

test "no commissioner changes which games have counted for their own club's player" {
  var before = small_league()
  before.ties.put("hank", Ties { belongs_to: ["snipes", "herons"] })
  if each(false, true) {
    stay = Stay { club: "herons", until: now - 1h }
    before.players.put("eli", Player { ..eli, is_released: true, earlier: [stay] })
  }

  // Only a game of the Herons' that's played after the rulings counts.
  game = Game { ..friendly, home: each("herons", "snipes"), starts: earlier + each(2h, 24h) }
  (was, status) = (each(GameStatus.scheduled, :played), each(GameStatus.played, :postponed))
  before.games.put("2", Game { ..game, status: was })
  is_recounted =
    game.home == "herons" and game.starts > earlier + 3h and (was is :played) != (status is :played)

  user_id = each("cora", "hank", "otter", "rita")
  expect is_allowed_in(before, user_id, :commissioner, db => db.games.put("2", Game {
    ..game,
    status,
  })) == (not is_recounted or user_id == "otter" or user_id == "rita")
}

test "a marked game keeps its time and its clubs, and isn't removed" {
  var before = small_league()
  game = Game { ..friendly, status: each(GameStatus.scheduled, :played, :postponed) }
  before.games.put("2", game)
  altered = each(
    Game { ..game, starts: now },
    Game { ..game, home: "herons" },
    Game { ..game, away: "herons" },
  )
  is_unmarked = game.status is :scheduled
  expect may_save(before, "2", altered) == is_unmarked
  expect is_allowed_in(before, "rita", :commissioner, db => db.games.remove("2")) == is_unmarked
  expect may_save(before, "2", Game { ..game, status: :scheduled, revision: 2 })
}

test "only a postponed game has a make-up" {
  var before = small_league()
  before.games.put("2", Game { ..friendly, status: :postponed })
  make_up = Game { ..friendly, starts: now, makes_up: "2" }
  unpostponed = Game { ..friendly, status: each(GameStatus.scheduled, :played) }
  expect may_save(before, "3", make_up) and may_save(before, "2", unpostponed)
  expect not may_save(before, "3", Game { ..make_up, makes_up: each("opener", "nothing") })

  before.games.put("3", make_up)
  expect not may_save(before, "2", unpostponed)
}

test "a make-up stays tied to its game, and has the same clubs" {
  var before = small_league()
  before.games.put("2", Game { ..friendly, status: :postponed })
  make_up = Game { ..friendly, starts: now, makes_up: "2" }
  other_clubs = each(Game { ..make_up, home: "herons" }, Game { ..make_up, away: "herons" })
  expect not may_save(before, "3", other_clubs)

  before.games.put("3", make_up)
  expect may_save(before, "3", Game { ..make_up, starts: now + 24h })
  expect not may_save(before, "3", other_clubs)
  expect not may_save(before, "3", Game { ..make_up, makes_up: none })
}

test "no change brings two of a club's games within less than an hour of each other" {
  var before = small_league()
  minutes = each(-60, -59, 0, 59, 60)
  nearby = Game { ..friendly, starts: opener.starts + 1m * minutes }
  club = each("herons", "otters")
  clashing = each(Game { ..nearby, home: club }, Game { ..nearby, away: club })
  expect may_save(before, "2", nearby)
  expect may_save(before, "2", Game { ..clashing, status: :postponed })

  // It's new, it's moved, or its postponement is taken back.
  was: Game? = each(none, Game { ..clashing, starts: now }, Game { ..clashing, status: :postponed })
  if was is some(game) { before.games.put("2", game) }
  expect may_save(before, "2", clashing) == (minutes.abs() == 60)
}

test "only an admin says who belongs to which club" {
  coach = Ties { coaches: "otters" }
  expect is_allowed("ann", :admin, db => db.ties.put("bo", coach))
  expect not is_allowed("bo", each(Role.member, :commissioner), db => db.ties.put("bo", coach))
  expect not is_allowed("otter", :commissioner, db => db.ties.remove("otter"))
}

test "the log is only added to" {
  entry = Entry { made: stamp("ann"), text: "did that" }
  expect is_allowed("ann", :admin, db => db.log.put("2", entry))
  expect not is_allowed("bo", :admin, db => db.log.put("2", entry))
  expect not is_allowed("ann", :admin, db => db.log.put("1", entry))
  expect not is_allowed("ann", :admin, db => db.log.remove("1"))
}

type Changed = case | game | player | ties

test "every change to a case, a game, a player or someone's clubs is logged" {
  changed = each(Changed.case, :game, :player, :ties)
  role: Role = if changed is :ties { :admin } else { :commissioner }
  expect is_allowed("rita", role, db => change(edit db, changed))
  expect not keeps_rules(small_league(), "rita", role, db => change(edit db, changed))
}

fn change(edit db: State, changed: Changed) {
  match changed {
    :case => review(edit db, :rescinded(stamp("rita")))
    :game => db.games.put("opener", Game { ..opener, status: :played })
    :player => db.players.put("eli", Player { ..eli, name: "Elijah" })
    :ties => db.ties.remove("otter")
  }
}

fn may_rule(user_id: Str, role: Role, ruling: Ruling) -> Bool {
  is_allowed(user_id, role, db => db.cases.put(3, Case { ruling }))
}

test "a ruling is never erased, reworded or backdated" {
  ruling = ruling_by("rita", now)
  expect may_rule("rita", :commissioner, ruling)
  expect not may_rule(
    "rita",
    :commissioner,
    each(
      ruling_by("noah", now),
      ruling_by("rita", now - 1h),
      Ruling { ..ruling, club: "snipes" },
      Ruling { ..ruling, game_clubs: ["herons"] },
    ),
  )
  expect not is_allowed("rita", :commissioner, db => db.cases.put(1, Case { ruling }))
  expect not is_allowed("rita", :commissioner, db => db.cases.remove(1))
}

test "a case arises from a game that the player's club was in" {
  var before = small_league()
  before.games.put("2", friendly)
  ruling = Ruling { ..ruling_by("rita", now), game: "2", game_clubs: ["snipes", "eels"] }
  expect not is_allowed_in(before, "rita", :commissioner, db => db.cases.put(3, Case { ruling }))
}

test "a new case takes the next number" {
  (number, case) = (each(0, 3, 4), Case { ruling: ruling_by("rita", now) })
  expect is_allowed("rita", :commissioner, db => db.cases.put(number, case)) == (number == 3)
}

test "a game that a case arose from isn't moved or removed" {
  moved = each(Game { ..opener, starts: now }, Game { ..opener, away: "snipes" })
  expect not is_allowed("rita", :commissioner, db => db.games.put("opener", moved))
  expect not is_allowed("rita", :commissioner, db => db.games.remove("opener"))
}

test "only a commissioner rules, and never on their own club's case" {
  expect not may_rule("ann", each(Role.member, :admin), ruling_by("ann", now))
  expect not may_rule("otter", :commissioner, ruling_by("otter", now))
  off_the_floor = Ruling { ..ruling_by("otter", now), game: none, game_clubs: [] }
  expect may_rule("otter", :commissioner, off_the_floor)
}

test "only whoever made a ruling rescinds it" {
  expect is_allowed("rita", :commissioner, db => review(edit db, :rescinded(stamp("rita"))))
  signer = each("rita", "noah")
  expect not is_allowed("noah", :commissioner, db => review(edit db, :rescinded(stamp(signer))))
}

test "a case's file is only added to" {
  expect not is_allowed("rita", :commissioner, db => db.papers.remove((1, "report")))
}

fn file(edit db: State, number: Int, paper: Paper) {
  db.papers.put((number, paper.name), Private("{number}", "It was seen."))
}

test "a paper is only filed with the step that it explains" {
  paper = each(Paper.report, :grounds, :reasons)
  expect not is_allowed("rita", :commissioner, db => file(edit db, each(2, 3), paper))
  expect (paper is :report) == is_allowed("rita", :commissioner, db => {
    db.cases.put(3, Case { ruling: ruling_by("rita", now) })
    file(edit db, 3, paper)
  })

  expect (paper is :grounds) == is_allowed("cora", :member, db => {
    review(edit db, :appealed(Appeal { filed: stamp("cora"), club: "herons" }))
    file(edit db, 1, paper)
  })

  expect (paper is :reasons) == is_allowed("rita", :commissioner, db => {
    review(edit db, :rescinded(stamp("rita")))
    file(edit db, 1, paper)
  })
}

fn may_appeal(user_id: Str, at: Moment) -> Bool {
  appeal = Appeal { filed: stamp(user_id, at: at), club: "herons" }
  is_allowed(user_id, :member, db => review(edit db, :appealed(appeal)))
}

fn may_end_appeal(user_id: Str, role: Role, outcome: Outcome) -> Bool {
  may_end_appeal_in(small_league(), user_id, role, outcome)
}

fn may_end_appeal_in(before: State, user_id: Str, role: Role, outcome: Outcome) -> Bool {
  ended = Appeal { ..coras_appeal, ending: Ending { made: stamp(user_id), outcome } }
  is_allowed_in(before, user_id, role, db => {
    _ = db.cases.update(2, case => { case.review = :appealed(ended) })
  })
}

test "only a coach of the player's club appeals, or withdraws the appeal" {
  expect may_appeal("cora", now) and may_end_appeal("cora", :member, :withdrawn)
  expect not may_appeal(each("otter", "ann"), now)
  expect not may_end_appeal("noah", :commissioner, :withdrawn)
}

test "an appeal names the club whose coach made it, and goes on naming it" {
  var moved = small_league()
  moved.players.put("eli", Player { ..eli, club: "snipes" })
  moved.ties.put("sue", Ties { coaches: "snipes", belongs_to: ["otters"] })
  club = each("snipes", "herons", "otters")
  appeal = Appeal { filed: stamp("sue"), club }
  expect is_allowed_in(moved, "sue", :member, db => review(edit db, :appealed(appeal)))
    == (club == "snipes")

  ending = Ending { made: stamp("noah"), outcome: :upheld }
  expect (club == "herons") == is_allowed("noah", :commissioner, db => {
    _ = db.cases.update(2, case => {
      case.review = :appealed(Appeal { ..coras_appeal, club, ending })
    })
  })
}

test "an appeal isn't backdated or erased" {
  expect not may_appeal("cora", now - 1h)
  erased = Case { ruling: ruling_by("rita", earlier + 3h) }
  expect not is_allowed("noah", :commissioner, db => db.cases.put(2, erased))
}

test "an appeal is heard by another commissioner, who has no stake in it" {
  outcome = each(Outcome.upheld, :reduced(1), :overturned)
  expect may_end_appeal("noah", :commissioner, outcome)
  expect not may_end_appeal(each("rita", "otter", "cora"), :commissioner, outcome)
  expect not may_end_appeal("noah", each(Role.member, :admin), outcome)
}

test "nobody decides an appeal that they made, even once they've left the club" {
  var before = small_league()
  before.ties.remove("cora")
  (user_id, outcome) = (each("cora", "noah"), each(Outcome.upheld, :reduced(1), :overturned))
  expect may_end_appeal_in(before, user_id, :commissioner, outcome) == (user_id == "noah")
}

test "nobody withdraws an appeal of their own ruling, even as the player's coach" {
  var before = small_league()
  (user_id, role) = (each("rita", "noah"), each(Role.member, :commissioner))
  before.ties.put(user_id, Ties { coaches: "herons" })
  expect may_end_appeal_in(before, user_id, role, :withdrawn) == (user_id == "noah")
}

// Eli was out for Saturday's game, and free for the opener. Both were played, and Sunday's wasn't.
fn after_saturday(is_noted: Bool = false) -> State {
  var db = small_league()
  db.games.put("opener", Game { ..opener, status: :played })
  db.games.put("saturday", Game { ..opener, starts: now - 48h, status: :played })
  db.games.put("sunday", Game { ..opener, starts: now - 24h })
  if is_noted {
    db.notes.put(("saturday", "eli"), stamp("noah", at: now - 1h))
  }

  db
}

test "only a commissioner makes a note or takes one back, and not to change their own player's count" {
  (user_id, role) =
    (each("rita", "otter", "cora"), each(Role.member, :referee, :commissioner, :admin))
  has_the_right = role is :commissioner and user_id != "cora"
  expect has_the_right == is_allowed_in(
    after_saturday(),
    user_id,
    role,
    db => db.notes.put(("saturday", "eli"), stamp(user_id)),
  )
  expect has_the_right == is_allowed_in(
    after_saturday(is_noted: true),
    user_id,
    role,
    db => db.notes.remove(("saturday", "eli")),
  )
}

fn may_note(before: State, game: Str, player: Str, made: Stamp = stamp("rita")) -> Bool {
  is_allowed_in(before, "rita", :commissioner, db => db.notes.put((game, player), made))
}

test "a note is signed and logged, and made once, on a played game that the player was out for" {
  expect not may_note(after_saturday(), each("opener", "sunday", "no game"), "eli")
  expect not may_note(after_saturday(), "saturday", "nobody")
  expect not may_note(
    after_saturday(),
    "saturday",
    "eli",
    made: each(stamp("noah"), stamp("rita", at: now - 1ms)),
  )
  expect not may_note(after_saturday(is_noted: true), "saturday", "eli")
  expect not keeps_rules(
    after_saturday(),
    "rita",
    :commissioner,
    db => db.notes.put(("saturday", "eli"), stamp("rita")),
  )

  var on_appeal = after_saturday()
  review(edit on_appeal, :appealed(coras_appeal))
  expect not may_note(on_appeal, "saturday", "eli")
}

test "a game stays marked as played while it has a note" {
  (is_noted, status) = (each(true, false), each(GameStatus.scheduled, :postponed))
  expect is_noted
    != is_allowed_in(after_saturday(is_noted: is_noted), "rita", :commissioner, db => {
      _ = db.games.update("saturday", game => { game.status = status })
    })

  expect not is_allowed_in(after_saturday(), "rita", :commissioner, db => {
    db.notes.put(("saturday", "eli"), stamp("rita"))
    _ = db.games.update("saturday", game => { game.status = status })
  })
}
