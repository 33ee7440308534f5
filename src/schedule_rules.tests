// These break each rule about a game or a note on purpose.
import ./league { GameStatus, Player, Stamp, Stay, Ties }
import ./roles { Role }
import ./state {
  coras_appeal, earlier, eli, friendly, is_allowed, is_allowed_in, keeps_rules, now, opener, review,
  small_league, stamp,
}

test "only a commissioner changes the schedule" {
  played = Game { ..opener, status: :played }
  expect is_allowed("ann", :commissioner, db => db.games.put("opener", played))
  expect not is_allowed("ann", each(Role.member, :admin), db => db.games.put("opener", played))
}

test "no game is marked as played before it begins" {
  game = Game { ..opener, status: :played, starts: now }
  expect is_allowed("ann", :commissioner, db => db.games.put("2", game))
  expect not is_allowed("ann", :commissioner, db => db.games.put("2", Game {
    ..game,
    starts: now + 1ms,
  }))
}

fn may_save(before: State, id: Str, game: Game) -> Bool {
  is_allowed_in(before, "rita", :commissioner, db => db.games.put(id, game))
}

test "no commissioner changes which games have counted for their own club's player" {
  var before = small_league()
  before.ties.put("hank", Ties { belongs_to: ["snipes", "herons"] })
  if each(false, true) {
    stay = Stay { club: "herons", until: now - 1h }
    before.players.put("eli", Player { ..eli, is_released: true, earlier: [stay] })
  }

  // Only a game of the Herons' that's played after the rulings counts.
  game = Game { ..friendly, home: each("herons", "snipes"), starts: earlier + each(2h, 24h) }
  (was, status) = (each(GameStatus.scheduled, :played), each(GameStatus.played, :postponed))
  before.games.put("2", Game { ..game, status: was })
  is_recounted =
    game.home == "herons" and game.starts > earlier + 3h and (was is :played) != (status is :played)

  user_id = each("cora", "hank", "otter", "rita")
  expect is_allowed_in(before, user_id, :commissioner, db => db.games.put("2", Game {
    ..game,
    status,
  })) == (not is_recounted or user_id == "otter" or user_id == "rita")
}

test "a marked game keeps its time and its clubs, and isn't removed" {
  var before = small_league()
  game = Game { ..friendly, status: each(GameStatus.scheduled, :played, :postponed) }
  before.games.put("2", game)
  altered = each(
    Game { ..game, starts: now },
    Game { ..game, home: "herons" },
    Game { ..game, away: "herons" },
  )
  is_unmarked = game.status is :scheduled
  expect may_save(before, "2", altered) == is_unmarked
  expect is_allowed_in(before, "rita", :commissioner, db => db.games.remove("2")) == is_unmarked
  expect may_save(before, "2", Game { ..game, status: :scheduled, revision: 2 })
}

test "only a postponed game has a make-up" {
  var before = small_league()
  before.games.put("2", Game { ..friendly, status: :postponed })
  make_up = Game { ..friendly, starts: now, makes_up: "2" }
  unpostponed = Game { ..friendly, status: each(GameStatus.scheduled, :played) }
  expect may_save(before, "3", make_up) and may_save(before, "2", unpostponed)
  expect not may_save(before, "3", Game { ..make_up, makes_up: each("opener", "nothing") })

  before.games.put("3", make_up)
  expect not may_save(before, "2", unpostponed)
}

test "a make-up stays tied to its game, and has the same clubs" {
  var before = small_league()
  before.games.put("2", Game { ..friendly, status: :postponed })
  make_up = Game { ..friendly, starts: now, makes_up: "2" }
  other_clubs = each(Game { ..make_up, home: "herons" }, Game { ..make_up, away: "herons" })
  expect not may_save(before, "3", other_clubs)

  before.games.put("3", make_up)
  expect may_save(before, "3", Game { ..make_up, starts: now + 24h })
  expect not may_save(before, "3", other_clubs)
  expect not may_save(before, "3", Game { ..make_up, makes_up: none })
}

test "no change brings two of a club's games within less than an hour of each other" {
  var before = small_league()
  minutes = each(-60, -59, 0, 59, 60)
  nearby = Game { ..friendly, starts: opener.starts + 1m * minutes }
  club = each("herons", "otters")
  clashing = each(Game { ..nearby, home: club }, Game { ..nearby, away: club })
  expect may_save(before, "2", nearby)
  expect may_save(before, "2", Game { ..clashing, status: :postponed })

  // It's new, it's moved, or its postponement is taken back.
  was: Game? = each(none, Game { ..clashing, starts: now }, Game { ..clashing, status: :postponed })
  if was is some(game) { before.games.put("2", game) }
  expect may_save(before, "2", clashing) == (minutes.abs() == 60)
}

// Eli was out for Saturday's game, and free for the opener. Both were played, and Sunday's wasn't.
fn after_saturday(is_noted: Bool = false) -> State {
  var db = small_league()
  db.games.put("opener", Game { ..opener, status: :played })
  db.games.put("saturday", Game { ..opener, starts: now - 48h, status: :played })
  db.games.put("sunday", Game { ..opener, starts: now - 24h })
  if is_noted {
    db.notes.put(("saturday", "eli"), stamp("noah", at: now - 1h))
  }

  db
}

test "only a commissioner makes a note or takes one back, and not to change their own player's count" {
  (user_id, role) =
    (each("rita", "otter", "cora"), each(Role.member, :referee, :commissioner, :admin))
  has_the_right = role is :commissioner and user_id != "cora"
  expect has_the_right == is_allowed_in(
    after_saturday(),
    user_id,
    role,
    db => db.notes.put(("saturday", "eli"), stamp(user_id)),
  )
  expect has_the_right == is_allowed_in(
    after_saturday(is_noted: true),
    user_id,
    role,
    db => db.notes.remove(("saturday", "eli")),
  )
}

fn may_note(before: State, game: Str, player: Str, made: Stamp = stamp("rita")) -> Bool {
  is_allowed_in(before, "rita", :commissioner, db => db.notes.put((game, player), made))
}

test "a note is signed and logged, and made once, on a played game that the player was out for" {
  expect not may_note(after_saturday(), each("opener", "sunday", "no game"), "eli")
  expect not may_note(after_saturday(), "saturday", "nobody")
  expect not may_note(
    after_saturday(),
    "saturday",
    "eli",
    made: each(stamp("noah"), stamp("rita", at: now - 1ms)),
  )
  expect not may_note(after_saturday(is_noted: true), "saturday", "eli")
  expect not keeps_rules(
    after_saturday(),
    "rita",
    :commissioner,
    db => db.notes.put(("saturday", "eli"), stamp("rita")),
  )

  var on_appeal = after_saturday()
  review(edit on_appeal, :appealed(coras_appeal))
  expect not may_note(on_appeal, "saturday", "eli")
}

test "a game stays marked as played while it has a note" {
  (is_noted, status) = (each(true, false), each(GameStatus.scheduled, :postponed))
  expect is_noted
    != is_allowed_in(after_saturday(is_noted: is_noted), "rita", :commissioner, db => {
      _ = db.games.update("saturday", game => { game.status = status })
    })

  expect not is_allowed_in(after_saturday(), "rita", :commissioner, db => {
    db.notes.put(("saturday", "eli"), stamp("rita"))
    _ = db.games.update("saturday", game => { game.status = status })
  })
}
