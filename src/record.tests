// These fill the store directly, to reach moments that a scene can't hit exactly.
import ./discipline { Length, Report, Ruling }
import ./league { GameStatus, Player, Stay, Stamp }

fn day(number: Int) -> Moment { Moment.epoch() + 24h * number }

// Eli plays for the Herons, and has one case.
fn suspended(at: Moment, length: Length) -> State {
  var db = State {}
  db.players.put("eli", Player { name: "Eli", number: 9, club: "herons" })
  made = Stamp { by: "rita", at }
  db.cases.put(1, Case {
    ruling: Ruling { made, player: "eli", club: "herons", offence: "Slashing", length },
  })

  db
}

fn add_game(edit db: State, id: Str, home: Str, starts: Moment, status: GameStatus = :played) {
  db.games.put(id, Game { home, away: "otters", starts, arena: "The rink", status })
}

fn counted_games(db: State) -> List<Text> {
  verdicts = of(db, "eli").verdicts(1, day(0))
  verdicts.filter(it => it.1 is :counted(_)).map(it => copy it.0)
}

test "a ruling applies to a game that begins at that very moment, and to none before it" {
  var db = suspended(day(1), 2)
  add_game(edit db, "just before", "herons", day(1) - 1ms)
  add_game(edit db, "at the ruling", "herons", day(1))
  expect counted_games(db) == ["at the ruling"]
  expect of(db, "eli").flag_for("just before") is none
  expect of(db, "eli").flag_for("at the ruling")?.clearance is some(:sits_out)
}

test "a suspension is still served however long the next game takes to come" {
  var db = suspended(day(1), 2)
  later = day(each(62, 400, 40_000))
  add_game(edit db, "played", "herons", later)
  add_game(edit db, "next", "herons", later + 24h, status: :scheduled)
  expect counted_games(db) == ["played"]
  expect of(db, "eli").flag_for("next")
    == Flag { clearance: :sits_out, number: 1, place: 2, length: 2 }
}

test "games count in the order that they began, across a move, a release and a return" {
  var db = suspended(day(0), 9)
  earlier: List<Stay> = [
    Stay { club: "herons", until: day(2) },
    Stay { club: "snipes", until: day(4) },
    Stay { club: none, until: day(6) },
  ]
  db.players.put("eli", Player { name: "Eli", number: 9, club: "herons", earlier })
  for when in 1..=6 {
    add_game(edit db, "herons {when}", "herons", day(when))
    db.games.put("snipes {when}", Game {
      home: "eels",
      away: "snipes",
      starts: day(when),
      arena: "The rink",
      status: :played,
    })
  }

  expect counted_games(db) == ["herons 1", "snipes 2", "snipes 3", "herons 6"]
}

test "a player sits out the whole of a game that began while they were suspended" {
  var db = suspended(day(0), 2)
  add_game(edit db, "tonight", "herons", day(1), status: :scheduled)
  rescinded = Stamp { by: "rita", at: day(1) + 1ms }
  _ = db.cases.update(1, case => { case.review = :rescinded(rescinded) })
  expect of(db, "eli").availability(day(1) + each(1ms, 3h - 1ms)) is :sitting_out
  expect of(db, "eli").availability(day(1) + 3h) is :may_play

  add_game(edit db, "tonight", "herons", day(1), status: each(GameStatus.played, :postponed))
  expect of(db, "eli").availability(day(1) + 1h) is :may_play
}

test "a penalty covers a game that begins as it's reported, and not one that begins as it ends" {
  var db = suspended(day(9), 1)
  report = Report {
    made: Stamp { by: "ray", at: day(1) },
    player: "eli",
    game: "0",
    game_clubs: [],
    offence: "Spearing",
  }

  db.penalties.put(1, Penalty { report }.closed(Stamp { by: "ray", at: day(3) }, :withdrawn))
  for i, starts in [day(1) - 1ms, day(1), day(3) - 1ms, day(3)] {
    add_game(edit db, "{i}", "herons", starts)
    expect (of(db, "eli").flag_for("{i}") is not none) == (i is 1 | 2)
  }

  expect of(db, "eli").games_sat_out(1) == ["1", "2"]
}

fn note(edit db: State, game: Str, player: Str) {
  db.notes.put((game, player), Stamp { by: "rita", at: day(9) })
}

test "a noted game is listed on the case that it would have served, and the next case says which" {
  var db = suspended(day(0), 1)
  db.cases.put(2, db.cases.get(1) else never)
  for when in 1..=4 { add_game(edit db, "{when}", "herons", day(when)) }
  note(edit db, "1", "eli")
  note(edit db, "2", "a teammate")
  note(edit db, "4", "eli")
  history = of(db, "eli")
  expect history.verdicts(1, day(9)) == [("1", :took_floor), ("2", :counted(1))]
  expect history.verdicts(2, day(9))
    == [("1", :noted_on(1)), ("2", :other_case(1)), ("3", :counted(1))]
  expect history.flag_for("1") == Flag { clearance: :played_anyway, number: 1, place: 1, length: 1 }
  expect history.flag_for("4") is none
}
