// Suspending a player, taking that back, and dismissing a match penalty.
import calls { Seen }
import server/backend { Now, Tx, User }
import ./access
import ./case_file
import ./cases
import ./cases { CaseSummary, CaseVersion }
import ./discipline { Case, Length, Offence, Remarks, Ruling, Statement }
import ./games
import ./games { ShownGame }
import ./incidents
import ./league { Stamp }
import ./log
import ./penalties
import ./penalties { PenaltyVersion }
import ./players
import ./players { ShownPlayer }
import ./state { State }

// What a commissioner saw when they chose to rule. With the count of cases, two of them can't both
// suspend a player for one incident without knowing.
pub data Accused { key id: Text, club: Text, case_count: Int }

fn accused(db: State, id: Str) -> Accused {
  Accused {
    id,
    club: players.saved(db, id).club,
    case_count: db.cases.count_by(it => it.player, id),
  }
}

// `refusal` says why this commissioner can't rule on the player at all.
pub data Charge {
  accused: Accused,
  player: ShownPlayer,
  refusal: Text?,
  past_games: List<ShownGame>,
  earlier_cases: List<CaseSummary>,
}

export query prepare(user: User, db: State, now: Now, player_id: Text) -> Charge {
  // A game that can't be named would leave the other club's commissioners free to decide the case.
  claim if succeeds {
    every id: Text {
      (any shown in result.past_games { shown.id == id })
        == (db.games.row(id) is some(game)
          and game.starts < now
          and db.players.row(player_id) is some(player)
          and player.had_game(game))
    }
  }

  access.permit(user.role, :decide_cases)
  player = players.saved(db, player_id)
  ids = incidents.games_before(db, player, now)
  past_games = ids.map(id => games.shown(db, id, now))
  prove every id: Text {
    (any shown in past_games { shown.id == id }) == ids.has(id)
  }

  Charge {
    accused: accused(db, player_id),
    player: players.shown(db, player_id),
    earlier_cases: cases.of_player(db, player_id).reversed(),
    refusal: access.case_conflict(db, user.id, [player.club]),
    past_games,
  }
}

pub data RulingDetails { game: Text?, offence: Offence, length: Length, report: Remarks = "" }

// Returns the new case's number.
export mutation suspend(
  edit db: State,
  edit tx: Tx,
  seen: Seen<Accused>,
  details: RulingDetails,
) -> Int {
  claim if succeeds {
    db.cases.row(result) is some(case)
      and case.ruling.player == seen.value.id
      and case.ruling.game == details.game
      and case.ruling.length == details.length
  }

  access.permit(tx.role, :decide_cases)
  id = seen.value.id
  seen.check_unchanged(
    accused(db, id),
    message: "This player's record has just changed. Look at it before you rule.",
  )

  if details.game is some(game_id) { check_no_open_penalty(db, id, game_id) }
  open_case(edit db, edit tx, id, details, none)
}

fn check_no_open_penalty(db: State, player_id: Str, game_id: Str) {
  claim succeeds == every number: Int {
    if db.penalties.row(number) is some(penalty) and penalty.closing is none {
      penalty.report.player != player_id or penalty.report.game != game_id
    }
  }

  for (number, penalty) in db.penalties.all_with_key(it => it.player, player_id).to_list() {
    if penalty.is_open() and penalty.report.game == game_id {
      fail calls.invalid(
        "{players.saved(db, player_id).name} has an open match penalty from that game. Rule on penalty {number} instead.",
        field: "game",
      )
    }
  }
}

// Ends a match penalty with a suspension. Returns the new case's number.
export mutation suspend_for_penalty(
  edit db: State,
  edit tx: Tx,
  seen: Seen<PenaltyVersion>,
  offence: Offence,
  length: Length,
  report: Remarks = "",
) -> Int {
  claim if succeeds {
    db.cases.row(result) is some(case)
      and case.ruling.penalty == seen.value.number
      and case.ruling.length == length
  }

  (number, penalty) = (seen.value.number, penalties.to_act_on(db, tx, seen, :decide))
  details = RulingDetails { game: penalty.report.game, offence, length, report }
  case_number = open_case(edit db, edit tx, penalty.report.player, details, number)
  db.penalties.put(number, penalty.closed(Stamp.of(tx), :suspended(case_number)))
  case_number
}

fn open_case(edit db: State, edit tx: Tx, id: Str, details: RulingDetails, penalty: Int?) -> Int {
  RulingDetails { game, offence, length, report } = details
  player = players.saved(db, id)
  game_clubs = if game is some(game_id) { incidents.clubs_in(db, game_id, id, tx.now) } else { [] }
  ruling = Ruling {
    made: Stamp.of(tx),
    player: id,
    club: player.club,
    game,
    game_clubs,
    offence,
    length,
    penalty,
  }

  case = Case { ruling }
  access.check_case(db, access.author(tx), case, :rule)

  number = db.cases.size() + 1
  db.cases.insert(number, case)
  case_file.add(edit db, number, :report, report)
  games_given = length.with_noun("game", "games")
  source = if penalty is some(reported) { ", from penalty {reported}" } else { "" }
  log.record(edit db, edit tx, "suspended {player.name} for {games_given} (case {number}{source})")
  number
}

export mutation rescind(edit db: State, edit tx: Tx, seen: Seen<CaseVersion>, reasons: Statement) {
  claim if succeeds {
    db.cases.row(seen.value.number)?.review is some(:rescinded(_))
  }

  (number, case) = (seen.value.number, cases.to_act_on(db, tx, seen, :rescind))
  db.cases.put(number, Case { ..case, review: :rescinded(Stamp.of(tx)) })
  case_file.add(edit db, number, :reasons, reasons)
  log.record(edit db, edit tx, "rescinded {cases.describe(db, number)}")
}

export mutation dismiss(
  edit db: State,
  edit tx: Tx,
  seen: Seen<PenaltyVersion>,
  reasons: Statement,
) {
  claim if succeeds {
    db.penalties.row(seen.value.number)?.closing?.disposal is some(:dismissed)
  }

  (number, penalty) = (seen.value.number, penalties.to_act_on(db, tx, seen, :decide))
  db.penalties.put(number, penalty.closed(Stamp.of(tx), :dismissed))
  case_file.add_to_penalty(edit db, number, :reasons, reasons)
  log.record(edit db, edit tx, "dismissed {penalties.describe(db, number)}")
}
