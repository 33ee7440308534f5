// What referees do with match penalties.
import calls { Seen }
import server/backend { Now, Tx, User }
import ./access
import ./case_file
import ./discipline { Account, Offence, Penalty, Report }
import ./games
import ./games { ShownGame }
import ./incidents
import ./league { Stamp }
import ./log
import ./penalties
import ./penalties { PenaltyVersion }
import ./players
import ./players { ShownPlayer }
import ./state { State }

// `refusal` says why this referee can't report the player at all.
pub data ReportForm { player: ShownPlayer, refusal: Text?, past_games: List<ShownGame> }

export query prepare(user: User, db: State, now: Now, player_id: Text) -> ReportForm {
  access.permit(user.role, :report_penalties)
  player = players.saved(db, player_id)
  ReportForm {
    player: players.shown(db, player_id),
    refusal: access.penalty_conflict(db, user.id, [player.club]),
    past_games: incidents.games_before(db, player, now).map(id => games.shown(db, id, now)),
  }
}

pub data ReportDetails { game: Text, offence: Offence, account: Account }

// Returns the new penalty's number.
export mutation report(
  edit db: State,
  edit tx: Tx,
  player_id: Text,
  details: ReportDetails,
) -> Int {
  claim if succeeds {
    db.penalties.row(result) is some(saved)
      and saved.report.player == player_id
      and saved.report.game == details.game
  }

  access.permit(tx.role, :report_penalties)
  ReportDetails { game, offence, account } = details
  game_clubs = incidents.clubs_in(db, game, player_id, tx.now)
  penalty = Penalty {
    report: Report { made: Stamp.of(tx), player: player_id, game, game_clubs, offence },
  }

  access.check_penalty(db, access.author(tx), penalty, :report)
  check_is_new(db, player_id, game)

  (number, name) = (db.penalties.size() + 1, players.saved(db, player_id).name)
  db.penalties.insert(number, penalty)
  case_file.add_to_penalty(edit db, number, :report, account)
  log.record(edit db, edit tx, "reported a match penalty on {name} (penalty {number})")
  number
}

fn check_is_new(db: State, player_id: Str, game_id: Text) {
  name = players.saved(db, player_id).name
  for (number, penalty) in db.penalties.all_with_key(it => it.player, player_id).to_list() {
    if penalty.report.game == game_id {
      fail calls.invalid("{name} already has penalty {number} from that game.", field: "game")
    }
  }

  for (number, case) in db.cases.all_with_key(it => it.player, player_id).to_list() {
    if case.ruling.game == game_id {
      fail calls.invalid("{name} already has case {number} from that game.", field: "game")
    }
  }
}

export mutation withdraw(edit db: State, edit tx: Tx, seen: Seen<PenaltyVersion>) {
  claim if succeeds {
    db.penalties.row(seen.value.number)?.closing?.disposal is some(:withdrawn)
  }

  (number, penalty) = (seen.value.number, penalties.to_act_on(db, tx, seen, :withdraw))
  db.penalties.put(number, penalty.closed(Stamp.of(tx), :withdrawn))
  log.record(edit db, edit tx, "withdrew {penalties.describe(db, number)}")
}
