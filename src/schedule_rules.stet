// The rules that every change to a game or a note has to keep. schedule_rules.tests breaks each.
import server/saved_state { Tx }
import ./games
import ./league { Game }
import ./record
import ./rules { is_commissioner, is_same_fixture, is_tied_to, is_true_stamp }
import ./state { State }

pub fn keep_all(before: State, after: State, edit tx: Tx) {
  kept_schedule = tx.keeps_rule(
    "only a commissioner changes the schedule",
    commissioners_keep_schedule(before, after, tx),
  )
  proved require kept_schedule

  kept_counts = tx.keeps_rule(
    "no commissioner changes which games have counted for their own club's player",
    recounts_are_impartial(before, after, tx),
  )
  proved require kept_counts

  kept_marks = tx.keeps_rule(
    "no game is marked as played before it begins",
    played_games_have_begun(before, after, tx),
  )
  proved require kept_marks

  kept_marked_games = tx.keeps_rule(
    "a marked game keeps its time and its clubs, and isn't removed",
    marked_games_stay(before, after),
  )
  proved require kept_marked_games

  kept_notes = tx.keeps_rule(
    "a note is signed, and made once, on a played game that the player was out for",
    notes_name_players_who_were_out(before, after, tx),
  )
  proved require kept_notes

  kept_noted_games = tx.keeps_rule(
    "a game stays marked as played while it has a note",
    noted_games_stay_played(before, after),
  )
  proved require kept_noted_games

  kept_make_ups = tx.keeps_rule(
    "only a postponed game has a make-up",
    made_up_games_stay_postponed(before, after),
  )
  proved require kept_make_ups

  kept_replays = tx.keeps_rule(
    "a make-up stays tied to its game, and has the same clubs",
    make_ups_match_their_games(before, after),
  )
  proved require kept_replays

  kept_bookings = tx.keeps_rule(
    "no change brings two of a club's games within less than an hour of each other",
    games_are_an_hour_apart(before, after),
  )
  proved require kept_bookings
}

fn commissioners_keep_schedule(before: State, after: State, tx: Tx) -> Bool {
  after.games.all_changes(before.games, (_, _, _) => is_commissioner(tx))
    and after.notes.all_changes(before.notes, (_, _, _) => is_commissioner(tx))
}

// A game only counts while it's marked as played, so a change to any other needs no recount. A
// note is part of the mark.
fn recounts_are_impartial(before: State, after: State, tx: Tx) -> Bool {
  ties = before.ties.get(tx.user_id) else return true
  leaves_played_games = after.games.all_changes(before.games, (_, old_game, new_game) => {
    old_game?.status is not some(:played) and new_game?.status is not some(:played)
  })

  leaves_notes = after.notes.all_changes(before.notes, (_, _, _) => false)
  (leaves_played_games and leaves_notes) or before.players.all().to_list().all(((id, player)) => {
    not is_tied_to(ties, player.club)
      or record.of(before, id).counted_games() == record.of(after, id).counted_games()
  })
}

fn played_games_have_begun(before: State, after: State, tx: Tx) -> Bool {
  after.games.all_new_values(
    before.games,
    game => (game.status, game.starts),
    ((status, starts)) => status is not :played or starts <= tx.now,
  )
}

// So a game can't be slid out of an appeal, or given to another club, until its mark has been taken
// back, which the log shows.
fn marked_games_stay(before: State, after: State) -> Bool {
  after.games.all_changes(before.games, (_, old_game, new_game) => {
    was = old_game else return true
    was.status is :scheduled or is_same_fixture(was, new_game)
  })
}

fn notes_name_players_who_were_out(before: State, after: State, tx: Tx) -> Bool {
  after.notes.all_changes(before.notes, (key, old_note, new_note) => {
    made = new_note else return true
    (game_id, player_id) = key
    old_note is none
      and is_true_stamp(made, tx)
      and before.games.get(game_id)?.status is some(:played)
      and after.games.get(game_id)?.status is some(:played)
      and record.of(before, player_id).flag_for(game_id) is some(flag)
      and flag.clearance is not :plays_on_appeal
  })
}

fn noted_games_stay_played(before: State, after: State) -> Bool {
  after.games.all_changes(before.games, (id, old_game, new_game) => {
    old_game?.status is not some(:played)
      or new_game?.status is some(:played)
      or games.noted_players(before, id).is_empty()
  })
}

// Otherwise a postponed game and its make-up could both count.
fn made_up_games_stay_postponed(before: State, after: State) -> Bool {
  replaces_postponed = after.games.all_new_values(
    before.games,
    game => game.makes_up,
    replaced => {
      id = replaced else return true
      after.games.get(id)?.status is some(:postponed)
    },
  )

  replaces_postponed and after.games.all_changes(before.games, (id, old_game, new_game) => {
    old_game?.status is not some(:postponed)
      or new_game?.status is some(:postponed)
      or before.games.count_by(it => it.make_up, id) == 0
  })
}

// If a make-up could lose its link, its game could be made up again or marked as played. If it
// could have other clubs, their players would be credited with it.
fn make_ups_match_their_games(before: State, after: State) -> Bool {
  after.games.all_changes(before.games, (_, old_game, new_game) => {
    game = new_game else return true
    if old_game is some(was) {
      return game.makes_up == was.makes_up and (game.makes_up is none or has_same_clubs(was, game))
    }

    id = game.makes_up else return true
    after.games.get(id) is some(postponed) and has_same_clubs(postponed, game)
  })
}

fn has_same_clubs(a: Game, b: Game) -> Bool { a.home == b.home and a.away == b.away }

// A game that keeps its time isn't tested, since an older book may have closer ones.
fn games_are_an_hour_apart(before: State, after: State) -> Bool {
  after.games.all_changes(before.games, (id, old_game, new_game) => {
    game = new_game else return true
    if old_game is some(was) and was.status is not :postponed and is_same_fixture(was, game) {
      return true
    }

    nearby = games.between(after, game.starts - 1h, game.starts + 1h)
    nearby.all(((other_id, other)) => other_id == id or not clash(game, other))
  })
}

fn clash(a: Game, b: Game) -> Bool {
  a.status is not :postponed
    and b.status is not :postponed
    and (a.home == b.home or a.home == b.away or a.away == b.home or a.away == b.away)
}
