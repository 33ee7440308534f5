// The rules that every change has to keep, whichever mutation makes it. state.stet names each one.
// They share no code with access.stet, so that one slip can't change both, apart from the count in
// record.stet, which has claims of its own.
import unicode
import server/saved_state { Tx }
import ../share/names { is_same_name }
import ./games
import ./league { Game, Player, Stay, Stamp, Ties }
import ./record
import ./roles { Role }
import ./state { State }

pub fn is_commissioner(tx: Tx) -> Bool { tx.role == Role.commissioner.rank() }
fn is_admin(tx: Tx) -> Bool { tx.role == Role.admin.rank() }

// Nobody can act in another's name, or at another time.
pub fn is_true_stamp(stamp: Stamp, tx: Tx) -> Bool { stamp.by == tx.user_id and stamp.at == tx.now }

pub fn admins_name_others(before: State, after: State, tx: Tx) -> Bool {
  after.names.all_changes(before.names, (id, _, _) => id == tx.user_id or is_admin(tx))
}

pub fn officers_keep_clubs(before: State, after: State, tx: Tx) -> Bool {
  after.clubs.all_changes(before.clubs, (_, _, club) => {
    club is not none and (is_commissioner(tx) or is_admin(tx))
  })
}

// A club that keeps its name, capitals aside, isn't tested, since an older book may have it twice.
pub fn clubs_have_their_own_names(before: State, after: State) -> Bool {
  after.clubs.all_changes(before.clubs, (id, old_club, new_club) => {
    club = new_club else return true
    (old_club is some(was) and unicode.name_key(was.name) == unicode.name_key(club.name))
      or after.clubs.all()
        .to_list()
        .all(((other_id, other)) => { other_id == id or not is_same_name(other.name, club.name) })
  })
}

pub fn officers_keep_rosters(before: State, after: State, tx: Tx) -> Bool {
  after.players.all_changes(before.players, (_, old_player, new_player) => {
    player = new_player else return false
    (is_commissioner(tx) or is_admin(tx)) and keeps_past(old_player, player, tx.now)
  })
}

// The counts and the sheets depend on where a player was and what they wore, so a move can't change
// either.
fn keeps_past(old_player: Player?, player: Player, now: Moment) -> Bool {
  was = old_player else return true
  if player.roster() == was.roster() { return player.earlier == was.earlier }
  player.earlier == was.earlier + [Stay { club: was.roster(), until: now, number: was.number }]
}

// Whatever that rule lets through, a player's earlier games are still theirs, and no others.
pub proof fn moves_leave_earlier_games(was: Player, player: Player, now: Moment, game: Game) {
  claim if keeps_past(was, player, now) and game.starts < now {
    player.had_game(game) == was.had_game(game)
  }
}

// And no move or release changes their number on an earlier sheet.
pub proof fn moves_leave_earlier_numbers(was: Player, player: Player, now: Moment, game: Game) {
  claim if keeps_past(was, player, now) and player.roster() != was.roster() and game.starts < now {
    player.number_at(game.starts) == was.number_at(game.starts)
  }
}

// Bringing back a released player is a move, even to their last club. Releasing one isn't.
pub fn moves_are_impartial(before: State, after: State, tx: Tx) -> Bool {
  after.players.all_changes(before.players, (_, old_player, new_player) => {
    (some(was), some(player)) = (old_player, new_player) else return true
    ties = before.ties.get(tx.user_id) else return true
    is_moved = was.club != player.club or (was.is_released and not player.is_released)
    not is_moved
      or not is_commissioner(tx)
      or not (is_tied_to(ties, was.club) or is_tied_to(ties, player.club))
  })
}

// A sheet is read by name, so a second entry would be a clean record.
pub fn names_with_games_left_are_kept(before: State, after: State) -> Bool {
  after.players.all_changes(before.players, (id, old_player, new_player) => {
    player = new_player else return true
    old_player?.name == player.name or before.players.all().to_list().all(((other_id, other)) => {
      other_id == id
        or not is_same_name(other.name, player.name)
        or not record.of(before, other_id).has_games_left()
    })
  })
}

pub fn renamings_are_impartial(before: State, after: State, tx: Tx) -> Bool {
  after.players.all_changes(before.players, (id, old_player, new_player) => {
    (some(was), some(player)) = (old_player, new_player) else return true
    ties = before.ties.get(tx.user_id) else return true
    (was.name == player.name and was.number == player.number)
      or not is_commissioner(tx)
      or not is_tied_to(ties, was.club)
      or not record.of(before, id).has_games_left()
  })
}

fn is_tied_to(ties: Ties, club: Text) -> Bool { ties.coaches == club or ties.belongs_to.has(club) }

pub fn commissioners_keep_schedule(before: State, after: State, tx: Tx) -> Bool {
  after.games.all_changes(before.games, (_, _, _) => is_commissioner(tx))
    and after.notes.all_changes(before.notes, (_, _, _) => is_commissioner(tx))
}

// A game only counts while it's marked as played, so a change to any other needs no recount. A
// note is part of the mark.
pub fn recounts_are_impartial(before: State, after: State, tx: Tx) -> Bool {
  ties = before.ties.get(tx.user_id) else return true
  leaves_played_games = after.games.all_changes(before.games, (_, old_game, new_game) => {
    old_game?.status is not some(:played) and new_game?.status is not some(:played)
  })

  leaves_notes = after.notes.all_changes(before.notes, (_, _, _) => false)
  (leaves_played_games and leaves_notes) or before.players.all().to_list().all(((id, player)) => {
    not is_tied_to(ties, player.club)
      or record.of(before, id).counted_games() == record.of(after, id).counted_games()
  })
}

pub fn played_games_have_begun(before: State, after: State, tx: Tx) -> Bool {
  after.games.all_new_values(
    before.games,
    game => (game.status, game.starts),
    ((status, starts)) => status is not :played or starts <= tx.now,
  )
}

// So a game can't be slid out of an appeal, or given to another club, until its mark has been taken
// back, which the log shows.
pub fn marked_games_stay(before: State, after: State) -> Bool {
  after.games.all_changes(before.games, (_, old_game, new_game) => {
    was = old_game else return true
    was.status is :scheduled or is_same_fixture(was, new_game)
  })
}

pub fn notes_name_players_who_were_out(before: State, after: State, tx: Tx) -> Bool {
  after.notes.all_changes(before.notes, (key, old_note, new_note) => {
    made = new_note else return true
    (game_id, player_id) = key
    old_note is none
      and is_true_stamp(made, tx)
      and before.games.get(game_id)?.status is some(:played)
      and after.games.get(game_id)?.status is some(:played)
      and record.of(before, player_id).flag_for(game_id) is some(flag)
      and flag.clearance is not :plays_on_appeal
  })
}

pub fn noted_games_stay_played(before: State, after: State) -> Bool {
  after.games.all_changes(before.games, (id, old_game, new_game) => {
    old_game?.status is not some(:played)
      or new_game?.status is some(:played)
      or games.noted_players(before, id).is_empty()
  })
}

pub fn is_same_fixture(was: Game, game: Game?) -> Bool {
  game is some(kept)
    and kept.starts == was.starts
    and kept.home == was.home
    and kept.away == was.away
}

// Otherwise a postponed game and its make-up could both count.
pub fn made_up_games_stay_postponed(before: State, after: State) -> Bool {
  replaces_postponed = after.games.all_new_values(
    before.games,
    game => game.makes_up,
    replaced => {
      id = replaced else return true
      after.games.get(id)?.status is some(:postponed)
    },
  )

  replaces_postponed and after.games.all_changes(before.games, (id, old_game, new_game) => {
    old_game?.status is not some(:postponed)
      or new_game?.status is some(:postponed)
      or before.games.count_by(it => it.make_up, id) == 0
  })
}

// If a make-up could lose its link, its game could be made up again or marked as played. If it
// could have other clubs, their players would be credited with it.
pub fn make_ups_match_their_games(before: State, after: State) -> Bool {
  after.games.all_changes(before.games, (_, old_game, new_game) => {
    game = new_game else return true
    if old_game is some(was) {
      return game.makes_up == was.makes_up and (game.makes_up is none or has_same_clubs(was, game))
    }

    id = game.makes_up else return true
    after.games.get(id) is some(postponed) and has_same_clubs(postponed, game)
  })
}

fn has_same_clubs(a: Game, b: Game) -> Bool { a.home == b.home and a.away == b.away }

// A game that keeps its time isn't tested, since an older book may have closer ones.
pub fn games_are_an_hour_apart(before: State, after: State) -> Bool {
  after.games.all_changes(before.games, (id, old_game, new_game) => {
    game = new_game else return true
    if old_game is some(was) and was.status is not :postponed and is_same_fixture(was, game) {
      return true
    }

    nearby = games.between(after, game.starts - 1h, game.starts + 1h)
    nearby.all(((other_id, other)) => other_id == id or not clash(game, other))
  })
}

fn clash(a: Game, b: Game) -> Bool {
  a.status is not :postponed
    and b.status is not :postponed
    and (a.home == b.home or a.home == b.away or a.away == b.home or a.away == b.away)
}

pub fn admins_keep_ties(before: State, after: State, tx: Tx) -> Bool {
  after.ties.all_changes(before.ties, (_, _, _) => is_admin(tx))
}

pub fn log_only_grows(before: State, after: State, tx: Tx) -> Bool {
  after.log.all_changes(before.log, (_, old_entry, new_entry) => {
    old_entry is none and new_entry is some(entry) and is_true_stamp(entry.made, tx)
  })
}

// These are what the counts and the conflicts rest on, so the log has to show who changed them.
pub fn changes_are_logged(before: State, after: State) -> Bool {
  is_unchanged = after.cases.all_changes(before.cases, (_, was, case) => was == case)
    and after.penalties.all_changes(before.penalties, (_, was, penalty) => was == penalty)
    and after.games.all_changes(before.games, (_, was, game) => was == game)
    and after.notes.all_changes(before.notes, (_, was, note) => was == note)
    and after.players.all_changes(before.players, (_, was, player) => was == player)
    and after.ties.all_changes(before.ties, (_, was, ties) => was == ties)

  is_unchanged or after.log.size() > before.log.size()
}
