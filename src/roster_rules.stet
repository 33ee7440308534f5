// The rules that every change to a club or a player has to keep. roster_rules.tests breaks each.
import unicode
import server/saved_state { Tx }
import ../share/names { is_same_name }
import ./league { Game, Player, Stay }
import ./record
import ./rules { is_admin, is_commissioner, is_tied_to }
import ./state { State }

pub fn keep_all(before: State, after: State, edit tx: Tx) {
  kept_clubs = tx.keeps_rule(
    "only a commissioner or an admin keeps the clubs, and none is erased",
    officers_keep_clubs(before, after, tx),
  )
  proved require kept_clubs

  kept_club_names = tx.keeps_rule(
    "no club is added or renamed under the name of another",
    clubs_have_their_own_names(before, after),
  )
  proved require kept_club_names

  kept_rosters = tx.keeps_rule(
    "only a commissioner or an admin keeps the rosters, and no move is backdated",
    officers_keep_rosters(before, after, tx),
  )
  proved require kept_rosters

  kept_moves = tx.keeps_rule(
    "no commissioner moves a player to or from their own club",
    moves_are_impartial(before, after, tx),
  )
  proved require kept_moves

  kept_names = tx.keeps_rule(
    "nobody is added or renamed under the name of another player who has games left",
    names_with_games_left_are_kept(before, after),
  )
  proved require kept_names

  kept_renamings = tx.keeps_rule(
    "no commissioner changes the name or number of their own club's player who has games left",
    renamings_are_impartial(before, after, tx),
  )
  proved require kept_renamings
}

fn officers_keep_clubs(before: State, after: State, tx: Tx) -> Bool {
  after.clubs.all_changes(before.clubs, (_, _, club) => {
    club is not none and (is_commissioner(tx) or is_admin(tx))
  })
}

// A club that keeps its name, capitals aside, isn't tested, since an older book may have it twice.
fn clubs_have_their_own_names(before: State, after: State) -> Bool {
  after.clubs.all_changes(before.clubs, (id, old_club, new_club) => {
    club = new_club else return true
    (old_club is some(was) and unicode.name_key(was.name) == unicode.name_key(club.name))
      or after.clubs.all()
        .to_list()
        .all(((other_id, other)) => { other_id == id or not is_same_name(other.name, club.name) })
  })
}

fn officers_keep_rosters(before: State, after: State, tx: Tx) -> Bool {
  after.players.all_changes(before.players, (_, old_player, new_player) => {
    player = new_player else return false
    (is_commissioner(tx) or is_admin(tx)) and keeps_past(old_player, player, tx.now)
  })
}

// The counts and the sheets depend on where a player was and what they wore, so a move can't change
// either.
fn keeps_past(old_player: Player?, player: Player, now: Moment) -> Bool {
  was = old_player else return true
  if player.roster() == was.roster() { return player.earlier == was.earlier }
  player.earlier == was.earlier + [Stay { club: was.roster(), until: now, number: was.number }]
}

// Whatever that rule lets through, a player's earlier games are still theirs, and no others.
pub proof fn moves_leave_earlier_games(was: Player, player: Player, now: Moment, game: Game) {
  claim if keeps_past(was, player, now) and game.starts < now {
    player.had_game(game) == was.had_game(game)
  }
}

// And no move or release changes their number on an earlier sheet.
pub proof fn moves_leave_earlier_numbers(was: Player, player: Player, now: Moment, game: Game) {
  claim if keeps_past(was, player, now) and player.roster() != was.roster() and game.starts < now {
    player.number_at(game.starts) == was.number_at(game.starts)
  }
}

// Bringing back a released player is a move, even to their last club. Releasing one isn't.
fn moves_are_impartial(before: State, after: State, tx: Tx) -> Bool {
  after.players.all_changes(before.players, (_, old_player, new_player) => {
    (some(was), some(player)) = (old_player, new_player) else return true
    ties = before.ties.get(tx.user_id) else return true
    is_moved = was.club != player.club or (was.is_released and not player.is_released)
    not is_moved
      or not is_commissioner(tx)
      or not (is_tied_to(ties, was.club) or is_tied_to(ties, player.club))
  })
}

// A sheet is read by name, so a second entry would be a clean record.
fn names_with_games_left_are_kept(before: State, after: State) -> Bool {
  after.players.all_changes(before.players, (id, old_player, new_player) => {
    player = new_player else return true
    old_player?.name == player.name or before.players.all().to_list().all(((other_id, other)) => {
      other_id == id
        or not is_same_name(other.name, player.name)
        or not record.of(before, other_id).has_games_left()
    })
  })
}

fn renamings_are_impartial(before: State, after: State, tx: Tx) -> Bool {
  after.players.all_changes(before.players, (id, old_player, new_player) => {
    (some(was), some(player)) = (old_player, new_player) else return true
    ties = before.ties.get(tx.user_id) else return true
    (was.name == player.name and was.number == player.number)
      or not is_commissioner(tx)
      or not is_tied_to(ties, was.club)
      or not record.of(before, id).has_games_left()
  })
}
