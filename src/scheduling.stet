// What commissioners do to the schedule. No count is saved, so each one follows from these changes.
import calls { Edit, Seen }
import server/backend { Now, Tx, User }
import ./access
import ./clubs
import ./games
import ./games { GameVersion, ShownGame, Slot }
import ./league { Game, GameStatus }
import ./league_clock
import ./log
import ./players
import ./players { ShownPlayer }
import ./state { State }
import ./used_up

export mutation add(edit db: State, edit tx: Tx, home: Text, away: Text, slot: Slot) -> Text {
  access.permit(tx.role, :keep_schedule)
  if home == away {
    fail calls.invalid("A club can't play itself.", field: "away")
  }

  insert(edit db, edit tx, Game { home, away, starts: start_of(slot), arena: slot.arena })
}

// The postponed game stays as it is, so the book shows why that night didn't count.
export mutation add_make_up(edit db: State, edit tx: Tx, id: Text, slot: Slot) -> Text {
  access.permit(tx.role, :keep_schedule)
  Game { home, away, status, .. } = games.saved(db, id)
  if status is not :postponed { fail calls.invalid("That game is no longer postponed.") }
  if games.make_up_of(db, id) is not none {
    fail calls.invalid("That game's make-up has already been scheduled.")
  }

  make_up = Game { home, away, starts: start_of(slot), arena: slot.arena, makes_up: id }
  insert(edit db, edit tx, make_up)
}

fn insert(edit db: State, edit tx: Tx, game: Game) -> Text {
  id = tx.new_id()
  check_clubs_are_free(db, id, game)
  db.games.insert(id, game)
  log.record(edit db, edit tx, "scheduled {describe(db, game)}")
  id
}

export mutation move(edit db: State, edit tx: Tx, id: Text, change: Edit<Slot>) -> Slot {
  access.permit(tx.role, :keep_schedule)
  game = games.saved(db, id)
  slot = change.over(games.slot_of(game))
  check_can_alter(db, id, game)
  moved = Game { ..game, starts: start_of(slot), arena: slot.arena, revision: game.revision + 1 }
  if moved.starts != game.starts { check_clubs_are_free(db, id, moved) }
  db.games.put(id, moved)
  place = "{league_clock.in_words(moved.starts)}, at {moved.arena}"
  log.record(edit db, edit tx, "moved {describe(db, game)} to {place}")
  slot
}

// Marks a game as played or postponed, or with `:scheduled` as neither. Any mark that it had is
// taken back. `warned` is what the commissioner was told that would use up, as the ids of a player
// and a game.
export mutation mark(
  edit db: State,
  edit tx: Tx,
  seen: Seen<GameVersion>,
  status: GameStatus,
  warned: List<(Text, Text)> = [],
) {
  claim if succeeds { db.games.row(seen.value.id)?.status == status }

  // Taking back a mark never uses up another of a player's games unless the commissioner was told.
  claim if succeeds and (old db).games.row(seen.value.id) is some(game) and game.status is :played {
    used_up.names_all(warned, old db, db, game, tx.now)
  }

  access.permit(tx.role, :keep_schedule)
  (id, game) = (seen.value.id, unchanged(db, seen))
  if status == game.status { return }
  if status is :played { check_has_begun(game, tx.now) }
  check_can_lose_mark(db, id, game)

  before = copy db
  db.games.put(id, Game { ..game, status, revision: game.revision + 1 })
  log.record(edit db, edit tx, match status {
    :played => "marked {describe(db, game)} as played"
    :postponed => "postponed {describe(db, game)}"
    :scheduled => "took back the mark on {describe(db, game)}"
  })

  // Only a played game counts, so the counts only change when one gains that mark or loses it.
  match (game.status, status) {
    (_, :played) => access.permit_recount(before, db, access.author(tx))
    (:played, _) => {
      access.permit_recount(before, db, access.author(tx))
      used_up.check_taking_back(warned, before, db, game, tx.now)
    }
    else => {}
  }
}

fn check_has_begun(game: Game, now: Moment) {
  if now < game.starts {
    fail calls.invalid("That game hasn't begun, so it can't be marked as played.")
  }
}

// What can hold a game to the mark that it has now, whichever status is to replace it.
fn check_can_lose_mark(db: State, id: Str, game: Game) {
  match game.status {
    :scheduled => {}
    :played => check_has_no_note(db, id)
    :postponed => {
      check_has_no_make_up(db, id)
      check_clubs_are_free(db, id, game)
    }
  }
}

fn check_has_no_make_up(db: State, id: Str) {
  if games.make_up_of(db, id) is not none {
    fail calls.invalid("That game has a make-up. Remove the make-up first.")
  }
}

fn check_has_no_note(db: State, id: Str) {
  if not games.noted_players(db, id).is_empty() {
    fail calls.invalid(
      "A player is noted as having taken the floor in that game. Take back the note first."
    )
  }
}

// A game that counts toward nothing for this player, who may well have played in it.
pub data UsedUpGame { player: ShownPlayer, game: ShownGame }

// What taking back this game's mark would use up.
export query would_use_up(user: User, db: State, now: Now, id: Text) -> List<UsedUpGame> {
  access.permit(user.role, :keep_schedule)
  check_has_no_note(db, id)
  used_up.by_taking_back(db, id, now).map(((player_id, game_id)) => UsedUpGame {
    player: players.shown(db, player_id),
    game: games.shown(db, game_id, now),
  })
}

export mutation remove(edit db: State, edit tx: Tx, seen: Seen<GameVersion>) {
  access.permit(tx.role, :keep_schedule)
  game = unchanged(db, seen)
  check_can_alter(db, seen.value.id, game)
  db.games.remove(seen.value.id)
  log.record(edit db, edit tx, "removed {describe(db, game)}")
}

pub fn unchanged(db: State, seen: Seen<GameVersion>) -> Game {
  game = games.saved(db, seen.value.id)
  seen.check_unchanged(
    GameVersion { id: seen.value.id, revision: game.revision },
    message: "Someone has just changed that game. Look at it again.",
  )

  game
}

fn check_can_alter(db: State, id: Str, game: Game) {
  if game.status is not :scheduled {
    fail calls.invalid("That game is marked as {game.status.name}. Take back the mark first.")
  }

  if db.cases.count_by(it => it.game, id) > 0 {
    fail calls.invalid("A case arose from that game, so it can't be moved or removed.")
  }

  if db.penalties.count_by(it => it.game, id) > 0 {
    fail calls.invalid("A match penalty arose from that game, so it can't be moved or removed.")
  }
}

// Games that are any closer are taken to be one that was entered twice, which would count twice.
const shortest_gap = 1h

fn check_clubs_are_free(db: State, id: Str, game: Game) {
  claim succeeds == every other_id: Text {
    if other_id != id and db.games.row(other_id) is some(other) { not is_in_the_way(other, game) }
  }

  nearby = games.between(db, game.starts - shortest_gap, game.starts + shortest_gap)
  for (other_id, other) in nearby {
    if other_id == id or other.status is :postponed { continue }
    for club in [copy game.home, copy game.away] {
      if club == other.home or club == other.away {
        fail calls.invalid(
          "{clubs.name_of(db, club)} already have a game on {league_clock.in_words(other.starts)}. A club's games have to begin at least an hour apart."
        )
      }
    }
  }
}

spec fn is_in_the_way(other: Game, game: Game) -> Bool {
  other.status is not :postponed
    and game.starts - 1h < other.starts < game.starts + 1h
    and (other.home == game.home
      or other.home == game.away
      or other.away == game.home
      or other.away == game.away)
}

fn start_of(slot: Slot) -> Moment { league_clock.moment(slot.date, slot.time) }

// This fails if either club doesn't exist.
pub fn describe(db: State, game: Game) -> Text {
  (away, home) = (clubs.name_of(db, game.away), clubs.name_of(db, game.home))
  "{away} at {home} ({league_clock.in_words(game.starts)})"
}
