// The clubs' rosters.
import calls { Edit, Seen }
import server/backend { Tx, User }
import ../share/names { is_same_name }
import ./access
import ./clubs
import ./clubs { ShownClub }
import ./league { JerseyNumber, Name, Player, Stay }
import ./log
import ./record
import ./state { State }

pub data PlayerDetails { name: Name, number: JerseyNumber }

// A player as every screen shows them.
pub data ShownPlayer { key id: Text, name: Text, number: Int, club: ShownClub, is_released: Bool }

pub fn saved(db: State, id: Str) -> Player {
  db.players.get(id) else fail calls.not_found("There's no such player.")
}

pub fn shown(db: State, id: Str) -> ShownPlayer {
  Player { name, number, club, is_released, .. } = saved(db, id)
  ShownPlayer { id, name, number, club: clubs.shown(db, club), is_released }
}

// The ids of a club's players, by number.
pub fn roster(db: State, club_id: Str) -> List<Text> {
  claim every id: Text {
    result.has(id)
      == (db.players.row(id) is some(player) and player.club == club_id and not player.is_released)
  }

  db.players.all_by(it => it.jersey).under(club_id).keys()
}

// The same, as it was or will be at some time.
pub fn roster_at(db: State, club_id: Text, at: Moment) -> List<Text> {
  claim every id: Text {
    result.has(id) == (db.players.row(id) is some(player) and player.was_with(club_id, at))
  }

  listed = db.players.all().to_list().filter(((_, player)) => player.roster_at(at) == club_id)
  prove every (id, player) in listed {
    db.players.row(id) is some(saved) and identical(saved, player) and player.was_with(club_id, at)
  }

  prove every row in db.players.entries() {
    if row.1.was_with(club_id, at) { listed.has(row) }
  }

  sorted = listed.sorted_by(((_, player)) => player.number_at(at))
  ids = sorted.map(((id, _)) => copy id)
  prove every row in db.players.entries() {
    if row.1.was_with(club_id, at) { ids.has(row.0) }
  }

  ids
}

// Everyone in the book, including those who have been released.
export query list(_user: User, db: State) -> List<ShownPlayer> {
  db.players.all().keys().map(id => shown(db, id))
}

export mutation add(edit db: State, edit tx: Tx, club_id: Text, details: PlayerDetails) -> Text {
  access.permit(tx.role, :keep_rosters)
  club_name = clubs.name_of(db, club_id)
  id = tx.new_id()
  check_name(db, id, details.name)
  check_number(db, id, club_id, details.number)
  db.players.insert(id, Player { name: details.name, number: details.number, club: club_id })
  log.record(edit db, edit tx, "added {details.name} to {club_name}")
  id
}

export mutation update(
  edit db: State,
  edit tx: Tx,
  id: Text,
  change: Edit<PlayerDetails>,
) -> PlayerDetails {
  access.permit(tx.role, :keep_rosters)
  player = saved(db, id)
  was = PlayerDetails { name: player.name, number: player.number }
  details = change.over(was)
  if details != was { access.permit_renaming(db, access.author(tx), id, player) }
  if details.name != player.name { check_name(db, id, details.name) }
  if not player.is_released { check_number(db, id, player.club, details.number) }
  db.players.put(id, Player { ..player, name: details.name, number: details.number })
  if details.name != player.name {
    log.record(edit db, edit tx, "renamed {player.name} to {details.name}")
  }

  if details.number != player.number {
    log.record(edit db, edit tx, "gave {details.name} number {details.number}")
  }

  details
}

// This also brings back a player who was released.
export mutation move(
  edit db: State,
  edit tx: Tx,
  seen: Seen<ShownPlayer>,
  club_id: Text,
  number: JerseyNumber,
) {
  (id, player) = (seen.value.id, saved(db, seen.value.id))
  access.permit_move(db, access.author(tx), player.club, club_id)
  seen.check_unchanged(shown(db, id))
  if player.roster() == club_id { fail calls.invalid("{player.name} already plays for them.") }
  earlier = stays_until(player, tx.now)
  check_number(db, id, club_id, number)
  db.players.put(id, Player { name: player.name, number, club: club_id, earlier })
  log.record(edit db, edit tx, "moved {player.name} to {clubs.name_of(db, club_id)}")
}

// Takes a player off their roster. Their record stays, and so does any suspension.
export mutation release(edit db: State, edit tx: Tx, seen: Seen<ShownPlayer>) {
  access.permit(tx.role, :keep_rosters)
  id = seen.value.id
  seen.check_unchanged(shown(db, id))
  player = saved(db, id)
  if player.is_released {
    fail calls.invalid("{player.name} has already been released.")
  }

  db.players.put(id, Player { ..player, is_released: true, earlier: stays_until(player, tx.now) })
  log.record(edit db, edit tx, "released {player.name} from {clubs.name_of(db, player.club)}")
}

fn stays_until(player: Player, now: Moment) -> List<Stay> {
  player.earlier + [Stay { club: player.roster(), until: now, number: player.number }]
}

// A second entry would give a suspended player a clean record.
fn check_name(db: State, player_id: Str, name: Str) {
  claim if succeeds {
    every (id, other) in db.players.entries() {
      id == player_id
        or not is_same_name(other.name, name)
        or not record.of(db, id).has_games_left()
    }
  }

  for (id, other) in db.players.all().to_list() {
    if id != player_id and is_same_name(other.name, name) and record.of(db, id).has_games_left() {
      whose = if other.is_released { "released by" } else { "of" }
      fail calls.invalid(
        "{other.name}, {whose} {clubs.name_of(db, other.club)}, has games left. If it's the same person, move them instead. If not, add something to the name, such as an initial.",
        field: "name",
      )
    }
  }
}

fn check_number(db: State, player_id: Str, club_id: Str, number: Int) {
  if db.players.find(it => it.jersey, (club_id, number)) is some((id, wearer)) and id != player_id {
    fail calls.invalid("{wearer.name} wears that number.", field: "number")
  }
}
