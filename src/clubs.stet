// The league's clubs.
import calls { Edit }
import unicode
import server/backend { Tx, User }
import ../share/colors { Color }
import ../share/names { is_same_name }
import ./access
import ./league { Club, Name }
import ./log
import ./state { State }

pub data ClubDetails { name: Name, arena: Name, color: Color = :purple }

// A club as every screen shows it.
pub data ShownClub { key id: Text, name: Text, arena: Text, color: Color }

fn ShownClub.new(id: Str, club: Club) -> ShownClub {
  ShownClub { id, name: club.name, arena: club.arena, color: club.color }
}

fn saved(db: State, id: Str) -> Club {
  db.clubs.get(id) else fail calls.not_found("There's no such club.")
}

pub fn shown(db: State, id: Str) -> ShownClub { ShownClub(id, saved(db, id)) }

pub fn name_of(db: State, id: Str) -> Text { saved(db, id).name }

export query list(_user: User, db: State) -> List<ShownClub> {
  db.clubs.all_by(it => it.name).map(row => ShownClub(row.key(), row.value()))
}

export mutation add(edit db: State, edit tx: Tx, details: ClubDetails) -> Text {
  access.permit(tx.role, :keep_rosters)
  id = tx.new_id()
  save(edit db, id, details)
  log.record(edit db, edit tx, "added the club {details.name}")
  id
}

export mutation update(
  edit db: State,
  edit tx: Tx,
  id: Text,
  change: Edit<ClubDetails>,
) -> ClubDetails {
  access.permit(tx.role, :keep_rosters)
  Club { name, arena, color } = saved(db, id)
  details = change.over(ClubDetails { name, arena, color })
  save(edit db, id, details)
  if details.name != name {
    log.record(edit db, edit tx, "renamed {name} to {details.name}")
  }

  details
}

fn save(edit db: State, id: Str, details: ClubDetails) {
  ClubDetails { name, arena, color } = details
  check_name(db, id, name)
  spec before = db
  db.clubs.put(id, Club { name, arena, color })

  // The rule on clubs' names needs this: the others are still as `check_name` saw them.
  prove every (other_id, other) in db.clubs.entries() {
    other_id == id or before.clubs.entries().has((other_id, other))
  }
}

fn check_name(db: State, id: Text, name: Text) {
  claim succeeds
    == (keeps_name(db, id, name) or every (other_id, other) in db.clubs.entries() {
      other_id == id or not is_same_name(other.name, name)
    })

  if keeps_name(db, id, name) { return }
  for (other_id, other) in db.clubs.all().to_list() {
    if other_id != id and is_same_name(other.name, name) {
      fail calls.invalid("Another club has that name.", field: "name")
    }
  }
}

// An older book may have two clubs under the same name, and each can keep it, capitals aside.
fn keeps_name(db: State, id: Text, name: Text) -> Bool {
  db.clubs.get(id) is some(club) and unicode.name_key(club.name) == unicode.name_key(name)
}
