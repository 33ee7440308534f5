// What admins do to other people's accounts. They can demote or disable each other, but not
// themselves, so an admin is always left.
//
// Nothing here sets a password or an address, since whoever can do that can sign in as anyone, and
// read what's private to them. People choose their own passwords, by a link that's mailed to them.
import calls { Edit }
import fields
import server/backend { After, Staff, Tx }
import server/members
import server/password_reset
import ./access
import ./account
import ./account { UserName }
import ./account_mail
import ./clubs
import ./league { Ties }
import ./log
import ./roles
import ./roles { Role }
import ./state { database, State }

// If the role went to whoever joined first, a stranger could take over a new server. If no admin
// can sign in, a new ADMIN_EMAIL adds another, who can then disable the old ones.
pub fn add_first_admin() {
  members.add_admin_from_env_with(
    "ADMIN_EMAIL",
    "ADMIN_PASSWORD",
    database,
    Role.admin.rank(),
    (draft, admin) => { draft.state.names.insert(admin.id, "Admin") },
  )
}

pub data TiesDetails { coaches: Text? = none, belongs_to: List<Text> = [] }

pub data Person {
  key id: Text,
  name: Text,
  email: Text,
  role: Role,
  ties: TiesDetails,
  ties_in_words: Text,
  is_invited: Bool,
  is_disabled: Bool,
  may_change: Bool,
}

pub Person is fields.Fields

export query list(staff: Staff) -> List<Person> {
  db = database.state()
  database.members().list().items.map(member => Person {
    id: member.id,
    name: account.name_of(db, member.id),
    email: member.name,
    role: roles.with_rank(member.role),
    ties: ties_of(db, member.id),
    ties_in_words: describe(db, ties_of(db, member.id)),
    is_invited: member.invited,
    is_disabled: member.disabled,
    may_change: member.id != staff.id,
  })
}

fn ties_of(db: State, id: Str) -> TiesDetails {
  saved = db.ties.get(id) else Ties {}
  TiesDetails { coaches: saved.coaches, belongs_to: saved.belongs_to }
}

// This fails if a club doesn't exist.
fn describe(db: State, ties: TiesDetails) -> Text {
  var parts =
    ties.belongs_to.filter(club => ties.coaches != club).map(club => clubs.name_of(db, club))
  if ties.coaches is some(club) { parts.insert(0, "{clubs.name_of(db, club)} (coach)") }
  parts.join(", ")
}

// Ties decide who may hear a case, so every change to them is logged.
fn save_ties(edit db: State, edit tx: Tx, id: Str, ties: TiesDetails) {
  access.permit(tx.role, :appoint)
  if ties == ties_of(db, id) { return }
  if Set.of(ties.belongs_to).size < ties.belongs_to.size {
    fail calls.invalid("Choose each club only once.")
  }

  words = describe(db, ties)
  db.ties.put(id, Ties { coaches: ties.coaches, belongs_to: ties.belongs_to })
  listed = if words.is_empty() { "none" } else { words }
  log.record(edit db, edit tx, "set {account.name_of(db, id)}'s clubs to {listed}")
}

export mutation set_ties(
  _: Staff,
  edit db: State,
  edit tx: Tx,
  id: Text,
  change: Edit<TiesDetails>,
) -> TiesDetails {
  if not db.names.has(id) { fail calls.not_found("That person has no account.") }
  ties = change.over(ties_of(db, id))
  save_ties(edit db, edit tx, id, ties)
  ties
}

// Adds a member, and mails them a link. Until they've used it, inviting them again sends a new one.
// Checking the mail settings needs a port, which a transaction can't use. So this returns `After`,
// and Invitation's `save` is the transaction.
export mutation invite(_: Staff, invitation: Invitation) -> After<Invitation, ()> {
  account_mail.check_can_send()
  After(invitation)
}

// The ties come with the role, so a new commissioner is never without theirs.
pub data Invitation {
  name: UserName,
  email: Text,
  role: Role = :member,
  ties: TiesDetails = TiesDetails {},
}

pub Invitation is backend.Change {
  fn save(self, staff: Staff, edit db: State, edit tx: Tx) {
    // The form doesn't show what's saved, so it can't be how anyone loses a conflict.
    claim if succeeds {
      every id: Text, club: Text {
        if access.is_own_club(old db, id, club) { access.is_own_club(db, id, club) }
      }
    }

    member = password_reset.invite(edit tx, @email, members.as_staff(staff), database)
    check_keeps_clubs(db, member.id, @ties)
    members.set_role(edit tx, member.id, @role.rank(), members.as_staff(staff), database)
    db.names.put(member.id, @name)
    log.record(edit db, edit tx, "invited {@name} as {@role.with_article()}")
    save_ties(edit db, edit tx, member.id, @ties)
  }
}

fn TiesDetails.names(self, club: Text) -> Bool { @coaches == club or @belongs_to.has(club) }

fn check_keeps_clubs(db: State, id: Str, ties: TiesDetails) {
  saved = ties_of(db, id)
  drops_coached = saved.coaches is some(coached) and not ties.names(coached)
  if drops_coached or saved.belongs_to.any(club => not ties.names(club)) {
    fail calls.invalid(
      "They were already invited, with {describe(db, saved)}. Choose those clubs again, or change them with Set clubs."
    )
  }
}

// Removes someone who hasn't accepted, which ends their link and frees their address.
export mutation withdraw(staff: Staff, edit db: State, edit tx: Tx, id: Text) {
  access.permit(tx.role, :appoint)
  members.withdraw_invitation(edit tx, id, members.as_staff(staff), database)
  log.record(edit db, edit tx, "withdrew {account.name_of(db, id)}'s invitation")
  db.names.remove(id)
  db.ties.remove(id)
}

export mutation set_role(staff: Staff, edit db: State, edit tx: Tx, id: Text, role: Role) {
  members.set_role(edit tx, id, role.rank(), members.as_staff(staff), database)
  log.record(edit db, edit tx, "made {account.name_of(db, id)} {role.with_article()}")
}

// For someone who has left. They're signed out and can't sign in, and their rows stay.
export mutation set_disabled(
  staff: Staff,
  edit db: State,
  edit tx: Tx,
  id: Text,
  is_disabled: Bool,
) {
  if is_disabled {
    members.disable(edit tx, id, members.as_staff(staff), database)
  } else {
    members.enable(edit tx, id, members.as_staff(staff), database)
  }

  verb = if is_disabled { "disabled" } else { "enabled" }
  log.record(edit db, edit tx, "{verb} {account.name_of(db, id)}'s account")
}
