// The league's record of who did what. Every member can read it, so nothing from a case's file
// belongs in it.
import server/backend { Tx, User }
import ./account
import ./league { Entry, Stamp }
import ./state { State }

// `text` follows the name of whoever did it, as in "added the Herons".
pub fn record(edit db: State, edit tx: Tx, text: Str) {
  db.log.insert(tx.new_id(), Entry { made: Stamp.of(tx), text })
}

pub data ShownEntry { key id: Text, at: Moment, name: Text, text: Text }

// `older` is what to pass as `before` for the following page, if there is one.
pub data LogPage { entries: List<ShownEntry>, older: Text? }

const page_size = 50

export query newest(_user: User, db: State, before: Text?) -> LogPage {
  page = db.log.all().reversed().page(before else "", page_size, (id, entry) => ShownEntry {
    id,
    at: entry.made.at,
    name: account.name_of(db, entry.made.by),
    text: entry.text,
  })

  LogPage { entries: page.items, older: page.next }
}
