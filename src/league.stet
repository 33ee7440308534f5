// What's saved about the league itself. A form shows the message that follows each `where`.
import unicode
import server/saved_state { Tx }
import server/store
import ../share/colors { Color }

pub type Name = Text
  where not it.is_blank() and it.char_count() <= 80, "Enter a name of up to 80 characters."

pub data Club { name: Name, arena: Name, color: Color }

pub data ClubIndexes { name: store.Index<Text> }

pub ClubIndexes is store.Indexes<Text, Club> {
  fn add_keys(edit self, _id: Text, club: Club) { @name.add_unique(unicode.name_key(club.name)) }
}

// A person's own clubs, by id. A coach's club is their own even if `belongs_to` leaves it out.
pub data Ties { coaches: Text? = none, belongs_to: List<Text> = [] }

// Who did something, by their account's id, and when.
pub data Stamp { by: Text, at: Moment }

pub fn Stamp.of(tx: Tx) -> Stamp { Stamp { by: tx.user_id, at: tx.now } }

// A line in the log.
pub data Entry { made: Stamp, text: Text }
