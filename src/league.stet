// What's saved about the league itself. A form shows the message that follows each `where`.
import unicode
import server/saved_state { Tx }
import server/store
import ../share/colors { Color }

pub type Name = Text
  where not it.is_blank() and it.char_count() <= 80, "Enter a name of up to 80 characters."

pub data Club { name: Name, arena: Name, color: Color }

pub data ClubIndexes { name: store.Index<Text> }

// This tells apart some names that `is_same_name` doesn't. A stricter key would keep an older book
// that has two of those from opening.
pub ClubIndexes is store.Indexes<Text, Club> {
  fn add_keys(edit self, _id: Text, club: Club) { @name.add_unique(unicode.name_key(club.name)) }
}

pub type JerseyNumber = Int where 0 <= it <= 99, "Choose a number from 0 to 99."

// A time that a player spent on one roster, or on none. It began when the one before it ended.
// `number` is the one that they had at its end, which an older book didn't save.
pub data Stay { club: Text?, until: Moment, number: JerseyNumber? = none }

// A released player keeps their last club, which still handles their cases.
pub data Player {
  name: Name,
  number: JerseyNumber,
  club: Text,
  is_released: Bool = false,
  earlier: List<Stay> = [],
}

// The club that they're playing for now.
pub fn Player.roster(self) -> Text? {
  if @is_released { none } else { @club }
}

pub fn Player.roster_at(self, at: Moment) -> Text? {
  claim every club: Text { (result == club) == @was_with(club, at) }

  if @earlier.first_where(stay => at < stay.until) is some(stay) { stay.club } else { @roster() }
}

// The last number that they had in that stay. If that wasn't saved, the next one that was stands
// in, so that a move doesn't change it.
pub fn Player.number_at(self, at: Moment) -> JerseyNumber {
  @earlier.first_where(stay => at < stay.until and stay.number is not none)?.number else @number
}

// What the claims go by. A stay covers the moment that it began, and not the one that it ended.
pub spec fn Player.was_with(self, club: Text, at: Moment) -> Bool {
  if every stay in @earlier { stay.until <= at } { return not @is_released and @club == club }
  any i, stay in @earlier {
    stay.club == club and at < stay.until and every j in 0..i { @earlier[j].until <= at }
  }
}

pub data PlayerIndexes { jersey: store.Index<(Text, Int)> }

pub PlayerIndexes is store.Indexes<Text, Player> {
  fn add_keys(edit self, _id: Text, player: Player) {
    if not player.is_released { @jersey.add_unique((player.club, player.number)) }
  }
}

pub type GameStatus = scheduled | played | postponed

// `makes_up` is the postponed game that this one replaces, and `revision` goes up with each change.
pub data Game {
  home: Text,
  away: Text,
  starts: Moment,
  arena: Name,
  status: GameStatus = :scheduled,
  makes_up: Text? = none,
  revision: Int = 1,
} where home != away

// A game is taken to be over after this long, even if nobody has marked it.
const longest_game = 3h

pub fn Game.is_under_way(self, now: Moment) -> Bool {
  @status is :scheduled and @starts <= now < @starts + longest_game
}

// Whether this is a game of the club that the player was with at the time.
pub fn Player.is_due_at(self, game: Game) -> Bool {
  claim result == @had_game(game)

  club = @roster_at(game.starts)
  club == game.home or club == game.away
}

pub spec fn Player.had_game(self, game: Game) -> Bool {
  @was_with(game.home, game.starts) or @was_with(game.away, game.starts)
}

pub data GameIndexes {
  starts: store.Index<Moment>,
  unmarked: store.Index<Moment>,
  booking: store.Index<(Text, Moment)>,
  make_up: store.Index<Text>,
}

pub GameIndexes is store.Indexes<Text, Game> {
  fn add_keys(edit self, _id: Text, game: Game) {
    @starts.add(game.starts)
    if game.status is :scheduled { @unmarked.add(game.starts) }
    if game.makes_up is some(postponed) { @make_up.add_unique(postponed) }

    // A game that's entered twice for the same time would otherwise count twice.
    if game.status is not :postponed {
      @booking.add_unique((game.home, game.starts))
      @booking.add_unique((game.away, game.starts))
    }
  }
}

// A person's own clubs, by id. A coach's club is their own even if `belongs_to` leaves it out.
pub data Ties { coaches: Text? = none, belongs_to: List<Text> = [] }

// Who did something, by their account's id, and when.
pub data Stamp { by: Text, at: Moment }

pub fn Stamp.of(tx: Tx) -> Stamp { Stamp { by: tx.user_id, at: tx.now } }

// A line in the log.
pub data Entry { made: Stamp, text: Text }
