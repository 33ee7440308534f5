// What's saved about a case, and about a match penalty. No count of games is saved: counting.stet
// works it out from these times and the schedule, so it can't drift when a game is marked late or a
// mark is taken back.
import server/store
import ./league { Stamp }

pub type Length = Int where 1 <= it <= 99, "Choose from 1 to 99 games."

pub type Offence = Text
  where not it.is_blank() and it.char_count() <= 120, "Name the offence in up to 120 characters."

pub type Remarks = Text where it.char_count() <= 5_000, "Keep this to 5,000 characters."

pub type Statement = Text
  where not it.is_blank() and it.char_count() <= 5_000, "Explain why, in up to 5,000 characters."

// The papers in a case's file or a penalty's. A referee's account is the penalty's `report`.
pub type Paper = report | grounds | reasons

// `game` is where it happened, unless that was away from a game. `club` is the player's at the
// time, and `game_clubs` are the two that played. `penalty` is the match penalty that it's for.
pub data Ruling {
  made: Stamp,
  player: Text,
  club: Text,
  game: Text? = none,
  game_clubs: List<Text> = [],
  offence: Offence,
  length: Length,
  penalty: Int? = none,
}

pub type Outcome = withdrawn | upheld | reduced(Length) | overturned

pub data Ending { made: Stamp, outcome: Outcome }
pub data Appeal { filed: Stamp, club: Text, ending: Ending? = none }

pub type Review = unchallenged | rescinded(Stamp) | appealed(Appeal)

pub data Case { ruling: Ruling, review: Review = :unchallenged }
  where is_no_longer(review, ruling.length)

// An appeal never makes a suspension longer.
fn is_no_longer(review: Review, length: Length) -> Bool {
  :appealed(appeal) = review else return true
  if appeal.ending?.outcome is some(:reduced(shorter)) { shorter < length } else { true }
}

pub type Stage = unchallenged | rescinded | under_appeal | appeal_ended

pub fn Case.stage(self) -> Stage {
  match @review {
    :unchallenged => :unchallenged
    :rescinded(_) => :rescinded
    :appealed(appeal) => if appeal.ending is none { :under_appeal } else { :appeal_ended }
  }
}

pub data CaseIndexes { player: store.Index<Text>, game: store.Index<Text> }

pub CaseIndexes is store.Indexes<Int, Case> {
  fn add_keys(edit self, _number: Int, case: Case) {
    @player.add(case.ruling.player)
    if case.ruling.game is some(game) { @game.add(game) }
  }
}

// ## Match penalties

pub type Account = Text
  where not it.is_blank() and it.char_count() <= 5_000,
    "Say what happened, in up to 5,000 characters."

pub data Report { made: Stamp, player: Text, game: Text, game_clubs: List<Text>, offence: Offence }

// `suspended` holds the case's number.
pub type Disposal = suspended(Int) | dismissed | withdrawn

pub data Closing { made: Stamp, disposal: Disposal }
pub data Penalty { report: Report, closing: Closing? = none }

pub fn Penalty.is_open(self) -> Bool { @closing is none }

pub fn Penalty.closed(self, made: Stamp, disposal: Disposal) -> Penalty {
  Penalty { ..self, closing: Closing { made, disposal } }
}

pub data PenaltyIndexes { player: store.Index<Text>, game: store.Index<Text> }

pub PenaltyIndexes is store.Indexes<Int, Penalty> {
  fn add_keys(edit self, _number: Int, penalty: Penalty) {
    @player.add(penalty.report.player)
    @game.add(penalty.report.game)
  }
}
