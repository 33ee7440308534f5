import ./discipline { Appeal, Disposal, Ending, Length, Outcome, Report, Ruling }
import ./league { GameStatus, Stamp }

fn day(number: Int) -> Moment { Moment.epoch() + 24h * number }
fn on(number: Int) -> Stamp { Stamp { by: "someone", at: day(number) } }

fn ruled(when: Int, length: Length) -> Case {
  Case {
    ruling: Ruling { made: on(when), player: "eli", club: "herons", offence: "Slash", length },
  }
}

fn appealed(case: Case, when: Int, ending: Ending? = none) -> Case {
  Case { ..case, review: :appealed(Appeal { filed: on(when), club: "herons", ending }) }
}

fn ended(when: Int, outcome: Outcome) -> Ending { Ending { made: on(when), outcome } }

fn game(when: Int, status: GameStatus = :played) -> Game {
  Game { home: "herons", away: "otters", starts: day(when), arena: "The rink", status }
}

fn numbers_of(cases: [Case]) -> List<Int> { List.filled_by(cases.size, c => 10 + c) }

// Plays a game on each of days 1 to 6, and gives the case that each served, or "-".
fn six_games(cases: [Case], penalties: [Penalty] = [], noted_days: [Int] = []) -> Text {
  days = [1, 2, 3, 4, 5, 6]
  (games, noted) = (days.map(when => game(when)), days.map(when => noted_days.has(when)))
  counted = tally(cases, numbers_of(cases), penalties, games, noted)
  counted.map(served => served.map(case => "{case}") else "-").join("")
}

expect six_games([]) == "------"
expect six_games([ruled(2, 3)]) == "-000--"
expect six_games([ruled(0, 2), ruled(0, 2)]) == "0011--"
expect six_games([ruled(9_000, 2)]) == "------"
expect six_games([appealed(ruled(0, 3), 2)]) == "0-----"
expect six_games([appealed(ruled(0, 3), 2, ending: ended(4, :upheld))]) == "0--00-"
expect six_games([appealed(ruled(0, 3), 2, ending: ended(2, :withdrawn))]) == "000---"
expect six_games([appealed(ruled(0, 3), 2, ending: ended(4, :reduced(2)))]) == "0--0--"
expect six_games([appealed(ruled(0, 3), 2, ending: ended(4, :overturned))]) == "0-----"
expect six_games([Case { ..ruled(0, 5), review: :rescinded(on(3)) }]) == "00----"

// The second case is served while the first is paused.
expect six_games([appealed(ruled(0, 3), 2, ending: ended(3, :upheld)), ruled(0, 2)]) == "01001-"

// Games that were served stay with their case, even if it's cut to fewer.
expect six_games([appealed(ruled(0, 4), 3, ending: ended(3, :reduced(1))), ruled(0, 1)]) == "001---"

fn reported(when: Int) -> Penalty {
  Penalty {
    report: Report { made: on(when), player: "eli", game: "0", game_clubs: [], offence: "Slash" },
  }
}

fn held(from: Int, until: Int, disposal: Disposal) -> Penalty {
  reported(from).closed(on(until), disposal)
}

// A penalty takes a game that begins as it's reported, and not one that begins as it ends.
expect six_games([ruled(4, 3)], penalties: [held(2, 4, :suspended(10))]) == "-000--"
expect six_games([ruled(4, 1), ruled(4, 1)], penalties: [held(1, 4, :suspended(10))]) == "0--1--"
expect six_games([ruled(4, 1)], penalties: [held(1, 3, :dismissed), reported(3)]) == "---0--"

// A suspension that's in force comes first, even one that's newer than the penalty.
expect six_games([ruled(2, 1), ruled(4, 3)], penalties: [held(1, 4, :suspended(11))]) == "1011--"

// The older penalty keeps its games, even if it's dismissed, or the newer is ruled on first.
expect six_games([ruled(5, 3)], penalties: [held(1, 4, :dismissed), held(2, 5, :suspended(10))])
  == "---000"

expect six_games([ruled(3, 1), ruled(5, 4)], penalties: [
  held(1, 5, :suspended(11)), held(2, 3, :suspended(10)),
]) == "11011-"

// A noted game serves nothing, and later games count in its place.
expect six_games([ruled(0, 2), ruled(0, 1)], noted_days: [1, 4]) == "-00-1-"
expect six_games([ruled(0, 2)], noted_days: [3]) == "00----"

expect six_games([ruled(4, 1)], penalties: [held(1, 4, :suspended(10))], noted_days: [1])
  == "-0----"

test "a game that's postponed or unmarked doesn't count" {
  games = [game(1, status: :postponed), game(2, status: :scheduled), game(3)]
  expect tally([ruled(0, 2)], [1], [], games, [false; 3]) == [none, none, some(0)]
}

// ## Against a clerk who keeps the book by hand, one event at a time

type Pick = Int where 0 <= it <= 2
type Short = Int where 1 <= it <= 4
type Event = rule(Short) | play(GameStatus) | appeal(Pick) | end(Pick, Bool) | cut_to_one(Pick)
data Card { served: Int = 0, left: Int, is_paused: Bool = false }

test "the tally agrees with a clerk who counts down as the season goes" (events: List<Event>) {
  var cases = List<Case>(), games = List<Game>(), cards = List<Card>(), expected = Tally()
  for when, event in events {
    match event {
      :rule(length) => {
        cases.push(ruled(when, length))
        cards.push(Card { left: length })
      }
      :play(status) => {
        games.push(game(when, status: status))
        due = cards.find_where(card => status is :played and card.left > 0 and not card.is_paused)
        expected.push(due)
        if due is some(c) {
          cards[c] = Card { served: cards[c].served + 1, left: cards[c].left - 1 }
        }
      }
      :appeal(c) if cases.get(c)?.review is some(:unchallenged) => {
        cases[c] = appealed(cases[c], when)
        cards[c].is_paused = true
      }
      :end(c, is_upheld) if cards.get(c)?.is_paused == true => {
        end(edit cases[c], ended(when, if is_upheld { :upheld } else { :overturned }))
        cards[c] = Card { served: cards[c].served, left: if is_upheld { cards[c].left } else { 0 } }
      }
      :cut_to_one(c) if cards.get(c)?.is_paused == true and cases[c].ruling.length > 1 => {
        end(edit cases[c], ended(when, :reduced(1)))
        cards[c] = Card { served: cards[c].served, left: 1 - cards[c].served }
      }
      else => {}
    }
  }

  expect tally(cases, numbers_of(cases), [], games, games.map(_ => false)) == expected
}

fn end(edit case: Case, ending: Ending) {
  :appealed(appeal) = copy case.review else panic("only an appeal ends")
  case = Case { ..case, review: :appealed(Appeal { ..appeal, ending }) }
}
