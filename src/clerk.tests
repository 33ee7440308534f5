// Plays generated seasons through the real mutations and queries, beside a clerk who keeps the book
// by hand from NOTES.md. The clerk counts down as things happen, and never looks at a date.
import calls { Edit, Seen }
import time
import server/backend { Tx }
import ./appeals
import ./appeals { Decision }
import ./cases
import ./discipline { Stage }
import ./fixture { try_change }
import ./games { GameVersion, Slot }
import ./league { Club, GameStatus, Player, Stamp, Ties }
import ./league_clock
import ./notes
import ./penalties
import ./players
import ./players { PlayerDetails }
import ./record { Availability }
import ./reporting
import ./reporting { ReportDetails }
import ./roles { Role }
import ./rulings
import ./rulings { Accused, RulingDetails, at_stage, while_open }
import ./scheduling
import ./sheets
import ./sheets { Sheet }
import ./standings
import ./state { State }
import ./used_up

type Team = herons | otters | snipes
type Who = eli | sam
type Short = Int where 1 <= it <= 3
type Pick = Int where 0 <= it <= 3

table Commissioner | club: Team? {
  rita             | none
  noah             | none
  hank             | :herons
  sue              | :snipes
}

// A game is named by the club that has the night off. A Pick counts back from the newest case,
// penalty or game. The same four people take turns as referees.
type Step =
  | suspend(Commissioner, Who, Short)
  | rescind(Commissioner, Pick)
  | appeal(Pick)
  | withdraw(Pick)
  | decide(Commissioner, Pick, Ruled)
  | report(Commissioner, Who, Pick)
  | end_penalty(Commissioner, Pick, Ended)
  | move(Commissioner, Who, Team)
  | release(Who)
  | enter_again(Who)
  | renumber(Commissioner, Who)
  | play(Commissioner, Team)
  | play_anyway(Commissioner, Team, Who)
  | skip(Commissioner, Team, Unplayed)
  | off_season

type Steps = List<Step> where it.size <= 24
type Ruled = uphold | cut_to_one | overturn
type Ended = suspended(Short) | dismissed | withdrawn
type Unplayed = postponed | unmarked

// ## The clerk

data Seat { club: Team, is_released: Bool = false }

data Card {
  who: Who,
  by: Commissioner,
  given: Int,
  left: Int,
  clubs: List<Team>,
  stage: Stage = :unchallenged,
  counted: List<Text> = [],
  surplus: List<Text> = [],
  took_floor: List<Text> = [],
  reporter: Commissioner? = none,
}

// A match penalty.
data Slip {
  who: Who,
  by: Commissioner,
  game: Text,
  clubs: List<Team>,
  is_open: Bool = true,
  sat_out: List<Text> = [],
  took_floor: List<Text> = [],
}

// A player's time with one club, and the last number that they had in it.
data Stay { who: Who, number: Int }

// Who was on a roster for a game and in which stay, which of them were kept out, and who played
// anyway.
data Night {
  game: Text,
  idle: Team,
  is_played: Bool,
  listed: List<Text> = [],
  stays: List<Int> = [],
  out: List<Text> = [],
  noted: List<Text> = [],
}

data Clerk {
  seats: List<Seat>,
  stays: List<Stay>,
  cards: List<Card> = [],
  slips: List<Slip> = [],
  nights: List<Night> = [],
}

fn Card.is_in_force(self) -> Bool { @left > 0 and @stage is not :under_appeal }

fn Clerk.is_impartial(self, judge: Commissioner, card: Card) -> Bool {
  club = judge.club else return true
  not card.clubs.has(club) and @seats[Int(card.who)].club != club
}

fn Clerk.may_handle(self, official: Commissioner, slip: Slip) -> Bool {
  club = official.club else return true
  not slip.clubs.has(club) and @seats[Int(slip.who)].club != club
}

fn Clerk.availability(self, who: Who) -> Availability {
  if @slips.any(slip => slip.who == who and slip.is_open) { return :awaits_ruling }
  if @cards.any(card => card.who == who and card.is_in_force()) { return :sitting_out }
  if @cards.any(card => card.who == who and card.left > 0) { :on_appeal } else { :may_play }
}

fn Clerk.roster(self, team: Team) -> List<Who> {
  listed = Who.all.filter(who => @seats[Int(who)] == Seat { club: team })
  listed.sorted_by(who => @stays[@latest_stay(who)].number)
}

fn Clerk.latest_stay(self, who: Who) -> Int {
  @stays.find_last_where(stay => stay.who == who) else never
}

// It's lower than any that has been worn, so it changes the order of a roster too.
fn Clerk.unworn_number(self) -> Int { (@stays.map(stay => stay.number).min() else never) - 1 }

// Whether a game tonight would count for a player of this commissioner's club.
fn Clerk.would_serve_own(self, judge: Commissioner, idle: Team) -> Bool {
  club = judge.club else return false
  club != idle and @roster(club).any(who => @availability(who) is :sitting_out | :awaits_ruling)
}

fn Clerk.hold(edit self, game: Text, idle: Team, is_played: Bool, dressed: Who?) {
  var night = Night { game, idle, is_played }
  for who in Who.all {
    if @seats[Int(who)].is_released or @seats[Int(who)].club == idle { continue }
    night.listed.push(who.name)
    night.stays.push(@latest_stay(who))
    c = @cards.find_where(card => card.who == who and card.is_in_force()) else {
      p = @slips.find_where(slip => slip.who == who and slip.is_open) else continue
      night.out.push(who.name)
      if dressed == who {
        night.noted.push(who.name)
        @slips[p].took_floor.push(game)
      } else if is_played {
        @slips[p].sat_out.push(game)
      }

      continue
    }

    night.out.push(who.name)
    if dressed == who {
      night.noted.push(who.name)
      @cards[c].took_floor.push(game)
    } else if is_played {
      @cards[c].left -= 1
      @cards[c].counted.push(game)
    }
  }

  @nights.push(night)
}

// ## The season

type Trial { db: State, clerk: Clerk, today: time.Date }

fn Trial.new() -> Trial {
  var db = State {}
  for team in Team.all {
    db.clubs.put(team.name, Club { name: team.name, arena: "The rink", color: :purple })
    db.ties.put("{team.name} coach", Ties { coaches: team.name })
  }

  for judge in Commissioner.all {
    if judge.club is some(club) { db.ties.put(judge.name, Ties { belongs_to: [club.name] }) }
  }

  stays = Who.all.map(who => Stay { who, number: 90 + Int(who) })
  for Stay { who, number } in stays {
    db.players.put(who.name, Player { name: who.name, number, club: "herons" })
  }

  clerk = Clerk { seats: Who.all.map(_ => Seat { club: :herons }), stays }
  Trial { db, clerk, today: time.Date.of(2027, 3, 1) else never }
}

fn Trial.slot(self) -> Slot {
  Slot { date: @today, time: time.TimeOfDay.of(19, 0, 0) else never, arena: "The rink" }
}

fn Trial.now(self) -> Moment { league_clock.moment(@today, @slot().time) + 3h }

fn Trial.send<E>(
  edit self,
  user: Str,
  role: Role,
  change: fn(edit State, edit Tx) fails E,
) -> Bool {
  try_change(edit @db, user, role, @now(), change)
}

fn Trial.take_step(edit self, step: Step) {
  @today = @today.plus_days(if step is :off_season { 200 } else { 1 }) else never
  match step {
    :suspend(by, who, length) => @suspend(by, who, length)
    :rescind(by, pick) => if @picked(pick) is some(c) { @rescind(by, c) }
    :appeal(pick) => if @picked(pick) is some(c) { @appeal(c) }
    :withdraw(pick) => if @picked(pick) is some(c) { @withdraw(c) }
    :decide(by, pick, ruled) => if @picked(pick) is some(c) { @decide(by, c, ruled) }
    :report(by, who, pick) => if back_from(@clerk.nights.size, pick) is some(n) {
      @report(by, who, n)
    }
    :end_penalty(by, pick, ended) => if back_from(@clerk.slips.size, pick) is some(p) {
      @end_penalty(by, p, ended)
    }
    :move(by, who, team) => @move(by, who, team)
    :release(who) => @release(who)
    :enter_again(who) => @enter_again(who)
    :renumber(by, who) => @renumber(by, who)
    :play(by, idle) => @hold(by, idle, :played)
    :play_anyway(by, idle, who) => {
      @hold(:rita, idle, :played, dressed: who)
      @note_tonight(by, who)
    }
    :skip(by, idle, :postponed) => @hold(by, idle, :postponed)
    :skip(by, idle, :unmarked) => @hold(by, idle, :scheduled)
    :off_season => {}
  }
}

fn Trial.picked(self, pick: Pick) -> Int? { back_from(@clerk.cards.size, pick) }

fn back_from(count: Int, pick: Pick) -> Int? {
  if count == 0 { none } else { count - 1 - pick % count }
}

fn Trial.coach_of(self, card: Card) -> Text { "{@clerk.seats[Int(card.who)].club.name} coach" }

fn Trial.suspend(edit self, by: Commissioner, who: Who, length: Short) {
  club = @clerk.seats[Int(who)].club
  case_count = @clerk.cards.count(card => card.who == who)
  seen = Seen.of(Accused { id: who.name, club: club.name, case_count })
  details = RulingDetails { game: none, offence: "Slashing", length }
  is_saved = @send(by.name, :commissioner, (db, tx) => {
    _ = rulings.suspend(edit db, edit tx, seen, details)
  })

  expect is_saved == (by.club != club)
  if is_saved {
    @clerk.cards.push(Card { who, by, given: length, left: length, clubs: [club] })
  }
}

fn Trial.rescind(edit self, by: Commissioner, c: Int) {
  card = copy @clerk.cards[c]
  seen = at_stage(c + 1, card.stage)
  is_saved =
    @send(by.name, :commissioner, (db, tx) => rulings.rescind(edit db, edit tx, seen, "Oops."))
  expect is_saved
    == (card.stage is :unchallenged and by == card.by and @clerk.is_impartial(by, card))
  if is_saved {
    @clerk.cards[c] = Card { ..card, stage: :rescinded, left: 0 }
  }
}

fn Trial.appeal(edit self, c: Int) {
  card = copy @clerk.cards[c]
  (seen, coach) = (at_stage(c + 1, card.stage), @coach_of(card))
  is_saved = @send(coach, :member, (db, tx) => appeals.file(edit db, edit tx, seen, "Unfair."))
  expect is_saved == (card.stage is :unchallenged and card.left > 0)
  if not is_saved { return }
  @clerk.cards[c].stage = :under_appeal
  @clerk.cards[c].clubs.push(@clerk.seats[Int(card.who)].club)
}

fn Trial.withdraw(edit self, c: Int) {
  card = copy @clerk.cards[c]
  (seen, coach) = (at_stage(c + 1, card.stage), @coach_of(card))
  is_saved = @send(coach, :member, (db, tx) => appeals.withdraw(edit db, edit tx, seen))
  expect is_saved == (card.stage is :under_appeal)
  if is_saved { @clerk.cards[c].stage = :appeal_ended }
}

fn Trial.decide(edit self, by: Commissioner, c: Int, ruled: Ruled) {
  card = copy @clerk.cards[c]
  (decision, left): (Decision, Int) = match ruled {
    :uphold => (:uphold, card.left)
    :cut_to_one => (:reduce(1), if card.counted.is_empty() { 1 } else { 0 })
    :overturn => (:overturn, 0)
  }

  seen = at_stage(c + 1, card.stage)
  is_saved = @send(
    by.name,
    :commissioner,
    (db, tx) => appeals.decide(edit db, edit tx, seen, decision, "Seen."),
  )
  may_hear = card.stage is :under_appeal
    and by != card.by
    and card.reporter != by
    and @clerk.is_impartial(by, card)
  expect is_saved == (may_hear and (ruled is not :cut_to_one or card.given > 1))
  if is_saved {
    @clerk.cards[c] = Card { ..card, stage: :appeal_ended, left }
  }
}

fn Trial.report(edit self, by: Commissioner, who: Who, n: Int) {
  night = copy @clerk.nights[n]
  slip = Slip { who, by, game: night.game, clubs: Team.all.filter(team => team != night.idle) }
  details = ReportDetails { game: night.game, offence: "Spearing", account: "Seen." }
  is_saved = @send(by.name, :referee, (db, tx) => {
    _ = reporting.report(edit db, edit tx, who.name, details)
  })

  is_new = not @clerk.slips.any(other => other.who == who and other.game == night.game)
  expect is_saved == (is_new and night.listed.has(who.name) and @clerk.may_handle(by, slip))
  if is_saved { @clerk.slips.push(slip) }
}

fn Trial.end_penalty(edit self, by: Commissioner, p: Int, ended: Ended) {
  (slip, seen) = (copy @clerk.slips[p], while_open(p + 1))
  role: Role = if ended is :withdrawn { :referee } else { :commissioner }
  is_saved = @send(by.name, role, (db, tx) => match ended {
    :suspended(length) => {
      _ = rulings.suspend_for_penalty(edit db, edit tx, seen, "Spearing", length)
    }
    :dismissed => rulings.dismiss(edit db, edit tx, seen, "Unseen.")
    :withdrawn => reporting.withdraw(edit db, edit tx, seen)
  })

  expect is_saved
    == (slip.is_open and @clerk.may_handle(by, slip) and (by == slip.by) == (ended is :withdrawn))
  if not is_saved { return }
  @clerk.slips[p].is_open = false
  :suspended(given) = ended else return
  credit = min(given, slip.sat_out.size)
  @clerk.cards.push(Card {
    who: slip.who,
    by,
    given,
    left: given - credit,
    clubs: slip.clubs + [@clerk.seats[Int(slip.who)].club],
    counted: slip.sat_out[..credit],
    surplus: slip.sat_out[credit..],
    took_floor: slip.took_floor,
    reporter: slip.by,
  })
}

fn Trial.move(edit self, by: Commissioner, who: Who, team: Team) {
  (seat, seen) = (@clerk.seats[Int(who)], Seen.of(players.shown(@db, who.name)))
  number = @clerk.unworn_number()
  is_saved = @send(
    by.name,
    :commissioner,
    (db, tx) => players.move(edit db, edit tx, seen, team.name, number),
  )
  expect is_saved == (seat != Seat { club: team } and by.club != team and by.club != seat.club)
  if not is_saved { return }
  @clerk.seats[Int(who)] = Seat { club: team }
  @clerk.stays.push(Stay { who, number })
}

fn Trial.release(edit self, who: Who) {
  seen = Seen.of(players.shown(@db, who.name))
  is_saved = @send("admin", :admin, (db, tx) => players.release(edit db, edit tx, seen))
  expect is_saved != @clerk.seats[Int(who)].is_released
  @clerk.seats[Int(who)].is_released = true
}

// This is tried on a copy of the book, since the clerk keeps no names.
fn Trial.enter_again(self, who: Who) {
  var trial = copy self
  details = PlayerDetails { name: who.name.upper_ascii(), number: 0 }
  is_saved = trial.send("admin", :admin, (db, tx) => {
    _ = players.add(edit db, edit tx, "otters", details)
  })

  expect is_saved == (@clerk.availability(who) is :may_play)
}

fn Trial.renumber(edit self, by: Commissioner, who: Who) {
  (stay, number) = (@clerk.latest_stay(who), @clerk.unworn_number())
  was = PlayerDetails { name: who.name, number: players.saved(@db, who.name).number }
  change = Edit.of(was, PlayerDetails { ..was, number })
  is_saved = @send(by.name, :commissioner, (db, tx) => {
    _ = players.update(edit db, edit tx, who.name, change)
  })

  expect is_saved
    == (by.club != @clerk.seats[Int(who)].club or @clerk.availability(who) is :may_play)
  if not is_saved { return }

  // A released player's last stay is over.
  if @clerk.seats[Int(who)].is_released {
    @clerk.stays.push(Stay { who, number })
  } else {
    @clerk.stays[stay].number = number
  }
}

fn Trial.hold(edit self, by: Commissioner, idle: Team, status: GameStatus, dressed: Who? = none) {
  [home, away] = Team.all.filter(team => team != idle) else never
  slot = @slot()
  var id = ""
  expect @send(by.name, :commissioner, (db, tx) => {
    id = scheduling.add(edit db, edit tx, home.name, away.name, slot)
  })

  is_saved = @mark(by, id, status)
  expect is_saved == not (status is :played and @clerk.would_serve_own(by, idle))
  if not is_saved { expect @mark(:rita, id, status) }
  @enter_game_again(home, idle, is_postponed: status is :postponed)
  if status is not :postponed {
    @clerk.hold(id, idle, is_played: status is :played, dressed: dressed)
  }
}

fn Trial.note_tonight(edit self, by: Commissioner, who: Who) {
  night = copy @clerk.nights.last() else never
  is_saved = try_note(edit @db, by, @now() + 1s, night.game, who)
  was_out = night.out.has(who.name)
  expect is_saved == (was_out and by.club != @clerk.seats[Int(who)].club)
  if was_out and not is_saved {
    expect try_note(edit @db, :rita, @now() + 1s, night.game, who)
  }
}

fn once_marked(id: Text) -> Seen<GameVersion> { Seen.of(GameVersion { id, revision: 2 }) }

fn try_note(
  edit book: State,
  by: Commissioner,
  now: Moment,
  id: Text,
  who: Who,
  warned: List<Text> = [],
) -> Bool {
  try_change(edit book, by.name, :commissioner, now, (db, tx) => {
    notes.add(edit db, edit tx, once_marked(id), who.name, warned)
  })
}

// On a copy of the book, one of tonight's clubs is given a second game, just under an hour later.
fn Trial.enter_game_again(self, club: Team, opponent: Team, is_postponed: Bool) {
  var book = copy @db
  slot = Slot { ..@slot(), time: time.TimeOfDay.of(19, 59, 0) else never }

  // A fake Tx makes its ids from the time, so this comes a moment after the first game was entered.
  expect is_postponed == try_change(edit book, "rita", :commissioner, @now() + 1s, (db, tx) => {
    _ = scheduling.add(edit db, edit tx, opponent.name, club.name, slot)
  })
}

fn Trial.mark(edit self, by: Commissioner, id: Text, status: GameStatus) -> Bool {
  seen = Seen.of(GameVersion { id, revision: 1 })
  @send(by.name, :commissioner, (db, tx) => scheduling.mark(edit db, edit tx, seen, status))
}

// ## What people read

fn Trial.check_clubs(self) {
  (user, now) = (backend.fake_user("referee"), @now())
  for team, summary in standings.league(user, @db, now) {
    roster = @clerk.roster(Team.all[team])
    expect summary.players == roster.size
    expect summary.sitting_out
      == roster.count(who => @clerk.availability(who) is :sitting_out | :awaits_ruling)
    expect summary.on_appeal == roster.count(who => @clerk.availability(who) is :on_appeal)
    expect standings.club(user, @db, now, summary.club.id).roster
      == roster.map(who => copy standings.player(user, @db, now, who.name).standing)
  }
}

fn Trial.check_player(self, who: Who) {
  standing = standings.player(backend.fake_user("referee"), @db, @now(), who.name).standing
  cards = @clerk.cards.filter(card => card.who == who)
  expect standing.availability == @clerk.availability(who)
  expect standing.games_to_sit == cards.filter(card => card.is_in_force()).sum(card => card.left)
  expect standing.ledgers.size == cards.size
  for c, ledger in standing.ledgers {
    counted =
      ledger.lines.filter(line => line.verdict is :counted(_)).map(line => copy line.game.id)
    expect counted == cards[c].counted and ledger.case.progress.served == counted.size
    expect ledger.case.progress.left == cards[c].left
    expect ledger.lines.filter(line => line.verdict is :surplus).map(line => copy line.game.id)
      == cards[c].surplus
    expect ledger.lines.filter(line => line.verdict is :took_floor).map(line => copy line.game.id)
      == cards[c].took_floor
  }

  expect standing.penalty_ledgers.map(ledger => ledger.sat_out.map(game => copy game.id))
    == @clerk.slips.filter(slip => slip.who == who).map(slip => copy slip.sat_out)
  expect standing.penalty_ledgers.map(ledger => ledger.noted.map(game => copy game.id))
    == @clerk.slips.filter(slip => slip.who == who).map(slip => copy slip.took_floor)
}

fn Trial.check_cases(self) {
  user = backend.fake_user("referee")
  numbers = List.filled_by(@clerk.cards.size, c => c + 1).reversed()
  expect cases.list(user, @db).map(case => case.number) == numbers
  expect cases.open(user, @db).map(case => case.number)
    == numbers.filter(number => @clerk.cards[number - 1].left > 0)
  expect penalties.list(user, @db).reversed().map(it => (it.status is :open, it.games_sat_out))
    == @clerk.slips.map(slip => (slip.is_open, Int(slip.sat_out.size)))
}

fn Trial.shown_as_out(self, book: State, game: Text) -> List<Text> {
  sides = sheets.one(backend.fake_user("referee"), book, @now(), game).sides
  flagged = sides.flat_map(side => copy side.flagged)
  out = flagged.filter(it => it.flag.clearance is not :plays_on_appeal)
  out.map(it => copy it.player.id).sorted()
}

// Nothing that has happened since changes a night's sheet, but a new number in the same stay.
fn Trial.check_sheet(self, night: Night) {
  Sheet { sides, noted, .. } = sheets.one(backend.fake_user("referee"), @db, @now(), night.game)
  flagged = sides.flat_map(side => copy side.flagged)
  listed = sides.flat_map(side => copy side.cleared) + flagged.map(it => copy it.player)
  expect listed.map(player => copy player.id).sorted() == night.listed
  expect listed.sorted_by(player => copy player.id).map(player => player.number)
    == night.stays.map(stay => @clerk.stays[stay].number)
  for side in sides {
    for numbers in [side.cleared.map(it => it.number), side.flagged.map(it => it.player.number)] {
      expect numbers == numbers.sorted()
    }
  }

  expect @shown_as_out(@db, night.game) == night.out
  expect noted == night.noted
}

// ## Second thoughts
// Each is tried on a copy of the book at the season's end, a moment after the last night's note.

// Every game that the players' pages show as counted, each with the player's id first.
fn Trial.shown_as_counted(self, book: State) -> List<(Text, Text)> {
  Who.all.flat_map(who => {
    standing = standings.player(backend.fake_user("referee"), book, @now(), who.name).standing
    lines = standing.ledgers.flat_map(ledger => copy ledger.lines)
    served = lines.filter(line => line.verdict is :counted(_)).map(line => copy line.game)
    held = standing.penalty_ledgers
      .filter(it => it.penalty.status is :open)
      .flat_map(it => copy it.sat_out)
    (served + held).map(game => ("{who.name}", copy game.id))
  })
}

// What a question has to name before the book is changed to this one.
fn Trial.used_up_in(self, book: State) -> List<(Text, Text)> {
  counted = @shown_as_counted(@db)
  var named = @shown_as_counted(book).filter(it => not counted.has(it))
  for night in @clerk.nights.filter(it => not it.is_played) {
    for id in @shown_as_out(book, night.game) {
      if not night.out.has(id) { named.push((id, night.game)) }
    }
  }

  named.sorted()
}

// Once every game is marked, nobody is credited with one that they were cleared for, unless the
// question named it.
fn Trial.check_late_marks(self, book: State, warned: [(Text, Text)]) {
  var marked = copy book
  for id in games.unmarked(book, @now()) {
    _ = marked.games.update(id, game => { game.status = :played })
  }

  for (player_id, id) in @shown_as_counted(marked) {
    was_out = @clerk.nights.any(night => night.game == id and night.out.has(player_id))
    expect was_out or warned.has((player_id, id))
  }
}

fn Trial.check_taking_back(self, id: Text, has_note: Bool) {
  warned = used_up.by_taking_back(@db, id, @now())
  seen = once_marked(id)
  credited = @clerk.cards.filter(card => card.counted.has(id)).map(card => card.who)
    + @clerk.slips.filter(slip => slip.is_open and slip.sat_out.has(id)).map(slip => slip.who)
  for by in [Commissioner.rita, :hank, :sue] {
    var book = copy @db
    is_saved = try_change(edit book, by.name, :commissioner, @now() + 2s, (db, tx) => {
      scheduling.mark(edit db, edit tx, seen, :scheduled, warned)
    })

    expect is_saved != (has_note or credited.any(who => by.club == @clerk.seats[Int(who)].club))
    if is_saved {
      @check_late_marks(book, warned)
      expect warned.sorted() == @used_up_in(book)
    }
  }
}

// A late note uses up just the games that were named, changes nothing for anyone else, and can be
// undone.
fn Trial.check_noting(self, night: Night, who: Who) {
  (id, user, now) = (night.game, backend.fake_user("referee"), @now())
  var book = copy @db
  if not night.is_played or not night.out.has(who.name) or night.noted.has(who.name) {
    expect not try_note(
      edit book,
      :rita,
      now + 2s,
      id,
      who,
      warned: @clerk.nights.map(it => copy it.game),
    )
    return
  }

  var trial_book = copy @db
  trial_book.notes.put((id, who.name), Stamp { by: "rita", at: now })
  (counted, recounted) = (@shown_as_counted(@db), @shown_as_counted(trial_book))
  noted = ("{who.name}", copy id)
  expect not recounted.has(noted) and recounted.count(it => not counted.has(it)) <= 1

  named = @used_up_in(trial_book)
  @check_late_marks(trial_book, named)
  warned = named.map(it => copy it.1)
  for untold in warned {
    expect not try_note(
      edit book,
      :rita,
      now + 2s,
      id,
      who,
      warned: warned.filter(it => it != untold),
    )
  }

  is_saved = try_note(edit book, :hank, now + 2s, id, who, warned: warned)
  expect is_saved != (counted.has(noted) and @clerk.seats[Int(who)].club is :herons)
  if not is_saved {
    expect try_note(edit book, :rita, now + 2s, id, who, warned: warned)
  }

  expect @shown_as_counted(book) == recounted
  for other in Who.all.filter(it => it != who) {
    expect standings.player(user, book, now, other.name)
      == standings.player(user, @db, now, other.name)
  }

  expect try_change(edit book, "noah", :commissioner, now + 3s, (db, tx) => {
    notes.take_back(edit db, edit tx, once_marked(id), who.name)
  })

  expect standings.player(user, book, now, who.name) == standings.player(user, @db, now, who.name)
}

fn Trial.check_removing(self, id: Text) {
  var book = copy @db
  is_cited = @clerk.slips.any(slip => slip.game == id)
  expect is_cited != try_change(edit book, "hank", :commissioner, @now() + 2s, (db, tx) => {
    scheduling.remove(edit db, edit tx, Seen.of(GameVersion { id, revision: 1 }))
  })

  expect @shown_as_counted(book) == @shown_as_counted(@db)
}

fn play_season(steps: [Step]) {
  var trial = Trial()
  for step in steps {
    trial.take_step(step)
    trial.check_clubs()
    trial.check_cases()
    for who in Who.all { trial.check_player(who) }
  }

  for night in trial.clerk.nights {
    trial.check_sheet(night)
    for who in Who.all { trial.check_noting(night, who) }
    if night.is_played {
      trial.check_taking_back(night.game, has_note: not night.noted.is_empty())
    } else {
      trial.check_removing(night.game)
    }
  }
}

test "every count, sheet and refusal agrees with the clerk's" (steps: Steps) {
  set_time_limit(2m)
  play_season(steps)
}

// Few generated seasons get this far by themselves.
test "and they agree once a moved player's new club has appealed" (steps: Steps) {
  set_time_limit(2m)
  start: List<Step> = [
    :suspend(:rita, :eli, 3), :play(:rita, :snipes), :move(:rita, :eli, :snipes), :appeal(0),
  ]
  play_season(start + [:move(:rita, :eli, :otters)] + steps)
}

test "and once a suspension has been served, and its player has played again" (steps: Steps) {
  set_time_limit(2m)
  start: List<Step> = [:suspend(:rita, :eli, 1), :play(:hank, :otters), :play(:hank, :snipes)]
  play_season(start + steps)
}

test "and once a suspension has been served, and the next game isn't marked" (steps: Steps) {
  set_time_limit(2m)
  start: List<Step> = [
    :suspend(:rita, :eli, 1), :play(:rita, :otters), :skip(:rita, :snipes, :unmarked),
  ]
  play_season(start + steps)
}

test "and once a player has two penalties open, and has sat out games for one" (steps: Steps) {
  set_time_limit(2m)
  (game, report): (Step, Step) = (:play(:rita, :snipes), :report(:noah, :eli, 0))
  start: List<Step> = [game, report, game, report, game]
  play_season(start + steps)
}

test "and once a penalty has become a suspension, behind another" (length: Short, steps: Steps) {
  set_time_limit(2m)
  game: Step = :play(:hank, :snipes)
  start: List<Step> = [game, :report(:noah, :eli, 0), game, game, :suspend(:rita, :eli, 2), game]
  play_season(start + [:end_penalty(:sue, 0, :suspended(length))] + steps)
}

test "and once a player has taken the floor during a suspension, and then a penalty" (
  steps: Steps,
) {
  set_time_limit(2m)
  (game, anyway): (Step, Step) = (:play(:rita, :snipes), :play_anyway(:hank, :snipes, :eli))
  start: List<Step> = [
    :suspend(:rita, :eli, 1),
    :suspend(:rita, :sam, 2),
    anyway,
    :report(:noah, :eli, 0),
  ]
  play_season(start + [game, anyway, game] + steps)
}
