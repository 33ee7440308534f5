// A small league for scenes to start from. They begin at 4 AM on Monday, March 1, 2027.
import calls { Edit, Seen }
import time
import server/backend { Tx }
import server/saved_state
import server/scenarios { TestClient, wait }
import ./account { signed_in }
import ./cases
import ./clubs { add_club }
import ./games { Period, ShownGame, Slot }
import ./league { GameStatus }
import ./league_clock
import ./log { LogPage }
import ./penalties { PenaltySummary }
import ./people { TiesDetails, invited }
import ./players { PlayerDetails, ShownPlayer, add_player, seen_player }
import ./record { Flag, Progress, Verdict }
import ./roles { Role }
import ./scheduling
import ./sheets
import ./state { State }

// Rita and Noah are commissioners with no club, and Hank is one who belongs to the Herons. Cora
// coaches the Herons, for whom Eli plays.
pub data League {
  admin: TestClient,
  rita: TestClient,
  noah: TestClient,
  hank: TestClient,
  cora: TestClient,
  herons: Text,
  otters: Text,
  snipes: Text,
  eli: Text,
}

pub fn new_league() -> League {
  admin = signed_in("admin")
  herons = add_club(admin, "Herons")
  League {
    rita: invited("rita", :commissioner).0,
    noah: invited("noah", :commissioner).0,
    hank: invited("hank", :commissioner, ties: TiesDetails { belongs_to: [herons] }).0,
    cora: invited("cora", ties: TiesDetails { coaches: herons }).0,
    otters: add_club(admin, "Otters"),
    snipes: add_club(admin, "Snipes"),
    eli: add_player(admin, herons, "Eli", 9),
    herons,
    admin,
  }
}

// Sam Hill takes number 9 from Eli, and it's then 10 AM. Returns his id.
pub fn League.add_sam(self) -> Text {
  @edit_player(@admin, @eli, "Eli", 4)
  wait_until(march(1, hour: 10))
  add_player(@admin, @herons, "Sam Hill", 9)
}

pub fn League.edit_player(self, officer: TestClient, id: Str, name: Str, number: Int) {
  player = copy seen_player(@admin, id).value
  was = PlayerDetails { name: player.name, number: player.number }
  _ = officer.send(Server.players.update(id, Edit.of(was, PlayerDetails { name, number })))
}

// A time on a day in March.
pub fn march(day: Int, hour: Int = 19, minute: Int = 0) -> Slot {
  Slot {
    date: time.Date.of(2027, 3, day) else panic("not a day in March"),
    time: time.TimeOfDay.of(hour, minute, 0) else panic("not a time of day"),
    arena: "Riverside",
  }
}

pub fn wait_until(slot: Slot) {
  wait(league_clock.moment(slot.date, slot.time) - Clock.now())
}

// Schedules the Otters at the Herons.
pub fn League.schedule(self, slot: Slot) -> Text {
  @rita.send(Server.scheduling.add(@herons, @otters, slot))
}

pub fn League.game(self, id: Str) -> ShownGame {
  all_games = Period.all.flat_map(period => @rita.send(Server.games.list(period)))
  all_games.first_where(game => game.id == id) else panic("not listed")
}

pub fn League.mark(self, id: Str, status: GameStatus) { @mark_as(@rita, id, status) }

pub fn League.mark_as(self, commissioner: TestClient, id: Str, status: GameStatus) {
  commissioner.send(Server.scheduling.mark(Seen.of(@game(id).version), status))
}

// Returns why a request was refused, having checked that it saved and logged nothing.
pub fn League.refusal(self, request: fn() fails calls.CallError) -> Text {
  before = @book()
  request() catch e {
    expect @book() == before
    return e.message
  }

  panic("it was accepted")
}

fn League.book(self) -> (List<ShownGame>, List<ShownPlayer>, List<PenaltySummary>, LogPage) {
  all_games = Period.all.flat_map(period => @rita.send(Server.games.list(period)))
  (
    all_games,
    @rita.send(Server.players.list()),
    @rita.send(Server.penalties.list()),
    @rita.send(Server.log.newest(none)),
  )
}

// Each line of a case's ledger, as the day in March and its verdict.
pub fn League.verdicts(self, number: Int) -> List<(Int, Verdict)> {
  lines = @cora.send(Server.cases.one(number)).ledger.lines
  lines.map(line => (Int(line.game.slot.date.day), line.verdict))
}

pub fn League.progress(self, number: Int) -> Progress {
  copy @cora.send(Server.cases.one(number)).ledger.case.progress
}

// How a player stands on a game's sheet, or none if they're simply cleared. Each side has to list
// just its club's roster, so this isn't for a game from before a move.
pub fn League.flag(self, player_id: Str, game: Str) -> Flag? {
  (sides, everyone) = (@cora.send(Server.sheets.one(game)).sides, @cora.send(Server.players.list()))
  for side in sides {
    listed = side.cleared.map(it => copy it.id) + side.flagged.map(it => copy it.player.id)
    roster = everyone.filter(it => it.club.id == side.club.id and not it.is_released)
    expect listed.sorted() == roster.map(it => copy it.id).sorted()
  }

  flag =
    sides.flat_map(side => copy side.flagged).first_where(it => it.player.id == player_id)?.flag
  expect (flag is none) == sides.any(side => side.cleared.any(player => player.id == player_id))
  flag
}

// Schedules a game, waits until it's over and marks it as played.
pub fn League.play_on(self, day: Int) {
  game = @schedule(march(day))
  wait_until(march(day, hour: 22))
  @mark(game, :played)
}

// Changes a book in memory as the server would, and returns whether that was accepted.
pub fn try_change<E>(
  edit db: State,
  user: Str,
  role: Role,
  now: Moment,
  change: fn(edit State, edit Tx) fails E,
) -> Bool {
  var after = copy db, tx = saved_state.fake_tx(user, now, role.rank())
  change(edit after, edit tx) catch _ { return false }
  saved_state.run_rules(db, after, edit tx)
  expect tx.broken_rule is none
  db = take after
  true
}
