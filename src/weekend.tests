// Where the scenes about match penalties start: 9 PM on Friday, March 5, during that night's game.
// Those about notes may start the day before.
import calls { Seen }
import server/scenarios { TestClient }
import ./fixture { League, march, new_league, wait_until }
import ./games { GameVersion }
import ./notes
import ./penalties { PenaltyVersion }
import ./people { TiesDetails, invited }
import ./players { seen_player }
import ./record { Clearance, Flag }
import ./reporting { ReportDetails }
import ./roles { Role }
import ./rulings
import ./sheets
import ./standings { Standing }

pub const rays_account = "He swung his stick at the goalie's head."

// Ray is a referee with no club, and Sam Hill plays for the Herons. `games` has the ids of the
// Otters' visits, by their day in March.
pub data Weekend { league: League, ray: TestClient, ray_id: Text, sam: Text, games: Map<Int, Text> }

pub fn thursday_noon() -> Weekend {
  league = new_league()
  (ray, ray_id) = invited("ray", :referee)
  sam = league.add_sam()
  games = Map.of([5, 6, 7, 12, 13], day => (day, league.schedule(march(day))))
  wait_until(march(4, hour: 12))
  Weekend { league, ray, ray_id, sam, games }
}

pub fn friday_night() -> Weekend {
  weekend = thursday_noon()
  wait_until(march(5, hour: 21))
  weekend
}

pub fn Weekend.game(self, day: Int) -> Text { copy @games.get(day) else panic("no game that day") }

pub fn official_of(club: Text, name: Str, role: Role) -> TestClient {
  invited(name, role, ties: TiesDetails { belongs_to: [club] }).0
}

pub fn Weekend.incident(self, day: Int) -> ReportDetails {
  ReportDetails { game: @game(day), offence: "Intent to injure", account: rays_account }
}

// Ray reports Sam for that day's game. Returns the penalty's number.
pub fn Weekend.report(self, day: Int) -> Int { @report_as(@ray, day) }

pub fn Weekend.report_as(self, person: TestClient, day: Int) -> Int {
  person.send(Server.reporting.report(@sam, @incident(day)))
}

pub fn Weekend.move_sam(self, club: Text) {
  @league.admin.send(Server.players.move(seen_player(@league.admin, @sam), club, 9))
}

pub fn while_open(number: Int) -> Seen<PenaltyVersion> {
  Seen.of(PenaltyVersion { number, is_open: true })
}

// Returns the new case's number.
pub fn rule_as(commissioner: TestClient, number: Int, length: Int) -> Int {
  commissioner.send(
    Server.rulings.suspend_for_penalty(while_open(number), "Slashing", length, "It was deliberate.")
  )
}

pub fn dismiss_as(commissioner: TestClient, number: Int) {
  commissioner.send(Server.rulings.dismiss(while_open(number), "The video shows a slip."))
}

pub fn withdraw_as(referee: TestClient, number: Int) {
  referee.send(Server.reporting.withdraw(while_open(number)))
}

// Marks each of these days' games as played, at 10 PM that night.
pub fn Weekend.play(self, days: [Int]) {
  for day in days {
    wait_until(march(day, hour: 22))
    @league.mark(@game(day), :played)
  }
}

pub fn Weekend.seen(self, day: Int) -> Seen<GameVersion> {
  Seen.of(@league.game(@game(day)).version)
}

// Notes that Sam took the floor in that day's game.
pub fn Weekend.note(self, person: TestClient, day: Int) {
  person.send(Server.notes.add(@seen(day), @sam))
}

pub fn Weekend.note_that_night(self, day: Int) {
  wait_until(march(day, hour: 23))
  @note(@league.rita, day)
}

pub fn Weekend.take_back_note(self, person: TestClient, day: Int) {
  person.send(Server.notes.take_back(@seen(day), @sam))
}

pub fn Weekend.standing(self) -> Standing { copy @ray.send(Server.standings.player(@sam)).standing }

// How Sam stands on a game's sheet, or none if he's simply cleared.
pub fn Weekend.flag(self, game: Str) -> Flag? {
  sides = @ray.send(Server.sheets.one(game)).sides
  flag = sides.flat_map(side => copy side.flagged).first_where(it => it.player.id == @sam)?.flag
  expect (flag is none) == sides.any(side => side.cleared.any(player => player.id == @sam))
  flag
}

pub fn Weekend.clearance(self, day: Int) -> Clearance? { @flag(@game(day))?.clearance }

// The days in March whose games went to this penalty.
pub fn Weekend.sat_out(self, number: Int) -> List<Int> {
  @ray.send(Server.penalties.one(number)).ledger.sat_out.map(game => Int(game.slot.date.day))
}
