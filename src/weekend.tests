// The league of fixture.tests, with a referee, Sam Hill and five games on the schedule. It's for
// any scene that needs those, and starts at `thursday_noon()`, `sam_given(n)` or `friday_night()`.
import calls { Seen }
import server/scenarios { TestClient }
import ./fixture { League, march, new_league, wait_until }
import ./games { GameVersion }
import ./notes
import ./people { invited }
import ./players { seen_player }
import ./record { Clearance }
import ./reporting { ReportDetails }
import ./rulings { hand_down, slashing }
import ./standings { Standing }
import ./penalties

pub const rays_account = "He swung his stick at the goalie's head."

// Ray is a referee with no club, and Sam Hill plays for the Herons. `games` has the ids of the
// Otters' visits, by their day in March.
pub data Weekend { league: League, ray: TestClient, ray_id: Text, sam: Text, games: Map<Int, Text> }

// Noon on March 4, the day before the first game.
pub fn thursday_noon() -> Weekend {
  league = new_league()
  (ray, ray_id) = invited("ray", :referee)
  sam = league.add_sam()
  games = Map.of([5, 6, 7, 12, 13], day => (day, league.schedule(march(day))))
  wait_until(march(4, hour: 12))
  Weekend { league, ray, ray_id, sam, games }
}

// 9 PM on March 5, during that night's game.
pub fn friday_night() -> Weekend {
  weekend = thursday_noon()
  wait_until(march(5, hour: 21))
  weekend
}

// Noon on March 4, when Sam has just been given this many games, as case 1.
pub fn sam_given(length: Int) -> Weekend {
  weekend = thursday_noon()
  _ = hand_down(weekend.league.rita, weekend.sam, slashing(length))
  weekend
}

pub fn Weekend.game(self, day: Int) -> Text { copy @games.get(day) else panic("no game that day") }

// The address of that day's sheet.
pub fn Weekend.sheet_page(self, day: Int) -> Text { "/games/{@game(day)}" }

pub fn Weekend.incident(self, day: Int) -> ReportDetails {
  ReportDetails { game: @game(day), offence: "Intent to injure", account: rays_account }
}

// Ray reports Sam for that day's game. Returns the penalty's number.
pub fn Weekend.report(self, day: Int) -> Int { @report_as(@ray, day) }

pub fn Weekend.report_as(self, person: TestClient, day: Int) -> Int {
  person.send(Server.reporting.report(@sam, @incident(day)))
}

pub fn Weekend.move_sam(self, club: Text, number: Int = 9) {
  @league.admin.send(Server.players.move(seen_player(@league.admin, @sam), club, number))
}

// Marks each of these days' games as played, at 10 PM that night.
pub fn Weekend.play(self, days: [Int]) {
  for day in days {
    wait_until(march(day, hour: 22))
    @league.mark(@game(day), :played)
  }
}

pub fn Weekend.seen(self, day: Int) -> Seen<GameVersion> {
  Seen.of(@league.game(@game(day)).version)
}

// Notes that Sam took the floor in that day's game.
pub fn Weekend.note(self, person: TestClient, day: Int) {
  person.send(Server.notes.add(@seen(day), @sam))
}

pub fn Weekend.note_that_night(self, day: Int) {
  wait_until(march(day, hour: 23))
  @note(@league.rita, day)
}

pub fn Weekend.take_back_note(self, person: TestClient, day: Int) {
  person.send(Server.notes.take_back(@seen(day), @sam))
}

pub fn Weekend.standing(self) -> Standing { copy @ray.send(Server.standings.player(@sam)).standing }

// How Sam stands on that day's sheet, or none if he's simply cleared.
pub fn Weekend.clearance(self, day: Int) -> Clearance? { @league.flag(@sam, @game(day))?.clearance }

// The days in March whose games went to this penalty.
pub fn Weekend.sat_out(self, number: Int) -> List<Int> {
  @ray.send(Server.penalties.one(number)).ledger.sat_out.map(game => Int(game.slot.date.day))
}
