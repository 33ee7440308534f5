import calls { Edit, ExportCall, Seen }
import server/access_test { Customer }
import server/scenarios { TestClient, anonymous }
import server/two_worlds
import ./account { joined, signed_in }
import ./appeals { appeal_as, decide_as }
import ./clubs { add_club }
import ./fixture { march, new_league }
import ./games { GameVersion }
import ./main { play }
import ./people { Invitation, TiesDetails, invited }
import ./players { add_player }
import ./reporting { ReportDetails, withdraw_as }
import ./rulings { RulingDetails, at_stage, dismiss_as, hand_down, rule_as, slashing, while_open }
import ./scheduling
import ./notes

// The whole league shares one book, so this is about roles. It finds each export by itself, and
// fails if someone can use one that isn't listed for them below.
test "each route refuses those who may not use it" with scenarios {
  set_time_limit(5m)
  access_test.run(play, set_up_users, [:shared("/*")])
}

// The test above lets a `:shared` route send anything. This one plays a scene twice, changing only
// a secret, and fails if any route then sends an outsider something different.
test "only an admin can tell what a member's email address is" with scenarios {
  set_time_limit(5m)
  two_worlds.run(play, worlds => {
    (admin, (bo, _)) = (signed_in("admin"), invited("bo"))
    _ = worlds.secretly_either(
      owner: admin,
      outsiders: [bo, anonymous()],
      () => admin.post_call(inviting("ann@example.com")),
      () => admin.post_call(inviting("amy@example.com")),
    )
    try_scheduling([bo, anonymous()], "herons", "otters", "game")
  })
}

fn inviting(email: Str) -> ExportCall<()> {
  Server.people.invite(Invitation { name: "Ann", email })
}

test "no rival, admin or commissioner with a conflict can tell what's in a case's file"
    with scenarios {
  set_time_limit(5m)
  two_worlds.run(play, worlds => {
    league = new_league()
    rival = invited("rival", ties: TiesDetails { coaches: league.otters }).0
    game = league.schedule(march(9))
    outsiders = [rival, copy league.hank, copy league.admin, anonymous()]
    accused = Seen.of(league.rita.send(Server.rulings.prepare(league.eli)).accused)
    (unchallenged, under_appeal) = (at_stage(1, :unchallenged), at_stage(1, :under_appeal))

    // One world has a report, and the other has none.
    _ = worlds.secretly_either(
      owner: league.rita,
      outsiders: outsiders,
      () => league.rita.post_call(Server.rulings.suspend(accused, slashing(2))),
      () => league.rita.post_call(Server.rulings.suspend(accused, RulingDetails {
        ..slashing(2),
        report: "",
      })),
    )
    _ = worlds.secretly_either(
      owner: league.cora,
      outsiders: outsiders,
      () => league.cora.post_call(Server.appeals.file(unchallenged, "He was concussed.")),
      () => league.cora.post_call(Server.appeals.file(unchallenged, "He was provoked.")),
    )
    _ = worlds.secretly_either(
      owner: league.noah,
      outsiders: outsiders,
      () => league.noah.post_call(Server.appeals.decide(under_appeal, :uphold, "He meant it.")),
      () => league.noah.post_call(
        Server.appeals.decide(under_appeal, :uphold, "The video is unclear.")
      ),
    )
    try_scheduling(outsiders, league.herons, league.otters, game)
    try_noting(outsiders, game, league.eli)
  })
}

test "nor can they or another referee tell what's in a penalty's file" with scenarios {
  set_time_limit(5m)
  two_worlds.run(play, worlds => {
    league = new_league()
    (ray, game) = (invited("ray", :referee).0, league.schedule(march(1, hour: 1)))
    outsiders = [invited("roy", :referee).0, copy league.hank, copy league.admin]
    details = ReportDetails { game, offence: "Spearing", account: "He meant it." }
    _ = worlds.secretly_either(
      owner: ray,
      outsiders: outsiders,
      () => ray.post_call(Server.reporting.report(league.eli, details)),
      () => ray.post_call(Server.reporting.report(league.eli, ReportDetails {
        ..details,
        account: "He slipped.",
      })),
    )
    _ = worlds.secretly_either(
      owner: league.rita,
      outsiders: outsiders,
      () => league.rita.post_call(Server.rulings.dismiss(while_open(1), "It was another player.")),
      () => league.rita.post_call(Server.rulings.dismiss(while_open(1), "The video is unclear.")),
    )
    try_scheduling(outsiders, league.herons, league.otters, game)
    try_noting(outsiders, game, league.eli)
  })
}

// two_worlds can't make up a time of day, so the outsiders send these calls in the scene.
fn try_scheduling(outsiders: [TestClient], home: Str, away: Str, game: Str) {
  for outsider in outsiders {
    _ = outsider.post_call(Server.scheduling.add(home, away, march(2)))
    _ = outsider.post_call(Server.scheduling.move(game, Edit.of(march(9), march(3))))
    _ = outsider.post_call(Server.scheduling.add_make_up(game, march(4)))
  }
}

// Nor does it try every game with every player.
fn try_noting(outsiders: [TestClient], game: Str, player: Str) {
  for outsider in outsiders {
    _ = outsider.post_call(Server.notes.would_use_up(game, player))
  }
}

// These list what someone may use after `except`, so that a route that's added later is refused
// too.
const open_to_all = """
  /_calls/account/join /_calls/account/sign_in /_calls/reset/* /_calls/session /_calls/sign_out
  """

const appeal_queries = "/_calls/appeals/panel /_calls/appeals/mine_to_hear"

const open_to_members = """
  {open_to_all} /_calls/account/* /_calls/clubs/list /_calls/players/list /_calls/log/newest
  /_calls/games/* /_calls/cases/* /_calls/sheets/* /_calls/standings/* {appeal_queries}
  /_calls/penalties/*
  """

// This is called twice, on one server.
fn set_up_users(name: Str) -> Customer {
  (member, admin) = (joined(name), signed_in("admin"))
  (commissioner, _) = invited("commissioner-{name}", :commissioner)
  (leaver, leaver_id) = invited("left-{name}", :commissioner)
  admin.send(Server.people.set_disabled(leaver_id, true))
  (home, away) = (add_club(admin, "{name} home"), add_club(admin, "{name} away"))
  both = TiesDetails { belongs_to: [home, away] }
  (_, (_, fan_id)) = (invited("parent-{name}", ties: both), invited("fan-{name}"))
  _ = admin.send(Server.people.set_ties(fan_id, Edit.of(TiesDetails {}, both)))
  use_schedule(commissioner, home, away)
  (coach, _) = invited("coach-{name}", ties: TiesDetails { coaches: home })
  (judge, _) = invited("judge-{name}", :commissioner)
  use_cases(commissioner, judge, coach, home, away)
  (referee, _) = invited("referee-{name}", :referee)
  use_penalties(referee, commissioner, home, away)
  Customer {
    people: [copy commissioner, judge, copy coach, copy member, copy referee],
    staff: [copy admin],
    staff_only: ["/_calls/people/*"],
    refused: [
      (leaver, "/_calls/* except {open_to_all}"),
      (member, "/_calls/* except {open_to_members}"),
      (admin, "/_calls/scheduling/* /_calls/rulings/* /_calls/appeals/* except {appeal_queries}"),
      (admin, "/_calls/reporting/* /_calls/notes/*"),
      (commissioner, "/_calls/reporting/*"),
      (referee, "/_calls/* except {open_to_members} /_calls/reporting/*"),
      (coach, "/_calls/* except {open_to_members} /_calls/appeals/file /_calls/appeals/withdraw"),
    ],
  }
}

// The test can't make up a time of day, so it copies these calls.
fn use_schedule(commissioner: TestClient, home: Str, away: Str) {
  id = commissioner.send(Server.scheduling.add(home, away, march(2)))
  _ = commissioner.send(Server.scheduling.move(id, Edit.of(march(2), march(3))))
  commissioner.send(Server.scheduling.mark(Seen.of(GameVersion { id, revision: 2 }), :postponed))
  _ = commissioner.send(Server.scheduling.add_make_up(id, march(4)))
}

// Leaves one case at each stage that something can be done to.
fn use_cases(commissioner: TestClient, judge: TestClient, coach: TestClient, home: Str, away: Str) {
  game = commissioner.send(Server.scheduling.add(home, away, march(1, hour: 1)))
  eli = add_player(commissioner, home, "Eli of {home}", 9)
  numbers =
    [1, 2, 3, 4, 5].map(length => hand_down(commissioner, eli, slashing(length, game: game)))
  for number in numbers[1..] { appeal_as(coach, number) }
  coach.send(Server.appeals.withdraw(at_stage(numbers[2], :under_appeal)))
  decide_as(judge, numbers[3], :reduce(1))
  decide_as(judge, numbers[4], :overturn)
}

// Leaves an open penalty, and one that has ended in each way.
fn use_penalties(referee: TestClient, commissioner: TestClient, home: Str, away: Str) {
  game = commissioner.send(Server.scheduling.add(home, away, march(1, hour: 2)))
  details = ReportDetails { game, offence: "Spearing", account: "I saw it." }
  numbers = [1, 2, 3, 4].map(jersey => {
    sam = add_player(commissioner, home, "Sam {jersey} of {home}", jersey)
    referee.send(Server.reporting.report(sam, details))
  })

  withdraw_as(referee, numbers[1])
  dismiss_as(commissioner, numbers[2])
  _ = rule_as(commissioner, numbers[3], 2)
}
