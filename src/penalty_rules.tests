// These break each rule about a match penalty on purpose.
import server/private_rows { Private }
import ./discipline { Appeal, Closing, Disposal, Ending, Penalty, Ruling }
import ./league { Game, Player, Stay, Stamp, Ties }
import ./state { is_allowed_in, keeps_rules, now, small_league, stamp }

const friday = Game { home: "herons", away: "otters", starts: now - 5h, arena: "The rink" }

// Eli played for the Herons on Friday, and has since moved to Sue's club, the Snipes.
fn after_friday() -> State {
  var db = small_league()
  db.games.put("friday", friday)
  stay = Stay { club: "herons", until: now - 1h }
  db.players.put("eli", Player { name: "Eli", number: 9, club: "snipes", earlier: [stay] })
  db.ties.put("sue", Ties { belongs_to: ["snipes"] })
  db
}

fn report_by(referee: Str, at: Moment = now) -> Report {
  Report {
    made: stamp(referee, at: at),
    player: "eli",
    game: "friday",
    game_clubs: ["herons", "otters"],
    offence: "Spearing",
  }
}

// Ray has reported him.
fn with_penalty() -> State {
  var db = after_friday()
  db.penalties.put(1, Penalty { report: report_by("ray", at: now - 3h) })
  file(edit db, :report, "I saw it.")
  db
}

fn file(edit db: State, paper: Paper, text: Text) {
  db.penalty_papers.put((1, paper.name), Private("penalty 1", text))
}

fn may_report(before: State, user_id: Str, role: Role, report: Report) -> Bool {
  number = before.penalties.size() + 1
  is_allowed_in(before, user_id, role, db => db.penalties.put(number, Penalty { report }))
}

test "only a referee reports a penalty, and never one that involves their own club" {
  user_id = each("ray", "cora", "otter", "sue")
  role = each(Role.member, :referee, :commissioner, :admin)
  expect may_report(after_friday(), user_id, role, report_by(user_id))
    == (user_id == "ray" and role is :referee)
}

test "a report is never erased, reworded or backdated" {
  var before = after_friday()
  before.games.put("not begun", Game { ..friday, home: "snipes", starts: now })
  before.games.put("not his", Game { ..friday, starts: now - 30m })
  untrue = each(
    report_by("roy"),
    report_by("ray", at: now - 1ms),
    Report { ..report_by("ray"), game_clubs: ["herons"] },
    Report { ..report_by("ray"), game: "not begun", game_clubs: ["snipes", "otters"] },
    Report { ..report_by("ray"), game: "not his" },
  )
  expect not may_report(before, "ray", :referee, untrue)
  expect not is_allowed_in(with_penalty(), "ray", :referee, db => db.penalties.remove(1))
  expect not is_allowed_in(with_penalty(), "ray", :referee, db => {
    _ = db.penalties.update(1, penalty => { penalty.report.offence = "Tripping" })
  })
}

test "a new penalty takes the next number, and is logged" {
  (number, penalty) = (each(0, 1, 2), Penalty { report: report_by("ray") })
  expect is_allowed_in(after_friday(), "ray", :referee, db => db.penalties.put(number, penalty))
    == (number == 1)
  expect not keeps_rules(after_friday(), "ray", :referee, db => db.penalties.put(number, penalty))
}

test "nobody is reported for a game that they already have a penalty or a case from" {
  report = Report { ..report_by("roy"), game: each("friday", "opener") }
  expect not may_report(with_penalty(), "roy", :referee, report)
}

test "a game that a penalty arose from isn't moved or removed" {
  has_penalty = each(true, false)
  before = if has_penalty { with_penalty() } else { after_friday() }
  moved = each(Game { ..friday, starts: now }, Game { ..friday, away: "snipes" })
  expect is_allowed_in(before, "rita", :commissioner, db => db.games.put("friday", moved))
    != has_penalty
  expect is_allowed_in(before, "rita", :commissioner, db => db.games.remove("friday"))
    != has_penalty
}

test "an account is filed with its report, and never changed" {
  paper = each(Paper.report, :grounds, :reasons)
  expect (paper is :report) == is_allowed_in(after_friday(), "ray", :referee, db => {
    db.penalties.put(1, Penalty { report: report_by("ray") })
    file(edit db, paper, "I saw it.")
  })

  before = if each(true, false) { with_penalty() } else { after_friday() }
  expect not is_allowed_in(before, "ray", :referee, db => file(edit db, paper, "I didn't."))
  expect not is_allowed_in(
    with_penalty(),
    "ray",
    :referee,
    db => db.penalty_papers.remove((1, "report")),
  )
}

fn close(edit db: State, made: Stamp, disposal: Disposal) {
  _ = db.penalties.update(1, penalty => { penalty.closing = Closing { made, disposal } })
}

test "only its referee withdraws a penalty, and only an impartial commissioner decides it" {
  user_id = each("ray", "rita", "cora", "otter", "sue")
  (role, disposal) =
    (each(Role.member, :referee, :commissioner, :admin), each(Disposal.withdrawn, :dismissed))
  has_the_right = if disposal is :withdrawn {
    user_id == "ray" and role is :referee
  } else {
    user_id == "rita" and role is :commissioner
  }

  expect has_the_right == is_allowed_in(with_penalty(), user_id, role, db => {
    close(edit db, stamp(user_id), disposal)
  })
}

test "a penalty ends once, and its ending is signed" {
  var before = with_penalty()
  untrue = each(stamp("noah"), stamp("rita", at: now - 1ms))
  expect not is_allowed_in(before, "rita", :commissioner, db => close(edit db, untrue, :dismissed))

  close(edit before, stamp("ray", at: now - 1h), :withdrawn)
  closing: Closing? = each(none, Closing { made: stamp("rita"), disposal: :dismissed })
  expect not is_allowed_in(before, "rita", :commissioner, db => {
    _ = db.penalties.update(1, penalty => { penalty.closing = closing })
  })
}

test "reasons are filed with a dismissal, and not afterward" {
  var before = with_penalty()
  expect is_allowed_in(before, "rita", :commissioner, db => {
    close(edit db, stamp("rita"), :dismissed)
    file(edit db, :reasons, "He slipped.")
  })

  close(edit before, stamp("rita"), :dismissed)
  expect not is_allowed_in(
    before,
    "rita",
    :commissioner,
    db => file(edit db, :reasons, "He slipped."),
  )
}

fn ruling_by(commissioner: Str) -> Ruling {
  Report { made, player, game, game_clubs, offence } = report_by(commissioner)
  Ruling { made, player, club: "snipes", game, game_clubs, offence, length: 2, penalty: 1 }
}

// Saves the ruling as case 3, and ends the penalty if there's a disposal.
fn may_rule(ruling: Ruling, disposal: Disposal?) -> Bool {
  is_allowed_in(with_penalty(), ruling.made.by, :commissioner, db => {
    db.cases.put(3, Case { ruling })
    if disposal is some(ended) { close(edit db, ruling.made, ended) }
  })
}

test "a penalty and its case name each other, and no other ruling names its player and game" {
  ruling = ruling_by("rita")
  disposal: Disposal? = each(none, Disposal.suspended(3), Disposal.suspended(1), Disposal.dismissed)
  expect may_rule(ruling, disposal) == (disposal is some(:suspended(3)))
  expect not may_rule(ruling_by("ray"), disposal)
  expect not may_rule(Ruling { ..ruling, game: "opener" }, disposal)
  expect not may_rule(Ruling { ..ruling, penalty: none }, disposal)
  expect may_rule(Ruling { ..ruling, game: "opener", penalty: none }, disposal)
    == (disposal is not some(:suspended(_)))
}

test "whoever reported a penalty never hears its appeal" {
  var before = with_penalty()
  (ruling, appeal) = (ruling_by("rita"), Appeal { filed: stamp("sue"), club: "snipes" })
  close(edit before, ruling.made, :suspended(3))
  before.cases.put(3, Case { ruling, review: :appealed(appeal) })
  user_id = each("ray", "noah")
  ending = Ending { made: stamp(user_id), outcome: :upheld }
  expect (user_id == "noah") == is_allowed_in(before, user_id, :commissioner, db => {
    db.cases.put(3, Case { ruling, review: :appealed(Appeal { ..appeal, ending }) })
  })
}
