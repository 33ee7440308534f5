// These break each rule about a case on purpose.
import server/private_rows { Private }
import ./discipline { Appeal, Ending, Outcome }
import ./league { Game, Player, Ties }
import ./state {
  coras_appeal, earlier, eli, friendly, is_allowed, is_allowed_in, now, opener, review, ruling_by,
  small_league, stamp,
}

fn may_rule(user_id: Str, role: Role, ruling: Ruling) -> Bool {
  is_allowed(user_id, role, db => db.cases.put(3, Case { ruling }))
}

test "a ruling is never erased, reworded or backdated" {
  ruling = ruling_by("rita", now)
  expect may_rule("rita", :commissioner, ruling)
  expect not may_rule(
    "rita",
    :commissioner,
    each(
      ruling_by("noah", now),
      ruling_by("rita", now - 1h),
      Ruling { ..ruling, club: "snipes" },
      Ruling { ..ruling, game_clubs: ["herons"] },
    ),
  )
  expect not is_allowed("rita", :commissioner, db => db.cases.put(1, Case { ruling }))
  expect not is_allowed("rita", :commissioner, db => db.cases.remove(1))
}

test "a case arises from a game that the player's club was in" {
  var before = small_league()
  before.games.put("2", friendly)
  ruling = Ruling { ..ruling_by("rita", now), game: "2", game_clubs: ["snipes", "eels"] }
  expect not is_allowed_in(before, "rita", :commissioner, db => db.cases.put(3, Case { ruling }))
}

test "a new case takes the next number" {
  (number, case) = (each(0, 3, 4), Case { ruling: ruling_by("rita", now) })
  expect is_allowed("rita", :commissioner, db => db.cases.put(number, case)) == (number == 3)
}

test "a game that a case arose from isn't moved or removed" {
  moved = each(Game { ..opener, starts: now }, Game { ..opener, away: "snipes" })
  expect not is_allowed("rita", :commissioner, db => db.games.put("opener", moved))
  expect not is_allowed("rita", :commissioner, db => db.games.remove("opener"))
}

test "only a commissioner rules, and never on their own club's case" {
  expect not may_rule("ann", each(Role.member, :admin), ruling_by("ann", now))
  expect not may_rule("otter", :commissioner, ruling_by("otter", now))
  off_the_floor = Ruling { ..ruling_by("otter", now), game: none, game_clubs: [] }
  expect may_rule("otter", :commissioner, off_the_floor)
}

test "only whoever made a ruling rescinds it" {
  expect is_allowed("rita", :commissioner, db => review(edit db, :rescinded(stamp("rita"))))
  signer = each("rita", "noah")
  expect not is_allowed("noah", :commissioner, db => review(edit db, :rescinded(stamp(signer))))
}

test "a case's file is only added to" {
  expect not is_allowed("rita", :commissioner, db => db.papers.remove((1, "report")))
}

fn file(edit db: State, number: Int, paper: Paper) {
  db.papers.put((number, paper.name), Private("{number}", "It was seen."))
}

test "a paper is only filed with the step that it explains" {
  paper = each(Paper.report, :grounds, :reasons)
  expect not is_allowed("rita", :commissioner, db => file(edit db, each(2, 3), paper))
  expect (paper is :report) == is_allowed("rita", :commissioner, db => {
    db.cases.put(3, Case { ruling: ruling_by("rita", now) })
    file(edit db, 3, paper)
  })

  expect (paper is :grounds) == is_allowed("cora", :member, db => {
    review(edit db, :appealed(Appeal { filed: stamp("cora"), club: "herons" }))
    file(edit db, 1, paper)
  })

  expect (paper is :reasons) == is_allowed("rita", :commissioner, db => {
    review(edit db, :rescinded(stamp("rita")))
    file(edit db, 1, paper)
  })
}

fn may_appeal(user_id: Str, at: Moment) -> Bool {
  appeal = Appeal { filed: stamp(user_id, at: at), club: "herons" }
  is_allowed(user_id, :member, db => review(edit db, :appealed(appeal)))
}

fn may_end_appeal(user_id: Str, role: Role, outcome: Outcome) -> Bool {
  may_end_appeal_in(small_league(), user_id, role, outcome)
}

fn may_end_appeal_in(before: State, user_id: Str, role: Role, outcome: Outcome) -> Bool {
  ended = Appeal { ..coras_appeal, ending: Ending { made: stamp(user_id), outcome } }
  is_allowed_in(before, user_id, role, db => {
    _ = db.cases.update(2, case => { case.review = :appealed(ended) })
  })
}

test "only a coach of the player's club appeals, or withdraws the appeal" {
  expect may_appeal("cora", now) and may_end_appeal("cora", :member, :withdrawn)
  expect not may_appeal(each("otter", "ann"), now)
  expect not may_end_appeal("noah", :commissioner, :withdrawn)
}

test "an appeal names the club whose coach made it, and goes on naming it" {
  var moved = small_league()
  moved.players.put("eli", Player { ..eli, club: "snipes" })
  moved.ties.put("sue", Ties { coaches: "snipes", belongs_to: ["otters"] })
  club = each("snipes", "herons", "otters")
  appeal = Appeal { filed: stamp("sue"), club }
  expect is_allowed_in(moved, "sue", :member, db => review(edit db, :appealed(appeal)))
    == (club == "snipes")

  ending = Ending { made: stamp("noah"), outcome: :upheld }
  expect (club == "herons") == is_allowed("noah", :commissioner, db => {
    _ = db.cases.update(2, case => {
      case.review = :appealed(Appeal { ..coras_appeal, club, ending })
    })
  })
}

test "an appeal isn't backdated or erased" {
  expect not may_appeal("cora", now - 1h)
  erased = Case { ruling: ruling_by("rita", earlier + 3h) }
  expect not is_allowed("noah", :commissioner, db => db.cases.put(2, erased))
}

test "an appeal is heard by another commissioner, who has no stake in it" {
  outcome = each(Outcome.upheld, :reduced(1), :overturned)
  expect may_end_appeal("noah", :commissioner, outcome)
  expect not may_end_appeal(each("rita", "otter", "cora"), :commissioner, outcome)
  expect not may_end_appeal("noah", each(Role.member, :admin), outcome)
}

test "nobody decides an appeal that they made, even once they've left the club" {
  var before = small_league()
  before.ties.remove("cora")
  (user_id, outcome) = (each("cora", "noah"), each(Outcome.upheld, :reduced(1), :overturned))
  expect may_end_appeal_in(before, user_id, :commissioner, outcome) == (user_id == "noah")
}

test "nobody withdraws an appeal of their own ruling, even as the player's coach" {
  var before = small_league()
  (user_id, role) = (each("rita", "noah"), each(Role.member, :commissioner))
  before.ties.put(user_id, Ties { coaches: "herons" })
  expect may_end_appeal_in(before, user_id, role, :withdrawn) == (user_id == "noah")
}
