import tasks
import server/scenarios { TestClient }
import ./account { joined }
import ./appeals { appeal_as }
import ./fixture { march, wait_until }
import ./log { latest }
import ./main { play }
import ./people { official_of }
import ./players { add_player }
import ./rulings { hand_down, slashing }
import ./weekend { Weekend, sam_given }
import ./sheets

with scenarios

fn left_and_day_back(weekend: Weekend) -> (Int, Int?) {
  standing = weekend.standing()
  (standing.games_to_sit, standing.back_for.map(game => Int(game.slot.date.day)))
}

test "a noted game doesn't count, and later games count in its place" {
  play(() => {
    weekend = sam_given(2)
    weekend.play([5])
    expect left_and_day_back(weekend) == (1, 7)
    weekend.note_that_night(5)
    expect left_and_day_back(weekend) == (2, 12) and weekend.clearance(5) is some(:played_anyway)

    weekend.play([6, 7])
    wait_until(march(8))
    expect weekend.league.verdicts(1) == [(5, :took_floor), (6, :counted(1)), (7, :counted(2))]
    expect weekend.standing().availability is :may_play
  })
}

test "the game counts again once its note is taken back, and the log has both steps" {
  play(() => {
    weekend = sam_given(2)
    weekend.play([5])
    weekend.note_that_night(5)
    wait_until(march(6, hour: 10))
    weekend.take_back_note(weekend.league.noah, 5)
    expect weekend.league.verdicts(1) == [(5, :counted(1)), (6, :will_count)]
    expect left_and_day_back(weekend) == (1, 7)
    deed = "Sam Hill took the floor in Otters at Herons (Mar 5, 2027 at 7:00 PM)"
    expect latest(weekend.ray, 2)
      == ["noah took back the note that {deed}", "rita noted that {deed}"]
  })
}

test "a note changes no teammate's count" {
  play(() => {
    weekend = sam_given(1)
    league = weekend.league
    _ = hand_down(league.rita, league.eli, slashing(1))
    weekend.play([5])
    weekend.note_that_night(5)
    herons = weekend.ray.send(Server.sheets.one(weekend.game(6))).sides[1]
    expect herons.flagged.map(it => (copy it.player.id, it.flag.clearance))
      == [(copy weekend.sam, :sits_out)]
    expect herons.cleared.map(player => copy player.id) == [league.eli]
    expect league.verdicts(2) == [(5, :counted(1))]
  })
}

test "only a commissioner notes a played game, once, for a player who was out, and its mark then stays" {
  play(() => {
    weekend = sam_given(1)
    (league, rita, game) = (weekend.league, copy weekend.league.rita, weekend.game(5))
    wait_until(march(5, hour: 21))
    expect league.refusal(() => weekend.note(rita, 5)) == "That game isn't marked as played."

    weekend.play([5])
    wait_until(march(5, hour: 23))
    others = [joined("fan"), copy league.cora, copy weekend.ray, copy league.admin]
    for person in others {
      expect league.refusal(() => weekend.note(person, 5)).starts_with("Only a commissioner")
    }

    expect league.refusal(() => rita.send(Server.notes.add(weekend.seen(5), league.eli)))
      == "That game's sheet doesn't show Eli as out."

    weekend.note(rita, 5)
    expect league.refusal(() => weekend.note(rita, 5)) == "Sam Hill is already noted for that game."
    for person in others {
      expect league
        .refusal(() => weekend.take_back_note(person, 5))
        .starts_with("Only a commissioner")
    }

    // The page asks the last of these before it takes back a mark.
    expect league.refusal(() => league.mark(game, :scheduled)).contains("Take back the note first")
    expect league.refusal(() => league.mark(game, :postponed)).contains("Take back the note first")
    expect league
      .refusal(() => { _ = rita.send(Server.scheduling.would_use_up(game)) })
      .contains("Take back the note first")

    weekend.take_back_note(rita, 5)
    expect league.refusal(() => weekend.take_back_note(rita, 5))
      == "Sam Hill has no note for that game."
    league.mark(game, :scheduled)
  })
}

test "nobody is noted for a postponed game, another club's, or one that they played on appeal" {
  play(() => {
    weekend = sam_given(3)
    (league, rita) = (weekend.league, copy weekend.league.rita)
    joe = add_player(rita, league.snipes, "Joe", 7)
    _ = hand_down(rita, joe, slashing(3))
    league.mark(weekend.game(5), :postponed)
    appeal_as(league.cora, 1)
    weekend.play([6])
    expect league.refusal(() => weekend.note(rita, 5)) == "That game isn't marked as played."
    expect league.refusal(() => weekend.note(rita, 6)).contains("doesn't show Sam Hill as out")
    expect league
      .refusal(() => rita.send(Server.notes.add(weekend.seen(6), joe)))
      .contains("doesn't show Joe as out")
  })
}

test "a commissioner leaves it to another if a note would change what counted for their own player" {
  play(() => {
    weekend = sam_given(1)
    (league, olive) = (weekend.league, official_of(weekend.league.otters, "olive", :commissioner))
    weekend.play([6])
    expect league.refusal(() => weekend.note(league.hank, 6)).contains("Sam Hill, of your own club")
    weekend.note(olive, 6)
    expect league
      .refusal(() => weekend.take_back_note(league.hank, 6))
      .contains("Sam Hill, of your own club")

    // March 5 serves the suspension, so the note no longer makes a difference.
    league.mark(weekend.game(5), :played)
    weekend.take_back_note(league.hank, 6)
  })
}

test "of a note, a second one and the mark's taking back that come at once, only one is saved" {
  play(() => {
    weekend = sam_given(1)
    weekend.play([5])
    (league, seen) = (weekend.league, weekend.seen(5))
    simulate(only: [], () => {
      replies = tasks.map_index(3, i => match i {
        0 => league.rita.post_call(Server.notes.add(seen, weekend.sam))
        1 => league.noah.post_call(Server.notes.add(seen, weekend.sam))
        else => league.rita.post_call(Server.scheduling.mark(seen, :scheduled))
      })

      expect replies.count(reply => reply.status() == 200) == 1
      expect replies.all(reply => reply.status() < 500)
      expect league.verdicts(1)[0]
        == (5, if replies[2].status() == 200 { :will_count } else { :took_floor })
    })
  })
}

test "two commissioners can each note a player from the same sheet" {
  play(() => {
    weekend = sam_given(1)
    league = weekend.league
    _ = hand_down(league.rita, league.eli, slashing(1))
    weekend.play([5])
    seen = weekend.seen(5)
    league.rita.send(Server.notes.add(seen, weekend.sam))
    league.noah.send(Server.notes.add(seen, league.eli))
    for number in [1, 2] {
      expect league.verdicts(number) == [(5, :took_floor), (6, :will_count)]
    }
  })
}
