import server/scenarios
import ./appeals { appeal_as, decide_as }
import ./fixture { march, new_league, wait_until }
import ./main { play }
import ./players { seen_player }
import ./rulings { hand_down, slashing }

with scenarios

test "a player isn't cleared until the games that they sat out are marked as played" {
  play(() => {
    league = new_league()
    number = hand_down(league.rita, league.eli, slashing(2))
    [first, second, third] = [1, 2, 3].map(day => league.schedule(march(day))) else never
    expect league.flag(league.eli, second)
      == Flag { clearance: :sits_out, number, place: 2, length: 2, is_forecast: true }
    wait_until(march(3, hour: 12))
    league.mark(first, :played)
    expect league.flag(league.eli, third)?.clearance is some(:awaits_marks)
    league.mark(second, :postponed)
    expect league.flag(league.eli, third)
      == Flag { clearance: :sits_out, number, place: 2, length: 2 }
    league.mark(second, :played)
    expect league.flag(league.eli, third)?.clearance is none
      and league.flag(league.eli, second)?.clearance is some(:sits_out)
  })
}

test "a player may play during an appeal, and that night's sheet stays as it was" {
  play(() => {
    league = new_league()
    number = hand_down(league.rita, league.eli, slashing(2))
    (first, second) = (league.schedule(march(1)), league.schedule(march(2)))
    appeal_as(league.cora, number)
    expect league.flag(league.eli, second)?.clearance is some(:plays_on_appeal)
    wait_until(march(1, hour: 22))
    league.mark(first, :played)
    decide_as(league.noah, number, :uphold)
    expect league.flag(league.eli, first)?.clearance is some(:plays_on_appeal)
    expect league.flag(league.eli, second)
      == Flag { clearance: :sits_out, number, place: 1, length: 2 }
  })
}

test "appealing one suspension doesn't lift another" {
  play(() => {
    league = new_league()
    first = hand_down(league.rita, league.eli, slashing(2))
    number = hand_down(league.rita, league.eli, slashing(1))
    appeal_as(league.cora, first)
    expect league.flag(league.eli, league.schedule(march(1)))
      == Flag { clearance: :sits_out, number, place: 1, length: 1 }
  })
}

test "a moved player is on their old club's past sheets, and their new club's future ones" {
  play(() => {
    league = new_league()
    (past, future) = (league.schedule(march(1, hour: 1)), league.schedule(march(2)))
    league.rita.send(Server.players.move(seen_player(league.rita, league.eli), league.otters, 9))
    sizes = [past, future].map(game => {
      league.cora.send(Server.sheets.one(game)).sides.map(side => side.cleared.size)
    })

    expect sizes[0] == [0, 1] and sizes[1] == [1, 0]
  })
}

test "tonight lasts until midnight Eastern, and then the next game night is shown" {
  play(() => {
    league = new_league()
    for slot in [march(1), march(1, hour: 23), march(4, hour: 0)] { _ = league.schedule(slot) }
    wait_until(march(1, hour: 23))
    expect league.cora.send(Server.sheets.night(none)).date == march(1).date
    wait_until(march(2, hour: 0))
    after_midnight = league.cora.send(Server.sheets.night(none))
    expect after_midnight.date == march(4).date and after_midnight.today == march(2).date
    expect after_midnight.earlier == march(1).date and after_midnight.later is none

    first = league.cora.send(Server.sheets.night(march(1).date))
    expect first.sheets.size == 2 and first.earlier is none and first.later == march(4).date
    for edge in ["0001-01-01", "9999-12-31"] {
      expect league.cora.send(Server.sheets.night(time.Date.parse(edge))).sheets.is_empty()
    }
  })
}

test "each board says which kind it is, and what it carries over from the day before" {
  play(() => {
    league = new_league()
    (_, late) = (league.schedule(march(1)), league.schedule(march(1, hour: 23)))
    (next_day, is_under_way) = (each(2, 4), each(true, false))
    _ = league.schedule(march(next_day))
    wait_until(march(2, hour: if is_under_way { 1 } else { 2 }))

    first = league.cora.send(Server.sheets.night(none))
    expect first.kind == (if is_under_way or next_day == 2 { :tonight } else { :next_up })
    expect first.carried_over == [late].filter(_ => is_under_way)
    expect first.overdue == (if is_under_way { 1 } else { 2 })
    for day in [1, 2, 4] {
      chosen = league.cora.send(Server.sheets.night(march(day).date))
      expect chosen.kind == (if day == 2 and not is_under_way { :tonight } else { :game_night })
      expect chosen.carried_over.is_empty() and chosen.overdue == first.overdue
    }
  })
}
