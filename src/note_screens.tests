// What the pages say about notes. The ticket's cases keep their numbers.
import test_tabs { BrowserTab, css }
import server/scenarios
import ./fixture { march, wait_until }
import ./main { play }
import ./rulings { hand_down, slashing }
import ./weekend { friday_night, rule_as }

with scenarios, test_tabs

// Each line of the page's lists of games, as in "Sat, Mar 6: Counted".
fn games_listed(tab: BrowserTab) -> List<Text> {
  (times, verdicts) = (tab.texts(css(".ledger small")), tab.texts(css(".verdict")))
  List.filled_by(times.size, i => "{times[i].replace(", 7:00 PM", "")}: {verdicts[i]}")
}

test "5. a penalty lists a noted game, which isn't credited to it or to its suspension" {
  play(() => {
    weekend = friday_night()
    phone = weekend.ray.open_tab("/")
    phone.click("Report a match penalty")
    phone.type("Name, number or club", "Sam")
    phone.press("enter")
    phone.type("Game", weekend.game(5))
    phone.type("Offence", "Spearing")
    phone.type("Account of what happened", "He speared the goalie.")
    phone.click("Report penalty")
    phone.close()
    weekend.play([5, 6])
    weekend.note_that_night(6)
    weekend.play([7])

    wait_until(march(8, hour: 10))
    tab = weekend.ray.open_tab("/")
    for page in ["/penalties/1", "/players/{weekend.sam}", "/clubs/{weekend.league.herons}"] {
      tab.visit(page)
      expect games_listed(tab) == ["Sat, Mar 6: Took the floor", "Sun, Mar 7: Sat out"]
      expect tab.texts(css(".mark")) == ["", "1"]
    }

    expect tab.is_visible("1 game sat out")
    number = rule_as(weekend.league.rita, 1, 2)
    expect weekend.league.progress(number).left == 1
    tab.visit("/cases/{number}")
    expect games_listed(tab) == [
      "Sat, Mar 6: Took the floor",
      "Sun, Mar 7: Counted",
      "Fri, Mar 12: Will count if it's played",
    ]
  })
}

test "6. a noted game doesn't pass from a suspension to the penalty behind it" {
  play(() => {
    weekend = friday_night()
    _ = weekend.report(5)
    weekend.play([5])
    wait_until(march(5, hour: 23))
    _ = hand_down(weekend.league.rita, weekend.sam, slashing(1))
    weekend.play([6])
    weekend.note_that_night(6)
    weekend.play([7])

    wait_until(march(8, hour: 10))
    tab = weekend.ray.open_tab("/cases/1")
    expect games_listed(tab) == ["Sat, Mar 6: Took the floor", "Sun, Mar 7: Counted"]
    tab.visit("/penalties/1")
    expect games_listed(tab).is_empty() and tab.is_visible("No games have gone to this penalty.")
  })
}

test "a noted game that's beyond a penalty's suspension isn't shown as sat out" {
  play(() => {
    weekend = friday_night()
    _ = weekend.report(5)
    weekend.play([6, 7, 12])
    _ = rule_as(weekend.league.rita, 1, 1)
    weekend.note(weekend.league.rita, 7)
    tab = weekend.ray.open_tab("/cases/1")
    expect games_listed(tab) == [
      "Sat, Mar 6: Counted",
      "Sun, Mar 7: Took the floor",
      "Fri, Mar 12: Sat out but not counted",
    ]
    tab.visit("/penalties/1")
    expect games_listed(tab)
      == ["Sat, Mar 6: Sat out", "Sun, Mar 7: Took the floor", "Fri, Mar 12: Sat out"]
  })
}
