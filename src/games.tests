import test_tabs { css }
import server/scenarios
import ./fixture { march, new_league, wait_until }
import ./main { play }

with scenarios, test_tabs

test "a commissioner adds a game, moves it, postpones it and schedules its make-up" {
  play(() => {
    league = new_league()
    tab = league.rita.open_tab("/schedule")
    expect tab.is_visible("No games are coming up.")
    tab.click("Add game")
    tab.type("Home club", "Herons")
    tab.type("Visiting club", "Otters")
    tab.type("Date", "2027-03-02")
    tab.click("Save game")
    expect tab.texts(css("td small")) == ["Herons Arena", "Tuesday, 7:00 PM"]

    tab.click("More: Otters at Herons, Tue, Mar 2, 7:00 PM")
    tab.click("Change time or place")
    tab.type("Time (Eastern)", "20:30")
    tab.click("Save game")
    tab.click("More: Otters at Herons, Tue, Mar 2, 8:30 PM")
    tab.click("Postpone")
    tab.click("Add make-up: Otters at Herons, Tue, Mar 2, 8:30 PM")
    tab.type("Date", "2027-03-20")
    tab.click("Save game")
    expect tab.texts(css("td .badge")) == ["Postponed", "Make-up"]
    expect tab.is_visible("Saturday, 7:00 PM")
  })
}

test "games that have begun wait to be marked, and only a commissioner has the buttons" {
  play(() => {
    league = new_league()
    for day in [3, 1, 2] { _ = league.schedule(march(day)) }
    wait_until(march(2, hour: 20))
    coach = league.cora.open_tab("/schedule?period=unmarked")
    expect coach.count(css("tbody tr")) == 2 and coach.count(css("tbody button")) == 0

    tab = league.rita.open_tab("/schedule?period=unmarked")
    tab.click("Mark played: Otters at Herons, Mon, Mar 1, 7:00 PM")
    expect tab.texts(css("td .badge")) == ["Not marked yet"]
    tab.click("Past")
    expect tab.texts(css("td .badge")) == ["Not marked yet", "Played"]
    tab.click("More: Otters at Herons, Mon, Mar 1, 7:00 PM")
    tab.click("Take back the mark")
    tab.click("Take it back")
    expect tab.texts(css("td .badge")) == ["Not marked yet", "Not marked yet"]
  })
}
