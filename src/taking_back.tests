// Taking back a mark can make a later game count, though the player was cleared for it. The
// question that's asked first has to say so.
import test_tabs { BrowserTab, css }
import server/scenarios
import ./fixture { march, new_league, wait_until }
import ./log { latest }
import ./main { play }
import ./rulings { hand_down, slashing }

with scenarios, test_tabs

const weekdays = ["Sun", "Mon", "Tue", "Wed", "Thu", "Fri", "Sat"]

fn game_on(day: Int) -> Text { "Otters at Herons, {weekdays[day]}, Mar {day}, 7:00 PM" }

// Returns the question.
fn ask_to_take_back(tab: BrowserTab, day: Int) -> Text {
  tab.click("More: {game_on(day)}")
  tab.click("Take back the mark")
  tab.texts(css("dialog")).join("")
}

test "the question names a game that would now count, and not one that already did" {
  play(() => {
    league = new_league()
    sam = league.add_sam()
    (first, second) =
      (hand_down(league.rita, sam, slashing(1)), hand_down(league.rita, sam, slashing(1)))
    for day in [2, 3, 4] { league.play_on(day) }
    (tab, logged) = (league.noah.open_tab("/schedule?period=past"), latest(league.noah, 1))

    expect not ask_to_take_back(tab, 4).contains("Sam Hill")
    tab.click("Cancel")
    question = ask_to_take_back(tab, 2)
    expect question.contains("Sam Hill") and question.contains(game_on(4))
    expect not question.contains("Mar 3")
    tab.click("Cancel")
    expect league.verdicts(first) == [(2, :counted(1))] and latest(league.noah, 1) == logged

    _ = ask_to_take_back(tab, 2)
    tab.click("Take it back")
    expect league.verdicts(first).last() == (3, :counted(1))
    expect league.verdicts(second).last() == (4, :counted(1))
  })
}
