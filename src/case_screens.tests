import test_tabs { css }
import server/scenarios
import ./account { joined }
import ./appeals { appeal_as, decide_as }
import ./fixture { march, new_league, wait_until }
import ./main { play }
import ./rulings { hand_down, slashing }

with scenarios, test_tabs

test "a case shows its count, each game's part in it, and its history" {
  play(() => {
    league = new_league()
    number = hand_down(league.rita, league.eli, slashing(5))
    league.play_on(1)
    league.mark(league.schedule(march(2)), :postponed)
    appeal_as(league.cora, number)
    league.play_on(3)
    decide_as(league.noah, number, :reduce(4))
    league.play_on(4)
    for day in [5, 6, 7] { _ = league.schedule(march(day)) }
    wait_until(march(5, hour: 20))

    tab = league.cora.open_tab("/cases")
    expect tab.is_visible("2 served, 2 left") and tab.is_visible("Serving")
    tab.click("Slashing")
    expect tab.texts(css(".stats dd"))[1..] == ["5 games, reduced to 4", "2", "2"]
    expect tab.count(css(".bead")) == 4 and tab.count(css(".bead.filled")) == 2
    expect tab.texts(css(".counted small")) == ["Mon, Mar 1, 7:00 PM", "Thu, Mar 4, 7:00 PM"]
    expect tab.texts(css(".verdict")) == [
      "Counted",
      "Didn't count: postponed",
      "Didn't count: during the appeal",
      "Counted",
      "Counts once it's marked as played",
      "Will count if it's played",
    ]
    expect tab.texts(css(".history p")) == [
      "rita gave a suspension of 5 games",
      "cora appealed, which paused the suspension",
      "noah reduced the suspension to 4 games",
    ]
    expect tab.texts(css("blockquote"))
      == ["The referee's report.", "He was playing the ball.", "I watched the video."]
    expect joined("fan").open_tab("/cases/1").count(css("blockquote")) == 0
  })
}

test "an empty book and a wrong case number are explained" {
  play(() => {
    tab = joined("fan").open_tab("/cases")
    expect tab.is_visible("Nobody has been suspended.")
    tab.visit("/cases/7")
    expect tab.is_visible("There's no such case.")
  })
}
