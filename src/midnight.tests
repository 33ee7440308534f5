// A late game is still under way after midnight, and whoever is out of it stays out.
import test_tabs { css }
import server/scenarios { becomes_true }
import ./appeals { appeal_as }
import ./fixture { march, new_league, wait_until }
import ./main { play }
import ./weekend { Weekend, sam_given }

with scenarios, test_tabs

// Sam is out of a 10 PM game on March 4, and it's 11 PM, when his coach appeals. Returns its id
// too.
fn late_game() -> (Weekend, Text) {
  weekend = sam_given(2)
  game = weekend.league.schedule(march(4, hour: 22))
  wait_until(march(4, hour: 23))
  appeal_as(weekend.league.cora, 1)
  (weekend, game)
}

test "Tonight keeps a game that's under way, first and with its date, for three hours" {
  play(() => {
    weekend = late_game().0
    wait_until(march(4, hour: 23, minute: 58))
    left_open = weekend.ray.open_tab("/")
    wait_until(march(5, hour: 0, minute: 5))
    for tab in [copy left_open, weekend.ray.open_tab("/")] {
      expect tab.texts(css("hgroup > *")) == ["Tonight", "Friday, March 5, 2027"]
      expect tab.texts(css(".reason")) == ["Sits out: game 1 of 2", "May play: under appeal"]
      expect tab.texts(css(".game-card .when"))
        == ["Thu, Mar 4, 10:00 PM · Riverside", "7:00 PM · Riverside"]
      expect not tab.screen().contains("marked")
    }

    wait_until(march(5, hour: 1, minute: 5))
    expect left_open.texts(css(".reason")) == ["May play: under appeal"]
    expect left_open.has_text(css(".alert"), "1 earlier game isn't marked yet")
  })
}

test "its card says so on Tonight, and is an ordinary card on its own date's board" {
  play(() => {
    weekend = sam_given(2)
    _ = weekend.league.schedule(march(4, hour: 22))
    wait_until(march(5, hour: 0, minute: each(5, 59)))
    tab = weekend.league.rita.open_tab("/")
    expect tab.texts(css(".game-card .badge")) == ["Still under way", "Scheduled"]
    expect tab.is_visible("Mark played: Otters at Herons, Thu, Mar 4, 10:00 PM")

    tab.visit("/?date=2027-03-04")
    expect tab.texts(css("hgroup > *")) == ["Game night", "Thursday, March 4, 2027"]
    expect tab.texts(css(".game-card .eyebrow > *")) == ["10:00 PM · Riverside", "Not marked yet"]
  })
}

test "it goes as soon as it's marked" {
  play(() => {
    (weekend, game) = late_game()
    wait_until(march(5, hour: 0, minute: 30))
    tab = weekend.ray.open_tab("/")
    expect tab.count(css(".game-card")) == 2
    weekend.league.mark(game, each(:played, :postponed))
    expect becomes_true(15s, () => tab.texts(css(".reason")) == ["May play: under appeal"])
    expect tab.count(css(".game-card")) == 1 and tab.count(css(".alert")) == 0
  })
}

test "a chosen date's board keeps just its own games, and isn't called Tonight if it lacks one" {
  play(() => {
    weekend = late_game().0
    wait_until(march(5, hour: 0, minute: 5))
    tab = weekend.ray.open_tab("/?date=2027-03-04")
    expect tab.texts(css(".reason")) == ["Sits out: game 1 of 2"] and tab.count(css(".alert")) == 0
    tab.click("Fri, Mar 5")
    expect tab.texts(css(".reason")) == ["May play: under appeal"] and tab.count(css(".alert")) == 0
    expect tab.texts(css("h1")) == ["Game night"]
    tab.click("Now")
    expect tab.count(css(".game-card")) == 2
  })
}

test "on a day with no games of its own, Tonight doesn't say that there are none while one is under way" {
  play(() => {
    (league, has_next) = (new_league(), each(true, false))
    _ = league.schedule(march(1, hour: 23))
    if has_next { _ = league.schedule(march(4)) }
    wait_until(march(2, hour: 0, minute: 5))
    tab = league.cora.open_tab("/")
    expect tab.texts(css("hgroup > *")) == ["Tonight", "Tuesday, March 2, 2027"]
    times = tab.texts(css(".game-card .when"))
    expect times.first() == "Mon, Mar 1, 11:00 PM · Riverside"
      and not tab.screen().contains("No games")
    expect times.get(1) == (if has_next { some("Thu, Mar 4, 7:00 PM · Riverside") } else { none })
  })
}
