import test_tabs { css }
import server/scenarios { becomes_true, wait }
import ./account { joined }
import ./appeals { appeal_as, decide_as }
import ./fixture { march, new_league, wait_until }
import ./main { play }
import ./players { add_player }
import ./reporting
import ./rulings { hand_down, slashing }
import ./scheduling
import ./weekend { sam_given, thursday_noon }

with scenarios, test_tabs

test "tonight's board and the game's sheet show who is out, and follow an appeal" {
  play(() => {
    league = new_league()
    sam = add_player(league.rita, league.otters, "Sam", 4)
    for (name, number) in [("Joe", 30), ("Abe", 2)] {
      _ = add_player(league.rita, league.herons, name, number)
    }

    number = hand_down(league.rita, league.eli, slashing(3))
    _ = hand_down(league.rita, sam, slashing(1))
    league.play_on(1)
    _ = league.schedule(march(2))
    wait_until(march(2, hour: 17))

    tab = joined("referee").open_tab("/")
    expect tab.texts(css("h1")) == ["Tonight"]
    expect tab.texts(css(".tally")) == ["Nobody out", "1 out"]
    expect tab.texts(css(".flags strong")) == ["Eli"] and tab.is_visible("Sits out: game 2 of 3")
    expect tab.texts(css(".open-cases .count small")) == ["2 games left"]

    appeal_as(league.cora, number)
    expect becomes_true(15s, () => tab.is_visible("May play: under appeal"))
    expect tab.texts(css(".tally")) == ["Nobody out", "Nobody out"]
    expect league.noah.open_tab("/").has_text(css(".to-hear"), "1 open appeal: case 1")
    expect league.rita.open_tab("/").count(css(".to-hear")) == 0

    decide_as(league.noah, number, :uphold)
    tab.click("Mon, Mar 1")
    expect tab.texts(css(".reason")) == ["Sat out: game 1 of 1", "Sat out: game 1 of 3"]
    tab.click("Now")
    tab.click("Otters at Herons")
    expect tab.texts(css(".cleared a")) == ["Sam", "Abe", "Joe"]
    expect tab.texts(css(".flags strong")) == ["Eli"]
  })
}

test "an unmarked game holds a player out, and the board says why" {
  play(() => {
    league = new_league()
    _ = hand_down(league.rita, league.eli, slashing(1))
    (first, _) = (league.schedule(march(1)), league.schedule(march(3)))
    wait_until(march(2))
    tab = league.cora.open_tab("/")
    expect tab.texts(css("h1")) == ["No games tonight. Next up:"]
    expect tab.has_text(css(".alert"), "1 earlier game isn't marked yet")
    expect tab.is_visible("Out until earlier games are marked as played")
    expect tab.texts(css(".tally")) == ["Nobody out", "1 out"]
    league.mark(first, :played)
    expect becomes_true(15s, () => tab.texts(css(".tally")) == ["Nobody out", "Nobody out"])
    expect tab.count(css(".alert")) == 0
  })
}

test "a board that's left open offers Mark played once the game begins" {
  play(() => {
    league = new_league()
    _ = league.schedule(march(1))
    wait_until(march(1, hour: 18))
    wait(58m)
    tab = league.rita.open_tab("/")
    expect not tab.is_visible("Mark played")
    wait(3m)
    expect tab.count(css(".alert")) == 0  // Tonight's game isn't overdue.
    tab.click("Mark played: Otters at Herons, Mon, Mar 1, 7:00 PM")
    expect tab.is_visible("Played")
  })
}

test "Tonight lists what's waiting, and tells each commissioner which of it is theirs to decide" {
  play(() => {
    weekend = thursday_noon()
    league = weekend.league
    both = [copy weekend.sam, copy league.eli]
    numbers = both.map(player => hand_down(league.rita, player, slashing(2)))
    for number in numbers { appeal_as(league.cora, number) }
    wait_until(march(5, hour: 21))
    for player in both {
      _ = weekend.ray.send(Server.reporting.report(player, weekend.incident(5)))
    }

    to_decide = "You can rule on 2 match penalties: penalty 1, penalty 2"
    tab = league.noah.open_tab("/")
    expect tab.texts(css(".alert")) == [to_decide, "You can hear 2 open appeals: case 1, case 2"]
    expect league.rita.open_tab("/").texts(css(".alert")) == [to_decide]
    expect league.hank.open_tab("/").count(css(".alert")) == 0

    expect tab.texts(css(".open-cases :is(h2, p, a, .count)")) == [
      "Out until a ruling", "Sam Hill", "0 games sat out", "Eli", "0 games sat out",
      "Suspended now", "Nobody.",
      "Under appeal", "Eli", "2 games left", "Sam Hill", "2 games left",
    ]
    (link, page) = each(
      (css(".alert a", text: "penalty 2"), "/penalties/2"),
      (css(".alert a", text: "case 2"), "/cases/2"),
      (css(".open-cases:nth-child(2) li:first-child a"), "/penalties/1"),
      (css(".open-cases:last-child li:first-child a"), "/cases/2"),
    )
    tab.click(link)
    expect tab.address() == page
  })
}

test "a postponed game's sheet leads to its make-up, which takes its place on the board" {
  play(() => {
    weekend = sam_given(1)
    (league, friday) = (weekend.league, weekend.game(5))
    league.mark(friday, :postponed)
    make_up = league.rita.send(Server.scheduling.add_make_up(friday, march(6, hour: 14)))
    tab = weekend.ray.open_tab(weekend.sheet_page(5))
    expect tab.has_text(css("main"), "This game was postponed, so it counts toward no suspension.")
    tab.click("See its make-up")
    expect tab.address() == "/games/{make_up}"

    tab.visit("/?date=2027-03-06")
    expect tab.texts(css(".game-card :is(.eyebrow > *, .reason)")) == [
      "2:00 PM · Riverside",
      "Make-up",
      "Sits out: game 1 of 1",
      "7:00 PM · Riverside",
      "Scheduled",
      "Out until earlier games are marked as played",
    ]
  })
}
