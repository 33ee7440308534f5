import test_tabs { css }
import server/scenarios { wait }
import ./account { joined }
import ./appeals { appeal_as }
import ./fixture { march, new_league, wait_until }
import ./main { play }
import ./players { add_player }
import ./rulings { hand_down, slashing }

with scenarios, test_tabs

test "a club sees who is out, how many games are left, which have counted and when they're back" {
  play(() => {
    league = new_league()
    abe = add_player(league.rita, league.herons, "Abe", 2)
    joe = add_player(league.rita, league.herons, "Joe", 30)
    _ = add_player(league.rita, league.herons, "Ned", 11)
    for length in [1, 2, 2] { _ = hand_down(league.rita, league.eli, slashing(length)) }
    _ = hand_down(league.rita, joe, slashing(9))
    appeal_as(league.cora, hand_down(league.rita, abe, slashing(2)))
    for day in [1, 2] { league.play_on(day) }
    league.mark(league.schedule(march(3)), :postponed)
    for day in [4, 5, 6, 8] { _ = league.schedule(march(day)) }

    tab = league.cora.open_tab("/clubs")
    expect tab.texts(css(".tiles .badge")) == ["Your club", "2 sitting out", "1 on appeal"]
    expect tab.texts(css(".tiles .end")) == ["4 players", "0 players", "0 players"]
    tab.click("Herons")
    expect tab.is_visible("Otters at Herons, Thu, Mar 4, 7:00 PM")
    expect tab.texts(css(".suspended h3")) == ["Eli", "Joe", "Abe"]
    expect tab.texts(css(".outlook")) == [
      "3 games left to sit out. Back on Mon, Mar 8, if the schedule holds.",
      "7 games left to sit out. Their first game back isn't scheduled yet.",
      "Free to play until the appeal is decided.",
    ]
    expect tab.texts(css(".case-ledger .count"))
      == ["1 served, 1 left", "0 served, 2 left", "2 served, 7 left", "0 served, 2 left"]
    expect tab.texts(css(".counted small"))
      == ["Tue, Mar 2, 7:00 PM", "Mon, Mar 1, 7:00 PM", "Tue, Mar 2, 7:00 PM"]
    expect tab.texts(css("tbody td:last-child"))
      == ["May play on appeal", "Sitting out", "May play", "Sitting out"]

    tab.visit("/clubs/{league.snipes}")
    expect tab.is_visible("Nobody is sitting out.") and tab.is_visible("No games are coming up.")
  })
}

test "a referee looks a player up, and gets an answer and their record" {
  play(() => {
    league = new_league()
    for length in [1, 2] { _ = hand_down(league.rita, league.eli, slashing(length)) }
    league.play_on(1)
    tab = joined("referee").open_tab("/")
    tab.type("Check a player", "eli")
    tab.press("enter")
    expect tab.texts(css(".answer strong")) == ["Sitting out"]
    expect tab.texts(css(".case-ledger .count")) == ["0 served, 2 left", "1 served"]
    expect not tab.is_visible("Suspend") and not tab.is_visible("Change Eli")
    expect league.noah.open_tab(tab.address()).is_visible("Suspend")
    expect not league.hank.open_tab(tab.address()).is_visible("Suspend")
  })
}

test "an admin adds players, corrects one, moves them and releases them" {
  play(() => {
    league = new_league()
    tab = league.admin.open_tab("/clubs/{league.herons}")
    tab.click("Add players")
    tab.type("Name", "Abe")
    tab.type("Number", "9")
    tab.click("Add to roster")
    expect tab.is_visible("Eli wears that number.")
    tab.type("Number", "2")
    tab.click("Add to roster")
    tab.click("Done")
    expect tab.texts(css("tbody a")) == ["Abe", "Eli"]

    tab.click("Abe")
    tab.click("Change Abe")
    tab.click("Edit name or number")
    tab.type("Name", "Abel")
    tab.type("Number", "3")
    tab.click("Save")
    expect tab.texts(css(".masthead .jersey")) == ["3"]
    tab.click("Change Abel")
    tab.click("Move to a club")
    tab.type("New club", "Otters")
    tab.type("New number", "9")
    tab.click("Move")
    tab.click("Change Abel")
    tab.click("Release from roster")
    tab.click("Release")
    expect tab.is_visible("Released by Otters") and tab.is_visible("Not on a roster")
  })
}

test "a paused suspension isn't among the games left to sit, and no future game is promised to it" {
  play(() => {
    league = new_league()
    appeal_as(league.cora, hand_down(league.rita, league.eli, slashing(4)))
    _ = hand_down(league.rita, league.eli, slashing(1))
    for day in [1, 2] { _ = league.schedule(march(day)) }
    tab = league.cora.open_tab("/clubs/{league.herons}")
    expect tab.texts(css(".outlook"))
      == ["1 game left to sit out. Back on Tue, Mar 2, if the schedule holds."]
    expect tab.texts(css(".verdict")) == ["Will count if it's played"]
  })
}

test "an appeal after the face-off doesn't clear a player for the game that they're sitting out" {
  play(() => {
    league = new_league()
    number = hand_down(league.rita, league.eli, slashing(2))
    game = league.schedule(march(1))
    wait_until(march(1))
    wait(1m)
    appeal_as(league.cora, number)

    tab = joined("referee").open_tab("/")
    expect tab.texts(css(".reason")) == ["Sits out: game 1 of 2"]
    tab.visit("/players/{league.eli}")
    expect tab.texts(css(".answer strong")) == ["Sitting out"]
    tab.visit("/clubs/{league.herons}")
    expect tab.texts(css(".outlook"))
      == ["Out for the rest of this game, which began while they were suspended."]
    tab.visit("/clubs")
    expect tab.texts(css(".tiles .badge")) == ["1 sitting out"]

    wait(2h)
    league.mark(game, :played)
    tab.visit("/players/{league.eli}")
    expect tab.texts(css(".answer strong")) == ["May play on appeal"]
    expect league.verdicts(number) == [(1, :counted(1))]
  })
}
