// Follows README.md's example step by step, so that it goes on working as it's shown.
import test_tabs { css, open_tab }
import server/scenarios { becomes_true, checkpoint }
import ./account { mailed_code, sign_in_by_form }
import ./main { play }
import ./pages { games_listed }

with scenarios, test_tabs

test "an empty book comes to have a player who is out on Tonight, and a game that counts" {
  play(() => {
    (tab, since) = (open_tab("/"), checkpoint())
    sign_in_by_form(tab, "admin", "a-password")

    tab.click("Clubs")
    for club in ["Herons", "Otters"] {
      tab.click("Add club")
      tab.type("Name", club)
      tab.type("Home arena", "Riverside")
      tab.click("Save club")
    }

    tab.click("Herons")
    tab.click("Add players")
    tab.type("Name", "Sam Hill")
    tab.type("Number", "9")
    tab.click("Add to roster")
    tab.click("Done")

    tab.click("People")
    tab.click("Invite someone")
    tab.type("Their name", "Rita")
    tab.type("Their email", "rita@example.com")
    tab.type("Their role", "commissioner")
    tab.click("Invite")

    tab.visit("/reset#{mailed_code("rita", since)}")
    tab.type("Password", "ritas-password")
    tab.click("Set password")
    tab.click("Sign in with it")
    sign_in_by_form(tab, "rita", "ritas-password")

    tab.click("Cases")
    tab.click("Suspend a player")
    tab.type("Name, number or club", "Sam")
    tab.press("enter")
    tab.type("Offence", "Slashing")
    tab.type("Games", "2")
    tab.click("Suspend")

    // A scene begins at 4 AM on March 1.
    tab.click("Schedule")
    tab.click("Add game")
    tab.type("Home club", "Herons")
    tab.type("Visiting club", "Otters")
    tab.type("Date", "2027-03-01")
    tab.type("Time (Eastern)", "04:02")
    tab.click("Save game")

    tab.click("Tonight")
    expect tab.texts(css(".tally")) == ["Nobody out", "1 out"]
    expect tab.texts(css(".reason")) == ["Sits out: game 1 of 2"]

    expect becomes_true(3m, () => tab.is_visible("Mark played"))
    tab.click("Mark played: Otters at Herons, Mon, Mar 1, 4:02 AM")
    expect tab.texts(css(".reason")) == ["Sat out: game 1 of 2"]
    tab.click(css(".flags a"))
    expect games_listed(tab) == ["Mon, Mar 1, 4:02 AM: Counted"]
    expect tab.texts(css(".stats dd")) == ["2 games", "1", "1"]
  })
}
