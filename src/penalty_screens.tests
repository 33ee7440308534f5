import calls { Edit }
import test_tabs { css }
import server/scenarios { becomes_true }
import ./account { joined }
import ./appeals { appeal_as }
import ./fixture { march, wait_until }
import ./main { play }
import ./pages { games_listed }
import ./people { Invitation, TiesDetails, id_of, invited, official_of }
import ./reporting { withdraw_as }
import ./rulings { hand_down, rule_as, slashing }
import ./weekend { friday_night, rays_account, thursday_noon }

with scenarios, test_tabs

test "a referee finds a player, chooses one of their games that has begun, and reports them" {
  play(() => {
    weekend = friday_night()
    tab = weekend.ray.open_tab(each("/", "/cases"))
    tab.click("Report a match penalty")
    tab.type("Name, number or club", "herons 9")
    tab.press("enter")
    expect tab.count(css("option")) == 2
    tab.type("Game", weekend.game(5))
    tab.type("Offence", "Spearing")
    tab.type("Account of what happened", " ")
    tab.click("Report penalty")
    expect tab.is_visible("Say what happened, in up to 5,000 characters.")

    tab.type("Account of what happened", "He speared the goalie.")
    tab.click("Report penalty")
    expect tab.address() == "/penalties/1" and tab.texts(css("h1")) == ["Spearing"]
    expect tab.texts(css("blockquote")) == ["He speared the goalie."]
  })
}

test "Tonight offers a report only to referees" {
  play(() => {
    league = friday_night().league
    for person in [copy league.rita, copy league.cora, copy league.admin, joined("fan")] {
      expect not person.open_tab("/").is_visible("Report a match penalty")
    }
  })
}

test "a player's page offers a report only to a referee from another club" {
  play(() => {
    weekend = friday_night()
    (page, hal) = ("/players/{weekend.sam}", official_of(weekend.league.herons, "hal", :referee))
    expect weekend.ray.open_tab(page).is_visible("Report a match penalty")
    expect not weekend.league.rita.open_tab(page).is_visible("Report a match penalty")
    expect not hal.open_tab(page).is_visible("Report a match penalty")
    expect hal.open_tab("{page}/report").has_text(css(".alert"), "involves your own club")
  })
}

test "a commissioner reads a penalty, suspends the player for it, and sees its games on the case" {
  play(() => {
    weekend = friday_night()
    _ = weekend.report(5)
    weekend.play([5, 6, 7])
    wait_until(march(8, hour: 10))
    tab = weekend.league.rita.open_tab("/games/{weekend.game(12)}")
    expect tab.texts(css(".reason")) == ["Out until a ruling"]
    tab.click(css(".flags a"))
    expect tab.texts(css(".sat-out small")) == ["Sat, Mar 6, 7:00 PM", "Sun, Mar 7, 7:00 PM"]
    expect tab.texts(css("blockquote")) == [rays_account]
    expect tab.is_visible("It can be ruled on by noah or rita.")
    fan = joined("fan").open_tab("/penalties/1")
    expect fan.count(css("blockquote")) == 0 and fan.count(css("main button")) == 0

    tab.click("Suspend for it")
    tab.click("Suspend")
    expect tab.address() == "/cases/1" and tab.texts(css("h1")) == ["Intent to injure"]
    expect tab.texts(css(".verdict")) == ["Counted", "Sat out but not counted"]
    expect tab.texts(css(".history p"))
      == ["ray reported a match penalty", "rita gave a suspension of 1 game"]
    expect tab.texts(css("blockquote")) == [rays_account]
    tab.click("From penalty 1")
    expect tab.is_visible("Suspended")
      and tab.is_visible("case 1")
      and tab.count(css("main button")) == 0
    tab.visit("/games/{weekend.game(7)}")
    expect tab.texts(css(".reason")) == ["Sat out: a match penalty was open"]
  })
}

test "a commissioner dismisses a penalty, with reasons" {
  play(() => {
    weekend = friday_night()
    tab = weekend.league.rita.open_tab("/penalties/{weekend.report(5)}")
    expect tab.is_visible("No games have gone to this penalty.")
    tab.click("Dismiss")
    tab.type("Reasons", "He slipped.")
    tab.click("Dismiss penalty")
    expect tab.is_visible("Dismissed")
      and tab.texts(css("blockquote")) == [rays_account, "He slipped."]
  })
}

test "once its referee withdraws it, a ruling from a page that was opened earlier is refused" {
  play(() => {
    weekend = friday_night()
    rita = weekend.league.rita.open_tab("/penalties/{weekend.report(5)}")
    rita.click("Suspend for it")
    ray = weekend.ray.open_tab("/penalties/1")
    ray.click("Withdraw penalty")
    ray.click("Withdraw")
    expect ray.is_visible("Withdrawn")
    rita.click("Suspend")
    expect rita.screen().contains("This penalty has already ended.")
    expect weekend.standing().ledgers.is_empty()
  })
}

test "a penalty and an appeal each name the commissioners who can decide them, and can sign in" {
  play(() => {
    weekend = thursday_noon()
    league = weekend.league
    ((_, olives_id), _) = (invited("olive", :commissioner), invited("abe", :commissioner))
    zed = Invitation { name: "zed", email: "zed@example.com", role: :commissioner }
    league.admin.send(Server.people.invite(zed))
    wait_until(march(5, hour: 21))
    _ = weekend.report(5)
    appeal_as(league.cora, hand_down(league.rita, league.eli, slashing(2, game: weekend.game(5))))

    (case, penalty) = (league.cora.open_tab("/cases/1"), weekend.ray.open_tab("/penalties/1"))
    expect case.is_visible("It can be heard by abe, noah, or olive.")
    expect penalty.is_visible("It can be ruled on by abe, noah, olive, or rita.")
    expect penalty.is_visible("Nobody who belongs to Herons or Otters can end this penalty.")

    league.admin.send(Server.people.set_disabled(olives_id, true))
    expect becomes_true(15s, () => case.is_visible("It can be heard by abe or noah."))
    expect becomes_true(15s, () => penalty.is_visible("It can be ruled on by abe, noah, or rita."))
  })
}

test "a penalty that nobody can rule on says so" {
  play(() => {
    weekend = friday_night()
    league = weekend.league
    tab = league.hank.open_tab("/penalties/{weekend.report(5)}")
    expect tab.has_text(css(".notice"), "involves your own club, Herons")
    for name in ["rita", "noah"] {
      ties = Edit.of(TiesDetails {}, TiesDetails { belongs_to: [league.otters] })
      _ = league.admin.send(Server.people.set_ties(id_of(league.admin, name), ties))
    }

    expect becomes_true(15s, () => tab.has_text(css(".notice"), "Nobody can rule on it. Ask the"))
    tab.visit("/penalties/7")
    expect tab.is_visible("There's no such penalty.")
  })
}

test "the board and the player's and club's pages say who is out until a ruling" {
  play(() => {
    weekend = friday_night()
    (league, number) = (weekend.league, weekend.report(5))
    tab = joined("fan").open_tab("/")
    expect tab.is_visible("Out until a ruling") and tab.texts(css(".open-cases a")) == ["Sam Hill"]
    expect tab.texts(css(".tally")) == ["Nobody out", "Nobody out"]
      and tab.count(css(".to-decide")) == 0
    tab.click("Sat, Mar 6")
    expect tab.texts(css(".reason")) == ["Out until a ruling"]
    tab.visit("/players/{weekend.sam}")
    expect tab.texts(css(".answer > *"))
      == ["Out until a ruling", "A match penalty is waiting for a commissioner."]
    tab.visit("/clubs/{league.herons}")
    expect tab.texts(css(".suspended .badge")) == ["Out until a ruling", "Open"]
    tab.close()

    weekend.play([5, 6, 7])
    wait_until(march(8, hour: 10))
    rita = league.rita.open_tab("/")
    expect rita.has_text(css(".to-decide"), "You can rule on 1 match penalty: penalty 1")
    expect rita.texts(css(".open-cases .count")) == ["2 games sat out"]
    _ = rule_as(league.rita, number, 3)
    rita.visit("/players/{weekend.sam}")
    expect rita.has_text(css(".answer"), "1 game left to sit out. Back on Sat, Mar 13")
    expect rita.texts(css(".count")) == ["2 served, 1 left", "2 games sat out"]
  })
}

test "everyone can find a penalty from Cases, and the form for a separate ruling points to it" {
  play(() => {
    weekend = friday_night()
    tab = joined("fan").open_tab("/cases")
    tab.click("Match penalties")
    expect tab.is_visible("Nobody has been reported.")
    tab.close()

    _ = weekend.report(5)
    weekend.play([5, 6])
    rita = weekend.league.rita.open_tab("/cases?show=penalties")
    expect rita.is_visible("1 game sat out") and rita.texts(css("td .badge")) == ["Open"]
    rita.click("Intent to injure")
    expect rita.address() == "/penalties/1"
    rita.visit("/players/{weekend.sam}/suspend")
    rita.click("rule on penalty 1")
    expect rita.address() == "/penalties/1"
  })
}

test "a player whose penalty is withdrawn during a game isn't said to have been suspended" {
  play(() => {
    weekend = friday_night()
    number = weekend.report(5)
    wait_until(march(6, minute: 30))
    withdraw_as(weekend.ray, number)
    tab = weekend.league.cora.open_tab("/players/{weekend.sam}")
    expect tab.texts(css(".answer > *"))
      == ["Sitting out", "Out for the rest of this game, which began before they were cleared."]
    expect tab.is_visible("Withdrawn")
  })
}

test "the pages follow a penalty that waits behind a suspension, and then becomes a case" {
  play(() => {
    weekend = friday_night()
    (league, page) = (weekend.league, "/players/{weekend.sam}")
    _ = weekend.report(5)
    _ = hand_down(league.rita, weekend.sam, slashing(2))
    earlier = weekend.ray.open_tab(page)
    expect earlier.texts(css(".answer p"))
      == ["2 games left to sit out. A match penalty is also waiting for a commissioner."]
    earlier.close()

    weekend.play([5, 6, 7, 12])
    wait_until(march(13, hour: 10))
    _ = rule_as(league.noah, 1, 3)
    tab = weekend.ray.open_tab(page)
    expect tab.texts(css(".answer p"))
      == ["2 games left to sit out. Their first game back isn't scheduled yet."]
    expect tab.is_visible("Penalty 1 · Mar 5, 2027 · Now case 2")

    tab.visit("/penalties/1")
    expect games_listed(tab) == ["Fri, Mar 12: Sat out"]
    expect tab.texts(css(".history li"))[0].starts_with("It happened in Otters at Herons")
    tab.visit("/cases/2")
    expect games_listed(tab).filter(line => line.ends_with("Counted")) == ["Fri, Mar 12: Counted"]
    expect tab.texts(css(".history li"))[0].starts_with("It happened in Otters at Herons")
    tab.visit("/cases/1")
    expect tab.texts(css(".history li"))[0] == "It happened away from a game."
  })
}
