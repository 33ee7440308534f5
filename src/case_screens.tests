import calls { Edit, Seen }
import test_tabs { css }
import server/scenarios { becomes_true, wait }
import ./account { joined }
import ./appeals { appeal_as, decide_as }
import ./fixture { march, new_league, wait_until }
import ./main { play }
import ./people { id_of }
import ./rulings { hand_down, slashing }
import ./cases
import ./scheduling

with scenarios, test_tabs

test "a case shows its count, each game's part in it, and its history" {
  play(() => {
    league = new_league()
    number = hand_down(league.rita, league.eli, slashing(5))
    league.play_on(1)
    league.mark(league.schedule(march(2)), :postponed)
    appeal_as(league.cora, number)
    league.play_on(3)
    decide_as(league.noah, number, :reduce(4))
    league.play_on(4)
    for day in [5, 6, 7] { _ = league.schedule(march(day)) }
    wait_until(march(5, hour: 20))

    tab = league.cora.open_tab("/cases")
    expect tab.is_visible("2 served, 2 left") and tab.is_visible("Serving")
    tab.click("Slashing")
    expect tab.texts(css(".stats dd")) == ["5 games, reduced to 4", "2", "2"]
    expect tab.count(css(".bead")) == 4 and tab.count(css(".bead.filled")) == 2
    expect tab.texts(css(".counted small")) == ["Mon, Mar 1, 7:00 PM", "Thu, Mar 4, 7:00 PM"]
    expect tab.texts(css(".verdict")) == [
      "Counted",
      "Didn't count: postponed",
      "Didn't count: during the appeal",
      "Counted",
      "Counts once it's marked as played",
      "Will count if it's played",
    ]
    expect tab.texts(css(".history p")) == [
      "rita gave a suspension of 5 games",
      "cora appealed, which paused the suspension",
      "noah reduced the suspension to 4 games",
    ]
    expect tab.texts(css("blockquote"))
      == ["The referee's report.", "He was playing the ball.", "I watched the video."]
    expect joined("fan").open_tab("/cases/1").count(css("blockquote")) == 0
  })
}

test "an empty book and a wrong case number are explained" {
  play(() => {
    tab = joined("fan").open_tab("/cases")
    expect tab.is_visible("Nobody has been suspended.")
    tab.visit("/cases/7")
    expect tab.is_visible("There's no such case.")
  })
}

test "a commissioner suspends, the coach appeals, and another commissioner reduces it" {
  play(() => {
    league = new_league()
    league.play_on(1)
    rita = league.rita.open_tab("/cases")
    rita.click("Suspend a player")
    rita.type("Name, number or club", "herons 9")
    rita.press("enter")
    rita.type("Offence", "High stick")
    rita.type("Games", "3")
    rita.click("Suspend")
    expect rita.address() == "/cases/1"
    expect rita.is_visible("Commissioners who belong to Herons or Otters can't decide this case.")

    cora = league.cora.open_tab("/cases/1")
    cora.click("Appeal")
    cora.type("Grounds", "It was an accident.")
    cora.click("File appeal")
    expect cora.is_visible("It can be heard by noah.")
    expect becomes_true(15s, () => rita.has_text(css(".notice"), "This is your own ruling"))
    expect not rita.is_visible("Decide appeal") and not rita.is_visible("Rescind")

    noah = league.noah.open_tab("/cases/1")
    noah.click("Decide appeal")
    noah.click("Reduce it")
    noah.type("New total, counting games already served", "2")
    noah.type("Reasons", "It was careless, but not meant.")
    noah.click("Record decision")
    expect noah.texts(css(".stats dd")) == ["3 games, reduced to 2", "0", "2"]
  })
}

test "a commissioner is told if the appeal is withdrawn while they write their decision" {
  play(() => {
    league = new_league()
    appeal_as(league.cora, hand_down(league.rita, league.eli, slashing(3)))
    (noah, cora) = (league.noah.open_tab("/cases/1"), league.cora.open_tab("/cases/1"))
    noah.click("Decide appeal")
    noah.click("Overturn it")
    noah.type("Reasons", "Wrong player.")
    cora.click("Withdraw appeal")
    cora.click("Withdraw")
    wait(15s)
    for _ in 0..2 { noah.click("Record decision") }
    expect noah.is_visible("This suspension's one appeal has already ended.")
    expect noah.value("Reasons") == "Wrong player." and league.progress(1).left == 3
  })
}

test "a player is suspended once, whatever the network does, and the ruling can be rescinded" {
  play(() => {
    league = new_league()
    tab = league.rita.open_tab("/players/{league.eli}/suspend")
    tab.type("Offence", "Abuse of an official")
    tab.set_network(each(:lost_request(1), :lost_reply(1), :repeat(5s)))
    tab.click("Suspend")
    wait(45s)
    expect league.rita.send(Server.cases.list()).size == 1

    tab.set_network(:ok)
    tab.click("Rescind")
    tab.type("Reasons", "Wrong player.")
    tab.click("Rescind ruling")
    expect tab.is_visible("Rescinded") and tab.texts(css("blockquote")) == ["Wrong player."]
  })
}

test "a commissioner with a conflict gets no form, and an appeal that nobody can hear says so" {
  play(() => {
    league = new_league()
    tab = league.hank.open_tab("/players/{league.eli}/suspend")
    expect tab.has_text(css(".alert"), "your own club, Herons") and tab.count(css("form")) == 0

    appeal_as(league.cora, hand_down(league.rita, league.eli, slashing(3)))
    league.admin.send(Server.people.set_disabled(id_of(league.admin, "noah"), true))
    tab.visit("/cases/1")
    expect tab.has_text(css(".notice"), "No commissioner is free to hear it.")
  })
}

test "a commissioner who is about to rule sees the player's earlier cases, newest first" {
  play(() => {
    league = new_league()
    for length in [1, 3] { _ = hand_down(league.rita, league.eli, slashing(length)) }
    tab = league.noah.open_tab("/players/{league.eli}/suspend")
    expect tab.texts(css(".list small")) == ["Mar 1, 2027 · 3 games", "Mar 1, 2027 · 1 game"]
    expect tab.texts(css(".list .badge")) == ["Next to serve", "Serving"]
  })
}

test "a ruling names the game that its form showed, even if another begins while it's written" {
  play(() => {
    league = new_league()
    league.play_on(1)
    _ = league.rita.send(Server.scheduling.add(league.herons, league.snipes, march(2)))
    wait_until(march(2, hour: 18))
    wait(58m)
    tab = league.rita.open_tab("/players/{league.eli}/suspend")
    tab.type("Offence", "High stick")
    wait(4m)
    tab.click("Suspend")
    expect tab.is_visible("Commissioners who belong to Herons or Otters can't decide this case.")
  })
}

test "a ruling is refused if its game is removed while it's written" {
  play(() => {
    league = new_league()
    _ = league.schedule(march(1, hour: 1))
    game = league.rita.send(Server.scheduling.add(league.herons, league.snipes, march(1, hour: 3)))
    tab = league.rita.open_tab("/players/{league.eli}/suspend")
    tab.type("Offence", "High stick")
    league.noah.send(Server.scheduling.remove(Seen.of(league.game(game).version)))
    wait(15s)
    tab.click("Suspend")
    expect league.rita.send(Server.cases.list()).is_empty()
    expect tab.value("Offence") == "High stick"
  })
}

type Meanwhile = another_begins | another_is_entered | postponed | moved | removed

test "whatever happens to the schedule meanwhile, a ruling has the game that was chosen" {
  play(() => {
    league = new_league()
    [older, latest, _] = [1, 2, 5].map(hour => league.schedule(march(1, hour: hour))) else never
    wait(55m)
    tab = league.rita.open_tab("/players/{league.eli}/suspend")
    chosen = each(latest, older, "")
    if chosen != latest { tab.type("Where it happened", chosen) }
    tab.type("Offence", "High stick")

    (meanwhile, game) =
      (each(Meanwhile.all), league.game(if chosen == older { older } else { latest }))
    match meanwhile {
      :another_begins => wait(6m)
      :another_is_entered => _ = league.schedule(march(1, hour: 3))
      :postponed => league.mark(game.id, :postponed)
      :moved => _ = league.noah.send(Server.scheduling.move(game.id, Edit.of(game.slot, march(9))))
      :removed => league.noah.send(Server.scheduling.remove(Seen.of(game.version)))
    }

    wait(15s)
    tab.click("Suspend")
    if chosen == game.id and meanwhile is :moved | :removed {
      expect league.rita.send(Server.cases.list()).is_empty()
    } else {
      expect (league.rita.send(Server.cases.one(1)).incident?.id else "") == chosen
    }
  })
}

test "a ruling can name a game from early in the season" {
  play(() => {
    league = new_league()
    _ = league.rita.send(Server.scheduling.add(league.herons, league.snipes, march(1)))
    for day in 2..=13 { _ = league.schedule(march(day)) }
    wait_until(march(13, hour: 22))
    tab = league.rita.open_tab("/players/{league.eli}/suspend")
    tab.type("Where it happened", "Mar 1, 2027: Snipes at Herons")
    tab.type("Offence", "High stick")
    tab.click("Suspend")
    expect tab.is_visible("Commissioners who belong to Herons or Snipes can't decide this case.")
  })
}
