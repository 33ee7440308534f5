// A player who has games left can't shed them by getting a second entry, or a teammate's.
import test_tabs { css }
import server/scenarios
import ./appeals { appeal_as }
import ./fixture { League, march, new_league }
import ./main { play }
import ./players { add_player, seen_player }
import ./rulings { at_stage, hand_down, slashing }
import ./standings { Standing }

with scenarios

fn standing_of(league: League, id: Str) -> Standing {
  copy league.cora.send(Server.standings.player(id)).standing
}

type Situation = sitting_out | under_appeal | released

test "nobody is added or renamed under the name of a player who has games left" {
  play(() => {
    league = new_league()
    sam = league.add_sam()
    number = hand_down(league.rita, sam, slashing(2))
    situation = each(Situation.sitting_out, :under_appeal, :released)
    if situation is :under_appeal { appeal_as(league.cora, number) }
    if situation is :released {
      league.admin.send(Server.players.release(seen_player(league.admin, sam)))
    }

    whose = if situation is :released { "released by" } else { "of" }
    reason = "Sam Hill, {whose} Herons, has games left. If it's the same person, move them instead. If not, add something to the name, such as an initial."
    for name in ["sam  HILL", "SamHill", " Sam\u{a0}Hill "] {
      expect league.refusal(() => { _ = add_player(league.admin, league.otters, name, 9) })
        == reason
    }

    for officer in [copy league.admin, copy league.rita, copy league.hank] {
      expect league.refusal(() => league.edit_player(officer, league.eli, "Sam Hill", 4)) == reason
    }

    _ = add_player(league.admin, league.otters, "Sam Hill Jr.", 9)
  })
}

test "the name is free again once the last game has counted" {
  play(() => {
    league = new_league()
    _ = hand_down(league.rita, league.add_sam(), slashing(2))
    league.play_on(2)
    expect league
      .refusal(() => { _ = add_player(league.admin, league.otters, "Sam Hill", 9) })
      .contains("Herons")
    league.play_on(3)
    _ = add_player(league.admin, league.otters, "Sam Hill", 9)
  })
}

test "a namesake stays, and a commissioner leaves their own suspended player's entry alone" {
  play(() => {
    league = new_league()
    (admin, hank) = (copy league.admin, copy league.hank)
    namesake = add_player(admin, league.otters, "Sam Hill", 5)
    sam = league.add_sam()
    _ = hand_down(league.rita, sam, slashing(2))
    expect standing_of(league, namesake).availability is :may_play
    league.edit_player(admin, namesake, "Sam Hill", 6)
    expect standing_of(league, namesake).player.number == 6

    for (name, number) in [("Samuel Hill", 9), ("Sam Hill", 10)] {
      expect league.refusal(() => league.edit_player(hank, sam, name, number))
        == "Sam Hill has games left, so someone else has to change the name or number of your own club's player."
    }

    league.edit_player(hank, league.eli, "Elijah", 10)
    league.edit_player(admin, sam, "Samuel Hill", 9)
    standing = standing_of(league, sam)
    expect standing.player.name == "Samuel Hill" and standing.games_to_sit == 2
  })
}

test "both forms say whose name it is, and take it with an initial" with test_tabs {
  play(() => {
    league = new_league()
    _ = hand_down(league.rita, league.add_sam(), slashing(2))
    tab = league.rita.open_tab("/clubs/{league.otters}")
    tab.click("Add players")
    tab.type("Name", "Sam Hill")
    tab.type("Number", "9")
    tab.click("Add to roster")
    expect tab.has_text(css("dialog"), "Sam Hill, of Herons, has games left.")
    tab.type("Name", "Sam T. Hill")
    tab.click("Add to roster")
    expect tab.is_visible("Added to the roster.")

    tab.visit("/players/{league.eli}")
    tab.click("Change Eli")
    tab.click("Edit name or number")
    tab.type("Name", "Sam Hill")
    tab.click("Save")
    expect tab.has_text(css("dialog"), "Sam Hill, of Herons, has games left.")
  })
}

test "an invisible character doesn't give a released player a clean record" {
  play(() => {
    league = new_league()
    (admin, sam) = (copy league.admin, league.add_sam())
    number = hand_down(league.rita, sam, slashing(1))
    admin.send(Server.players.release(seen_player(admin, sam)))
    hidden = each("\u{200b}", "\u{200e}", "\u{2060}", "\u{ad}")
    for name in [
      "{hidden}Sam Hill",
      "Sam Hi{hidden}ll",
      "Sam Hill{hidden}",
      "\u{202a}Sam Hill\u{202c}",
    ] {
      expect league
        .refusal(() => { _ = add_player(admin, league.herons, name, 9) })
        .contains("has games left")
      expect league
        .refusal(() => league.edit_player(admin, league.eli, name, 4))
        .contains("has games left")
    }

    league.rita.send(
      Server.rulings.rescind(at_stage(number, :unchallenged), "It was another player.")
    )
    _ = add_player(admin, league.herons, "Sam Hill", 9)
  })
}
