import calls { Edit }
import test_tabs { css }
import server/scenarios { TestClient }
import ./account { joined, signed_in }
import ./clubs { add_club }
import ./fixture { march }
import ./main { play }
import ./players { seen_player }
import ./scheduling
import ./weekend { thursday_noon }

// The newest entries, as the screen words them.
pub fn latest(reader: TestClient, count: Int) -> List<Text> {
  reader.send(Server.log.newest(none)).entries[..count].map(entry => "{entry.name} {entry.text}")
}

test "the log shows who did what, newest first, a page at a time" with scenarios, test_tabs {
  play(() => {
    (admin, ann) = (signed_in("admin"), joined("ann"))
    for number in 1..=52 { _ = add_club(admin, "Club {number}") }
    tab = ann.open_tab("/log")
    expect tab.count(css(".log li")) == 50
    expect tab.texts(css(".log p"))[0] == "Admin added the club Club 52"

    // A scene starts at 9:00 UTC.
    expect tab.texts(css(".log small"))[0].starts_with("Mar 1, 2027, 4:00")
    tab.click("Older entries")
    expect tab.texts(css(".log p"))[0] == "Admin added the club Club 2"
  })
}

test "the log says what was done to a player and to a game" with scenarios {
  play(() => {
    weekend = thursday_noon()
    (league, rita, sam) = (weekend.league, copy weekend.league.rita, weekend.sam)
    league.edit_player(rita, sam, "Samuel Hill", 12)
    rita.send(Server.players.move(seen_player(rita, sam), league.snipes, 3))
    rita.send(Server.players.release(seen_player(rita, sam)))
    _ = rita.send(Server.scheduling.move(weekend.game(12), Edit.of(march(12), march(12, hour: 20))))
    rita.send(Server.scheduling.remove(weekend.seen(13)))
    expect latest(weekend.ray, 6).reversed() == [
      "rita renamed Sam Hill to Samuel Hill",
      "rita gave Samuel Hill number 12",
      "rita moved Samuel Hill to Snipes",
      "rita released Samuel Hill from Snipes",
      "rita moved Otters at Herons (Mar 12, 2027 at 7:00 PM) to Mar 12, 2027 at 8:00 PM, at Riverside",
      "rita removed Otters at Herons (Mar 13, 2027 at 7:00 PM)",
    ]
  })
}
