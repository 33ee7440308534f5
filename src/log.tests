import test_tabs { css }
import server/scenarios { TestClient }
import ./account { joined, signed_in }
import ./clubs { add_club }
import ./main { play }

// The newest entries, as the screen words them.
pub fn latest(reader: TestClient, count: Int) -> List<Text> {
  reader.send(Server.log.newest(none)).entries[..count].map(entry => "{entry.name} {entry.text}")
}

test "the log shows who did what, newest first, a page at a time" with scenarios, test_tabs {
  play(() => {
    (admin, ann) = (signed_in("admin"), joined("ann"))
    for number in 1..=52 { _ = add_club(admin, "Club {number}") }
    tab = ann.open_tab("/log")
    expect tab.count(css(".log li")) == 50
    expect tab.texts(css(".log p"))[0] == "Admin added the club Club 52"

    // A scene starts at 9:00 UTC.
    expect tab.texts(css(".log small"))[0].starts_with("Mar 1, 2027, 4:00")
    tab.click("Older entries")
    expect tab.texts(css(".log p"))[0] == "Admin added the club Club 2"
  })
}
