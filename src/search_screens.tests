// A search opens its first offer on Enter, so that has to be the player who was asked for.
import test_tabs { BrowserTab, css }
import server/scenarios
import ./main { play }
import ./players { add_player, seen_player }
import ./rulings { hand_down, slashing }
import ./weekend { Weekend, thursday_noon }

with scenarios, test_tabs

table Search | screen: Str {
  check      | ""
  suspend    | "/suspend"
  report     | "/report"
}

// Returns a tab that has this search open, and the label of its field.
fn open_search(weekend: Weekend, search: Search) -> (BrowserTab, Text) {
  if search is :check { return (weekend.ray.open_tab("/"), "Check a player") }
  tab = if search is :suspend {
    weekend.league.rita.open_tab("/cases")
  } else {
    weekend.ray.open_tab("/")
  }

  tab.click(if search is :suspend { "Suspend a player" } else { "Report a match penalty" })
  (tab, "Name, number or club")
}

// The jersey numbers of those who are offered.
fn offered(tab: BrowserTab, field: Str, typed: Str) -> List<Text> {
  tab.type(field, typed)
  tab.texts(css("[role=option] .jersey"))
}

test "a whole name comes first, and then names with a word that begins that way" {
  play(() => {
    (weekend, search) = (thursday_noon(), each(Search.check, :suspend, :report))
    (admin, herons) = (copy weekend.league.admin, weekend.league.herons)
    dan = add_player(admin, herons, "Dan Hill", 1)
    _ = add_player(admin, herons, "Brendan Hill", 2)
    _ = add_player(admin, herons, "Cody Daniel Hill", 3)
    _ = hand_down(weekend.league.rita, dan, slashing(2))
    is_released = each(false, true)
    if is_released { admin.send(Server.players.release(seen_player(admin, dan))) }

    (tab, field) = open_search(weekend, search)
    expect offered(tab, field, "dan hill") == ["1", "3", "2"]
    expect offered(tab, field, "dan") == ["3", "1", "2"]
    expect offered(tab, field, " DANhill") == ["1"]
    tab.type(field, "Dan Hill")
    tab.press("enter")
    expect tab.address() == "/players/{dan}{search.screen}"
  })
}
