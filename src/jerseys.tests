// A sheet is the record of that night's roster, so it keeps the numbers that were worn.
import calls { Seen }
import test_tabs { BrowserTab, css }
import server/backend
import server/scenarios
import ./fixture { march, try_change, wait_until }
import ./league { Game, Player, Stay }
import ./main { play }
import ./players
import ./players { seen_player }
import ./sheets
import ./standings
import ./state { State, now, small_league }
import ./weekend { sam_given }

with scenarios, test_tabs

// The numbers of those who are out.
fn out_on(tab: BrowserTab, page: Str) -> List<Text> {
  tab.visit(page)
  tab.texts(css(".flags .jersey"))
}

test "a sheet gives the last number that the player had in that stay with the club" {
  play(() => {
    weekend = sam_given(2)
    (league, friday, sunday) = (weekend.league, weekend.sheet_page(5), weekend.sheet_page(7))
    weekend.play([5])
    wait_until(march(6, hour: 10))
    weekend.move_sam(league.snipes, number: 4)
    tab = weekend.ray.open_tab("/players/{weekend.sam}")
    expect tab.texts(css(".masthead .jersey")) == ["4"]
    expect out_on(tab, friday) == ["9"] and tab.texts(css(".cleared span")) == ["4"]
    expect out_on(tab, "/?date=2027-03-05") == ["9"]

    wait_until(march(7, hour: 10))
    weekend.move_sam(league.herons, number: 12)
    expect out_on(tab, friday) == ["9"] and out_on(tab, sunday) == ["12"]
    tab.close()
    wait_until(march(8))
    league.edit_player(league.admin, weekend.sam, "Sam Hill", 13)
    next_day = weekend.ray.open_tab("/")
    expect out_on(next_day, friday) == ["9"] and out_on(next_day, sunday) == ["13"]
  })
}

test "a release ends a stay too, and the sheet stays in the order of the numbers that were worn" {
  play(() => {
    weekend = sam_given(1)
    (league, admin) = (weekend.league, copy weekend.league.admin)
    weekend.play([5, 6])
    admin.send(Server.players.release(seen_player(admin, weekend.sam)))
    league.edit_player(admin, weekend.sam, "Sam Hill", 1)
    if each(false, true) {
      wait_until(march(7, hour: 10))
      weekend.move_sam(league.herons, number: 2)
    }

    tab = weekend.ray.open_tab(weekend.sheet_page(6))
    expect tab.texts(css(".cleared span")) == ["4", "9"]
    expect tab.texts(css(".cleared a")) == ["Eli", "Sam Hill"]
  })
}

// Eli's number on that game's sheet, and how many games each of his cases has served.
fn number_and_counts(book: State, game: Text) -> (Int, List<Int>) {
  user = backend.fake_user("ray")
  herons = copy sheets.one(user, book, now, game).sides[1]
  ledgers = copy standings.player(user, book, now, "eli").standing.ledgers
  (herons.flagged[0].player.number, ledgers.map(ledger => ledger.case.progress.served))
}

test "where an older book didn't save the number, the current one does, and the next move leaves it" {
  var book = small_league()
  friday = Game {
    home: "herons",
    away: "otters",
    starts: now - 48h,
    arena: "The rink",
    status: :played,
  }

  book.games.put("friday", friday)
  stay = Stay { club: "herons", until: now - 24h }
  book.players.put("eli", Player { name: "Eli", number: 4, club: "snipes", earlier: [stay] })
  expect number_and_counts(book, "friday") == (4, [1, 0])

  seen = Seen.of(players.shown(book, "eli"))
  expect try_change(
    edit book,
    "ann",
    :admin,
    now,
    (db, tx) => players.move(edit db, edit tx, seen, "otters", 12),
  )
  expect number_and_counts(book, "friday") == (4, [1, 0])
}
