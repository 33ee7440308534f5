// A league part way through its season, with something of everything. It's also what to take
// screenshots of, as README.md shows. The clubs and people are made up.
import calls { Seen }
import test_tabs { css }
import server/scenarios { TestClient }
import ../share/colors { Color }
import ./account { signed_in }
import ./appeals { appeal_as, decide_as }
import ./clubs { ClubDetails }
import ./fixture { march, wait_until }
import ./games { GameVersion, Slot }
import ./league { GameStatus }
import ./main { play }
import ./people { TiesDetails, invited }
import ./players { add_player }
import ./rulings { RulingDetails, hand_down }
import ./scheduling

const club_names: List<(Text, Text, Color)> = [
  ("Grand River Herons", "Ohsweken Community Arena", :blue),
  ("Akwesasne Sturgeon", "Cornwall Island Rink", :teal),
  ("Kahnawà:ke Ironworkers", "River Road Sports Complex", :red),
  ("Onondaga Snipes", "Nedrow Fieldhouse", :purple),
  ("Tuscarora Hemlocks", "Mount Hope Box", :green),
  ("Allegany Otters", "Salamanca Community Centre", :orange),
]

const given_names = ["Eli", "Tyson", "Marcus", "Dallas", "Wes", "Jonah", "Travis", "Kaden", "Levi"]

const surnames = [
  "Hill", "Jacobs", "Sky", "Martin", "Deer", "Cook", "Green", "Porter", "White", "John", "Lazore",
]

pub data Season {
  admin: TestClient,
  rita: TestClient,
  noah: TestClient,
  cora: TestClient,
  clubs: List<Text>,
}

// Ends in the afternoon of Friday, March 12.
pub fn busy_season() -> Season {
  admin = signed_in("admin")
  clubs = club_names.map(((name, arena, color)) => admin.send(Server.clubs.add(ClubDetails {
    name,
    arena,
    color,
  })))

  rosters = List.filled_by(clubs.size, c => fill_roster(admin, clubs[c], c))
  season = Season {
    rita: invited("Rita Longboat", :commissioner).0,
    noah: invited("Noah Printup", :commissioner, ties: TiesDetails { belongs_to: [clubs[4]] }).0,
    cora: invited("Cora Bomberry", ties: TiesDetails { coaches: clubs[0] }).0,
    admin,
    clubs,
  }

  opener = season.hold(0, 1, 1, :played)
  first = season.rule(rosters[0][2], opener, "Checking from behind", 5)
  _ = season.rule(rosters[1][5], opener, "Fighting, as the instigator", 1)
  second_game = season.hold(2, 0, 3, :played)
  _ = season.rule(rosters[2][1], second_game, "Abuse of an official", 4)
  _ = season.hold(0, 3, 5, :postponed)
  appeal_as(season.cora, first)
  third_game = season.hold(5, 0, 7, :played)
  decide_as(season.noah, first, :reduce(4))
  appeal_as(season.cora, season.rule(rosters[0][7], third_game, "High stick causing injury", 2))
  _ = season.hold(1, 0, 9, :played)
  _ = season.hold(4, 2, 10, :scheduled)
  for (home, away, day) in [(0, 2, 12), (3, 1, 12), (4, 0, 14), (5, 2, 16), (0, 5, 19)] {
    _ = season.schedule(home, away, day)
  }

  wait_until(march(12, hour: 16))
  season
}

fn fill_roster(admin: TestClient, club_id: Str, seed: Int) -> List<Text> {
  List.filled_by(14, i => {
    name =
      "{given_names[(i + seed * 2) % given_names.size]} {surnames[(i * 3 + seed) % surnames.size]}"
    add_player(admin, club_id, name, i * 7 + seed)
  })
}

fn Season.schedule(self, home: Int, away: Int, day: Int) -> Text {
  slot = Slot { ..march(day), arena: club_names[home].1 }
  @rita.send(Server.scheduling.add(@clubs[home], @clubs[away], slot))
}

fn Season.hold(self, home: Int, away: Int, day: Int, status: GameStatus) -> Text {
  id = @schedule(home, away, day)
  wait_until(march(day, hour: 22))
  @rita.send(Server.scheduling.mark(Seen.of(GameVersion { id, revision: 1 }), status))
  id
}

fn Season.rule(self, player: Str, game: Text, offence: Text, length: Int) -> Int {
  report = "Match penalty at 12:40 of the third period. Both referees had a clear view, and agree."
  hand_down(@rita, player, RulingDetails { game, offence, length, report })
}

test "a busy season adds up the same way on every screen" with scenarios, test_tabs {
  play(() => {
    tab = busy_season().cora.open_tab("/")
    expect tab.texts(css(".reason"))
      == ["Sits out: likely game 2 of 4", "Sits out: game 3 of 4", "May play: under appeal"]
    expect tab.texts(css(".open-cases .count small"))
      == ["4 games left", "2 games left", "2 games left"]
    tab.click("Cases")
    expect tab.texts(css("td:last-child small"))
      == ["0 served, 2 left", "0 served, 4 left", "1 served", "2 served, 2 left"]
  })
}
