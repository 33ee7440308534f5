import server/scenarios { TestClient }
import ./account { joined, signed_in }
import ./clubs { add_club }
import ./main { play }

pub fn add_player(officer: TestClient, club_id: Str, name: Str, number: Int) -> Text {
  officer.send(Server.players.add(club_id, PlayerDetails { name, number }))
}

pub fn seen_player(reader: TestClient, id: Str) -> Seen<ShownPlayer> {
  everyone = reader.send(Server.players.list())
  Seen.of(everyone.first_where(player => player.id == id) else panic("not listed"))
}

test "no two players on a roster share a number, until one leaves" with scenarios {
  play(() => {
    admin = signed_in("admin")
    (herons, otters) = (add_club(admin, "Herons"), add_club(admin, "Otters"))
    (eli, sam) = (add_player(admin, herons, "Eli", 9), add_player(admin, otters, "Sam", 9))
    expect add_player(admin, herons, "Joe", 9) fails e and e.message == "Eli wears that number."
    move_sam = Server.players.move(seen_player(admin, sam), herons, 9)
    expect admin.send(move_sam) fails e and e.message == "Eli wears that number."
    admin.send(Server.players.release(seen_player(admin, eli)))
    admin.send(move_sam)
    expect seen_player(admin, sam).value.club.name == "Herons"
    expect seen_player(admin, eli).value.is_released
  })
}

test "a player isn't released from a screen that still shows their old club" with scenarios {
  play(() => {
    admin = signed_in("admin")
    eli = add_player(admin, add_club(admin, "Herons"), "Eli", 9)
    as_heron = seen_player(admin, eli)
    admin.send(Server.players.move(as_heron, add_club(admin, "Otters"), 9))
    expect admin.send(Server.players.release(as_heron)) fails e and e.code == "changed_elsewhere"
  })
}

test "a member can't change a roster" with scenarios {
  play(() => {
    (admin, ann) = (signed_in("admin"), joined("ann"))
    herons = add_club(admin, "Herons")
    eli = seen_player(ann, add_player(admin, herons, "Eli", 9))
    expect add_player(ann, herons, "Joe", 4) fails e and e.kind is :forbidden
    expect ann.send(Server.players.release(eli)) fails e and e.kind is :forbidden
    expect ann.send(Server.players.move(eli, herons, 4)) fails e and e.kind is :forbidden
  })
}
