import test_tabs { css }
import server/scenarios { TestClient, anonymous }
import ./account { joined, signed_in }
import ./fixture { new_league, try_change }
import ./main { play }

pub fn add_club(officer: TestClient, name: Str) -> Text {
  officer.send(Server.clubs.add(ClubDetails { name, arena: "{name} Arena" }))
}

test "an admin adds clubs, which are listed by name, and edits one" with scenarios, test_tabs {
  play(() => {
    admin = signed_in("admin")
    tab = admin.open_tab("/clubs")
    expect tab.is_visible("The league has no clubs yet.")
    _ = add_club(admin, "Otters")
    tab.click("Add club")
    tab.type("Name", " otters")
    tab.type("Home arena", "Riverside")
    tab.click("Save club")
    expect tab.is_visible("Another club has that name.")
    tab.type("Name", "Herons")
    tab.click("Save club")
    expect tab.texts(css(".tiles h2")) == ["Herons", "Otters"]

    tab.click("Herons")
    tab.click("Edit club")
    tab.type("Home arena", "Lakeside")
    tab.click("Save club")
    tab.click("Clubs")
    expect tab.is_visible("Lakeside")
  })
}

test "a member sees the clubs but can't add one, and a stranger sees none" with scenarios {
  play(() => {
    _ = add_club(signed_in("admin"), "Otters")
    ann = joined("ann")
    expect ann.send(Server.clubs.list()).size == 1
    expect add_club(ann, "Herons") fails e and e.message.starts_with("Only a commissioner")
    expect anonymous().send(Server.clubs.list()) fails e and e.kind is :signed_out
  })
}

test "a space or an invisible character doesn't make a club's name a new one" with scenarios {
  play(() => {
    league = new_league()
    _ = add_club(league.admin, "Grand River")
    name = each("Herons\u{200b}", "Grand  River")
    otters = ClubDetails { name: "Otters", arena: "Otters Arena" }
    renaming = Server.clubs.update(league.otters, Edit.of(otters, ClubDetails { ..otters, name }))
    expect league.refusal(() => { _ = add_club(league.admin, name) })
      == "Another club has that name."
    expect league.refusal(() => { _ = league.admin.send(renaming) })
      == "Another club has that name."
  })
}

test "two clubs that an older book has under the same name stay, and can still be edited" {
  var book = State {}
  for name in ["Grand River", "Grand  River"] {
    book.clubs.insert(name, Club { name, arena: "The rink", color: :purple })
  }

  id = each("Grand River", "Grand  River")
  was = ClubDetails { name: id, arena: "The rink" }
  name = each(copy id, id.upper_ascii(), "Grand River East", "Grand   River")
  is_saved = try_change(edit book, "ann", :admin, Moment.epoch(), (db, tx) => {
    _ = update(edit db, edit tx, id, Edit.of(was, ClubDetails { name, arena: "The box" }))
  })

  expect is_saved == (name != "Grand   River")
  listed = list(backend.fake_user("ann"), book)
  expect listed.size == 2
    and listed.any(club => club.name == name and club.arena == "The box") == is_saved
}
