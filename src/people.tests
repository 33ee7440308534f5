import test_tabs { css }
import server/scenarios { TestClient, anonymous, checkpoint }
import ./account { mailed_code, signed_in }
import ./clubs { add_club }
import ./log { latest }
import ./main { play }
import ./people
import ./reset
import ./roles { Role }

// Returns someone whom the admin has invited, and their account's id.
pub fn invited(
  name: Str,
  role: Role = :member,
  ties: TiesDetails = TiesDetails {},
) -> (TestClient, Text) {
  (admin, since) = (signed_in("admin"), checkpoint())
  login = name.lower_ascii().replace(" ", ".")
  admin.send(Server.people.invite(Invitation { name, email: "{login}@example.com", role, ties }))
  anonymous().send(Server.reset.set_password(mailed_code(login, since), "a-password"))
  (signed_in(login), id_of(admin, login))
}

// Someone who belongs to this club.
pub fn official_of(club: Text, name: Str, role: Role) -> TestClient {
  invited(name, role, ties: TiesDetails { belongs_to: [club] }).0
}

pub fn id_of(staff: TestClient, name: Str) -> Text {
  everyone = staff.send(Server.people.list())
  copy (everyone.first_where(it => it.email == "{name}@example.com") else panic("not listed")).id
}

test "an admin invites a commissioner, demotes them, and disables them" with scenarios, test_tabs {
  play(() => {
    (office, since) = (signed_in("admin").open_tab("/"), checkpoint())
    office.click("People")
    office.click("Invite someone")
    office.type("Their name", "ann")
    office.type("Their email", "ann@example.com")
    office.type("Their role", "commissioner")
    office.click("Invite")
    anonymous().send(Server.reset.set_password(mailed_code("ann", since), "a-password"))

    ann = signed_in("ann")
    expect ann.send(Server.account.me()).role is :commissioner
    office.click("Change ann@example.com")
    office.click("Make member")
    expect ann.send(Server.account.me()).role is :member
    office.click("Change ann@example.com")
    office.click("Disable")
    expect ann.send(Server.people.list()) fails e and e.kind is :signed_out
  })
}

test "an admin makes a member a referee, which gives them no say over accounts"
    with scenarios, test_tabs {
  play(() => {
    (ray, ray_id) = invited("ray")
    office = signed_in("admin").open_tab("/people")
    office.click("Change ray@example.com")
    office.click("Make referee")
    expect ray.send(Server.account.me()).role is :referee
    expect latest(ray, 1) == ["Admin made ray a referee"]
    expect ray.send(Server.people.set_role(ray_id, :commissioner)) fails e and e.kind is :forbidden
  })
}

// A commissioner who could disable a coach could stop an appeal of their own ruling.
test "a commissioner can't invite, promote or disable anyone" with scenarios {
  play(() => {
    ((ann, _), (_, bo_id)) = (invited("ann", :commissioner), invited("bo"))
    inviting = Server.people.invite(Invitation { name: "cy", email: "cy@example.com" })
    expect ann.send(inviting) fails e and e.kind is :forbidden
    expect ann.send(Server.people.set_role(bo_id, :commissioner)) fails e and e.kind is :forbidden
    expect ann.send(Server.people.set_disabled(bo_id, true)) fails e and e.kind is :forbidden
  })
}

test "an admin can disable another, even the first, but not themselves" with scenarios {
  play(() => {
    ((ann, ann_id), first) = (invited("ann", :admin), signed_in("admin"))
    ann.send(Server.people.set_disabled(id_of(ann, "admin"), true))
    expect first.send(Server.people.list()) fails e and e.kind is :signed_out
    expect ann.send(Server.people.set_disabled(ann_id, true)) fails e and e.kind is :forbidden
  })
}

test "an admin says which clubs are someone's, and the log shows it" with scenarios, test_tabs {
  play(() => {
    admin = signed_in("admin")
    (herons, _) = (add_club(admin, "Herons"), add_club(admin, "Otters"))
    _ = invited("ann", :commissioner, ties: TiesDetails { belongs_to: [herons] })
    office = admin.open_tab("/people")
    office.click("Change ann@example.com")
    office.click("Set clubs")
    office.type("Coaches", "Otters")
    office.click("Save")
    expect office.count(css("td", text: "Otters (coach), Herons")) == 1
    expect latest(admin, 3) == [
      "Admin set ann's clubs to Otters (coach), Herons",
      "Admin set ann's clubs to Herons",
      "Admin invited ann as a commissioner",
    ]
  })
}

test "a commissioner can't drop their own ties, and a tie needs a real club" with scenarios {
  play(() => {
    admin = signed_in("admin")
    ties = TiesDetails { belongs_to: [add_club(admin, "Herons")] }
    (ann, id) = invited("ann", :commissioner, ties: ties)
    expect ann.send(Server.people.set_ties(id, Edit.of(ties, TiesDetails {}))) fails e
      and e.kind is :forbidden
    unknown = Edit.of(ties, TiesDetails { coaches: "eels" })
    expect admin.send(Server.people.set_ties(id, unknown)) fails e
      and e.message == "There's no such club."
  })
}

test "inviting someone again doesn't drop the clubs that they were given" with scenarios {
  play(() => {
    admin = signed_in("admin")
    (herons, otters) = (add_club(admin, "Herons"), add_club(admin, "Otters"))
    blank = Invitation { name: "June", email: "june@example.com", role: :commissioner }
    ties = each(TiesDetails { belongs_to: [herons] }, TiesDetails { coaches: herons })
    admin.send(Server.people.invite(Invitation { ..blank, ties }))
    expect admin.send(Server.people.invite(blank)) fails e
      and e.message.starts_with("They were already invited, with Herons")
    expect admin.send(Server.people.list()).last()?.ties == ties

    more = TiesDetails { ..ties, belongs_to: ties.belongs_to + [otters] }
    admin.send(Server.people.invite(Invitation { ..blank, ties: more }))
    expect admin.send(Server.people.list()).last()?.ties == more
  })
}

// An admin can pick who hears an appeal in these ways, and no rule on saved data sees them.
test "the log shows each change to someone's role or account" with scenarios {
  play(() => {
    (admin, (_, id)) = (signed_in("admin"), invited("ann"))
    admin.send(Server.people.set_role(id, :commissioner))
    for is_disabled in [true, false] { admin.send(Server.people.set_disabled(id, is_disabled)) }
    admin.send(Server.people.invite(Invitation { name: "bo", email: "bo@example.com" }))
    admin.send(Server.people.withdraw(id_of(admin, "bo")))
    expect latest(admin, 5) == [
      "Admin withdrew bo's invitation",
      "Admin invited bo as a member",
      "Admin enabled ann's account",
      "Admin disabled ann's account",
      "Admin made ann a commissioner",
    ]
  })
}
