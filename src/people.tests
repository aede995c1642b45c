import test_tabs { css }
import server/scenarios { Checkpoint, TestClient, anonymous, checkpoint }
import ./account { mailed_code, signed_in }
import ./main { play }
import ./people
import ./reset
import ./roles { Role }

// Returns someone whom the admin has invited, and their account's id.
pub fn invited(name: Str, role: Role = :resident) -> (TestClient, Text) {
  admin = signed_in("admin")
  (invited_by(admin, name, role: role), id_of(admin, name))
}

// Has `staff` invite the address that begins with `name`, whose owner accepts and signs in. Their
// account has that name too, unless they're `called` another.
pub fn invited_by(
  staff: TestClient,
  name: Str,
  role: Role = :resident,
  called: Str? = none,
) -> TestClient {
  since = checkpoint()
  staff.send(Server.people.invite(called else name, "{name}@example.com", role))
  accept_invitation(name, since)
  signed_in(name)
}

// Uses the newest link that they've been mailed.
pub fn accept_invitation(name: Str, since: Checkpoint) {
  anonymous().send(Server.reset.set_password(mailed_code(name, since), "a-password"))
}

pub fn id_of(staff: TestClient, name: Str) -> Text {
  everyone = staff.send(Server.people.list())
  copy (everyone.first_where(it => it.email == "{name}@example.com") else panic("not listed")).id
}

test "an admin invites a clerk, demotes them, and disables them" with scenarios, test_tabs {
  play(() => {
    (office, since) = (signed_in("admin").open_tab("/account"), checkpoint())
    office.click("People")
    office.type("Their name", "ann")
    office.type("Their email", "ann@example.com")
    office.type("Their role", "clerk")
    office.click("Invite")
    accept_invitation("ann", since)

    ann = signed_in("ann")
    expect ann.send(Server.people.list()).size == 2
    office.click("Manage ann@example.com")
    office.click("Make resident")
    expect ann.send(Server.people.list()) fails e and e.kind is :forbidden
    office.click("Manage ann@example.com")
    office.click("Disable")
    expect ann.send(Server.people.list()) fails e and e.kind is :signed_out
  })
}

test "an admin makes a resident a clerk, and then an admin" with scenarios, test_tabs {
  play(() => {
    ((bo, _), (_, cy_id)) = (invited("bo"), invited("cy"))
    (office, roles_shown) = (signed_in("admin").open_tab("/people"), css("td:nth-child(3)"))
    promoting_cy = Server.people.set_role(cy_id, :clerk)
    office.click("Manage bo@example.com")
    office.click("Make clerk")
    expect office.texts(roles_shown) == ["admin", "clerk", "resident"]
    expect bo.open_tab("/docket").is_visible("Nobody has applied yet.")
    expect bo.send(promoting_cy) fails e and e.kind is :forbidden

    office.click("Manage bo@example.com")
    office.click("Make admin")
    expect office.texts(roles_shown) == ["admin", "admin", "resident"]
    bo.send(promoting_cy)
  })
}

test "each item of the menu gives the role that it names" with scenarios, test_tabs {
  from = each(Role.all)
  to = each(Role.all.filter(role => role != from))
  play(() => {
    (_, admin) = (invited("bo", from), signed_in("admin"))
    office = admin.open_tab("/people")
    office.click("Manage bo@example.com")
    office.click("Make {to.name}")
    expect office.texts(css("td:nth-child(3)")) == ["admin", to.name]
    expect admin.send(Server.people.list()).first_where(it => it.name == "bo")?.role == to
  })
}

test "clerks can't give a role, or change their equals or an admin" with scenarios {
  play(() => {
    ((ann, _), _) = (invited("ann", :clerk), invited("bo", :clerk))
    inviting = Server.people.invite("cy", "cy@example.com", :clerk)
    expect ann.send(inviting) fails e and e.kind is :forbidden
    for person in ann.send(Server.people.list()) {
      expect ann.send(Server.people.set_disabled(person.id, true)) fails e and e.kind is :forbidden
    }
  })
}

test "an admin can disable another, even the first, but not themselves" with scenarios {
  play(() => {
    ((ann, ann_id), first) = (invited("ann", :admin), signed_in("admin"))
    ann.send(Server.people.set_disabled(id_of(ann, "admin"), true))
    expect first.send(Server.people.list()) fails e and e.kind is :signed_out
    expect ann.send(Server.people.set_disabled(ann_id, true)) fails e and e.kind is :forbidden
  })
}

test "a clerk enables someone again, and deletes an invitation" with scenarios, test_tabs {
  play(() => {
    ((ann, _), _) = (invited("ann", :clerk), invited("bo"))
    ann.send(Server.people.invite("cy", "cy@example.com", :resident))
    (office, roles_shown) = (ann.open_tab("/people"), css("td:nth-child(3)"))
    expect office.texts(css("select[name=role] option")) == ["resident"]
    expect not office.is_visible("Manage admin@example.com")
    office.click("Manage bo@example.com")
    expect office.texts(css("[role=menuitem]")) == ["Disable"]
    office.click("Disable")
    expect office.texts(roles_shown)
      == ["admin", "clerk", "resident, disabled", "resident, invited"]

    office.click("Manage bo@example.com")
    office.click("Enable")
    office.click("Manage cy@example.com")
    office.click("Delete the invitation")
    expect office.texts(roles_shown) == ["admin", "clerk", "resident"]
    expect signed_in("bo").send(Server.account.my_name()) == "bo"
  })
}
