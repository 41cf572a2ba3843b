import test_tabs { becomes_true, css, open_tab }
import server/scenarios { TestClient, anonymous, checkpoint }
import ./account { join_by_form, mailed_code, signed_in }
import ./main { play }
import ./people
import ./reset
import ./roles { Role }

// Returns someone whom the admin has invited, and their account's id.
pub fn invited(name: Str, role: Role) -> (TestClient, Text) {
  (admin, since) = (signed_in("admin"), checkpoint())
  admin.send(Server.people.invite(name, "{name}@example.com", role))
  anonymous().send(Server.reset.set_password(mailed_code(name, since), "a-password"))
  (signed_in(name), id_of(admin, name))
}

pub fn id_of(staff: TestClient, name: Str) -> Text {
  everyone = staff.send(Server.people.list())
  copy (everyone.first_where(it => it.email == "{name}@example.com") else panic("not listed")).id
}

// Disables someone, and confirms however many ads will leave the lists with their orders.
pub fn disable_and_set_aside(admin: TestClient, id: Text) {
  _ = admin.send(Server.people.set_disabled(id, true))
  admin.send(Server.people.set_aside(Seen.of(admin.send(Server.people.departure(id)))))
}

test "an admin invites an artist, makes them a marketer, and disables them"
    with scenarios, test_tabs {
  play(() => {
    (office, since) = (signed_in("admin").open_tab("/account"), checkpoint())
    office.click("People")
    office.click("Invite someone")
    office.type("Their name", "ann")
    office.type("Their email", "ann@example.com")
    office.click("artist")
    office.click("Invite")
    anonymous().send(Server.reset.set_password(mailed_code("ann", since), "a-password"))

    ann = signed_in("ann")
    expect ann.send(Server.account.me()).role is :artist
    office.click("Change ann@example.com")
    office.click("Make marketer")
    expect ann.send(Server.account.me()).role is :marketer
    office.click("Change ann@example.com")
    office.click("Disable")
    expect ann.send(Server.account.me()) fails e and e.kind is :signed_out
    expect office.texts(css("td .row:has(.badge)")) == ["marketer Disabled", "admin"]
  })
}

test "only an admin can invite someone, give a role or disable an account" with scenarios {
  play(() => {
    ((ann, ann_id), (_, bo_id)) =
      (invited("ann", each(Role.marketer, Role.artist)), invited("bo", :newcomer))
    inviting = Server.people.invite("cy", "cy@example.com", :marketer)
    expect ann.send(inviting) fails e and e.kind is :forbidden
    for id in [ann_id, bo_id] {
      expect ann.send(Server.people.set_role(id, :admin)) fails e and e.kind is :forbidden
      expect ann.send(Server.people.set_disabled(id, true)) fails e and e.kind is :forbidden
    }
  })
}

test "a newcomer waits, and is let in as soon as they have a role" with scenarios, test_tabs {
  play(() => {
    tab = open_tab("/")
    join_by_form(tab, "ann")
    expect tab.is_visible("You're almost in")
    admin = signed_in("admin")
    _ = admin.send(Server.people.set_role(id_of(admin, "ann"), :artist))
    expect becomes_true(30s, () => tab.is_visible("There are no open orders."))
  })
}

test "an admin can disable another, even the first, but not themselves" with scenarios {
  play(() => {
    ((ann, ann_id), first) = (invited("ann", :admin), signed_in("admin"))
    _ = ann.send(Server.people.set_disabled(id_of(ann, "admin"), true))
    expect first.send(Server.people.list()) fails e and e.kind is :signed_out
    expect ann.send(Server.people.set_disabled(ann_id, true)) fails e and e.kind is :forbidden
  })
}

test "an invitation that's withdrawn leaves the list, and its link stops working"
    with scenarios, test_tabs {
  play(() => {
    (admin, since) = (signed_in("admin"), checkpoint())
    admin.send(Server.people.invite("Ann", "ann@example.com", :artist))
    code = mailed_code("ann", since)
    office = admin.open_tab("/people")
    office.click("Change ann@example.com")
    office.click("Withdraw the invitation")
    expect office.count(css("tbody tr")) == 1
    expect anonymous().send(Server.reset.set_password(code, "a-password")) fails _
  })
}
