// What becomes of an admin's invitations once they're disabled or given another role.
import test_tabs { css }
import server/scenarios { anonymous, checkpoint, kill, start, TestClient }
import ./account { mailed_code, signed_in }
import ./main { play }
import ./people { id_of, invited }
import ./reset
import ./roles { Role }

with scenarios

// Returns the code in their link.
fn invite(admin: TestClient, name: Str, role: Role = :artist) -> Text {
  since = checkpoint()
  admin.send(Server.people.invite(name, "{name}@example.com", role))
  mailed_code(name, since)
}

// Returns whether the link set a password.
fn accept(code: Str) -> Bool {
  reply = anonymous().post_call(Server.reset.set_password(code, "a-password"))
  expect reply.status() == 200 or reply.contains("bad_code")
  reply.status() == 200
}

fn still_invited(admin: TestClient) -> List<Text> {
  admin.send(Server.people.list()).filter(it => it.is_invited).map(it => it.name).sorted()
}

test "an admin who is disabled or demoted loses her invitations for good" with test_tabs {
  play(() => {
    (ann, (bea, _)) = (signed_in("admin"), invited("bea", :admin))
    (second, cy) = (invite(bea, "bea2", :admin), invite(bea, "cy"))
    expect accept(invite(bea, "dee"))
    eve = invite(ann, "eve")

    (change, undoing) = each(("Disable", "Enable"), ("Make marketer", "Make admin"))
    office = ann.open_tab("/people")
    office.click("Change bea@example.com")
    office.click(change)
    expect not accept(second) and still_invited(ann) == ["eve"]
    expect office.has_text(css(".toast"), "bea2 (bea2@example.com), cy (cy@example.com)")
    expect office.count(css("tbody tr")) == 4

    office.click("Change bea@example.com")
    office.click(undoing)
    kill()
    start([])
    expect not accept(second) and not accept(cy) and still_invited(ann) == ["eve"]
    expect signed_in("dee").send(Server.account.me()).role is :artist
    expect accept(eve) and accept(invite(ann, "cy"))
  })
}

test "an invitation belongs to whoever sent its latest link" {
  play(() => {
    (ann, (bea, bea_id)) = (signed_in("admin"), invited("bea", :admin))
    (_, _) = (invite(bea, "cy"), invite(ann, "dee"))
    (cy, dee) = (invite(ann, "cy"), invite(bea, "dee"))
    ann.send(Server.people.set_disabled(bea_id, true))
    expect accept(cy) and not accept(dee)
  })
}
