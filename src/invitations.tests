// What becomes of an admin's invitations once they're disabled or given another role.
import tasks
import test_tabs { css }
import server/members
import server/password_reset
import server/rules
import server/saved_state
import server/scenarios { anonymous, checkpoint, kill, start, TestClient, wait }
import ./account { mailed_code, signed_in }
import ./main { play, scene_settings }
import ./reset
import ./roles { Role }
import ./state { database }
import ./support/studio { open_wordless_studio }

with scenarios

// Returns the code in their link.
fn send_invitation(admin: TestClient, name: Str, role: Role = :artist) -> Text {
  since = checkpoint()
  admin.send(Server.people.invite(name, "{name}@example.com", role))
  mailed_code(name, since)
}

// Returns whether the link set a password.
fn accept(code: Str) -> Bool {
  reply = anonymous().post_call(Server.reset.set_password(code, "a-password"))
  expect reply.status() == 200 or reply.contains("bad-link")
  reply.status() == 200
}

fn still_invited(admin: TestClient) -> List<Text> {
  admin.send(Server.people.list()).filter(it => it.is_invited).map(it => it.name).sorted()
}

test "an admin who is disabled or demoted loses her invitations for good" with test_tabs {
  play(() => {
    (ann, (bea, _)) = (signed_in("admin"), invited("bea", :admin))
    (second, cy) = (send_invitation(bea, "bea2", :admin), send_invitation(bea, "cy"))
    expect accept(send_invitation(bea, "dee"))
    eve = send_invitation(ann, "eve")

    (change, undoing) = each(("Disable", "Enable"), ("Make marketer", "Make admin"))
    office = ann.open_tab("/people")
    office.click("Change bea@example.com")
    office.click(change)
    expect not accept(second) and still_invited(ann) == ["eve"]
    expect office.has_text(css(".toast"), "bea2 (bea2@example.com), cy (cy@example.com)")
    expect office.count(css("tbody tr")) == 4

    office.click("Change bea@example.com")
    office.click(undoing)
    kill()
    start([])
    expect not accept(second) and not accept(cy) and still_invited(ann) == ["eve"]
    expect signed_in("dee").send(Server.account.me()).role is :artist
    expect accept(eve) and accept(send_invitation(ann, "cy"))
  })
}

test "an invitation belongs to whoever sent its latest link" {
  play(() => {
    (ann, (bea, bea_id)) = (signed_in("admin"), invited("bea", :admin))
    (_, _) = (send_invitation(bea, "cy"), send_invitation(ann, "dee"))
    (cy, dee) = (send_invitation(ann, "cy"), send_invitation(bea, "dee"))
    _ = ann.send(Server.people.set_disabled(bea_id, true))
    expect accept(cy) and not accept(dee)
  })
}

test "an invitation that another admin has sent again outlasts its first sender, and a restart" {
  play(() => {
    (ann, (bea, bea_id)) = (signed_in("admin"), invited("bea", :admin))
    (beas, anns) = (send_invitation(bea, "cy", :admin), send_invitation(ann, "cy", :artist))
    expect ann.send(Server.people.set_disabled(bea_id, true)).is_empty()
    kill()
    start([])
    expect not accept(beas) and accept(anns)
    expect signed_in("cy").send(Server.account.me()).role is :artist
  })
}

test "someone whose orders were set aside before they accepted starts afresh if invited again" {
  play(() => {
    (studio, ann) = (open_wordless_studio(), signed_in("admin"))
    (bea, bea_id) = invited("bea", :admin)
    (first_link, cy_id) = (send_invitation(bea, "cy"), id_of(ann, "cy"))
    expect ann.send(Server.people.departure(cy_id)).leaving_ads == 0
    disable_and_set_aside(ann, cy_id)
    if each(true, false) {
      ann.send(Server.people.withdraw(cy_id))
    } else {
      _ = ann.send(Server.people.set_role(bea_id, :artist))
    }

    expect not ann.send(Server.people.list()).any(it => it.name == "cy") and not accept(first_link)

    second_link = send_invitation(ann, "cy", :marketer)
    cy = ann.send(Server.people.list()).first_where(it => it.name == "cy") else panic("not listed")
    expect cy.is_invited and not cy.is_disabled and not cy.has_orders_set_aside
    expect accept(second_link)
    studio.order(signed_in("cy"), "Hook Boss Logo English")
    expect studio.marketers(1) == "cy"
  })
}

test "the admin is told whose invitations were withdrawn, even if the reply is lost"
    with test_tabs {
  play(() => {
    (ann, (bea, _)) = (signed_in("admin"), invited("bea", :admin))
    _ = send_invitation(bea, "cy")
    _ = ann.send(Server.people.set_disabled(id_of(ann, "cy"), each(false, true)))
    office = ann.open_tab("/people")
    office.set_network(:lost_reply(1), only: "people/set_disabled")
    office.click("Change bea@example.com")
    office.click("Disable")
    wait(1m)
    expect office.is_visible(
      "Withdrew 1 invitation of bea's: cy (cy@example.com). You can invite them again."
    )
  })
}

test "an admin who tries to disable or demote herself keeps her invitations" {
  play(() => {
    (bea, bea_id) = invited("bea", :admin)
    cy = send_invitation(bea, "cy")
    expect bea.send(Server.people.set_disabled(bea_id, true)) fails e and e.kind is :forbidden
    expect bea.send(Server.people.set_role(bea_id, :artist)) fails e and e.kind is :forbidden
    expect accept(cy)
  })
}

test "an invitation that's sent or accepted as its sender is disabled isn't left waiting" {
  play(() => {
    (ann, (bea, bea_id)) = (signed_in("admin"), invited("bea", :admin))
    cy = send_invitation(bea, "cy")
    leaving =
      each(Server.people.set_disabled(bea_id, true), Server.people.set_role(bea_id, :artist))
    simulate(only: [], () => {
      replies = tasks.map_index(3, i => match i {
        0 => anonymous().post_call(Server.reset.set_password(cy, "a-password"))
        1 => bea.post_call(Server.people.invite("bea2", "bea2@example.com", :admin))
        else => ann.post_call(leaving)
      })

      (has_joined, was_sent) = (replies[0].status() == 200, replies[1].status() == 200)
      expect replies.all(it => it.status() < 500) and still_invited(ann).is_empty()
      expect replies[2].contains("cy@") != has_joined and replies[2].contains("bea2@") == was_sent
      expect ann.send(Server.people.list()).any(it => it.name == "cy") == has_joined
    })
  })
}

// Earlier releases saved no sender.
fn save_old_invitation() {
  with saved_state.Store = database.open(state.store_options) {
    database.change(rules.no_caller(), (_, tx) => {
      _ = password_reset.invite(edit tx, "fay@example.com", members.allowed_by_app(), database)
    })

    database.close()
  }
}

fn main_with_old_invitation() -> u8 {
  save_old_invitation() catch e { panic("{e}") }
  main.main()
}

test "an invitation from before senders were kept counts as every admin's, and nobody else's" {
  scenarios.run(main_with_old_invitation, autostart: false, settings: scene_settings(), () => {
    since = checkpoint()
    start([])
    (ann, fay) = (signed_in("admin"), mailed_code("fay", since))
    (_, _, _) =
      (invited("bea", :admin), invited("mia", :marketer), send_invitation(ann, "guy", :admin))
    (name, is_hers) = each(("bea", true), ("mia", false), ("guy", false))
    id = id_of(ann, name)
    told = ann.send(each(Server.people.set_disabled(id, true), Server.people.set_role(id, :artist)))
    expect told.any(it => it.email == "fay@example.com") == is_hers and accept(fay) != is_hers
  })
}

// ## Against a plain list

// Ann makes every change to the others, so she stays an admin.
type Colleague = bea | cal
type Invitee = cy | dee | eve

type Step =
  | ann_invites(Invitee, Role)
  | invites(Colleague, Invitee, Role)
  | accepts(Invitee)
  | disable(Colleague)
  | enable(Colleague)
  | give(Colleague, Role)
  | restart

type Steps = List<Step> where it.size <= 12

// `senders` has the invitations that should work, and `codes` has each guest's latest link.
data Model {
  senders: Map<Invitee, Text> = Map(),
  codes: Map<Invitee, Text> = Map(),
  joined: Set<Invitee> = Set(),
  disabled: Set<Colleague> = Set(),
  demoted: Set<Colleague> = Set(),
}

fn Model.is_admin(self, who: Colleague) -> Bool { not @disabled.has(who) and not @demoted.has(who) }

fn Model.invite(edit self, sender: Str, guest: Invitee, role: Role) {
  if @joined.has(guest) { return }
  @codes[guest] = send_invitation(signed_in(sender), guest.name, role)
  @senders[guest] = sender
}

fn Model.accept(edit self, guest: Invitee) {
  code = @codes.swap_remove(guest) else return
  should_work = @senders.swap_remove(guest) is not none
  expect accept(code) == should_work
  if should_work { @joined.add(guest) }
}

fn Model.take_step(edit self, ann: TestClient, step: Step) {
  match step {
    :ann_invites(guest, role) => @invite("admin", guest, role)
    :invites(who, guest, role) => if @is_admin(who) { @invite(who.name, guest, role) }
    :accepts(guest) => @accept(guest)
    :disable(who) => {
      _ = ann.send(Server.people.set_disabled(id_of(ann, who.name), true))
      @disabled.add(who)
    }
    :enable(who) => {
      _ = ann.send(Server.people.set_disabled(id_of(ann, who.name), false))
      _ = @disabled.swap_remove(who)
    }
    :give(who, role) => {
      _ = ann.send(Server.people.set_role(id_of(ann, who.name), role))
      if role is :admin { _ = @demoted.swap_remove(who) } else { @demoted.add(who) }
    }
    :restart => {
      kill()
      start([])
    }
  }

  for who in Colleague.all {
    if not @is_admin(who) { @senders.retain((_, sender) => sender != who.name) }
  }
}

test "a link works just if its sender has been an admin ever since" (steps: Steps) {
  set_time_limit(3m)
  play(() => {
    ann = signed_in("admin")
    for who in Colleague.all { _ = invited(who.name, :admin) }
    var model = Model {}
    model.invite("bea", :cy, :admin)
    model.invite("cal", :dee, :artist)
    for step in steps {
      model.take_step(ann, step)
      expect still_invited(ann) == model.senders.keys().map(it => Text(it.name)).sorted()
    }

    for guest in Invitee.all { model.accept(guest) }
    for guest in model.joined { _ = signed_in(guest.name).send(Server.account.me()) }
  })
}
