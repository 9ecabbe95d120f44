import tasks
import test_tabs { css, open_tab }
import server/scenarios { TestClient, anonymous, checkpoint, wait }
import ./account { mailed_code, signed_in }
import ./main { play }
import ./people
import ./reset
import ./roles { Role }

// Returns someone whom the manager has invited, and their account's id.
pub fn invited(name: Str, role: Role = :viewer) -> (TestClient, Text) {
  manager = signed_in("manager")
  accept(invitation_from(manager, name, role))
  (signed_in(name), id_of(manager, name))
}

// Returns the code in the link that's mailed to them.
pub fn invitation_from(manager: TestClient, name: Str, role: Role) -> Text {
  since = checkpoint()
  manager.send(Server.people.invite(name, "{name.lower_ascii()}@example.com", role))
  mailed_code(name, since)
}

pub fn accept(code: Text) {
  anonymous().send(Server.reset.set_password(code, "a-password"))
}

fn names_listed(manager: TestClient) -> List<Text> {
  manager.send(Server.people.list()).map(it => copy it.name).sorted()
}

pub fn id_of(staff: TestClient, name: Str) -> Text {
  everyone = staff.send(Server.people.list())
  copy (everyone.first_where(it => it.email == "{name.lower_ascii()}@example.com")
    else panic("not listed")).id
}

test "a manager invites someone, demotes them, and disables them" with scenarios, test_tabs {
  play(() => {
    (office, since) = (signed_in("manager").open_tab("/account"), checkpoint())
    office.click("People")
    office.type("Their name", "ann")
    office.type("Their email", "ann@example.com")
    office.type("Their role", "manager")
    office.click("Invite")
    anonymous().send(Server.reset.set_password(mailed_code("ann", since), "a-password"))

    ann = signed_in("ann")
    expect ann.send(Server.people.list()).size == 2
    office.click("Make ann@example.com viewer")
    expect ann.send(Server.people.list()) fails e and e.kind is :forbidden
    office.click("Disable ann@example.com")
    expect ann.send(Server.people.list()) fails e and e.kind is :signed_out
  })
}

test "quality staff can't invite anyone, give a role or disable an account" with scenarios {
  play(() => {
    ((ann, _), _) = (invited("ann", :quality), invited("bo"))
    inviting = Server.people.invite("cy", "cy@example.com", :viewer)
    expect ann.send(inviting) fails e and e.kind is :forbidden
    for person in signed_in("manager").send(Server.people.list()) {
      expect ann.send(Server.people.set_role(person.id, :manager)) fails e and e.kind is :forbidden
      expect ann.send(Server.people.set_disabled(person.id, true)) fails e and e.kind is :forbidden
    }
  })
}

test "a manager can disable another, even the first, but not themselves" with scenarios {
  play(() => {
    ((ann, ann_id), first) = (invited("ann", :manager), signed_in("manager"))
    ann.send(Server.people.set_disabled(id_of(ann, "manager"), true))
    expect first.send(Server.people.list()) fails e and e.kind is :signed_out
    expect ann.send(Server.people.set_disabled(ann_id, true)) fails e and e.kind is :forbidden
  })
}

test "disabling or demoting a manager ends the invitations that they left open, for good"
    with scenarios, test_tabs {
  play(() => {
    ((mo, _), first) = (invited("Mo", :manager), signed_in("manager"))
    accept(invitation_from(mo, "Cy", :quality))
    di_link = invitation_from(mo, "Di", :manager)
    ed_link = invitation_from(first, "Ed", :viewer)
    (ousting, restoring) = each(
      ("Disable mo@example.com", "Enable mo@example.com"),
      ("Make mo@example.com viewer", "Make mo@example.com manager"),
    )

    office = first.open_tab("/desk/people")
    office.click(ousting)
    expect accept(di_link) fails _
    expect not office.has_text(css("ul.list"), "di@example.com")

    wait(11m)  // An address is only mailed once in ten minutes.
    since = checkpoint()
    anonymous().send(Server.reset.send_link("di@example.com"))
    wait(1m)
    expect since.outgoing_calls("MAIL di@example.com").is_empty()
    expect signed_in("Cy").send(Server.account.me()).role is :quality
    accept(ed_link)

    office.click(restoring)
    expect accept(di_link) fails _
    expect names_listed(first) == ["Cy", "Ed", "Manager", "Mo"]
  })
}

test "a manager who invites someone as they're being ousted leaves no invitation" with scenarios {
  play(() => {
    ((mo, mo_id), first) = (invited("Mo", :manager), signed_in("manager"))
    ousting = each(Server.people.set_disabled(mo_id, true), Server.people.set_role(mo_id, :viewer))
    inviting = Server.people.invite("Di", "di@example.com", :manager)
    simulate(only: [], () => {
      _ = tasks.map_index(2, i => if i == 0 {
        mo.post_call(inviting)
      } else {
        first.post_call(ousting)
      })
    })

    expect names_listed(first) == ["Manager", "Mo"]
  })
}

test "deleting an invitation ends its link, and frees its address" with scenarios, test_tabs {
  play(() => {
    manager = signed_in("manager")
    old_link = invitation_from(manager, "Cy", :quality)
    office = manager.open_tab("/desk/people")
    office.click("Delete cy@example.com")
    expect not office.has_text(css("ul.list"), "cy@example.com")
    expect accept(old_link) fails _

    new_link = invitation_from(manager, "Cy", :quality)
    expect accept(old_link) fails _
    accept(new_link)
    expect signed_in("Cy").send(Server.account.me()).role is :quality
  })
}
