import test_tabs { open_tab }
import server/scenarios { TestClient, anonymous, checkpoint, start }
import ./account { mailed_code, signed_in }
import ./main { play }
import ./people
import ./reset
import ./roles { Role }

// Returns someone whom the owner has invited, and their account's id.
pub fn invited(name: Str, role: Role = :helper) -> (TestClient, Text) {
  (owner, since) = (signed_in("owner"), checkpoint())
  owner.send(Server.people.invite(name, "{name}@example.com", role))
  anonymous().send(Server.reset.set_password(mailed_code(name, since), "a-password"))
  (signed_in(name), id_of(owner, name))
}

fn id_of(staff: TestClient, name: Str) -> Text {
  everyone = staff.send(Server.people.list())
  copy (everyone.first_where(it => it.email == "{name}@example.com") else panic("not listed")).id
}

test "an owner invites someone as family, demotes them, and disables them"
    with scenarios, test_tabs {
  play(() => {
    (office, since) = (signed_in("owner").open_tab("/account"), checkpoint())
    office.click("Crew")
    office.type("Their name", "ann")
    office.type("Their email", "ann@example.com")
    office.type("Their role", "family")
    office.click("Invite")
    anonymous().send(Server.reset.set_password(mailed_code("ann", since), "a-password"))

    ann = signed_in("ann")
    expect ann.send(Server.people.list()).size == 2
    office.click("Change ann@example.com")
    office.click("Make helper")
    expect ann.send(Server.people.list()) fails e and e.kind is :forbidden
    office.click("Change ann@example.com")
    office.click("Disable")
    expect ann.send(Server.people.list()) fails e and e.kind is :signed_out
  })
}

test "family can't give a role, or change their equals or an owner" with scenarios {
  play(() => {
    ((ann, _), _) = (invited("ann", :family), invited("bo", :family))
    inviting = Server.people.invite("cy", "cy@example.com", :family)
    expect ann.send(inviting) fails e and e.kind is :forbidden
    for person in ann.send(Server.people.list()) {
      expect ann.send(Server.people.set_disabled(person.id, true)) fails e and e.kind is :forbidden
    }
  })
}

test "an owner can disable another, even the first, but not themselves" with scenarios {
  play(() => {
    ((ann, ann_id), first) = (invited("ann", :owner), signed_in("owner"))
    ann.send(Server.people.set_disabled(id_of(ann, "owner"), true))
    expect first.send(Server.people.list()) fails e and e.kind is :signed_out
    expect ann.send(Server.people.set_disabled(ann_id, true)) fails e and e.kind is :forbidden
  })
}

test "someone who hasn't accepted can be invited again under the same name" with scenarios {
  play(() => {
    owner = signed_in("owner")
    for _ in 0..2 {
      owner.send(Server.people.invite("Ann", "ann@example.com", :helper))
    }

    expect owner.send(Server.people.list()).map(it => copy it.name) == ["Owner", "Ann"]
  })
}

test "a new ADMIN_EMAIL adds an owner, whichever names have been taken" with scenarios {
  play(() => {
    signed_in("owner").send(Server.people.invite("owner 2", "ann@example.com", :helper))
    start(["ADMIN_EMAIL=heir@example.com"])
    expect signed_in("heir").send(Server.account.me())
      == account.Me { name: "Owner 3", is_family: true, is_owner: true }
  })
}
