import tasks
import test_tabs { open_tab }
import server/scenarios { TestClient, anonymous, checkpoint, consistently, start }
import ./account { mailed_code, signed_in }
import ./main { play }
import ./people
import ./proposals { refusal }
import ./reset
import ./roles { Role }
import ./setup { open_stall }
import ./voting { tasted }

// Returns someone whom the owner has invited, and their account's id.
pub fn invited(name: Str, role: Role = :helper) -> (TestClient, Text) {
  (owner, since) = (signed_in("owner"), checkpoint())
  owner.send(Server.people.invite(name, "{name}@example.com", role))
  anonymous().send(Server.reset.set_password(mailed_code(name, since), "a-password"))
  (signed_in(name), id_of(owner, name))
}

fn id_of(staff: TestClient, name: Str) -> Text {
  everyone = staff.send(Server.people.list())
  copy (everyone.first_where(it => it.email == "{name}@example.com") else panic("not listed")).id
}

test "an owner invites someone as family, demotes them, and disables them"
    with scenarios, test_tabs {
  play(() => {
    (office, since) = (signed_in("owner").open_tab("/account"), checkpoint())
    office.click("Crew")
    office.type("Their name", "ann")
    office.type("Their email", "ann@example.com")
    office.type("Their role", "family")
    office.click("Invite")
    anonymous().send(Server.reset.set_password(mailed_code("ann", since), "a-password"))

    ann = signed_in("ann")
    expect ann.send(Server.people.list()).size == 2
    office.click("Change ann@example.com")
    office.click("Make helper")
    expect ann.send(Server.people.list()) fails e and e.kind is :forbidden
    office.click("Change ann@example.com")
    office.click("Disable")
    expect ann.send(Server.people.list()) fails e and e.kind is :signed_out
  })
}

test "family can't give a role, or change their equals or an owner" with scenarios {
  play(() => {
    ((ann, _), _) = (invited("ann", :family), invited("bo", :family))
    inviting = Server.people.invite("cy", "cy@example.com", :family)
    expect ann.send(inviting) fails e and e.kind is :forbidden
    for person in ann.send(Server.people.list()) {
      expect ann.send(Server.people.set_disabled(person.id, true)) fails e and e.kind is :forbidden
    }
  })
}

test "an owner can disable another, even the first, but not themselves" with scenarios {
  play(() => {
    ((ann, ann_id), first) = (invited("ann", :owner), signed_in("owner"))
    ann.send(Server.people.set_disabled(id_of(ann, "owner"), true))
    expect first.send(Server.people.list()) fails e and e.kind is :signed_out
    expect ann.send(Server.people.set_disabled(ann_id, true)) fails e and e.kind is :forbidden
  })
}

test "someone who hasn't accepted can be invited again under the same name" with scenarios {
  play(() => {
    owner = signed_in("owner")
    for _ in 0..2 {
      owner.send(Server.people.invite("Ann", "ann@example.com", :helper))
    }

    expect owner.send(Server.people.list()).map(it => copy it.name) == ["Owner", "Ann"]
  })
}

test "a new ADMIN_EMAIL adds an owner, whichever names have been taken" with scenarios {
  play(() => {
    signed_in("owner").send(Server.people.invite("owner 2", "ann@example.com", :helper))
    start(["ADMIN_EMAIL=heir@example.com"])
    expect signed_in("heir").send(Server.account.me())
      == account.Me { name: "Owner 3", is_family: true, is_owner: true }
  })
}

// ## Only an owner decides who is on the crew

const only_owner = "Only the owner can do that."

// Mei is family, and Ann and Bo are helpers.
data Crew { owner: TestClient, mei: TestClient, ann: TestClient, bo: TestClient }

fn crew_of_four() -> Crew {
  Crew {
    owner: open_stall(names: ["Laksa", "Satay"]),
    mei: invited("mei", :family).0,
    ann: invited("ann").0,
    bo: invited("bo").0,
  }
}

// Opens the vote on Otah against Laksa, in which Ann votes for Laksa. Returns its id.
fn Crew.begin_vote(self) -> Text {
  id = tasted(@owner, "Otah", "Laksa")
  @ann.send(Server.voting.cast(id, :incumbent))
  id
}

test "the family can't invite an address of their own to vote with" with scenarios, test_tabs {
  play(() => {
    crew = crew_of_four()
    (id, since) = (crew.begin_vote(), checkpoint())
    inviting = Server.people.invite("Ghost", "ghost@example.com", :helper)
    expect refusal(crew.mei, inviting) == only_owner
    expect consistently(20s, () => since.outgoing_calls("MAIL").is_empty())
    expect crew.owner.send(Server.people.list()).size == 4
    expect crew.owner.open_tab("/challenges/{id}").is_visible("1 of 4 voted")

    crew.owner.send(inviting)
    anonymous().send(Server.reset.set_password(mailed_code("ghost", since), "a-password"))
    expect signed_in("ghost").send(Server.account.name()) == "Ghost"
  })
}

test "the family can't shut a voter out, or let in one whom the owner disabled"
    with scenarios, test_tabs {
  play(() => {
    crew = crew_of_four()
    (id, bo_id) = (crew.begin_vote(), id_of(crew.owner, "bo"))
    expect refusal(crew.mei, Server.people.set_disabled(bo_id, true)) == only_owner
    expect crew.bo.send(Server.account.name()) == "bo"
    office = crew.owner.open_tab("/challenges/{id}")
    office.click("Close the vote")
    expect office.is_visible("Still to vote: Owner, mei, bo. The result is final.")

    crew.owner.send(Server.people.set_disabled(bo_id, true))
    expect refusal(crew.mei, Server.people.set_disabled(bo_id, false)) == only_owner
    expect anonymous().send(Server.account.sign_in("bo@example.com", "a-password")) fails e
      and e.kind is :forbidden

    crew.owner.send(Server.people.set_disabled(bo_id, false))
    bo = signed_in("bo")
    bo.send(Server.voting.cast(id, :challenger))
    expect bo.send(Server.voting.my_vote(id)) == :challenger
  })
}

test "the family can't send an invitation again, or withdraw it" with scenarios {
  play(() => {
    (crew, since) = (crew_of_four(), checkpoint())
    crew.owner.send(Server.people.invite("Cy", "cy@example.com", :helper))
    code = mailed_code("cy", since)
    expect refusal(crew.mei, Server.people.invite("Cyrus", "cy@example.com", :helper)) == only_owner
    expect refusal(crew.mei, Server.people.withdraw(id_of(crew.owner, "cy"))) == only_owner
    expect consistently(20s, () => since.outgoing_calls("MAIL").size == 1)

    anonymous().send(Server.reset.set_password(code, "a-password"))
    expect signed_in("cy").send(Server.account.name()) == "Cy"
  })
}

test "the family are told that only the owner invites, even if no mail can be sent" with scenarios {
  play(() => {
    (mei, _) = invited("mei", :family)
    start(["SMTP="])
    inviting = Server.people.invite("Cy", "cy@example.com", :helper)
    expect refusal(mei, inviting) == only_owner
    expect refusal(signed_in("owner"), inviting) == "This site can't send email yet."
  })
}

test "of two owners who demote and disable each other at the same moment, only one succeeds"
    with scenarios {
  set_time_limit(2m)
  play(() => {
    (owner, (mei, mei_id)) = (signed_in("owner"), invited("mei", :owner))
    racing = [
      owner.new_call(Server.people.set_role(mei_id, :family)),
      mei.new_call(Server.people.set_disabled(id_of(owner, "owner"), true)),
    ]
    simulate(only: [], () => {
      replies = tasks.map_index(2, i => racing[i].send())
      was_demoted = replies[0].status() == 200
      expect (replies[1].status() == 200) != was_demoted
      expect mei.send(Server.people.list()).map(it => (it.role, it.is_disabled))
        == if was_demoted {
          [(Role.owner, false), (:family, false)]
        } else {
          [(Role.owner, true), (:owner, false)]
        }
    })
  })
}

test "whatever anyone else tries on whichever account, they're told who can, and nothing happens"
    with scenarios {
  role = each(Role.helper, Role.family)
  play(() => {
    (owner, (caller, _), since) = (signed_in("owner"), invited("ann", role), checkpoint())
    for other in Role.all {
      _ = invited("joined-{other.name}", other)
      owner.send(Server.people.set_disabled(invited("left-{other.name}", other).1, true))
      owner.send(Server.people.invite("new-{other.name}", "new-{other.name}@example.com", other))
      _ = mailed_code("new-{other.name}", since)
    }

    (everyone, later) = (owner.send(Server.people.list()), checkpoint())
    for (id, email) in everyone.map(it => (copy it.id, copy it.email))
        + [("none", "x@example.com")] {
      var attempts = [true, false].map(is_disabled => Server.people.set_disabled(id, is_disabled))
      attempts.push(Server.people.withdraw(id))
      for given in Role.all {
        attempts.extend([
          Server.people.invite("Cy", email, given),
          Server.people.set_role(id, given),
        ])
      }

      for attempt in attempts { expect refusal(caller, attempt) == only_owner }
    }

    expect consistently(20s, () => later.outgoing_calls("MAIL").is_empty())
    expect owner.send(Server.people.list()) == everyone
  })
}

test "a demoted owner's invitation either comes before the demotion or leaves nothing behind"
    with scenarios {
  set_time_limit(2m)
  play(() => {
    (owner, (mei, mei_id)) = (signed_in("owner"), invited("mei", :owner))
    racing = [
      owner.new_call(Server.people.set_role(mei_id, :family)),
      mei.new_call(Server.people.invite("Cy", "cy@example.com", :helper)),
    ]
    simulate(only: [], () => {
      replies = tasks.map_index(2, i => racing[i].send())
      was_invited = replies[1].status() == 200
      expect replies[0].status() == 200

      // The store refuses a call that's already under way, in words that the app can't change.
      expect was_invited
        or replies[1].text_at("message") == only_owner
        or replies[1].text_at("code") == "right_ended"
      expect owner.send(Server.people.list()).size == if was_invited { 3 } else { 2 }
    })
  })
}

test "a refusal for any other reason doesn't say that only the owner can" with scenarios {
  play(() => {
    (owner, (ann, ann_id)) = (signed_in("owner"), invited("ann"))
    no_permission = "You don't have permission to do that."
    expect refusal(ann, Server.people.list()) == no_permission
    expect refusal(owner, Server.people.set_disabled(id_of(owner, "owner"), true)) == no_permission
    from_another_site = owner.with_header("sec-fetch-site", "cross-site")
    reply = from_another_site.post_call(Server.people.set_disabled(ann_id, true))
    expect reply.status() == 403 and not reply.contains(only_owner)
  })
}
