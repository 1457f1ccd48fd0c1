// The crew's accounts, which the family can list and only an owner can change. Owners can demote or
// disable each other, but not themselves, so an owner is always left. A helper's refusal from any
// of these mutations goes through `reworded`, at the end.
//
// Nothing here sets a password or an address, since whoever can do that can sign in as anyone, and
// read what's private to them. People choose their own passwords, by a link that's mailed to them.
import error
import fields
import server/backend { After, Staff, Tx }
import server/members
import server/password_reset
import ./access
import ./account
import ./account { UserName }
import ./account_mail
import ./proposals
import ./roles
import ./roles { Role }
import ./state { database, State }

// If the role went to whoever joined first, a stranger could take over a new server. If no owner
// can sign in, a new ADMIN_EMAIL adds another, who can then disable the old ones.
pub fn add_first_owner() {
  members.add_admin_from_env_with(
    "ADMIN_EMAIL",
    "ADMIN_PASSWORD",
    database,
    Role.owner.rank(),
    (draft, owner) => { name_added_owner(edit draft.state, owner.id) },
  )
}

fn name_added_owner(edit db: State, id: Text) {
  var name: UserName = "Owner", number = 1
  while db.count_named(name) > 0 {
    number += 1
    name = "Owner {number}"
  }

  account.set_name(edit db, id, name) catch _ { panic("that name is free, and can be read") }
}

pub data Person {
  key id: Text,
  name: Text,
  email: Text,
  role: Role,
  is_invited: Bool,
  is_disabled: Bool,
  may_change: Bool,
}

pub Person is fields.Fields

export query list(staff: Staff) -> List<Person> {
  database.members().list().items.map(member => Person {
    id: member.id,
    name: account.name_of(database.state(), member.id),
    email: member.name,
    role: roles.with_rank(member.role),
    is_invited: member.invited,
    is_disabled: member.disabled,
    may_change: access.may_change_account(staff, member.id),
  })
}

// Adds a member, and mails them a link. Until they've used it, inviting them again sends a new one.
// Checking the mail settings needs a port, which a transaction can't use. So this returns `After`,
// and Invitation's `save` is the transaction.
export mutation invite(
  staff: Staff,
  name: UserName,
  email: Text,
  role: Role,
) -> After<Invitation, ()> {
  _ = access.permission_to_change_crew(staff)  // so that this refusal comes before the mail's
  account_mail.check_can_send()
  After(Invitation { name, email, role })
}

data Invitation { name: UserName, email: Text, role: Role }

Invitation is backend.Change {
  fn save(self, staff: Staff, edit db: State, edit tx: Tx) {
    permission = access.permission_to_change_crew(staff)
    member = password_reset.invite(edit tx, @email, permission, database)
    members.set_role(edit tx, member.id, @role.rank(), permission, database)
    account.set_name(edit db, member.id, @name)
  }
}

// Removes someone who hasn't accepted, which ends their link and frees their address.
export mutation withdraw(staff: Staff, edit db: State, edit tx: Tx, id: Text) {
  members.withdraw_invitation(edit tx, id, access.permission_to_change_crew(staff), database)
  db.names.remove(id)
}

export mutation set_role(staff: Staff, edit _db: State, edit tx: Tx, id: Text, role: Role) {
  members.set_role(edit tx, id, role.rank(), access.permission_to_change_crew(staff), database)
}

// For someone who has left. They're signed out and can't sign in. Their proposals that haven't been
// tasted are withdrawn in the same change, and their other rows stay.
export mutation set_disabled(
  staff: Staff,
  edit db: State,
  edit tx: Tx,
  id: Text,
  is_disabled: Bool,
) {
  // Nobody else loses a challenge, and no vote is thrown away. A call that fails saves nothing.
  claim if succeeds {
    every challenge_id, saved in old db.challenges.contents() {
      if saved.proposer_id != id or saved.stage is not :proposed or not is_disabled {
        db.challenges.row(challenge_id) == saved
      }
    }
  }

  // The leaver keeps nobody away from a dish with a challenge that hasn't been tasted.
  claim if succeeds and is_disabled {
    every _, left in db.challenges.contents() {
      left.proposer_id != id or left.stage is not :proposed
    }
  }

  // The notes on a withdrawn challenge go. All others stay, including the leaver's.
  claim if succeeds {
    every key: (Text, Text) {
      is_withdrawn = old db.challenges.has(key.0) and not db.challenges.has(key.0)
      db.notes.row(key) == if is_withdrawn { none } else { old db.notes.row(key) }
    }
  }

  claim if succeeds {
    identical(db.ballots, old db.ballots) and identical(db.menu, old db.menu)
  }

  // One change has both the disabling and its withdrawals.
  claim if succeeds and is_disabled { members.disable(id: id) returned _ }
  claim before proposals.withdraw_all_by(_, _, leaver_id) {
    members.disable(id: leaver_id) returned _
  }

  permission = access.permission_to_change_crew(staff)
  if is_disabled {
    members.disable(edit tx, id, permission, database)
    proposals.withdraw_all_by(edit db, edit tx, id)
  } else {
    members.enable(edit tx, id, permission, database)
  }
}

// The library turns a helper away from an export that takes `Staff` before it can say why. For the
// mutations in this file, the helper is told what the family are. The library only says which path
// was called, so package.stet keeps every change to the crew in this file.
pub fn reworded(request: backend.Request, take problem: error.Error) -> error.Error {
  changes_crew = request.route().starts_with("/_calls/people/") and request.may_write()
  is_turned_away = problem.status == 403 and problem.cause is :request_check
  if changes_crew and is_turned_away { error.forbidden(access.only_owner) } else { problem }
}
