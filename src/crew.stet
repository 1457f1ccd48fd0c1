// The crew are those who can sign in, so nobody who's disabled or only invited.
import server/members { Member, Members }

pub fn includes(member: Member) -> Bool { not member.invited and not member.disabled }

pub fn ids(accounts: Members) -> Set<Text> {
  // The rules and the mutations both call this, so only this claim would notice a slip in it.
  claim every id: Text {
    result.has(id) == any member in accounts.list().items {
      member.id == id and not (member.invited or member.disabled)
    }
  }

  able = accounts.list().items.filter(includes)
  Set.of(able.map(member => copy member.id))
}
