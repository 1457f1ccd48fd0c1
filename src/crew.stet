// The crew are those who can sign in, so nobody who's disabled or only invited.
import server/members { Members }

pub fn ids(accounts: Members) -> Set<Text> {
  // The rules and the mutations both call this, so only this claim would notice a slip in it.
  claim every id: Text {
    result.has(id) == any member in accounts.list().items {
      member.id == id and not (member.invited or member.disabled)
    }
  }

  able = accounts.list().items.filter(member => not member.invited and not member.disabled)
  Set.of(able.map(member => copy member.id))
}
