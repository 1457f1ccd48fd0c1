// The crew are those who can sign in, so nobody who's disabled or only invited.
import server/members { Members }

pub fn ids(accounts: Members) -> Set<Text> {
  able = accounts.list().items.filter(member => not member.invited and not member.disabled)
  Set.of(able.map(member => copy member.id))
}
