// How a vote gets its roll of tasters, and how that may change. `State.rules` holds every change to
// these.
import server/members { Members }
import ./challenge { Challenge }
import ./crew
import ./state { State }

fn opens_vote(old_row: Challenge?, challenge: Challenge) -> Bool {
  old_row?.stage is some(:proposed) and challenge.stage is :voting
}

// This has its own sums, so that a slip in `more_than_half` can't change the rule too.
pub fn are_drawn_fairly(before: State, after: State, accounts: Members, now: Moment) -> Bool {
  after.challenges.all_changes(before.challenges, (_, old_row, new_row) => {
    challenge = new_row else return true
    if not opens_vote(old_row, challenge) { return true }
    roll = challenge.roll else return false
    (crew_ids, size) = (crew.ids(accounts), roll.taster_ids.size)
    crew_ids.has_all(roll.taster_ids)
      and 2 * size > crew_ids.size
      and roll.needed == (size + 2) / 2
      and roll.opened_at == now
  })
}

// The number of ballots and the time of the opening never change, and nobody comes off.
pub fn only_grow(before: State, after: State, accounts: Members) -> Bool {
  after.challenges.all_changes(before.challenges, (_, old_row, new_row) => {
    challenge = new_row else return true
    if opens_vote(old_row, challenge) or challenge.roll == old_row?.roll { return true }
    (some(was), some(roll)) = (old_row?.roll, challenge.roll) else return false
    crew_ids = crew.ids(accounts)
    challenge.stage is :voting
      and roll.needed == was.needed
      and roll.opened_at == was.opened_at
      and roll.taster_ids.has_all(was.taster_ids)
      and roll.taster_ids.all(id => was.taster_ids.has(id) or crew_ids.has(id))
  })
}
