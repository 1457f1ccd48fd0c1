// How a challenge may begin, go on and end. `State.rules` holds every change to these.
import ./challenge { Challenge }
import ./roles { Role }
import ./state { State }

// Returns whether `rule` is true of each challenge that the change has added.
fn all_proposals(before: State, after: State, rule: fn(Challenge) -> Bool) -> Bool {
  after.challenges.all_changes(before.challenges, (_, old_row, new_row) => {
    challenge = new_row else return true
    old_row is not none or rule(challenge)
  })
}

pub fn are_proposed_fairly(before: State, after: State, user_id: Str) -> Bool {
  all_proposals(before, after, challenge => {
    challenge.proposer_id == user_id
      and after.menu.has(challenge.incumbent_id)
      and after.dishes.has(challenge.challenger_id)
      and not after.menu.has(challenge.challenger_id)
  })
}

// This has its own thirty days, so that a slip in `Place.safe_until` can't change the rule too.
// It reads the menu as the change leaves it, since that may have just closed the dish's vote.
pub fn let_survivors_rest(before: State, after: State, now: Moment) -> Bool {
  all_proposals(before, after, challenge => {
    defended_at = after.menu.get(challenge.incumbent_id)?.defended_at else return true
    now >= defended_at + 720h
  })
}

pub fn share_no_dish(before: State, after: State) -> Bool {
  all_proposals(before, after, challenge => {
    after.challenges.count_by(it => it.open, challenge.challenger_id) <= 1
      and after.challenges.count_by(it => it.open, challenge.incumbent_id) <= 1
  })
}

pub fn keep_their_dishes(before: State, after: State) -> Bool {
  after.challenges.all_changes(before.challenges, (_, old_row, new_row) => {
    (some(was), some(challenge)) = (old_row, new_row) else return true
    was.challenger_id == challenge.challenger_id
      and was.incumbent_id == challenge.incumbent_id
      and was.proposer_id == challenge.proposer_id
  })
}

// Says which steps there are, and who may take each. No step leads on from a finished challenge, so
// a result is never changed or removed.
pub fn move_in_order(before: State, after: State, user_id: Str, rank: Int, now: Moment) -> Bool {
  after.challenges.all_changes(before.challenges, (_, old_row, new_row) => {
    is_proposer = old_row?.proposer_id == user_id
    match (old_row?.stage, new_row?.stage) {
      (none, some(:proposed)) => true
      (some(:proposed), some(:proposed)) => is_proposer or rank >= Role.family.rank()
      (some(:proposed), none) => is_proposer or rank >= Role.owner.rank()
      (some(:proposed), some(:voting)) => rank >= Role.family.rank()
      (some(:voting), some(:voting)) =>
        rank >= Role.owner.rank() and differ_only_in_roll(old_row, new_row)
      (some(:voting), some(:closed(verdict))) =>
        rank >= Role.owner.rank() and verdict.closed_at == now
      (some(:voting), some(:no_result(ended_at))) => rank >= Role.owner.rank() and ended_at == now
      else => false
    }
  })
}

fn differ_only_in_roll(old_row: Challenge?, new_row: Challenge?) -> Bool {
  (some(was), some(challenge)) = (old_row, new_row) else return false
  challenge == Challenge { ..was, roll: challenge.roll }
}
