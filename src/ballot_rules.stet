// How ballots are cast and counted. `State.rules` holds every change to these.
import server/private_rows
import ./challenge { Side }
import ./state { State }

// A ballot's key has its voter's id, so nobody has two in one vote.
pub fn are_own(before: State, after: State, user_id: Str) -> Bool {
  after.ballots.all_changes(before.ballots, ((_, voter_id), _, ballot) => {
    voter_id == user_id and ballot?.owner == user_id
  })
}

pub fn are_in_time(before: State, after: State) -> Bool {
  after.ballots.all_changes(before.ballots, ((challenge_id, _), _, _) => {
    after.challenges.get(challenge_id) is some(challenge) and challenge.stage is :voting
  })
}

pub fn are_from_tasters(before: State, after: State) -> Bool {
  after.ballots.all_changes(before.ballots, ((challenge_id, voter_id), _, _) => {
    roll = after.challenges.get(challenge_id)?.roll else return true
    roll.taster_ids.has(voter_id)
  })
}

pub fn decide_verdicts(before: State, after: State) -> Bool {
  after.challenges.all_changes(before.challenges, (id, _, changed) => {
    challenge = changed else return true
    :closed(verdict) = challenge.stage else return true
    verdict.tally.challenger == recount(before, id, :challenger)
      and verdict.tally.incumbent == recount(before, id, :incumbent)
  })
}

// With no roll it takes one ballot, so no dish earns thirty days from a 0–0 tie. This has its own
// sum, so that a slip in `missing_ballots` can't change the rule too.
pub fn are_enough_to_close(before: State, after: State) -> Bool {
  after.challenges.all_changes(before.challenges, (id, _, changed) => {
    challenge = changed else return true
    needed = challenge.roll?.needed else 1
    challenge.stage is not :closed(_) or before.ballots.count_under(id) >= needed
  })
}

// So an owner can't throw away a vote that's going the wrong way. This has its own 168 hours, so
// that a slip in `Roll.may_end_from` can't change the rule too.
pub fn are_short_to_end(before: State, after: State, now: Moment) -> Bool {
  after.challenges.all_changes(before.challenges, (id, _, changed) => {
    challenge = changed else return true
    if challenge.stage is not :no_result(_) { return true }
    roll = challenge.roll else return false
    before.ballots.count_under(id) < roll.needed and now >= roll.opened_at + 168h
  })
}

// This is kept apart from the count that closes a vote, so that each checks the other.
fn recount(db: State, challenge_id: Str, side: Side) -> Int {
  cast = db.ballots_in(challenge_id)
  cast.count(ballot => ballot.read(private_rows.read_as(ballot.owner)) == side)
}
