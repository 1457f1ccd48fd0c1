// Opening a vote after its tasting, voting in it, and closing it or ending it with no result.
import calls
import server/backend { Tx, User }
import server/private_rows { Private }
import ../share/singapore
import ./access
import ./account
import ./challenge { Challenge, Side, Tally, Verdict }
import ./crew
import ./place { Place }
import ./roles { Role }
import ./rolls
import ./state { database, State }
import ./validity

// Says that the tasting has been held, and who was at it. If that was ahead of plan, its date
// becomes today's.
export mutation open_vote(edit db: State, edit tx: Tx, id: Text, taster_ids: List<Text>) {
  spec is_proposed = old db.challenges.get(id) is some(found) and found.stage is :proposed
  spec crew_ids = crew.ids(old tx.members)
  spec is_most_of_crew =
    taster_ids.all(it => crew_ids.has(it)) and 2 * Set.of(taster_ids).size > crew_ids.size
  claim succeeds == (is_proposed and tx.role >= Role.family.rank() and is_most_of_crew)
  claim if succeeds {
    db.challenges.get(id) is some(opened)
      and opened.stage is :voting
      and opened.roll?.taster_ids == Set.of(taster_ids)
  }

  saved = access.challenge_for(db, tx, id, :open_vote)
  roll = rolls.draw(tx, taster_ids)
  tasting_on = min(saved.tasting_on, singapore.date(tx.now))
  db.challenges.put(id, Challenge { ..saved, tasting_on, stage: :voting, roll })
}

// A second ballot replaces the voter's first.
export mutation cast(edit db: State, edit tx: Tx, id: Text, side: Side) {
  claim succeeds
    == (old db.challenges.get(id) is some(found)
      and found.stage is :voting
      and (if found.roll is some(roll) { roll.taster_ids.has(tx.user_id) }))
  claim if succeeds {
    db.ballots.get((id, tx.user_id)) == Private(tx.user_id, side)
  }

  _ = access.challenge_for(db, tx, id, :vote)
  db.ballots.put((id, tx.user_id), Private(tx.user_id, side))
}

export query my_vote(user: User, db: State, id: Text) -> Side? {
  access.own_vote(user, try db.ballots.get((id, user.id)))
}

pub data Voter { key id: Text, name: Text, has_voted: Bool }

// Lists the crew who have a vote. Someone who has left stays listed if they're on the roll, or
// voted.
export query voters(_user: User, id: Text) -> List<Voter> {
  roll = database.state().challenges.get(id)?.roll
  database.members().list().items.filter_map(member => {
    has_voted = database.state().ballots.has((id, member.id))
    can_vote = crew.includes(member) and rolls.gives_a_vote(roll, member.id)
    if not (can_vote or has_voted or rolls.is_on(roll, member.id)) { return none }
    some(Voter { id: member.id, name: account.name_of(database.state(), member.id), has_voted })
  })
}

// This takes no `Seen`, since ballots that came after the owner last looked should count too.
export mutation close(edit db: State, edit tx: Tx, id: Text) {
  // So no vote is ever stuck open. The exceptions are the store's checks on itself.
  claim never panics except [
    store.panic_key_has_wrong_type,
    store.panic_too_many_rows,
    store.panic_missing_row,
  ]
  spec is_voting = old db.challenges.get(id) is some(found) and found.stage is :voting
  spec has_enough =
    old db.ballots.count_under(id) >= (old db.challenges.get(id)?.roll?.needed else 1)
  claim if validity.is_valid(old db) {
    succeeds == (is_voting and tx.role >= Role.owner.rank() and has_enough)
  }

  saved = access.challenge_for(db, tx, id, :close)
  tally = Tally {
    challenger: votes_for(db, id, :challenger),
    incumbent: votes_for(db, id, :incumbent),
  }

  place_winner(edit db, saved, tally.winner(), tx.now)
  db.challenges.put(id, Challenge { ..saved, stage: :closed(Verdict { tally, closed_at: tx.now }) })
}

fn place_winner(edit db: State, decided: Challenge, winner: Side, now: Moment) {
  // `close` is proved never to be refused here, since the saved rows are valid.
  held = db.menu.get(decided.incumbent_id) else fail calls.refusal(:failed)
  if db.menu.has(decided.challenger_id) { fail calls.refusal(:failed) }

  match winner {
    :challenger => {
      db.menu.remove(decided.incumbent_id)
      db.menu.insert(decided.challenger_id, Place { number: held.number, since: now })
    }
    :incumbent => db.menu.put(decided.incumbent_id, Place { ..held, defended_at: now })
  }
}

// This opens everyone's ballots, so main.stet's claim lets only `close` reach it.
fn votes_for(db: State, challenge_id: Str, side: Side) -> Int {
  ballots = db.ballots_in(challenge_id)
  ballots.count(ballot => ballot.read(private_rows.read_as(ballot.owner)) == side)
}

// Ends a vote that's still short of ballots after a week. They aren't opened, so it has no score.
export mutation end_vote(edit db: State, edit tx: Tx, id: Text) {
  // So a vote that can't be closed isn't stuck open either.
  claim never panics except [store.panic_key_has_wrong_type]
  claim succeeds
    == (tx.role >= Role.owner.rank()
      and old db.challenges.get(id) is some(found)
      and found.stage is :voting
      and found.roll is some(roll)
      and old db.ballots.count_under(id) < roll.needed
      and tx.now >= roll.opened_at + 168h)
  claim if succeeds { db.challenges.get(id)?.stage == :no_result(tx.now) }

  saved = access.challenge_for(db, tx, id, :end_vote)
  db.challenges.put(id, Challenge { ..saved, stage: :no_result(tx.now) })
}

// Nothing calls this. It proves that a week after a vote with a roll opens, an owner is never left
// with no way to finish it, nor with a choice of two.
pub fn finishes_in_one_way(db: State, tx: Tx, id: Text) -> ProofOnly<Bool> fails nothing {
  claim if validity.is_valid(db)
      and tx.role >= Role.owner.rank()
      and db.challenges.get(id) is some(found)
      and found.stage is :voting
      and found.roll is some(roll)
      and tx.now >= roll.opened_at + 168h {
    result
  }

  closes = would_work(copy db, copy tx, (it, change) => { close(edit it, edit change, id) })
  ends = would_work(copy db, copy tx, (it, change) => { end_vote(edit it, edit change, id) })
  proof_only(closes != ends)
}

fn would_work<E>(take db: State, take tx: Tx, mutation: fn(edit State, edit Tx) fails E) -> Bool {
  // allow(lost-edit): only whether it's refused matters
  mutation(edit db, edit tx) catch _ { return false }
  true
}
