// Proves that the way someone voted makes no difference to the reply that anyone else gets, from
// any of the exports below. Nothing calls this code. Add a case for each new export about dishes or
// challenges. The score that `voting.close` saves isn't a reply, and is meant to be public.
//
// main.stet limits who may open a ballot, but `==` on two ballots would get round that, and so
// would a refusal from `voting.close`.
import calls { Edit }
import time
import server/backend { Now, Staff, Tx, User }
import server/private_rows { Private }
import ./challenge { Pitch, Side }
import ./challenges
import ./dish { DishName, Listing }
import ./menu
import ./notes { NoteText }
import ./people
import ./proposals
import ./records
import ./rolls
import ./state { State }
import ./voting

// The ballot to change, and what it says instead.
pub data OtherVote { challenge_id: Text, voter_id: Text, side: Side }

pub type Query =
  | my_vote(id: Text)
  | challenge(id: Text)
  | open_challenges
  | count_awaiting
  | untasted_by(proposer_id: Text)
  | notes(id: Text)
  | menu
  | dishes
  | dish(id: Text)
  | recent_results

pub fn no_query_tells(
  db: State,
  user: User,
  now: Now,
  query: Query,
  vote: OtherVote,
) -> ProofOnly<Bool> fails nothing {
  claim result

  other = with_vote(db, vote, user.id) else return proof_only(true)
  match query {
    :my_vote(id) => reads_alike(db, other, it => voting.my_vote(user, it, id))
    :challenge(id) => reads_alike(db, other, it => challenges.one(user, it, now, id))
    :open_challenges => reads_alike(db, other, it => challenges.all_open(user, it, now))
    :count_awaiting => reads_alike(db, other, it => challenges.count_awaiting_my_vote(user, it))
    :untasted_by(id) => reads_alike(db, other, it => proposals.untasted_by(user, it, id))
    :notes(id) => reads_alike(db, other, it => notes.list(user, it, id))
    :menu => reads_alike(db, other, it => menu.items(user, it, now))
    :dishes => reads_alike(db, other, it => records.all_dishes(user, it, now))
    :dish(id) => reads_alike(db, other, it => records.of_dish(user, it, now, id))
    :recent_results => reads_alike(db, other, it => records.recent_results(user, it))
  }
}

// The mutations are in groups, since one proof of them all is too slow.
pub type ProposalCall =
  | new_dish(against: Text, name: DishName, listing: Listing, pitch: Pitch, day: time.Date)
  | comeback(against: Text, id: Text, pitch: Pitch, day: time.Date)

pub fn no_proposal_tells(db: State, tx: Tx, call: ProposalCall, vote: OtherVote) -> ProofOnly<Bool>
    fails nothing {
  claim result

  other = with_vote(db, vote, tx.user_id) else return proof_only(true)
  match call {
    :new_dish(against, name, listing, pitch, day) => writes_alike(db, other, tx, (it, change) => {
      proposals.new_dish(edit it, edit change, against, name, listing, pitch, day)
    })
    :comeback(against, id, pitch, day) => writes_alike(db, other, tx, (it, change) => {
      proposals.comeback(edit it, edit change, against, id, pitch, day)
    })
  }
}

pub type StepCall =
  | move_tasting(id: Text, day: Edit<time.Date>)
  | withdraw(id: Text)
  | cast(id: Text, side: Side)
  | close(id: Text)
  | end_vote(id: Text)

pub fn no_step_tells(db: State, tx: Tx, call: StepCall, vote: OtherVote) -> ProofOnly<Bool>
    fails nothing {
  claim result

  other = with_vote(db, vote, tx.user_id) else return proof_only(true)
  match call {
    :move_tasting(id, day) => writes_alike(db, other, tx, (it, change) => {
      proposals.move_tasting(edit it, edit change, id, day)
    })
    :withdraw(id) =>
      writes_alike(db, other, tx, (it, change) => { proposals.withdraw(edit it, edit change, id) })
    :cast(id, side) =>
      writes_alike(db, other, tx, (it, change) => { voting.cast(edit it, edit change, id, side) })
    :close(id) =>
      writes_alike(db, other, tx, (it, change) => { voting.close(edit it, edit change, id) })
    :end_vote(id) =>
      writes_alike(db, other, tx, (it, change) => { voting.end_vote(edit it, edit change, id) })
  }
}

pub type RollCall =
  | open_vote(id: Text, taster_ids: List<Text>)
  | add_taster(id: Text, taster_id: Text)

pub fn no_roll_tells(db: State, tx: Tx, call: RollCall, vote: OtherVote) -> ProofOnly<Bool>
    fails nothing {
  claim result

  other = with_vote(db, vote, tx.user_id) else return proof_only(true)
  match call {
    :open_vote(id, taster_ids) => writes_alike(db, other, tx, (it, change) => {
      voting.open_vote(edit it, edit change, id, taster_ids)
    })
    :add_taster(id, taster_id) => writes_alike(db, other, tx, (it, change) => {
      rolls.add(edit it, edit change, id, taster_id)
    })
  }
}

pub type NoteCall = add(id: Text, text: NoteText) | remove(id: Text, note_id: Text)

pub fn no_note_tells(db: State, tx: Tx, call: NoteCall, vote: OtherVote) -> ProofOnly<Bool>
    fails nothing {
  claim result

  other = with_vote(db, vote, tx.user_id) else return proof_only(true)
  match call {
    :add(id, text) =>
      writes_alike(db, other, tx, (it, change) => { notes.add(edit it, edit change, id, text) })
    :remove(id, note_id) => writes_alike(db, other, tx, (it, change) => {
      notes.remove(edit it, edit change, id, note_id)
    })
  }
}

pub fn no_disabling_tells(
  db: State,
  tx: Tx,
  staff: Staff,
  id: Text,
  vote: OtherVote,
) -> ProofOnly<Bool> fails nothing {
  claim if staff.role == tx.role { result }  // The server gives both the caller's role.

  other = with_vote(db, vote, tx.user_id) else return proof_only(true)
  writes_alike(db, other, tx, (it, change) => {
    people.set_disabled(staff, edit it, edit change, id, true)
  })
}

// Returns none if there's no such ballot, or it's the viewer's own.
fn with_vote(db: State, vote: OtherVote, viewer_id: Str) -> State? {
  key = (vote.challenge_id, vote.voter_id)
  ballot = try db.ballots.get(key)
  if vote.voter_id == viewer_id { return none }
  var other = copy db
  other.ballots.put(key, Private(ballot.owner, vote.side))
  other
}

fn reads_alike<T, E>(one: State, other: State, query: fn(State) -> T fails E) -> ProofOnly<Bool>
    fails nothing {
  (first, second) = (outcome(() => query(one)), outcome(() => query(other)))
  proof_only(identical(first, second))
}

fn writes_alike<T, E>(
  one: State,
  other: State,
  tx: Tx,
  mutation: fn(edit State, edit Tx) -> T fails E,
) -> ProofOnly<Bool> fails nothing {
  first = dry_run(copy one, copy tx, mutation)
  second = dry_run(copy other, copy tx, mutation)
  proof_only(identical(first, second))
}

fn dry_run<T, E>(
  take db: State,
  take tx: Tx,
  mutation: fn(edit State, edit Tx) -> T fails E,
) -> Outcome<T, E> {
  // allow(lost-edit): only the reply is compared
  outcome(() => mutation(edit db, edit tx))
}

type Outcome<T, E> = replied(T) | refused(E)

fn outcome<T, E>(f: fn() -> T fails E) -> Outcome<T, E> {
  :replied(f() catch refusal { return :refused(refusal) })
}
