// Who tasted both dishes, and so may vote.
import calls
import server/backend { Tx, User }
import ./access
import ./account
import ./challenge { BallotCount, Challenge, Roll }
import ./crew
import ./roles { Role }
import ./state { database, State }

// A proposal has no roll yet, and a vote that was opened before there were rolls never gets one.
// Nobody is on a missing roll, and yet it gives everyone a vote.
pub fn is_on(roll: Roll?, user_id: Str) -> Bool { roll?.taster_ids.has(user_id) == true }

pub fn gives_a_vote(roll: Roll?, user_id: Str) -> Bool { roll is none or is_on(roll, user_id) }

// Returns the roll for a vote that opens now. Someone who is named twice counts once.
pub fn draw(tx: Tx, taster_ids: [Text]) -> Roll {
  (tasters, crew_ids) = (Set.of(taster_ids), crew.ids(tx.members))
  if not crew_ids.has_all(tasters) { fail not_on_crew() }
  least = more_than_half(crew_ids.size)
  if tasters.size < least {
    are_needed = least.with_noun("taster is needed", "tasters are needed")
    fail calls.invalid("{are_needed}, which is more than half of the crew.")
  }

  Roll { needed: more_than_half(tasters.size), taster_ids: tasters, opened_at: tx.now }
}

fn more_than_half(count: Size) -> BallotCount { count / 2 + 1 }

fn not_on_crew() -> calls.CallError {
  calls.invalid("Only the crew can be on a roll, and not someone who's disabled or only invited.")
}

// This doesn't change how many ballots the vote needs.
export mutation add(edit db: State, edit tx: Tx, id: Text, taster_id: Text) {
  spec has_open_roll =
    old db.challenges.get(id) is some(found) and found.stage is :voting and found.roll is not none
  claim succeeds
    == (has_open_roll and tx.role >= Role.owner.rank() and crew.ids(old tx.members).has(taster_id))
  claim if succeeds {
    db.challenges.get(id)?.roll is some(now_has)
      and old db.challenges.get(id)?.roll is some(had)
      and every someone: Text {
        now_has.taster_ids.has(someone) == (someone == taster_id or had.taster_ids.has(someone))
      }
  }

  saved = access.challenge_for(db, tx, id, :add_taster)
  var roll = saved.roll else panic("challenge_for refuses a vote that has no roll")
  if not crew.ids(tx.members).has(taster_id) { fail not_on_crew() }
  if roll.taster_ids.add(taster_id) { db.challenges.put(id, Challenge { ..saved, roll }) }
}

pub data Colleague { key id: Text, name: Text }

// Lists the crew who aren't on a challenge's roll. They're the candidates for it, both as its vote
// opens and afterward.
export query left_off(_user: User, id: Text) -> List<Colleague> {
  roll = database.state().challenges.get(id)?.roll
  crew.ids(database.members())
    .into_list()
    .filter(member_id => not is_on(roll, member_id))
    .map(member_id => Colleague {
      id: member_id,
      name: account.name_of(database.state(), member_id),
    })
}
