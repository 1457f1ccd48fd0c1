// What's true of the saved rows at all times. `State.invariants` tests it when a new release
// starts, and every mutation is proved to keep it true.
import ./challenge { Challenge }
import ./state { State }

// This is in terms of the rows alone, so it doesn't depend on an index.
pub spec fn is_valid(db: State) -> Bool {
  menu_has_dishes(db)
    and challenges_have_dishes(db)
    and challenges_follow_opening(db)
    and rivals_are_in_place(db)
    and challenges_are_apart(db)
    and ballots_are_from_tasters(db)
}

pub proof fn new_state_is_valid() { claim is_valid(State {}) }

// By this and the next, `State.dish` finds each dish that another row names.
spec fn menu_has_dishes(db: State) -> Bool {
  every id: Text {
    if db.menu.has(id) { db.dishes.has(id) }
  }
}

spec fn challenges_have_dishes(db: State) -> Bool {
  every id: Text {
    if db.challenges.row(id) is some(saved) {
      db.dishes.has(saved.challenger_id) and db.dishes.has(saved.incumbent_id)
    }
  }
}

spec fn challenges_follow_opening(db: State) -> Bool {
  db.challenges.size() == 0 or db.menu.size() > 0
}

// In an open challenge, the incumbent is on the menu and the challenger is off it.
spec fn rivals_are_in_place(db: State) -> Bool {
  every id: Text {
    if db.challenges.row(id) is some(open) and open.stage is :proposed | :voting {
      db.menu.has(open.incumbent_id) and not db.menu.has(open.challenger_id)
    }
  }
}

// No two open challenges share a dish. A challenger in one can't be the incumbent in the other,
// since it would have to be both on the menu and off it.
spec fn challenges_are_apart(db: State) -> Bool {
  every id: Text {
    every other_id: Text {
      if id != other_id
          and db.challenges.row(id) is some(one)
          and db.challenges.row(other_id) is some(other)
          and one.stage is :proposed | :voting
          and other.stage is :proposed | :voting {
        one.challenger_id != other.challenger_id and one.incumbent_id != other.incumbent_id
      }
    }
  }
}

// Each ballot is in a vote that has opened, and if that has a roll, its voter is on it.
spec fn ballots_are_from_tasters(db: State) -> Bool {
  every key: (Text, Text) {
    if db.ballots.has(key) {
      db.challenges.row(key.0) is some(saved)
        and saved.stage is not :proposed
        and (if saved.roll is some(roll) { roll.taster_ids.has(key.1) })
    }
  }
}

// This reads every challenge and ballot, so it's only for a start.
pub fn has_valid_rows(db: State) -> Bool {
  claim if result { is_valid(db) }

  rows = db.challenges.all().to_list()
  open = rows.filter(((_, saved)) => saved.is_open())
  (db.challenges.size() == 0 or db.is_open())
    and db.menu.all().keys().all(id => db.dishes.has(id))
    and rows.all(((_, one)) => db.dishes.has(one.challenger_id) and db.dishes.has(one.incumbent_id))
    and open.all(((_, one)) => db.menu.has(one.incumbent_id) and not db.menu.has(one.challenger_id))
    and open.all(
      ((id, one)) => open.all(((other_id, other)) => id == other_id or are_apart(one, other))
    )
    and db.ballots.all().keys().all(((id, voter_id)) => could_have_voted(db, id, voter_id))
}

fn are_apart(one: Challenge, other: Challenge) -> Bool {
  one.challenger_id != other.challenger_id and one.incumbent_id != other.incumbent_id
}

fn could_have_voted(db: State, challenge_id: Str, voter_id: Str) -> Bool {
  saved = db.challenges.get(challenge_id) else return false
  saved.stage is not :proposed and saved.roll?.taster_ids.has(voter_id) != false
}
