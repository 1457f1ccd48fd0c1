// Proposing a challenge, and what can be done with one before its tasting.
import calls { Edit }
import time
import server/backend { Tx, User }
import ../share/singapore
import ./access
import ./challenge { Challenge, Pitch }
import ./dish { Dish, DishName, Listing }
import ./naming
import ./roles { Role }
import ./state { State }
import ./validity

// The rules would all hold if every proposal were refused, so the claims below use these to say
// exactly when one isn't.
spec fn can_be_challenged(db: State, id: Str, now: Moment) -> Bool {
  db.dishes.has(id)
    and db.menu.get(id) is some(held)
    and db.open_challenge_of(id) is none
    and (if held.defended_at is some(defended_at) { now >= defended_at + 720h })
}

spec fn can_challenge(db: State, id: Str) -> Bool {
  db.dishes.has(id) and not db.menu.has(id) and db.open_challenge_of(id) is none
}

spec fn is_tasting_day(day: time.Date, now: Moment) -> Bool {
  0 <= time.days_between(singapore.date(now), day) <= 60
}

// Returns the challenge's id. If the challenge is refused, the dish isn't saved either.
export mutation new_dish(
  edit db: State,
  edit tx: Tx,
  incumbent_id: Text,
  name: DishName,
  listing: Listing,
  pitch: Pitch,
  tasting_on: time.Date,
) -> Text {
  spec is_new = naming.is_readable(name) and old db.dish_named(name) is none
  claim if validity.is_valid(old db) {
    succeeds
      == (is_new
        and can_be_challenged(old db, incumbent_id, tx.now)
        and is_tasting_day(tasting_on, tx.now))
  }

  claim if succeeds {
    db.challenges.get(result) is some(saved)
      and saved == Challenge {
        challenger_id: saved.challenger_id,
        incumbent_id,
        proposer_id: tx.user_id,
        pitch,
        tasting_on,
      }
      and db.dishes.get(saved.challenger_id) == Dish { name, listing }
  }

  check_menu_is_open(db)
  naming.check_readable(name)
  if db.dish_named(name) is some((twin_id, twin)) {
    check_challenger(db, twin_id)
    fail calls.invalid(
      "{twin.name} has been tried before. Propose it as a comeback.",
      field: "name",
    )
  }

  challenger_id = tx.new_id()
  db.dishes.insert(challenger_id, Dish { name, listing })
  propose(edit db, edit tx, Challenge {
    challenger_id,
    incumbent_id,
    proposer_id: tx.user_id,
    pitch,
    tasting_on,
  })
}

// Gives a dish that has lost another try, and returns the challenge's id.
export mutation comeback(
  edit db: State,
  edit tx: Tx,
  incumbent_id: Text,
  challenger_id: Text,
  pitch: Pitch,
  tasting_on: time.Date,
) -> Text {
  claim succeeds
    == (can_challenge(old db, challenger_id)
      and can_be_challenged(old db, incumbent_id, tx.now)
      and is_tasting_day(tasting_on, tx.now))
  claim if succeeds {
    db.challenges.get(result)
      == Challenge { challenger_id, incumbent_id, proposer_id: tx.user_id, pitch, tasting_on }
  }

  check_menu_is_open(db)
  propose(edit db, edit tx, Challenge {
    challenger_id,
    incumbent_id,
    proposer_id: tx.user_id,
    pitch,
    tasting_on,
  })
}

// This comes before any refusal that names a dish, since the owner's first list is private.
fn check_menu_is_open(db: State) {
  if not db.is_open() { fail calls.invalid("The menu isn't up yet.") }
}

// Changes are made one at a time. So of two proposals at the same moment, the second sees the
// first.
fn propose(edit db: State, edit tx: Tx, proposal: Challenge) -> Text {
  check_incumbent(db, proposal.incumbent_id, tx.now)
  check_challenger(db, proposal.challenger_id)
  check_tasting_day(proposal.tasting_on, tx.now)
  id = tx.new_id()
  db.challenges.insert(id, proposal)
  id
}

fn check_incumbent(db: State, id: Str, now: Moment) {
  claim succeeds == can_be_challenged(db, id, now)

  name = db.dishes.get(id)?.name else fail calls.invalid("Choose the dish that it should replace.")
  place = db.menu.get(id) else fail calls.invalid("{name} isn't on the menu now.")
  if db.open_challenge_of(id) is some((_, open)) {
    fail calls.invalid("{name} is already being challenged by {db.dish(open.challenger_id).name}.")
  }

  if place.safe_until(now) is some(until) {
    fail calls.invalid(
      "{name} survived a vote, and is safe until {singapore.deadline_text(until)}."
    )
  }
}

fn check_challenger(db: State, id: Str) {
  claim succeeds == can_challenge(db, id)

  name = db.dishes.get(id)?.name else fail calls.invalid("Choose a dish to bring back.")
  if db.menu.has(id) { fail calls.invalid("{name} is already on the menu.") }
  if db.open_challenge_of(id) is some((_, open)) {
    fail calls.invalid("{name} is already challenging {db.dish(open.incumbent_id).name}.")
  }
}

// An open challenge keeps others away from its dishes, so its tasting can't be far off.
const max_days_to_tasting = 60

fn check_tasting_day(day: time.Date, now: Moment) {
  days_away = time.days_between(singapore.date(now), day)
  if days_away < 0 {
    fail calls.invalid("That day has already passed.", field: "tasting_on")
  }

  if days_away > max_days_to_tasting {
    fail calls.invalid("Hold the tasting within {max_days_to_tasting} days.", field: "tasting_on")
  }
}

export mutation move_tasting(
  edit db: State,
  edit tx: Tx,
  id: Text,
  tasting_on: Edit<time.Date>,
) -> time.Date {
  saved = access.challenge_for(db, tx, id, :move_tasting)
  day = tasting_on.over(saved.tasting_on)
  check_tasting_day(day, tx.now)
  db.challenges.put(id, Challenge { ..saved, tasting_on: day })
  day
}

// This leaves no mark on either dish. A new one is forgotten, which frees its name.
export mutation withdraw(edit db: State, edit tx: Tx, id: Text) {
  claim succeeds
    == (old db.challenges.get(id) is some(found)
      and found.stage is :proposed
      and (found.proposer_id == tx.user_id or tx.role >= Role.owner.rank()))
  claim if succeeds { not db.challenges.has(id) }

  saved = access.challenge_for(db, tx, id, :withdraw)
  db.challenges.remove(id)
  _ = db.notes.remove_range(:under(id))
  db.remove_dish_if_unused(saved.challenger_id)
}

// This is for someone who is leaving. A challenge that has been tasted stays, as it would by hand.
pub fn withdraw_all_by(edit db: State, edit tx: Tx, proposer_id: Str) {
  // So someone's challenges never stop an owner from disabling them.
  claim if tx.role >= Role.owner.rank() { succeeds }
  claim if succeeds {
    are_withdrawn(old db, db, id => is_untasted_by(old db, id, proposer_id))
  }

  ids = untasted_ids(db, proposer_id)
  for done, id in ids {
    invariant are_withdrawn(old db, db, it => ids[..done].has(it))

    withdraw(edit db, edit tx, id)
  }
}

spec fn is_untasted_by(db: State, id: Str, proposer_id: Str) -> Bool {
  db.challenges.row(id) is some(saved)
    and saved.proposer_id == proposer_id
    and saved.stage is :proposed
}

// These challenges and their notes are gone. Nothing else has changed, except that a dish which no
// row names may have gone too.
spec fn are_withdrawn(before: State, after: State, is_gone: fn(Text) -> Bool) -> Bool {
  (challenges, dishes, notes) = (after.challenges, after.dishes, after.notes)
  identical(after, State { ..before, challenges, dishes, notes })
    and (every id: Text {
      challenges.row(id) == if is_gone(id) { none } else { before.challenges.row(id) }
    })
    and (every key: (Text, Text) {
      notes.row(key) == if is_gone(key.0) { none } else { before.notes.row(key) }
    })
    and (every id: Text {
      dishes.row(id) == before.dishes.row(id) or not (dishes.has(id) or after.names_dish(id))
    })
}

pub data Pairing { challenger: Text, incumbent: Text }

// Lists what `withdraw_all_by` would withdraw now. The whole crew can already see these.
export query untasted_by(_user: User, db: State, proposer_id: Text) -> List<Pairing> {
  untasted_ids(db, proposer_id).map(id => {
    saved = access.challenge_to_read(db, id)
    Pairing {
      challenger: db.dish(saved.challenger_id).name,
      incumbent: db.dish(saved.incumbent_id).name,
    }
  })
}

// The first to be proposed comes first.
fn untasted_ids(db: State, proposer_id: Str) -> List<Text> {
  claim every id: Text { result.has(id) == is_untasted_by(db, id, proposer_id) }

  db.challenges.all().keys().filter(id => {
    db.challenges.get(id) is some(saved)
      and saved.proposer_id == proposer_id
      and saved.stage is :proposed
  })
}
