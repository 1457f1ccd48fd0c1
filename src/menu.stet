// The public menu, and how each dish stands.
import calls { Edit }
import time
import server/backend { Now, Staff, User }
import ../share/singapore
import ./dish { Dish, Listing }
import ./state { State }

// The other dish in an open challenge.
pub data Rival { challenge_id: Text, name: Text }

pub type Standing =
  | open_to_challenge
  | safe_until(Moment)
  | challenged(Rival)
  | challenging(Rival)
  | off_menu

// `number` and `since` are none for a dish that's off the menu. `defenses` counts all of its spells
// on it.
pub data DishCard {
  key id: Text,
  name: Text,
  listing: Listing,
  number: Int?,
  since: time.Date?,
  defenses: Int,
  standing: Standing,
}

export query items(_user: User?, db: State, now: Now) -> List<DishCard> by anyone {
  cards = db.menu.all().keys().map(id => card_of(db, id, now))
  cards.sorted_by(card => card.number else 0)
}

export mutation update_listing(
  _: Staff,
  edit db: State,
  id: Text,
  change: Edit<Listing>,
) -> Listing {
  // This leaves out the owner's list of first dishes, which is private until the menu is open.
  if not db.is_in_use(id) { fail calls.not_found("The stall has no such dish.") }
  saved = db.dish(id)
  listing = change.over(saved.listing)
  db.dishes.put(id, Dish { ..saved, listing })
  listing
}

pub fn card_of(db: State, id: Str, now: Moment) -> DishCard {
  (saved, place) = (db.dish(id), db.menu.get(id))
  DishCard {
    id,
    name: saved.name,
    listing: saved.listing,
    number: place?.number,
    since: place.map(held => singapore.date(held.since)),
    defenses: count_defenses(db, id),
    standing: standing_of(db, id, now),
  }
}

fn count_defenses(db: State, id: Str) -> Int {
  db.challenges.all_with_key(it => it.finished, id).values().count(past => {
    past.incumbent_id == id
      and past.stage is :closed(verdict)
      and verdict.tally.winner() is :incumbent
  })
}

fn standing_of(db: State, id: Str, now: Moment) -> Standing {
  // The menu never invites a challenge that the server would refuse, or hides one that it wouldn't.
  claim (result is :open_to_challenge)
    == (db.menu.get(id) is some(held)
      and db.open_challenge_of(id) is none
      and (if held.defended_at is some(defended_at) { now >= defended_at + 720h }))

  // A resting dish's date is the first moment at which a challenge would be accepted.
  claim if db.open_challenge_of(id) is none
      and db.menu.get(id)?.defended_at is some(defended_at)
      and now < defended_at + 720h {
    result == :safe_until(defended_at + 720h)
  }

  if db.open_challenge_of(id) is some((challenge_id, open)) {
    if open.incumbent_id == id {
      return :challenged(Rival { challenge_id, name: db.dish(open.challenger_id).name })
    }

    return :challenging(Rival { challenge_id, name: db.dish(open.incumbent_id).name })
  }

  place = db.menu.get(id) else return :off_menu
  if place.safe_until(now) is some(until) { :safe_until(until) } else { :open_to_challenge }
}
