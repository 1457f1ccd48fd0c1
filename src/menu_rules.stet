// How the menu and its dishes may change. `State.rules` holds every change to these.
import ./naming
import ./place { Place }
import ./roles { Role }
import ./state { State }

pub fn is_opened_by_owner(before: State, after: State, rank: Int) -> Bool {
  before.is_open() or not after.is_open() or rank >= Role.owner.rank()
}

pub fn is_set_up_by_owner(before: State, after: State, rank: Int) -> Bool {
  before.is_open()
    or rank >= Role.owner.rank()
    or after.dishes.all_changes(before.dishes, (_, _, _) => false)
}

pub fn keeps_size(before: State, after: State) -> Bool {
  not before.is_open() or after.menu.size() == before.menu.size()
}

// Once the menu is open, a dish's place changes only as its challenge is closed.
pub fn changes_only_by_vote(before: State, after: State) -> Bool {
  not before.is_open() or after.menu.all_changes(before.menu, (dish_id, _, _) => {
    (id, _) = before.open_challenge_of(dish_id) else return false
    after.challenges.get(id) is some(challenge) and challenge.stage is :closed(_)
  })
}

// This compares the votes itself, so that a slip in `Tally.winner` can't change the rule too.
pub fn follows_verdicts(before: State, after: State, now: Moment) -> Bool {
  after.challenges.all_changes(before.challenges, (_, _, changed) => {
    challenge = changed else return true
    :closed(verdict) = challenge.stage else return true
    held = before.menu.get(challenge.incumbent_id) else return false
    if verdict.tally.challenger > verdict.tally.incumbent {
      not after.menu.has(challenge.incumbent_id)
        and after.menu.get(challenge.challenger_id) == Place { number: held.number, since: now }
    } else {
      not after.menu.has(challenge.challenger_id)
        and after.menu.get(challenge.incumbent_id) == Place { ..held, defended_at: now }
    }
  })
}

pub fn keeps_names(before: State, after: State) -> Bool {
  after.dishes.all_changes(before.dishes, (_, old_dish, new_dish) => {
    old_dish is none or new_dish is none or old_dish?.name == new_dish?.name
  })
}

pub fn adds_no_twin(before: State, after: State) -> Bool {
  after.dishes.all_new_values(
    before.dishes,
    saved => saved.name,
    name => {
      naming.is_readable(name) and after.dishes.count_by(it => it.name, naming.name_key(name)) <= 1
    },
  )
}

// A listing is a dish's price, description and picture.
pub fn are_listed_by_family(before: State, after: State, rank: Int) -> Bool {
  rank >= Role.family.rank() or after.dishes.all_changes(before.dishes, (_, old_dish, new_dish) => {
    old_dish is none or new_dish is none or old_dish?.listing == new_dish?.listing
  })
}

pub fn keeps_dishes_in_use(before: State, after: State) -> Bool {
  after.dishes.all_changes(
    before.dishes,
    (id, _, dish) => dish is not none or not after.is_in_use(id),
  )
}
