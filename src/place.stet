// A dish's place on the menu.

// `defended_at` is when it last survived a vote, if it has since it got on.
pub data Place { number: Int, since: Moment, defended_at: Moment? = none }

const rest_after_defense = 24h * 30

// Returns when the dish can next be challenged, or none if it has no rest left.
pub fn Place.safe_until(self, now: Moment) -> Moment? {
  until = (try @defended_at) + rest_after_defense
  if now < until { until } else { none }
}

test "a dish is safe until the thirtieth day after its defense is over, and no longer" {
  start = Moment.epoch()
  place = Place { number: 1, since: start, defended_at: start + 1h }
  expect place.safe_until(start + each(0s, 1h, 721h - 1ms)) == start + 721h
  expect place.safe_until(start + each(721h, 1_000_000h)) is none
  expect Place { number: 1, since: start }.safe_until(start) is none
}
