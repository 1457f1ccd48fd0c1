// The stall's dates and times, which are the same wherever the reader or the server is.
import time

// Singapore has no daylight saving.
const utc_offset = 8h

pub fn date(at: Moment) -> time.Date { time.date(at + utc_offset) }

pub fn date_text(day: time.Date) -> Text {
  "{day.day} {time.month_names[day.month - 1].first_bytes(3)} {day.year}"
}

// This gives the minute that the moment is in.
pub fn time_text(at: Moment) -> Text {
  clock = time.time_of_day(at + utc_offset)
  half = if clock.hour < 12 { "am" } else { "pm" }
  "{date_text(date(at))}, {(clock.hour + 11) % 12 + 1}:{clock.minute.zero_pad(2)}{half}"
}

// This rounds up to a minute, so that whoever waits for the time that's shown isn't early.
pub fn deadline_text(deadline: Moment) -> Text { time_text(deadline.round_up(1m)) }

expect date_text(date(Moment.epoch() + 16h - 1ms)) == "1 Jan 1970"
expect date_text(date(Moment.epoch() + 16h)) == "2 Jan 1970"
expect time_text(Moment.epoch() + 16h - 1ms) == "1 Jan 1970, 11:59pm"
expect deadline_text(Moment.epoch() + 4h) == "1 Jan 1970, 12:00pm"
expect deadline_text(Moment.epoch() + 9h + 1ms) == "1 Jan 1970, 5:01pm"
expect deadline_text(Moment.epoch() + 16h - 1ms) == "2 Jan 1970, 12:00am"
