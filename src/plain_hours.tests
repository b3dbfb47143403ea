// Times for tests, and a plain reading of a site's hours that goes by the calendar.
import random { Rng }
import time
import ./hours { ClockTime, Day, Hours }

const day_names: List<Text> = ["Mon", "Tue", "Wed", "Thu", "Fri", "Sat", "Sun"]

// Reads a time in UTC, such as "Tue 13:30" or "next Mon 08:00". Monday is 2027-03-08, which is a
// week after a scene starts.
pub fn on(text: Str) -> Moment {
  [day, clock] = text.trim_prefix("next ").words().list() else panic("not a day and a time")
  days = (day_names.find(day) else panic("not a day"))
    + if text.starts_with("next ") { 7 } else { 0 }
  (time.parse("2027-03-08T{clock}:00Z") else panic("not a time")) + 24h * days
}

// Writes a time as `on` reads it, or in full if it can't be.
pub fn shown(at: Moment) -> Text {
  (days, clock) = ((at - on("Mon 00:00")) / 24h, time.time_of_day(at))
  if not (0 <= days < 14) { return "{at}" }
  week = if days >= 7 { "next " } else { "" }
  text = "{week}{day_names[days % 7]} {clock.hour.zero_pad(2)}:{clock.minute.zero_pad(2)}"
  if on(text) == at { text } else { "{at}" }
}

pub fn is_within(hours: Hours, at: Moment) -> Bool {
  local = at + 1m * hours.utc_offset_minutes
  (date, clock) = (time.date(local), time.time_of_day(local))
  weekday = day_names[time.days_between(date.monday(), date)].lower_ascii()
  hours.days.any(day => day.name == weekday)
    and hours.from.minutes <= 60 * clock.hour + clock.minute < hours.to.minutes
}

// Each of its times is a multiple of `step` minutes, which has to divide an hour.
pub fn random_hours(edit rng: Rng, step: Int) -> Hours {
  var days = copy Day.all[..]
  rng.shuffle(edit days)
  days.truncate(1 + rng.below(7))

  // Whole days are common, since they run into each other.
  from = if rng.below(3) == 0 { 0 } else { step * rng.below(1_380 / step + 1) }
  to = 1_440 - if rng.below(3) == 0 { 0 } else { step * rng.below((1_380 - from) / step + 1) }
  Hours {
    days,
    from: ClockTime { minutes: from },
    to: ClockTime { minutes: to },
    utc_offset_minutes: step * rng.below(1_560 / step + 1) - 720,
  }
}
