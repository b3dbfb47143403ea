// The hours in which a site works.
import json { Json }

pub type Day = mon | tue | wed | thu | fri | sat | sun

pub type Days = List<Day>
  where not it.is_empty() and Day.all.all(day => it.count(other => other == day) <= 1),
    "must have one or more days, without repeats"

type DayMinutes = Int where 0 <= it <= 1_440

// A time of day from 00:00 to 24:00, as minutes since midnight.
pub data ClockTime { minutes: DayMinutes }

pub ClockTime is Shown {
  fn text(self) -> Text {
    "{(@minutes / 60).zero_pad(2)}:{(@minutes % 60).zero_pad(2)}"
  }
}

pub ClockTime is FromText {
  misfit = "must be a time from 00:00 to 24:00"

  fn read(text: Str) -> ClockTime? {
    (hour_text, rest) = text.cut(':')
    (hour, minute) = (try two_digits(hour_text), try two_digits(try rest))
    if minute >= 60 { return none }
    ClockTime { minutes: try DayMinutes.of(60 * Int(hour) + minute) }
  }
}

fn two_digits(text: Str) -> u8? {
  if text.size == 2 { u8.of(try text.to_u64()) } else { none }
}

pub type OffsetMinutes = Int where -720 <= it <= 840

// Days and times are local, by the offset.
pub data Hours { days: Days, from: ClockTime, to: ClockTime, utc_offset_minutes: OffsetMinutes }
  where to.minutes >= from.minutes + 60, "`to` must be at least an hour after `from`"

pub Hours is Json

pub const all_hours = Hours {
  days: [:mon, :tue, :wed, :thu, :fri, :sat, :sun],
  from: ClockTime { minutes: 0 },
  to: ClockTime { minutes: 1_440 },
  utc_offset_minutes: 0,
}
