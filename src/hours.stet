// The hours in which a site works.
import json { Json }
import ./layers { WorkMinutes }

pub type Day = mon | tue | wed | thu | fri | sat | sun

pub type Days = List<Day>
  where not it.is_empty() and Day.all.all(day => it.count(other => other == day) <= 1),
    "must have one or more days, without repeats"

type DayMinutes = Int where 0 <= it <= 1_440

// A time of day from 00:00 to 24:00, as minutes since midnight.
pub data ClockTime { minutes: DayMinutes }

pub ClockTime is Shown {
  fn text(self) -> Text {
    "{(@minutes / 60).zero_pad(2)}:{(@minutes % 60).zero_pad(2)}"
  }
}

pub ClockTime is FromText {
  misfit = "must be a time from 00:00 to 24:00"

  fn read(text: Str) -> ClockTime? {
    (hour_text, rest) = text.cut(':')
    (hour, minute) = (try two_digits(hour_text), try two_digits(try rest))
    if minute >= 60 { return none }
    ClockTime { minutes: try DayMinutes.of(60 * Int(hour) + minute) }
  }
}

fn two_digits(text: Str) -> u8? {
  if text.size == 2 { u8.of(try text.to_u64()) } else { none }
}

pub type OffsetMinutes = Int where -720 <= it <= 840

// Days and times are local, by the offset.
pub data Hours { days: Days, from: ClockTime, to: ClockTime, utc_offset_minutes: OffsetMinutes }
  where to.minutes >= from.minutes + 60, "`to` must be at least an hour after `from`"

pub Hours is Json

pub const all_hours = Hours {
  days: [:mon, :tue, :wed, :thu, :fri, :sat, :sun],
  from: ClockTime { minutes: 0 },
  to: ClockTime { minutes: 1_440 },
  utc_offset_minutes: 0,
}

// Local days are numbered from Thursday, 1 January 1970.
fn Hours.day_of(self, at: Moment) -> Int {
  (at.seconds() + 60 * @utc_offset_minutes).floor_div(86_400)
}

fn Hours.works_on(self, day: Int) -> Bool { @days.has(Day.all[(day + 3).floor_mod(7)]) }

fn Hours.moment_of(self, day: Int, time: ClockTime) -> Moment {
  Moment.from_seconds(86_400 * day + 60 * (time.minutes - @utc_offset_minutes))
}

// The first moment from `at` on when work may start. Closing time isn't one.
pub fn Hours.next_start(self, at: Moment) -> Moment {
  claim result >= at and @is_open(result.micros())
  claim every micros in at.micros()..result.micros() { not @is_open(micros) }

  var day = @day_of(at)
  if at >= @moment_of(day, @to) { day += 1 }
  while not @works_on(day) { day += 1 }
  max(at, @moment_of(day, @from))
}

fn Hours.closing_after(self, at: Moment) -> Moment {
  proved require @is_open(at.micros())
  claim result > at and every micros in at.micros()..result.micros() { @is_open(micros) }

  @moment_of(@day_of(at), @to)
}

// When work that was taken on at `start` will be done, counting only the time within the hours.
pub fn Hours.end_of_work(self, start: Moment, minutes: WorkMinutes) -> Moment {
  claim @micros_worked(start.micros(), result.micros()) == 60_000_000 * minutes
  claim result > start and @is_open(result.micros() - 1)

  var at = @next_start(start), left = 1m * minutes

  // No working time passes between `start` and the first open moment.
  proof none_is_worked(self, start.micros(), start.micros(), at.micros())
  loop {
    invariant at >= start and @is_open(at.micros()) and left > 0s
    invariant @micros_worked(start.micros(), at.micros()) + left.micros() == 60_000_000 * minutes

    closing = @closing_after(at)
    proof all_is_worked(self, start.micros(), at.micros(), min(at + left, closing).micros())
    if left <= closing - at { return at + left }
    left -= closing - at
    at = @next_start(closing)
  }
}

// ---- The terms that the claims use. None of this is built into the program. ----

// Whether the microsecond that begins at this many since 1970 is within the hours.
pub spec fn Hours.is_open(self, micros: Int) -> Bool {
  local = micros + 60_000_000 * @utc_offset_minutes
  since_monday = (local + 3 * 86_400_000_000).floor_mod(7 * 86_400_000_000)
  minute = since_monday % 86_400_000_000 / 60_000_000
  @days.has(Day.all[since_monday / 86_400_000_000]) and @from.minutes <= minute < @to.minutes
}

spec fn Hours.micros_worked(self, start: Int, end: Int) -> Int {
  decreases end - start

  if end <= start { return 0 }
  @micros_worked(start, end - 1) + if @is_open(end - 1) { 1 } else { 0 }
}

proof fn all_is_worked(hours: Hours, start: Int, from: Int, to: Int) {
  require start <= from <= to, every micros in from..to { hours.is_open(micros) }
  claim hours.micros_worked(start, to) == hours.micros_worked(start, from) + to - from
  decreases to - from

  if from < to { all_is_worked(hours, start, from, to - 1) }
}

proof fn none_is_worked(hours: Hours, start: Int, from: Int, to: Int) {
  require start <= from <= to, every micros in from..to { not hours.is_open(micros) }
  claim hours.micros_worked(start, to) == hours.micros_worked(start, from)
  decreases to - from

  if from < to { none_is_worked(hours, start, from, to - 1) }
}
