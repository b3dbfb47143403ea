import random
import ./helpers { weekdays_json }
import ./plain_hours { is_within, on, random_hours }

test "work may end at closing time, but doesn't start then" {
  hours = json.decode<Hours>(weekdays_json)
  expect hours.next_start(on("Fri 16:00") - 1us) == on("Fri 16:00") - 1us
  expect hours.next_start(on("Fri 16:00")) == on("next Mon 08:00")
  expect hours.end_of_work(on("Fri 14:00"), 120) == on("Fri 16:00")
  expect hours.end_of_work(on("Fri 14:00") + 1us, 120) == on("next Mon 08:00") + 1us
  expect hours.end_of_work(on("Sat 12:00"), 2_400) == on("next Fri 16:00")
}

test "work goes on through midnight if no hours were set" {
  expect all_hours.next_start(on("Sun 00:00")) == on("Sun 00:00")
  expect all_hours.end_of_work(on("Sat 23:00"), 2_400) == on("next Mon 15:00")
}

test "days are local" {
  hours = json.decode<Hours>(weekdays_json)
  (east, west) =
    (Hours { ..hours, utc_offset_minutes: 840 }, Hours { ..hours, utc_offset_minutes: -720 })
  expect east.next_start(on("Fri 02:00")) == on("Sun 18:00")
  expect west.end_of_work(on("Fri 12:00"), 480) == on("Sat 04:00")
}

test "the times are those found by watching the clock, a minute at a time" (seed: u64) {
  var rng = random.new(seed)
  hours = random_hours(edit rng, 1)
  start = Moment.from_seconds(60 * (rng.below(2_000_000_000) - 1_000_000_000))
  minutes = 1 + rng.below(300)

  var at = start
  while not is_within(hours, at) { at += 1m }
  expect hours.next_start(start) == at

  var worked = 0
  while worked < minutes {
    if is_within(hours, at) { worked += 1 }
    at += 1m
  }

  expect hours.end_of_work(start, minutes) == at
}
