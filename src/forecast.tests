// Forecasts that were worked out by hand, checked on the planner itself and to the microsecond.
import json
import ./helpers { timed_wall, weekdays_json }
import ./hours { all_hours }
import ./layers { LayerSpec }
import ./names { NameSet }
import ./plain_hours { on, shown }

const paint = 0
const pipe = 3
const all_trades: NameSet = NameSet(["painter", "plasterer", "dryliner", "plumber"])

fn weekdays() -> Hours { json.decode<Hours>(weekdays_json) }

// Describes A, if it has any defects, and then W.
fn room_with(defects: [(Text, Text, Size)]) -> Room {
  var room = Room("Kitchen")
  if defects.any(defect => defect.0 == "A") { room.add_surface("A", "A", copy timed_wall()[..1]) }
  room.add_surface("W", "W", timed_wall())
  for (surface, id, depth) in defects { room.log_defect(surface, id, depth) }
  room
}

fn w_alone() -> Room { room_with([("W", "leak", pipe)]) }

fn work(edit room: Room, job: Str, from: Str, to: Str) {
  room.accept(job, "sam", all_trades, on(from))
  room.finish(job, "sam", on(to))
}

// A line for each job, and a last one for when the room is clear.
fn lines(room: Room, asked: Str, hours: Hours = weekdays()) -> List<Text> {
  forecast = Forecast(room, hours, on(asked))
  jobs = forecast.slots.map(slot => {
    late = if slot.is_late { ", late" } else { "" }
    "{slot.id else "extra"}: {shown(slot.starts_at)} to {shown(slot.ends_at)}{late}"
  })

  jobs + ["clear: {shown(forecast.clear_at)}"]
}

test "a wall's jobs follow each other, and wait for drying" {
  expect lines(w_alone(), "Mon 08:00") == [
    "W-open-2-0: Mon 08:00 to Mon 08:30",
    "leak-repair-0: Mon 08:30 to Mon 10:30",
    "leak-inspect-0: Mon 10:30 to Mon 10:30",
    "W-restore-2-0: Mon 10:30 to Mon 11:30",
    "W-restore-1-0: Mon 11:30 to Mon 13:30",
    "W-restore-0-0: Tue 13:30 to Tue 15:00",
    "clear: Tue 19:00",
  ]
}

test "work stops outside the hours, and drying doesn't" {
  late = lines(w_alone(), "Fri 15:00")
  expect late[1] == "leak-repair-0: Fri 15:30 to next Mon 09:30"
  expect late[6] == "clear: next Tue 18:00"

  just_in_time = lines(w_alone(), "Fri 13:30")
  expect just_in_time[1] == "leak-repair-0: Fri 14:00 to Fri 16:00"
  expect just_in_time[2] == "leak-inspect-0: next Mon 08:00 to next Mon 08:00"
  expect just_in_time[6] == "clear: next Tue 16:30"

  expect lines(w_alone(), "Fri 13:30", all_hours)[6] == "clear: Sun 00:30"

  east = lines(w_alone(), "Fri 15:00", Hours { ..weekdays(), utc_offset_minutes: 600 })
  expect east[0] == "W-open-2-0: Sun 22:00 to Sun 22:30" and east[6] == "clear: next Tue 09:00"
}

test "surfaces share the room's air and its trades" {
  room = room_with([("A", "scuff", paint), ("A", "chip", paint), ("W", "leak", pipe)])
  expect lines(room, "Mon 08:00") == [
    "W-open-2-0: Mon 08:00 to Mon 08:30",
    "scuff-repair-0: Mon 08:30 to Mon 10:00",
    "leak-repair-0: Mon 08:30 to Mon 10:30",
    "chip-repair-0: Mon 10:00 to Mon 11:30",
    "leak-inspect-0: Mon 10:30 to Mon 10:30",
    "scuff-inspect-0: Mon 15:30 to Mon 15:30",
    "chip-inspect-0: Mon 15:30 to Mon 15:30",
    "W-restore-2-0: Mon 15:30 to Tue 08:30",
    "W-restore-1-0: Tue 08:30 to Tue 10:30",
    "W-restore-0-0: Wed 10:30 to Wed 12:00",
    "clear: Wed 16:00",
  ]
}

test "an accepted job starts when it was accepted, and is late once its time has gone by" {
  var room = w_alone()
  work(edit room, "W-open-2-0", "Mon 08:00", "Mon 08:30")
  room.accept("leak-repair-0", "sam", all_trades, on("Mon 09:00"))
  in_time = lines(room, each("Mon 10:00", "Mon 11:00"))
  expect in_time[0] == "leak-repair-0: Mon 09:00 to Mon 11:00" and in_time[5] == "clear: Tue 19:30"

  late = lines(room, "Mon 12:00")
  expect late[0] == "leak-repair-0: Mon 09:00 to Mon 12:00, late"
  expect late[4..] == ["W-restore-0-0: Tue 15:00 to Wed 08:30", "clear: Wed 12:30"]
}

test "finishing a recalled closing causes extra work, which has no id" {
  var room = w_alone()
  work(edit room, "W-open-2-0", "Mon 08:00", "Mon 08:30")
  work(edit room, "leak-repair-0", "Mon 08:30", "Mon 10:30")
  _ = room.inspect("leak-inspect-0", :passed, on("Mon 10:30"))
  room.accept("W-restore-2-0", "sam", all_trades, on("Mon 10:30"))
  room.log_defect("W", "drip", pipe)
  expect lines(room, "Mon 11:00") == [
    "W-restore-2-0: Mon 10:30 to Mon 11:30",
    "extra: Mon 11:30 to Mon 12:00",
    "drip-repair-0: Mon 12:00 to Mon 14:00",
    "drip-inspect-0: Mon 14:00 to Mon 14:00",
    "extra: Mon 14:00 to Mon 15:00",
    "W-restore-1-0: Mon 15:00 to Tue 09:00",
    "W-restore-0-0: Wed 09:00 to Wed 10:30",
    "clear: Wed 14:30",
  ]
}

test "paint that's already drying holds up dust, for less time once it's backdated" {
  var room = room_with([("A", "scuff", paint)])
  work(edit room, "scuff-repair-0", "Mon 08:00", "Mon 09:30")
  room.log_defect("W", "leak", pipe)
  before = lines(room, "Mon 10:00")
  expect before[..2]
    == ["scuff-inspect-0: Mon 13:30 to Mon 13:30", "W-open-2-0: Mon 13:30 to Mon 14:00"]
  expect before.last() == "clear: Wed 16:30"

  quick = LayerSpec { ..timed_wall()[paint], dry_minutes: 60 }
  room.correct_surface("A", "A", [quick], false, on("Mon 10:00"))
  expect lines(room, "Mon 10:00") == before

  room.correct_surface("A", "A", [quick], true, on("Mon 10:00"))
  after = lines(room, "Mon 10:00")
  expect after[..2]
    == ["scuff-inspect-0: Mon 10:30 to Mon 10:30", "W-open-2-0: Mon 10:30 to Mon 11:00"]
  expect after.last() == "clear: Wed 13:30"
}

test "a room with no work is clear now, even outside the hours" {
  expect lines(each(Room("Hall"), room_with([])), "Sat 12:00") == ["clear: Sat 12:00"]
}

test "a job that's accepted outside the hours is worked on once they begin" {
  var room = w_alone()
  room.accept("W-open-2-0", "sam", all_trades, on("Sat 10:00"))
  expect lines(room, "Sun 10:00")[0] == "W-open-2-0: Sat 10:00 to next Mon 08:30"
  expect lines(room, "next Mon 20:00")[..2] == [
    "W-open-2-0: Sat 10:00 to next Mon 20:00, late",
    "leak-repair-0: next Tue 08:00 to next Tue 10:00",
  ]
}

test "a trade is the same however it's spelled, and jobs stay in order if the clock goes back" {
  var room = Room("Kitchen")
  for (id, trade) in [("A", "painter"), ("B", "PAINTER "), ("C", "plumber")] {
    room.add_surface(id, id, [LayerSpec { ..timed_wall()[pipe], trade }])
    room.log_defect(id, id, 0)
  }

  room.accept("A-repair-0", "sam", all_trades, on("Mon 09:00"))
  expect lines(room, "Mon 08:00").filter(line => line.contains("repair")) == [
    "C-repair-0: Mon 08:00 to Mon 10:00",
    "A-repair-0: Mon 09:00 to Mon 11:00",
    "B-repair-0: Mon 11:00 to Mon 13:00",
  ]
}
