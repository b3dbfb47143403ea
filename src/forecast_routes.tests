// The ticket's cases through the routes. forecast.tests has the rest of their times.
import server/scenarios { TestClient, checkpoint, move_clock }
import ./helpers {
  Crew, TestRoom, hire, new_crew, surface_body, timed_wall, weekdays_json, with_server,
}
import ./layers { LayerSpec }
import ./plain_hours { on, shown }

with scenarios

fn go_to(time: Str) { move_clock(on(time) - Moment.from_ms(checkpoint().at)) }

// The server's clock gains a little with each request.
fn minute(time: Moment) -> Text { shown(time.round_down(1m)) }

fn weekday_crew() -> Crew {
  crew = new_crew()
  expect crew.manager.put("{crew.path}/hours", weekdays_json).status() == 200
  crew
}

// A room whose wall W has a leak.
fn Crew.add_leaky_room(self, name: Str) -> TestRoom {
  room = @add_room(name)
  wall = @manager.post("{room.path}/surfaces", surface_body("W", timed_wall())).text_at("id")
  _ = room.log_defect(wall, "pipe", "leak")
  room
}

fn TestRoom.forecast(self, client: TestClient) -> RoomForecast {
  json.decode_strict<RoomForecast>(client.get("{@path}/forecast").body)
}

fn RoomForecast.lines(self) -> List<Text> {
  @jobs.map(job => {
    late = if job.is_late { ", late" } else { "" }
    "{job.kind} {job.layer}: {minute(job.starts_at)} to {minute(job.ends_at)}{late}"
  })
}

test "the crew sees when each of a room's jobs will be done, and which trades it lacks" {
  with_server(() => {
    crew = weekday_crew()
    room = crew.add_leaky_room("Kitchen")
    go_to("Mon 08:00")
    for client in [crew.manager, crew.inspector, crew.painter] {
      forecast = room.forecast(client)
      expect forecast.room == room.id and forecast.name == "Kitchen"
      expect forecast.lines() == [
        "open board: Mon 08:00 to Mon 08:30",
        "repair pipe: Mon 08:30 to Mon 10:30",
        "inspect pipe: Mon 10:30 to Mon 10:30",
        "restore board: Mon 10:30 to Mon 11:30",
        "restore plaster: Mon 11:30 to Mon 13:30",
        "restore paint: Tue 13:30 to Tue 15:00",
      ]

      expect minute(forecast.clear_at) == "Tue 19:00" and forecast.missing_trades == []
      expect forecast.jobs.map(job => (job.id, job.surface, job.surface_name, job.trade))
        == room.jobs().map(job => (some(job.id), job.surface, job.surface_name, job.trade))
    }

    for name in ["mill-plumber", "mill-plasterer", "mill-painter"] {
      seat = json.object().put("name", name).put("role", "inspector").finish()
      expect crew.manager.post("{crew.path}/crew", seat).status() == 200
    }

    _ = hire(crew.manager, crew.path, "dan", "subcontractor", ["Dryliner"])
    expect room.forecast(crew.manager).missing_trades == ["plumber", "plasterer", "painter"]

    // This pipe is bare, so its repair comes first.
    bare = surface_body("X", [LayerSpec { ..timed_wall()[3], trade: "PLUMBER" }])
    surface = crew.manager.post("{room.path}/surfaces", bare).text_at("id")
    _ = room.log_defect(surface, "pipe", "drip")
    expect room.forecast(crew.manager).missing_trades == ["PLUMBER", "plasterer", "painter"]
  })
}

test "a job is on offer, and can be accepted, whatever the hours and its forecast say" {
  with_server(() => {
    crew = weekday_crew()
    room = crew.add_leaky_room("Kitchen")
    go_to("Fri 15:00")
    east = weekdays_json.replace(":0}", ":600}")
    expect crew.manager.put("{crew.path}/hours", east).status() == 200
    expect room.forecast(crew.manager).lines()[0] == "open board: Sun 22:00 to Sun 22:30"
    expect room.job("open board").status == "offered"

    go_to("Sat 12:00")
    expect room.act(crew.plasterer, "open board", "accept").status() == 204
    expect room.forecast(crew.manager).lines()[0] == "open board: Sat 12:00 to Sun 22:30"
    go_to("Sun 23:00")
    expect room.forecast(crew.manager).lines()[0] == "open board: Sat 12:00 to Sun 23:00, late"
  })
}

test "the extra work that a recalled job causes is sent with no id" {
  with_server(() => {
    crew = weekday_crew()
    room = crew.add_leaky_room("Kitchen")
    room.work(crew.plasterer, "open board")
    room.work(crew.plumber, "repair leak")
    expect room.act(crew.inspector, "inspect leak", "pass").status() == 204
    expect room.act(crew.plasterer, "restore board", "accept").status() == 204
    _ = room.log_defect(room.job("restore board").surface, "pipe", "drip")

    jobs = json.decode<List<json.RawJson>>(crew.manager.get("{room.path}/forecast").json_at("jobs"))
    expect jobs.map(job => json.encode(job).contains(`"id"`))
      == [true, false, true, true, false, true, true]
  })
}
