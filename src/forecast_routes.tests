// What each person is shown of a forecast. forecast.tests has more on the times themselves.
import server/scenarios { TestClient }
import ./helpers {
  Crew, TestRoom, go_to, hire, minute, new_crew, timed_wall, wall_with_paint, weekdays_json,
  with_server,
}
import ./layers { LayerSpec }
import ./plain_hours { on }

with scenarios

fn weekday_crew() -> Crew {
  crew = new_crew()
  expect crew.manager.put("{crew.path}/hours", weekdays_json).status() == 200
  crew
}

// A room whose wall W has a leak.
fn Crew.add_leaky_room(self, name: Str) -> TestRoom {
  room = @add_room(name)
  wall = room.add_surface("W", timed_wall())
  _ = room.log_defect(wall, "pipe", "leak")
  room
}

fn TestRoom.forecast(self, client: TestClient) -> RoomForecast {
  json.decode_strict<RoomForecast>(client.get("{@path}/forecast").body)
}

fn RoomForecast.lines(self) -> List<Text> {
  @jobs.map(job => {
    late = if job.is_late { ", late" } else { "" }
    "{job.kind} {job.layer}: {minute(job.starts_at)} to {minute(job.ends_at)}{late}"
  })
}

test "the crew sees when each of a room's jobs will be done, and which trades it lacks" {
  with_server(() => {
    crew = weekday_crew()
    room = crew.add_leaky_room("Kitchen")
    go_to("Mon 08:00")
    for client in [crew.manager, crew.inspector, crew.painter] {
      forecast = room.forecast(client)
      expect forecast.room == room.id and forecast.name == "Kitchen"
      expect forecast.lines() == [
        "open board: Mon 08:00 to Mon 08:30",
        "repair pipe: Mon 08:30 to Mon 10:30",
        "inspect pipe: Mon 10:30 to Mon 10:30",
        "restore board: Mon 10:30 to Mon 11:30",
        "restore plaster: Mon 11:30 to Mon 13:30",
        "restore paint: Tue 13:30 to Tue 15:00",
      ]

      expect minute(forecast.clear_at) == "Tue 19:00" and forecast.missing_trades == []
      expect forecast.jobs.map(job => (job.id, job.surface, job.surface_name, job.trade))
        == room.jobs().map(job => (some(job.id), job.surface, job.surface_name, job.trade))
    }

    for name in ["mill-plumber", "mill-plasterer", "mill-painter"] {
      expect crew.seat(name, "inspector").status() == 200
    }

    _ = hire(crew.manager, crew.path, "dan", "subcontractor", ["Dryliner"])
    expect room.forecast(crew.manager).missing_trades == ["plumber", "plasterer", "painter"]

    // This pipe is bare, so its repair comes first.
    bare = room.add_surface("X", [LayerSpec { ..timed_wall()[3], trade: "PLUMBER" }])
    _ = room.log_defect(bare, "pipe", "drip")
    expect room.forecast(crew.manager).missing_trades == ["PLUMBER", "plasterer", "painter"]
  })
}

test "a job is on offer, and can be accepted, whatever the hours and its forecast say" {
  with_server(() => {
    crew = weekday_crew()
    room = crew.add_leaky_room("Kitchen")
    go_to("Fri 15:00")
    east = weekdays_json.replace(":0}", ":600}")
    expect crew.manager.put("{crew.path}/hours", east).status() == 200
    expect room.forecast(crew.manager).lines()[0] == "open board: Sun 22:00 to Sun 22:30"
    expect room.job("open board").status == "offered"

    go_to("Sat 12:00")
    expect room.act(crew.plasterer, "open board", "accept").status() == 204
    expect room.forecast(crew.manager).lines()[0] == "open board: Sat 12:00 to Sun 22:30"
    go_to("Sun 23:00")
    expect room.forecast(crew.manager).lines()[0] == "open board: Sat 12:00 to Sun 23:00, late"
  })
}

test "the extra work that a recalled job causes is sent with no id" {
  with_server(() => {
    crew = weekday_crew()
    room = crew.add_leaky_room("Kitchen")
    room.work(crew.plasterer, "open board")
    room.work(crew.plumber, "repair leak")
    expect room.act(crew.inspector, "inspect leak", "pass").status() == 204
    expect room.act(crew.plasterer, "restore board", "accept").status() == 204
    _ = room.log_defect(room.job("restore board").surface, "pipe", "drip")

    jobs = json.decode<List<json.RawJson>>(crew.manager.get("{room.path}/forecast").json_at("jobs"))
    expect jobs.map(job => json.encode(job).contains(`"id"`))
      == [true, false, true, true, false, true, true]
  })
}

fn Crew.page(self, client: TestClient, query: Str = "") -> Listing<RoomForecast> {
  json.decode_strict<Listing<RoomForecast>>(client.get("{@path}/forecast{query}").body)
}

// The jobs of each room in this client's forecast of the site.
fn Crew.outlook(self, client: TestClient, query: Str = "") -> List<List<Text>> {
  @page(client, query).items.map(room => room.lines())
}

test "a site's forecast has each person's own jobs, up to a time" {
  with_server(() => {
    crew = weekday_crew()
    (room, hall) = (crew.add_leaky_room("Kitchen"), crew.add_room("Hall"))
    expect crew.seat("mill-plumber", "manager").status() == 200

    // Work then starts at exactly 08:00.
    go_to("Mon 07:59")
    whole = room.forecast(crew.manager)
    expect crew.page(crew.manager).items == [whole] and whole.jobs.size == 6
    expect whole.clear_at == on("Tue 19:00") and whole.missing_trades == ["plumber"]

    cases: List<(TestClient, Text, List<SlotView>)> = [
      (crew.inspector, "", [whole.jobs[2]]),
      (crew.painter, "", [whole.jobs[5]]),
      (crew.painter, "?before=2027-03-09T13:30:01Z", [whole.jobs[5]]),
      (crew.plasterer, "?before=2027-03-08T12:30:00%2B01:00", [whole.jobs[0], whole.jobs[3]]),
      (crew.manager, "?before=2027-03-09T13:30:00Z", copy whole.jobs[..5]),
      (crew.manager, "?before=2027-03-08T08:00:00Z", []),
      (crew.manager, "?before=", whole.jobs),
    ]

    for (client, query, jobs) in cases {
      expect crew.page(client, query).items == [RoomForecast { ..whole, jobs }]
    }

    expect crew.outlook(crew.painter, "?before=2027-03-09T13:30:00Z") == []
    for bad in ["soon", "2027-03-09", "1804000000"] {
      expect crew.manager.get("{crew.path}/forecast?before={bad}").status() == 400
    }

    go_to("Mon 08:00")
    empty = hall.forecast(crew.painter)
    expect empty.jobs == [] and minute(empty.clear_at) == "Mon 08:00"
  })
}

test "an accepted job is only in its own subcontractor's forecast" {
  with_server(() => {
    crew = weekday_crew()
    second = hire(crew.manager, crew.path, "pat", "subcontractor", ["plumber"])
    room = crew.add_leaky_room("Kitchen")
    room.work(crew.plasterer, "open board")
    go_to("Mon 09:00")
    expect crew.outlook(second) == [["repair pipe: Mon 09:00 to Mon 11:00"]]
    expect room.act(crew.plumber, "repair leak", "accept").status() == 204

    // It's still theirs if their trade changes.
    if each(false, true) {
      expect crew.seat("mill-plumber", "subcontractor", ["roofer"]).status() == 200
    }

    go_to("Mon 12:00")
    expect crew.outlook(crew.plumber) == [["repair pipe: Mon 09:00 to Mon 12:00, late"]]
    expect crew.outlook(second) == []
  })
}

test "a manager's forecast has a room until it's clear, even if what's left takes no time or no work" {
  with_server(() => {
    crew = new_crew()
    room = crew.add_room("Kitchen")
    _ = room.log_defect(room.add_wall("W"), "paint", "scuff")
    go_to("Mon 08:00")
    room.work(crew.painter, "repair scuff")
    go_to("Mon 13:00")
    expect crew.outlook(crew.manager) == [["inspect paint: Mon 13:00 to Mon 13:00"]]

    expect room.act(crew.inspector, "inspect scuff", "pass").status() == 204
    expect crew.outlook(crew.manager) == []
    wall = crew.manager.get(room.path).text_at("surfaces.0.id")
    expect room.correct(wall, "W", wall_with_paint(600)).status() == 200
    expect crew.outlook(crew.manager) == [[]] and crew.outlook(crew.painter) == []
    expect minute(room.forecast(crew.manager).clear_at) == "Mon 18:00"
  })
}

test "a site's forecast is paged past the rooms that are left out" {
  with_server(() => {
    crew = weekday_crew()
    for name in ["a", "b", "c"] {
      _ = crew.add_leaky_room(name)
      _ = crew.add_room("{name} cupboard")
    }

    query = "?before=2030-01-01T00:00:00Z&limit=2"
    first = crew.page(crew.painter, query)
    last = crew.page(crew.painter, "{query}&from={first.next else ""}")
    expect first.items.map(room => room.name) == ["a", "b"]
    expect last.items.map(room => room.name) == ["c"] and last.next is none
  })
}
