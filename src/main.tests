// Tests of the whole server, on a simulated network, disk and clock. They find each route by
// themselves. If one can't make a route work, have `set_up_customer` send it a request that does.
import server/access_test { Customer }
import server/request_search
import server/scenarios { anonymous }
import ./helpers { hire, log_in, move_json, new_crew, surface_json, weekdays_json, with_server }

with scenarios

fn set_up_customer(name: Str) -> Customer {
  crew = new_crew(name)
  spare = hire(crew.manager, crew.path, "{name}-spare", "manager")
  dismissal = crew.manager.new_request("DELETE", "{crew.path}/crew/{crew.newest_id()}", "")
  device = log_in("{name}-manager")
  expect crew.manager.put("{crew.path}/hours", weekdays_json).status() == 200
  room = crew.add_room("{name} kitchen")
  wall = room.add_wall("{name} partition")
  expect crew.manager.put("{room.path}/surfaces/{wall}", surface_json("{name} wall")).status()
    == 200
  hall = crew.add_room("{name} hall")
  stray = "{hall.path}/surfaces/{hall.add_wall("{name} stray")}"
  expect crew.manager.post("{stray}/move", move_json(room.id)).status() == 200
  for fault in ["leak", "drip", "rattle", "knock", "kink"] {
    _ = room.log_defect(wall, "pipe", "{name} {fault}")
  }

  room.work(crew.plasterer, "open board")
  for fault in ["leak", "knock", "kink"] { room.work(crew.plumber, "repair {name} {fault}") }
  expect room.act(crew.plumber, "repair {name} drip", "accept").status() == 204

  // A verdict only works once, so these come last, when the other roles are free to try them first.
  (good, bad) = (room.job_path("inspect {name} knock"), room.job_path("inspect {name} kink"))
  expect crew.inspector.post("{good}/pass", "").status() == 204
  expect crew.inspector.post("{bad}/fail", `{"note":"bent"}`).status() == 204

  (job, defects) = ("/sites/:site/rooms/:room/jobs/:job", "/sites/:site/rooms/:room/defects")
  writes = "POST PUT DELETE /sites/:site/* except /sites/:site/crew/:member"
  Customer {
    people: [crew.manager, crew.inspector, crew.plumber, crew.plasterer],
    refused: [
      (crew.manager, "{job}/* except {job}/give-back"),
      (crew.inspector, "{writes} {defects}/* {job}/pass {job}/fail"),
      (crew.plumber, "{writes} {job}/accept {job}/finish {job}/give-back"),
    ],
    leavers: [(spare, dismissal), (device, device.new_request("POST", "/logout", ""))],
  }
}

test "each route keeps sites apart" {
  set_time_limit(5m)

  // Tradespeople work on many sites, so a manager may take on any member by name.
  access_test.run(with_server, set_up_customer, [:shared_input("POST /sites/:site/crew", "name")])
}

// The test above can't do this, and says so. It tries `fitting` and `dry_minutes` one at a time,
// even if the set-up sends them together, and wet paint needs both.
test "only a site's manager can describe wet paint there" {
  with_server(() => {
    (crew, other) = (new_crew("mill"), new_crew("dock"))
    leaver = hire(crew.manager, crew.path, "leaver", "manager")
    expect crew.manager.delete("{crew.path}/crew/{crew.newest_id()}").status() == 204
    (room, other_room) = (crew.add_room("Kitchen"), other.add_room("Hall"))
    (wall, painted) = (room.add_wall("north wall"), surface_json("east wall"))
    before = crew.manager.get(room.path).body

    for (client, path, status) in [
      (anonymous(), room.path, 401),
      (crew.inspector, room.path, 403),
      (crew.painter, room.path, 403),
      (leaver, room.path, 404),
      (other.manager, room.path, 404),
      (other.manager, "{other.path}/rooms/{room.id}", 404),
    ] {
      expect client.post("{path}/surfaces", painted).status() == status
      expect client.put("{path}/surfaces/{wall}", painted).status() == status
    }

    expect other.manager.put("{other_room.path}/surfaces/{wall}", painted).status() == 404
    expect crew.manager.get(room.path).body == before
    expect crew.manager.put("{room.path}/surfaces/{wall}", painted).status() == 200
    expect crew.manager.post("{room.path}/surfaces", surface_json("west wall")).status() == 201
  })
}

test "no sequence of requests breaks a rule or causes a panic" (seed: request_search.Seed) {
  set_time_limit(3m)
  request_search.run(with_server, seed, set_up_customer)
}

test "the health check needs no token" {
  with_server(() => { expect anonymous().get("/healthz").status() == 200 })
}
