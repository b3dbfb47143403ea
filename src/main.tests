// Tests of the whole server, on a simulated network, disk and clock. They find each route by
// themselves. If one can't make a route work, have `set_up_customer` send it a request that does.
import server/access_test { Customer }
import server/request_search
import server/scenarios
import ./helpers { hire, log_in, new_crew, with_server }

with scenarios

fn set_up_customer(name: Str) -> Customer {
  crew = new_crew(name)
  spare = hire(crew.manager, crew.path, "{name}-spare", "manager")
  dismissal = crew.manager.new_request("DELETE", "{crew.path}/crew/{crew.newest_id()}", "")
  device = log_in("{name}-manager")
  room = crew.add_room("{name} kitchen")
  wall = room.add_wall("{name} wall")
  for fault in ["leak", "drip", "rattle", "knock", "kink"] {
    _ = room.log_defect(wall, "pipe", "{name} {fault}")
  }

  room.work(crew.plasterer, "open board")
  for fault in ["leak", "knock", "kink"] { room.work(crew.plumber, "repair {name} {fault}") }
  expect room.act(crew.inspector, "inspect {name} knock", "pass").status() == 204
  expect room.act(crew.inspector, "inspect {name} kink", "fail", `{"note":"bent"}`).status() == 204
  expect room.act(crew.plumber, "repair {name} drip", "accept").status() == 204

  (job, defects) = ("/sites/:site/rooms/:room/jobs/:job", "/sites/:site/rooms/:room/defects")
  writes = "POST PUT DELETE /sites/:site/* except /sites/:site/crew/:member"
  Customer {
    people: [crew.manager, crew.inspector, crew.plumber, crew.plasterer],
    refused: [
      (crew.manager, "{job}/* except {job}/give-back"),
      (crew.inspector, "{writes} {defects}/* {job}/pass {job}/fail"),
      (crew.plumber, "{writes} {job}/accept {job}/finish {job}/give-back"),
    ],
    leavers: [(spare, dismissal), (device, device.new_request("POST", "/logout", ""))],
  }
}

test "each route keeps sites apart" {
  set_time_limit(5m)

  // Tradespeople work on many sites, so a manager may take on any member by name.
  access_test.run(with_server, set_up_customer, [:shared_input("POST /sites/:site/crew", "name")])
}

test "no sequence of requests breaks a rule or causes a panic" (seed: request_search.Seed) {
  set_time_limit(3m)
  request_search.run(with_server, seed, set_up_customer)
}
