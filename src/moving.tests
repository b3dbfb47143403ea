// Moving a surface to another room: what goes with it, when that's refused, and races.
import json { Json }
import tasks
import server/scenarios { Reply, kill, start }
import ./helpers {
  Crew, TestRoom, defect_json, go_to, label, minute, move_json, new_crew, wall_layers, with_server,
}
import ./layers { LayerSpec }

with scenarios

// The Kitchen has wall W, and the Hall has floor F.
data Flat { crew: Crew, kitchen: TestRoom, hall: TestRoom, w: Text, f: Text }

fn new_flat() -> Flat {
  crew = new_crew()
  (kitchen, hall) = (crew.add_room("Kitchen"), crew.add_room("Hall"))
  tile = LayerSpec { name: "tile", trade: "tiler", opening: :clean, fitting: :clean }
  f = hall.add_surface("F", [tile])
  Flat { crew, kitchen, hall, w: kitchen.add_wall("W"), f }
}

fn Flat.move_path(self) -> Text { "{@kitchen.path}/surfaces/{@w}/move" }

fn Flat.move_w(self) -> Reply { @crew.manager.post(@move_path(), move_json(@hall.id)) }

fn TestRoom.get(self, rest: Str) -> Reply { @crew.manager.get("{@path}{rest}") }

data Identified is Json { id: Text }

fn ids_at(reply: Reply, field: Str) -> List<Text> {
  json.decode<List<Identified>>(reply.json_at(field)).map(item => item.id)
}

fn TestRoom.contents(self) -> List<Text> {
  ["", "/defects?limit=200", "/jobs"].map(rest => @get(rest).body)
}

fn Flat.contents(self) -> List<Text> { @kitchen.contents() + @hall.contents() }

fn Flat.expect_refusal(self, code: Str) {
  before = @contents()
  reply = @move_w()
  expect reply.status() == 409 and reply.text_at("error") == code
  expect @contents() == before
}

fn Flat.is_kitchen_clear(self) -> Bool {
  @crew.manager.get("{@crew.path}/holdups").json_at("items.0.is_clear") == "true"
}

// Returns when it is, to the minute.
fn time_at(reply: Reply, field: Str) -> Text { minute(json.decode<Moment>(reply.json_at(field))) }

test "a surface takes its defects and jobs to the end of its new room, and keeps their ids" {
  with_server(() => {
    flat = new_flat()
    Flat { kitchen, hall, w, f, .. } = flat
    defects = [kitchen.log_defect(w, "pipe", "leak"), hall.log_defect(f, "tile", "chip")]
    (jobs, described) = (hall.jobs() + kitchen.jobs(), kitchen.get("").json_at("surfaces.0"))
    reply = flat.move_w()
    expect reply.status() == 200 and reply.text_at("id") == w and reply.body == described

    if each(false, true) {
      kill()
      start([])
    }

    expect ids_at(kitchen.get(""), "surfaces") == [] and kitchen.jobs() == []
    expect ids_at(kitchen.get("/defects"), "items") == [] and flat.is_kitchen_clear()
    expect ids_at(hall.get(""), "surfaces") == [f, w]
    expect ids_at(hall.get("/defects"), "items") == defects
    expect hall.jobs() == jobs and jobs.size == 8
    expect jobs.filter(job => job.status == "offered").map(job => label(job))
      == ["repair chip", "open board"]
  })
}

test "an accepted job goes on in the new room" {
  with_server(() => {
    flat = new_flat()
    Flat { crew, kitchen, hall, w, .. } = flat
    _ = kitchen.log_defect(w, "pipe", "leak")
    kitchen.work(crew.plasterer, "open board")
    go_to("Mon 09:00")
    expect kitchen.act(crew.plumber, "repair leak", "accept").status() == 204
    repair = kitchen.job("repair leak")
    go_to("Mon 09:30")
    expect flat.move_w().status() == 200

    expect hall.job("repair leak") == repair and repair.status == "under_way"
    list = crew.plumber.get("{crew.path}/jobs")
    expect list.int_at("items.size") == 1 and list.text_at("items.0.room") == hall.id
    expect ids_at(list, "items.0.jobs") == [repair.id]
    forecast = hall.get("/forecast")
    expect forecast.text_at("jobs.0.id") == repair.id
    expect time_at(forecast, "jobs.0.starts_at") == "Mon 09:00"
    expect time_at(forecast, "jobs.0.ends_at") == "Mon 10:00"

    expect crew.plumber.post("{kitchen.path}/jobs/{repair.id}/finish", "").status() == 404
    expect hall.act(crew.plumber, "repair leak", "finish").status() == 204
    expect hall.job("inspect leak").status == "offered"
  })
}

test "a layer goes on drying in the new room" {
  with_server(() => {
    flat = new_flat()
    Flat { crew, kitchen, hall, w, .. } = flat
    _ = kitchen.log_defect(w, "plaster", "crack")
    go_to("Mon 10:00")
    kitchen.work(crew.plasterer, "repair crack")
    go_to("Mon 11:00")
    expect flat.move_w().status() == 200

    inspection = hall.job("inspect crack")
    expect inspection.status == "waits_for_drying" and inspection.until.map(minute) == "Tue 10:00"
    expect time_at(hall.get("/forecast"), "clear_at") == "Tue 15:00"
    expect time_at(kitchen.get("/forecast"), "clear_at") == "Mon 11:00" and flat.is_kitchen_clear()
  })
}

test "closed defects go too, with all that was recorded, and come back again" {
  with_server(() => {
    flat = new_flat()
    Flat { crew, kitchen, hall, w, .. } = flat
    ids = ["leak", "drip", "kink"].map(fault => kitchen.log_defect(w, "pipe", fault))
    expect crew.inspector.post("{kitchen.path}/defects/{ids[1]}/withdraw", "").status() == 204
    kitchen.work(crew.plasterer, "open board")
    for fault in ["leak", "kink"] { kitchen.work(crew.plumber, "repair {fault}") }
    expect kitchen.act(crew.inspector, "inspect leak", "pass").status() == 204
    expect kitchen.act(crew.inspector, "inspect kink", "fail", `{"note":"bent"}`).status() == 204
    (before, defects) = (flat.contents(), kitchen.get("/defects"))

    expect flat.move_w().status() == 200
    expect hall.get("/defects").body == defects.body and ids_at(defects, "items") == ids
    expect kitchen.send_defects([defect_json(w, "pipe", "knock")]).status() == 400
    expect crew.inspector.post("{kitchen.path}/defects/{ids[2]}/withdraw", "").status() == 404

    expect crew.manager.post("{hall.path}/surfaces/{w}/move", move_json(kitchen.id)).status() == 200
    expect flat.contents() == before
  })
}

test "a move is refused if the new room has a surface of that name" {
  with_server(() => {
    flat = new_flat()
    _ = flat.hall.add_wall("w")
    flat.expect_refusal("name_taken")
  })
}

test "a move can give a room its 100th surface, but no more" {
  with_server(() => {
    flat = new_flat()
    for number in 2..100 { _ = flat.hall.add_wall("wall {number}") }
    if each(false, true) {
      _ = flat.hall.add_wall("last")
      flat.expect_refusal("over_quota")
    } else {
      expect flat.move_w().status() == 200
    }
  })
}

test "a move can give a room its 500th open defect, but no more" {
  with_server(() => {
    flat = new_flat()
    Flat { crew, kitchen, hall, w, f } = flat
    for list in List.filled(499, defect_json(f, "tile", "chip")).chunks(200) {
      expect hall.send_defects(list).status() == 201
    }

    ids = ["leak", "drip"].map(fault => kitchen.log_defect(w, "pipe", fault))
    flat.expect_refusal("over_quota")
    expect crew.inspector.post("{kitchen.path}/defects/{ids[0]}/withdraw", "").status() == 204
    expect flat.move_w().status() == 200
  })
}

test "a move is refused for its name, then for its open defects, and then for dust" {
  with_server(() => {
    flat = new_flat()
    Flat { crew, kitchen, hall, w, .. } = flat
    _ = kitchen.log_defect(w, "paint", "scuff")
    kitchen.work(crew.painter, "repair scuff")
    namesake = hall.add_wall("w")
    for list in List.filled(499, defect_json(namesake, "board", "hole")).chunks(200) {
      expect hall.send_defects(list).status() == 201
    }

    last = hall.log_defect(namesake, "board", "dent")
    expect hall.act(crew.plasterer, "repair hole", "accept").status() == 204
    flat.expect_refusal("name_taken")
    expect kitchen.correct(w, "V", wall_layers()).status() == 200
    flat.expect_refusal("over_quota")
    expect crew.inspector.post("{hall.path}/defects/{last}/withdraw", "").status() == 204
    flat.expect_refusal("dust_under_way")
    expect hall.act(crew.plasterer, "repair hole", "give-back", `{"started":false}`).status() == 204
    expect flat.move_w().status() == 200
  })
}

test "only a manager moves a surface, and only to a room of its own site" {
  with_server(() => {
    flat = new_flat()
    Flat { crew, kitchen, hall, w, f } = flat
    _ = kitchen.log_defect(w, "pipe", "leak")
    _ = kitchen.add_wall("X")
    dock = "/sites/{crew.manager.post("/sites", `{"name":"Dock Road"}`).text_at("id")}"
    elsewhere = crew.manager.post("{dock}/rooms", `{"name":"Hall"}`).text_at("id")
    before = flat.contents()

    for (client, status) in [
      (crew.inspector, 403),
      (crew.plumber, 403),
      (new_crew("yard").manager, 404),
    ] {
      expect client.post(flat.move_path(), move_json(hall.id)).status() == status
    }

    for room in ["", "attic", "z".repeat(60_000), elsewhere] {
      expect crew.manager.post(flat.move_path(), move_json(room)).status() == 400
    }

    expect crew.manager.post(flat.move_path(), `{}`).status() == 400
    for room in [kitchen.id, hall.id] {
      expect crew.manager.post("{kitchen.path}/surfaces/{f}/move", move_json(room)).status() == 404
    }

    stayed = crew.manager.post(flat.move_path(), move_json(kitchen.id))
    expect stayed.status() == 200 and stayed.body == kitchen.get("").json_at("surfaces.0")
    expect flat.contents() == before
  })
}

test "whatever fails, a wall is in one room, and only a repeat with its key gets the first reply" {
  with_server(() => {
    flat = new_flat()
    leak = flat.kitchen.log_defect(flat.w, "pipe", "leak")
    (described, jobs) = (flat.kitchen.get("").json_at("surfaces.0"), flat.kitchen.jobs())
    manager = flat.crew.manager.with_header("idempotency-key", "key")
    first = simulate(() => manager.post(flat.move_path(), move_json(flat.hall.id)))

    expect flat.kitchen.jobs() + flat.hall.jobs() == jobs
    if first.end is :status(200) { expect first.body == described and flat.hall.jobs() == jobs }
    again = manager.post(flat.move_path(), move_json(flat.hall.id))
    expect again.status() == 200 and again.body == described
    expect flat.move_w().status() == 404
    expect ids_at(flat.hall.get("/defects"), "items") == [leak]
  })
}

test "a move never brings accepted dusty work and wet paint together" {
  with_server(() => {
    flat = new_flat()
    Flat { crew, kitchen, hall, w, .. } = flat
    walls = [(kitchen, w), (hall, hall.add_wall("X"))]
    at = each(0, 1)
    ((dusty, holed), (painted, scuffed)) = (walls[at], walls[1 - at])
    _ = dusty.log_defect(holed, "board", "hole")
    _ = painted.log_defect(scuffed, "paint", "scuff")
    expect dusty.act(crew.plasterer, "repair hole", "accept").status() == 204
    expect painted.act(crew.painter, "repair scuff", "accept").status() == 204
    flat.expect_refusal("dust_under_way")

    go_to("Mon 09:00")
    expect painted.act(crew.painter, "repair scuff", "finish").status() == 204
    go_to("Mon 12:59")
    flat.expect_refusal("dust_under_way")

    is_taken_back = each(false, true)
    if is_taken_back {
      expect dusty.act(crew.manager, "repair hole", "give-back", `{"started":false}`).status()
        == 204
    } else {
      go_to("Mon 13:01")
    }

    expect flat.move_w().status() == 200
    expect hall.job("repair hole").status
      == if is_taken_back { "waits_for_wet_paint" } else { "under_way" }
  })
}

test "when a wet wall is moved in just as dusty work is accepted, only one of them happens" {
  with_server(() => {
    flat = new_flat()
    Flat { crew, kitchen, hall, w, .. } = flat
    _ = kitchen.log_defect(w, "paint", "scuff")
    kitchen.work(crew.painter, "repair scuff")
    _ = hall.log_defect(hall.add_wall("X"), "board", "hole")
    accept = "{hall.job_path("repair hole")}/accept"
    statuses = simulate(only: [], () => tasks.map_index(2, i => {
      if i == 0 { flat.move_w().status() } else { crew.plasterer.post(accept, "").status() }
    }))

    expect statuses == [200, 409] or statuses == [409, 204]
  })
}

test "a wall that's sent to two rooms at once, as a defect is logged on it, ends up whole in one" {
  with_server(() => {
    flat = new_flat()
    rooms = [flat.hall, flat.crew.add_room("Attic"), flat.kitchen]
    statuses = simulate(only: [], () => tasks.map_index(3, i => {
      if i == 2 {
        return flat.kitchen.send_defects([defect_json(flat.w, "pipe", "leak")]).status()
      }

      flat.crew.manager.post(flat.move_path(), move_json(rooms[i].id)).status()
    }))

    expect statuses[..2].sorted() == [200, 404] and statuses[2] is 201 | 400
    for at, room in rooms {
      has_wall = statuses[at] == 200
      expect ids_at(room.get(""), "surfaces").has(flat.w) == has_wall
      has_leak = has_wall and statuses[2] == 201
      expect room.get("/defects").int_at("items.size") == if has_leak { 1 } else { 0 }
      expect room.jobs().size == if has_leak { 6 } else { 0 }
    }
  })
}
