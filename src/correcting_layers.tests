// Corrections to a surface's list of layers: when they're allowed, and what they keep.
import json
import server/scenarios { kill, move_clock, start }
import ./helpers {
  TestRoom, defect_json, floor_layers, go_to, hire, minute, new_crew, wall_layers, with_server,
}
import ./layers { LayerSpec, LayerSpecs }
import ./names { Name }

with scenarios

fn wall_with_board_named(name: Name) -> LayerSpecs {
  var specs = wall_layers()
  specs[2].name = name
  specs
}

test "a layer's details can be corrected between jobs, and the layers once the surface is done" {
  with_server(() => {
    crew = new_crew()
    room = crew.add_room("Kitchen")
    (wall, _) = (room.add_wall("north wall"), room.add_wall("east wall"))
    var retraded = wall_layers()
    retraded[1].trade = "plumber"
    relayered = wall_with_board_named("lath")
    expect room.correct(wall, "East Wall", wall_layers()).text_at("error") == "name_taken"
    expect room.correct("nonsense", "north wall", retraded).status() == 404

    _ = room.log_defect(wall, "plaster", "crack")
    expect room.correct(wall, "north wall", relayered).text_at("error") == "layers_in_use"
    expect room.correct(wall, "north wall", retraded).status() == 200
    expect room.act(crew.plumber, "repair crack", "accept").status() == 204
    expect room.correct(wall, "north wall", retraded).text_at("error") == "work_under_way"

    expect room.act(crew.plumber, "repair crack", "finish").status() == 204
    move_clock(24h)
    expect room.act(crew.inspector, "inspect crack", "pass").status() == 204
    first_painting = room.job("restore paint").id
    room.work(crew.painter, "restore paint")
    expect room.correct(wall, "north wall", relayered).text_at("error") == "layers_in_use"

    move_clock(4h)
    expect room.correct(wall, "north wall", relayered).text_at("layers.2.name") == "lath"
    _ = room.log_defect(wall, "lath", "rot")
    expect room.job("restore paint").id != first_painting
  })
}

test "an offer from before the layers were replaced can't be accepted afterward" {
  with_server(() => {
    crew = new_crew()
    room = crew.add_room("Kitchen")
    wall = room.add_wall("north wall")
    leak = room.log_defect(wall, "pipe", "leak")
    old_offer = room.job_path("open board")
    expect crew.inspector.post("{room.path}/defects/{leak}/withdraw", "").status() == 204
    relayered = wall_with_board_named("marble")
    expect room.correct(wall, "north wall", relayered).status() == 200

    _ = room.log_defect(wall, "pipe", "rattle")
    expect crew.plasterer.post("{old_offer}/accept", "").status() == 404
    expect room.act(crew.plasterer, "open marble", "accept").status() == 204
  })
}

// ---- Adding a layer that's found while a wall is being worked on ----

const insulation = LayerSpec {
  name: "insulation",
  trade: "dryliner",
  opening: :clean,
  fitting: :clean,
}

fn insulated() -> LayerSpecs { wall_layers() + [insulation] }

// Wall W has a leak in its pipe, and its board has been opened.
fn opened_wall() -> (TestRoom, Text) {
  room = new_crew().add_room("Kitchen")
  wall = room.add_wall("W")
  _ = room.log_defect(wall, "pipe", "leak")
  room.work(room.crew.plasterer, "open board")
  (room, wall)
}

test "a layer that's found behind an opened wall takes defects, and makes no job of its own" {
  with_server(() => {
    (room, wall) = opened_wall()
    before = room.jobs()
    expect before.size == 5
    expect room.correct(wall, "W", insulated()).text_at("layers.4.condition") == "intact"
    kill()
    start([])
    expect room.jobs() == before

    _ = room.log_defect(wall, "insulation", "soaked")
    expect room.labels() == [
      "open pipe", "repair soaked", "inspect soaked", "restore pipe", "repair leak", "inspect leak",
      "restore board", "restore plaster", "restore paint",
    ]
    expect room.crew.work_list(room.crew.manager) == ["open pipe"]
  })
}

test "an opened wall's list of layers can only be added to at the bottom, up to 16" {
  with_server(() => {
    (room, wall) = opened_wall()
    [paint, plaster, board, pipe] = wall_layers() else panic("a wall has four layers")
    refused: List<LayerSpecs> = [
      [paint, plaster, board, insulation, pipe],
      [insulation, paint, plaster, board, pipe],
      [paint, plaster, board],
      [paint, plaster, board, insulation],
      [paint, plaster, pipe, board, insulation],
      [paint, plaster, LayerSpec { ..board, name: "lath" }, pipe, insulation],
    ]

    for specs in refused {
      for backdate in [false, true] {
        expect room.correct(wall, "W", specs, backdate).text_at("error") == "layers_in_use"
      }
    }

    deepest = wall_layers() + List.filled_by(12, i => LayerSpec { ..insulation, name: "batt {i}" })
    expect room.correct(wall, "W", deepest).status() == 200
    too_many: List<LayerSpec> = deepest + [LayerSpec { ..insulation, name: "brick" }]
    one_more = json.object().put("name", "W").put("layers", too_many).finish()
    expect room.crew.manager.put("{room.path}/surfaces/{wall}", one_more).status() == 400
  })
}

test "a layer that's added while the wall dries leaves the wait as it was" {
  with_server(() => {
    (room, wall) = opened_wall()
    crew = room.crew
    room.work(crew.plumber, "repair leak")
    expect room.act(crew.inspector, "inspect leak", "pass").status() == 204
    for job in ["restore board", "restore plaster"] { room.work(crew.plasterer, job) }
    painting = room.job("restore paint")
    expect painting.status == "waits_for_drying"

    move_clock(1h)
    expect room.correct(wall, "W", insulated()).status() == 200
    expect room.jobs() == [painting]
    _ = room.log_defect(wall, "insulation", "soaked")
    expect room.labels()[0] == "open board"
    expect room.job("open board").status == "waits_for_drying"
    expect room.job("open board").until == painting.until
    move_clock(23h)
    expect room.job("open board").status == "offered"
  })
}

test "a layer can't be added while a job is accepted, and can be blamed once it's there" {
  with_server(() => {
    (room, wall) = opened_wall()
    crew = room.crew
    expect room.act(crew.plumber, "repair leak", "accept").status() == 204
    for backdate in [false, true] {
      expect room.correct(wall, "W", insulated(), backdate).text_at("error") == "work_under_way"
    }

    expect room.act(crew.plumber, "repair leak", "finish").status() == 204
    inspection = room.job("inspect leak")
    expect room.correct(wall, "W", insulated()).status() == 200
    expect room.job("inspect leak") == inspection and inspection.status == "offered"

    blame = `{"note":"still damp","layer":"insulation"}`
    expect room.act(crew.inspector, "inspect leak", "fail", blame).status() == 204
    expect room.labels()[0] == "open pipe" and room.job("repair leak").layer == "insulation"
  })
}

test "a layer that's added gets no job id of one that was once at its depth" {
  with_server(() => {
    crew = new_crew()
    room = crew.add_room("Kitchen")
    wall = room.add_wall("W")
    leak = room.log_defect(wall, "pipe", "leak")
    old_offer = room.job_path("open board")
    expect crew.inspector.post("{room.path}/defects/{leak}/withdraw", "").status() == 204
    for specs in [copy wall_layers()[..2], wall_layers()[..2] + [insulation, wall_layers()[3]]] {
      expect room.correct(wall, "W", specs).status() == 200
    }

    _ = room.log_defect(wall, "pipe", "rattle")
    expect crew.plasterer.post("{old_offer}/accept", "").status() == 404
    expect room.act(crew.plasterer, "open insulation", "accept").status() == 204
  })
}

// ---- Renaming, dropping or bringing in layers once a surface is finished and dry ----

// A membrane dries for a day, any other tile at once, and anything else as the screed does.
fn layers_named(names: [Name]) -> LayerSpecs {
  [tile, screed] = floor_layers() else panic("a floor has two layers")
  names.map(name => match name {
    "tile" | "tiles" => LayerSpec { ..tile, name }
    "membrane" => LayerSpec { ..tile, name, dry_minutes: 1_440 }
    else => LayerSpec { ..screed, name }
  })
}

fn new_floor() -> (TestRoom, Text) {
  room = new_crew().add_room("Kitchen")
  (room, room.add_surface("F", floor_layers()))
}

// It's 11:00, and the tile was repaired and passed at 10:00.
fn repaired_floor() -> (TestRoom, Text) {
  (room, floor) = new_floor()
  crew = room.crew
  tiler = hire(crew.manager, crew.path, "tim", "subcontractor", ["tiler"])
  _ = room.log_defect(floor, "tile", "chip")
  go_to("Mon 10:00")
  room.work(tiler, "repair chip")
  expect room.act(crew.inspector, "inspect chip", "pass").status() == 204
  go_to("Mon 11:00")
  (room, floor)
}

fn TestRoom.clear_at(self) -> Text {
  forecast = @crew.manager.get("{@path}/forecast")
  minute(json.decode<Moment>(forecast.json_at("clear_at")))
}

test "renaming a dry floor's layers leaves it dry" {
  with_server(() => {
    (room, floor) = repaired_floor()
    expect room.correct(floor, "F", layers_named(["tiles", "floor screed"]), each(false, true))
        .status()
      == 200
    expect room.clear_at() == "Mon 11:00"
    _ = room.log_defect(floor, "tiles", "crack")
    expect room.job("repair crack").status == "offered"
  })
}

test "a renamed layer dries from its own time of application" {
  with_server(() => {
    (room, floor) = repaired_floor()
    var specs = layers_named(["tiles", "floor screed"])
    specs[0].dry_minutes = 240
    expect room.correct(floor, "F", specs, each(false, true)).status() == 200
    expect room.clear_at() == "Mon 14:00"
  })
}

test "a reordered layer keeps its own time of application" {
  with_server(() => {
    (room, floor) = repaired_floor()
    var specs = layers_named(["screed", "tile"])
    expect room.correct(floor, "F", specs).status() == 200
    expect room.clear_at() == "Mon 11:00"
    specs[1].dry_minutes = 240
    expect room.correct(floor, "F", specs).status() == 200
    expect room.clear_at() == "Mon 14:00"
  })
}

test "a layer that's only respelled keeps its jobs, and a closed defect keeps the name it had" {
  with_server(() => {
    (room, floor) = new_floor()
    crew = room.crew
    _ = room.log_defect(floor, "tile", "chip")
    ids = room.jobs().map(job => job.id)
    var specs = floor_layers()
    specs[0].name = "TILE"
    expect room.correct(floor, "F", specs).status() == 200
    expect room.jobs().map(job => job.id) == ids
    expect room.jobs().map(job => "{job.kind} {job.layer}") == ["repair TILE", "inspect TILE"]

    room.work(hire(crew.manager, crew.path, "tim", "subcontractor", ["tiler"]), "repair chip")
    expect room.act(crew.inspector, "inspect chip", "pass").status() == 204
    specs[0].name = "slate"
    expect room.correct(floor, "F", specs).status() == 200
    listed = crew.manager.get("{room.path}/defects")
    expect listed.text_at("items.0.layer") == "tile"
      and listed.text_at("items.0.status") == "passed"
    expect room.send_defects([defect_json(floor, "tile", "crack")]).status() == 400
  })
}

const unclear: List<List<Name>> = [
  ["floor screed"],
  ["tiles", "membrane", "screed"],
  ["screed", "underlay"],
]

test "a correction that drops an applied layer and brings in another is refused as unclear" {
  with_server(() => {
    (room, floor) = repaired_floor()
    manager = room.crew.manager
    before = manager.get(room.path).body
    for names in unclear {
      for backdate in [false, true] {
        reply = room.correct(floor, "F", layers_named(names), backdate)
        expect reply.status() == 409 and reply.text_at("error") == "layers_unclear"
        expect reply.text_at("message").contains("two steps")
      }
    }

    expect manager.get(room.path).body == before and room.clear_at() == "Mon 11:00"
  })
}

test "layers_unclear comes after the refusals for a surface's own work, and before that for dust" {
  with_server(() => {
    (room, floor) = repaired_floor()
    crew = room.crew
    _ = room.log_defect(room.add_wall("W"), "pipe", "leak")
    expect room.act(crew.plasterer, "open board", "accept").status() == 204
    var specs = layers_named(["tile", "screed"])
    specs[0] = LayerSpec { ..specs[0], name: "tiles", fitting: :wet_paint, dry_minutes: 240 }
    expect room.correct(floor, "F", specs).text_at("error") == "dust_under_way"
    expect room.correct(floor, "F", specs + layers_named(["membrane"])).text_at("error")
      == "layers_unclear"

    _ = room.log_defect(floor, "tile", "crack")
    for names in unclear {
      expect room.correct(floor, "F", layers_named(names)).text_at("error") == "layers_in_use"
    }

    tiler = hire(crew.manager, crew.path, "tom", "subcontractor", ["tiler"])
    expect room.act(tiler, "repair crack", "accept").status() == 204
    for names in unclear {
      expect room.correct(floor, "F", layers_named(names)).text_at("error") == "work_under_way"
    }
  })
}

test "nothing is unclear on a floor that was never worked on" {
  with_server(() => {
    (room, floor) = new_floor()
    expect room.correct(floor, "F", layers_named(unclear[each(0..unclear.size)])).status() == 200
  })
}

test "a layer that's brought in, with no applied one dropped, has never been applied" {
  with_server(() => {
    (room, floor) = repaired_floor()
    steps: List<List<Name>> = if each(false, true) {
      [["tiles", "screed"], ["tiles", "membrane", "screed"]]
    } else {
      [["tile", "membrane", "floor screed"]]
    }

    for names in steps {
      expect room.correct(floor, "F", layers_named(names)).status() == 200
      expect room.clear_at() == "Mon 11:00"
    }
  })
}
