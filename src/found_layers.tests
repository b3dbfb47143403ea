// Layers that are added to a wall while it's being worked on.
import json
import server/scenarios { kill, move_clock, start }
import ./helpers { TestRoom, new_crew, wall_layers, with_server }
import ./layers { LayerSpec, LayerSpecs }

with scenarios

const insulation = LayerSpec {
  name: "insulation",
  trade: "dryliner",
  opening: :clean,
  fitting: :clean,
}

fn insulated() -> LayerSpecs { wall_layers() + [insulation] }

// Wall W has a leak in its pipe, and its board has been opened.
fn opened_wall() -> (TestRoom, Text) {
  room = new_crew().add_room("Kitchen")
  wall = room.add_wall("W")
  _ = room.log_defect(wall, "pipe", "leak")
  room.work(room.crew.plasterer, "open board")
  (room, wall)
}

test "a layer that's found behind an opened wall takes defects, and makes no job of its own" {
  with_server(() => {
    (room, wall) = opened_wall()
    before = room.jobs()
    expect before.size == 5
    expect room.correct(wall, "W", insulated()).text_at("layers.4.condition") == "intact"
    kill()
    start([])
    expect room.jobs() == before

    _ = room.log_defect(wall, "insulation", "soaked")
    expect room.labels() == [
      "open pipe", "repair soaked", "inspect soaked", "restore pipe", "repair leak", "inspect leak",
      "restore board", "restore plaster", "restore paint",
    ]
    expect room.crew.work_list(room.crew.manager) == ["open pipe"]
  })
}

test "any other change to an opened wall's layers still waits, and it has at most 16" {
  with_server(() => {
    (room, wall) = opened_wall()
    [paint, plaster, board, pipe] = wall_layers() else panic("a wall has four layers")
    refused: List<LayerSpecs> = [
      [paint, plaster, board, insulation, pipe],
      [insulation, paint, plaster, board, pipe],
      [paint, plaster, board],
      [paint, plaster, board, insulation],
      [paint, plaster, pipe, board, insulation],
      [paint, plaster, LayerSpec { ..board, name: "lath" }, pipe, insulation],
    ]

    for specs in refused {
      for backdate in [false, true] {
        expect room.correct(wall, "W", specs, backdate).text_at("error") == "layers_in_use"
      }
    }

    deepest = wall_layers() + List.filled_by(12, i => LayerSpec { ..insulation, name: "batt {i}" })
    expect room.correct(wall, "W", deepest).status() == 200
    too_many: List<LayerSpec> = deepest + [LayerSpec { ..insulation, name: "brick" }]
    one_more = json.object().put("name", "W").put("layers", too_many).finish()
    expect room.crew.manager.put("{room.path}/surfaces/{wall}", one_more).status() == 400
  })
}

test "a layer that's added while the wall dries leaves the wait as it was" {
  with_server(() => {
    (room, wall) = opened_wall()
    crew = room.crew
    room.work(crew.plumber, "repair leak")
    expect room.act(crew.inspector, "inspect leak", "pass").status() == 204
    for job in ["restore board", "restore plaster"] { room.work(crew.plasterer, job) }
    painting = room.job("restore paint")
    expect painting.status == "waits_for_drying"

    move_clock(1h)
    expect room.correct(wall, "W", insulated()).status() == 200
    expect room.jobs() == [painting]
    _ = room.log_defect(wall, "insulation", "soaked")
    expect room.labels()[0] == "open board"
    expect room.job("open board").status == "waits_for_drying"
    expect room.job("open board").until == painting.until
    move_clock(23h)
    expect room.job("open board").status == "offered"
  })
}

test "a layer can't be added while a job is accepted, and can be blamed once it's there" {
  with_server(() => {
    (room, wall) = opened_wall()
    crew = room.crew
    expect room.act(crew.plumber, "repair leak", "accept").status() == 204
    for backdate in [false, true] {
      expect room.correct(wall, "W", insulated(), backdate).text_at("error") == "work_under_way"
    }

    expect room.act(crew.plumber, "repair leak", "finish").status() == 204
    inspection = room.job("inspect leak")
    expect room.correct(wall, "W", insulated()).status() == 200
    expect room.job("inspect leak") == inspection and inspection.status == "offered"

    blame = `{"note":"still damp","layer":"insulation"}`
    expect room.act(crew.inspector, "inspect leak", "fail", blame).status() == 204
    expect room.labels()[0] == "open pipe" and room.job("repair leak").layer == "insulation"
  })
}

test "a layer that's added gets no job id of one that was once at its depth" {
  with_server(() => {
    crew = new_crew()
    room = crew.add_room("Kitchen")
    wall = room.add_wall("W")
    leak = room.log_defect(wall, "pipe", "leak")
    old_offer = room.job_path("open board")
    expect crew.inspector.post("{room.path}/defects/{leak}/withdraw", "").status() == 204
    for specs in [copy wall_layers()[..2], wall_layers()[..2] + [insulation, wall_layers()[3]]] {
      expect room.correct(wall, "W", specs).status() == 200
    }

    _ = room.log_defect(wall, "pipe", "rattle")
    expect crew.plasterer.post("{old_offer}/accept", "").status() == 404
    expect room.act(crew.plasterer, "open insulation", "accept").status() == 204
  })
}
