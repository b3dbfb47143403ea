// Layers that are added to a wall while it's being worked on.
import server/scenarios { Reply, kill, move_clock, start }
import ./helpers { TestRoom, correction_json, new_crew, wall_layers, with_server }
import ./layers { LayerSpec, LayerSpecs }

with scenarios

const insulation = LayerSpec {
  name: "insulation",
  trade: "dryliner",
  opening: :clean,
  fitting: :clean,
}

fn insulated() -> LayerSpecs { wall_layers() + [insulation] }

// A wall with a leak in its pipe, whose board has been opened.
data Opened { room: TestRoom, wall: Text }

fn opened_wall() -> Opened {
  room = new_crew().add_room("Kitchen")
  wall = room.add_wall("north wall")
  _ = room.log_defect(wall, "pipe", "leak")
  room.work(room.crew.plasterer, "open board")
  Opened { room, wall }
}

fn Opened.correct(self, specs: LayerSpecs, backdate: Bool = false) -> Reply {
  @room.crew.manager.put(
    "{@room.path}/surfaces/{@wall}",
    correction_json("north wall", specs, backdate),
  )
}

test "a layer that's found behind an opened wall takes defects, and makes no job of its own" {
  with_server(() => {
    opened = opened_wall()
    room = opened.room
    before = room.jobs()
    expect before.size == 5
    expect opened.correct(insulated()).text_at("layers.4.condition") == "intact"
    kill()
    start([])
    expect room.jobs() == before

    _ = room.log_defect(opened.wall, "insulation", "soaked")
    expect room.labels() == [
      "open pipe", "repair soaked", "inspect soaked", "restore pipe", "repair leak", "inspect leak",
      "restore board", "restore plaster", "restore paint",
    ]
    expect room.crew.work_list(room.crew.manager) == ["open pipe"]
  })
}

test "any other change to an opened wall's layers still waits, and it has at most 16" {
  with_server(() => {
    opened = opened_wall()
    [paint, plaster, board, pipe] = wall_layers() else panic("a wall has four layers")
    refused: List<LayerSpecs> = [
      [paint, plaster, board, insulation, pipe],
      [insulation, paint, plaster, board, pipe],
      [paint, plaster, board],
      [paint, plaster, board, insulation],
      [paint, plaster, pipe, board, insulation],
      [paint, plaster, LayerSpec { ..board, name: "lath" }, pipe, insulation],
    ]

    for specs in refused {
      for backdate in [false, true] {
        expect opened.correct(specs, backdate).text_at("error") == "layers_in_use"
      }
    }

    deepest = wall_layers() + List.filled_by(12, i => LayerSpec { ..insulation, name: "batt {i}" })
    expect opened.correct(deepest).status() == 200
    one_more = correction_json("north wall", deepest, false)
      .replace("}]", `},{"name":"brick","trade":"mason","opening":"dusty","fitting":"dusty"}]`)
    room = opened.room
    expect room.crew.manager.put("{room.path}/surfaces/{opened.wall}", one_more).status() == 400
  })
}

test "a layer that's added while the wall dries leaves the wait as it was" {
  with_server(() => {
    opened = opened_wall()
    (room, crew) = (opened.room, opened.room.crew)
    room.work(crew.plumber, "repair leak")
    expect room.act(crew.inspector, "inspect leak", "pass").status() == 204
    for job in ["restore board", "restore plaster"] { room.work(crew.plasterer, job) }
    painting = room.job("restore paint")
    expect painting.status == "waits_for_drying"

    move_clock(1h)
    expect opened.correct(insulated()).status() == 200
    expect room.jobs() == [painting]
    _ = room.log_defect(opened.wall, "insulation", "soaked")
    expect room.labels()[0] == "open board"
    expect room.job("open board").status == "waits_for_drying"
    expect room.job("open board").until == painting.until
    move_clock(23h)
    expect room.job("open board").status == "offered"
  })
}

test "a layer can't be added while a job is accepted, and can be blamed once it's there" {
  with_server(() => {
    opened = opened_wall()
    (room, crew) = (opened.room, opened.room.crew)
    expect room.act(crew.plumber, "repair leak", "accept").status() == 204
    for backdate in [false, true] {
      expect opened.correct(insulated(), backdate).text_at("error") == "work_under_way"
    }

    expect room.act(crew.plumber, "repair leak", "finish").status() == 204
    inspection = room.job("inspect leak")
    expect opened.correct(insulated()).status() == 200
    expect room.job("inspect leak") == inspection and inspection.status == "offered"

    blame = `{"note":"still damp","layer":"insulation"}`
    expect room.act(crew.inspector, "inspect leak", "fail", blame).status() == 204
    expect room.labels()[0] == "open pipe" and room.job("repair leak").layer == "insulation"
  })
}

test "a layer that's added gets no job id of one that was once at its depth" {
  with_server(() => {
    crew = new_crew()
    room = crew.add_room("Kitchen")
    wall = room.add_wall("north wall")
    path = "{room.path}/surfaces/{wall}"
    leak = room.log_defect(wall, "pipe", "leak")
    old_offer = room.job_path("open board")
    expect crew.inspector.post("{room.path}/defects/{leak}/withdraw", "").status() == 204
    for specs in [copy wall_layers()[..2], wall_layers()[..2] + [insulation, wall_layers()[3]]] {
      expect crew.manager.put(path, correction_json("north wall", specs, false)).status() == 200
    }

    _ = room.log_defect(wall, "pipe", "rattle")
    expect crew.plasterer.post("{old_offer}/accept", "").status() == 404
    expect room.act(crew.plasterer, "open insulation", "accept").status() == 204
  })
}
