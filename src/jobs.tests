import tasks
import server/scenarios { kill, move_clock, start }
import ./helpers { hire, new_crew, with_server }

with scenarios

test "defects on one wall share its jobs, which are offered to each trade in turn" {
  with_server(() => {
    crew = new_crew()
    room = crew.add_room("Kitchen")
    wall = room.add_wall("north wall")
    ids = [room.log_defect(wall, "pipe", "leak"), room.log_defect(wall, "pipe", "rattle")]
    expect room.labels() == [
      "open board", "repair leak", "repair rattle", "inspect leak", "inspect rattle",
      "restore board", "restore plaster", "restore paint",
    ]
    expect room.job("open board").defects == ids
    expect crew.work_list(crew.plasterer) == ["open board"] and crew.work_list(crew.plumber) == []

    room.work(crew.plasterer, "open board")
    expect crew.work_list(crew.plumber) == ["repair leak", "repair rattle"]

    room.work(crew.plumber, "repair leak")
    expect crew.work_list(crew.inspector) == ["inspect leak"]
    expect crew.work_list(crew.manager) == ["repair rattle", "inspect leak"]
    expect crew.work_list(crew.plasterer) == []
    expect crew.manager.get("{room.path}/defects").text_at("items.0.status")
      == "awaiting_inspection"
  })
}

test "a job is refused to the wrong role or trade, out of turn, or once it's taken" {
  with_server(() => {
    crew = new_crew()
    room = crew.add_room("Kitchen")
    _ = room.log_defect(room.add_wall("north wall"), "pipe", "leak")
    rival = hire(crew.manager, crew.path, "rival", "subcontractor", ["dryliner"])
    expect room.act(crew.manager, "open board", "accept").status() == 403
    expect room.act(crew.plumber, "open board", "accept").text_at("error") == "wrong_trade"
    expect room.act(crew.plumber, "repair leak", "accept").text_at("error") == "not_ready"
    expect rival.post("{room.path}/jobs/nonsense/accept", "").status() == 404

    expect room.act(crew.plasterer, "open board", "accept").status() == 204
    expect room.act(rival, "open board", "accept").text_at("error") == "not_ready"
    expect room.act(rival, "open board", "finish").text_at("error") == "not_yours"
    expect crew.work_list(rival) == [] and crew.work_list(crew.plasterer) == ["open board"]
  })
}

test "wet paint keeps dust out of its own room until it's dry, even across a crash" {
  with_server(() => {
    crew = new_crew()
    (kitchen, hall) = (crew.add_room("Kitchen"), crew.add_room("Hall"))
    _ = kitchen.log_defect(kitchen.add_wall("north wall"), "paint", "scuff")
    kitchen.work(crew.painter, "repair scuff")
    for room in [kitchen, hall] {
      _ = room.log_defect(room.add_wall("east wall"), "pipe", "leak")
    }

    kill()
    start([])

    move_clock(239m)
    expect kitchen.job("open board").status == "waits_for_wet_paint"
    expect kitchen.job("open board").until == kitchen.job("inspect scuff").until
    expect hall.job("open board").status == "offered"
    move_clock(1m)
    expect kitchen.job("open board").status == "offered"
  })
}

test "when two subcontractors accept one job at once, only one gets it" {
  with_server(() => {
    crew = new_crew()
    room = crew.add_room("Kitchen")
    _ = room.log_defect(room.add_wall("north wall"), "paint", "scuff")
    painters = [crew.painter, hire(crew.manager, crew.path, "rival", "subcontractor", ["painter"])]
    path = "{room.job_path("repair scuff")}/accept"
    statuses =
      simulate(only: [], () => tasks.map_index(2, i => painters[i].post(path, "").status()))
    expect statuses.sorted() == [204, 409]
  })
}

test "when painting is accepted just as dusty work is logged and accepted, only one starts" {
  with_server(() => {
    crew = new_crew()
    room = crew.add_room("Kitchen")
    (north, east) = (room.add_wall("north wall"), room.add_wall("east wall"))
    _ = room.log_defect(north, "paint", "scuff")
    statuses = simulate(only: [], () => tasks.map_index(2, i => {
      if i == 0 {
        return room.act(crew.painter, "repair scuff", "accept").status()
      }

      _ = room.log_defect(east, "pipe", "leak")
      room.act(crew.plasterer, "open board", "accept").status()
    }))

    expect statuses.sorted() == [204, 409]
  })
}

test "a job stays booked when its subcontractor leaves, until a manager takes it back" {
  with_server(() => {
    crew = new_crew()
    room = crew.add_room("Kitchen")
    _ = room.log_defect(room.add_wall("north wall"), "paint", "scuff")
    untouched = `{"started":false}`
    expect room.act(crew.painter, "repair scuff", "give-back", untouched).text_at("error")
      == "not_accepted"
    expect room.act(crew.painter, "repair scuff", "accept").status() == 204
    expect room.act(crew.painter, "repair scuff", "give-back", "\{}").status() == 400
    expect room.act(crew.painter, "repair scuff", "give-back", untouched).status() == 204
    expect room.act(crew.painter, "repair scuff", "accept").status() == 204

    expect crew.manager.delete("{crew.path}/crew/{crew.newest_id()}").status() == 204
    expect room.job("repair scuff").status == "under_way"
    for (client, status) in [
      (crew.painter, 404),
      (crew.plumber, 403),
      (crew.inspector, 403),
      (crew.manager, 204),
    ] {
      expect room.act(client, "repair scuff", "give-back", untouched).status() == status
    }

    expect room.job("repair scuff").status == "offered"
  })
}

test "an opening that's given back as started is offered again, and its wall has to be restored" {
  with_server(() => {
    crew = new_crew()
    room = crew.add_room("Kitchen")
    leak = room.log_defect(room.add_wall("W"), "pipe", "leak")
    id = room.job("open board").id
    expect room.act(crew.plasterer, "open board", "accept").status() == 204
    expect room.act(crew.plasterer, "open board", "give-back", `{"started":true}`).status() == 204

    shown = crew.manager.get(room.path)
    expect List.filled_by(4, depth => shown.text_at("surfaces.0.layers.{depth}.condition"))
      == ["removed", "removed", "damaged", "intact"]
    expect room.job("open board").status == "offered" and room.job("open board").id == id
    expect crew.inspector.post("{room.path}/defects/{leak}/withdraw", "").status() == 204
    expect room.labels() == ["restore board", "restore plaster", "restore paint"]
  })
}
