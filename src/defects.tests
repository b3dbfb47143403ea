import tasks
import server/scenarios { move_clock }
import ./helpers { defect_json, floor_layers, hire, label, new_crew, with_server }

with scenarios

test "an inspector's list is logged whole, or not at all" {
  with_server(() => {
    crew = new_crew()
    room = crew.add_room("Kitchen")
    (wall, elsewhere) = (room.add_wall("north wall"), crew.add_room("Hall").add_wall("east wall"))
    leak = defect_json(wall, "Pipe", "leak")
    for (second, field) in [
      (defect_json(wall, "tiles", "chip"), "defects[1].layer"),
      (defect_json(elsewhere, "paint", "scuff"), "defects[1].surface"),
      (defect_json(wall, "paint", " "), "defects[1].description"),
    ] {
      refused = room.send_defects([leak, second])
      expect (refused.status(), refused.text_at("field")) == (400, field)
    }

    expect room.send_defects([leak, defect_json(wall, "paint", "scuff")]).status() == 201
    listed = crew.plumber.get("{room.path}/defects")
    expect listed.int_at("items.size") == 2
    expect listed.text_at("items.0.layer") == "pipe"
    expect listed.text_at("items.0.status") == "awaiting_repair"
  })
}

test "a room's defects are paged in the order that they were logged, whatever their surfaces" {
  with_server(() => {
    crew = new_crew()
    (room, hall) = (crew.add_room("Kitchen"), crew.add_room("Hall"))
    (walls, elsewhere) = (["a", "b", "c"].map(name => room.add_wall(name)), hall.add_wall("d"))
    logged = [2, 0, 0, 2, 1, 0].map(at => {
      _ = hall.log_defect(elsewhere, "pipe", "drip")
      room.log_defect(walls[at], "pipe", "leak")
    })

    for limit in [1, 2, 4, 6, 7] {
      var from: Text? = ""
      for expected in logged.chunks(limit) {
        reply =
          crew.plumber.get("{room.path}/defects?limit={limit}&from={from else panic("short")}")
        page = json.decode<Listing<DefectView>>(reply.body)
        expect page.items.map(defect => defect.id) == expected
        from = page.next
      }

      expect from is none
    }

    of_hall = crew.plumber.get("{hall.path}/defects?limit=2").text_at("next")
    for from in [of_hall, "zzz", "{room.id}.zzz", "{room.id}.{"z".repeat(9_000)}"] {
      expect crew.plumber.get("{room.path}/defects?from={from}").int_at("items.size") == 6
    }
  })
}

test "a defect is only withdrawn under its own room" {
  with_server(() => {
    crew = new_crew()
    (room, hall) = (crew.add_room("Kitchen"), crew.add_room("Hall"))
    leak = room.log_defect(room.add_wall("north wall"), "pipe", "leak")
    for (path, status) in [(hall.path, 404), (room.path, 204), (hall.path, 404), (room.path, 409)] {
      expect crew.inspector.post("{path}/defects/{leak}/withdraw", "").status() == status
    }
  })
}

test "whatever fails, an acknowledged defect is kept and a retry doesn't log it twice" {
  with_server(() => {
    room = new_crew().add_room("Kitchen")
    body = `{"defects":[` + defect_json(room.add_wall("north wall"), "pipe", "leak") + "]}"
    senders = [0, 1, 2].map(i => room.crew.inspector.with_header("idempotency-key", "key-{i}"))
    path = "{room.path}/defects"
    replies = simulate(() => tasks.map_index(3, i => senders[i].post(path, body)))

    saved = room.crew.inspector.get(path)
    for reply in replies {
      if reply.end is :status(201) { expect saved.contains(reply.text_at("defects.0.id")) }
    }

    expect senders.all(sender => sender.post(path, body).status() == 201)
    expect room.crew.inspector.get(path).int_at("items.size") == 3
  })
}

test "a pipe is fixed and passed, and then its wall is closed as drying times allow" {
  with_server(() => {
    crew = new_crew()
    room = crew.add_room("Kitchen")
    _ = room.log_defect(room.add_wall("north wall"), "pipe", "leak")
    room.work(crew.plasterer, "open board")
    expect room.act(crew.inspector, "inspect leak", "pass").text_at("error") == "not_ready"
    expect room.act(crew.inspector, "repair leak", "pass").text_at("error") == "not_an_inspection"

    room.work(crew.plumber, "repair leak")
    expect room.act(crew.plasterer, "restore board", "accept").text_at("error") == "not_ready"
    expect room.act(crew.plumber, "inspect leak", "accept").status() == 403
    for client in [crew.plumber, crew.manager] {
      expect room.act(client, "inspect leak", "pass").status() == 403
      expect room.act(client, "inspect leak", "fail", `{"note":"drips"}`).status() == 403
    }

    expect room.act(crew.inspector, "inspect leak", "pass").status() == 204
    expect crew.manager.get("{room.path}/defects").text_at("items.0.status") == "passed"

    room.work(crew.plasterer, "restore board")
    room.work(crew.plasterer, "restore plaster")
    move_clock(23h)
    expect room.job("restore paint").status == "waits_for_drying"
    move_clock(1h)
    room.work(crew.painter, "restore paint")
    expect room.labels() == []
  })
}

test "a failed inspection brings a new repair, and keeps the wall's restorations" {
  with_server(() => {
    crew = new_crew()
    room = crew.add_room("Kitchen")
    _ = room.log_defect(room.add_wall("north wall"), "pipe", "leak")
    room.work(crew.plasterer, "open board")
    room.work(crew.plumber, "repair leak")
    (first_inspection, painting) = (room.job_path("inspect leak"), room.job("restore paint").id)

    expect crew.inspector.post("{first_inspection}/fail", `{"note":"still drips"}`).status() == 204
    expect room.labels()
      == ["repair leak", "inspect leak", "restore board", "restore plaster", "restore paint"]
    expect room.job("repair leak").note == "still drips"
    expect room.job("restore paint").id == painting

    // A late verdict on the first repair says nothing about the second.
    room.work(crew.plumber, "repair leak")
    expect crew.inspector.post("{first_inspection}/pass", "").status() == 404
  })
}

test "a failed inspection that blames a deeper layer has the wall opened down to it" {
  with_server(() => {
    crew = new_crew()
    room = crew.add_room("Kitchen")
    _ = room.log_defect(room.add_wall("north wall"), "paint", "stain")
    room.work(crew.painter, "repair stain")
    move_clock(4h)
    expect room.act(crew.inspector, "inspect stain", "fail", `{"note":"damp","layer":"roof"}`)
        .status()
      == 400
    expect room.act(crew.inspector, "inspect stain", "fail", `{"note":"damp","layer":"pipe"}`)
        .status()
      == 204

    expect room.labels() == [
      "open board", "repair stain", "inspect stain", "restore board", "restore plaster",
      "restore paint",
    ]
    expect room.job("repair stain").trade == "plumber"
    expect crew.manager.get("{room.path}/defects").text_at("items.0.layer") == "pipe"
  })
}

test "a failed inspection that blames an outer layer has the wall closed up to it" {
  with_server(() => {
    crew = new_crew()
    room = crew.add_room("Kitchen")
    _ = room.log_defect(room.add_wall("W"), "pipe", "leak")
    room.work(crew.plasterer, "open board")
    room.work(crew.plumber, "repair leak")
    blame = `{"note":"damp","layer":"plaster"}`
    expect room.act(crew.inspector, "inspect leak", "fail", blame).status() == 204

    expect room.jobs().map(job => "{job.kind} {job.layer}")
      == ["restore board", "restore plaster", "repair plaster", "inspect plaster", "restore paint"]
    expect room.jobs().filter(job => job.status == "offered").map(job => label(job))
      == ["restore board"]
    expect room.job("repair leak").trade == "plasterer"
  })
}

test "a subcontractor may pass their own repair only once they've been made an inspector" {
  with_server(() => {
    crew = new_crew()
    room = crew.add_room("Kitchen")
    tiler = hire(crew.manager, crew.path, "tim", "subcontractor", ["tiler"])
    _ = room.log_defect(room.add_surface("F", floor_layers()), "tile", "chip")
    room.work(tiler, "repair chip")
    expect room.act(tiler, "inspect chip", "pass").status() == 403

    id = crew.seat("tim", "inspector").text_at("id")
    expect room.act(tiler, "inspect chip", "pass").status() == 204
    expect crew.manager.get("{room.path}/defects").text_at("items.0.last_inspection.by") == id
  })
}

test "a defect can be withdrawn until it's worked on, and what was opened for it is restored" {
  with_server(() => {
    crew = new_crew()
    room = crew.add_room("Kitchen")
    wall = room.add_wall("north wall")
    [leak, twin] = ["leak", "twin"].map(
      fault => "{room.path}/defects/{room.log_defect(wall, "pipe", fault)}/withdraw"
    ) else panic("two defects")
    expect room.act(crew.plasterer, "open board", "accept").status() == 204
    expect crew.plumber.post(twin, "").status() == 403
    expect crew.inspector.post(twin, "").status() == 204
    expect crew.inspector.post(twin, "").text_at("error") == "closed"
    expect crew.manager.get("{room.path}/defects").text_at("items.1.status") == "withdrawn"

    expect crew.manager.post(leak, "").text_at("error") == "work_under_way"
    expect room.act(crew.plasterer, "open board", "finish").status() == 204
    if each(true, false) {
      expect crew.manager.post(leak, "").status() == 204
      expect room.labels() == ["restore board", "restore plaster", "restore paint"]
    } else {
      room.work(crew.plumber, "repair leak")
      expect crew.manager.post(leak, "").text_at("error") == "needs_inspection"
      expect room.act(crew.inspector, "inspect leak", "fail", `{"note":"drips"}`).status() == 204
      expect crew.manager.post(leak, "").text_at("error") == "needs_inspection"
    }
  })
}
