import tasks
import server/scenarios { kill, move_clock, start }
import ./helpers { TestRoom, new_crew, surface_json, with_server }

with scenarios

test "a room and its surfaces outlast a crash" {
  with_server(() => {
    crew = new_crew()
    room = crew.add_room("Kitchen")
    wall = room.add_wall("north wall")
    kill()
    start([])

    expect crew.painter.get("{crew.path}/rooms").text_at("items.0.name") == "Kitchen"
    shown = crew.painter.get(room.path)
    expect shown.text_at("surfaces.0.id") == wall
    expect shown.json_at("surfaces.0.layers.2")
      == `{"name":"board","trade":"dryliner","opening":"dusty","fitting":"dusty","dry_minutes":0,`
        + `"opening_minutes":60,"fitting_minutes":60,"condition":"intact"}`
  })
}

test "a layer's working times are 1 to 2,400 minutes, and outlast a crash" {
  with_server(() => {
    crew = new_crew()
    room = crew.add_room("Kitchen")
    path = "{room.path}/surfaces/{room.add_wall("north")}"
    for field in ["opening_minutes", "fitting_minutes"] {
      for minutes in ["0", "2401", "1.5", "null"] {
        body = surface_json("east").replace("240", "240,{json.quote(field)}:{minutes}")
        expect crew.manager.post("{room.path}/surfaces", body).status() == 400
        expect crew.manager.put(path, body).status() == 400
      }
    }

    timed = surface_json("north").replace("240", `240,"opening_minutes":1,"fitting_minutes":2400`)
    expect crew.manager.put(path, timed).status() == 200
    kill()
    start([])

    shown = crew.painter.get(room.path)
    expect shown.int_at("surfaces.0.layers.0.opening_minutes") == 1
    expect shown.int_at("surfaces.0.layers.0.fitting_minutes") == 2_400
    expect crew.manager.put(path, surface_json("north")).int_at("layers.0.fitting_minutes") == 60
  })
}

test "a room or a surface can't be described twice" {
  with_server(() => {
    crew = new_crew()
    room = crew.add_room("Kitchen")
    _ = room.add_wall("north wall")
    expect crew.manager.post("{crew.path}/rooms", `{"name":"kitchen "}`).status() == 409
    expect crew.manager.post("{room.path}/surfaces", surface_json("North Wall")).status() == 409

    _ = crew.add_room("Hall").add_wall("north wall")
    _ = new_crew("dock").add_room("Kitchen")
  })
}

test "a layer's details can be corrected between jobs, and the layers once the surface is done" {
  with_server(() => {
    crew = new_crew()
    room = crew.add_room("Kitchen")
    (wall, _) = (room.add_wall("north wall"), room.add_wall("east wall"))
    path = "{room.path}/surfaces/{wall}"
    retraded = surface_json("north wall").replace("plasterer", "plumber")
    relayered = surface_json("north wall").replace("board", "lath")
    expect crew.manager.put(path, surface_json("East Wall")).text_at("error") == "name_taken"
    expect crew.manager.put("{room.path}/surfaces/nonsense", retraded).status() == 404

    _ = room.log_defect(wall, "plaster", "crack")
    expect crew.manager.put(path, relayered).text_at("error") == "layers_in_use"
    expect crew.manager.put(path, retraded).status() == 200
    expect room.act(crew.plumber, "repair crack", "accept").status() == 204
    expect crew.manager.put(path, retraded).text_at("error") == "work_under_way"

    expect room.act(crew.plumber, "repair crack", "finish").status() == 204
    move_clock(24h)
    expect room.act(crew.inspector, "inspect crack", "pass").status() == 204
    first_painting = room.job("restore paint").id
    room.work(crew.painter, "restore paint")
    expect crew.manager.put(path, relayered).text_at("error") == "layers_in_use"

    move_clock(4h)
    expect crew.manager.put(path, relayered).text_at("layers.2.name") == "lath"
    _ = room.log_defect(wall, "lath", "rot")
    expect room.job("restore paint").id != first_painting
  })
}

// Finishes a repair to paint that was described as clean, and returns its surface's path.
fn apply_misdescribed_paint(room: TestRoom) -> Text {
  mistaken = surface_json("north wall").replace("wet_paint", "clean")
  wall = room.crew.manager.post("{room.path}/surfaces", mistaken).text_at("id")
  _ = room.log_defect(wall, "paint", "scuff")
  room.work(room.crew.painter, "repair scuff")
  "{room.path}/surfaces/{wall}"
}

test "a drying layer that's corrected to wet paint keeps dust out until it's dry" {
  with_server(() => {
    crew = new_crew()
    room = crew.add_room("Kitchen")
    path = apply_misdescribed_paint(room)
    move_clock(1h)
    expect crew.manager.put(path, surface_json("north wall")).status() == 200
    _ = room.log_defect(room.add_wall("east wall"), "pipe", "leak")

    move_clock(179m)
    expect room.job("open board").status == "waits_for_wet_paint"
    expect room.job("open board").until == room.job("inspect scuff").until
    expect room.act(crew.plasterer, "open board", "accept").text_at("error") == "not_ready"
    move_clock(1m)
    expect room.job("open board").status == "offered"
  })
}

test "a drying layer can't be corrected to wet paint while dusty work is under way" {
  with_server(() => {
    crew = new_crew()
    room = crew.add_room("Kitchen")
    path = apply_misdescribed_paint(room)
    _ = room.log_defect(room.add_wall("east wall"), "pipe", "leak")
    expect room.act(crew.plasterer, "open board", "accept").status() == 204
    expect crew.manager.put(path, surface_json("north wall")).text_at("error") == "dust_under_way"

    is_taken_back = each(true, false)
    if is_taken_back {
      expect room.act(crew.manager, "open board", "give-back", `{"started":true}`).status() == 204
    } else {
      move_clock(4h)
    }

    expect crew.manager.put(path, surface_json("north wall")).status() == 200
    expect room.job("open board").status
      == if is_taken_back { "waits_for_wet_paint" } else { "under_way" }
  })
}

test "when paint is corrected just as dusty work is accepted, only one of them succeeds" {
  with_server(() => {
    crew = new_crew()
    room = crew.add_room("Kitchen")
    path = apply_misdescribed_paint(room)
    _ = room.log_defect(room.add_wall("east wall"), "pipe", "leak")
    opening = room.job_path("open board")
    statuses = simulate(only: [], () => tasks.map_index(2, i => if i == 0 {
      crew.manager.put(path, surface_json("north wall")).status()
    } else {
      crew.plasterer.post("{opening}/accept", "").status()
    }))

    expect statuses == [200, 409] or statuses == [409, 204]
  })
}

test "paint whose drying time is corrected stays wet for that long, from when it was applied" {
  with_server(() => {
    crew = new_crew()
    room = crew.add_room("Kitchen")
    mistake = each(`"clean"`, `"wet_paint","dry_minutes":24`)
    mistaken = surface_json("north wall").replace(`"wet_paint","dry_minutes":240`, mistake)
    wall = crew.manager.post("{room.path}/surfaces", mistaken).text_at("id")
    _ = room.log_defect(wall, "paint", "scuff")
    room.work(crew.painter, "repair scuff")
    move_clock(1h)
    expect crew.manager.put("{room.path}/surfaces/{wall}", surface_json("north wall")).status()
      == 200
    _ = room.log_defect(room.add_wall("east wall"), "pipe", "leak")

    move_clock(179m)
    expect room.job("open board").status == "waits_for_wet_paint"
    expect room.job("inspect scuff").status == "waits_for_drying"
    expect room.job("open board").until == room.job("inspect scuff").until
    move_clock(1m)
    expect crew.work_list(crew.manager) == ["inspect scuff", "open board"]
  })
}

test "fresh paint is still known to be wet when its corrections also rename or add a layer" {
  with_server(() => {
    crew = new_crew()
    room = crew.add_room("Kitchen")
    name = each("paint", "top coat")
    coat = json.object()
      .put("name", name)
      .put("trade", "painter")
      .put("opening", "not_needed")
      .put("fitting", "clean")
      .finish()
    mistaken = `{"name":"north wall","layers":[` + coat + "]}"
    wall = crew.manager.post("{room.path}/surfaces", mistaken).text_at("id")
    _ = room.log_defect(wall, name, "scuff")
    room.work(crew.painter, "repair scuff")
    expect room.act(crew.inspector, "inspect scuff", "pass").status() == 204
    path = "{room.path}/surfaces/{wall}"
    if name != "paint" {
      expect crew.manager.put(path, surface_json("north wall")).text_at("error") == "layers_unclear"
      expect crew.manager.put(path, mistaken.replace(name, "paint")).status() == 200
    }

    expect crew.manager.put(path, surface_json("north wall")).status() == 200
    _ = room.log_defect(room.add_wall("east wall"), "pipe", "leak")

    move_clock(239m)
    expect room.job("open board").status == "waits_for_wet_paint"
    move_clock(1m)
    expect room.job("open board").status == "offered"
  })
}

test "a slip in a correction can be undone, but not to less than the time that paint was applied with" {
  with_server(() => {
    crew = new_crew()
    room = crew.add_room("Kitchen")
    wall = room.add_wall("north wall")
    _ = room.log_defect(wall, "paint", "scuff")
    room.work(crew.painter, "repair scuff")
    _ = room.log_defect(room.add_wall("east wall"), "pipe", "leak")
    for minutes in ["24000", "24"] {
      corrected = surface_json("north wall").replace("240", minutes)
      expect crew.manager.put("{room.path}/surfaces/{wall}", corrected).status() == 200
    }

    move_clock(239m)
    expect crew.work_list(crew.manager) == []
    move_clock(1m)
    expect crew.work_list(crew.manager) == ["inspect scuff", "open board"]
  })
}

test "an offer from before the layers were replaced can't be accepted afterward" {
  with_server(() => {
    crew = new_crew()
    room = crew.add_room("Kitchen")
    wall = room.add_wall("north wall")
    leak = room.log_defect(wall, "pipe", "leak")
    old_offer = room.job_path("open board")
    expect crew.inspector.post("{room.path}/defects/{leak}/withdraw", "").status() == 204
    relayered = surface_json("north wall").replace("board", "marble")
    expect crew.manager.put("{room.path}/surfaces/{wall}", relayered).status() == 200

    _ = room.log_defect(wall, "pipe", "rattle")
    expect crew.plasterer.post("{old_offer}/accept", "").status() == 404
    expect room.act(crew.plasterer, "open marble", "accept").status() == 204
  })
}
