import tasks
import server/scenarios { kill, move_clock, start }
import ./helpers { TestRoom, new_crew, surface_json, wall_layers, wall_with_paint, with_server }
import ./layers { LayerSpec, LayerSpecs }
import ./names { Name }

with scenarios

test "a room and its surfaces outlast a crash" {
  with_server(() => {
    crew = new_crew()
    room = crew.add_room("Kitchen")
    wall = room.add_wall("north wall")
    kill()
    start([])

    expect crew.painter.get("{crew.path}/rooms").text_at("items.0.name") == "Kitchen"
    shown = crew.painter.get(room.path)
    expect shown.text_at("surfaces.0.id") == wall
    expect shown.json_at("surfaces.0.layers.2")
      == `{"name":"board","trade":"dryliner","opening":"dusty","fitting":"dusty","dry_minutes":0,`
        + `"opening_minutes":60,"fitting_minutes":60,"condition":"intact"}`
  })
}

// A surface whose one layer has this JSON in that field, which a LayerSpec may not be able to hold.
fn tiles_with(field: Str, value: Str) -> Text {
  `{"name":"tiles","layers":[{"name":"tile","trade":"tiler","opening":"clean","fitting":"clean",`
    + "{json.quote(field)}:{value}}]}"
}

test "a layer's working times are 1 to 2,400 minutes, and outlast a crash" {
  with_server(() => {
    crew = new_crew()
    room = crew.add_room("Kitchen")
    wall = room.add_wall("north")
    path = "{room.path}/surfaces/{wall}"
    for field in ["opening_minutes", "fitting_minutes"] {
      for minutes in ["0", "2401", "1.5", "null"] {
        body = tiles_with(field, minutes)
        expect crew.manager.post("{room.path}/surfaces", body).status() == 400
        expect crew.manager.put(path, body).status() == 400
      }

      expect crew.manager.put(path, tiles_with(field, "30")).status() == 200
    }

    var timed = wall_layers()
    timed[0] = LayerSpec { ..timed[0], opening_minutes: 1, fitting_minutes: 2_400 }
    expect room.correct(wall, "north", timed).status() == 200
    kill()
    start([])

    shown = crew.painter.get(room.path)
    expect shown.int_at("surfaces.0.layers.0.opening_minutes") == 1
    expect shown.int_at("surfaces.0.layers.0.fitting_minutes") == 2_400
    expect crew.manager.put(path, surface_json("north")).int_at("layers.0.fitting_minutes") == 60
  })
}

test "a room or a surface can't be described twice" {
  with_server(() => {
    crew = new_crew()
    room = crew.add_room("Kitchen")
    _ = room.add_wall("north wall")
    expect crew.manager.post("{crew.path}/rooms", `{"name":"kitchen "}`).status() == 409
    expect crew.manager.post("{room.path}/surfaces", surface_json("North Wall")).status() == 409

    _ = crew.add_room("Hall").add_wall("north wall")
    _ = new_crew("dock").add_room("Kitchen")
  })
}

fn wall_with_board_named(name: Name) -> LayerSpecs {
  var specs = wall_layers()
  specs[2].name = name
  specs
}

test "a layer's details can be corrected between jobs, and the layers once the surface is done" {
  with_server(() => {
    crew = new_crew()
    room = crew.add_room("Kitchen")
    (wall, _) = (room.add_wall("north wall"), room.add_wall("east wall"))
    var retraded = wall_layers()
    retraded[1].trade = "plumber"
    relayered = wall_with_board_named("lath")
    expect room.correct(wall, "East Wall", wall_layers()).text_at("error") == "name_taken"
    expect room.correct("nonsense", "north wall", retraded).status() == 404

    _ = room.log_defect(wall, "plaster", "crack")
    expect room.correct(wall, "north wall", relayered).text_at("error") == "layers_in_use"
    expect room.correct(wall, "north wall", retraded).status() == 200
    expect room.act(crew.plumber, "repair crack", "accept").status() == 204
    expect room.correct(wall, "north wall", retraded).text_at("error") == "work_under_way"

    expect room.act(crew.plumber, "repair crack", "finish").status() == 204
    move_clock(24h)
    expect room.act(crew.inspector, "inspect crack", "pass").status() == 204
    first_painting = room.job("restore paint").id
    room.work(crew.painter, "restore paint")
    expect room.correct(wall, "north wall", relayered).text_at("error") == "layers_in_use"

    move_clock(4h)
    expect room.correct(wall, "north wall", relayered).text_at("layers.2.name") == "lath"
    _ = room.log_defect(wall, "lath", "rot")
    expect room.job("restore paint").id != first_painting
  })
}

// Adds a north wall with these layers, finishes a repair to the outer one, and returns its id.
fn TestRoom.add_touched_up_wall(self, specs: LayerSpecs) -> Text {
  wall = @add_surface("north wall", specs)
  _ = @log_defect(wall, specs[0].name, "scuff")
  @work(@crew.painter, "repair scuff")
  wall
}

test "a drying layer that's corrected to wet paint keeps dust out until it's dry" {
  with_server(() => {
    crew = new_crew()
    room = crew.add_room("Kitchen")
    wall = room.add_touched_up_wall(wall_with_paint(240, :clean))
    move_clock(1h)
    expect room.correct(wall, "north wall", wall_layers()).status() == 200
    _ = room.log_defect(room.add_wall("east wall"), "pipe", "leak")

    move_clock(179m)
    expect room.job("open board").status == "waits_for_wet_paint"
    expect room.job("open board").until == room.job("inspect scuff").until
    expect room.act(crew.plasterer, "open board", "accept").text_at("error") == "not_ready"
    move_clock(1m)
    expect room.job("open board").status == "offered"
  })
}

test "a drying layer can't be corrected to wet paint while dusty work is under way" {
  with_server(() => {
    crew = new_crew()
    room = crew.add_room("Kitchen")
    wall = room.add_touched_up_wall(wall_with_paint(240, :clean))
    _ = room.log_defect(room.add_wall("east wall"), "pipe", "leak")
    expect room.act(crew.plasterer, "open board", "accept").status() == 204
    expect room.correct(wall, "north wall", wall_layers()).text_at("error") == "dust_under_way"

    is_taken_back = each(true, false)
    if is_taken_back {
      expect room.act(crew.manager, "open board", "give-back", `{"started":true}`).status() == 204
    } else {
      move_clock(4h)
    }

    expect room.correct(wall, "north wall", wall_layers()).status() == 200
    expect room.job("open board").status
      == if is_taken_back { "waits_for_wet_paint" } else { "under_way" }
  })
}

test "when paint is corrected just as dusty work is accepted, only one of them succeeds" {
  with_server(() => {
    crew = new_crew()
    room = crew.add_room("Kitchen")
    wall = room.add_touched_up_wall(wall_with_paint(240, :clean))
    _ = room.log_defect(room.add_wall("east wall"), "pipe", "leak")
    opening = room.job_path("open board")
    statuses = simulate(only: [], () => tasks.map_index(2, i => if i == 0 {
      room.correct(wall, "north wall", wall_layers()).status()
    } else {
      crew.plasterer.post("{opening}/accept", "").status()
    }))

    expect statuses == [200, 409] or statuses == [409, 204]
  })
}

test "paint whose drying time is corrected stays wet for that long, from when it was applied" {
  with_server(() => {
    crew = new_crew()
    room = crew.add_room("Kitchen")
    wall = room.add_touched_up_wall(each(wall_with_paint(0, :clean), wall_with_paint(24)))
    move_clock(1h)
    expect room.correct(wall, "north wall", wall_layers()).status() == 200
    _ = room.log_defect(room.add_wall("east wall"), "pipe", "leak")

    move_clock(179m)
    expect room.job("open board").status == "waits_for_wet_paint"
    expect room.job("inspect scuff").status == "waits_for_drying"
    expect room.job("open board").until == room.job("inspect scuff").until
    move_clock(1m)
    expect crew.work_list(crew.manager) == ["inspect scuff", "open board"]
  })
}

// A surface's only layer, described as one that needs no drying.
fn clean_coat(name: Name) -> LayerSpecs {
  [LayerSpec { name, trade: "painter", opening: :not_needed, fitting: :clean }]
}

fn TestRoom.expect_dust_to_wait_four_hours(self) {
  _ = @log_defect(@add_wall("east wall"), "pipe", "leak")
  move_clock(239m)
  expect @job("open board").status == "waits_for_wet_paint"
  move_clock(1m)
  expect @job("open board").status == "offered"
}

test "fresh paint is still known to be wet when its correction also adds layers" {
  with_server(() => {
    room = new_crew().add_room("Kitchen")
    wall = room.add_touched_up_wall(clean_coat("paint"))
    expect room.act(room.crew.inspector, "inspect scuff", "pass").status() == 204
    expect room.correct(wall, "north wall", wall_layers()).status() == 200
    room.expect_dust_to_wait_four_hours()
  })
}

test "fresh paint is still known to be wet when it's renamed, and layers are added in a second step" {
  with_server(() => {
    room = new_crew().add_room("Kitchen")
    wall = room.add_touched_up_wall(clean_coat("top coat"))
    expect room.act(room.crew.inspector, "inspect scuff", "pass").status() == 204
    expect room.correct(wall, "north wall", wall_layers()).text_at("error") == "layers_unclear"
    expect room.correct(wall, "north wall", clean_coat("paint")).status() == 200
    expect room.correct(wall, "north wall", wall_layers()).status() == 200
    room.expect_dust_to_wait_four_hours()
  })
}

test "a slip in a correction can be undone, but not to less than the time that paint was applied with" {
  with_server(() => {
    crew = new_crew()
    room = crew.add_room("Kitchen")
    wall = room.add_touched_up_wall(wall_layers())
    _ = room.log_defect(room.add_wall("east wall"), "pipe", "leak")
    for minutes in [24_000, 24] {
      expect room.correct(wall, "north wall", wall_with_paint(minutes)).status() == 200
    }

    move_clock(239m)
    expect crew.work_list(crew.manager) == []
    move_clock(1m)
    expect crew.work_list(crew.manager) == ["inspect scuff", "open board"]
  })
}

test "an offer from before the layers were replaced can't be accepted afterward" {
  with_server(() => {
    crew = new_crew()
    room = crew.add_room("Kitchen")
    wall = room.add_wall("north wall")
    leak = room.log_defect(wall, "pipe", "leak")
    old_offer = room.job_path("open board")
    expect crew.inspector.post("{room.path}/defects/{leak}/withdraw", "").status() == 204
    relayered = wall_with_board_named("marble")
    expect room.correct(wall, "north wall", relayered).status() == 200

    _ = room.log_defect(wall, "pipe", "rattle")
    expect crew.plasterer.post("{old_offer}/accept", "").status() == 404
    expect room.act(crew.plasterer, "open marble", "accept").status() == 204
  })
}
