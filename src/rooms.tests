// Describing rooms and surfaces. Corrections and moves have files of their own.
import server/scenarios { kill, start }
import ./helpers { new_crew, surface_json, wall_layers, with_server }
import ./layers { LayerSpec }

with scenarios

test "a room and its surfaces outlast a crash" {
  with_server(() => {
    crew = new_crew()
    room = crew.add_room("Kitchen")
    wall = room.add_wall("north wall")
    kill()
    start([])

    expect crew.painter.get("{crew.path}/rooms").text_at("items.0.name") == "Kitchen"
    shown = crew.painter.get(room.path)
    expect shown.text_at("surfaces.0.id") == wall
    expect shown.json_at("surfaces.0.layers.2")
      == `{"name":"board","trade":"dryliner","opening":"dusty","fitting":"dusty","dry_minutes":0,`
        + `"opening_minutes":60,"fitting_minutes":60,"condition":"intact"}`
  })
}

// A surface whose one layer has this JSON in that field, which a LayerSpec may not be able to hold.
fn tiles_with(field: Str, value: Str) -> Text {
  `{"name":"tiles","layers":[{"name":"tile","trade":"tiler","opening":"clean","fitting":"clean",`
    + "{json.quote(field)}:{value}}]}"
}

test "a layer's working times are 1 to 2,400 minutes, and outlast a crash" {
  with_server(() => {
    crew = new_crew()
    room = crew.add_room("Kitchen")
    wall = room.add_wall("north")
    path = "{room.path}/surfaces/{wall}"
    for field in ["opening_minutes", "fitting_minutes"] {
      for minutes in ["0", "2401", "1.5", "null"] {
        body = tiles_with(field, minutes)
        expect crew.manager.post("{room.path}/surfaces", body).status() == 400
        expect crew.manager.put(path, body).status() == 400
      }

      expect crew.manager.put(path, tiles_with(field, "30")).status() == 200
    }

    var timed = wall_layers()
    timed[0] = LayerSpec { ..timed[0], opening_minutes: 1, fitting_minutes: 2_400 }
    expect room.correct(wall, "north", timed).status() == 200
    kill()
    start([])

    shown = crew.painter.get(room.path)
    expect shown.int_at("surfaces.0.layers.0.opening_minutes") == 1
    expect shown.int_at("surfaces.0.layers.0.fitting_minutes") == 2_400
    expect crew.manager.put(path, surface_json("north")).int_at("layers.0.fitting_minutes") == 60
  })
}

test "a room or a surface can't be described twice" {
  with_server(() => {
    crew = new_crew()
    room = crew.add_room("Kitchen")
    _ = room.add_wall("north wall")
    expect crew.manager.post("{crew.path}/rooms", `{"name":"kitchen "}`).status() == 409
    expect crew.manager.post("{room.path}/surfaces", surface_json("North Wall")).status() == 409

    _ = crew.add_room("Hall").add_wall("north wall")
    _ = new_crew("dock").add_room("Kitchen")
  })
}

test "a page has 50 rooms, unless a limit of 1 to 200 is given" {
  with_server(() => {
    crew = new_crew()
    for number in 0..51 { _ = crew.add_room("room {number}") }
    first = crew.manager.get("{crew.path}/rooms")
    second = crew.manager.get("{crew.path}/rooms?from={first.text_at("next")}")
    expect (first.int_at("items.size"), second.int_at("items.size")) == (50, 1)
    expect second.json_at("next") == "null"
    for (limit, status) in [(0, 400), (1, 200), (200, 200), (201, 400)] {
      expect crew.manager.get("{crew.path}/rooms?limit={limit}").status() == status
    }
  })
}
