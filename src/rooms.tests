import server/scenarios { kill, move_clock, start }
import ./helpers { new_crew, surface_json, with_server }

with scenarios

test "a room and its surfaces outlast a crash" {
  with_server(() => {
    crew = new_crew()
    room = crew.add_room("Kitchen")
    wall = room.add_wall("north wall")
    kill()
    start([])

    expect crew.painter.get("{crew.path}/rooms").text_at("items.0.name") == "Kitchen"
    shown = crew.painter.get(room.path)
    expect shown.text_at("surfaces.0.id") == wall
    expect shown.json_at("surfaces.0.layers.2")
      == `{"name":"board","trade":"dryliner","opening":"dusty","fitting":"dusty","dry_minutes":0,`
        + `"condition":"intact"}`
  })
}

test "a room or a surface can't be described twice" {
  with_server(() => {
    crew = new_crew()
    room = crew.add_room("Kitchen")
    _ = room.add_wall("north wall")
    expect crew.manager.post("{crew.path}/rooms", `{"name":"kitchen "}`).status() == 409
    expect crew.manager.post("{room.path}/surfaces", surface_json("North Wall")).status() == 409

    _ = crew.add_room("Hall").add_wall("north wall")
    _ = new_crew("dock").add_room("Kitchen")
  })
}

test "a layer's details can be corrected between jobs, and the layers once the surface is done" {
  with_server(() => {
    crew = new_crew()
    room = crew.add_room("Kitchen")
    (wall, _) = (room.add_wall("north wall"), room.add_wall("east wall"))
    path = "{room.path}/surfaces/{wall}"
    retraded = surface_json("north wall").replace("plasterer", "plumber")
    relayered = surface_json("north wall").replace("board", "lath")
    expect crew.manager.put(path, surface_json("East Wall")).text_at("error") == "name_taken"
    expect crew.manager.put("{room.path}/surfaces/nonsense", retraded).status() == 404

    _ = room.log_defect(wall, "plaster", "crack")
    expect crew.manager.put(path, relayered).text_at("error") == "layers_in_use"
    expect crew.manager.put(path, retraded).status() == 200
    expect room.act(crew.plumber, "repair crack", "accept").status() == 204
    expect crew.manager.put(path, retraded).text_at("error") == "work_under_way"

    expect room.act(crew.plumber, "repair crack", "finish").status() == 204
    move_clock(24h)
    expect room.act(crew.inspector, "inspect crack", "pass").status() == 204
    first_painting = room.job("restore paint").id
    room.work(crew.painter, "restore paint")
    expect crew.manager.put(path, relayered).text_at("error") == "layers_in_use"

    move_clock(4h)
    expect crew.manager.put(path, relayered).text_at("layers.2.name") == "lath"
    _ = room.log_defect(wall, "lath", "rot")
    expect room.job("restore paint").id != first_painting
  })
}
