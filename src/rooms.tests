import server/scenarios { kill, start }
import ./helpers { new_crew, surface_json, with_server }

with scenarios

test "a room and its surfaces outlast a crash" {
  with_server(() => {
    crew = new_crew()
    room = crew.add_room("Kitchen")
    wall = room.add_wall("north wall")
    kill()
    start([])

    expect crew.painter.get("{crew.path}/rooms").text_at("items.0.name") == "Kitchen"
    shown = crew.painter.get(room.path)
    expect shown.text_at("surfaces.0.id") == wall
    expect shown.json_at("surfaces.0.layers.2")
      == `{"name":"board","trade":"dryliner","opening":"dusty","fitting":"dusty","dry_minutes":0,`
        + `"condition":"intact"}`
  })
}

test "a room or a surface can't be described twice" {
  with_server(() => {
    crew = new_crew()
    room = crew.add_room("Kitchen")
    _ = room.add_wall("north wall")
    expect crew.manager.post("{crew.path}/rooms", `{"name":"kitchen "}`).status() == 409
    expect crew.manager.post("{room.path}/surfaces", surface_json("North Wall")).status() == 409

    _ = crew.add_room("Hall").add_wall("north wall")
    _ = new_crew("dock").add_room("Kitchen")
  })
}
