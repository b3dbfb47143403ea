import server/scenarios { move_clock }
import ./helpers { Crew, new_crew, with_server }

with scenarios

// Each room's holdups, as "surface: reason".
fn holdups(crew: Crew) -> List<List<Text>> {
  rooms = json.decode<Listing<RoomHoldups>>(crew.manager.get("{crew.path}/holdups").body).items
  expect rooms.all(room => room.is_clear == room.holdups.is_empty())
  rooms.map(room => room.holdups.map(holdup => "{holdup.surface_name}: {holdup.reason.name}"))
}

test "the manager sees what holds up a room at each stage, until it's clear" {
  with_server(() => {
    crew = new_crew()
    (room, _) = (crew.add_room("Kitchen"), crew.add_room("Hall"))
    _ = room.log_defect(room.add_wall("north"), "plaster", "crack")
    expect holdups(crew) == [["north: awaiting_acceptance"], []]
    expect crew.inspector.get("{crew.path}/holdups").status() == 403

    expect room.act(crew.plasterer, "repair crack", "accept").status() == 204
    expect holdups(crew)[0] == ["north: under_way"]
    expect room.act(crew.plasterer, "repair crack", "finish").status() == 204
    expect holdups(crew)[0] == ["north: drying"]
    expect crew.manager.get("{crew.path}/holdups").is_time_near("items.0.holdups.0.until", 24h)

    move_clock(24h)
    expect holdups(crew)[0] == ["north: awaiting_inspection"]
    expect room.act(crew.inspector, "inspect crack", "pass").status() == 204
    room.work(crew.painter, "restore paint")
    expect room.labels() == [] and holdups(crew)[0] == ["north: drying"]
    move_clock(4h)
    expect holdups(crew) == [[], []]
  })
}

test "the manager sees where surfaces and trades are in each other's way" {
  with_server(() => {
    crew = new_crew()
    room = crew.add_room("Kitchen")
    (north, east, south) = (room.add_wall("north"), room.add_wall("east"), room.add_wall("south"))
    _ = room.log_defect(north, "paint", "scuff")
    expect room.act(crew.painter, "repair scuff", "accept").status() == 204
    _ = room.log_defect(north, "plaster", "crack")
    _ = room.log_defect(east, "board", "hole")
    _ = room.log_defect(south, "paint", "run")
    expect holdups(crew)[0]
      == ["north: surface_in_use", "north: recalled", "east: wet_paint", "south: dusty_work"]
  })
}

test "the manager sees when nobody on the crew can do the next job" {
  with_server(() => {
    crew = new_crew()
    room = crew.add_room("Kitchen")
    wall = room.add_wall("north")
    for fault in ["scuff", "run", "chip"] { _ = room.log_defect(wall, "paint", fault) }
    room.work(crew.painter, "repair scuff")
    expect room.act(crew.painter, "repair run", "accept").status() == 204
    move_clock(4h)

    for name in ["mill-painter", "mill-inspector"] {
      expect crew.seat(name, "manager").status() == 200
    }

    expect holdups(crew)[0]
      == ["north: subcontractor_left", "north: no_subcontractor", "north: no_inspector"]
  })
}
