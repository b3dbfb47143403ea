// Corrections to how a layer dries, once it has been applied. Those with `backdate` are in
// backdating.tests.
import tasks
import server/scenarios { move_clock }
import ./helpers { TestRoom, new_crew, wall_layers, wall_with_paint, with_server }
import ./layers { LayerSpec, LayerSpecs }
import ./names { Name }

with scenarios

// Adds a north wall with these layers, finishes a repair to the outer one, and returns its id.
fn TestRoom.add_touched_up_wall(self, specs: LayerSpecs) -> Text {
  wall = @add_surface("north wall", specs)
  _ = @log_defect(wall, specs[0].name, "scuff")
  @work(@crew.painter, "repair scuff")
  wall
}

test "a drying layer that's corrected to wet paint keeps dust out until it's dry" {
  with_server(() => {
    crew = new_crew()
    room = crew.add_room("Kitchen")
    wall = room.add_touched_up_wall(wall_with_paint(240, :clean))
    move_clock(1h)
    expect room.correct(wall, "north wall", wall_layers()).status() == 200
    _ = room.log_defect(room.add_wall("east wall"), "pipe", "leak")

    move_clock(179m)
    expect room.job("open board").status == "waits_for_wet_paint"
    expect room.job("open board").until == room.job("inspect scuff").until
    expect room.act(crew.plasterer, "open board", "accept").text_at("error") == "not_ready"
    move_clock(1m)
    expect room.job("open board").status == "offered"
  })
}

test "a drying layer can't be corrected to wet paint while dusty work is under way" {
  with_server(() => {
    crew = new_crew()
    room = crew.add_room("Kitchen")
    wall = room.add_touched_up_wall(wall_with_paint(240, :clean))
    _ = room.log_defect(room.add_wall("east wall"), "pipe", "leak")
    expect room.act(crew.plasterer, "open board", "accept").status() == 204
    expect room.correct(wall, "north wall", wall_layers()).text_at("error") == "dust_under_way"

    is_taken_back = each(true, false)
    if is_taken_back {
      expect room.act(crew.manager, "open board", "give-back", `{"started":true}`).status() == 204
    } else {
      move_clock(4h)
    }

    expect room.correct(wall, "north wall", wall_layers()).status() == 200
    expect room.job("open board").status
      == if is_taken_back { "waits_for_wet_paint" } else { "under_way" }
  })
}

test "when paint is corrected just as dusty work is accepted, only one of them succeeds" {
  with_server(() => {
    crew = new_crew()
    room = crew.add_room("Kitchen")
    wall = room.add_touched_up_wall(wall_with_paint(240, :clean))
    _ = room.log_defect(room.add_wall("east wall"), "pipe", "leak")
    opening = room.job_path("open board")
    statuses = simulate(only: [], () => tasks.map_index(2, i => if i == 0 {
      room.correct(wall, "north wall", wall_layers()).status()
    } else {
      crew.plasterer.post("{opening}/accept", "").status()
    }))

    expect statuses == [200, 409] or statuses == [409, 204]
  })
}

test "paint whose drying time is corrected stays wet for that long, from when it was applied" {
  with_server(() => {
    crew = new_crew()
    room = crew.add_room("Kitchen")
    wall = room.add_touched_up_wall(each(wall_with_paint(0, :clean), wall_with_paint(24)))
    move_clock(1h)
    expect room.correct(wall, "north wall", wall_layers()).status() == 200
    _ = room.log_defect(room.add_wall("east wall"), "pipe", "leak")

    move_clock(179m)
    expect room.job("open board").status == "waits_for_wet_paint"
    expect room.job("inspect scuff").status == "waits_for_drying"
    expect room.job("open board").until == room.job("inspect scuff").until
    move_clock(1m)
    expect crew.work_list(crew.manager) == ["inspect scuff", "open board"]
  })
}

// A surface's only layer, described as one that needs no drying.
fn clean_coat(name: Name) -> LayerSpecs {
  [LayerSpec { name, trade: "painter", opening: :not_needed, fitting: :clean }]
}

fn TestRoom.expect_dust_to_wait_four_hours(self) {
  _ = @log_defect(@add_wall("east wall"), "pipe", "leak")
  move_clock(239m)
  expect @job("open board").status == "waits_for_wet_paint"
  move_clock(1m)
  expect @job("open board").status == "offered"
}

test "fresh paint is still known to be wet when its correction also adds layers" {
  with_server(() => {
    room = new_crew().add_room("Kitchen")
    wall = room.add_touched_up_wall(clean_coat("paint"))
    expect room.act(room.crew.inspector, "inspect scuff", "pass").status() == 204
    expect room.correct(wall, "north wall", wall_layers()).status() == 200
    room.expect_dust_to_wait_four_hours()
  })
}

test "fresh paint is still known to be wet when it's renamed, and layers are added in a second step" {
  with_server(() => {
    room = new_crew().add_room("Kitchen")
    wall = room.add_touched_up_wall(clean_coat("top coat"))
    expect room.act(room.crew.inspector, "inspect scuff", "pass").status() == 204
    expect room.correct(wall, "north wall", wall_layers()).text_at("error") == "layers_unclear"
    expect room.correct(wall, "north wall", clean_coat("paint")).status() == 200
    expect room.correct(wall, "north wall", wall_layers()).status() == 200
    room.expect_dust_to_wait_four_hours()
  })
}

test "a slip in a correction can be undone, but not to less than the time that paint was applied with" {
  with_server(() => {
    crew = new_crew()
    room = crew.add_room("Kitchen")
    wall = room.add_touched_up_wall(wall_layers())
    _ = room.log_defect(room.add_wall("east wall"), "pipe", "leak")
    for minutes in [24_000, 24] {
      expect room.correct(wall, "north wall", wall_with_paint(minutes)).status() == 200
    }

    move_clock(239m)
    expect crew.work_list(crew.manager) == []
    move_clock(1m)
    expect crew.work_list(crew.manager) == ["inspect scuff", "open board"]
  })
}
