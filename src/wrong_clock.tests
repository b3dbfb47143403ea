// Work that was finished while the server's clock was a year ahead.
import server/scenarios { kill, move_clock, start }
import ./helpers {
  Crew, TestRoom, floor_layers, go_to, hire, log_in, new_crew, wall_layers, with_server,
}
import ./layers { LayerSpecs }

with scenarios

const year = 24h * 365

// A jump of the clock may end everyone's tokens.
fn TestRoom.log_in_again(edit self) {
  @crew = Crew {
    path: @crew.path,
    manager: log_in("mill-manager"),
    inspector: log_in("mill-inspector"),
    plumber: log_in("mill-plumber"),
    plasterer: log_in("mill-plasterer"),
    painter: log_in("mill-painter"),
  }
}

fn TestRoom.set_clock_ahead(edit self) {
  go_to("Mon 10:00")
  move_clock(year)
  @log_in_again()
}

fn TestRoom.put_clock_right(edit self) {
  go_to("Mon 10:30")
  @log_in_again()
}

test "backdating ends the waits that a wrong clock caused, a surface at a time" {
  with_server(() => {
    var room = new_crew().add_room("Kitchen")
    paint: LayerSpecs = copy wall_layers()[..1]
    (f, a) = (room.add_surface("F", floor_layers()), room.add_surface("A", paint))
    w = room.add_surface("W", copy wall_layers()[2..])
    _ = (room.log_defect(f, "tile", "chip"), room.log_defect(a, "paint", "scuff"))
    room.set_clock_ahead()
    room.work(
      hire(room.crew.manager, room.crew.path, "tim", "subcontractor", ["tiler"]),
      "repair chip",
    )
    room.work(room.crew.painter, "repair scuff")
    room.put_clock_right()
    _ = room.log_defect(w, "pipe", "leak")

    jobs: List<Text> = ["inspect chip", "inspect scuff", "open board"]
    held_up = room.standings(jobs)
    expect held_up == [
      "waits_for_drying 2028-03-07T10:00:00.000Z",
      "waits_for_drying 2028-03-07T14:00:00.000Z",
      "waits_for_wet_paint 2028-03-07T14:00:00.000Z",
    ]
    expect room.correct(f, "F", floor_layers(), backdate: false).status() == 200
    expect room.correct(a, "A", paint, backdate: false).status() == 200
    expect room.standings(jobs) == held_up

    go_to("Mon 11:00")
    expect room.correct(f, "F", floor_layers(), backdate: true).status() == 200
    expect room.standings(jobs) == ["offered", held_up[1], held_up[2]]
    expect room.correct(a, "A", paint, backdate: true).status() == 200
    put_right: List<Text> = [
      "offered",
      "waits_for_drying Mon 15:00",
      "waits_for_wet_paint Mon 15:00",
    ]
    expect room.standings(jobs) == put_right

    go_to("Mon 12:00")
    expect room.correct(a, "A", paint, backdate: true).status() == 200
    expect room.standings(jobs) == put_right
    kill()
    start([])
    expect room.standings(jobs) == put_right
  })
}

test "backdating also ends the wait for paint that has since been removed" {
  with_server(() => {
    var room = new_crew().add_room("Kitchen")
    wall = room.add_wall("W")
    _ = room.log_defect(wall, "paint", "scuff")
    room.set_clock_ahead()
    room.work(room.crew.painter, "repair scuff")
    move_clock(4h)
    _ = room.log_defect(wall, "pipe", "leak")
    room.work(room.crew.plasterer, "open board")
    room.put_clock_right()
    _ = room.log_defect(room.add_wall("X"), "board", "hole")

    for time in ["Mon 11:00", "Mon 12:00"] {
      go_to(time)
      expect room.correct(wall, "W", wall_layers(), backdate: true).status() == 200
      expect room.standings(["repair leak", "repair hole"])
        == ["waits_for_drying Mon 15:00", "waits_for_wet_paint Mon 15:00"]
    }
  })
}
