// Corrections that also describe what has already been applied.
import json
import server/scenarios { kill, move_clock, start }
import ./helpers {
  Crew, TestRoom, floor_layers, go_to, hire, log_in, new_crew, surface_body, wall_layers,
  with_server,
}
import ./layers { DryMinutes, LayerSpec, LayerSpecs, Mess }

with scenarios

fn paint(dry_minutes: DryMinutes, fitting: Mess = :wet_paint) -> LayerSpecs {
  [LayerSpec { name: "paint", trade: "painter", opening: :not_needed, fitting, dry_minutes }]
}

fn TestRoom.touch_up(self, surface: Str, defect: Str) {
  _ = @log_defect(surface, "paint", defect)
  @work(@crew.painter, "repair {defect}")
}

// Its job "open board" is dusty.
fn TestRoom.log_leak_in_b(self) {
  _ = @log_defect(@add_surface("B", copy wall_layers()[2..]), "pipe", "leak")
}

// It's Monday at 09:00, and surface A has just had a scuff repaired.
fn painted_as(specs: LayerSpecs) -> (TestRoom, Text) {
  room = new_crew().add_room("Kitchen")
  a = room.add_surface("A", specs)
  go_to("Mon 09:00")
  room.touch_up(a, "scuff")
  (room, a)
}

// A's inspection waits for A to dry, and B's opening for all of the room's paint.
const waiting: List<Text> = ["inspect scuff", "open board"]

test "a mistyped drying time is only undone by backdating" {
  with_server(() => {
    (room, a) = painted_as(paint(24_000))
    move_clock(45m)
    room.log_leak_in_b()
    move_clock(15m)
    for backdate in [none, some(false)] {
      expect room.correct(a, "A", paint(240), backdate).status() == 200
      expect room.standings(waiting) == [
        "waits_for_drying 2027-03-25T01:00:00.000Z",
        "waits_for_wet_paint 2027-03-25T01:00:00.000Z",
      ]
    }

    expect room.correct(a, "A", paint(240), backdate: true).status() == 200
    expect room.standings(waiting)
      == ["waits_for_drying Mon 13:00", "waits_for_wet_paint Mon 13:00"]
    kill()
    start([])
    move_clock(179m)
    expect room.standings(waiting)
      == ["waits_for_drying Mon 13:00", "waits_for_wet_paint Mon 13:00"]
    move_clock(1m)
    expect room.standings(waiting) == ["offered", "offered"]
  })
}

test "backdating leaves other paint wet, and a longer time makes its own wet again" {
  with_server(() => {
    (room, a) = painted_as(paint(24_000))
    go_to("Mon 09:30")
    third = room.add_surface("C", paint(240))
    room.touch_up(third, "smear")
    go_to("Mon 09:45")
    room.log_leak_in_b()
    go_to("Mon 10:00")

    // It counts even if it's no longer called paint.
    if each(false, true) {
      expect room.correct(third, "C", paint(0, :clean)).status() == 200
    }

    expect room.correct(a, "A", paint(30), backdate: true).status() == 200
    expect room.standings(waiting) == ["offered", "waits_for_wet_paint Mon 13:30"]
    expect room.correct(a, "A", paint(600)).status() == 200
    expect room.standings(waiting)
      == ["waits_for_drying Mon 19:00", "waits_for_wet_paint Mon 19:00"]
  })
}

test "a layer that's backdated as clean stops keeping dust out, and still has to dry" {
  with_server(() => {
    (room, a) = painted_as(paint(240))
    go_to("Mon 09:45")
    room.log_leak_in_b()
    go_to("Mon 10:00")
    expect room.correct(a, "A", paint(240, :clean)).status() == 200
    expect room.standings(waiting)
      == ["waits_for_drying Mon 13:00", "waits_for_wet_paint Mon 13:00"]
    expect room.correct(a, "A", paint(240, :clean), backdate: true).status() == 200
    expect room.standings(waiting) == ["waits_for_drying Mon 13:00", "offered"]
  })
}

test "a layer that's backdated as slow paint stays so, whatever its next coat will be" {
  with_server(() => {
    (room, a) = painted_as(paint(0, :clean))
    room.log_leak_in_b()
    expect room.correct(a, "A", paint(600), backdate: true).status() == 200
    expect room.correct(a, "A", paint(0, :clean)).status() == 200
    expect room.standings(waiting)
      == ["waits_for_drying Mon 19:00", "waits_for_wet_paint Mon 19:00"]
  })
}

test "a layer that was applied twice is backdated from the second time" {
  with_server(() => {
    (room, a) = painted_as(paint(24_000))
    go_to("Mon 09:30")
    room.touch_up(a, "smear")
    room.log_leak_in_b()
    expect room.correct(a, "A", paint(240), backdate: true).status() == 200
    expect room.standings(waiting)
      == ["waits_for_drying Mon 13:30", "waits_for_wet_paint Mon 13:30"]
  })
}

test "backdating lifts no refusal, even where it would leave the layer dry" {
  with_server(() => {
    (room, a) = painted_as(paint(1_440, :clean))
    go_to("Mon 14:00")
    room.log_leak_in_b()
    expect room.act(room.crew.plasterer, "open board", "accept").status() == 204
    before = room.jobs()

    for minutes in [240, 600] {
      expect room.correct(a, "A", paint(minutes), backdate: true).text_at("error")
        == "dust_under_way"
    }

    quick = paint(0, :clean)
    varnish = LayerSpec { ..quick[0], name: "varnish" }
    expect room.correct(a, "A", [varnish], backdate: true).text_at("error") == "layers_in_use"
    expect room.correct(a, "B", quick, backdate: true).text_at("error") == "name_taken"
    path = "{room.path}/surfaces/{a}"
    unreadable = json.object().put("name", "A").put("layers", quick).put("backdate", "yes")
    expect room.crew.manager.put(path, unreadable.finish()).status() == 400
    for client in [room.crew.inspector, room.crew.painter] {
      expect client.put(path, surface_body("A", quick, backdate: true)).status() == 403
    }

    expect room.jobs() == before
    _ = room.log_defect(a, "paint", "smear")
    expect room.act(room.crew.painter, "repair smear", "accept").status() == 204
    expect room.correct(a, "A", quick, backdate: true).text_at("error") == "work_under_way"
  })
}

// ---- Work that was finished while the server's clock was a year ahead ----

const year = 24h * 365

// A jump of the clock may end everyone's tokens.
fn TestRoom.log_in_again(edit self) {
  @crew = Crew {
    path: @crew.path,
    manager: log_in("mill-manager"),
    inspector: log_in("mill-inspector"),
    plumber: log_in("mill-plumber"),
    plasterer: log_in("mill-plasterer"),
    painter: log_in("mill-painter"),
  }
}

fn TestRoom.set_clock_ahead(edit self) {
  go_to("Mon 10:00")
  move_clock(year)
  @log_in_again()
}

fn TestRoom.put_clock_right(edit self) {
  go_to("Mon 10:30")
  @log_in_again()
}

test "backdating ends the waits that a wrong clock caused, a surface at a time" {
  with_server(() => {
    var room = new_crew().add_room("Kitchen")
    (f, a) = (room.add_surface("F", floor_layers()), room.add_surface("A", paint(240)))
    w = room.add_surface("W", copy wall_layers()[2..])
    _ = (room.log_defect(f, "tile", "chip"), room.log_defect(a, "paint", "scuff"))
    room.set_clock_ahead()
    room.work(
      hire(room.crew.manager, room.crew.path, "tim", "subcontractor", ["tiler"]),
      "repair chip",
    )
    room.work(room.crew.painter, "repair scuff")
    room.put_clock_right()
    _ = room.log_defect(w, "pipe", "leak")

    jobs: List<Text> = ["inspect chip", "inspect scuff", "open board"]
    held_up = room.standings(jobs)
    expect held_up == [
      "waits_for_drying 2028-03-07T10:00:00.000Z",
      "waits_for_drying 2028-03-07T14:00:00.000Z",
      "waits_for_wet_paint 2028-03-07T14:00:00.000Z",
    ]
    expect room.correct(f, "F", floor_layers(), backdate: false).status() == 200
    expect room.correct(a, "A", paint(240), backdate: false).status() == 200
    expect room.standings(jobs) == held_up

    go_to("Mon 11:00")
    expect room.correct(f, "F", floor_layers(), backdate: true).status() == 200
    expect room.standings(jobs) == ["offered", held_up[1], held_up[2]]
    expect room.correct(a, "A", paint(240), backdate: true).status() == 200
    put_right: List<Text> = [
      "offered",
      "waits_for_drying Mon 15:00",
      "waits_for_wet_paint Mon 15:00",
    ]
    expect room.standings(jobs) == put_right

    go_to("Mon 12:00")
    expect room.correct(a, "A", paint(240), backdate: true).status() == 200
    expect room.standings(jobs) == put_right
    kill()
    start([])
    expect room.standings(jobs) == put_right
  })
}

test "backdating also ends the wait for paint that has since been removed" {
  with_server(() => {
    var room = new_crew().add_room("Kitchen")
    wall = room.add_wall("W")
    _ = room.log_defect(wall, "paint", "scuff")
    room.set_clock_ahead()
    room.work(room.crew.painter, "repair scuff")
    move_clock(4h)
    _ = room.log_defect(wall, "pipe", "leak")
    room.work(room.crew.plasterer, "open board")
    room.put_clock_right()
    _ = room.log_defect(room.add_wall("X"), "board", "hole")

    for time in ["Mon 11:00", "Mon 12:00"] {
      go_to(time)
      expect room.correct(wall, "W", wall_layers(), backdate: true).status() == 200
      expect room.standings(["repair leak", "repair hole"])
        == ["waits_for_drying Mon 15:00", "waits_for_wet_paint Mon 15:00"]
    }
  })
}
