// Corrections that also describe what has already been applied. Each scene starts at 09:00.
import server/scenarios { Reply, kill, move_clock, start }
import ./helpers { TestRoom, correction_json, new_crew, surface_body, wall_layers, with_server }
import ./layers { DryMinutes, LayerSpec, LayerSpecs, Mess }

with scenarios

const nine_o_clock = Moment.from_seconds(1_803_891_600)

fn paint(dry_minutes: DryMinutes, fitting: Mess = :wet_paint) -> LayerSpecs {
  [LayerSpec { name: "paint", trade: "painter", opening: :not_needed, fitting, dry_minutes }]
}

fn TestRoom.touch_up(self, surface: Str, defect: Str) {
  _ = @log_defect(surface, "paint", defect)
  @work(@crew.painter, "repair {defect}")
}

// Its job "open board" is dusty.
fn TestRoom.log_leak_in_b(self) {
  _ = @log_defect(@add_surface("B", copy wall_layers()[2..]), "pipe", "leak")
}

// A job's status, and how many minutes after 09:00 its wait ends.
fn TestRoom.standing(self, wanted: Str) -> Text {
  job = @job(wanted)
  until = job.until else return job.status
  "{job.status} {(until - nine_o_clock).seconds() / 60}"
}

// A room whose surface A has just had a scuff repaired.
data Painted { room: TestRoom, a: Text }

fn painted_as(specs: LayerSpecs) -> Painted {
  room = new_crew().add_room("Kitchen")
  a = room.add_surface("A", specs)
  room.touch_up(a, "scuff")
  Painted { room, a }
}

fn Painted.send(self, body: Str) -> Reply {
  @room.crew.manager.put("{@room.path}/surfaces/{@a}", body)
}

fn Painted.correct(self, specs: LayerSpecs) {
  expect @send(surface_body("A", specs)).status() == 200
}

fn Painted.backdate(self, specs: LayerSpecs) {
  expect @send(correction_json("A", specs, true)).status() == 200
}

// How A's inspection and B's opening stand.
fn Painted.waits(self) -> List<Text> {
  [@room.standing("inspect scuff"), @room.standing("open board")]
}

test "a mistyped drying time is only undone by backdating" {
  with_server(() => {
    painted = painted_as(paint(24_000))
    move_clock(45m)
    painted.room.log_leak_in_b()
    move_clock(15m)
    for body in [surface_body("A", paint(240)), correction_json("A", paint(240), false)] {
      expect painted.send(body).status() == 200
      expect painted.waits() == ["waits_for_drying 24000", "waits_for_wet_paint 24000"]
    }

    painted.backdate(paint(240))
    expect painted.waits() == ["waits_for_drying 240", "waits_for_wet_paint 240"]
    kill()
    start([])
    move_clock(179m)
    expect painted.waits() == ["waits_for_drying 240", "waits_for_wet_paint 240"]
    move_clock(1m)
    expect painted.waits() == ["offered", "offered"]
  })
}

test "backdating leaves other paint wet, and a longer time makes its own wet again" {
  with_server(() => {
    painted = painted_as(paint(24_000))
    move_clock(30m)
    third = painted.room.add_surface("C", paint(240))
    painted.room.touch_up(third, "smear")
    move_clock(15m)
    painted.room.log_leak_in_b()
    move_clock(15m)

    // It counts even if it's no longer called paint.
    if each(false, true) {
      renamed = surface_body("C", paint(0, :clean))
      expect painted.room.crew.manager.put("{painted.room.path}/surfaces/{third}", renamed).status()
        == 200
    }

    painted.backdate(paint(30))
    expect painted.waits() == ["offered", "waits_for_wet_paint 270"]
    painted.correct(paint(600))
    expect painted.waits() == ["waits_for_drying 600", "waits_for_wet_paint 600"]
  })
}

test "a layer that's backdated as clean stops keeping dust out, and still has to dry" {
  with_server(() => {
    painted = painted_as(paint(240))
    move_clock(45m)
    painted.room.log_leak_in_b()
    move_clock(15m)
    painted.correct(paint(240, :clean))
    expect painted.waits() == ["waits_for_drying 240", "waits_for_wet_paint 240"]
    painted.backdate(paint(240, :clean))
    expect painted.waits() == ["waits_for_drying 240", "offered"]
  })
}

test "a layer that's backdated as slow paint stays so, whatever its next coat will be" {
  with_server(() => {
    painted = painted_as(paint(0, :clean))
    painted.room.log_leak_in_b()
    painted.backdate(paint(600))
    painted.correct(paint(0, :clean))
    expect painted.waits() == ["waits_for_drying 600", "waits_for_wet_paint 600"]
  })
}

test "a layer that was applied twice is backdated from the second time" {
  with_server(() => {
    painted = painted_as(paint(24_000))
    move_clock(30m)
    painted.room.touch_up(painted.a, "smear")
    painted.room.log_leak_in_b()
    painted.backdate(paint(240))
    expect painted.waits() == ["waits_for_drying 270", "waits_for_wet_paint 270"]
  })
}

test "backdating lifts no refusal, even where it would leave the layer dry" {
  with_server(() => {
    painted = painted_as(paint(1_440, :clean))
    room = painted.room
    move_clock(5h)
    room.log_leak_in_b()
    expect room.act(room.crew.plasterer, "open board", "accept").status() == 204
    before = room.jobs()

    for minutes in [240, 600] {
      expect painted.send(correction_json("A", paint(minutes), true)).text_at("error")
        == "dust_under_way"
    }

    quick = correction_json("A", paint(0, :clean), true)
    expect painted.send(quick.replace(`"paint"`, `"varnish"`)).text_at("error") == "layers_in_use"
    expect painted.send(quick.replace(`"A"`, `"B"`)).text_at("error") == "name_taken"
    expect painted.send(quick.replace("true", `"yes"`)).status() == 400
    for client in [room.crew.inspector, room.crew.painter] {
      expect client.put("{room.path}/surfaces/{painted.a}", quick).status() == 403
    }

    expect room.jobs() == before
    _ = room.log_defect(painted.a, "paint", "smear")
    expect room.act(room.crew.painter, "repair smear", "accept").status() == 204
    expect painted.send(quick).text_at("error") == "work_under_way"
  })
}
