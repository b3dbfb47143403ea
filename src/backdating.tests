// Corrections that also describe what has already been applied. Each scene starts at 09:00.
import json
import server/scenarios { kill, move_clock, start }
import ./helpers { TestRoom, new_crew, surface_body, wall_layers, with_server }
import ./layers { DryMinutes, LayerSpec, LayerSpecs, Mess }

with scenarios

const nine_o_clock = Moment.from_seconds(1_803_891_600)

fn paint(dry_minutes: DryMinutes, fitting: Mess = :wet_paint) -> LayerSpecs {
  [LayerSpec { name: "paint", trade: "painter", opening: :not_needed, fitting, dry_minutes }]
}

fn TestRoom.touch_up(self, surface: Str, defect: Str) {
  _ = @log_defect(surface, "paint", defect)
  @work(@crew.painter, "repair {defect}")
}

// Its job "open board" is dusty.
fn TestRoom.log_leak_in_b(self) {
  _ = @log_defect(@add_surface("B", copy wall_layers()[2..]), "pipe", "leak")
}

// A job's status, and how many minutes after 09:00 its wait ends.
fn TestRoom.standing(self, wanted: Str) -> Text {
  job = @job(wanted)
  until = job.until else return job.status
  "{job.status} {(until - nine_o_clock).seconds() / 60}"
}

// Surface A has just had a scuff repaired.
fn painted_as(specs: LayerSpecs) -> (TestRoom, Text) {
  room = new_crew().add_room("Kitchen")
  a = room.add_surface("A", specs)
  room.touch_up(a, "scuff")
  (room, a)
}

// How A's inspection and B's opening stand.
fn TestRoom.waits(self) -> List<Text> { [@standing("inspect scuff"), @standing("open board")] }

test "a mistyped drying time is only undone by backdating" {
  with_server(() => {
    (room, a) = painted_as(paint(24_000))
    move_clock(45m)
    room.log_leak_in_b()
    move_clock(15m)
    for backdate in [none, some(false)] {
      expect room.correct(a, "A", paint(240), backdate).status() == 200
      expect room.waits() == ["waits_for_drying 24000", "waits_for_wet_paint 24000"]
    }

    expect room.correct(a, "A", paint(240), backdate: true).status() == 200
    expect room.waits() == ["waits_for_drying 240", "waits_for_wet_paint 240"]
    kill()
    start([])
    move_clock(179m)
    expect room.waits() == ["waits_for_drying 240", "waits_for_wet_paint 240"]
    move_clock(1m)
    expect room.waits() == ["offered", "offered"]
  })
}

test "backdating leaves other paint wet, and a longer time makes its own wet again" {
  with_server(() => {
    (room, a) = painted_as(paint(24_000))
    move_clock(30m)
    third = room.add_surface("C", paint(240))
    room.touch_up(third, "smear")
    move_clock(15m)
    room.log_leak_in_b()
    move_clock(15m)

    // It counts even if it's no longer called paint.
    if each(false, true) {
      expect room.correct(third, "C", paint(0, :clean)).status() == 200
    }

    expect room.correct(a, "A", paint(30), backdate: true).status() == 200
    expect room.waits() == ["offered", "waits_for_wet_paint 270"]
    expect room.correct(a, "A", paint(600)).status() == 200
    expect room.waits() == ["waits_for_drying 600", "waits_for_wet_paint 600"]
  })
}

test "a layer that's backdated as clean stops keeping dust out, and still has to dry" {
  with_server(() => {
    (room, a) = painted_as(paint(240))
    move_clock(45m)
    room.log_leak_in_b()
    move_clock(15m)
    expect room.correct(a, "A", paint(240, :clean)).status() == 200
    expect room.waits() == ["waits_for_drying 240", "waits_for_wet_paint 240"]
    expect room.correct(a, "A", paint(240, :clean), backdate: true).status() == 200
    expect room.waits() == ["waits_for_drying 240", "offered"]
  })
}

test "a layer that's backdated as slow paint stays so, whatever its next coat will be" {
  with_server(() => {
    (room, a) = painted_as(paint(0, :clean))
    room.log_leak_in_b()
    expect room.correct(a, "A", paint(600), backdate: true).status() == 200
    expect room.correct(a, "A", paint(0, :clean)).status() == 200
    expect room.waits() == ["waits_for_drying 600", "waits_for_wet_paint 600"]
  })
}

test "a layer that was applied twice is backdated from the second time" {
  with_server(() => {
    (room, a) = painted_as(paint(24_000))
    move_clock(30m)
    room.touch_up(a, "smear")
    room.log_leak_in_b()
    expect room.correct(a, "A", paint(240), backdate: true).status() == 200
    expect room.waits() == ["waits_for_drying 270", "waits_for_wet_paint 270"]
  })
}

test "backdating lifts no refusal, even where it would leave the layer dry" {
  with_server(() => {
    (room, a) = painted_as(paint(1_440, :clean))
    move_clock(5h)
    room.log_leak_in_b()
    expect room.act(room.crew.plasterer, "open board", "accept").status() == 204
    before = room.jobs()

    for minutes in [240, 600] {
      expect room.correct(a, "A", paint(minutes), backdate: true).text_at("error")
        == "dust_under_way"
    }

    quick = paint(0, :clean)
    varnish = LayerSpec { ..quick[0], name: "varnish" }
    expect room.correct(a, "A", [varnish], backdate: true).text_at("error") == "layers_in_use"
    expect room.correct(a, "B", quick, backdate: true).text_at("error") == "name_taken"
    path = "{room.path}/surfaces/{a}"
    unreadable = json.object().put("name", "A").put("layers", quick).put("backdate", "yes")
    expect room.crew.manager.put(path, unreadable.finish()).status() == 400
    for client in [room.crew.inspector, room.crew.painter] {
      expect client.put(path, surface_body("A", quick, backdate: true)).status() == 403
    }

    expect room.jobs() == before
    _ = room.log_defect(a, "paint", "smear")
    expect room.act(room.crew.painter, "repair smear", "accept").status() == 204
    expect room.correct(a, "A", quick, backdate: true).text_at("error") == "work_under_way"
  })
}
