// Corrections that rename, drop or bring in layers once a surface is finished and dry.
import json
import server/scenarios
import ./helpers { TestRoom, floor_layers, go_to, hire, minute, new_crew, with_server }
import ./layers { LayerSpec, LayerSpecs }
import ./names { Name }

with scenarios

// A membrane dries for a day, any other tile at once, and anything else as the screed does.
fn layers_named(names: [Name]) -> LayerSpecs {
  [tile, screed] = floor_layers() else panic("a floor has two layers")
  names.map(name => match name {
    "tile" | "tiles" => LayerSpec { ..tile, name }
    "membrane" => LayerSpec { ..tile, name, dry_minutes: 1_440 }
    else => LayerSpec { ..screed, name }
  })
}

fn new_floor() -> (TestRoom, Text) {
  room = new_crew().add_room("Kitchen")
  (room, room.add_surface("F", floor_layers()))
}

// It's 11:00, and the tile was repaired and passed at 10:00.
fn repaired_floor() -> (TestRoom, Text) {
  (room, floor) = new_floor()
  crew = room.crew
  tiler = hire(crew.manager, crew.path, "tim", "subcontractor", ["tiler"])
  _ = room.log_defect(floor, "tile", "chip")
  go_to("Mon 10:00")
  room.work(tiler, "repair chip")
  expect room.act(crew.inspector, "inspect chip", "pass").status() == 204
  go_to("Mon 11:00")
  (room, floor)
}

fn TestRoom.clear_at(self) -> Text {
  forecast = @crew.manager.get("{@path}/forecast")
  minute(json.decode<Moment>(forecast.json_at("clear_at")))
}

test "renaming a dry floor's layers leaves it dry" {
  with_server(() => {
    (room, floor) = repaired_floor()
    expect room.correct(floor, "F", layers_named(["tiles", "floor screed"]), each(false, true))
        .status()
      == 200
    expect room.clear_at() == "Mon 11:00"
    _ = room.log_defect(floor, "tiles", "crack")
    expect room.job("repair crack").status == "offered"
  })
}

test "a renamed layer dries from its own time of application" {
  with_server(() => {
    (room, floor) = repaired_floor()
    var specs = layers_named(["tiles", "floor screed"])
    specs[0].dry_minutes = 240
    expect room.correct(floor, "F", specs, each(false, true)).status() == 200
    expect room.clear_at() == "Mon 14:00"
  })
}

const unclear: List<List<Name>> = [
  ["floor screed"],
  ["tiles", "membrane", "screed"],
  ["screed", "underlay"],
]

test "a correction that drops an applied layer and brings in another is refused as unclear" {
  with_server(() => {
    (room, floor) = repaired_floor()
    manager = room.crew.manager
    before = manager.get(room.path).body
    for names in unclear {
      for backdate in [false, true] {
        reply = room.correct(floor, "F", layers_named(names), backdate)
        expect reply.status() == 409 and reply.text_at("error") == "layers_unclear"
        expect reply.text_at("message").contains("two steps")
      }
    }

    expect manager.get(room.path).body == before and room.clear_at() == "Mon 11:00"
  })
}

test "that refusal comes after those for the surface's own work, and before the one for dust" {
  with_server(() => {
    (room, floor) = repaired_floor()
    crew = room.crew
    _ = room.log_defect(room.add_wall("W"), "pipe", "leak")
    expect room.act(crew.plasterer, "open board", "accept").status() == 204
    var specs = layers_named(["tile", "screed"])
    specs[0] = LayerSpec { ..specs[0], name: "tiles", fitting: :wet_paint, dry_minutes: 240 }
    expect room.correct(floor, "F", specs).text_at("error") == "dust_under_way"
    expect room.correct(floor, "F", specs + layers_named(["membrane"])).text_at("error")
      == "layers_unclear"

    _ = room.log_defect(floor, "tile", "crack")
    for names in unclear {
      expect room.correct(floor, "F", layers_named(names)).text_at("error") == "layers_in_use"
    }

    tiler = hire(crew.manager, crew.path, "tom", "subcontractor", ["tiler"])
    expect room.act(tiler, "repair crack", "accept").status() == 204
    for names in unclear {
      expect room.correct(floor, "F", layers_named(names)).text_at("error") == "work_under_way"
    }
  })
}

test "nothing is unclear on a floor that was never worked on" {
  with_server(() => {
    (room, floor) = new_floor()
    expect room.correct(floor, "F", layers_named(unclear[each(0..unclear.size)])).status() == 200
  })
}

test "a layer that's brought in, with no applied one dropped, has never been applied" {
  with_server(() => {
    (room, floor) = repaired_floor()
    steps: List<List<Name>> = if each(false, true) {
      [["tiles", "screed"], ["tiles", "membrane", "screed"]]
    } else {
      [["tile", "membrane", "floor screed"]]
    }

    for names in steps {
      expect room.correct(floor, "F", layers_named(names)).status() == 200
      expect room.clear_at() == "Mon 11:00"
    }
  })
}
