// Corrections that rename, drop or bring in layers once a surface is finished and dry.
import json
import server/scenarios { Reply }
import ./helpers {
  TestRoom, correction_json, floor_layers, go_to, hire, minute, new_crew, with_server,
}
import ./layers { LayerSpec, LayerSpecs }
import ./names { Name }

with scenarios

// A membrane dries for a day, any other tile at once, and anything else as the screed does.
fn layers_named(names: [Name]) -> LayerSpecs {
  [tile, screed] = floor_layers() else panic("a floor has two layers")
  names.map(name => match name {
    "tile" | "tiles" => LayerSpec { ..tile, name }
    "membrane" => LayerSpec { ..tile, name, dry_minutes: 1_440 }
    else => LayerSpec { ..screed, name }
  })
}

data Floor { room: TestRoom, id: Text }

fn new_floor() -> Floor {
  room = new_crew().add_room("Kitchen")
  Floor { room, id: room.add_surface("F", floor_layers()) }
}

// It's 11:00, and the tile was repaired and passed at 10:00.
fn repaired_floor() -> Floor {
  floor = new_floor()
  (room, crew) = (floor.room, floor.room.crew)
  tiler = hire(crew.manager, crew.path, "tim", "subcontractor", ["tiler"])
  _ = room.log_defect(floor.id, "tile", "chip")
  go_to("Mon 10:00")
  room.work(tiler, "repair chip")
  expect room.act(crew.inspector, "inspect chip", "pass").status() == 204
  go_to("Mon 11:00")
  floor
}

fn Floor.correct(self, specs: LayerSpecs, backdate: Bool = false) -> Reply {
  @room.crew.manager.put("{@room.path}/surfaces/{@id}", correction_json("F", specs, backdate))
}

fn Floor.clear_at(self) -> Text {
  forecast = @room.crew.manager.get("{@room.path}/forecast")
  minute(json.decode<Moment>(forecast.json_at("clear_at")))
}

test "renaming a dry floor's layers leaves it dry" {
  with_server(() => {
    floor = repaired_floor()
    expect floor.correct(layers_named(["tiles", "floor screed"]), each(false, true)).status() == 200
    expect floor.clear_at() == "Mon 11:00"
    _ = floor.room.log_defect(floor.id, "tiles", "crack")
    expect floor.room.job("repair crack").status == "offered"
  })
}

test "a renamed layer dries from its own time of application" {
  with_server(() => {
    floor = repaired_floor()
    var specs = layers_named(["tiles", "floor screed"])
    specs[0].dry_minutes = 240
    expect floor.correct(specs, each(false, true)).status() == 200
    expect floor.clear_at() == "Mon 14:00"
  })
}

const unclear: List<List<Name>> = [
  ["floor screed"],
  ["tiles", "membrane", "screed"],
  ["screed", "underlay"],
]

test "a correction that drops an applied layer and brings in another is refused as unclear" {
  with_server(() => {
    floor = repaired_floor()
    (room, manager) = (floor.room, floor.room.crew.manager)
    before = manager.get(room.path).body
    for names in unclear {
      for backdate in [false, true] {
        reply = floor.correct(layers_named(names), backdate)
        expect reply.status() == 409 and reply.text_at("error") == "layers_unclear"
        expect reply.text_at("message").contains("two steps")
      }
    }

    expect manager.get(room.path).body == before and floor.clear_at() == "Mon 11:00"
  })
}

test "that refusal comes after those for the surface's own work, and before the one for dust" {
  with_server(() => {
    floor = repaired_floor()
    (room, crew) = (floor.room, floor.room.crew)
    _ = room.log_defect(room.add_wall("W"), "pipe", "leak")
    expect room.act(crew.plasterer, "open board", "accept").status() == 204
    var specs = layers_named(["tile", "screed"])
    specs[0] = LayerSpec { ..specs[0], name: "tiles", fitting: :wet_paint, dry_minutes: 240 }
    expect floor.correct(specs).text_at("error") == "dust_under_way"
    expect floor.correct(specs + layers_named(["membrane"])).text_at("error") == "layers_unclear"

    _ = room.log_defect(floor.id, "tile", "crack")
    for names in unclear {
      expect floor.correct(layers_named(names)).text_at("error") == "layers_in_use"
    }

    tiler = hire(crew.manager, crew.path, "tom", "subcontractor", ["tiler"])
    expect room.act(tiler, "repair crack", "accept").status() == 204
    for names in unclear {
      expect floor.correct(layers_named(names)).text_at("error") == "work_under_way"
    }
  })
}

test "nothing is unclear on a floor that was never worked on" {
  with_server(() => {
    floor = new_floor()
    expect floor.correct(layers_named(unclear[each(0..unclear.size)])).status() == 200
  })
}

test "a layer that's brought in, with no applied one dropped, has never been applied" {
  with_server(() => {
    floor = repaired_floor()
    steps: List<List<Name>> = if each(false, true) {
      [["tiles", "screed"], ["tiles", "membrane", "screed"]]
    } else {
      [["tile", "membrane", "floor screed"]]
    }

    for names in steps {
      expect floor.correct(layers_named(names)).status() == 200
      expect floor.clear_at() == "Mon 11:00"
    }
  })
}
