import ./helpers { floor_layers, wall_layers }

const paint = 0
const plaster = 1
const pipe = 3

fn wall_with(defects: [(Text, Size)]) -> Surface {
  var wall = Surface("north wall", wall_layers())
  for (id, depth) in defects { wall.log_defect(id, depth) }
  wall
}

// The plan in words, with a star on each task that's due.
fn Surface.outline(self) -> Text {
  @plan()
    .map(task => {
      layer = @layers[task.depth].spec.name
      words = match task.step {
        :open => "open {layer}"
        :repair(id) => "repair {id}"
        :inspect(id) => "inspect {id}"
        :restore => "restore {layer}"
      }

      if @is_due(task) { "*{words}" } else { words }
    })
    .join(", ")
}

test "a sound wall needs no work, and a scuff needs no opening" {
  expect wall_with([]).outline() == ""
  expect wall_with([("scuff", paint)]).outline() == "*repair scuff, inspect scuff"
}

test "fixing a pipe also means opening, patching and painting its wall" {
  expect wall_with([("leak", pipe)]).outline()
    == "*open board, repair leak, inspect leak, restore board, restore plaster, restore paint"
}

test "defects on one surface share its opening and restoring" {
  expect wall_with([("leak", pipe), ("rattle", pipe)]).outline()
    == "*open board, repair leak, repair rattle, inspect leak, inspect rattle, "
      + "restore board, restore plaster, restore paint"
}

test "a shallow repair waits until the deeper work can't spoil it" {
  expect wall_with([("crack", plaster), ("leak", pipe)]).outline()
    == "*open board, repair leak, inspect leak, restore board, "
      + "restore plaster, repair crack, inspect crack, restore paint"
}

test "backdating cuts a wait with no time of application down to the drying time, and no further" {
  now = Moment.from_seconds(1_800_000_000)
  var wall = wall_with([])
  wait = each(1h, 4h, 24h * 365)
  wall.layers[paint].dry_at = now + wait
  for later in [0s, 30m] {
    wall.backdate(now + later)
    expect wall.dry_at() == now + min(wait, 4h) and wall.paint_wet_until(now) == wall.dry_at()
  }
}

test "a surface that an earlier release saved counts as untouched if its layers show that" {
  now = Moment.from_seconds(1_800_000_000)
  var wall = wall_with([])
  history = each("untouched", "added to", "replaced", "painted")
  match history {
    "added to" => wall.correct("wall", wall_layers() + floor_layers(), now)
    "replaced" => wall.correct("wall", floor_layers(), now)
    "painted" => wall.layers[paint].dry_at = now
    else => {}
  }

  wall.was_applied = none
  expected = history is "replaced" | "painted"
  expect wall.may_have_been_applied() == expected
  wall.correct("wall", copy wall_layers()[pipe..], now)
  expect wall.may_have_been_applied() == expected
}
