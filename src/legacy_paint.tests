// The one wait for paint that an earlier release saved for a whole room. `Trial` is in
// schedule.tests.
import server/private_rows { Private }
import server/rules
import server/saved_state
import server/scenarios { kill, run_command, start }
import ./forecast { Forecast }
import ./helpers { go_to, move_json, new_crew, wall_layers, wall_with_paint }
import ./hours { all_hours }
import ./layers { LayerSpec }
import ./main
import ./plain_hours { on }
import ./state { database }

test "a wait for paint that an earlier release saved for the whole room still keeps dust out" {
  var trial = trial_with([("east", "hole", board)])
  trial.room.legacy_paint_dry_at = trial.now + 4h
  trial.room.correct_surface("north", "north", wall_layers(), true, trial.now)
  expect trial.room.end_of_wait(trial.job("repair hole").status, trial.now) == trial.now + 4h
  trial.now += 4h
  trial.work(["repair hole"])
}

test "a forecast holds dust back for an earlier release's wait for paint" {
  var trial = trial_with([("east", "hole", board)])
  trial.room.legacy_paint_dry_at = trial.now + 4h
  expect Forecast(trial.room, all_hours, trial.now).slots[0].starts_at == trial.now + 4h
}

// A room whose floor has dusty work accepted.
fn dusty_hall(now: Moment) -> Room {
  var hall = Trial { room: Room("Hall"), now }
  hall.room.add_surface("floor", "floor", wall_layers())
  hall.room.log_defect("floor", "rot", board)
  hall.accept("repair rot")
  hall.room
}

test "an old wait for paint follows a moved surface that may have been painted, and stays behind too" {
  var trial = trial_with([("north", "hole", board)])
  trial.work(["repair hole"])
  dry_at = trial.now + 4h
  trial.room.legacy_paint_dry_at = dry_at
  var hall = Room("Hall"), dusty = dusty_hall(trial.now)
  expect trial.room.move_surface(
    "north",
    edit dusty,
    trial.now,
    has_had_defect: true,
  ) fails :dust_under_way

  trial.room.move_surface("east", edit dusty, trial.now, has_had_defect: true)
  trial.room.move_surface("north", edit hall, trial.now, has_had_defect: true)
  expect hall.legacy_paint_dry_at == dry_at and trial.room.legacy_paint_dry_at == dry_at
  hall.move_surface("north", edit dusty, dry_at, has_had_defect: true)
}

test "an old wait for paint follows a surface even once its layers have been replaced" {
  var trial = trial_with([("north", "scuff", paint)]), hall = Room("Hall")
  trial.work(["repair scuff"])
  trial.now += 4h
  trial.pass("inspect scuff")
  trial.room.legacy_paint_dry_at = trial.now + 4h
  trial.room.correct_surface("north", "north", copy wall_layers()[board..], false, trial.now)
  trial.room.move_surface("north", edit hall, trial.now, has_had_defect: true)
  expect hall.legacy_paint_dry_at == trial.now + 4h
}

// The Kitchen has an old wait for its north wall's paint, and the Hall has a board to open.
fn painted_kitchen_and_hall(is_accepted: Bool) -> (Trial, Trial) {
  var kitchen = trial_with([("north", "scuff", paint)])
  kitchen.work(["repair scuff"])
  kitchen.room.legacy_paint_dry_at = kitchen.now + 4h
  kitchen.now += 1h
  var hall = Trial { room: Room("Hall"), now: kitchen.now }
  hall.room.add_surface("W", "W", copy wall_layers()[board..])
  hall.room.log_defect("W", "leak", 1)
  if is_accepted { hall.accept("open W board") }
  (kitchen, hall)
}

test "an old wait for paint doesn't follow an untouched surface, however its layers have been corrected" {
  is_accepted = each(false, true)
  var (kitchen, hall) = painted_kitchen_and_hall(is_accepted)
  (outer, inner) = (wall_layers()[board], wall_layers()[pipe])
  kitchen.room.add_surface("V", "V", [outer, inner])
  corrections: List<LayerSpecs> = [
    [outer, inner, LayerSpec { ..inner, name: "insulation" }],
    [LayerSpec { ..outer, name: "lath" }, inner],
    [outer],
  ]

  specs = corrections[each(0..3)]
  kitchen.room.correct_surface("V", "V", specs, each(false, true), kitchen.now)
  kitchen.room.move_surface("V", edit hall.room, hall.now, has_had_defect: true)
  expect hall.job("open W board").status == if is_accepted { :under_way } else { :ready }
}

test "an old wait for paint follows the painted surface, even once that is backdated as dry" {
  is_accepted = each(false, true)
  var (kitchen, hall) = painted_kitchen_and_hall(is_accepted)

  // Its own layers then say that it's dry.
  kitchen.room.correct_surface("north", "north", wall_with_paint(1), true, kitchen.now)
  if is_accepted {
    expect kitchen.room.move_surface(
      "north",
      edit hall.room,
      hall.now,
      has_had_defect: true,
    ) fails :dust_under_way
  } else {
    kitchen.room.move_surface("north", edit hall.room, hall.now, has_had_defect: true)
    status = hall.job("open W board").status
    expect status == :wet_paint and hall.room.end_of_wait(status, hall.now) == hall.now + 3h
  }
}

test "an old wait for paint doesn't follow a surface that has had no defect, whatever its layers suggest" {
  var trial = trial_with([("north", "hole", board)]), hall = Room("Hall")
  trial.work(["repair hole"])  // This stands in for older data that can't rule work out.
  trial.room.legacy_paint_dry_at = trial.now + 4h
  trial.room.move_surface("north", edit hall, trial.now, has_had_defect: false)
  expect hall.legacy_paint_dry_at is none
}

// Gives the Kitchen an old wait in a stopped server's data, as no route can.
fn add_legacy_wait(_program: Str) -> u8 {
  open = database.open_in("data") catch _ { return 1 }
  operator = open.operator()
  with saved_state.Store = take open {
    database.change(rules.no_caller(), (state, tx) => {
      (site, manager) = state.seats.all().keys()[0]
      tx.act_for(operator, manager)
      for key in state.rooms.all().keys() {
        stored = state.rooms.get(key)?.read(private_rows.read_as(site))
        var room = copy (stored else panic("a listed room can be read"))
        if room.name == "Kitchen" { room.legacy_paint_dry_at = on("Mon 14:00") }
        state.rooms.put(key, Private(site, room))
      }
    }) catch _ {
      return 1
    }

    database.close() catch _ { return 1 }
  }

  0
}

test "through the routes, an old wait for paint follows the painted surface alone" with scenarios {
  scenarios.run(main.main, other_programs: add_legacy_wait, () => {
    crew = new_crew()
    (kitchen, hall) = (crew.add_room("Kitchen"), crew.add_room("Hall"))
    (a, v) = (kitchen.add_wall("A"), kitchen.add_wall("V"))
    _ = kitchen.log_defect(a, "paint", "scuff")
    go_to("Mon 10:00")
    kitchen.work(crew.painter, "repair scuff")

    // A's own layers now say that it's dry, and V has had a defect but no work.
    expect kitchen.correct(a, "A", wall_with_paint(1), backdate: true).status() == 200
    leak = kitchen.log_defect(v, "pipe", "leak")
    expect crew.inspector.post("{kitchen.path}/defects/{leak}/withdraw", "").status() == 204
    kill()
    expect run_command("", program: "earlier release").exit_code == 0
    start([])

    go_to("Mon 11:00")
    _ = hall.log_defect(hall.add_wall("W"), "pipe", "leak")
    expect kitchen.correct(v, "V", copy wall_layers()[board..]).status() == 200
    waits: List<(Text, Moment?)> = [(v, none), (a, on("Mon 14:00"))]
    for (surface, until) in waits {
      expect crew.manager.post("{kitchen.path}/surfaces/{surface}/move", move_json(hall.id))
          .status()
        == 200
      expect hall.job("open board").until == until
    }
  })
}

test "accepted dusty work can't move in until an old wait for paint is over" {
  var trial = trial_with([]), hall = dusty_hall(trial.now)
  dry_at = trial.now + 4h
  trial.room.legacy_paint_dry_at = dry_at
  expect hall.move_surface(
    "floor",
    edit trial.room,
    dry_at - 1us,
    has_had_defect: true,
  ) fails :dust_under_way
  hall.move_surface("floor", edit trial.room, dry_at, has_had_defect: true)
  expect trial.job("repair rot").status == :under_way
}
