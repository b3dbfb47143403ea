import server/private_rows { Private }
import server/rules
import server/saved_state
import server/scenarios { kill, run_command, start }
import ./forecast { Forecast }
import ./helpers { go_to, move_json, new_crew, wall_layers, wall_with_paint }
import ./hours { all_hours }
import ./layers { LayerSpec }
import ./main
import ./plain_hours { on }
import ./state { database }

const paint = 0
const plaster = 1
const board = 2
const pipe = 3
const all_trades: NameSet = NameSet(["painter", "plasterer", "dryliner", "plumber"])

// A room with a north and an east wall, and its clock. Jobs are named as `label` gives them.
data Trial { room: Room, now: Moment = Moment.from_seconds(1_800_000_000) }

fn trial_with(defects: [(Text, Text, Size)]) -> Trial {
  var room = Room("Kitchen")
  for id in ["north", "east"] { room.add_surface(id, id, wall_layers()) }
  for (surface, id, depth) in defects { room.log_defect(surface, id, depth) }
  Trial { room }
}

fn Trial.label(self, job: Job) -> Text {
  layer = @room.surfaces[job.surface].layers[job.task.depth].spec.name
  match job.task.step {
    :open => "open {job.surface} {layer}"
    :repair(id) => "repair {id}"
    :inspect(id) => "inspect {id}"
    :restore => "restore {job.surface} {layer}"
  }
}

fn Trial.job(self, label: Str) -> Job {
  @room.jobs(@now).first_where(job => @label(job) == label) else panic("no such job")
}

fn Trial.offers(self) -> List<Text> {
  @room.jobs(@now).filter(job => job.status is :ready).map(job => @label(job))
}

fn Trial.accept(edit self, label: Str) { @room.accept(@job(label).id, "sam", all_trades, @now) }

fn Trial.finish(edit self, label: Str) { @room.finish(@job(label).id, "sam", @now) }

fn Trial.give_back(edit self, label: Str, was_started: Bool) {
  @room.give_back(@job(label).id, was_started, @now)
}

fn Trial.pass(edit self, label: Str) { _ = @room.inspect(@job(label).id, :passed, @now) }

fn Trial.work(edit self, labels: [Text]) {
  for label in labels {
    @accept(label)
    @finish(label)
  }
}

test "a job goes to one subcontractor of its trade, who alone can finish it" {
  var trial = trial_with([("north", "leak", pipe)])
  (id, now) = (trial.job("open north board").id, trial.now)
  expect trial.accept("repair leak") fails :not_ready
  expect trial.room.accept(id, "bo", NameSet(["plumber"]), now) fails :wrong_trade
  expect trial.finish("open north board") fails :not_accepted

  trial.accept("open north board")
  expect trial.room.accept(id, "bo", all_trades, now) fails :not_ready
  expect trial.room.finish(id, "bo", now) fails :not_yours

  trial.finish("open north board")
  expect trial.offers() == ["repair leak"]
  expect trial.room.finish(id, "sam", now) fails :no_such_job
}

test "repairs to one layer go side by side, and inspection waits until the last is dry" {
  var trial = trial_with([("north", "crack", plaster), ("north", "dent", plaster)])
  trial.work(["repair crack"])
  trial.now += 1h
  trial.work(["repair dent"])
  expect trial.job("inspect crack").status == :drying(trial.now + 24h)

  trial.now += 24h - 1ms
  expect trial.offers() == []
  trial.now += 1ms
  expect trial.offers() == ["inspect crack", "inspect dent"]
}

test "dust goes before paint" {
  var trial = trial_with([("north", "scuff", paint), ("east", "leak", pipe)])
  expect trial.offers() == ["open east board"]
  trial.accept("open east board")
  expect trial.job("repair scuff").status == :dusty_work
  trial.finish("open east board")
  expect trial.offers() == ["repair scuff", "repair leak"]
}

test "dust waits for painting that has begun, and then for the paint to dry" {
  var trial = trial_with([("north", "scuff", paint)])
  trial.accept("repair scuff")
  trial.room.log_defect("east", "hole", board)
  trial.now += 10h
  expect trial.job("repair hole").status == :wet_paint

  trial.finish("repair scuff")
  trial.now += 4h - 1ms
  expect trial.job("repair hole").status == :wet_paint
  trial.now += 1ms
  expect trial.offers() == ["inspect scuff", "repair hole"]
}

test "a job is recalled by a defect beneath it, and keeps its surface until it ends" {
  var trial = trial_with([("north", "scuff", paint)])
  trial.accept("repair scuff")
  trial.room.log_defect("north", "crack", plaster)
  expect trial.job("repair scuff").status == :recalled
  expect trial.job("repair crack").status == :surface_in_use
}

test "a recalled closing is opened again, unless it hadn't been started" {
  var trial = trial_with([("north", "leak", pipe)])
  trial.work(["open north board", "repair leak"])
  trial.pass("inspect leak")
  trial.accept("restore north board")
  trial.room.log_defect("north", "rattle", pipe)
  expect trial.job("restore north board").status == :recalled and trial.offers() == []

  match each("untouched", "begun", "finished") {
    "untouched" => trial.give_back("restore north board", false)
    "begun" => {
      trial.give_back("restore north board", true)
      trial.work(["open north board"])
    }
    else => {
      trial.finish("restore north board")
      trial.work(["open north board"])
    }
  }

  expect trial.offers() == ["repair rattle"]
}

test "painting that's given back half done still has to dry" {
  var trial = trial_with([("north", "scuff", paint)])
  trial.accept("repair scuff")
  trial.room.log_defect("east", "hole", board)
  was_started = each(true, false)
  trial.give_back("repair scuff", was_started)
  expect trial.offers() == if was_started { [] } else { ["repair hole"] }
  trial.now += 4h
  expect trial.offers() == ["repair hole"]
}

test "a wait for paint that an earlier release saved for the whole room still keeps dust out" {
  var trial = trial_with([("east", "hole", board)])
  trial.room.legacy_paint_dry_at = trial.now + 4h
  trial.room.correct_surface("north", "north", wall_layers(), true, trial.now)
  expect trial.room.end_of_wait(trial.job("repair hole").status, trial.now) == trial.now + 4h
  trial.now += 4h
  trial.work(["repair hole"])
}

test "a forecast waits for that paint too" {
  var trial = trial_with([("east", "hole", board)])
  trial.room.legacy_paint_dry_at = trial.now + 4h
  expect Forecast(trial.room, all_hours, trial.now).slots[0].starts_at == trial.now + 4h
}

// A room whose floor has dusty work accepted.
fn dusty_hall(now: Moment) -> Room {
  var hall = Trial { room: Room("Hall"), now }
  hall.room.add_surface("floor", "floor", wall_layers())
  hall.room.log_defect("floor", "rot", board)
  hall.accept("repair rot")
  hall.room
}

test "that wait follows a moved surface that may have been painted, and stays behind too" {
  var trial = trial_with([("north", "hole", board)])
  trial.work(["repair hole"])
  dry_at = trial.now + 4h
  trial.room.legacy_paint_dry_at = dry_at
  var hall = Room("Hall"), dusty = dusty_hall(trial.now)
  expect trial.room.move_surface("north", edit dusty, trial.now) fails :dust_under_way

  trial.room.move_surface("east", edit dusty, trial.now)
  trial.room.move_surface("north", edit hall, trial.now)
  expect hall.legacy_paint_dry_at == dry_at and trial.room.legacy_paint_dry_at == dry_at
  hall.move_surface("north", edit dusty, dry_at)
}

test "that wait follows a surface even once its layers have been replaced" {
  var trial = trial_with([("north", "scuff", paint)]), hall = Room("Hall")
  trial.work(["repair scuff"])
  trial.now += 4h
  trial.pass("inspect scuff")
  trial.room.legacy_paint_dry_at = trial.now + 4h
  trial.room.correct_surface("north", "north", copy wall_layers()[board..], false, trial.now)
  trial.room.move_surface("north", edit hall, trial.now)
  expect hall.legacy_paint_dry_at == trial.now + 4h
}

// The Kitchen has that wait for its north wall's paint, and the Hall has a board to open.
fn painted_kitchen_and_hall(is_accepted: Bool) -> (Trial, Trial) {
  var kitchen = trial_with([("north", "scuff", paint)])
  kitchen.work(["repair scuff"])
  kitchen.room.legacy_paint_dry_at = kitchen.now + 4h
  kitchen.now += 1h
  var hall = Trial { room: Room("Hall"), now: kitchen.now }
  hall.room.add_surface("W", "W", copy wall_layers()[board..])
  hall.room.log_defect("W", "leak", 1)
  if is_accepted { hall.accept("open W board") }
  (kitchen, hall)
}

test "that wait doesn't follow an untouched surface, however its layers have been corrected" {
  is_accepted = each(false, true)
  var (kitchen, hall) = painted_kitchen_and_hall(is_accepted)
  (outer, inner) = (wall_layers()[board], wall_layers()[pipe])
  kitchen.room.add_surface("V", "V", [outer, inner])
  corrections: List<LayerSpecs> = [
    [outer, inner, LayerSpec { ..inner, name: "insulation" }],
    [LayerSpec { ..outer, name: "lath" }, inner],
    [outer],
  ]

  specs = corrections[each(0..3)]
  kitchen.room.correct_surface("V", "V", specs, each(false, true), kitchen.now)
  kitchen.room.move_surface("V", edit hall.room, hall.now)
  expect hall.job("open W board").status == if is_accepted { :under_way } else { :ready }
}

test "that wait does follow the painted surface" {
  is_accepted = each(false, true)
  var (kitchen, hall) = painted_kitchen_and_hall(is_accepted)

  // Its own layers then say that it's dry.
  kitchen.room.correct_surface("north", "north", wall_with_paint(1), true, kitchen.now)
  if is_accepted {
    expect kitchen.room.move_surface("north", edit hall.room, hall.now) fails :dust_under_way
  } else {
    kitchen.room.move_surface("north", edit hall.room, hall.now)
    status = hall.job("open W board").status
    expect status == :wet_paint and hall.room.end_of_wait(status, hall.now) == hall.now + 3h
  }
}

test "that wait doesn't follow a surface that has had no defect, whatever its layers suggest" {
  var trial = trial_with([("north", "hole", board)]), hall = Room("Hall")
  trial.work(["repair hole"])  // This stands in for older data that can't rule work out.
  trial.room.legacy_paint_dry_at = trial.now + 4h
  trial.room.move_surface("north", edit hall, trial.now, has_had_defect: false)
  expect hall.legacy_paint_dry_at is none
}

// Gives the Kitchen that wait in a stopped server's data, as no route can.
fn add_legacy_wait(_program: Str) -> u8 {
  open = database.open_in("data") catch _ { return 1 }
  operator = open.operator()
  with saved_state.Store = take open {
    database.change(rules.no_caller(), (state, tx) => {
      (site, manager) = state.seats.all().keys()[0]
      tx.act_for(operator, manager)
      for key in state.rooms.all().keys() {
        stored = state.rooms.get(key)?.read(private_rows.read_as(site))
        var room = copy (stored else panic("a listed room can be read"))
        if room.name == "Kitchen" { room.legacy_paint_dry_at = on("Mon 14:00") }
        state.rooms.put(key, Private(site, room))
      }
    }) catch _ {
      return 1
    }

    database.close() catch _ { return 1 }
  }

  0
}

test "through the routes, that wait follows the painted surface alone" with scenarios {
  scenarios.run(main.main, other_programs: add_legacy_wait, () => {
    crew = new_crew()
    (kitchen, hall) = (crew.add_room("Kitchen"), crew.add_room("Hall"))
    (a, v) = (kitchen.add_wall("A"), kitchen.add_wall("V"))
    _ = kitchen.log_defect(a, "paint", "scuff")
    go_to("Mon 10:00")
    kitchen.work(crew.painter, "repair scuff")

    // A's own layers now say that it's dry, and V has had a defect but no work.
    expect kitchen.correct(a, "A", wall_with_paint(1), backdate: true).status() == 200
    leak = kitchen.log_defect(v, "pipe", "leak")
    expect crew.inspector.post("{kitchen.path}/defects/{leak}/withdraw", "").status() == 204
    kill()
    expect run_command("", program: "earlier release").exit_code == 0
    start([])

    go_to("Mon 11:00")
    _ = hall.log_defect(hall.add_wall("W"), "pipe", "leak")
    expect kitchen.correct(v, "V", copy wall_layers()[board..]).status() == 200
    waits: List<(Text, Moment?)> = [(v, none), (a, on("Mon 14:00"))]
    for (surface, until) in waits {
      expect crew.manager.post("{kitchen.path}/surfaces/{surface}/move", move_json(hall.id))
          .status()
        == 200
      expect hall.job("open board").until == until
    }
  })
}

test "accepted dusty work can't move in until that wait is over" {
  var trial = trial_with([]), hall = dusty_hall(trial.now)
  dry_at = trial.now + 4h
  trial.room.legacy_paint_dry_at = dry_at
  expect hall.move_surface("floor", edit trial.room, dry_at - 1us) fails :dust_under_way
  hall.move_surface("floor", edit trial.room, dry_at)
  expect trial.job("repair rot").status == :under_way
}

test "a room has at most 100 surfaces" {
  var room = Room("Kitchen")
  for i in 0..100 { room.add_surface("{i}", "wall {i}", wall_layers()) }
  expect room.add_surface("more", "one more", wall_layers()) fails :too_many_surfaces
}

test "a room has at most 500 open defects" {
  var room = Room("Kitchen")
  for id in ["north", "east"] { room.add_surface(id, id, wall_layers()) }
  for i in 0..500 { room.log_defect("north", "{i}", 0) }
  expect room.log_defect("east", "more", 0) fails :too_many_defects
}
