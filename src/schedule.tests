import ./helpers { wall_layers }

const paint = 0
const plaster = 1
const board = 2
const pipe = 3
const all_trades: NameSet = NameSet(["painter", "plasterer", "dryliner", "plumber"])

// A room with a north and an east wall, and its clock. Jobs are named as `label` gives them.
data Trial { room: Room, now: Moment = Moment.from_seconds(1_800_000_000) }

fn trial_with(defects: [(Text, Text, Size)]) -> Trial {
  var room = Room("Kitchen")
  for id in ["north", "east"] { room.add_surface(id, id, wall_layers()) }
  for (surface, id, depth) in defects { room.log_defect(surface, id, depth) }
  Trial { room }
}

fn Trial.label(self, job: Job) -> Text {
  layer = @room.surfaces[job.surface].layers[job.task.depth].spec.name
  match job.task.step {
    :open => "open {job.surface} {layer}"
    :repair(id) => "repair {id}"
    :inspect(id) => "inspect {id}"
    :restore => "restore {job.surface} {layer}"
  }
}

fn Trial.job(self, label: Str) -> Job {
  @room.jobs(@now).first_where(job => @label(job) == label) else panic("no such job")
}

fn Trial.offers(self) -> List<Text> {
  @room.jobs(@now).filter(job => job.status is :ready).map(job => @label(job))
}

fn Trial.accept(edit self, label: Str) { @room.accept(@job(label).id, "sam", all_trades, @now) }

fn Trial.finish(edit self, label: Str) { @room.finish(@job(label).id, "sam", @now) }

fn Trial.give_back(edit self, label: Str, was_started: Bool) {
  @room.give_back(@job(label).id, was_started, @now)
}

fn Trial.pass(edit self, label: Str) { _ = @room.inspect(@job(label).id, :passed, @now) }

fn Trial.work(edit self, labels: [Text]) {
  for label in labels {
    @accept(label)
    @finish(label)
  }
}

test "a job goes to one subcontractor of its trade, who alone can finish it" {
  var trial = trial_with([("north", "leak", pipe)])
  (id, now) = (trial.job("open north board").id, trial.now)
  expect trial.accept("repair leak") fails :not_ready
  expect trial.room.accept(id, "bo", NameSet(["plumber"]), now) fails :wrong_trade
  expect trial.finish("open north board") fails :not_accepted

  trial.accept("open north board")
  expect trial.room.accept(id, "bo", all_trades, now) fails :not_ready
  expect trial.room.finish(id, "bo", now) fails :not_yours

  trial.finish("open north board")
  expect trial.offers() == ["repair leak"]
  expect trial.room.finish(id, "sam", now) fails :no_such_job
}

test "repairs to one layer go side by side, and inspection waits until the last is dry" {
  var trial = trial_with([("north", "crack", plaster), ("north", "dent", plaster)])
  trial.work(["repair crack"])
  trial.now += 1h
  trial.work(["repair dent"])
  expect trial.job("inspect crack").status == :drying(trial.now + 24h)

  trial.now += 24h - 1ms
  expect trial.offers() == []
  trial.now += 1ms
  expect trial.offers() == ["inspect crack", "inspect dent"]
}

test "dust goes before paint" {
  var trial = trial_with([("north", "scuff", paint), ("east", "leak", pipe)])
  expect trial.offers() == ["open east board"]
  trial.accept("open east board")
  expect trial.job("repair scuff").status == :dusty_work
  trial.finish("open east board")
  expect trial.offers() == ["repair scuff", "repair leak"]
}

test "dust waits for painting that has begun, and then for the paint to dry" {
  var trial = trial_with([("north", "scuff", paint)])
  trial.accept("repair scuff")
  trial.room.log_defect("east", "hole", board)
  trial.now += 10h
  expect trial.job("repair hole").status == :wet_paint

  trial.finish("repair scuff")
  trial.now += 4h - 1ms
  expect trial.job("repair hole").status == :wet_paint
  trial.now += 1ms
  expect trial.offers() == ["inspect scuff", "repair hole"]
}

test "a job is recalled by a defect beneath it, and keeps its surface until it ends" {
  var trial = trial_with([("north", "scuff", paint)])
  trial.accept("repair scuff")
  trial.room.log_defect("north", "crack", plaster)
  expect trial.job("repair scuff").status == :recalled
  expect trial.job("repair crack").status == :surface_in_use
}

test "a recalled closing is opened again, unless it hadn't been started" {
  var trial = trial_with([("north", "leak", pipe)])
  trial.work(["open north board", "repair leak"])
  trial.pass("inspect leak")
  trial.accept("restore north board")
  trial.room.log_defect("north", "rattle", pipe)
  expect trial.job("restore north board").status == :recalled and trial.offers() == []

  match each("untouched", "begun", "finished") {
    "untouched" => trial.give_back("restore north board", false)
    "begun" => {
      trial.give_back("restore north board", true)
      trial.work(["open north board"])
    }
    else => {
      trial.finish("restore north board")
      trial.work(["open north board"])
    }
  }

  expect trial.offers() == ["repair rattle"]
}

test "painting that's given back half done still has to dry" {
  var trial = trial_with([("north", "scuff", paint)])
  trial.accept("repair scuff")
  trial.room.log_defect("east", "hole", board)
  was_started = each(true, false)
  trial.give_back("repair scuff", was_started)
  expect trial.offers() == if was_started { [] } else { ["repair hole"] }
  trial.now += 4h
  expect trial.offers() == ["repair hole"]
}

test "a room has at most 100 surfaces" {
  var room = Room("Kitchen")
  for i in 0..100 { room.add_surface("{i}", "wall {i}", wall_layers()) }
  expect room.add_surface("more", "one more", wall_layers()) fails :too_many_surfaces
}

test "a room has at most 500 open defects" {
  var room = Room("Kitchen")
  for id in ["north", "east"] { room.add_surface(id, id, wall_layers()) }
  for i in 0..500 { room.log_defect("north", "{i}", 0) }
  expect room.log_defect("east", "more", 0) fails :too_many_defects
}
