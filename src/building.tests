// Random days of work on the planner itself. After each step, its jobs have to be those that the
// plain record expects. In case both have a rule wrong, they're also checked for harm.
import random { Rng }
import ./forecast { Forecast, Slot }
import ./hours { Hours }
import ./layers { LayerSpecs }
import ./names { Name, NameSet }
import ./plain_forecast { Visit, rehearse }
import ./plain_hours { is_within, random_hours }
import ./record { Chore, Coat, Fault, Record, random_layers }
import ./schedule { Job, Refusal, Room }

type Building { room: Room, record: Record, in_hand: List<Job> = [], ended: Set<Text> = Set() }

const all_trades: NameSet = NameSet(record.trades)

fn new_building(edit rng: Rng, walls: List<Name> = ["north", "east", "south"]) -> Building {
  now = Moment.from_seconds(1_800_000_000)
  var building = Building { room: Room("Kitchen"), record: Record { now } }
  for wall in walls {
    specs = random_layers(edit rng, 1 + rng.below(4))
    building.room.add_surface(wall, wall, specs)
    building.record.walls[wall] = specs.map(spec => Coat { spec })
  }

  building
}

fn chore_of(job: Job) -> Chore {
  Chore { wall: job.surface, step: job.task.step, depth: job.task.depth }
}

fn Building.jobs(self) -> List<Job> { @room.jobs(@record.now) }

fn Building.offers(self) -> List<Job> { @jobs().filter(job => job.status is :ready) }

fn Building.log_fault(edit self, id: Str, edit rng: Rng) {
  wall = copy (rng.choice(@record.walls.keys()) else return)
  depth = rng.below(@record.walls[wall].size)
  @room.log_defect(wall, id, depth)
  @record.faults[id] = Fault { wall, depth }
}

fn refusal_of(attempt: fn() fails Refusal) -> Refusal? {
  attempt() catch refusal { return refusal }
  none
}

fn Building.withdraw_fault(edit self, edit rng: Rng) {
  id = copy (rng.choice(@record.faults.keys()) else return)
  refusal = refusal_of(() => @room.withdraw_defect(@record.faults[id].wall, id))
  expected = @record.withdraw(id)
  expect refusal == expected
}

fn Building.correct_wall(edit self, edit rng: Rng) {
  wall = copy (rng.choice(@record.walls.keys()) else return)
  (specs, backdate) = (@record.random_correction(wall, edit rng), rng.below(3) == 0)
  refusal = refusal_of(() => @room.correct_surface(wall, wall, specs, backdate, @record.now))
  expected = @record.correct(wall, specs, backdate)
  expect refusal == expected
}

// Tries to accept a job, or to inspect it. An inspection blames the layer at `blamed`, or passes.
fn Building.take_on(edit self, job: Job, blamed: Size?) {
  :inspect(id) = job.task.step else {
    @room.accept(job.id, "sam", all_trades, @record.now)
    @record.holders[chore_of(job)] = "sam"
    return @in_hand.push(job)
  }

  _ = @room.inspect(
    job.id,
    if blamed is some(depth) { :failed(depth) } else { :passed },
    @record.now,
  )
  @record.inspect(id, blamed)
  @ended.add(job.id)
}

fn Building.work_on(edit self, job: Job, is_finished: Bool) {
  if is_finished {
    @room.finish(job.id, "sam", @record.now)
    @ended.add(job.id)
  } else {
    @room.give_back(job.id, true, @record.now)
  }

  @record.work_on(chore_of(job), is_finished)
}

fn Building.give_back_untouched(edit self, job: Job) {
  @room.give_back(job.id, false, @record.now)
  _ = @record.holders.swap_remove(chore_of(job))
}

fn Building.take_random_step(edit self, number: Int, edit rng: Rng) {
  match rng.below(23) {
    0..=1 => @log_fault("fault {number}", edit rng)
    2 => if rng.below(3) == 0 { @withdraw_fault(edit rng) }
    3..=5 => @record.now += 30m * rng.below(4)
    6 => {
      // Whatever isn't on offer has to be refused.
      job = copy (rng.choice(@jobs()) else return)
      if job.status is not :ready { expect @take_on(job, none) fails Refusal.not_ready }
    }
    7..=13 => {
      job = copy (rng.choice(@offers()) else return)
      layers = @record.walls[job.surface].size
      @take_on(job, if rng.below(3) == 0 { rng.below(layers) } else { none })
    }
    14..=16 => @correct_wall(edit rng)
    else => if not @in_hand.is_empty() {
      job = @in_hand.remove(rng.below(@in_hand.size))
      match rng.below(6) {
        0 => @give_back_untouched(job)
        1 => @work_on(job, false)
        else => @work_on(job, true)
      }
    }
  }
}

fn Building.has_fault_under(self, wall: Str, depth: Int) -> Bool {
  @record.faults.any((_, fault) => fault.wall == wall and fault.depth > depth)
}

fn Building.expect_sensible_offer(self, job: Job) {
  (coats, at) = (@record.walls[job.surface], job.task.depth)
  for held in @in_hand.filter(held => held.surface == job.surface) {
    // Only work on different defects of one layer can share a wall.
    expect held.id != job.id and held.task.depth == at
    expect held.task.step is :repair(_) and job.task.step is :repair(_) | :inspect(_)
  }

  expect coats[..at].all(coat => coat.is_gone or coat.spec.opening is :not_needed)
  for depth, coat in coats {
    expect coat.wet_until() <= @record.now or (depth == at and job.task.step is :repair(_))
  }

  match job.task.step {
    :open => expect @has_fault_under(job.surface, at) and not coats[at].is_gone
    :restore => {
      expect not @has_fault_under(job.surface, at)
      expect not coats[at].is_whole and coats[at + 1..].all(coat => coat.is_whole)
    }
    :repair(id) | :inspect(id) => {
      Fault { wall, depth, is_fixed, .. } = @record.faults[id]
      expect (wall, depth, is_fixed) == (job.surface, at, job.task.step is :inspect(_))
      expect coats[at..].all(coat => coat.is_whole)
    }
  }
}

fn Building.expect_no_harm(self) {
  (jobs, offers, now) = (@jobs(), @offers(), @record.now)
  for job in offers { @expect_sensible_offer(job) }
  expect Set.of(jobs.map(job => job.id)).size == jobs.size
  expect not jobs.any(job => @ended.has(job.id))

  for wall, coats in @record.walls {
    for depth, coat in coats {
      pending = jobs.count(job => chore_of(job) == Chore { wall, step: :restore, depth })
      expect pending == if not coat.is_whole or @has_fault_under(wall, depth) { 1 } else { 0 }
    }
  }

  messes = (offers + @in_hand).map(job => @record.mess_of(chore_of(job)))
  expect not (messes.has(:dusty) and (messes.has(:wet_paint) or @record.paint_dry_at() > now))

  is_drying = @record.walls.keys().any(wall => @record.dry_at(wall) > now)
  expect jobs.is_empty() or not offers.is_empty() or not @in_hand.is_empty() or is_drying
}

fn Building.expect_jobs_of_record(self) {
  expect @jobs().map(job => (chore_of(job), job.status))
    == @record.chores().map(chore => (chore, @record.status(chore)))
}

test "no run of events does harm, and the work can always be completed" (seed: u64) {
  set_time_limit(120s)
  var rng = random.new(seed)
  var building = new_building(edit rng)
  for number in 0..230 {
    building.take_random_step(number, edit rng)
    building.expect_no_harm()
    building.expect_jobs_of_record()
  }

  for _ in 0..1_000 {
    if building.in_hand.pop() is some(job) {
      building.work_on(job, true)
    } else if building.offers().first() is some(job) {
      building.take_on(job, none)
    } else if building.jobs().is_empty() {
      break
    } else {
      building.record.now += 1h
    }

    building.expect_no_harm()
    building.expect_jobs_of_record()
  }

  expect building.record.faults.is_empty()
  expect building.record.walls.all((_, coats) => coats.all(coat => coat.is_whole))
}

test "once a wrong clock is put right, backdating every wall lets the work go on" (seed: u64) {
  set_time_limit(120s)
  var rng = random.new(seed)
  var building = new_building(edit rng)
  for number in 0..30 { building.take_random_step(number, edit rng) }
  now = building.record.now
  building.record.now += 24h * 365
  for number in 30..90 { building.take_random_step(number, edit rng) }

  building.record.now = now
  while building.in_hand.pop() is some(job) { building.give_back_untouched(job) }
  for wall, coats in copy building.record.walls {
    specs: LayerSpecs = coats.map(coat => coat.spec)
    building.room.correct_surface(wall, wall, specs, true, now)
    refusal = building.record.correct(wall, specs, true)
    expect refusal is none

    // The planner may already have forgotten the wait of a coat that's gone.
    (dry_at, expected) = (building.room.surfaces[wall].dry_at(), building.record.dry_at(wall))
    expect dry_at <= max(expected, now)
    expect coats.any(coat => coat.is_gone) or max(dry_at, now) == max(expected, now)
  }

  building.record.now += 2h  // No layer here takes longer to dry.
  for number in 90..130 {
    building.expect_no_harm()
    building.expect_jobs_of_record()
    building.take_random_step(number, edit rng)
  }
}

fn Building.expect_plain_forecast(self, forecast: Forecast, hours: Hours) {
  accepted = @in_hand.map(job => (chore_of(job), @accepted_at(job)))
  plain = rehearse(@record, hours, accepted)
  expect forecast.clear_at == plain.record.now
  expect plain.visits == forecast.slots.map(slot => Visit {
    chore: Chore { wall: slot.surface, step: slot.task.step, depth: slot.task.depth },
    starts_at: slot.starts_at,
    ends_at: slot.ends_at,
    is_late: slot.is_late,
  })
}

fn Building.is_clear(self) -> Bool {
  @jobs().is_empty() and @record.walls.all((wall, _) => @record.dry_at(wall) <= @record.now)
}

fn Building.job_in(self, slot: Slot) -> Job {
  job = @jobs().first_where(job => job.surface == slot.surface and job.task == slot.task)
    else panic("a forecast job isn't in the room's list")
  expect job.id == (slot.id else job.id) and job.trade == slot.trade
  job
}

// Everyone keeps to the forecast, in the real room, which refuses a job that isn't on offer.
fn Building.follow(edit self, forecast: Forecast, hours: Hours) {
  slots = forecast.slots
  expect slots.filter_map(slot => slot.id).sorted() == @jobs().map(job => job.id).sorted()
  expect slots.all(slot => slot.id is not none) or @jobs().any(job => job.status is :recalled)
  expect slots.filter(slot => slot.holder == "sam").filter_map(slot => slot.id)
    == @in_hand.map(job => job.id)

  times = slots.flat_map(slot => [slot.starts_at, slot.ends_at]) + [forecast.clear_at]
  for time in Set.of(times.filter(time => time >= @record.now)).keys().sorted() {
    if time > @record.now {
      @record.now = time - 1us
      expect not @is_clear()
    }

    @record.now = time
    for slot in slots.filter(slot => slot.ends_at == time and slot.trade is not none) {
      job = @job_in(slot)
      @in_hand.retain(held => held.id != job.id)
      @work_on(job, true)
    }

    for slot in slots.filter(slot => slot.starts_at == time and slot.holder is none) {
      expect is_within(hours, time) and not @in_hand.any(held => held.trade == slot.trade)
      @take_on(@job_in(slot), none)
    }
  }

  expect @record.now == forecast.clear_at and @is_clear()
}

fn Building.expect_sound_forecast(self, hours: Hours) {
  forecast = Forecast(@room, hours, @record.now)
  @expect_plain_forecast(forecast, hours)
  var followed = copy self
  followed.follow(forecast, hours)
}

test "a forecast is the plain one, and can be followed" (seed: u64) {
  set_time_limit(120s)
  var rng = random.new(seed)
  var building = new_building(edit rng)
  for number in 0..120 {
    building.take_random_step(number, edit rng)
    if number % 20 == 19 { building.expect_sound_forecast(random_hours(edit rng, 30)) }
  }
}

fn Building.accepted_at(self, job: Job) -> Moment {
  @room.booking(job.id)?.since else panic("a job in hand is booked")
}

// What a move mustn't lose or double: each job, with its holder, its time and its wall's drying
// time.
fn Building.belongings(self) -> List<(Text, Text, Moment, Moment)> {
  @jobs().map(job => {
    booking = @room.booking(job.id)
    dry_at = @room.surfaces[job.surface].dry_at()
    (job.id, booking?.by else "", booking?.since else Moment.epoch(), dry_at)
  })
}

fn Building.move_wall(edit self, edit to: Building, edit rng: Rng) {
  wall = copy (rng.choice(@record.walls.keys()) else return)
  (left, entered, belongings) = (copy @room, copy to.room, @belongings() + to.belongings())
  refusal = refusal_of(() => @room.move_surface(wall, edit to.room, @record.now, true))
  expected = @record.move_wall(wall, edit to.record)
  expect refusal == expected
  expect (@belongings() + to.belongings()).sorted() == belongings.sorted()
  if refusal is not none {
    expect @room == left and to.room == entered
    return
  }

  in_hand = to.in_hand + @in_hand.filter(job => job.surface == wall)
  to.in_hand = in_hand.sorted_by(job => to.accepted_at(job))
  to.ended.add_all(@ended)
  @in_hand.retain(job => job.surface != wall)
}

test "moving walls between two busy rooms does no harm, and their forecasts can be followed" (
  seed: u64,
) {
  set_time_limit(120s)
  var rng = random.new(seed)
  var here = new_building(edit rng), there = new_building(edit rng, ["floor", "ceiling"])
  for number in 0..240 {
    if rng.below(2) == 0 { swap(edit here, edit there) }
    here.take_random_step(number, edit rng)
    there.record.now = here.record.now
    if rng.below(5) == 0 { here.move_wall(edit there, edit rng) }
    for building in [here, there] {
      building.expect_no_harm()
      building.expect_jobs_of_record()
    }

    if number % 80 == 79 { there.expect_sound_forecast(random_hours(edit rng, 30)) }
  }
}
