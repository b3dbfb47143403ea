// Random days of work in one room, watched by a plain record of what has physically been done. The
// record is written from the spec's words, and shares no logic with the planner.
import random { Rng }
import ./layers { LayerSpec, LayerSpecs, Mess, Opening }
import ./names { NameSet }
import ./schedule { Job, Refusal, Room }

// A layer as it really is. `paint_wet_until` covers whatever was ever called paint while it was
// wet.
data Coat {
  spec: LayerSpec,
  is_whole: Bool = true,
  is_gone: Bool = false,
  wet_until: Moment = Moment.epoch(),
  paint_wet_until: Moment = Moment.epoch(),
}

fn Coat.applied_at(self, now: Moment) -> Coat {
  dry_at = now + 1m * @spec.dry_minutes
  Coat {
    ..self,
    wet_until: max(@wet_until, dry_at),
    paint_wet_until: if @spec.fitting is :wet_paint {
      max(@paint_wet_until, dry_at)
    } else {
      @paint_wet_until
    },
  }
}

// Returns the wall under its corrected description. It's a new wall if it has other layers.
fn redescribed(coats: [Coat], specs: LayerSpecs) -> List<Coat> {
  if specs.size != coats.size { return specs.map(spec => Coat { spec }) }
  List.filled_by(coats.size, depth => {
    var coat = Coat { ..coats[depth], spec: specs[depth] }
    if coat.spec.fitting is :wet_paint { coat.paint_wet_until = coat.wet_until }
    coat
  })
}

data Fault { wall: Text, depth: Size, is_fixed: Bool = false }

type Building {
  room: Room,
  now: Moment = Moment.from_seconds(1_800_000_000),
  walls: Map<Text, List<Coat>> = Map(),
  faults: Map<Text, Fault> = Map(),
  in_hand: List<Job> = [],
  ended: Set<Text> = Set(),
}

const trades: NameSet = NameSet(["builder"])

fn random_layers(edit rng: Rng, count: Size) -> LayerSpecs {
  List.filled_by(count, depth => {
    fitting = Mess.all[rng.below(3)]
    hours = if fitting is :wet_paint { 1 + rng.below(2) } else { rng.below(3) }
    LayerSpec {
      name: "layer {depth}",
      trade: "builder",
      opening: Opening.all[rng.below(3)],
      fitting,
      dry_minutes: 60 * hours,
    }
  })
}

fn new_building(edit rng: Rng) -> Building {
  var building = Building { room: Room("Kitchen") }
  for wall in ["north", "east", "south"] {
    specs = random_layers(edit rng, 1 + rng.below(4))
    building.room.add_surface(wall, wall, specs)
    building.walls[wall] = specs.map(spec => Coat { spec })
  }

  building
}

fn Building.offers(self) -> List<Job> { @room.jobs(@now).filter(job => job.status is :ready) }

fn Building.log_fault(edit self, id: Str, edit rng: Rng) {
  wall = @walls.keys()[rng.below(3)]
  depth = rng.below(@walls[wall].size)
  @room.log_defect(wall, id, depth)
  @faults[id] = Fault { wall, depth }
}

fn Building.withdraw_fault(edit self, edit rng: Rng) {
  id = copy (rng.choice(@faults.keys()) else return)
  @room.withdraw_defect(@faults[id].wall, id) catch :needs_inspection | :work_under_way { return }
  _ = @faults.swap_remove(id)
}

// Describes a wall afresh, and now and then with another number of layers.
fn Building.correct_wall(edit self, edit rng: Rng) {
  wall = @walls.keys()[rng.below(3)]
  coats = copy @walls[wall]
  specs = random_layers(edit rng, if rng.below(4) == 0 { 1 + rng.below(4) } else { coats.size })
  corrected = redescribed(coats, specs)
  is_in_use =
    @has_fault_under(wall, -1) or coats.any(coat => not coat.is_whole or coat.wet_until > @now)
  has_wet_paint = corrected.any(coat => coat.paint_wet_until > @now)

  if @in_hand.any(job => job.surface == wall) {
    expect @room.redescribe_surface(wall, wall, specs, @now) fails Refusal.work_under_way
  } else if is_in_use and specs.size != coats.size {
    expect @room.redescribe_surface(wall, wall, specs, @now) fails Refusal.layers_in_use
  } else if has_wet_paint and @in_hand.any(job => @mess_of(job) is :dusty) {
    expect @room.redescribe_surface(wall, wall, specs, @now) fails Refusal.dust_under_way
  } else {
    @room.redescribe_surface(wall, wall, specs, @now)
    @walls[wall] = corrected
  }
}

// Tries to accept a job, or to inspect it. An inspection blames the layer at `blamed`, or passes.
fn Building.take_on(edit self, job: Job, blamed: Size?) {
  :inspect(id) = job.task.step else {
    @room.accept(job.id, "sam", trades, @now)
    return @in_hand.push(job)
  }

  if blamed is some(depth) {
    _ = @room.inspect(job.id, :failed(depth), @now)
    @faults[id] = Fault { wall: job.surface, depth }
  } else {
    _ = @room.inspect(job.id, :passed, @now)
    _ = @faults.swap_remove(id)
  }

  @ended.add(job.id)
}

fn Building.work_on(edit self, job: Job, is_finished: Bool) {
  if is_finished {
    @room.finish(job.id, "sam", @now)
    @ended.add(job.id)
  } else {
    @room.give_back(job.id, true, @now)
  }

  for depth, coat in copy @walls[job.surface] {
    @walls[job.surface][depth] = match job.task.step {
      _ if depth > job.task.depth => coat
      _ if depth < job.task.depth => Coat { ..coat, is_whole: false, is_gone: true }
      :open => Coat { ..coat, is_whole: false, is_gone: is_finished }
      :restore => Coat { ..coat.applied_at(@now), is_whole: is_finished, is_gone: false }
      else => coat.applied_at(@now)
    }
  }

  if is_finished and job.task.step is :repair(id) { @faults[id].is_fixed = true }
}

fn Building.take_random_step(edit self, number: Int, edit rng: Rng) {
  match rng.below(23) {
    0..=1 => @log_fault("fault {number}", edit rng)
    2 => if rng.below(3) == 0 { @withdraw_fault(edit rng) }
    3..=5 => @now += 30m * rng.below(4)
    6 => {
      // Whatever isn't on offer has to be refused.
      job = copy (rng.choice(@room.jobs(@now)) else return)
      if job.status is not :ready { expect @take_on(job, none) fails Refusal.not_ready }
    }
    7..=13 => {
      job = copy (rng.choice(@offers()) else return)
      @take_on(job, if rng.below(3) == 0 { rng.below(@walls[job.surface].size) } else { none })
    }
    14..=16 => @correct_wall(edit rng)
    else => if not @in_hand.is_empty() {
      job = @in_hand.remove(rng.below(@in_hand.size))
      match rng.below(6) {
        0 => @room.give_back(job.id, false, @now)
        1 => @work_on(job, false)
        else => @work_on(job, true)
      }
    }
  }
}

fn Building.has_fault_under(self, wall: Str, depth: Int) -> Bool {
  @faults.any((_, fault) => fault.wall == wall and fault.depth > depth)
}

fn Building.has_wet_coat(self, matches: fn(Coat) -> Bool) -> Bool {
  @walls.any((_, coats) => coats.any(coat => coat.wet_until > @now and matches(coat)))
}

fn Building.mess_of(self, job: Job) -> Mess {
  spec = @walls[job.surface][job.task.depth].spec
  match job.task.step {
    :open if spec.opening is :dusty => :dusty
    :repair(_) | :restore => spec.fitting
    else => :clean
  }
}

fn Building.expect_sensible_offer(self, job: Job) {
  (coats, at) = (@walls[job.surface], job.task.depth)
  for held in @in_hand.filter(held => held.surface == job.surface) {
    // Only work on different defects of one layer can share a wall.
    expect held.id != job.id and held.task.depth == at
    expect held.task.step is :repair(_) and job.task.step is :repair(_) | :inspect(_)
  }

  expect coats[..at].all(coat => coat.is_gone or coat.spec.opening is :not_needed)
  for depth, coat in coats {
    expect coat.wet_until <= @now or (depth == at and job.task.step is :repair(_))
  }

  match job.task.step {
    :open => expect @has_fault_under(job.surface, at) and not coats[at].is_gone
    :restore => {
      expect not @has_fault_under(job.surface, at)
      expect not coats[at].is_whole and coats[at + 1..].all(coat => coat.is_whole)
    }
    :repair(id) | :inspect(id) => {
      is_fixed = job.task.step is :inspect(_)
      expect @faults[id] == Fault { wall: job.surface, depth: at, is_fixed }
      expect coats[at..].all(coat => coat.is_whole)
    }
  }
}

fn Building.expect_no_harm(self) {
  (jobs, offers) = (@room.jobs(@now), @offers())
  for job in offers { @expect_sensible_offer(job) }
  expect Set.of(jobs.map(job => job.id)).size == jobs.size
  expect not jobs.any(job => @ended.has(job.id))

  for wall, coats in @walls {
    for depth, coat in coats {
      pending = jobs.count(
        job => job.surface == wall and job.task.depth == depth and job.task.step is :restore
      )
      expect pending == if not coat.is_whole or @has_fault_under(wall, depth) { 1 } else { 0 }
    }
  }

  messes = (offers + @in_hand).map(job => @mess_of(job))
  has_paint = messes.has(:wet_paint) or @has_wet_coat(coat => coat.paint_wet_until > @now)
  expect not (messes.has(:dusty) and has_paint)

  is_stuck = offers.is_empty() and @in_hand.is_empty() and not @has_wet_coat(_ => true)
  expect jobs.is_empty() or not is_stuck
}

test "no run of events does harm, and the work can always be completed" (seed: u64) {
  set_time_limit(120s)
  var rng = random.new(seed)
  var building = new_building(edit rng)
  for number in 0..230 {
    building.take_random_step(number, edit rng)
    building.expect_no_harm()
  }

  for _ in 0..1_000 {
    if building.in_hand.pop() is some(job) {
      building.work_on(job, true)
    } else if building.offers().first() is some(job) {
      building.take_on(job, none)
    } else if building.room.jobs(building.now).is_empty() {
      break
    } else {
      building.now += 1h
    }

    building.expect_no_harm()
  }

  expect building.faults.is_empty()
  expect building.walls.all((_, coats) => coats.all(coat => coat.is_whole))
}
