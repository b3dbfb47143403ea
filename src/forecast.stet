// Plays a room forward, as if it had its own workers and every inspection passed.
//
// Asking `Room.jobs` at every step would take the largest room far too long. So this keeps what's
// next on each surface, and only works that out again for the surface that has changed.
part followable

import ./hours { Hours }
import ./layers { Mess }
import ./names { Name }
import ./schedule { Booking, Room, job_id_of, status_in_room }
import ./sequence { Surface, Task }

// A job, and when it will be done. Work that isn't in the room's list yet has no `id`.
pub data Slot {
  id: Text?,
  surface: Text,
  task: Task,
  trade: Name?,
  holder: Text?,
  starts_at: Moment,
  ends_at: Moment,
  is_late: Bool,
}

// The slots are in the order in which they start.
pub data Forecast { slots: List<Slot>, clear_at: Moment }

// A task on the surface at `lane`. Trades are numbered, since comparing their names is slow.
data Work { lane: Size, task: Task, mess: Mess, trade: Size? }

// Work that's due and has its surface free, and when that's dry enough for it.
data Next { work: Work, dry_at: Moment }

data Going { work: Work, ends_at: Moment }

// A surface as it will be. `listed` has the tasks that it has today.
type Lane {
  id: Text,
  surface: Surface,
  listed: Set<Task>,
  next: List<Next> = [],
  paint_dry_at: Moment? = none,
}

type Play {
  hours: Hours,
  now: Moment,
  lanes: List<Lane>,
  legacy_paint_dry_at: Moment?,
  going: List<Going> = [],
  trade_numbers: Map<Text, Size> = Map(),
  slots: List<Slot> = [],
}

pub fn Forecast.new(room: Room, hours: Hours, now: Moment) -> Forecast {
  var play = Play {
    hours,
    now: hours.next_start(now),
    lanes: room.surfaces.map((id, surface) => Lane { id, surface, listed: Set.of(surface.plan()) }),
    legacy_paint_dry_at: room.legacy_paint_dry_at,
  }

  for booking in room.bookings { play.carry_on(booking, now) }
  for lane in 0..play.lanes.size {
    invariant every done in 0..lane { play.is_fresh(done) }

    play.refresh(lane)
  }

  loop {
    play.end_due_jobs()
    while play.first_offer() is some(work) { play.start(work) }

    play.now = hours.next_start(play.next_change() else break)
  }

  var clear_at = play.slots.map(slot => slot.ends_at).max() else now
  for lane in play.lanes {
    if lane.surface.has_work_left() { panic("a room's work never gets stuck") }
    clear_at = max(clear_at, lane.surface.dry_at())
  }

  // If the clock has gone back, an accepted job may start after others.
  var slots = take play.slots
  slots.sort_by(slot => slot.starts_at)
  Forecast { slots, clear_at }
}

fn Play.work_on(edit self, lane: Size, task: Task) -> Work {
  surface = @lanes[lane].surface
  trade: Size? = match surface.trade_for(task) {
    some(name) => @trade_numbers.get_or_insert(names.key(name), @trade_numbers.size)
    none => none
  }

  Work { lane, task, mess: surface.mess_of(task), trade }
}

// Works out what's next on a surface, which has to follow every change to it or its jobs.
fn Play.refresh(edit self, lane: Size) {
  claim @is_fresh(lane) and @only_changes_lane(old self, lane) and @going == old @going

  var next = List<Next>()
  for task in @lanes[lane].surface.first_due_tasks() {
    if @going.all(job => job.work.lane != lane or job.work.task.can_overlap(task)) {
      dry_at = @lanes[lane].surface.drying_until(task, @now) else @now
      next.push(Next { work: @work_on(lane, task), dry_at })
    }
  }

  @lanes[lane].next = next
  @lanes[lane].paint_dry_at = @lanes[lane].surface.paint_wet_until(@now)
}

fn Play.end_of(self, work: Work, start: Moment) -> Moment {
  spec = @lanes[work.lane].surface.layers[work.task.depth].spec
  match work.task.step {
    :open => @hours.end_of_work(start, spec.opening_minutes)
    :repair(_) | :restore => @hours.end_of_work(start, spec.fitting_minutes)
    :inspect(_) => start
  }
}

fn Play.slot_for(self, work: Work, starts_at: Moment) -> Slot {
  lane = @lanes[work.lane]
  Slot {
    id: if lane.listed.has(work.task) { job_id_of(lane.id, work.task) } else { none },
    surface: lane.id,
    task: work.task,
    trade: lane.surface.trade_for(work.task),
    holder: none,
    starts_at,
    ends_at: @end_of(work, starts_at),
    is_late: false,
  }
}

// Takes up a job that had been accepted when the forecast was asked for.
fn Play.carry_on(edit self, booking: Booking, asked_at: Moment) {
  lane = @lanes.find_where(it => it.id == booking.surface) else panic("a booking has a surface")
  work = @work_on(lane, booking.task)
  slot = @slot_for(work, booking.since)
  (ends_at, is_late) = (max(slot.ends_at, asked_at), slot.ends_at < asked_at)
  @slots.push(Slot { ..slot, holder: booking.by, ends_at, is_late })
  @going.push(Going { work, ends_at })
}

fn Play.start(edit self, work: Work) {
  proved require @is_all_fresh() and @is_open() and @is_safe_to_start(work)
  claim @is_all_fresh() and @is_open()

  slot = @slot_for(work, @now)
  if work.task.step is :inspect(defect) {
    @lanes[work.lane].surface.close_defect(defect)
  } else {
    @going.push(Going { work, ends_at: slot.ends_at })
  }

  @slots.push(slot)
  @refresh(work.lane)
}

// A job may have ended while the site was closed, so it dries from its own end.
fn Play.end_due_jobs(edit self) {
  proved require @is_all_fresh() and @is_open()
  claim @is_all_fresh() and @is_open()

  while @going.find_where(job => job.ends_at <= @now) is some(at) {
    invariant @is_all_fresh() and @is_open()

    Going { work, ends_at } = @going.swap_remove(at)
    @lanes[work.lane].surface.finish(work.task, ends_at)
    @refresh(work.lane)
  }
}

fn Play.has_going(self, mess: Mess) -> Bool { @going.any(job => job.work.mess == mess) }

fn Play.paint_dry_at(self) -> Moment {
  claim result >= (@legacy_paint_dry_at else @now)
  claim every lane in @lanes { result >= (lane.paint_dry_at else @now) }

  var dry_at = @legacy_paint_dry_at else @now
  for lane in @lanes { dry_at = max(dry_at, lane.paint_dry_at else @now) }
  dry_at
}

// The first job in the room's list that's on offer, and whose trade is free.
fn Play.first_offer(self) -> Work? {
  proved require @is_all_fresh()
  claim if result is some(work) { @is_safe_to_start(work) }

  has_paint = @has_going(:wet_paint) or @paint_dry_at() > @now
  has_dust = @has_going(:dusty)
    or @lanes.any(lane => lane.next.any(next => next.work.mess is :dusty and next.dry_at <= @now))
  for lane in @lanes {
    for Next { work, dry_at } in lane.next {
      is_offered = dry_at <= @now and status_in_room(work.mess, has_paint, has_dust) is :ready
      if is_offered and not @going.any(job => job.work.trade == work.trade) { return work }
    }
  }

  none
}

// When a job will next end, or a wait for drying. Nothing else can let another job start.
fn Play.next_change(self) -> Moment? {
  var times = @going.map(job => job.ends_at)
  times.push(@paint_dry_at())
  for lane in @lanes {
    for next in lane.next { times.push(next.dry_at) }
  }

  times.retain(time => time > @now)
  times.min()
}
