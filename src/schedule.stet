// One room, and which of its jobs may start.
part room_work, room_surfaces, legacy_paint, dust_and_paint

import server/store
import ./layers { LayerSpecs, Mess }
import ./names { Name, NameSet }
import ./sequence { Defect, Surface, Task, untouched_dry_at }

pub type Refusal =
  | name_taken
  | too_many_surfaces
  | too_many_defects
  | no_such_job
  | wrong_trade
  | not_ready
  | not_yours
  | not_accepted
  | not_an_inspection
  | needs_inspection
  | work_under_way
  | no_such_surface
  | layers_in_use
  | layers_unclear
  | dust_under_way

// A job that's `ready` is on offer. The cases after `recalled` say what a job is waiting for.
pub type Status =
  | ready
  | under_way
  | recalled  // It's under way, but a defect has since been logged beneath it.
  | after_earlier_jobs
  | surface_in_use
  | drying(Moment)
  | wet_paint
  | dusty_work

// A task of a surface's plan, as it stands at some moment. An inspection has no trade.
pub data Job { id: Text, surface: Text, task: Task, trade: Name?, mess: Mess, status: Status }

// A job that a subcontractor has accepted.
pub data Booking { job: Text, surface: Text, task: Task, mess: Mess, by: Text, since: Moment }

// `legacy_paint_dry_at` comes from older data (see legacy_paint.stet).
pub type Room {
  pub readonly name: Name,
  pub readonly surfaces: Map<Text, Surface> = Map(),
  pub readonly bookings: List<Booking> = [],
  pub readonly legacy_paint_dry_at: Moment? = none,
}
  // Dusty work is never under way beside painting, or beside paint that isn't known to have dried.
  claim if @bookings.any(booking => booking.mess is :dusty) {
    @bookings.all(booking => booking.mess is not :wet_paint) and @legacy_paint_dry_at is none
  }
  // No job is booked twice.
  // allow(slow-guard): a room has at most one booking for each open defect and each surface.
  claim every i in 0..@bookings.size {
    every j in 0..i { @bookings[i].job != @bookings[j].job }
  }
  // Nothing cuts the legacy wait short. `accept` has its own claim.
  claim every method except [accept] {
    if old @legacy_paint_dry_at is some(was) {
      @legacy_paint_dry_at is some(dry_at) and dry_at >= was
    }
  }
  // A job stays booked until it's finished or given back. These have their own claims.
  claim every method except [accept, finish, give_back, move_surface] { @bookings == old @bookings }
  // Each booking has the mess that its layer's description gives (see dust_and_paint.stet).
  claim every method {
    if (old self).knows_its_messes() { @knows_its_messes() }
  }
  // No paint is wet beside accepted dusty work. These two claim it from their own `now` on.
  claim every method except [accept, correct_surface] {
    every at: Moment { @keeps_paint_safe(old self, at) }
  }
  // A disturbed layer stays so until its restoration is finished. These have their own claims.
  claim every method except [finish, move_surface] {
    every id, was in old @surfaces {
      @surfaces.get(id) is some(surface) and surface.is_as_disturbed_as(was)
    }
  }
  // No layer is counted as dry any sooner. These have their own claims.
  claim every method except [correct_surface, move_surface] {
    every id, was in old @surfaces {
      @surfaces.get(id) is some(surface)
        and surface.layers.size == was.layers.size
        and surface.dries_no_sooner_than(was)
    }
  }
  // Only work makes a surface count as applied to, and nothing undoes that. These have their own
  // claims.
  claim every method except [finish, give_back, move_surface] {
    every id, was in old @surfaces {
      @surfaces.get(id) is some(surface)
        and surface.may_have_been_applied() == was.may_have_been_applied()
    }
  }
  // A defect stays open until it's inspected or withdrawn. These have their own claims.
  claim every method except [inspect, withdraw_defect, move_surface] {
    every id, was in old @surfaces {
      @surfaces.get(id) is some(surface) and surface.keeps_defects_of(was)
    }
  }

pub Room is store.Row { legacy_paint_dry_at as "paint_dry_at" }

pub fn Room.new(name: Name) -> Room {
  claim result.knows_its_messes() and every at: Moment { result.is_paint_safe(at) }

  Room { name }
}

// Every remaining job in the room, with each surface's in their order.
pub fn Room.jobs(self, now: Moment) -> List<Job> {
  claim every job in result { @is_safe_on_surface(job, now) }
  claim not (@schedules_dust(result) and @schedules_paint(result, now))
  claim every job in result {
    if job.status is :ready and job.mess is :dusty { not @has_drying_paint(now) }
  }

  claim every id, surface in @surfaces { lists_restorations(result, id, surface) }

  // If there's work left, and nobody and nothing to wait for, then something is on offer.
  claim if not @has_wet_paint(now) and any _, surface in @surfaces { @could_go_on(surface, now) } {
    any job in result { job.status is :ready }
  }

  jobs = @jobs_by_surface(now)

  // Dust goes before paint, even if it has to wait for other paint to dry first. So a run of
  // painting jobs can't hold it up for good.
  has_paint = @has_wet_paint(now)
  has_dust = @has_booked(:dusty) or jobs.any(job => job.status is :ready and job.mess is :dusty)
  jobs.map(job => match job.status {
    :ready => Job { ..job, status: status_in_room(job.mess, has_paint, has_dust) }
    else => job
  })
}

// How a job stands if its own surface is ready for it.
pub table status_in_room(mess: Mess, has_paint: Bool, has_dust: Bool) -> Status {
  :dusty     | true | _    => :wet_paint
  :wet_paint | _    | true => :dusty_work
  _          | _    | _    => :ready
}

// The jobs as their own surfaces would have them, whatever is going on elsewhere in the room.
fn Room.jobs_by_surface(self, now: Moment) -> List<Job> {
  claim every job in result { @is_safe_on_surface(job, now) }
  claim every id, surface in @surfaces { lists_restorations(result, id, surface) }
  claim every _, surface in @surfaces {
    if @could_go_on(surface, now) {
      any job in result { job.status is :ready }
    }
  }

  var jobs = List<Job>()
  for id, surface in @surfaces {
    invariant every other_id, other in @surfaces {
      if not _rest.has(other_id) and @could_go_on(other, now) {
        any job in jobs { job.status is :ready }
      }
    }

    invariant every job in jobs { not _rest.has(job.surface) }
    invariant every other_id, other in @surfaces {
      if not _rest.has(other_id) { lists_restorations(jobs, other_id, other) }
    }

    jobs.append(@jobs_on_surface(id, surface, now))
  }

  jobs
}

fn Room.jobs_on_surface(self, id: Str, surface: Surface, now: Moment) -> List<Job> {
  proved require @surfaces.get(id) is some(stored) and identical(stored, surface)
  claim every job in result { job.surface == id and @is_safe_on_surface(job, now) }
  claim lists_restorations(result, id, surface)
  claim if @could_go_on(surface, now) {
    any job in result { job.status is :ready }
  }

  surface.plan().map(task => @job_on_surface(id, surface, task, now))
}

fn Room.job_on_surface(self, surface_id: Str, surface: Surface, task: Task, now: Moment) -> Job {
  proved require @surfaces.get(surface_id) is some(stored) and identical(stored, surface)
  proved require task.depth < surface.layers.size
  claim result.surface == surface_id and result.task == task and @is_safe_on_surface(result, now)
  claim if @could_go_on(surface, now) and surface.is_next(task) { result.status is :ready }

  id = job_id_of(surface_id, task)
  status: Status = if @booking(id) is not none {
    if surface.is_due(task) { :under_way } else { :recalled }
  } else if not surface.is_due(task) {
    :after_earlier_jobs
  } else if @bookings.any(
    other => not other.task.can_overlap(task) and other.surface == surface_id
  ) {
    :surface_in_use
  } else if surface.drying_until(task, now) is some(until) {
    :drying(until)
  } else {
    :ready
  }

  trade = surface.trade_for(task)
  Job { id, surface: surface_id, task, trade, mess: surface.mess_of(task), status }
}

// A job keeps its id however often the sequence is rebuilt, and no later job gets it again.
pub fn job_id_of(surface_id: Str, task: Task) -> Text {
  match task.step {
    :open => "{surface_id}-open-{task.depth}-{task.round}"
    :repair(defect) => "{defect}-repair-{task.round}"
    :inspect(defect) => "{defect}-inspect-{task.round}"
    :restore => "{surface_id}-restore-{task.depth}-{task.round}"
  }
}

pub fn Room.job(self, id: Str, now: Moment) -> Job {
  claim if succeeds {
    result.id == id and @jobs(now).has(result)
  } else {
    every job in @jobs(now) { job.id != id }
  }

  @jobs(now).first_where(job => job.id == id) else fail Refusal.no_such_job
}

pub fn Room.booking(self, job_id: Str) -> read Booking? {
  @bookings.first_where(booking => booking.job == job_id)
}

fn Room.has_booked(self, mess: Mess) -> Bool { @bookings.any(booking => booking.mess == mess) }

fn Room.has_wet_paint(self, now: Moment) -> Bool {
  @has_booked(:wet_paint) or @paint_wet_until(now) is not none
}

// Returns when the last of the room's paint will be dry, or none if none is wet now.
fn Room.paint_wet_until(self, now: Moment) -> Moment? {
  // By a clock that's set before `untouched_dry_at`, even paint that was never applied has a wait.
  claim if @has_drying_paint(now) {
    result is not none
  } else {
    result is none or now < untouched_dry_at
  }

  var until = max(now, @legacy_paint_dry_at else now)
  for _, surface in @surfaces { until = max(until, surface.paint_wet_until(now) else now) }
  if until > now { until } else { none }
}

// When a job with this status will stop waiting for something to dry, if that's known.
pub fn Room.end_of_wait(self, status: Status, now: Moment) -> Moment? {
  match status {
    :drying(until) => until
    :wet_paint if not @has_booked(:wet_paint) => @paint_wet_until(now)
    else => none
  }
}

// ---- The terms that the claims use. None of this is built into the program. ----

// A job has its layer's mess and trade, and if it's on offer, it isn't booked and is safe to start.
// An accepted closing isn't shown as under way once there's a defect beneath it.
spec fn Room.is_safe_on_surface(self, job: Job, now: Moment) -> Bool {
  @surfaces.get(job.surface) is some(surface)
    and job.task.depth < surface.layers.size
    and surface.makes_mess(job.task, job.mess)
    and (job.trade is none) == (job.task.step is :inspect(_))
    and if job.trade is some(trade) { trade == surface.layers[job.task.depth].spec.trade }
    and if job.status is :under_way and job.task.step is :restore {
      every defect in surface.defects { defect.depth <= job.task.depth }
    }
    and if job.status is :ready {
      (every booking in @bookings { booking.job != job.id })
        and @is_safe_to_start(job.surface, job.task, now)
    }
}

// The surface is dry enough, and the task closes no layer over a defect, and inspects none that
// awaits repair.
spec fn Room.is_safe_to_start(self, surface_id: Str, task: Task, now: Moment) -> Bool {
  @surfaces.get(surface_id) is some(surface)
    and surface.is_dry_for(task, now)
    and if task.step is :restore {
      every defect in surface.defects { defect.depth <= task.depth }
    }
    and if task.step is :inspect(id) { surface.has_repaired(id) }
}

// A layer has one restoration if it's disturbed or covers a defect, and otherwise none.
spec fn lists_restorations(jobs: [Job], id: Str, surface: Surface) -> Bool {
  every depth in 0..surface.layers.size {
    jobs.count(job => job.surface == id and job.task.step is :restore and job.task.depth == depth)
      == if surface.awaits_restoration(depth) { 1 } else { 0 }
  }
}

// The surface is dry and has work left, and nobody is at work in the room.
spec fn Room.could_go_on(self, surface: Surface, now: Moment) -> Bool {
  @bookings.is_empty()
    and surface.has_work_left()
    and every layer in surface.layers { not layer.is_wet(now) }
}

spec fn Room.has_drying_paint(self, now: Moment) -> Bool {
  @has_legacy_wait(now) or @has_wet_layer_of_paint(now)
}

spec fn Room.schedules_dust(self, jobs: [Job]) -> Bool {
  (any job in jobs { job.status is :ready and job.mess is :dusty })
    or (any booking in @bookings { booking.mess is :dusty })
}

spec fn Room.schedules_paint(self, jobs: [Job], now: Moment) -> Bool {
  (any job in jobs { job.status is :ready and job.mess is :wet_paint })
    or (any booking in @bookings { booking.mess is :wet_paint })
    or @has_legacy_wait(now)
}
