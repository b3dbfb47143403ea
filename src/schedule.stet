// One room: its surfaces, and which of their jobs may start.
part dust_and_paint

import server/store
import ./layers { LayerSpecs, Mess }
import ./names { Name, NameSet }
import ./sequence { Defect, Surface, Task }

const max_surfaces = 100
const max_open_defects = 500

pub type Refusal =
  | name_taken
  | too_many_surfaces
  | too_many_defects
  | no_such_job
  | wrong_trade
  | not_ready
  | not_yours
  | not_accepted
  | not_an_inspection
  | needs_inspection
  | work_under_way
  | no_such_surface
  | layers_in_use
  | layers_unclear
  | dust_under_way

// A job that's `ready` is on offer. The cases after `recalled` say what a job is waiting for.
pub type Status =
  | ready
  | under_way
  | recalled  // It's under way, but a defect has since been logged beneath it.
  | after_earlier_jobs
  | surface_in_use
  | drying(Moment)
  | wet_paint
  | dusty_work

// A task of a surface's plan, as it stands at some moment. An inspection has no trade.
pub data Job { id: Text, surface: Text, task: Task, trade: Name?, mess: Mess, status: Status }

// A job that a subcontractor has accepted.
pub data Booking { job: Text, surface: Text, task: Task, mess: Mess, by: Text, since: Moment }

// Earlier releases kept one wait for all of a room's paint. It doesn't say which layers it's for,
// so `legacy_paint_dry_at` is left to run out.
pub type Room {
  pub readonly name: Name,
  pub readonly surfaces: Map<Text, Surface> = Map(),
  pub readonly bookings: List<Booking> = [],
  pub readonly legacy_paint_dry_at: Moment? = none,
}
  // Dusty work is never under way beside painting, or beside paint that isn't known to have dried.
  claim if @bookings.any(booking => booking.mess is :dusty) {
    @bookings.all(booking => booking.mess is not :wet_paint) and @legacy_paint_dry_at is none
  }
  // No job is booked twice.
  // allow(slow-guard): a room has at most one booking for each open defect and each surface.
  claim every i in 0..@bookings.size {
    every j in 0..i { @bookings[i].job != @bookings[j].job }
  }
  // Nothing cuts that wait short. `accept` has its own claim.
  claim every method except [accept] {
    if old @legacy_paint_dry_at is some(was) {
      @legacy_paint_dry_at is some(dry_at) and dry_at >= was
    }
  }
  // A job stays booked until it's finished or given back. These have their own claims.
  claim every method except [accept, finish, give_back, move_surface] { @bookings == old @bookings }
  // Each booking has the mess that its layer's description gives (see dust_and_paint.stet).
  claim every method {
    if (old self).knows_its_messes() { @knows_its_messes() }
  }
  // No paint is wet beside accepted dusty work. These two claim it from their own `now` on.
  claim every method except [accept, redescribe_surface] {
    every at: Moment { @keeps_paint_safe(old self, at) }
  }
  // A disturbed layer stays so until its restoration is finished. These have their own claims.
  claim every method except [finish, move_surface] {
    every id, was in old @surfaces {
      @surfaces.get(id) is some(surface) and surface.is_as_disturbed_as(was)
    }
  }
  // No layer is counted as dry any sooner. These have their own claims.
  claim every method except [redescribe_surface, move_surface] {
    every id, was in old @surfaces {
      @surfaces.get(id) is some(surface)
        and surface.layers.size == was.layers.size
        and surface.dries_no_sooner_than(was)
    }
  }
  // Only work makes a surface count as applied to, and nothing undoes that. These have their own
  // claims.
  claim every method except [finish, give_back, move_surface] {
    every id, was in old @surfaces {
      @surfaces.get(id) is some(surface)
        and surface.may_have_been_applied() == was.may_have_been_applied()
    }
  }
  // A defect stays open until it's inspected or withdrawn. These have their own claims.
  claim every method except [inspect, withdraw_defect, move_surface] {
    every id, was in old @surfaces {
      @surfaces.get(id) is some(surface) and surface.keeps_defects_of(was)
    }
  }

pub Room is store.Row { legacy_paint_dry_at as "paint_dry_at" }

pub fn Room.new(name: Name) -> Room {
  claim result.knows_its_messes() and every at: Moment { result.is_paint_safe(at) }

  Room { name }
}

// Names are unique, since two descriptions of one wall wouldn't share their work.
pub fn Room.add_surface(edit self, id: Str, name: Name, specs: LayerSpecs) {
  require not @surfaces.has(id)
  claim if succeeds { not @surfaces[id].may_have_been_applied() }

  if @surfaces.size >= max_surfaces { fail Refusal.too_many_surfaces }
  if @has_surface_named(name) { fail Refusal.name_taken }
  @surfaces[id] = Surface(name, specs)
}

// An accepted job keeps the terms that it was offered on, so this waits until there's none.
pub fn Room.redescribe_surface(
  edit self,
  id: Str,
  name: Name,
  specs: LayerSpecs,
  backdate: Bool,
  now: Moment,
) {
  claim every at: Moment {
    if at >= now { @keeps_paint_safe(old self, at) }
  }

  // Only backdating shortens a wait, on this surface alone, and to the time that's now described.
  claim every surface_id, was in old @surfaces {
    backdated_at: Moment? = if backdate { now } else { none }
    @surfaces.get(surface_id) is some(surface)
      and if fails or surface_id != id {
        surface == was
      } else if was.is_kept_by(specs) {
        surface.only_adds_sound_layers_to(was)
          and surface.dries_from_same_times_as(was, backdated_at)
          and (backdate or surface.dries_no_sooner_than(was))
      } else {
        not was.has_work_left()
          and (every layer in was.layers { not layer.is_wet(now) })
          and surface.keeps_own_times_of(was, backdated_at)
      }
  }

  // Work that's left, or drying, never stops a layer from being added beneath the others.
  claim if fails Refusal.layers_in_use { not (old @surfaces)[id].is_kept_by(specs) }

  claim if succeeds and backdate { @surfaces[id].is_backdated() }
  claim if succeeds and backdate { @surfaces[id].dries_in_time_from(now) }
  claim if succeeds { @surfaces[id].is_described_as(specs) } else { identical(self, old self) }

  surface = @surfaces.get(id) else fail Refusal.no_such_surface
  if @surfaces.any((other_id, other) => other_id != id and names.same(other.name, name)) {
    fail Refusal.name_taken
  }

  if @bookings.any(booking => booking.surface == id) { fail Refusal.work_under_way }
  is_in_use = surface.has_work_left() or now < surface.dry_at()
  if is_in_use and not surface.is_kept_by(specs) { fail Refusal.layers_in_use }
  if surface.is_unclear_in(specs) { fail Refusal.layers_unclear }

  var corrected = copy surface

  // allow(slow-guard): a surface has at most 16 layers.
  corrected.redescribe(name, specs)

  // A layer may have turned out to be paint, or to be slower to dry.
  if @has_booked(:dusty) and corrected.paint_wet_until(now) is not none {
    fail Refusal.dust_under_way
  }

  // This comes last, so that it lifts no refusal. It makes nothing wetter than the correction did.
  if backdate { corrected.backdate(now) }
  @surfaces[id] = corrected
}

// Moves a surface to the end of another room, with its defects and the jobs that are accepted on
// it. One that has never had a defect hasn't been worked on, even if its older data can't show
// that.
pub fn Room.move_surface(
  edit self,
  id: Str,
  edit to: Room,
  now: Moment,
  has_had_defect: Bool = true,
) {
  require not to.surfaces.has(id)

  // allow(slow-guard): a room has at most one booking for each open defect and each surface.
  require every ours in @bookings {
    every theirs in to.bookings { ours.job != theirs.job }
  }

  claim if fails { identical(self, old self) and identical(to, old to) }

  // The surface is just as it was, in the new room alone, and no other is touched.
  claim if succeeds {
    (old @surfaces).has(id)
      and to.surfaces.get(id) == (old @surfaces).get(id)
      and not @surfaces.has(id)
  }

  claim every other: Text {
    other == id
      or (@surfaces.get(other) == (old @surfaces).get(other)
        and to.surfaces.get(other) == (old to.surfaces).get(other))
  }

  claim if succeeds {
    @bookings == (old @bookings).filter(booking => booking.surface != id)
      and to.bookings == old to.bookings + (old @bookings).filter(booking => booking.surface == id)
  }

  // The new room keeps dust and paint apart, as the old one does by Room's claims.
  claim if (old self).knows_its_messes() and (old to).knows_its_messes() { to.knows_its_messes() }
  claim every at: Moment {
    if succeeds and at >= now { to.is_paint_safe(at) }
  }

  // A whole room's wait for paint keeps dust from all that it may have been for, and nothing else.
  claim every at: Moment {
    if succeeds and at >= now {
      to.has_legacy_wait(at)
        == ((old to).has_legacy_wait(at)
          or (@has_legacy_wait(at) and has_had_defect and to.surfaces[id].may_have_been_applied()))
    }
  }

  surface = copy (@surfaces.get(id) else fail Refusal.no_such_surface)
  bookings = to.bookings + @bookings.filter(booking => booking.surface == id)
  if to.surfaces.size >= max_surfaces { fail Refusal.too_many_surfaces }
  if to.has_surface_named(surface.name) { fail Refusal.name_taken }
  if to.open_defects() + surface.defects.size > max_open_defects { fail Refusal.too_many_defects }

  // The room's own wait for paint may be for this surface.
  var legacy_dry_at = max(now, to.legacy_paint_dry_at else now)
  if has_had_defect and surface.may_have_been_applied() {
    legacy_dry_at = max(legacy_dry_at, @legacy_paint_dry_at else now)
  }

  var joined = copy to.surfaces
  joined[id] = surface
  has_paint = legacy_dry_at > now
    or bookings.any(booking => booking.mess is :wet_paint)
    or joined.any((_, other) => other.paint_wet_until(now) is not none)
  if has_paint and bookings.any(booking => booking.mess is :dusty) { fail Refusal.dust_under_way }

  to = Room {
    name: to.name,
    surfaces: joined,
    bookings,
    legacy_paint_dry_at: if legacy_dry_at > now { legacy_dry_at } else { none },
  }

  @surfaces.retain((other, _) => other != id)
  @bookings.retain(booking => booking.surface != id)
}

fn Room.has_surface_named(self, name: Str) -> Bool {
  @surfaces.any((_, surface) => names.same(surface.name, name))
}

fn Room.open_defects(self) -> Int { @surfaces.map((_, surface) => surface.defects.size).sum() }

pub fn Room.log_defect(edit self, surface_id: Str, id: Str, depth: Size) {
  claim if succeeds { @surfaces[surface_id].defects.has(Defect { id, depth }) }

  if @open_defects() >= max_open_defects { fail Refusal.too_many_defects }
  @surfaces[surface_id].log_defect(id, depth)
}

pub fn Room.booking(self, job_id: Str) -> read Booking? {
  @bookings.first_where(booking => booking.job == job_id)
}

fn Room.has_booked(self, mess: Mess) -> Bool { @bookings.any(booking => booking.mess == mess) }

fn Room.has_wet_paint(self, now: Moment) -> Bool {
  @has_booked(:wet_paint) or @paint_wet_until(now) is not none
}

// Returns when the last of the room's paint will be dry, or none if none is wet now.
fn Room.paint_wet_until(self, now: Moment) -> Moment? {
  claim if @has_drying_paint(now) {
    result is not none
  } else {
    result is none or now < Moment.epoch()
  }

  var until = max(now, @legacy_paint_dry_at else now)
  for _, surface in @surfaces { until = max(until, surface.paint_wet_until(now) else now) }
  if until > now { until } else { none }
}

// When a job with this status will stop waiting for something to dry, if that's known.
pub fn Room.end_of_wait(self, status: Status, now: Moment) -> Moment? {
  match status {
    :drying(until) => until
    :wet_paint if not @has_booked(:wet_paint) => @paint_wet_until(now)
    else => none
  }
}

// Every remaining job in the room, with each surface's in their order.
pub fn Room.jobs(self, now: Moment) -> List<Job> {
  claim every job in result { @is_safe_on_surface(job, now) }
  claim not (@schedules_dust(result) and @schedules_paint(result, now))
  claim every job in result {
    if job.status is :ready and job.mess is :dusty { not @has_drying_paint(now) }
  }

  claim every id, surface in @surfaces { lists_restorations(result, id, surface) }

  // If there's work left, and nobody and nothing to wait for, then something is on offer.
  claim if not @has_wet_paint(now) and any _, surface in @surfaces { @could_go_on(surface, now) } {
    any job in result { job.status is :ready }
  }

  jobs = @jobs_by_surface(now)

  // Dust goes before paint, even if it has to wait for other paint to dry first. So a run of
  // painting jobs can't hold it up for good.
  has_paint = @has_wet_paint(now)
  has_dust = @has_booked(:dusty) or jobs.any(job => job.status is :ready and job.mess is :dusty)
  jobs.map(job => match job.status {
    :ready => Job { ..job, status: status_in_room(job.mess, has_paint, has_dust) }
    else => job
  })
}

// How a job stands if its own surface is ready for it.
pub table status_in_room(mess: Mess, has_paint: Bool, has_dust: Bool) -> Status {
  :dusty     | true | _    => :wet_paint
  :wet_paint | _    | true => :dusty_work
  _          | _    | _    => :ready
}

// The jobs as their own surfaces would have them, whatever is going on elsewhere in the room.
fn Room.jobs_by_surface(self, now: Moment) -> List<Job> {
  claim every job in result { @is_safe_on_surface(job, now) }
  claim every id, surface in @surfaces { lists_restorations(result, id, surface) }
  claim every _, surface in @surfaces {
    if @could_go_on(surface, now) {
      any job in result { job.status is :ready }
    }
  }

  var jobs = List<Job>()
  for id, surface in @surfaces {
    invariant every other_id, other in @surfaces {
      if not _rest.has(other_id) and @could_go_on(other, now) {
        any job in jobs { job.status is :ready }
      }
    }

    invariant every job in jobs { not _rest.has(job.surface) }
    invariant every other_id, other in @surfaces {
      if not _rest.has(other_id) { lists_restorations(jobs, other_id, other) }
    }

    jobs.append(@jobs_on_surface(id, surface, now))
  }

  jobs
}

fn Room.jobs_on_surface(self, id: Str, surface: Surface, now: Moment) -> List<Job> {
  proved require @surfaces.get(id) is some(stored) and identical(stored, surface)
  claim every job in result { job.surface == id and @is_safe_on_surface(job, now) }
  claim lists_restorations(result, id, surface)
  claim if @could_go_on(surface, now) {
    any job in result { job.status is :ready }
  }

  surface.plan().map(task => @job_on_surface(id, surface, task, now))
}

// The surface is dry and has work left, and nobody is at work in the room.
spec fn Room.could_go_on(self, surface: Surface, now: Moment) -> Bool {
  @bookings.is_empty()
    and surface.has_work_left()
    and every layer in surface.layers { not layer.is_wet(now) }
}

// A layer has one restoration if it's disturbed or covers a defect, and otherwise none.
spec fn lists_restorations(jobs: [Job], id: Str, surface: Surface) -> Bool {
  every depth in 0..surface.layers.size {
    jobs.count(job => job.surface == id and job.task.step is :restore and job.task.depth == depth)
      == if surface.awaits_restoration(depth) { 1 } else { 0 }
  }
}

// A job has its layer's mess and trade, and if it's on offer, it isn't booked and is safe to start.
// An accepted closing isn't shown as under way once there's a defect beneath it.
spec fn Room.is_safe_on_surface(self, job: Job, now: Moment) -> Bool {
  @surfaces.get(job.surface) is some(surface)
    and job.task.depth < surface.layers.size
    and surface.makes_mess(job.task, job.mess)
    and (job.trade is none) == (job.task.step is :inspect(_))
    and if job.trade is some(trade) { trade == surface.layers[job.task.depth].spec.trade }
    and if job.status is :under_way and job.task.step is :restore {
      every defect in surface.defects { defect.depth <= job.task.depth }
    }
    and if job.status is :ready {
      (every booking in @bookings { booking.job != job.id })
        and @is_safe_to_start(job.surface, job.task, now)
    }
}

// The surface is dry enough, and the task closes no layer over a defect, and inspects none that
// awaits repair.
spec fn Room.is_safe_to_start(self, surface_id: Str, task: Task, now: Moment) -> Bool {
  @surfaces.get(surface_id) is some(surface)
    and surface.is_dry_for(task, now)
    and if task.step is :restore {
      every defect in surface.defects { defect.depth <= task.depth }
    }
    and if task.step is :inspect(id) { surface.has_repaired(id) }
}

spec fn Room.has_legacy_wait(self, at: Moment) -> Bool {
  @legacy_paint_dry_at is some(dry_at) and at < dry_at
}

spec fn Room.has_drying_paint(self, now: Moment) -> Bool {
  (@legacy_paint_dry_at is some(dry_at) and now < dry_at) or @has_wet_layer_of_paint(now)
}

spec fn Room.schedules_dust(self, jobs: [Job]) -> Bool {
  (any job in jobs { job.status is :ready and job.mess is :dusty })
    or (any booking in @bookings { booking.mess is :dusty })
}

spec fn Room.schedules_paint(self, jobs: [Job], now: Moment) -> Bool {
  (any job in jobs { job.status is :ready and job.mess is :wet_paint })
    or (any booking in @bookings { booking.mess is :wet_paint })
    or (@legacy_paint_dry_at is some(dry_at) and now < dry_at)
}

fn Room.job_on_surface(self, surface_id: Str, surface: Surface, task: Task, now: Moment) -> Job {
  proved require @surfaces.get(surface_id) is some(stored) and identical(stored, surface)
  proved require task.depth < surface.layers.size
  claim result.surface == surface_id and result.task == task and @is_safe_on_surface(result, now)
  claim if @could_go_on(surface, now) and surface.is_next(task) { result.status is :ready }

  id = job_id_of(surface_id, task)
  status: Status = if @booking(id) is not none {
    if surface.is_due(task) { :under_way } else { :recalled }
  } else if not surface.is_due(task) {
    :after_earlier_jobs
  } else if @bookings.any(
    other => not other.task.can_overlap(task) and other.surface == surface_id
  ) {
    :surface_in_use
  } else if surface.drying_until(task, now) is some(until) {
    :drying(until)
  } else {
    :ready
  }

  trade = surface.trade_for(task)
  Job { id, surface: surface_id, task, trade, mess: surface.mess_of(task), status }
}

// A job keeps its id however often the sequence is rebuilt, and no later job gets it again.
pub fn job_id_of(surface_id: Str, task: Task) -> Text {
  match task.step {
    :open => "{surface_id}-open-{task.depth}-{task.round}"
    :repair(defect) => "{defect}-repair-{task.round}"
    :inspect(defect) => "{defect}-inspect-{task.round}"
    :restore => "{surface_id}-restore-{task.depth}-{task.round}"
  }
}

pub fn Room.job(self, id: Str, now: Moment) -> Job {
  claim if succeeds {
    result.id == id and @jobs(now).has(result)
  } else {
    every job in @jobs(now) { job.id != id }
  }

  @jobs(now).first_where(job => job.id == id) else fail Refusal.no_such_job
}

pub fn Job.is_for(self, trades: NameSet) -> Bool { @trade is some(needed) and trades.has(needed) }

// Books a job that's on offer for a subcontractor who has these trades.
pub fn Room.accept(edit self, job_id: Str, by: Str, trades: NameSet, now: Moment) {
  // The record of drying paint is only dropped once it's dry.
  claim @legacy_paint_dry_at == old @legacy_paint_dry_at
    or (old @legacy_paint_dry_at is some(dry_at) and dry_at <= now)
  claim every at: Moment {
    if at >= now { @keeps_paint_safe(old self, at) }
  }

  claim if fails { identical(self, old self) }
  claim if succeeds {
    @bookings.last() is some(booking)
      and @bookings == old @bookings + [booking]
      and booking.job == job_id
      and booking.by == by
      and @is_safe_to_start(booking.surface, booking.task, now)
      and trades.has(@surfaces[booking.surface].layers[booking.task.depth].spec.trade)
  }

  // What's on offer can be accepted by anyone of its trade.
  claim if (old self).job(job_id, now) returns offer {
    succeeds == (offer.status is :ready and offer.is_for(trades))
  }

  job = @job(job_id, now)
  if not job.is_for(trades) { fail Refusal.wrong_trade }
  if job.status is not :ready { fail Refusal.not_ready }
  if job.mess is :dusty { @legacy_paint_dry_at = none }
  @bookings.push(Booking {
    job: job.id,
    surface: job.surface,
    task: job.task,
    mess: job.mess,
    by,
    since: now,
  })
}

// A recalled job can be finished too, since the record has to follow what was really done. The plan
// then opens its layer again.
pub fn Room.finish(edit self, job_id: Str, by: Str, now: Moment) {
  claim if succeeds { (old self).booking(job_id)?.by == by }
  claim if succeeds { @waits_for_paint_of(old self, job_id, now) }
  claim if succeeds { @shows_work_of(old self, job_id, true, now) }
  claim if succeeds {
    @bookings == (old @bookings).filter(booking => booking.job != job_id)
  }

  claim if fails { identical(self, old self) }

  booking = @booking_of_job(job_id, now)
  if booking.by != by { fail Refusal.not_yours }
  @surfaces[booking.surface].finish(booking.task, now)
  @bookings.retain(other => other.job != job_id)
}

// Puts an accepted job back among those to be offered. If it was started, its layer is left damaged
// and what was applied has to dry.
pub fn Room.give_back(edit self, job_id: Str, was_started: Bool, now: Moment) {
  claim if succeeds and was_started { @waits_for_paint_of(old self, job_id, now) }
  claim if succeeds and was_started { @shows_work_of(old self, job_id, false, now) }
  claim if not was_started { identical(@surfaces, old @surfaces) }
  claim if succeeds {
    @bookings == (old @bookings).filter(booking => booking.job != job_id)
  }

  claim if fails { identical(self, old self) }

  booking = @booking_of_job(job_id, now)
  if was_started { @surfaces[booking.surface].abandon(booking.task, now) }
  @bookings.retain(other => other.job != job_id)
}

// The work of that job is recorded on its own surface, and no other is touched.
spec fn Room.shows_work_of(
  self,
  before: Room,
  job_id: Str,
  is_finished: Bool,
  now: Moment,
) -> Bool {
  before.booking(job_id) is some(booking)
    and before.surfaces.has(booking.surface)
    and every id, was in before.surfaces {
      @surfaces.get(id) is some(surface)
        and if id == booking.surface {
          surface.shows_work(was, booking.task, is_finished, now)
            and surface.shows_repair(was, booking.task, is_finished)
        } else {
          surface == was
        }
    }
}

// If that job was painting, its layer now counts as wet paint for at least its drying time.
spec fn Room.waits_for_paint_of(self, before: Room, job_id: Str, now: Moment) -> Bool {
  if before.knows_its_messes()
      and before.booking(job_id) is some(booking)
      and booking.mess is :wet_paint {
    @surfaces.get(booking.surface) is some(surface)
      and surface.layers.get(booking.task.depth) is some(layer)
      and layer.paint_dry_at is some(dry_at)
      and dry_at >= now + 1m * layer.spec.dry_minutes
  }
}

fn Room.booking_of_job(self, job_id: Str, now: Moment) -> Booking {
  claim if succeeds { @booking(job_id) == result and @bookings.has(result) }

  _ = @job(job_id, now)
  @booking(job_id) else fail Refusal.not_accepted
}

// A failed defect needs repair again, in the layer at this depth.
pub type Verdict = passed | failed(Size)

// Returns the id of the defect that was inspected.
pub fn Room.inspect(edit self, job_id: Str, verdict: Verdict, now: Moment) -> Text {
  claim if fails { identical(self, old self) }
  claim if succeeds { @keeps_other_defects_of(old self, result) }

  // A verdict is only given on a repair that's finished and dry, and a defect that fails stays
  // open.
  claim if succeeds {
    (old self).job(job_id, now) returns job
      and job.task.step == :inspect(result)
      and (old @surfaces)[job.surface].is_dry_for(job.task, now)
      and (old @surfaces)[job.surface].has_repaired(result)
      and if verdict is :failed(depth) {
        any defect in @surfaces[job.surface].defects {
          defect.id == result and defect.depth == depth and not defect.is_repaired
        }
      } else {
        @surfaces[job.surface].defect(result) is none
      }
  }

  job = @job(job_id, now)
  :inspect(defect) = job.task.step else fail Refusal.not_an_inspection
  if job.status is not :ready { fail Refusal.not_ready }
  match verdict {
    :passed => @surfaces[job.surface].close_defect(defect)
    :failed(depth) => @surfaces[job.surface].reopen_defect(defect, depth)
  }

  defect
}

// Drops a defect that was logged by mistake. Once it has been worked on, only an inspection ends
// it.
pub fn Room.withdraw_defect(edit self, surface_id: Str, id: Str) {
  claim if fails { identical(self, old self) }
  claim @keeps_other_defects_of(old self, id)
  claim if succeeds {
    (old @surfaces)[surface_id].defect(id)?.was_worked_on == false
      and @surfaces[surface_id].defect(id) is none
  }

  var surface = copy @surfaces[surface_id]
  defect = surface.defect(id) else panic("an open defect is on its surface")
  if defect.was_worked_on { fail Refusal.needs_inspection }
  surface.close_defect(id)

  // An accepted job has to stay in the plan, or nobody could finish it.
  plan = surface.plan()
  if @bookings.any(booking => booking.surface == surface_id and not plan.has(booking.task)) {
    fail Refusal.work_under_way
  }

  @surfaces[surface_id] = surface
}

// Every open defect but this one is just as it was.
spec fn Room.keeps_other_defects_of(self, before: Room, defect_id: Str) -> Bool {
  every id, was in before.surfaces {
    @surfaces.get(id) is some(surface)
      and every defect in was.defects { defect.id == defect_id or surface.defects.has(defect) }
  }
}
