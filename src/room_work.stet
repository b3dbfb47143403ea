// What the crew does in a room: logging defects, taking on and ending jobs, and giving verdicts.
part of schedule

const max_open_defects = 500

pub fn Room.log_defect(edit self, surface_id: Str, id: Str, depth: Size) {
  claim if succeeds { @surfaces[surface_id].defects.has(Defect { id, depth }) }

  if @open_defects() >= max_open_defects { fail Refusal.too_many_defects }
  @surfaces[surface_id].log_defect(id, depth)
}

fn Room.open_defects(self) -> Int { @surfaces.map((_, surface) => surface.defects.size).sum() }

// Drops a defect that was logged by mistake. Once it has been worked on, only an inspection ends
// it.
pub fn Room.withdraw_defect(edit self, surface_id: Str, id: Str) {
  claim if fails { identical(self, old self) }
  claim @keeps_other_defects_of(old self, id)
  claim if succeeds {
    (old @surfaces)[surface_id].defect(id)?.was_worked_on == false
      and @surfaces[surface_id].defect(id) is none
  }

  var surface = copy @surfaces[surface_id]
  defect = surface.defect(id) else panic("an open defect is on its surface")
  if defect.was_worked_on { fail Refusal.needs_inspection }
  surface.close_defect(id)

  // An accepted job has to stay in the plan, or nobody could finish it.
  plan = surface.plan()
  if @bookings.any(booking => booking.surface == surface_id and not plan.has(booking.task)) {
    fail Refusal.work_under_way
  }

  @surfaces[surface_id] = surface
}

// Books a job that's on offer for a subcontractor who has these trades.
pub fn Room.accept(edit self, job_id: Str, by: Str, trades: NameSet, now: Moment) {
  // The record of drying paint is only dropped once it's dry.
  claim @legacy_paint_dry_at == old @legacy_paint_dry_at
    or (old @legacy_paint_dry_at is some(dry_at) and dry_at <= now)
  claim every at: Moment {
    if at >= now { @keeps_paint_safe(old self, at) }
  }

  claim if fails { identical(self, old self) }
  claim if succeeds {
    @bookings.last() is some(booking)
      and @bookings == old @bookings + [booking]
      and booking.job == job_id
      and booking.by == by
      and @is_safe_to_start(booking.surface, booking.task, now)
      and trades.has(@surfaces[booking.surface].layers[booking.task.depth].spec.trade)
  }

  // What's on offer can be accepted by anyone of its trade.
  claim if (old self).job(job_id, now) returns offer {
    succeeds == (offer.status is :ready and offer.is_for(trades))
  }

  job = @job(job_id, now)
  if not job.is_for(trades) { fail Refusal.wrong_trade }
  if job.status is not :ready { fail Refusal.not_ready }
  if job.mess is :dusty { @legacy_paint_dry_at = none }
  @bookings.push(Booking {
    job: job.id,
    surface: job.surface,
    task: job.task,
    mess: job.mess,
    by,
    since: now,
  })
}

pub fn Job.is_for(self, trades: NameSet) -> Bool { @trade is some(needed) and trades.has(needed) }

// A recalled job can be finished too, since the record has to follow what was really done. The plan
// then opens its layer again.
pub fn Room.finish(edit self, job_id: Str, by: Str, now: Moment) {
  claim if succeeds { (old self).booking(job_id)?.by == by }
  claim if succeeds { @shows_work_of(old self, job_id, true, now) }
  claim if succeeds {
    @bookings == (old @bookings).filter(booking => booking.job != job_id)
  }

  claim if fails { identical(self, old self) }

  booking = @booking_of_job(job_id, now)
  if booking.by != by { fail Refusal.not_yours }
  @surfaces[booking.surface].finish(booking.task, now)
  @bookings.retain(other => other.job != job_id)
}

// Puts an accepted job back among those to be offered. If it was started, its layer is left damaged
// and what was applied has to dry.
pub fn Room.give_back(edit self, job_id: Str, was_started: Bool, now: Moment) {
  claim if succeeds and was_started { @shows_work_of(old self, job_id, false, now) }
  claim if not was_started { identical(@surfaces, old @surfaces) }
  claim if succeeds {
    @bookings == (old @bookings).filter(booking => booking.job != job_id)
  }

  claim if fails { identical(self, old self) }

  booking = @booking_of_job(job_id, now)
  if was_started { @surfaces[booking.surface].abandon(booking.task, now) }
  @bookings.retain(other => other.job != job_id)
}

fn Room.booking_of_job(self, job_id: Str, now: Moment) -> Booking {
  claim if succeeds { @booking(job_id) == result and @bookings.has(result) }

  _ = @job(job_id, now)
  @booking(job_id) else fail Refusal.not_accepted
}

// A failed defect needs repair again, in the layer at this depth.
pub type Verdict = passed | failed(Size)

// Returns the id of the defect that was inspected.
pub fn Room.inspect(edit self, job_id: Str, verdict: Verdict, now: Moment) -> Text {
  claim if fails { identical(self, old self) }
  claim if succeeds { @keeps_other_defects_of(old self, result) }

  // A verdict is only given on a repair that's finished and dry, and a defect that fails stays
  // open.
  claim if succeeds {
    (old self).job(job_id, now) returns job
      and job.task.step == :inspect(result)
      and (old @surfaces)[job.surface].is_dry_for(job.task, now)
      and (old @surfaces)[job.surface].has_repaired(result)
      and if verdict is :failed(depth) {
        any defect in @surfaces[job.surface].defects {
          defect.id == result and defect.depth == depth and not defect.is_repaired
        }
      } else {
        @surfaces[job.surface].defect(result) is none
      }
  }

  job = @job(job_id, now)
  :inspect(defect) = job.task.step else fail Refusal.not_an_inspection
  if job.status is not :ready { fail Refusal.not_ready }
  match verdict {
    :passed => @surfaces[job.surface].close_defect(defect)
    :failed(depth) => @surfaces[job.surface].reopen_defect(defect, depth)
  }

  defect
}

// ---- The terms that the claims use. None of this is built into the program. ----

// Every open defect but this one is just as it was.
spec fn Room.keeps_other_defects_of(self, before: Room, defect_id: Str) -> Bool {
  every id, was in before.surfaces {
    @surfaces.get(id) is some(surface)
      and every defect in was.defects { defect.id == defect_id or surface.defects.has(defect) }
  }
}

// The work of that job is recorded on its own surface, and no other is touched.
spec fn Room.shows_work_of(
  self,
  before: Room,
  job_id: Str,
  is_finished: Bool,
  now: Moment,
) -> Bool {
  before.booking(job_id) is some(booking)
    and before.surfaces.has(booking.surface)
    and every id, was in before.surfaces {
      @surfaces.get(id) is some(surface)
        and if id == booking.surface {
          surface.shows_work(was, booking.task, is_finished, now)
            and surface.shows_repair(was, booking.task, is_finished)
        } else {
          surface == was
        }
    }
}
