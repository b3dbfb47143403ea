// Proves that a forecast only starts a job that's safe to start, in the room as it has played it.
//
// `Play.start` requires that. It's stated of the surfaces themselves, so it also covers what's kept
// of them between steps.
part of forecast

// All that comes before it is done, its surface is dry and free, and its trade has no job going. It
// puts no dust beside wet paint.
spec fn Play.is_safe_to_start(self, work: Work) -> Bool {
  @is_due_at(work, @now)
    and (every job in @going { job.work.trade != work.trade })
    and (if work.mess is :wet_paint {
      every job in @going { job.work.mess is not :dusty }
    })
    and if work.mess is :dusty {
      (every job in @going { job.work.mess is not :wet_paint })
        and (@legacy_paint_dry_at else @now) <= @now
        and every lane in @lanes {
          every layer in lane.surface.layers { not layer.is_wet_paint(@now) }
        }
    }
}

spec fn Play.is_due_at(self, work: Work, at: Moment) -> Bool {
  @lanes.get(work.lane) is some(lane)
    and lane.surface.is_next(work.task)
    and lane.surface.makes_mess(work.task, work.mess)
    and lane.surface.is_dry_for(work.task, at)
    and every job in @going {
      job.work.lane != work.lane or job.work.task.can_overlap(work.task)
    }
}

spec fn Play.is_open(self) -> Bool { @hours.is_open(@now.micros()) }

// What's kept of this surface is true of it.
spec fn Play.is_fresh(self, at: Int) -> Bool {
  @lanes.get(at) is some(lane)
    and (every next in lane.next { next.work.lane == at and @is_due_at(next.work, next.dry_at) })
    and every layer in lane.surface.layers { not layer.is_wet_paint(lane.paint_dry_at else @now) }
}

spec fn Play.is_all_fresh(self) -> Bool {
  every at in 0..@lanes.size { @is_fresh(at) }
}

spec fn Play.only_changes_lane(self, before: Play, changed: Int) -> Bool {
  (@now, @hours) == (before.now, before.hours)
    and @lanes.size == before.lanes.size
    and every at, lane in @lanes { at == changed or identical(lane, before.lanes[at]) }
}
