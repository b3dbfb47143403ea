// When a surface's layers are dry, and how long its paint keeps dust out.
part of sequence

fn Layer.wet_until(self) -> Moment {
  applied_at = @applied_at else return @dry_at
  max(@dry_at, applied_at + 1m * @spec.dry_minutes)
}

// When its last layer dried, or will.
pub fn Surface.dry_at(self) -> Moment {
  @layers.map(layer => layer.wet_until()).max() else panic("a surface has a layer")
}

// Returns when the surface will be dry enough for this task, or none if it is now. A repair doesn't
// wait for its own layer, so that a trade can do all of its work there in one visit.
pub fn Surface.drying_until(self, task: Task, now: Moment) -> Moment? {
  claim (result is none) == @is_dry_for(task, now)
  claim if result is some(dry_at) { @is_dry_for(task, dry_at) }

  var until = now
  for depth, layer in @layers {
    if task.step is :repair(_) and depth == task.depth { continue }
    until = max(until, layer.wet_until())
  }

  if until > now { until } else { none }
}

// Returns when its last layer of paint will be dry, or none if none is wet now.
pub fn Surface.paint_wet_until(self, now: Moment) -> Moment? {
  claim if result is some(dry_at) {
    now < dry_at and any layer in @layers {
      layer.is_wet_paint(now) or (layer.spec.fitting is :wet_paint and layer.is_wet(now))
    }
  }

  claim if result is none { @has_dry_paint(now) }
  claim every layer in @layers {
    if layer.is_wet_paint(now) { result is some(dry_at) and not layer.is_wet_paint(dry_at) }
  }

  var until = now
  for layer in @layers {
    until = max(until, layer.paint_dry_at else now)
    if layer.spec.fitting is :wet_paint { until = max(until, layer.wet_until()) }
  }

  if until > now { until } else { none }
}

// ---- The terms that the claims use. None of this is built into the program. ----

// It hasn't had all of its drying time, as that was when it was applied or as it's described now.
pub spec fn Layer.is_wet(self, at: Moment) -> Bool {
  at < @dry_at or (@applied_at is some(applied_at) and at < applied_at + 1m * @spec.dry_minutes)
}

// It's wet, and is described as paint, or was when it was applied. A layer that has been removed
// has no `applied_at`, so only its `dry_at` shows that it was worked on.
pub spec fn Layer.is_wet_paint(self, at: Moment) -> Bool {
  was_worked_on = @applied_at is not none or @dry_at != untouched_dry_at
  (@spec.fitting is :wet_paint and was_worked_on and @is_wet(at))
    or (@paint_dry_at is some(dry_at) and at < dry_at)
}

pub spec fn Surface.is_dry_for(self, task: Task, now: Moment) -> Bool {
  every depth, layer in @layers {
    not layer.is_wet(now) or (task.step is :repair(_) and depth == task.depth)
  }
}

// No layer that's described as paint is wet.
pub spec fn Surface.has_dry_paint(self, at: Moment) -> Bool {
  every layer in @layers { not (layer.spec.fitting is :wet_paint and layer.is_wet(at)) }
}

// Each layer keeps the waits that it was applied with, and its time of application until it's gone.
pub spec fn Surface.dries_no_sooner_than(self, before: Surface) -> Bool {
  @layers.size >= before.layers.size and every depth, was in before.layers {
    @layers[depth].dry_at >= was.dry_at
      and if was.paint_dry_at is some(then) {
        @layers[depth].paint_dry_at is some(latest) and latest >= then
      }
      and if was.applied_at is some(then) {
        @layers[depth].condition is :removed
          or (@layers[depth].applied_at is some(latest) and latest >= then)
      }
  }
}
