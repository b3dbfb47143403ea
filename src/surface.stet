// What's stored of one surface, and how defects and work are recorded on it.
part of sequence

// A damaged layer is partly there, so it's in the way of work beneath it and needs restoring too.
pub type Condition = intact | damaged | removed

// The `dry_at` of a layer that has never been applied, which is how every release has saved that.
// It's long past, so such a layer is dry with no special case, unless the clock is set before 1970.
pub const untouched_dry_at = Moment.epoch()

// `applied_at` is when it was last repaired or restored, unless it has since been removed. `dry_at`
// goes by the drying time that it had then, which may have been corrected since.
// `paint_dry_at` covers what was described as paint when it was applied, whatever it's called now.
pub data Layer {
  spec: LayerSpec,
  condition: Condition = :intact,
  applied_at: Moment? = none,
  dry_at: Moment = untouched_dry_at,
  paint_dry_at: Moment? = none,
  times_opened: Int = 0,
  times_restored: Int = 0,
}

// A defect that awaits repair, or inspection if it `is_repaired`. `depth` is the layer that it's
// in.
pub data Defect {
  id: Text,
  depth: Size,
  is_repaired: Bool = false,
  was_worked_on: Bool = false,
  failures: Int = 0,
}

// `was_applied` says whether any layer was ever repaired or restored, even one that has since been
// dropped. It's none in older data, and only a move needs it (see legacy_paint.stet).
pub type Surface {
  pub readonly name: Name,
  pub readonly layers: List<Layer>,
  pub readonly defects: List<Defect> = [],
  was_applied: Bool? = none,
}
  claim every defect in @defects { defect.depth < @layers.size }
  // A layer that's dry has no wet paint.
  claim every layer in @layers {
    if layer.paint_dry_at is some(dry_at) { dry_at <= layer.dry_at }
  }
  // Only `finish` counts a layer as restored.
  claim every method except [finish] { @is_as_disturbed_as(old self) }
  // Only `backdate` cuts short the wait that a layer was applied with, though `correct` may
  // replace the layers.
  claim every method except [backdate, correct] {
    @layers.size == old @layers.size and @dries_no_sooner_than(old self)
  }
  // Only `finish` counts a defect as repaired.
  claim every method except [finish] {
    every defect in @defects {
      if defect.is_repaired { (old self).has_repaired(defect.id) }
    }
  }
  // Only these two take a defect away or move it, and they have their own claims.
  claim every method except [close_defect, reopen_defect] { @keeps_defects_of(old self) }

pub Surface is store.Row

pub fn Surface.new(name: Name, specs: LayerSpecs) -> Surface {
  Surface { name, layers: specs.map(spec => Layer { spec }), was_applied: false }
}

pub fn Surface.depth_of(self, layer_name: Str) -> Size? {
  @layers.find_where(layer => names.same(layer.spec.name, layer_name))
}

pub fn Surface.defect(self, id: Str) -> read Defect? {
  @defects.first_where(defect => defect.id == id)
}

// Where older data doesn't say, this goes by the layers. Those that were replaced left no trace but
// the rounds of all the new ones. Adding a layer beneath the others only raised its own.
pub fn Surface.may_have_been_applied(self) -> Bool {
  @was_applied
    else (@layers.any(layer => layer.dry_at != untouched_dry_at)
      or @layers.all(layer => layer.times_restored > 0))
}

pub fn Surface.log_defect(edit self, id: Str, depth: Size) {
  require depth < @layers.size
  claim @defects == old @defects + [Defect { id, depth }]

  @defects.push(Defect { id, depth })
}

pub fn Surface.close_defect(edit self, id: Str) {
  claim @defects == (old @defects).filter(defect => defect.id != id)

  @defects.retain(defect => defect.id != id)
}

// Sends a defect back for repair, at the depth where its cause is now thought to lie.
pub fn Surface.reopen_defect(edit self, id: Str, depth: Size) {
  require depth < @layers.size
  claim @defects.size == old @defects.size
  claim every at, was in old @defects {
    @defects[at].id == was.id
      and if was.id == id {
        @defects[at].depth == depth
          and not @defects[at].is_repaired
          and @defects[at].was_worked_on == was.was_worked_on
      } else {
        @defects[at] == was
      }
  }

  for edit defect in @defects {
    if defect.id == id {
      defect = Defect { ..defect, depth, is_repaired: false, failures: defect.failures + 1 }
    }
  }
}

// Records that a trade has done this task.
pub fn Surface.finish(edit self, task: Task, now: Moment) {
  require task.depth < @layers.size, task.step is not :inspect(_)
  claim @shows_repair(old self, task, true)
  claim @shows_work(old self, task, true, now)

  @disturb(task, now)
  match task.step {
    :open => {
      @layers[task.depth].remove()
      @layers[task.depth].times_opened += 1
    }
    :repair(id) => for edit defect in @defects {
      if defect.id == id { defect.is_repaired = true }
    }
    :restore => {
      @layers[task.depth].condition = :intact
      @layers[task.depth].times_restored += 1
    }
    :inspect(_) => panic("an inspection ends with a verdict")
  }
}

// Records that a trade began this task and left it unfinished.
pub fn Surface.abandon(edit self, task: Task, now: Moment) {
  require task.depth < @layers.size, task.step is not :inspect(_)
  claim @shows_repair(old self, task, false)
  claim @shows_work(old self, task, false, now)

  @disturb(task, now)
  if task.step is :open | :restore { @layers[task.depth].condition = :damaged }
}

// Work on a layer takes away the coats over it, and whatever it applies has to dry.
fn Surface.disturb(edit self, task: Task, now: Moment) {
  for depth in 0..task.depth { @layers[depth].remove() }
  for edit defect in @defects {
    if task.defect() == defect.id { defect.was_worked_on = true }
  }

  if task.step is not :open {
    @was_applied = true
    edit layer = @layers[task.depth]
    layer.applied_at = max(layer.applied_at else now, now)
    dry_at = now + 1m * layer.spec.dry_minutes
    layer.dry_at = max(layer.dry_at, dry_at)
    if layer.spec.fitting is :wet_paint {
      layer.paint_dry_at = max(layer.paint_dry_at else now, dry_at)
    }
  }
}

fn Layer.remove(edit self) {
  @condition = :removed
  @applied_at = none
}

// ---- The terms that the claims use. None of this is built into the program. ----

// Each defect that was open is still open, in the same layer.
pub spec fn Surface.keeps_defects_of(self, before: Surface) -> Bool {
  before.defects.size <= @defects.size and every at, was in before.defects {
    @defects[at].id == was.id and @defects[at].depth == was.depth
  }
}

pub spec fn Surface.has_repaired(self, id: Str) -> Bool {
  any defect in @defects { defect.id == id and defect.is_repaired }
}

pub spec fn Surface.is_disturbed(self, depth: Int) -> Bool {
  @layers.get(depth) is some(layer) and layer.condition is not :intact
}

pub spec fn Surface.is_as_disturbed_as(self, before: Surface) -> Bool {
  every depth in 0..before.layers.size {
    if before.is_disturbed(depth) { @is_disturbed(depth) }
  }
}

// What this task does to the layers, whether it's finished or only begun. It disturbs all that's
// over it, and nothing beneath it. What it applies has to dry.
pub spec fn Surface.shows_work(
  self,
  before: Surface,
  task: Task,
  is_finished: Bool,
  now: Moment,
) -> Bool {
  task.depth < @layers.size
    and @layers.size == before.layers.size
    and @may_have_been_applied() == (before.may_have_been_applied() or task.step is not :open)
    and (every depth in 0..task.depth { @is_disturbed(depth) })
    and (every depth in task.depth + 1..@layers.size { @layers[depth] == before.layers[depth] })
    and @is_disturbed(task.depth) == match task.step {
      :open => true
      :restore => not is_finished
      :repair(_) | :inspect(_) => before.is_disturbed(task.depth)
    }
    and every depth, was in before.layers {
      @layers[depth].spec == was.spec
        and @layers[depth].dry_at
          == if depth == task.depth and task.step is not :open {
            max(was.dry_at, now + 1m * was.spec.dry_minutes)
          } else {
            was.dry_at
          }
        and if depth == task.depth and task.step is not :open and was.spec.fitting is :wet_paint {
          @layers[depth].paint_dry_at is some(dry_at)
            and dry_at == max(was.paint_dry_at else now, now + 1m * was.spec.dry_minutes)
        } else {
          @layers[depth].paint_dry_at == was.paint_dry_at
        }
        and if depth == task.depth and task.step is not :open {
          @layers[depth].applied_at == max(was.applied_at else now, now)
        } else {
          @layers[depth].applied_at is none or @layers[depth].applied_at == was.applied_at
        }
    }
}

// Only a finished repair counts its defect as repaired, and one that's begun counts as work on it.
pub spec fn Surface.shows_repair(self, before: Surface, task: Task, is_finished: Bool) -> Bool {
  @defects.size == before.defects.size and every at, was in before.defects {
    is_its_repair = task.step == :repair(was.id)
    @defects[at].is_repaired == (was.is_repaired or (is_its_repair and is_finished))
      and @defects[at].was_worked_on == (was.was_worked_on or is_its_repair)
  }
}
