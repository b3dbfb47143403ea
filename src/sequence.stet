// One surface, and the order of the work on it.
//
// No list of jobs is stored. A surface records the condition of its layers and its open defects,
// and `plan` derives the remaining work from those, so any change to them rebuilds the sequence.
part drying, corrections, progress

import server/store
import ./layers { LayerSpec, LayerSpecs, Mess }
import ./names { Name }

// A damaged layer is partly there, so it's in the way of work beneath it and needs restoring too.
pub type Condition = intact | damaged | removed

// `applied_at` is when it was last repaired or restored, unless it has since been removed. `dry_at`
// goes by the drying time that it had then, which may have been corrected since.
// `paint_dry_at` covers what was described as paint when it was applied, whatever it's called now.
pub data Layer {
  spec: LayerSpec,
  condition: Condition = :intact,
  applied_at: Moment? = none,
  dry_at: Moment = Moment.epoch(),
  paint_dry_at: Moment? = none,
  times_opened: Int = 0,
  times_restored: Int = 0,
}

fn Layer.needs_opening(self) -> Bool {
  @condition is not :removed and @spec.opening is not :not_needed
}

fn Layer.remove(edit self) {
  @condition = :removed
  @applied_at = none
}

// A defect that awaits repair, or inspection if it `is_repaired`. `depth` is the layer that it's
// in.
pub data Defect {
  id: Text,
  depth: Size,
  is_repaired: Bool = false,
  was_worked_on: Bool = false,
  failures: Int = 0,
}

// A repair and an inspection hold their defect's id.
pub type Step = open | repair(Text) | inspect(Text) | restore

// One piece of work on the layer at `depth`. `round` counts the times that it was done before, so
// that a late request about an earlier round can't be taken for this one.
pub data Task { step: Step, depth: Size, round: Int }

// The one defect that a repair or an inspection is for.
pub fn Task.defect(self) -> Str? {
  match @step {
    :repair(id) | :inspect(id) => id
    :open | :restore => none
  }
}

// Work on the defects of one layer can go on side by side. Any other task needs the whole surface.
pub fn Task.can_overlap(self, other: Task) -> Bool {
  @depth == other.depth and @defect() is not none and other.defect() is not none
}

// `was_applied` says whether any layer was ever repaired or restored, even one that has since been
// dropped. Earlier releases didn't record that.
pub type Surface {
  pub readonly name: Name,
  pub readonly layers: List<Layer>,
  pub readonly defects: List<Defect> = [],
  was_applied: Bool? = none,
}
  claim every defect in @defects { defect.depth < @layers.size }
  // A layer that's dry has no wet paint.
  claim every layer in @layers {
    if layer.paint_dry_at is some(dry_at) { dry_at <= layer.dry_at }
  }
  // Only `finish` counts a layer as restored.
  claim every method except [finish] { @is_as_disturbed_as(old self) }
  // Only `backdate` cuts short the wait that a layer was applied with, though `redescribe` may
  // replace the layers.
  claim every method except [backdate, redescribe] {
    @layers.size == old @layers.size and @dries_no_sooner_than(old self)
  }
  // Only `finish` counts a defect as repaired.
  claim every method except [finish] {
    every defect in @defects {
      if defect.is_repaired { (old self).has_repaired(defect.id) }
    }
  }
  // Only these two take a defect away or move it, and they have their own claims.
  claim every method except [close_defect, reopen_defect] { @keeps_defects_of(old self) }

pub Surface is store.Row

// Each defect that was open is still open, in the same layer.
pub spec fn Surface.keeps_defects_of(self, before: Surface) -> Bool {
  before.defects.size <= @defects.size and every at, was in before.defects {
    @defects[at].id == was.id and @defects[at].depth == was.depth
  }
}

pub spec fn Surface.is_disturbed(self, depth: Int) -> Bool {
  @layers.get(depth) is some(layer) and layer.condition is not :intact
}

pub spec fn Surface.is_as_disturbed_as(self, before: Surface) -> Bool {
  every depth in 0..before.layers.size {
    if before.is_disturbed(depth) { @is_disturbed(depth) }
  }
}

// What this task does to the layers, whether it's finished or only begun. It disturbs all that's
// over it, and nothing beneath it. What it applies has to dry.
pub spec fn Surface.shows_work(
  self,
  before: Surface,
  task: Task,
  is_finished: Bool,
  now: Moment,
) -> Bool {
  task.depth < @layers.size
    and @layers.size == before.layers.size
    and @may_have_been_applied() == (before.may_have_been_applied() or task.step is not :open)
    and (every depth in 0..task.depth { @is_disturbed(depth) })
    and (every depth in task.depth + 1..@layers.size { @layers[depth] == before.layers[depth] })
    and @is_disturbed(task.depth) == match task.step {
      :open => true
      :restore => not is_finished
      :repair(_) | :inspect(_) => before.is_disturbed(task.depth)
    }
    and every depth, was in before.layers {
      @layers[depth].spec == was.spec
        and @layers[depth].dry_at
          == if depth == task.depth and task.step is not :open {
            max(was.dry_at, now + 1m * was.spec.dry_minutes)
          } else {
            was.dry_at
          }
        and if depth == task.depth and task.step is not :open and was.spec.fitting is :wet_paint {
          @layers[depth].paint_dry_at is some(dry_at)
            and dry_at == max(was.paint_dry_at else now, now + 1m * was.spec.dry_minutes)
        } else {
          @layers[depth].paint_dry_at == was.paint_dry_at
        }
        and if depth == task.depth and task.step is not :open {
          @layers[depth].applied_at == max(was.applied_at else now, now)
        } else {
          @layers[depth].applied_at is none or @layers[depth].applied_at == was.applied_at
        }
    }
}

// Only a finished repair counts its defect as repaired, and one that's begun counts as work on it.
pub spec fn Surface.shows_repair(self, before: Surface, task: Task, is_finished: Bool) -> Bool {
  @defects.size == before.defects.size and every at, was in before.defects {
    is_its_repair = task.step == :repair(was.id)
    @defects[at].is_repaired == (was.is_repaired or (is_its_repair and is_finished))
      and @defects[at].was_worked_on == (was.was_worked_on or is_its_repair)
  }
}

pub fn Surface.new(name: Name, specs: LayerSpecs) -> Surface {
  Surface { name, layers: specs.map(spec => Layer { spec }), was_applied: false }
}

pub fn Surface.depth_of(self, layer_name: Str) -> Size? {
  @layers.find_where(layer => names.same(layer.spec.name, layer_name))
}

pub fn Surface.defect(self, id: Str) -> read Defect? {
  @defects.first_where(defect => defect.id == id)
}

pub fn Surface.log_defect(edit self, id: Str, depth: Size) {
  require depth < @layers.size
  claim @defects == old @defects + [Defect { id, depth }]

  @defects.push(Defect { id, depth })
}

pub fn Surface.has_defect_beneath(self, depth: Int) -> Bool {
  @defects.any(defect => defect.depth > depth)
}

pub spec fn Surface.has_repaired(self, id: Str) -> Bool {
  any defect in @defects { defect.id == id and defect.is_repaired }
}

pub spec fn Surface.awaits_restoration(self, depth: Int) -> Bool {
  @is_disturbed(depth) or any defect in @defects { defect.depth > depth }
}

pub spec fn restorations(tasks: [Task], depth: Int) -> Int {
  tasks.count(task => task.step is :restore and task.depth == depth)
}

// All of the remaining work, in order. It opens down to the deepest defect, and then comes back out
// a layer at a time: the layer is restored, and its own defects are repaired and inspected.
pub fn Surface.plan(self) -> List<Task> {
  claim every task in result { task.depth < @layers.size }

  // However many defects there are, a layer has one restoration if it's disturbed or covers a
  // defect.
  claim every depth in 0..@layers.size {
    restorations(result, depth) == if @awaits_restoration(depth) { 1 } else { 0 }
  }

  // No work is left out, and some of it can be done next.
  claim @is_covered_by(result)
  claim if @has_work_left() {
    any task in result { @is_next(task) }
  }

  var tasks = List<Task>()
  for depth, layer in @layers {
    invariant every other in 0..depth {
      if @has_defect_beneath(other) and @layers[other].needs_opening() {
        has_task(tasks, :open, other)
      }
    }

    if @has_defect_beneath(depth) and layer.needs_opening() {
      tasks.push(Task { step: :open, depth, round: layer.times_opened })
    }
  }

  for depth, layer in reverse @layers {
    invariant every other in 0..@layers.size {
      if @has_defect_beneath(other) and @layers[other].needs_opening() {
        has_task(tasks, :open, other)
      }
    }

    invariant every defect in @defects {
      if defect.depth >= depth { has_tasks_for(tasks, defect) }
    }

    invariant every other in 0..@layers.size {
      restorations(tasks, other)
        == if other >= depth and @awaits_restoration(other) { 1 } else { 0 }
    }

    if @has_defect_beneath(depth) or layer.condition is not :intact {
      tasks.push(Task { step: :restore, depth, round: layer.times_restored })
    }

    tasks.append(@defect_tasks(depth))
  }

  prove if @has_work_left() {
    any task in tasks { @is_next(task) }
  } by {
    something_is_due(self, tasks)
  }

  tasks
}

fn Surface.defect_tasks(self, depth: Size) -> List<Task> {
  claim every task in result { task.depth == depth and task.step is not :restore }
  claim every defect in @defects {
    if defect.depth == depth { has_tasks_for(result, defect) }
  }

  here = @defects.filter(defect => defect.depth == depth)
  repairs = here
    .filter(defect => not defect.is_repaired)
    .map(defect => Task { step: :repair(defect.id), depth, round: defect.failures })
  repairs + here.map(defect => Task { step: :inspect(defect.id), depth, round: defect.failures })
}

// Whether all that has to come before this task of the plan has been done.
pub fn Surface.is_due(self, task: Task) -> Bool {
  claim if result and task.step is :restore {
    every defect in @defects { defect.depth <= task.depth }
  }

  claim if result and task.step is :inspect(id) { @has_repaired(id) }
  claim if @is_next(task) { result }

  is_exposed = not @layers[..task.depth].any(layer => layer.needs_opening())
  is_sound_beneath = not @has_defect_beneath(task.depth)
    and @layers[task.depth + 1..].all(layer => layer.condition is :intact)
  is_in_place = is_exposed and is_sound_beneath and @layers[task.depth].condition is :intact
  match task.step {
    :open => is_exposed
    :restore => is_sound_beneath
    :repair(_) => is_in_place
    :inspect(id) => is_in_place and @defects.any(defect => defect.id == id and defect.is_repaired)
  }
}

// The tasks of the plan that are due, found without making the plan. Of a layer's repairs it only
// gives the first, since the others wait for the same things, and likewise of its inspections.
pub fn Surface.first_due_tasks(self) -> List<Task> {
  claim every task in result { task.depth < @layers.size and @is_next(task) }
  claim result.is_empty() == not @has_work_left()

  deepest = @defects.map(defect => defect.depth).max()
  if @layers.find_where(layer => layer.needs_opening()) is some(depth)
      and depth < (deepest else 0) {
    return [Task { step: :open, depth, round: @layers[depth].times_opened }]
  }

  if @layers.find_last_where(layer => layer.condition is not :intact) is some(depth)
      and depth >= (deepest else 0) {
    return [Task { step: :restore, depth, round: @layers[depth].times_restored }]
  }

  var tasks = List<Task>()
  depth = deepest else return tasks
  if @defects.first_where(defect => defect.depth == depth and not defect.is_repaired)
      is some(found) {
    tasks.push(Task { step: :repair(found.id), depth, round: found.failures })
  }

  if @defects.first_where(defect => defect.depth == depth and defect.is_repaired) is some(found) {
    tasks.push(Task { step: :inspect(found.id), depth, round: found.failures })
  }

  tasks
}

// Opening a layer is dusty if its `opening` is, and repairing or restoring it is as its `fitting`
// says. Everything else is clean.
pub spec fn Surface.makes_mess(self, task: Task, mess: Mess) -> Bool {
  layer = @layers.get(task.depth) else return false
  is_fitted = task.step is :repair(_) | :restore
  is_dusty = (task.step is :open and layer.spec.opening is :dusty)
    or (is_fitted and layer.spec.fitting is :dusty)
  is_painting = is_fitted and layer.spec.fitting is :wet_paint
  (mess is :dusty) == is_dusty and (mess is :wet_paint) == is_painting
}

pub fn Surface.mess_of(self, task: Task) -> Mess {
  claim @makes_mess(task, result)

  spec = @layers[task.depth].spec
  match task.step {
    :open => if spec.opening is :dusty { :dusty } else { :clean }
    :repair(_) | :restore => spec.fitting
    :inspect(_) => :clean
  }
}

// An inspection needs no trade.
pub fn Surface.trade_for(self, task: Task) -> Name? {
  if task.step is :inspect(_) { none } else { @layers[task.depth].spec.trade }
}

pub fn Surface.has_work_left(self) -> Bool {
  not @defects.is_empty() or @layers.any(layer => layer.condition is not :intact)
}

// In older data, layers that were replaced left no trace but the rounds of all the new ones. Adding
// a layer beneath the others only raised its own.
pub fn Surface.may_have_been_applied(self) -> Bool {
  @was_applied
    else (@layers.any(layer => layer.dry_at != Moment.epoch())
      or @layers.all(layer => layer.times_restored > 0))
}

// Records that a trade has done this task.
pub fn Surface.finish(edit self, task: Task, now: Moment) {
  require task.depth < @layers.size, task.step is not :inspect(_)
  claim @shows_repair(old self, task, true)
  claim @shows_work(old self, task, true, now)

  @disturb(task, now)
  match task.step {
    :open => {
      @layers[task.depth].remove()
      @layers[task.depth].times_opened += 1
    }
    :repair(id) => for edit defect in @defects {
      if defect.id == id { defect.is_repaired = true }
    }
    :restore => {
      @layers[task.depth].condition = :intact
      @layers[task.depth].times_restored += 1
    }
    :inspect(_) => panic("an inspection ends with a verdict")
  }
}

// Records that a trade began this task and left it unfinished.
pub fn Surface.abandon(edit self, task: Task, now: Moment) {
  require task.depth < @layers.size, task.step is not :inspect(_)
  claim @shows_repair(old self, task, false)
  claim @shows_work(old self, task, false, now)

  @disturb(task, now)
  if task.step is :open | :restore { @layers[task.depth].condition = :damaged }
}

pub fn Surface.close_defect(edit self, id: Str) {
  claim @defects == (old @defects).filter(defect => defect.id != id)

  @defects.retain(defect => defect.id != id)
}

// Sends a defect back for repair, at the depth where its cause is now thought to lie.
pub fn Surface.reopen_defect(edit self, id: Str, depth: Size) {
  require depth < @layers.size
  claim @defects.size == old @defects.size
  claim every at, was in old @defects {
    @defects[at].id == was.id
      and if was.id == id {
        @defects[at].depth == depth
          and not @defects[at].is_repaired
          and @defects[at].was_worked_on == was.was_worked_on
      } else {
        @defects[at] == was
      }
  }

  for edit defect in @defects {
    if defect.id == id {
      defect = Defect { ..defect, depth, is_repaired: false, failures: defect.failures + 1 }
    }
  }
}

// Work on a layer takes away the coats over it, and whatever it applies has to dry.
fn Surface.disturb(edit self, task: Task, now: Moment) {
  for depth in 0..task.depth { @layers[depth].remove() }
  for edit defect in @defects {
    if task.defect() == defect.id { defect.was_worked_on = true }
  }

  if task.step is not :open {
    @was_applied = true
    edit layer = @layers[task.depth]
    layer.applied_at = max(layer.applied_at else now, now)
    dry_at = now + 1m * layer.spec.dry_minutes
    layer.dry_at = max(layer.dry_at, dry_at)
    if layer.spec.fitting is :wet_paint {
      layer.paint_dry_at = max(layer.paint_dry_at else now, dry_at)
    }
  }
}
