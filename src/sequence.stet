// The order of the work on one surface.
//
// No list of jobs is stored. A surface records the condition of its layers and its open defects,
// and `plan` derives the remaining work from those, so any change to them rebuilds the sequence.
part surface, drying, corrections, progress

import server/store
import ./layers { LayerSpec, LayerSpecs, Mess }
import ./names { Name }

// A repair and an inspection hold their defect's id.
pub type Step = open | repair(Text) | inspect(Text) | restore

// One piece of work on the layer at `depth`. `round` counts the times that it was done before, so
// that a late request about an earlier round can't be taken for this one.
pub data Task { step: Step, depth: Size, round: Int }

// All of the remaining work, in order. It opens down to the deepest defect, and then comes back out
// a layer at a time: the layer is restored, and its own defects are repaired and inspected.
pub fn Surface.plan(self) -> List<Task> {
  claim every task in result { task.depth < @layers.size }

  // However many defects there are, a layer has one restoration if it's disturbed or covers a
  // defect.
  claim every depth in 0..@layers.size {
    restorations(result, depth) == if @awaits_restoration(depth) { 1 } else { 0 }
  }

  // No work is left out, and some of it can be done next.
  claim @is_covered_by(result)
  claim if @has_work_left() {
    any task in result { @is_next(task) }
  }

  var tasks = List<Task>()
  for depth, layer in @layers {
    invariant every other in 0..depth {
      if @has_defect_beneath(other) and @layers[other].needs_opening() {
        has_task(tasks, :open, other)
      }
    }

    if @has_defect_beneath(depth) and layer.needs_opening() {
      tasks.push(Task { step: :open, depth, round: layer.times_opened })
    }
  }

  for depth, layer in reverse @layers {
    invariant every other in 0..@layers.size {
      if @has_defect_beneath(other) and @layers[other].needs_opening() {
        has_task(tasks, :open, other)
      }
    }

    invariant every defect in @defects {
      if defect.depth >= depth { has_tasks_for(tasks, defect) }
    }

    invariant every other in 0..@layers.size {
      restorations(tasks, other)
        == if other >= depth and @awaits_restoration(other) { 1 } else { 0 }
    }

    if @has_defect_beneath(depth) or layer.condition is not :intact {
      tasks.push(Task { step: :restore, depth, round: layer.times_restored })
    }

    tasks.append(@defect_tasks(depth))
  }

  prove if @has_work_left() {
    any task in tasks { @is_next(task) }
  } by {
    something_is_due(self, tasks)
  }

  tasks
}

fn Surface.defect_tasks(self, depth: Size) -> List<Task> {
  claim every task in result { task.depth == depth and task.step is not :restore }
  claim every defect in @defects {
    if defect.depth == depth { has_tasks_for(result, defect) }
  }

  here = @defects.filter(defect => defect.depth == depth)
  repairs = here
    .filter(defect => not defect.is_repaired)
    .map(defect => Task { step: :repair(defect.id), depth, round: defect.failures })
  repairs + here.map(defect => Task { step: :inspect(defect.id), depth, round: defect.failures })
}

pub fn Surface.has_defect_beneath(self, depth: Int) -> Bool {
  @defects.any(defect => defect.depth > depth)
}

fn Layer.needs_opening(self) -> Bool {
  @condition is not :removed and @spec.opening is not :not_needed
}

pub fn Surface.has_work_left(self) -> Bool {
  not @defects.is_empty() or @layers.any(layer => layer.condition is not :intact)
}

// Whether all that has to come before this task of the plan has been done.
pub fn Surface.is_due(self, task: Task) -> Bool {
  claim if result and task.step is :restore {
    every defect in @defects { defect.depth <= task.depth }
  }

  claim if result and task.step is :inspect(id) { @has_repaired(id) }
  claim if @is_next(task) { result }

  is_exposed = not @layers[..task.depth].any(layer => layer.needs_opening())
  is_sound_beneath = not @has_defect_beneath(task.depth)
    and @layers[task.depth + 1..].all(layer => layer.condition is :intact)
  is_in_place = is_exposed and is_sound_beneath and @layers[task.depth].condition is :intact
  match task.step {
    :open => is_exposed
    :restore => is_sound_beneath
    :repair(_) => is_in_place
    :inspect(id) => is_in_place and @defects.any(defect => defect.id == id and defect.is_repaired)
  }
}

// The tasks of the plan that are due, found without making the plan. Of a layer's repairs it only
// gives the first, since the others wait for the same things, and likewise of its inspections.
pub fn Surface.first_due_tasks(self) -> List<Task> {
  claim every task in result { task.depth < @layers.size and @is_next(task) }
  claim result.is_empty() == not @has_work_left()

  deepest = @defects.map(defect => defect.depth).max()
  if @layers.find_where(layer => layer.needs_opening()) is some(depth)
      and depth < (deepest else 0) {
    return [Task { step: :open, depth, round: @layers[depth].times_opened }]
  }

  if @layers.find_last_where(layer => layer.condition is not :intact) is some(depth)
      and depth >= (deepest else 0) {
    return [Task { step: :restore, depth, round: @layers[depth].times_restored }]
  }

  var tasks = List<Task>()
  depth = deepest else return tasks
  if @defects.first_where(defect => defect.depth == depth and not defect.is_repaired)
      is some(found) {
    tasks.push(Task { step: :repair(found.id), depth, round: found.failures })
  }

  if @defects.first_where(defect => defect.depth == depth and defect.is_repaired) is some(found) {
    tasks.push(Task { step: :inspect(found.id), depth, round: found.failures })
  }

  tasks
}

// The one defect that a repair or an inspection is for.
pub fn Task.defect(self) -> Str? {
  match @step {
    :repair(id) | :inspect(id) => id
    :open | :restore => none
  }
}

// Work on the defects of one layer can go on side by side. Any other task needs the whole surface.
pub fn Task.can_overlap(self, other: Task) -> Bool {
  @depth == other.depth and @defect() is not none and other.defect() is not none
}

pub fn Surface.mess_of(self, task: Task) -> Mess {
  claim @makes_mess(task, result)

  spec = @layers[task.depth].spec
  match task.step {
    :open => if spec.opening is :dusty { :dusty } else { :clean }
    :repair(_) | :restore => spec.fitting
    :inspect(_) => :clean
  }
}

// An inspection needs no trade.
pub fn Surface.trade_for(self, task: Task) -> Name? {
  if task.step is :inspect(_) { none } else { @layers[task.depth].spec.trade }
}

// ---- The terms that the claims use. None of this is built into the program. ----

pub spec fn Surface.awaits_restoration(self, depth: Int) -> Bool {
  @is_disturbed(depth) or any defect in @defects { defect.depth > depth }
}

pub spec fn restorations(tasks: [Task], depth: Int) -> Int {
  tasks.count(task => task.step is :restore and task.depth == depth)
}

// Opening a layer is dusty if its `opening` is, and repairing or restoring it is as its `fitting`
// says. Everything else is clean.
pub spec fn Surface.makes_mess(self, task: Task, mess: Mess) -> Bool {
  layer = @layers.get(task.depth) else return false
  is_fitted = task.step is :repair(_) | :restore
  is_dusty = (task.step is :open and layer.spec.opening is :dusty)
    or (is_fitted and layer.spec.fitting is :dusty)
  is_painting = is_fitted and layer.spec.fitting is :wet_paint
  (mess is :dusty) == is_dusty and (mess is :wet_paint) == is_painting
}
