// Proves that the work doesn't get stuck. A planner that offered nothing would keep every other
// rule.
part of sequence

// With no defect left, the deepest disturbed layer is due for restoring. With one, the outermost
// layer in its way is due for opening, and once none is, the work comes back out to it.
proof fn something_is_due(surface: Surface, plan: [Task]) {
  require surface.has_work_left(), surface.is_covered_by(plan)
  claim any task in plan { surface.is_next(task) }

  deepest_defect = surface.defects.map(defect => Int(defect.depth)).max() else -1
  deepest_disturbed =
    surface.layers.find_last_where(layer => layer.condition is not :intact) else -1
  in_the_way = surface.layers.find_where(layer => layer.needs_opening()) else surface.layers.size
  if in_the_way < deepest_defect {
    prove surface.has_defect_beneath(in_the_way)
    prove any task in plan {
      task.step is :open and task.depth == in_the_way and surface.is_next(task)
    }
  } else if deepest_disturbed >= deepest_defect {
    prove surface.is_disturbed(deepest_disturbed)
    prove any task in plan {
      task.step is :restore and task.depth == deepest_disturbed and surface.is_next(task)
    }
  } else {
    prove any defect in surface.defects { defect.depth == deepest_defect }
  }
}

spec fn has_task(plan: [Task], step: Step, depth: Int) -> Bool {
  any task in plan { task.step == step and task.depth == depth }
}

spec fn Surface.is_covered_by(self, plan: [Task]) -> Bool {
  (every depth, layer in @layers {
    (if @has_defect_beneath(depth) and layer.needs_opening() { has_task(plan, :open, depth) })
      and if @is_disturbed(depth) { has_task(plan, :restore, depth) }
  }) and every defect in @defects { has_tasks_for(plan, defect) }
}

spec fn has_tasks_for(plan: [Task], defect: Defect) -> Bool {
  has_task(plan, :inspect(defect.id), defect.depth)
    and (defect.is_repaired or has_task(plan, :repair(defect.id), defect.depth))
}

// All that has to come before this task has been done.
pub spec fn Surface.is_next(self, task: Task) -> Bool {
  is_exposed = every depth, layer in @layers { depth >= task.depth or not layer.needs_opening() }
  is_sound_beneath = (every defect in @defects { defect.depth <= task.depth })
    and every depth, layer in @layers { depth <= task.depth or layer.condition is :intact }
  is_in_place = is_exposed and is_sound_beneath and not @is_disturbed(task.depth)
  match task.step {
    :open => is_exposed
    :restore => is_sound_beneath
    :repair(_) => is_in_place
    :inspect(id) => is_in_place and @has_repaired(id)
  }
}
