// How a job is shown to clients.
import json { Json }
import ./access { Viewer }
import ./defects
import ./layers { Mess }
import ./schedule { Job, Room, Status }
import ./sequence { Step, Surface, Task }
import ./state { State }

// `defects` has the open defects that the job serves. A repair or an inspection also has its
// defect's `description`, and the `note` from its last inspection if that failed.
pub data JobView is Json {
  id: Text,
  kind: Text,
  surface: Text,
  surface_name: Text,
  layer: Text,
  trade: Text?,
  mess: Mess,
  defects: List<Text>,
  description: Text?,
  note: Text?,
  status: Text,
  until: Moment?,
  accepted_by: Text?,
  accepted_at: Moment?,
}

pub fn job_view(state: State, viewer: Viewer, room: Room, job: Job, now: Moment) -> JobView {
  surface = room.surfaces[job.surface]
  booking = room.booking(job.id)
  report = job.task.defect().map(id => defects.find_report(state, viewer, id))

  JobView {
    id: job.id,
    kind: kind_name(job.task.step),
    surface: job.surface,
    surface_name: surface.name,
    layer: surface.layers[job.task.depth].spec.name,
    trade: job.trade,
    mess: job.mess,
    defects: defects_served(surface, job.task),
    description: report?.description,
    note: report?.last_inspection?.note,
    status: status_name(job.status),
    until: room.end_of_wait(job.status, now),
    accepted_by: booking?.by,
    accepted_at: booking?.since,
  }
}

fn defects_served(surface: Surface, task: Task) -> List<Text> {
  if task.defect() is some(id) { return [id] }
  surface.defects.filter(defect => defect.depth > task.depth).map(defect => defect.id)
}

pub table kind_name(step: Step) -> Str {
  :open       => "open"
  :repair(_)  => "repair"
  :inspect(_) => "inspect"
  :restore    => "restore"
}

table status_name(status: Status) -> Str {
  :ready              => "offered"
  :under_way          => "under_way"
  :recalled           => "recalled"
  :after_earlier_jobs => "waits_for_earlier_jobs"
  :surface_in_use     => "waits_for_surface"
  :drying(_)          => "waits_for_drying"
  :wet_paint          => "waits_for_wet_paint"
  :dusty_work         => "waits_for_dusty_work"
}
