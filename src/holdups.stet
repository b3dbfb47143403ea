// The manager's view of what holds up each room.
import json { Json }
import server/http { Request, SignedIn }
import server/verbs { Verbs }
import ./access
import ./job_views { JobView, job_view }
import ./paging { Listing, Wanted, listing }
import ./schedule { Job, Room }
import ./sites { Workforce, workforce_of }
import ./state { database }

pub fn add_routes(edit router: http.Router<Text>) { router.read("GET /sites/:site/holdups", list) }

// The first three need the manager to step in.
type Reason =
  | no_subcontractor
  | no_inspector
  | subcontractor_left
  | awaiting_acceptance
  | awaiting_inspection
  | under_way
  | recalled
  | surface_in_use
  | drying
  | wet_paint
  | dusty_work

// Returns none for a job that only waits its turn, since an earlier one is the cause.
fn reason_for(job: Job, room: Room, workforce: Workforce) -> Reason? {
  if room.booking(job.id) is some(booking) and not workforce.subcontractors.has(booking.by) {
    return :subcontractor_left
  }

  match job.status {
    :ready => match job.trade {
      some(trade) if workforce.trades.has(trade) => :awaiting_acceptance
      some(_) => :no_subcontractor
      none => if workforce.has_inspector { :awaiting_inspection } else { :no_inspector }
    }
    :under_way => :under_way
    :recalled => :recalled
    :after_earlier_jobs => none
    :surface_in_use => :surface_in_use
    :drying(_) => :drying
    :wet_paint => :wet_paint
    :dusty_work => :dusty_work
  }
}

// A surface whose last job is done but still drying is a holdup with no `job`.
data Holdup is Json { reason: Reason, surface_name: Text, until: Moment?, job: JobView? }

data RoomHoldups is Json {
  room: Text,
  name: Text,
  is_clear: Bool,
  jobs_left: Int,
  holdups: List<Holdup>,
}

fn list(
  caller: SignedIn<Text>,
  request: Request,
  site: Str,
  wanted: Wanted,
) -> Listing<RoomHoldups> {
  now = Clock.now()
  database.read(request, state => {
    viewer = access.admit(state, caller, site, :manage)
    workforce = workforce_of(state, viewer)
    listing(state.rooms.all().under(site).page(wanted.from, wanted.limit, ((_, id), stored) => {
      room = viewer.read(stored)
      jobs = room.jobs(now)
      var holdups = jobs.filter_map(job => {
        reason = try reason_for(job, room, workforce)
        view = job_view(state, viewer, room, job, now)
        Holdup { reason, surface_name: view.surface_name, until: view.until, job: view }
      })

      holdups.append(last_drying(room, now))
      is_clear = jobs.is_empty() and holdups.is_empty()
      RoomHoldups { room: id, name: room.name, is_clear, jobs_left: jobs.size, holdups }
    }))
  })
}

fn last_drying(room: Room, now: Moment) -> List<Holdup> {
  room.surfaces.filter_map((_, surface) => {
    if surface.has_work_left() or surface.dry_at() <= now { return none }
    Holdup { reason: :drying, surface_name: surface.name, until: surface.dry_at(), job: none }
  })
}
