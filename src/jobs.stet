// The routes by which jobs are offered, accepted, finished and given back.
import json { Json }
import server/http { Request, Response, SignedIn }
import server/verbs { Verbs }
import ./access
import ./job_views { JobView, job_view }
import ./paging { Listing, Wanted, listing }
import ./rooms
import ./state { database }

pub fn add_routes(edit router: http.Router<Text>) {
  router.read("GET /sites/:site/jobs", list_for_caller)
  router.read("GET /sites/:site/rooms/:room/jobs", list_in_room)
  router.write("POST /sites/:site/rooms/:room/jobs/:job/accept", accept)
  router.write("POST /sites/:site/rooms/:room/jobs/:job/finish", finish)
  router.write("POST /sites/:site/rooms/:room/jobs/:job/give-back", give_back)
}

data RoomJobs is Json { room: Text, name: Text, jobs: List<JobView> }

// What the caller can take on or has accepted, by room. Rooms with nothing for them are left out.
fn list_for_caller(
  caller: SignedIn<Text>,
  request: Request,
  site: Str,
  wanted: Wanted,
) -> Listing<RoomJobs> {
  now = Clock.now()
  database.read(request, state => {
    viewer = access.admit(state, caller, site, :look)
    listing(state.rooms.all().under(site).page(wanted.from, wanted.limit, ((_, id), stored) => {
      room = viewer.read(stored)
      jobs = room.jobs(now).filter(job => viewer.is_concerned_with(room, job))
      if jobs.is_empty() { return none }
      RoomJobs {
        room: id,
        name: room.name,
        jobs: jobs.map(job => job_view(state, viewer, room, job, now)),
      }
    }))
  })
}

fn list_in_room(caller: SignedIn<Text>, request: Request, site: Str, room: Str) -> RoomJobs {
  now = Clock.now()
  database.read(request, state => {
    viewer = access.admit(state, caller, site, :look)
    found = rooms.find(state, viewer, room)
    jobs = found.jobs(now).map(job => job_view(state, viewer, found, job, now))
    RoomJobs { room, name: found.name, jobs }
  })
}

fn accept(caller: SignedIn<Text>, request: Request, site: Str, room: Str, job: Str) -> Response {
  access.write(request, caller, site, (state, tx) => {
    viewer = access.admit(state, caller, site, :do_jobs)
    rooms.change(
      edit state,
      viewer,
      room,
      edited => edited.accept(job, viewer.id, viewer.trades, tx.now),
    )
    http.empty(204)
  })
}

fn finish(caller: SignedIn<Text>, request: Request, site: Str, room: Str, job: Str) -> Response {
  access.write(request, caller, site, (state, tx) => {
    viewer = access.admit(state, caller, site, :do_jobs)
    rooms.change(edit state, viewer, room, edited => edited.finish(job, viewer.id, tx.now))
    http.empty(204)
  })
}

// There's no default, since a wrong guess would either hide wet paint or hold up a dry room.
data GiveBack is Json { started: Bool }

fn give_back(
  caller: SignedIn<Text>,
  request: Request,
  site: Str,
  room: Str,
  job: Str,
  body: GiveBack,
) -> Response {
  access.write(request, caller, site, (state, tx) => {
    viewer = access.admit(state, caller, site, :give_back)
    rooms.change(edit state, viewer, room, edited => {
      viewer.check_may_give_back(edited, job)
      edited.give_back(job, body.started, tx.now)
    })

    http.empty(204)
  })
}
