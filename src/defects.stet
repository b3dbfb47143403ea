// The routes for a room's defects, and their inspections.
import error
import json { Json }
import server/http { Created, Reply, Request, Response, SignedIn }
import server/private_rows { Private }
import server/verbs { Verbs }
import ./access { Viewer }
import ./names { Name }
import ./paging { Listing, Wanted }
import ./rooms
import ./schedule { Room }
import ./state { database, Inspection, Remark, Report, State }

pub fn add_routes(edit router: http.Router<Text>) {
  // This fits the longest list, even if JSON's escapes make each character 12 bytes.
  router.with(http.Options { max_body: 3 << 20 }, group => {
    group.write("POST /sites/:site/rooms/:room/defects", log_list)
  })

  router.read("GET /sites/:site/rooms/:room/defects", list)
  router.write("POST /sites/:site/rooms/:room/defects/:defect/withdraw", withdraw)
  router.write("POST /sites/:site/rooms/:room/jobs/:job/pass", pass_inspection)
  router.write("POST /sites/:site/rooms/:room/jobs/:job/fail", fail_inspection)
}

type Status = awaiting_repair | awaiting_inspection | passed | withdrawn

data DefectView is Json {
  id: Text,
  surface: Text,
  layer: Text,
  description: Text,
  status: Status,
  logged_by: Text,
  logged_at: Moment,
  last_inspection: Inspection?,
  withdrawn_by: Text?,
}

fn view(id: Str, report: Report, room: Room) -> DefectView {
  DefectView {
    id,
    surface: report.surface,
    layer: report.layer,
    description: report.description,
    status: status_of(id, report, room),
    logged_by: report.logged_by,
    logged_at: report.logged_at,
    last_inspection: report.last_inspection,
    withdrawn_by: report.withdrawn_by,
  }
}

fn status_of(id: Str, report: Report, room: Room) -> Status {
  match room.surfaces[report.surface].defect(id) {
    some(defect) => if defect.is_repaired { :awaiting_inspection } else { :awaiting_repair }
    none if report.withdrawn_by is not none => :withdrawn
    none if report.last_inspection?.passed == true => :passed
    none => panic("a defect ends by passing or being withdrawn")
  }
}

pub fn find_report(state: State, viewer: Viewer, id: Str) -> Report {
  viewer.read(state.reports.get(viewer.key(id)) else panic("a defect has a report"))
}

data NewDefect { surface: Text, layer: Name, description: Remark }
type NewDefects = List<NewDefect> where 1 <= it.size <= 200
data DefectList is Json { defects: NewDefects }
data Logged is Json { defects: List<DefectView> }

// Logs the whole list, or none of it.
fn log_list(
  caller: SignedIn<Text>,
  request: Request,
  site: Str,
  room: Str,
  new: DefectList,
) -> Response {
  access.write(request, caller, site, (state, tx) => {
    viewer = access.admit(state, caller, site, :log_defects)
    var reports = List<(Text, Report)>()
    defects = rooms.change(edit state, viewer, room, edited => {
      for at, NewDefect { surface, layer, description } in new.defects {
        (depth, name) = locate(edited, surface, layer, at)
        id = tx.new_id()
        edited.log_defect(surface, id, depth)
        report = Report {
          surface,
          layer: name,
          description,
          logged_by: viewer.id,
          logged_at: tx.now,
        }

        reports.push((id, report))
      }

      reports.map(((id, report)) => view(id, report, edited))
    })

    for (id, report) in reports { state.reports.insert(viewer.key(id), Private(site, report)) }

    Created(Logged { defects }).respond()
  })
}

// Returns the depth of the layer that item `at` of a list names, and the manager's name for it.
fn locate(room: Room, surface_id: Str, layer: Str, at: Int) -> (Size, Name) {
  surface =
    error.check_field("defects[{at}].surface", room.surfaces.get(surface_id), "isn't in this room")
  depth = error.check_field("defects[{at}].layer", surface.depth_of(layer), "isn't in this surface")
  (depth, surface.layers[depth].spec.name)
}

// The first defect that was logged on a surface after the one with the id `after`.
fn next_defect(state: State, viewer: Viewer, surface: Str, after: Str) -> Text? {
  on_surface = state.reports.all_with_key(it => it.surface, viewer.key(surface))
  on_surface.after(viewer.key(after)).limit(1).keys().first()?.1
}

// Merges the defects of a room's surfaces, in the order that they were logged. A cursor has the ids
// of the room and of the last defect sent. As in the other lists, any other gets the first page.
fn list(
  caller: SignedIn<Text>,
  request: Request,
  site: Str,
  room: Str,
  wanted: Wanted,
) -> Listing<DefectView> {
  database.read(request, state => {
    viewer = access.admit(state, caller, site, :look)
    found = rooms.find(state, viewer, room)
    sent = wanted.from.strip_prefix("{room}.") else ""
    var last: Text = if state.reports.has(viewer.key(sent)) { sent } else { "" }
    var heads = found.surfaces.filter_map((surface, _) => next_defect(state, viewer, surface, last))
    var items = List<DefectView>()
    while items.size < wanted.limit and heads.find_min_by(id => id[..]) is some(at) {
      last = heads.swap_remove(at)
      report = find_report(state, viewer, last)
      items.push(view(last, report, found))
      if next_defect(state, viewer, report.surface, last) is some(id) { heads.push(id) }
    }

    Listing { items, next: if heads.is_empty() { none } else { "{room}.{last}" } }
  })
}

fn withdraw(
  caller: SignedIn<Text>,
  request: Request,
  site: Str,
  room: Str,
  defect: Str,
) -> Response {
  access.write(request, caller, site, (state, _) => {
    viewer = access.admit(state, caller, site, :log_defects)
    var report = copy viewer.read(error.found(state.reports.get(viewer.key(defect))))
    rooms.change(edit state, viewer, room, edited => {
      if not edited.surfaces.has(report.surface) { fail error.not_found() }
      if status_of(defect, report, edited) is :passed | :withdrawn {
        fail error.conflict("that defect is already closed", code: "closed")
      }

      edited.withdraw_defect(report.surface, defect)
    })

    report.withdrawn_by = viewer.id
    state.reports.put(viewer.key(defect), Private(site, report))
    http.empty(204)
  })
}

fn pass_inspection(
  caller: SignedIn<Text>,
  request: Request,
  site: Str,
  room: Str,
  job: Str,
) -> Response {
  access.write(request, caller, site, (state, tx) => {
    viewer = access.admit(state, caller, site, :inspect)
    id = rooms.change(edit state, viewer, room, edited => edited.inspect(job, :passed, tx.now))
    inspection = Inspection { passed: true, note: none, by: viewer.id, at: tx.now }
    save_verdict(edit state, viewer, id, inspection)
    http.empty(204)
  })
}

// `layer` is for when the inspector finds that the cause lies in another one.
data Failure is Json { note: Remark, layer: Name? = none }

fn fail_inspection(
  caller: SignedIn<Text>,
  request: Request,
  site: Str,
  room: Str,
  job: Str,
  failure: Failure,
) -> Response {
  access.write(request, caller, site, (state, tx) => {
    viewer = access.admit(state, caller, site, :inspect)
    (id, layer) = rooms.change(edit state, viewer, room, edited => {
      inspected = edited.job(job, tx.now)
      surface = edited.surfaces[inspected.surface]
      depth = if failure.layer is some(name) {
        error.check_field("layer", surface.depth_of(name), "isn't in this surface")
      } else {
        inspected.task.depth
      }

      at_fault = copy surface.layers[depth].spec.name
      (edited.inspect(job, :failed(depth), tx.now), at_fault)
    })

    inspection = Inspection { passed: false, note: failure.note, by: viewer.id, at: tx.now }
    save_verdict(edit state, viewer, id, inspection, blamed: layer)
    http.empty(204)
  })
}

// Writes an inspection on its defect's report. A failed one also says which layer is at fault.
fn save_verdict(
  edit state: State,
  viewer: Viewer,
  id: Str,
  take inspection: Inspection,
  take blamed: Name? = none,
) {
  var report = find_report(state, viewer, id)
  report.last_inspection = inspection
  if blamed is some(layer) { report.layer = layer }
  state.reports.put(viewer.key(id), Private(viewer.site(), report))
}
