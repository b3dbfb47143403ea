// The routes for a room's defects.
import error
import json { Json }
import server/http { Created, Reply, Request, Response, SignedIn }
import server/private_rows { Private }
import server/verbs { Verbs }
import ./access
import ./names { Name }
import ./paging { Listing, Wanted, listing }
import ./rooms
import ./schedule { Room }
import ./state { database, Remark, Report }

pub fn add_routes(edit router: http.Router<Text>) {
  router.with(http.Options { max_body: 2 << 20 }, group => {
    group.write("POST /sites/:site/rooms/:room/defects", log_list)
  })

  router.read("GET /sites/:site/rooms/:room/defects", list)
}

type Status = awaiting_repair | awaiting_inspection

data DefectView is Json {
  id: Text,
  surface: Text,
  layer: Text,
  description: Text,
  status: Status,
  logged_by: Text,
  logged_at: Moment,
}

fn view(id: Str, report: Report, room: Room) -> DefectView {
  Report { surface, layer, description, logged_by, logged_at } = report
  defect = room.surfaces[surface].defect(id) else panic("an open defect is on its surface")
  status = if defect.is_repaired { Status.awaiting_inspection } else { :awaiting_repair }
  DefectView { id, surface, layer, description, status, logged_by, logged_at }
}

data NewDefect { surface: Text, layer: Name, description: Remark }
type NewDefects = List<NewDefect> where 1 <= it.size <= 200
data DefectList is Json { defects: NewDefects }
data Logged is Json { defects: List<DefectView> }

// Logs the whole list, or none of it.
fn log_list(
  caller: SignedIn<Text>,
  request: Request,
  site: Str,
  room: Str,
  new: DefectList,
) -> Response {
  database.write(request, caller, (state, tx) => {
    viewer = access.admit(state, caller, site, :log_defects)
    var reports = List<(Text, Report)>()
    defects = rooms.change(edit state, viewer, room, edited => {
      for at, NewDefect { surface, layer, description } in new.defects {
        (depth, name) = locate(edited, surface, layer, at)
        id = tx.new_id()
        edited.log_defect(surface, id, depth)
        report = Report {
          surface,
          layer: name,
          description,
          logged_by: viewer.id,
          logged_at: tx.now,
        }

        reports.push((id, report))
      }

      reports.map(((id, report)) => view(id, report, edited))
    })

    for (id, report) in reports {
      state.reports.insert((site, room, id), Private(site, report))
    }

    Created(Logged { defects }).respond()
  })
}

// Returns the depth of the layer that item `at` of a list names, and the manager's name for it.
fn locate(room: Room, surface_id: Str, layer: Str, at: Int) -> (Size, Name) {
  surface =
    error.check_field("defects[{at}].surface", room.surfaces.get(surface_id), "isn't in this room")
  depth = error.check_field("defects[{at}].layer", surface.depth_of(layer), "isn't in this surface")
  (depth, surface.layers[depth].spec.name)
}

fn list(
  caller: SignedIn<Text>,
  request: Request,
  site: Str,
  room: Str,
  wanted: Wanted,
) -> Listing<DefectView> {
  database.read(request, state => {
    viewer = access.admit(state, caller, site, :look)
    found = rooms.find(state, viewer, room)
    reports = state.reports.all().under((site, room))
    listing(reports.page(wanted.from, wanted.limit, ((_, _, id), stored) => {
      view(id, viewer.read(stored), found)
    }))
  })
}
