// The routes by which a manager describes rooms and their surfaces.
import error
import format
import json { Json }
import server/http { Created, Reply, Request, Response, SignedIn }
import server/private_rows { Private }
import server/verbs { Verbs }
import ./access { Viewer }
import ./layers { LayerSpec, LayerSpecs }
import ./names { Name }
import ./paging { Listing, Wanted, listing }
import ./schedule { Refusal, Room }
import ./sequence { Condition, Surface }
import ./state { database, State }

pub fn add_routes(edit router: http.Router<Text>) {
  router.write("POST /sites/:site/rooms", create)
  router.read("GET /sites/:site/rooms", list)
  router.read("GET /sites/:site/rooms/:room", show)
  router.write("POST /sites/:site/rooms/:room/surfaces", add_surface)
  router.write("PUT /sites/:site/rooms/:room/surfaces/:surface", correct_surface)
  router.write("POST /sites/:site/rooms/:room/surfaces/:surface/move", move_surface)
}

pub fn find(state: State, viewer: Viewer, id: Str) -> Room {
  viewer.read(error.found(state.rooms.get(viewer.key(id))))
}

// Edits a room and saves it, or turns its refusal into an error for the client.
pub fn change<R: Owned>(
  edit state: State,
  viewer: Viewer,
  id: Str,
  make_edit: fn(edit Room) -> R fails Refusal | error.Error,
) -> R {
  var room = find(state, viewer, id)
  outcome = make_edit(edit room) catch Refusal(refusal) { fail error_for(refusal) }
  state.rooms.put(viewer.key(id), Private(viewer.site(), room))
  outcome
}

const unclear_advice: error.Sentence =
  "it's unclear which layers are renamed, so send it in two steps: rename or remove layers first"

table error_for(refusal: Refusal) -> error.Error {
  :name_taken        => error.conflict("that name is already in use", code: "name_taken")
  :too_many_surfaces => error.conflict("the room has too many surfaces", code: "over_quota")
  :too_many_defects  => error.conflict("the room has too many open defects", code: "over_quota")
  :no_such_job       => error.not_found()
  :wrong_trade       => error.forbidden("that job isn't in your trades", code: "wrong_trade")
  :not_ready         => error.conflict("that job isn't on offer now", code: "not_ready")
  :not_yours         => error.forbidden("someone else accepted that job", code: "not_yours")
  :not_accepted      => error.conflict("nobody has accepted that job", code: "not_accepted")
  :not_an_inspection => error.conflict("that job isn't an inspection", code: "not_an_inspection")
  :needs_inspection  => error.conflict("it has been worked on", code: "needs_inspection")
  :work_under_way    => error.conflict("an accepted job depends on it", code: "work_under_way")
  :no_such_surface   => error.not_found()
  :layers_in_use     => error.conflict("its layers are being worked on", code: "layers_in_use")
  :layers_unclear    => error.conflict(unclear_advice, code: "layers_unclear")
  :dust_under_way    => error.conflict("dusty work is under way here", code: "dust_under_way")
}

data NewRoom is Json { name: Name }
data RoomSummary is Json { id: Text, name: Text }

fn create(caller: SignedIn<Text>, request: Request, site: Str, new: NewRoom) -> Response {
  access.write(request, caller, site, (state, tx) => {
    viewer = access.admit(state, caller, site, :manage)
    id = tx.new_id()
    row = Private(site, Room(new.name))
    if state.rooms.has_conflict(viewer.key(id), row) { fail error_for(:name_taken) }
    state.rooms.insert(viewer.key(id), row)
    Created(RoomSummary { id, name: new.name }).respond()
  })
}

fn list(
  caller: SignedIn<Text>,
  request: Request,
  site: Str,
  wanted: Wanted,
) -> Listing<RoomSummary> {
  database.read(request, state => {
    viewer = access.admit(state, caller, site, :look)
    listing(state.rooms.all().under(site).page(wanted.from, wanted.limit, ((_, id), stored) => {
      RoomSummary { id, name: viewer.read(stored).name }
    }))
  })
}

data LayerView is Json { spec: format.Flat<LayerSpec>, condition: Condition }
data SurfaceView is Json { id: Text, name: Text, layers: List<LayerView> }
data RoomView is Json { id: Text, name: Text, surfaces: List<SurfaceView> }

fn surface_view(id: Str, surface: Surface) -> SurfaceView {
  views = surface.layers.map(layer => LayerView {
    spec: format.Flat(layer.spec),
    condition: layer.condition,
  })

  SurfaceView { id, name: surface.name, layers: views }
}

fn show(caller: SignedIn<Text>, request: Request, site: Str, room: Str) -> RoomView {
  database.read(request, state => {
    found = find(state, access.admit(state, caller, site, :look), room)
    surfaces = found.surfaces.map((id, surface) => surface_view(id, surface))
    RoomView { id: room, name: found.name, surfaces }
  })
}

data NewSurface is Json { name: Name, layers: LayerSpecs }

fn add_surface(
  caller: SignedIn<Text>,
  request: Request,
  site: Str,
  room: Str,
  new: NewSurface,
) -> Response {
  access.write(request, caller, site, (state, tx) => {
    viewer = access.admit(state, caller, site, :manage)
    id = tx.new_id()
    change(edit state, viewer, room, edited => {
      edited.add_surface(id, new.name, new.layers)
      Created(surface_view(id, edited.surfaces[id])).respond()
    })
  })
}

// With `backdate`, it also describes the layers as they were last applied, and not just their next
// coats.
data Correction is Json { name: Name, layers: LayerSpecs, backdate: Bool = false }

fn correct_surface(
  caller: SignedIn<Text>,
  request: Request,
  site: Str,
  room: Str,
  surface: Str,
  new: Correction,
) -> Response {
  access.write(request, caller, site, (state, tx) => {
    viewer = access.admit(state, caller, site, :manage)
    change(edit state, viewer, room, edited => {
      edited.correct_surface(surface, new.name, new.layers, new.backdate, tx.now)
      http.json_of(200, surface_view(surface, edited.surfaces[surface]))
    })
  })
}

data Move is Json { room: Text }

fn move_surface(
  caller: SignedIn<Text>,
  request: Request,
  site: Str,
  room: Str,
  surface: Str,
  move: Move,
) -> Response {
  access.write(request, caller, site, (state, tx) => {
    viewer = access.admit(state, caller, site, :manage)
    view = surface_view(surface, error.found(find(state, viewer, room).surfaces.get(surface)))
    if move.room != room {
      key = viewer.key(move.room)
      var to =
        copy viewer.read(error.check_field("room", state.rooms.get(key), "isn't on this site"))
      has_had_defect = state.reports.count_by(it => it.surface, viewer.key(surface)) > 0
      change(edit state, viewer, room, edited => {
        // allow(slow-guard): a room has at most one booking for each open defect and each surface.
        edited.move_surface(surface, edit to, tx.now, has_had_defect)
      })

      state.rooms.put(key, Private(site, to))
    }

    http.json_of(200, view)
  })
}
