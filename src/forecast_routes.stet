// The routes that say when each job will start, and each room will be clear.
import json { Json }
import server/http { Request, SignedIn }
import server/verbs { Verbs }
import ./access
import ./forecast { Forecast, Slot }
import ./job_views { kind_name }
import ./names { NameSet }
import ./paging { Listing, Wanted, listing }
import ./rooms
import ./schedule { Room }
import ./sites { workforce_of }
import ./state { database }

pub fn add_routes(edit router: http.Router<Text>) {
  router.read("GET /sites/:site/rooms/:room/forecast", show)
  router.read("GET /sites/:site/forecast", list)
}

data SlotView is Json {
  id: Text?,
  kind: Text,
  surface: Text,
  surface_name: Text,
  layer: Text,
  trade: Text?,
  starts_at: Moment,
  ends_at: Moment,
  is_late: Bool,
}

fn slot_view(room: Room, slot: Slot) -> SlotView {
  surface = room.surfaces[slot.surface]
  SlotView {
    id: slot.id,
    kind: kind_name(slot.task.step),
    surface: slot.surface,
    surface_name: surface.name,
    layer: surface.layers[slot.task.depth].spec.name,
    trade: slot.trade,
    starts_at: slot.starts_at,
    ends_at: slot.ends_at,
    is_late: slot.is_late,
  }
}

data RoomForecast is Json {
  room: Text,
  name: Text,
  jobs: List<SlotView>,
  clear_at: Moment,
  missing_trades: List<Text>,
}

fn missing_trades(forecast: Forecast, on_crew: NameSet) -> List<Text> {
  var missing = List<Text>(), seen = NameSet([])
  for slot in forecast.slots {
    trade = slot.trade else continue
    if seen.has(trade) { continue }
    seen.extend([trade])
    if not on_crew.has(trade) { missing.push(trade) }
  }

  missing
}

// `shown` has the jobs to send. The rest goes by all of the forecast's.
fn view(id: Str, room: Room, forecast: Forecast, shown: [Slot], on_crew: NameSet) -> RoomForecast {
  RoomForecast {
    room: id,
    name: room.name,
    jobs: shown.map(slot => slot_view(room, slot)),
    clear_at: forecast.clear_at,
    missing_trades: missing_trades(forecast, on_crew),
  }
}

fn show(caller: SignedIn<Text>, request: Request, site: Str, room: Str) -> RoomForecast {
  now = Clock.now()
  database.read(request, state => {
    viewer = access.admit(state, caller, site, :look)
    found = rooms.find(state, viewer, room)
    forecast = Forecast(found, sites.find(state, viewer).hours, now)
    view(room, found, forecast, forecast.slots, workforce_of(state, viewer).trades)
  })
}

data Horizon is http.Query { before: Moment? = none }

fn Horizon.has(self, slot: Slot) -> Bool {
  if @before is some(end) { slot.starts_at < end } else { true }
}

fn list(
  caller: SignedIn<Text>,
  request: Request,
  site: Str,
  wanted: Wanted,
  horizon: Horizon,
) -> Listing<RoomForecast> {
  now = Clock.now()
  database.read(request, state => {
    viewer = access.admit(state, caller, site, :look)
    (hours, on_crew) = (sites.find(state, viewer).hours, workforce_of(state, viewer).trades)
    listing(state.rooms.all().under(site).page(wanted.from, wanted.limit, ((_, id), stored) => {
      room = viewer.read(stored)
      forecast = Forecast(room, hours, now)
      shown = forecast.slots.filter(slot => horizon.has(slot) and viewer.looks_ahead_to(slot))
      is_clear = forecast.slots.is_empty() and forecast.clear_at <= now
      if is_clear or (shown.is_empty() and not viewer.follows_every_room()) { return none }
      view(id, room, forecast, shown, on_crew)
    }))
  })
}
