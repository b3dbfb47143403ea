// The routes that say when each job will start, and each room will be clear.
import json { Json }
import server/http { Request, SignedIn }
import server/verbs { Verbs }
import ./access
import ./forecast { Forecast, Slot }
import ./job_views { kind_name }
import ./names { NameSet }
import ./rooms
import ./schedule { Room }
import ./sites { workforce_of }
import ./state { database }

pub fn add_routes(edit router: http.Router<Text>) {
  router.read("GET /sites/:site/rooms/:room/forecast", show)
}

data SlotView is Json {
  id: Text?,
  kind: Text,
  surface: Text,
  surface_name: Text,
  layer: Text,
  trade: Text?,
  starts_at: Moment,
  ends_at: Moment,
  is_late: Bool,
}

fn slot_view(room: Room, slot: Slot) -> SlotView {
  surface = room.surfaces[slot.surface]
  SlotView {
    id: slot.id,
    kind: kind_name(slot.task.step),
    surface: slot.surface,
    surface_name: surface.name,
    layer: surface.layers[slot.task.depth].spec.name,
    trade: slot.trade,
    starts_at: slot.starts_at,
    ends_at: slot.ends_at,
    is_late: slot.is_late,
  }
}

data RoomForecast is Json {
  room: Text,
  name: Text,
  jobs: List<SlotView>,
  clear_at: Moment,
  missing_trades: List<Text>,
}

fn missing_trades(forecast: Forecast, on_crew: NameSet) -> List<Text> {
  var missing = List<Text>(), seen = NameSet([])
  for slot in forecast.slots {
    trade = slot.trade else continue
    if seen.has(trade) { continue }
    seen.extend([trade])
    if not on_crew.has(trade) { missing.push(trade) }
  }

  missing
}

fn show(caller: SignedIn<Text>, request: Request, site: Str, room: Str) -> RoomForecast {
  now = Clock.now()
  database.read(request, state => {
    viewer = access.admit(state, caller, site, :look)
    found = rooms.find(state, viewer, room)
    forecast = Forecast(found, sites.find(state, viewer).hours, now)
    RoomForecast {
      room,
      name: found.name,
      jobs: forecast.slots.map(slot => slot_view(found, slot)),
      clear_at: forecast.clear_at,
      missing_trades: missing_trades(forecast, workforce_of(state, viewer).trades),
    }
  })
}
