// Steps that the scenes share.
import json
import server/scenarios { Reply, TestClient, anonymous, as_user, checkpoint, move_clock }
import ./job_views { JobView }
import ./layers { DryMinutes, LayerSpec, LayerSpecs, Mess }
import ./main
import ./plain_hours { on, shown }

pub fn with_server(scene: fn()) { scenarios.run(main.main, scene) }

pub fn go_to(time: Str) { move_clock(on(time) - Moment.from_ms(checkpoint().at)) }

// The server's clock gains a little with each request.
pub fn minute(time: Moment) -> Text { shown(time.round_down(1m)) }

pub fn sign_up(name: Str) -> TestClient {
  as_user(name).with_login(anonymous().post("/join", "name={name}&password={name}+password", :form))
}

pub fn log_in(name: Str) -> TestClient {
  as_user(name)
    .with_login(anonymous().post("/login", "name={name}&password={name}+password", :form))
}

// A site with one person for each role and trade. `path` is the site's.
pub data Crew {
  path: Text,
  manager: TestClient,
  inspector: TestClient,
  plumber: TestClient,
  plasterer: TestClient,
  painter: TestClient,
}

pub fn new_crew(name: Str = "mill") -> Crew {
  manager = sign_up("{name}-manager")
  path = "/sites/{manager.post("/sites", json.object().put("name", name).finish()).text_at("id")}"
  Crew {
    path,
    manager,
    inspector: hire(manager, path, "{name}-inspector", "inspector"),
    plumber: hire(manager, path, "{name}-plumber", "subcontractor", ["plumber"]),
    plasterer: hire(manager, path, "{name}-plasterer", "subcontractor", ["dryliner", "plasterer"]),
    painter: hire(manager, path, "{name}-painter", "subcontractor", ["Painter"]),
  }
}

pub fn seat_json(name: Str, role: Str, trades: List<Text> = []) -> Text {
  json.object().put("name", name).put("role", role).put("trades", trades).finish()
}

pub fn hire(
  manager: TestClient,
  path: Str,
  name: Str,
  role: Str,
  trades: List<Text> = [],
) -> TestClient {
  client = sign_up(name)
  expect manager.post("{path}/crew", seat_json(name, role, trades)).status() == 200
  client
}

// Adds a member to the crew, or changes their seat.
pub fn Crew.seat(self, name: Str, role: Str, trades: List<Text> = []) -> Reply {
  @manager.post("{@path}/crew", seat_json(name, role, trades))
}

// The member id of the crew's latest arrival.
pub fn Crew.newest_id(self) -> Text {
  crew = @manager.get("{@path}/crew")
  crew.text_at("items.{crew.int_at("items.size") - 1}.id")
}

pub const weekdays_json =
  `{"days":["mon","tue","wed","thu","fri"],"from":"08:00","to":"16:00","utc_offset_minutes":0}`

// A pipe behind a finished wall. The plaster dries for a day, and the paint for four hours.
pub const wall_json = """
  [
    \{"name":"paint","trade":"painter","opening":"not_needed","fitting":"wet_paint","dry_minutes":240},
    \{"name":"plaster","trade":"plasterer","opening":"not_needed","fitting":"clean","dry_minutes":1440},
    \{"name":"board","trade":"dryliner","opening":"dusty","fitting":"dusty"},
    \{"name":"pipe","trade":"plumber","opening":"clean","fitting":"clean"}
  ]
  """

pub fn wall_layers() -> LayerSpecs { json.decode<LayerSpecs>(wall_json) }

// The same wall, with another description of its paint.
pub fn wall_with_paint(dry_minutes: DryMinutes, fitting: Mess = :wet_paint) -> LayerSpecs {
  var specs = wall_layers()
  specs[0] = LayerSpec { ..specs[0], fitting, dry_minutes }
  specs
}

// The same wall with working times. Those that it leaves out are an hour.
pub fn timed_wall() -> LayerSpecs {
  var specs = wall_layers()
  specs[0].fitting_minutes = 90
  specs[1].fitting_minutes = 120
  specs[2].opening_minutes = 30
  specs[3].fitting_minutes = 120
  specs
}

// Tile that needs no drying, over a screed that takes 28 days.
pub fn floor_layers() -> LayerSpecs {
  tile = LayerSpec { name: "tile", trade: "tiler", opening: :clean, fitting: :clean }
  [tile, LayerSpec { ..tile, name: "screed", dry_minutes: 40_320 }]
}

pub fn surface_json(name: Str) -> Text {
  `{"name":` + json.quote(name) + `,"layers":` + wall_json + "}"
}

// A correction may also have `backdate`, which is left out if it's none.
pub fn surface_body(name: Str, specs: LayerSpecs, backdate: Bool? = none) -> Text {
  body = json.object().put("name", name).put("layers", specs)
  if backdate is some(flag) { body.put("backdate", flag).finish() } else { body.finish() }
}

pub data TestRoom { crew: Crew, id: Text, path: Text }

pub fn Crew.add_room(self, name: Str) -> TestRoom {
  id = @manager.post("{@path}/rooms", json.object().put("name", name).finish()).text_at("id")
  TestRoom { crew: self, id, path: "{@path}/rooms/{id}" }
}

// Returns the surface's id.
pub fn TestRoom.add_wall(self, name: Str) -> Text {
  @crew.manager.post("{@path}/surfaces", surface_json(name)).text_at("id")
}

pub fn TestRoom.add_surface(self, name: Str, specs: LayerSpecs) -> Text {
  @crew.manager.post("{@path}/surfaces", surface_body(name, specs)).text_at("id")
}

pub fn TestRoom.correct(
  self,
  surface: Str,
  name: Str,
  specs: LayerSpecs,
  backdate: Bool? = none,
) -> Reply {
  @crew.manager.put("{@path}/surfaces/{surface}", surface_body(name, specs, backdate))
}

pub fn move_json(room: Str) -> Text { json.object().put("room", room).finish() }

pub fn defect_json(surface: Str, layer: Str, description: Str) -> Text {
  json.object().put("surface", surface).put("layer", layer).put("description", description).finish()
}

pub fn TestRoom.send_defects(self, defects: [Text]) -> Reply {
  @crew.inspector.post("{@path}/defects", `{"defects":[` + defects.join(",") + "]}")
}

// Returns the defect's id.
pub fn TestRoom.log_defect(self, surface: Str, layer: Str, description: Str) -> Text {
  @send_defects([defect_json(surface, layer, description)]).text_at("defects.0.id")
}

// Tests name a job by its kind, and then its defect's description or else its layer.
pub fn label(job: JobView) -> Text { "{job.kind} {job.description else job.layer}" }

pub fn TestRoom.jobs(self) -> List<JobView> {
  json.try_decode<List<JobView>>(@crew.manager.get("{@path}/jobs").json_at("jobs"))
    else panic("the jobs can't be read")
}

pub fn TestRoom.labels(self) -> List<Text> { @jobs().map(job => label(job)) }

pub fn TestRoom.job(self, wanted: Str) -> JobView {
  @jobs().first_where(job => label(job) == wanted) else panic("no such job")
}

// The status of each of these jobs, and when its wait ends.
pub fn TestRoom.standings(self, wanted: [Text]) -> List<Text> {
  wanted.map(name => {
    job = @job(name)
    if job.until is some(until) { "{job.status} {minute(until)}" } else { job.status }
  })
}

pub fn TestRoom.job_path(self, wanted: Str) -> Text { "{@path}/jobs/{@job(wanted).id}" }

pub fn TestRoom.act(self, client: TestClient, wanted: Str, verb: Str, body: Str = "") -> Reply {
  client.post("{@job_path(wanted)}/{verb}", body)
}

pub fn TestRoom.work(self, client: TestClient, wanted: Str) {
  for verb in ["accept", "finish"] { expect @act(client, wanted, verb).status() == 204 }
}

data RoomJobs is json.Json { jobs: List<JobView> }

// The jobs that the site lists for this client.
pub fn Crew.work_list(self, client: TestClient) -> List<Text> {
  rooms = json.decode<List<RoomJobs>>(client.get("{@path}/jobs").json_at("items"))
  rooms.flat_map(room => room.jobs.map(job => label(job)))
}
