// Takes the largest room that the limits allow through the built server, and kills it
// on the way. It's given the program's path in PROGRAM, a free port in PORT, and its address in
// URL.
import exec
import json { Json }
import settings
import unix
import web

const join_code: Literal = "mill-lane-2027-gate"

data Login is Json { name: Text, password: Text, code: Text }
data Seat is Json { name: Text, role: Text, trades: List<Text> }

data Layer {
  name: Text,
  trade: Text,
  opening: Text,
  fitting: Text,
  opening_minutes: Int,
  fitting_minutes: Int,
}

data Surface is Json { name: Text, layers: List<Layer>, backdate: Bool? }
data Defect { surface: Text, layer: Text, description: Text }
data Defects is Json { defects: List<Defect> }

data Token is Json { token: Text }
data Made is Json { id: Text }
data Job { id: Text, kind: Text, status: Text, defects: List<Text> }
data Jobs is Json { jobs: List<Job> }
data Slot { id: Text }
data Forecast is Json { jobs: List<Slot> }

// Starts the server, and waits until it says that it's ready.
fn start() -> exec.Child {
  program = settings.program("PROGRAM") else panic("PROGRAM isn't set")
  options = exec.Start {
    output: :pipe,
    error: :inherit,
    settings: [exec.EnvVar { name: "JOIN_CODE", value: "{join_code}" }],
    overrides: exec.any_environment(),
  }

  :started(server) = exec.start(program, options) else panic("the server didn't start")
  if Exec.stream(server, :output)?.next() is none { panic("the server didn't start") }
  server
}

fn sign_up(name: Str) -> web.Client {
  url = settings.url("URL") else panic("URL isn't set")
  var client = web.Client { site: web.site(url) }
  login = Login { name, password: "a long password", code: join_code }
  client.auth =
    web.bearer_from_secret(client.post_json<Token>("/join", json.encode(login)).token, url)
  client
}

// Fails unless the reply is a 2xx.
fn send(client: web.Client, method: Str, path: Url, body: Str = "") {
  request = web.Request { method, body: :bytes("application/json", body), max_body: 256 << 20 }
  _ = client.request(
    path,
    if body == "" { web.Request { ..request, body: :empty } } else { request },
  )
}

// A name of the full 100 characters, nearly all of which take four bytes.
fn long_name(number: Int) -> Text { "𐐀".repeat(97) + number.zero_pad(3) }

fn surface_json(
  number: Int,
  layer_count: Size,
  backdate: Bool? = none,
  first_name: Int = 0,
) -> Text {
  layers = List.filled_by(layer_count, depth => Layer {
    name: long_name(first_name + depth),
    trade: long_name(49),
    opening: "dusty",
    fitting: "clean",
    opening_minutes: 2_400,
    fitting_minutes: 2_400,
  })

  json.encode(Surface { name: long_name(number), layers, backdate })
}

fn main() {
  var server = start()
  (manager, inspector, builder) = (sign_up("meg"), sign_up("ivy"), sign_up("sam"))
  named = json.object().put("name", long_name(0)).finish()
  site = manager.post_json<Made>("/sites", named).id
  for seat in [
    Seat { name: "ivy", role: "inspector", trades: [] },
    Seat { name: "sam", role: "subcontractor", trades: List.filled_by(50, i => long_name(i)) },
  ] {
    send(manager, "POST", "/sites/{site}/crew", json.encode(seat))
  }

  room = manager.post_json<Made>("/sites/{site}/rooms", named).id
  surfaces = List.filled_by(100, i => {
    surface = surface_json(i, if i < 99 { 16 } else { 15 })
    manager.post_json<Made>("/sites/{site}/rooms/{room}/surfaces", surface).id
  })

  // All of a surface's layers are renamed, and named back, and then sent as they are.
  for first_name in [16, 0, 0] {
    corrected = surface_json(0, 16, first_name: first_name)
    send(manager, "PUT", "/sites/{site}/rooms/{room}/surfaces/{surfaces[0]}", corrected)
  }

  // One defect is at the bottom of each of 99 surfaces, and the other 401 are on top of the last.
  description = "𐐀".repeat(1_000)
  defects = List.filled_by(500, i => if i < 99 {
    Defect { surface: surfaces[i], layer: long_name(15), description }
  } else {
    Defect { surface: surfaces[99], layer: long_name(0), description }
  })

  for list in defects.chunks(200) {
    escaped = json.encode(Defects { defects: list }).replace("𐐀", `\ud801\udc00`)
    send(inspector, "POST", "/sites/{site}/rooms/{room}/defects", escaped)
  }

  // The last surface gets its 16th layer while it has all of that work left.
  send(
    manager,
    "PUT",
    "/sites/{site}/rooms/{room}/surfaces/{surfaces[99]}",
    surface_json(99, 16, true),
  )

  jobs = manager.get_json<Jobs>("/sites/{site}/rooms/{room}/jobs").jobs
  offers = jobs.filter(job => job.status == "offered")
  if jobs.size != 99 * 32 + 401 * 2 or offers.size != 500 { panic("the plan is the wrong size") }
  send(manager, "GET", "/sites/{site}/jobs")
  send(inspector, "GET", "/sites/{site}/jobs")
  send(builder, "GET", "/sites/{site}/jobs")
  for job in offers.last_items(50) {
    send(builder, "POST", "/sites/{site}/rooms/{room}/jobs/{job.id}/accept")
  }

  // The shortest hours make the longest forecast.
  hours = `{"days":["sun"],"from":"08:00","to":"09:00","utc_offset_minutes":0}`
  send(manager, "PUT", "/sites/{site}/hours", hours)

  // The surface with most of the work, and all of the accepted jobs, goes to another room and back.
  spare = manager.post_json<Made>("/sites/{site}/rooms", `{"name":"spare"}`).id
  for (from, to) in [(room, spare), (spare, room)] {
    move = json.object().put("room", to).finish()
    send(manager, "POST", "/sites/{site}/rooms/{from}/surfaces/{surfaces[99]}/move", move)
  }

  _ = exec.stop(server, :kill, 0s)
  server = start()

  asked_at = Clock.monotonic()
  forecast = manager.get_json<Forecast>("/sites/{site}/rooms/{room}/forecast")
  if Clock.monotonic() - asked_at >= 2s { panic("the forecast took too long") }
  if forecast.jobs.map(job => job.id).sorted() != jobs.map(job => job.id).sorted() {
    panic("the forecast doesn't have each job once")
  }

  send(manager, "GET", "/sites/{site}/forecast")
  send(inspector, "GET", "/sites/{site}/forecast")
  send(builder, "GET", "/sites/{site}/forecast")

  [first, second, third] = offers.last_items(3) else panic("there are three offers")
  for job in [first, second] {
    send(builder, "POST", "/sites/{site}/rooms/{room}/jobs/{job.id}/finish")
  }

  send(builder, "POST", "/sites/{site}/rooms/{room}/jobs/{third.id}/give-back", `{"started":false}`)
  send(inspector, "POST", "/sites/{site}/rooms/{room}/defects/{third.defects[0]}/withdraw")

  [good, bad] = manager.get_json<Jobs>("/sites/{site}/rooms/{room}/jobs").jobs
      .filter(job => job.kind == "inspect" and job.status == "offered")
    else panic("a repair was lost")
  send(inspector, "POST", "/sites/{site}/rooms/{room}/jobs/{good.id}/pass")
  failure = json.object().put("note", description).put("layer", long_name(15)).finish()
  send(inspector, "POST", "/sites/{site}/rooms/{room}/jobs/{bad.id}/fail", failure)

  send(manager, "GET", "/sites/{site}/rooms/{room}")
  send(manager, "GET", "/sites/{site}/rooms/{room}/defects?limit=200")
  send(manager, "GET", "/sites/{site}/holdups")

  // On Windows, :term is a kill.
  stopped = exec.stop(server, :term, 10s)
  if stopped is not :exited(0) and Process.system() is not :windows {
    panic("the server didn't stop cleanly")
  }
}
