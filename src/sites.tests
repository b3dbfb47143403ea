import server/scenarios { anonymous, kill, start }
import ./helpers { new_crew, sign_up, weekdays_json, with_server }

with scenarios

test "a site is made once for each idempotency key, even across a crash" {
  with_server(() => {
    ann = sign_up("ann").with_header("idempotency-key", "k")
    id = ann.post("/sites", `{"name":"Mill Lane"}`).text_at("id")
    kill()
    start([])
    expect ann.post("/sites", `{"name":"Mill Lane"}`).text_at("id") == id
  })
}

test "a site needs a name and a member" {
  with_server(() => {
    expect sign_up("ann").post("/sites", `{"name":" "}`).status() == 400
    expect anonymous().post("/sites", `{"name":"Mill Lane"}`).status() == 401
  })
}

test "a member sees the sites that they're on, until they're removed" {
  with_server(() => {
    crew = new_crew()
    expect crew.painter.get("/sites").text_at("items.0.role") == "subcontractor"
    expect crew.painter.get("{crew.path}/crew").int_at("items.size") == 5

    painter = "{crew.path}/crew/{crew.newest_id()}"
    expect crew.inspector.delete(painter).status() == 403
    expect each(crew.manager, crew.painter).delete(painter).status() == 204
    expect crew.painter.get("/sites").int_at("items.size") == 0
    expect crew.painter.get("{crew.path}/crew").status() == 404
  })
}

test "a seat needs a known member and fitting trades, and the last manager stays" {
  with_server(() => {
    crew = new_crew()
    for (seat, status) in [
      (`{"name":"nobody","role":"inspector"}`, 400),
      (`{"name":"mill-painter","role":"subcontractor"}`, 400),
      (`{"name":"mill-painter","role":"inspector","trades":["painter"]}`, 400),
      (`{"name":"mill-manager","role":"inspector"}`, 409),
      (`{"name":"mill-painter","role":"manager"}`, 200),
      (`{"name":"mill-manager","role":"inspector"}`, 200),
      (`{"name":"mill-manager","role":"manager"}`, 403),
    ] {
      expect crew.manager.post("{crew.path}/crew", seat).status() == status
    }
  })
}

test "a list comes in pages" {
  with_server(() => {
    crew = new_crew()
    first = crew.manager.get("{crew.path}/crew?limit=3")
    second = crew.manager.get("{crew.path}/crew?limit=3&from={first.text_at("next")}")
    expect (first.int_at("items.size"), second.int_at("items.size")) == (3, 2)
    expect second.json_at("next") == "null"
  })
}

test "a stranger who adds someone to their own site doesn't spoil that person's retries" {
  with_server(() => {
    (crew, other) = (new_crew("mill"), new_crew("dock"))
    sender = crew.manager.with_header("idempotency-key", "k")
    first = sender.post("{crew.path}/rooms", `{"name":"Kitchen"}`)
    seat = other.seat("mill-manager", "inspector")
    expect other.manager.delete("{other.path}/crew/{seat.text_at("id")}").status() == 204
    expect sender.post("{crew.path}/rooms", `{"name":"Kitchen"}`).body == first.body
  })
}

test "a manager sets a site's hours, which its crew can read after a crash" {
  with_server(() => {
    (crew, other) = (new_crew(), new_crew("dock"))
    path = "{crew.path}/hours"
    unset = `{"days":["mon","tue","wed","thu","fri","sat","sun"],"from":"00:00","to":"24:00",`
      + `"utc_offset_minutes":0}`
    expect crew.painter.get(path).body == unset

    for hours in [
      `{"days":["sun","mon"],"from":"23:00","to":"24:00","utc_offset_minutes":840}`,
      `{"days":["sat"],"from":"00:59","to":"01:59","utc_offset_minutes":-720}`,
      weekdays_json,
    ] {
      reply = crew.manager.put(path, hours)
      expect reply.status() == 200 and reply.body == hours
    }

    for client in [crew.inspector, crew.painter] { expect client.put(path, unset).status() == 403 }
    expect other.manager.put(path, unset).status() == 404
      and other.manager.get(path).status() == 404

    kill()
    start([])
    expect crew.inspector.get(path).body == weekdays_json
    expect crew.inspector.get("/sites").text_at("items.0.name") == "mill"
    expect other.manager.get("{other.path}/hours").body == unset
  })
}

test "hours that are malformed or out of range get a 400" {
  with_server(() => {
    crew = new_crew()
    changes: List<(Text, Text)> = [
      (`["mon","tue","wed","thu","fri"]`, "[]"),
      ("fri", "mon"),
      ("fri", "friday"),
      ("16:00", "08:59"),
      (`08:00","to":"16:00`, `22:00","to":"06:00`),
      ("16:00", "24:01"),
      ("16:00", "15:60"),
      ("16:00", "16:00:00"),
      ("08:00", "8:00"),
      ("08:00", "+8:00"),
      ("08:00", "0800"),
      (`"08:00"`, "480"),
      (`minutes":0`, `minutes":841`),
      (`minutes":0`, `minutes":-721`),
      (`,"utc_offset_minutes":0`, ""),
    ]

    for (good, bad) in changes {
      expect crew.manager.put("{crew.path}/hours", weekdays_json.replace(good, bad)).status() == 400
    }
  })
}
