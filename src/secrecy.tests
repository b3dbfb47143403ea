// Nobody outside a site's crew can learn what's on it, even from a count or a refusal.
import server/scenarios
import server/two_worlds
import ./helpers {
  defect_json, hire, move_json, new_crew, seat_json, sign_up, surface_json, weekdays_json,
  with_server,
}

with scenarios

// This finds each route by itself. It tries every id and word of the scene in every input, so it
// doesn't finish on a site with work under way, which the next test covers.
test "an outsider can't tell that a site exists" {
  set_time_limit(3m)
  two_worlds.run(with_server, worlds => {
    (meg, bo) = (sign_up("meg"), sign_up("bo"))
    created = worlds.secretly(meg, [bo], () => meg.post("/sites", `{"name":"Mill Lane"}`))
    site = "/sites/{created.text_at("id")}"
    _ = bo.delete("{site}/crew/meg")
    _ = bo.post("{site}/rooms/hall/defects", `{"defects":[` + defect_json("a", "b", "c") + "]}")
  })
}

// A request to each of a site's routes, as its method, path and body.
fn requests_about(ids: [Text]) -> List<(Text, Text, Text)> {
  [site, member, room, wall, defect, job] = ids else panic("six ids")
  in_room = "{site}/rooms/{room}"
  reads = [
    "{site}/crew",
    "{site}/hours",
    "{site}/rooms",
    "{site}/jobs",
    "{site}/holdups",
    "{site}/forecast",
    "{in_room}",
    "{in_room}/jobs",
    "{in_room}/defects",
    "{in_room}/forecast",
  ]

  writes: List<(Text, Text, Text)> = [
    ("POST", "{site}/crew", seat_json("mill-painter", "inspector")),
    ("DELETE", "{site}/crew/{member}", ""),
    ("PUT", "{site}/hours", weekdays_json),
    ("POST", "{site}/rooms", `{"name":"Kitchen"}`),
    ("POST", "{in_room}/surfaces", surface_json("north wall")),
    ("PUT", "{in_room}/surfaces/{wall}", surface_json("north wall")),
    ("POST", "{in_room}/surfaces/{wall}/move", move_json(room)),
    ("POST", "{in_room}/defects", `{"defects":[` + defect_json(wall, "tiles", "chip") + "]}"),
    ("POST", "{in_room}/defects/{defect}/withdraw", ""),
    ("POST", "{in_room}/jobs/{job}/accept", ""),
    ("POST", "{in_room}/jobs/{job}/finish", ""),
    ("POST", "{in_room}/jobs/{job}/give-back", `{"started":true}`),
    ("POST", "{in_room}/jobs/{job}/pass", ""),
    ("POST", "{in_room}/jobs/{job}/fail", `{"note":"bent"}`),
  ]

  writes + reads.map(path => (Text("GET"), path, Text("")))
}

test "a stranger or a leaver gets the same reply about real things as about made-up ones" {
  with_server(() => {
    crew = new_crew()
    (member, room) = (crew.newest_id(), crew.add_room("Kitchen"))
    wall = room.add_wall("north wall")
    defect = room.log_defect(wall, "paint", "scuff")
    expect room.act(crew.painter, "repair scuff", "accept").status() == 204
    leaver = hire(crew.manager, crew.path, "leaver", "manager")
    expect crew.manager.delete("{crew.path}/crew/{crew.newest_id()}").status() == 204

    real = requests_about([crew.path, member, room.id, wall, defect, room.job("repair scuff").id])
    made_up = requests_about(["/sites/a", "b", "c", "d", "e", "f"])
    for outsider in [leaver, new_crew("dock").manager] {
      for at, (method, path, body) in real {
        reply = outsider.call(method, path, body)
        control = outsider.call(method, made_up[at].1, made_up[at].2)
        expect reply.status() == 404
          and (reply.status(), reply.body) == (control.status(), control.body)
      }
    }
  })
}
