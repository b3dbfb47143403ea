// What a repeated idempotency key gets depends only on the caller's seat on that write's own site.
import server/scenarios { Reply, TestClient }
import ./helpers {
  Crew, defect_json, hire, move_json, new_crew, seat_json, sign_up, surface_json, weekdays_json,
  with_server,
}
import ./state { Role }

with scenarios

data Write { client: TestClient, method: Text, path: Text, body: Text, reply: Reply }

// Pat takes whichever role each write needs.
data Pat { crew: Crew, client: TestClient, writes: List<Write> = [] }

// Returns the path of Pat's seat.
fn seat_pat(manager: TestClient, site: Str, role: Role) -> Text {
  trades: List<Text> = if role is :subcontractor { ["dryliner"] } else { [] }
  seat = seat_json("pat", role.name, trades)
  "{site}/crew/{manager.post("{site}/crew", seat).text_at("id")}"
}

fn Pat.send(edit self, role: Role, method: Str, path: Str, body: Str = "") -> Reply {
  _ = seat_pat(@crew.manager, @crew.path, role)
  client = @client.with_header("idempotency-key", "key-{@writes.size}")
  reply = client.call(method, path, body)
  expect reply.status() < 300
  @writes.push(Write { client, method, path, body, reply })
  reply
}

fn Pat.use_every_write_route(edit self) {
  (site, room) = (copy @crew.path, @crew.add_room("Kitchen"))
  seat = @send(:manager, "POST", "{site}/crew", seat_json("mill-painter", "inspector"))
  _ = @send(:manager, "DELETE", "{site}/crew/{seat.text_at("id")}")
  _ = @send(:manager, "PUT", "{site}/hours", weekdays_json)
  hall = @send(:manager, "POST", "{site}/rooms", `{"name":"Hall"}`).text_at("id")
  wall = @send(:manager, "POST", "{room.path}/surfaces", surface_json("north")).text_at("id")
  _ = @send(:manager, "PUT", "{room.path}/surfaces/{wall}", surface_json("east"))

  list = `{"defects":[` + defect_json(wall, "board", "dent") + "]}"
  dent = @send(:inspector, "POST", "{room.path}/defects", list).text_at("defects.0.id")
  _ = @send(:inspector, "POST", "{room.path}/defects/{dent}/withdraw")

  _ = room.log_defect(wall, "board", "hole")
  for (verdict, body) in [("fail", `{"note":"rough"}`), ("pass", "")] {
    repair = room.job_path("repair hole")
    _ = @send(:subcontractor, "POST", "{repair}/accept")
    _ = @send(:subcontractor, "POST", "{repair}/give-back", `{"started":false}`)
    for verb in ["accept", "finish"] { _ = @send(:subcontractor, "POST", "{repair}/{verb}") }
    _ = @send(:inspector, "POST", "{room.job_path("inspect hole")}/{verdict}", body)
  }

  _ = @send(:manager, "POST", "{room.path}/surfaces/{wall}/move", move_json(hall))
}

fn Write.repeat(self) -> Reply { @client.call(@method, @path, @body) }

test "a repeat gets its first reply while its caller is on the crew, whatever happens elsewhere" {
  with_server(() => {
    (crew, stranger) = (new_crew(), sign_up("stranger"))
    elsewhere = "/sites/{stranger.post("/sites", `{"name":"Dock Road"}`).text_at("id")}"
    var pat = Pat { crew, client: hire(crew.manager, crew.path, "pat", "manager") }
    pat.use_every_write_route()

    for role in Role.all {
      _ = seat_pat(crew.manager, crew.path, role)
      expect stranger.delete(seat_pat(stranger, elsewhere, role)).status() == 204
      for write in pat.writes {
        again = write.repeat()
        expect (again.status(), again.body) == (write.reply.status(), write.reply.body)
      }
    }

    expect crew.manager.delete(seat_pat(crew.manager, crew.path, :manager)).status() == 204
    for write in pat.writes { expect write.repeat().status() == 404 }
  })
}
