// Anyone who has an account can be added to a crew, by the name that they log in with.
import json { Json }
import server/scenarios { Reply, TestClient, anonymous, as_user, kill, start }
import ./helpers { defect_json, seat_json, surface_body, wall_layers, with_server }
import ./main

with scenarios

const code = "mill-lane-2027-gate"

fn enter(route: Str, name: Str) -> Reply {
  body = json.object().put("name", name).put("password", "a long password").put("code", code)
  anonymous().post(route, body.finish())
}

fn join(name: Str) -> TestClient { as_user(name).with_login(enter("/join", name)) }

// A site, as one of its managers sees it.
data Site { manager: TestClient, path: Text }

fn start_site(manager: TestClient) -> Site {
  Site { manager, path: "/sites/{manager.post("/sites", `{"name":"Mill Lane"}`).text_at("id")}" }
}

fn Site.seat(self, name: Str, role: Str, trades: List<Text> = []) -> Reply {
  @manager.post("{@path}/crew", seat_json(name, role, trades))
}

data SeatShown is Json { name: Text, role: Text }

fn Site.crew(self) -> List<Text> {
  seats = json.decode<List<SeatShown>>(@manager.get("{@path}/crew").json_at("items"))
  seats.map(seat => "{seat.name}: {seat.role}")
}

test "someone whose name is an email address joins a crew, and works like anyone else" {
  settings: List<Str> = if each(false, true) { ["JOIN_CODE={code}"] } else { [] }
  scenarios.run(main.main, settings: settings, () => {
    site = start_site(join("meg"))
    names: List<Text> = ["dan@example.com", "dan@mill", "Dan @ Acme Plumbing"]
    plumbers = names.map(name => join(name))
    if each(false, true) {
      kill()
      start([])
    }

    for name in names {
      expect site.seat(name, "subcontractor", ["plumber"]).status() == 200
    }

    expect site.crew() == ["meg: manager"] + names.map(name => "{name}: subcontractor")

    meg = site.manager
    room = "{site.path}/rooms/{meg.post("{site.path}/rooms", `{"name":"Hall"}`).text_at("id")}"
    wall = meg.post("{room}/surfaces", surface_body("W", copy wall_layers()[3..])).text_at("id")
    for plumber in plumbers {
      _ = meg.post("{room}/defects", `{"defects":[` + defect_json(wall, "pipe", "leak") + "]}")
      job = plumber.get("{site.path}/jobs").text_at("items.0.jobs.0.id")
      for verb in ["accept", "finish"] {
        expect plumber.post("{room}/jobs/{job}/{verb}", "").status() == 204
      }
    }

    expect site.seat("DAN@EXAMPLE.COM", "inspector").status() == 200
    for name in ["nobody@example.com", "dan"] {
      expect site.seat(name, "inspector").status() == 400
    }

    expect site.crew() == [
      "meg: manager",
      "dan@example.com: inspector",
      "dan@mill: subcontractor",
      "Dan @ Acme Plumbing: subcontractor",
    ]
  })
}

test "a site's founder whose name is an address can be given another role, and other seats" {
  with_server(() => {
    (founder, meg, dan) = (join("dan@example.com"), join("meg"), join("dan"))
    founded = start_site(founder)
    expect founded.seat("meg", "manager").status() == 200
    start([])

    for site in [Site { ..founded, manager: meg }, start_site(meg)] {
      expect site.seat("dan@example.com", "inspector").status() == 200
      expect site.crew() == ["dan@example.com: inspector", "meg: manager"]
      expect founder.get("{site.path}/crew").status() == 200
      expect dan.get("{site.path}/crew").status() == 404
    }
  })
}

test "a name adds just the member whom it logs in, however odd it is" {
  with_server(() => {
    site = start_site(join("meg"))
    for name in ["a@", "@a", "@", "a@b@c", "o'neil+site@müller.de", "ΣΑΣ  x", "x".repeat(64)] {
      id = enter("/join", name).text_at("id")
      for typed in ["{name}", " {name} ", name.upper_ascii()] {
        expect enter("/login", typed).text_at("id") == id
        expect site.seat(typed, "inspector").text_at("id") == id
      }
    }
  })
}
