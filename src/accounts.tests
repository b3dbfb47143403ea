import json
import server/scenarios {
  Reply, anonymous, as_user, checkpoint, count_writes_containing, stored_rows,
}
import server/scenarios { run_command, start }
import ./helpers { with_server }
import ./main

with scenarios

const code = "mill-lane-2027-gate"
const dan = "name=dan&password=dan+password"

fn with_join_code(setting: Str, scene: fn()) {
  scenarios.run(main.main, settings: ["JOIN_CODE={setting}"], scene)
}

fn join_with(sent: Str) -> Reply {
  body = json.object().put("name", "dan").put("password", "dan password").put("code", sent)
  anonymous().post("/join", body.finish())
}

fn is_turned_away(reply: Reply) -> Bool {
  reply.status() == 403 and reply.text_at("error") == "wrong_code"
}

test "signing up needs the join code, and a refusal doesn't show whether the name is taken" {
  with_join_code(code, () => {
    expect is_turned_away(anonymous().post("/join", dan, :form))
    refusal = join_with("MILL-LANE-2027-GATE")
    expect is_turned_away(refusal)
    expect anonymous().post("/login", dan, :form).status() == 401

    expect anonymous().post("/join", "{dan}&code={code}", :form).status() == 200
    again = join_with("MILL-LANE-2027-GATE")
    expect is_turned_away(again) and again.body == refusal.body
    taken = join_with(code)
    expect taken.status() == 409 and taken.text_at("error") == "taken"
  })
}

test "nothing but the exact code will do" {
  with_join_code(code, () => {
    before = stored_rows()
    for near_miss in ["", " {code}", "{code} ", "{code}\n", "{code}\0", "{code}s", code[1..]] {
      expect is_turned_away(join_with(near_miss))
    }

    for odd in ["null", "true", "16", "[\"{code}\"]"] {
      body = `{"name":"dan","password":"dan password","code":` + odd + "}"
      expect is_turned_away(anonymous().post("/join", body))
    }

    for body in ["", "\{", "[1]", `{"name":"","password":"short"}`] {
      expect is_turned_away(anonymous().post("/join", body))
    }

    expect stored_rows() == before
    expect join_with(code).status() == 200
    expect stored_rows() != before
  })
}

test "a new join code ends no account or token" {
  with_join_code(code, () => {
    client = as_user("dan").with_login(join_with(code))
    start(["JOIN_CODE=dock-road-2028-gate"])
    expect client.get("/sites").status() == 200
    expect anonymous().post("/login", dan, :form).status() == 200

    eve = "name=eve&password=eve+password"
    expect is_turned_away(anonymous().post("/join", "{eve}&code={code}", :form))
    expect anonymous().post("/join", "{eve}&code=dock-road-2028-gate", :form).status() == 200
  })
}

test "no reply, log or file shows the join code" {
  with_join_code(code, () => {
    since = checkpoint()
    start([])
    replies = [
      join_with("{code}!"),
      anonymous().post("/join", "name=dan&password=short&code={code}", :form),
      anonymous().post("/join", `{"code":"` + code),
      join_with(code),
      join_with(code),
    ]

    expect replies.map(reply => reply.status()) == [403, 400, 403, 200, 409]
    expect not replies.any(reply => reply.contains(code))
    expect since.places_reached(code) == [] and not since.output().contains(code)
    expect count_writes_containing(code) == 0
  })
}

test "the server says why it won't start with a join code of under 16 characters" {
  scenarios.run(main.main, autostart: false, () => {
    short = each("", "mill-lane-27-ga", "é".repeat(15))
    ended = run_command("JOIN_CODE={short}")
    expect ended.exit_code == 2
    expect ended.stderr.contains("JOIN_CODE: must have at least 16 characters")
    expect short == "" or not ended.stderr.contains(short)
  })
}

test "a join code of any 16 characters works" {
  shortest = each("mill-lane-27-gat", "é".repeat(16), " mill & lane=27 ")
  with_join_code(shortest, () => { expect join_with(shortest).status() == 200 })
}

test "with no join code, anyone can sign up" {
  with_server(() => {
    expect join_with("anything").status() == 200
    expect anonymous().post("/join", "name=eve&password=eve+password", :form).status() == 200
    expect anonymous().post("/join", `{"name":"flo","password":"flo password","code":7}`).status()
      == 200
  })
}
