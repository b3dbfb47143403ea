// These tests break each rule in `State.rules` on purpose. The routes never do, so nothing else
// would notice if a rule were weakened or removed.

// Returns whether the rules let `user_id` make this edit, starting from one site, "mill", that Meg
// manages and Ivy inspects.
fn is_allowed(user_id: Str, make_edit: fn(edit State)) -> Bool {
  var before = State {}
  add_site(edit before, "mill", "meg")
  seat(edit before, "mill", "ivy", :inspector)
  var after = copy before, tx = saved_state.fake_tx(user_id, Moment.epoch())
  make_edit(edit after)
  saved_state.run_rules(before, after, edit tx)
  tx.broken_rule is none
}

fn add_site(edit state: State, id: Str, founder: Str) {
  state.sites.put(id, Private(id, Site { name: "Mill Lane", founder }))
  seat(edit state, id, founder, :manager)
}

fn seat(edit state: State, site: Str, member: Str, role: Role) {
  state.seats.put((site, member), Private(site, Seat { role }))
}

fn add_room(edit state: State, id: Name) {
  state.rooms.put(("mill", id), Private("mill", Room(id)))
}

fn add_report(edit state: State, id: Str, owner: Str = "mill") {
  report = Report {
    surface: "wall",
    layer: "pipe",
    description: "leak",
    logged_by: "ivy",
    logged_at: Moment.epoch(),
  }

  state.reports.put(("mill", id), Private(owner, report))
}

test "a row is owned by the site that it's kept under" {
  site = Site { name: "Mill Lane", founder: "meg" }
  expect not is_allowed("meg", state => state.sites.put("mill", Private("dock", site)))
  inspector = Private("dock", Seat { role: :inspector })
  expect not is_allowed("meg", state => state.seats.put(("mill", "bo"), inspector))
  room = Private("dock", Room("Hall"))
  expect not is_allowed("meg", state => state.rooms.put(("mill", "hall"), room))
  expect not is_allowed("meg", state => add_report(edit state, "leak", owner: "dock"))
}

test "only its crew changes a site" {
  expect is_allowed("ivy", state => add_room(edit state, "hall"))
  expect not is_allowed("bo", state => add_room(edit state, "hall"))
  expect is_allowed("ivy", state => add_report(edit state, "leak"))
  expect not is_allowed("bo", state => add_report(edit state, "leak"))
}

test "only a manager changes the crew, though anyone may leave it" {
  expect is_allowed("meg", state => seat(edit state, "mill", "bo", :inspector))
  expect is_allowed("bo", state => add_site(edit state, "dock", "bo"))
  expect is_allowed("ivy", state => state.seats.remove(("mill", "ivy")))
  expect not is_allowed("ivy", state => seat(edit state, "mill", "ivy", :manager))
  expect not is_allowed("bo", state => seat(edit state, "mill", "bo", :inspector))
  expect not is_allowed("bo", state => state.seats.remove(("mill", "ivy")))
}

test "only a manager changes a site's hours" {
  user = each("meg", "ivy", "bo")
  site = Site { name: "Mill Lane", founder: "meg", hours: Hours { ..all_hours, days: [:mon] } }
  expect is_allowed(user, state => state.sites.put("mill", Private("mill", site)))
    == (user == "meg")
}

test "a site has a manager" {
  expect not is_allowed("meg", state => state.seats.remove(("mill", "meg")))
  expect not is_allowed("meg", state => seat(edit state, "mill", "meg", :inspector))
}

test "sites and crews have quotas" {
  last = each(1_000, 1_001)
  expect is_allowed("bo", state => for i in 1..=last { add_site(edit state, "{i}", "bo") })
    == (last == 1_000)
  expect is_allowed(
    "meg",
    state => for i in 3..=last { seat(edit state, "mill", "{i}", :inspector) },
  ) == (last == 1_000)
}

test "rooms have a quota" {
  count = each(5_000, 5_001)
  expect is_allowed("meg", state => for i in 0..count { add_room(edit state, "{i}") })
    == (count == 5_000)
}

test "defects have a quota" {
  set_time_limit(120s)
  count = each(100_000, 100_001)
  expect is_allowed("ivy", state => for i in 0..count { add_report(edit state, "{i}") })
    == (count == 100_000)
}

test "a report that an earlier release saved keeps its site and its id" {
  expect without_room(("mill", "hall", "leak")) == ("mill", "leak")
}
