// Random days on a site, through its routes. Several people of changing roles and trades act in two
// rooms, and each reply and list has to be what the rooms' plain records expect.
import json { Json }
import random { Rng }
import server/scenarios { Reply, TestClient, checkpoint, kill, move_clock, start }
import ./helpers {
  TestRoom, defect_json, move_json, new_crew, seat_json, surface_body, with_server,
}
import ./job_views { JobView }
import ./plain_hours { random_hours }
import ./record { Chore, Coat, Fault, Record, random_layers }
import ./schedule { Refusal }
import ./state { Role }

with scenarios

// Someone who has left the crew has no role.
data Person { name: Text, id: Text, client: TestClient, role: Role?, trades: List<Text> }

// A room, with what the routes show of it beyond its record.
data Space {
  room: TestRoom,
  name: Text,
  record: Record,
  wall_names: Map<Text, Text> = Map(),
  descriptions: Map<Text, Text> = Map(),
  fault_walls: Map<Text, Text> = Map(),
  notes: Map<Text, Text> = Map(),
  withdrawn: Set<Text> = Set(),
  accepted_at: Map<Chore, Moment> = Map(),
  job_ids: Map<Chore, Text> = Map(),
  ended_ids: Set<Text> = Set(),
}

// The first person stays a manager.
data Site { path: Text, people: List<Person>, spaces: List<Space> }

// The records move in half hours. The server's clock also gains a little with each request.
fn to_half_hour(time: Moment) -> Moment { Moment.from_seconds(time.seconds() / 1_800 * 1_800) }

fn new_site(edit rng: Rng) -> Site {
  crew = new_crew()
  seats = crew.manager.get("{crew.path}/crew")
  clients = [crew.manager, crew.inspector, crew.plumber, crew.plasterer, crew.painter]
  people = List.filled_by(clients.size, at => Person {
    name: seats.text_at("items.{at}.name"),
    id: seats.text_at("items.{at}.id"),
    client: clients[at],
    role: Role.from_name(seats.text_at("items.{at}.role")),
    trades: [],
  })

  var site = Site { path: crew.path, people, spaces: [] }
  for at in 2..people.size { site.reseat(at, :subcontractor, edit rng) }
  for (name, walls) in [("Kitchen", 3), ("Hall", 1)] {
    now = to_half_hour(Moment.from_ms(checkpoint().at))
    var space = Space { room: crew.add_room(name), name, record: Record { now } }
    for number in 0..walls {
      specs = random_layers(edit rng, 1 + rng.below(3))
      wall = space.room.add_surface("wall {number}", specs)
      space.record.walls[wall] = specs.map(spec => Coat { spec })
      space.wall_names[wall] = "wall {number}"
    }

    site.spaces.push(space)
  }

  site
}

fn Site.reseat(edit self, at: Size, role: Role?, edit rng: Rng) {
  manager = copy @people[0].client
  edit person = @people[at]
  person.trades = []
  if role is :subcontractor {
    lacking = rng.below(record.trades.size)
    person.trades = record.trades.filter(trade => trade != record.trades[lacking])
  }

  if role is some(new) {
    trades = person.trades.map(trade => " {trade.upper_ascii()}")
    expect manager.post("{@path}/crew", seat_json(person.name, new.name, trades)).status() == 200
  } else {
    status = manager.delete("{@path}/crew/{person.id}").status()
    expect status == if person.role is none { 404 } else { 204 }
  }

  person.role = role
}

// Returns "ok", or else the code of the error.
fn outcome(reply: Reply) -> Text {
  if reply.status() < 300 { "ok" } else { reply.text_at("error") }
}

fn outcome_of(refusal: Refusal?) -> Text { refusal.map(reason => reason.name) else "ok" }

// Returns the error that this person gets from a route for these roles, if any.
fn Person.turned_away(self, allowed: [Role]) -> Text? {
  role = @role else return "not_found"
  if allowed.has(role) { none } else { "forbidden" }
}

fn Space.layer_name(self, wall: Str, depth: Size) -> Text { @record.walls[wall][depth].spec.name }

fn Space.trade_for(self, chore: Chore) -> Text? {
  if chore.step is :inspect(_) { return none }
  @record.walls[chore.wall][chore.depth].spec.trade
}

fn Space.is_offered_to(self, person: Person, chore: Chore) -> Bool {
  @record.status(chore) is :ready and match @trade_for(chore) {
    some(trade) => person.trades.has(trade)
    none => person.role is :inspector
  }
}

fn Space.act(self, person: Person, chore: Chore, verb: Str, body: Str = "") -> Text {
  outcome(person.client.post("{@room.path}/jobs/{@job_ids[chore]}/{verb}", body))
}

fn Space.retire_id(edit self, chore: Chore) {
  @ended_ids.add(@job_ids.swap_remove(chore) else panic("a listed job has an id"))
}

fn Space.log_fault(edit self, person: Person, edit rng: Rng) {
  wall = copy (rng.choice(@record.walls.keys()) else return)
  (depth, description) = (rng.below(@record.walls[wall].size), "fault {@descriptions.size}")
  layer = @layer_name(wall, depth).upper_ascii()
  body = `{"defects":[` + defect_json(wall, layer, description) + "]}"
  reply = person.client.post("{@room.path}/defects", body)
  expect outcome(reply) == (person.turned_away([:manager, :inspector]) else "ok")
  if reply.status() == 201 {
    id = reply.text_at("defects.0.id")
    @record.faults[id] = Fault { wall, depth }
    @descriptions[id] = description
    @fault_walls[id] = wall
  }
}

fn Space.withdraw_fault(edit self, person: Person, edit rng: Rng) {
  id = copy (rng.choice(@descriptions.keys()) else return)
  expected = person.turned_away([:manager, :inspector])
    else if @record.faults.has(id) { outcome_of(@record.withdraw(id)) } else { "closed" }
  expect outcome(person.client.post("{@room.path}/defects/{id}/withdraw", "")) == expected
  if expected == "ok" { @withdrawn.add(id) }
}

fn Space.correct_wall(edit self, person: Person, edit rng: Rng) {
  wall = copy (rng.choice(@record.walls.keys()) else return)
  (specs, backdate) = (@record.random_correction(wall, edit rng), rng.below(3) == 0)
  expected = person.turned_away([:manager]) else outcome_of(@record.correct(wall, specs, backdate))
  body = surface_body(@wall_names[wall], specs, backdate)
  expect outcome(person.client.put("{@room.path}/surfaces/{wall}", body)) == expected
}

fn hand_over<K: Key + Copy, V: Copy>(
  edit from: Map<K, V>,
  edit to: Map<K, V>,
  goes: fn(K) -> Bool,
) {
  for key, value in from.filter((key, _) => goes(key)) { to[key] = value }
  from.retain((key, _) => not goes(key))
}

fn Space.move_wall(edit self, edit to: Space, person: Person, edit rng: Rng) {
  wall = copy (rng.choice(@record.walls.keys()) else return)
  expected = person.turned_away([:manager])
    else if to.wall_names.values().has(@wall_names[wall]) {
      "name_taken"
    } else {
      outcome_of(@record.move_wall(wall, edit to.record))
    }

  reply = person.client.post("{@room.path}/surfaces/{wall}/move", move_json(to.room.id))
  expect outcome(reply) == expected
  if expected != "ok" { return }

  faults = Set.of(@fault_walls.keys().filter(id => @fault_walls[id] == wall))
  hand_over(edit @wall_names, edit to.wall_names, id => id == wall)
  hand_over(edit @descriptions, edit to.descriptions, id => faults.has(id))
  hand_over(edit @fault_walls, edit to.fault_walls, id => faults.has(id))
  hand_over(edit @notes, edit to.notes, id => faults.has(id))
  hand_over(edit @accepted_at, edit to.accepted_at, chore => chore.wall == wall)
  hand_over(edit @job_ids, edit to.job_ids, chore => chore.wall == wall)
  to.withdrawn.add_all(@withdrawn)
  to.ended_ids.add_all(@ended_ids)
}

fn Space.accept(edit self, person: Person, chore: Chore) {
  is_of_trade = @trade_for(chore) is some(trade) and person.trades.has(trade)
  is_ready = @record.status(chore) is :ready
  expected = person.turned_away([:subcontractor])
    else if not is_of_trade { "wrong_trade" } else if is_ready { "ok" } else { "not_ready" }
  expect @act(person, chore, "accept") == expected
  if expected == "ok" {
    @record.holders[chore] = person.id
    @accepted_at[chore] = @record.now
  }
}

// What this person is told when they try to end a job, if their role allows that.
fn Space.answer_to_ending(self, person: Person, chore: Chore) -> Text {
  holder = @record.holders.get(chore) else return "not_accepted"
  if holder == person.id or person.role is :manager { "ok" } else { "not_yours" }
}

fn Space.finish(edit self, person: Person, chore: Chore) {
  expected = person.turned_away([:subcontractor]) else @answer_to_ending(person, chore)
  expect @act(person, chore, "finish") == expected
  if expected == "ok" {
    @record.work_on(chore, true)
    @retire_id(chore)
  }
}

fn Space.give_back(edit self, person: Person, chore: Chore, was_started: Bool) {
  expected = person.turned_away([:subcontractor, :manager]) else @answer_to_ending(person, chore)
  body = json.object().put("started", was_started).finish()
  expect @act(person, chore, "give-back", body) == expected
  if expected != "ok" { return }
  if was_started { @record.work_on(chore, false) } else { _ = @record.holders.swap_remove(chore) }
}

fn Space.inspect(edit self, person: Person, chore: Chore, edit rng: Rng) {
  blamed: Size? = if rng.below(3) == 0 { rng.below(@record.walls[chore.wall].size) } else { none }
  note = "note {rng.below(1_000)}"
  var failure = json.object().put("note", note)
  if blamed is some(depth) and depth != chore.depth {
    failure = failure.put("layer", @layer_name(chore.wall, depth))
  }

  expected = person.turned_away([:inspector]) else match (chore.step, @record.status(chore)) {
    (:inspect(_), :ready) => "ok"
    (:inspect(_), _) => "not_ready"
    else => "not_an_inspection"
  }

  (verb, body) = if blamed is none { ("pass", "") } else { ("fail", failure.finish()) }
  expect @act(person, chore, verb, body) == expected
  if expected == "ok" and chore.step is :inspect(id) {
    @record.inspect(id, blamed)
    @notes[id] = note
    @retire_id(chore)
  }
}

// Has someone do the next thing that's theirs to do, so that the work gets somewhere.
fn Space.carry_on(edit self, person: Person, edit rng: Rng) {
  theirs = @record.chores().filter(chore => {
    @is_offered_to(person, chore) or @record.holders.get(chore) == person.id
  })

  chore = copy (rng.choice(theirs) else return)
  if chore.step is :inspect(_) {
    @inspect(person, chore, edit rng)
  } else if @record.holders.has(chore) {
    @finish(person, chore)
  } else {
    @accept(person, chore)
  }
}

// Has someone try something on a job, whether or not it's theirs or its turn has come.
fn Space.try_anything(edit self, person: Person, edit rng: Rng) {
  is_held = rng.below(2) == 0
  chore =
    copy (rng.choice(if is_held { @record.holders.keys() } else { @record.chores() }) else return)
  match rng.below(5) {
    0 => @accept(person, chore)
    1 => @finish(person, chore)
    2 => @inspect(person, chore, edit rng)
    else => @give_back(person, chore, rng.below(2) == 0)
  }
}

fn Site.take_random_step(edit self, edit rng: Rng) {
  at = if rng.below(4) == 0 { 1 } else { 0 }
  anyone = copy @people[rng.below(@people.size)]
  mostly_manager = if rng.below(3) == 0 { copy anyone } else { copy @people[0] }
  match rng.below(45) {
    0..=4 => @spaces[at].log_fault(mostly_manager, edit rng)
    5..=6 => @spaces[at].withdraw_fault(mostly_manager, edit rng)
    7..=10 => @spaces[at].correct_wall(mostly_manager, edit rng)
    11..=14 => {
      time = 30m * (1 + rng.below(3))
      move_clock(time)
      for edit space in @spaces { space.record.now += time }
    }
    15..=17 => {
      roles: List<Role?> = [none, :manager, :inspector, :inspector, :subcontractor, :subcontractor]
      @reseat(1 + rng.below(@people.size - 1), roles[rng.below(roles.size)], edit rng)
    }
    18 => {
      kill()
      start([])
    }
    19..=26 => @spaces[at].try_anything(anyone, edit rng)
    27..=28 => {
      reply = mostly_manager.client.put("{@path}/hours", json.encode(random_hours(edit rng, 1)))
      expect outcome(reply) == (mostly_manager.turned_away([:manager]) else "ok")
    }
    29..=31 => {
      from = rng.below(2)
      @spaces.edit_two(from, 1 - from, (left, entered) => {
        left.move_wall(edit entered, mostly_manager, edit rng)
      })
    }
    else => for person in copy @people {
      if rng.below(3) > 0 {
        @spaces[at].carry_on(person, edit rng)
        @spaces[at].expect_jobs()
      }
    }
  }
}

fn Space.expected_view(self, chore: Chore) -> JobView {
  (kind, fault): (Text, Text?) = match chore.step {
    :open => ("open", none)
    :repair(id) => ("repair", id)
    :inspect(id) => ("inspect", id)
    :restore => ("restore", none)
  }

  (status, until): (Text, Moment?) = match @record.status(chore) {
    :ready => ("offered", none)
    :under_way => ("under_way", none)
    :recalled => ("recalled", none)
    :after_earlier_jobs => ("waits_for_earlier_jobs", none)
    :surface_in_use => ("waits_for_surface", none)
    :drying(dry_at) => ("waits_for_drying", dry_at)
    :wet_paint if @record.has_in_hand(:wet_paint) => ("waits_for_wet_paint", none)
    :wet_paint => ("waits_for_wet_paint", @record.paint_dry_at())
    :dusty_work => ("waits_for_dusty_work", none)
  }

  JobView {
    id: @job_ids[chore],
    kind,
    surface: chore.wall,
    surface_name: @wall_names[chore.wall],
    layer: @layer_name(chore.wall, chore.depth),
    trade: @trade_for(chore),
    mess: @record.mess_of(chore),
    defects: if fault is some(id) { [id] } else { @record.faults_under(chore.wall, chore.depth) },
    description: fault.map(id => @descriptions[id]),
    note: if fault is some(id) { @notes.get(id) } else { none },
    status,
    until,
    accepted_by: @record.holders.get(chore),
    accepted_at: if @record.holders.has(chore) { @accepted_at[chore] } else { none },
  }
}

fn rounded(job: JobView) -> JobView {
  JobView {
    ..job,
    until: job.until.map(to_half_hour),
    accepted_at: job.accepted_at.map(to_half_hour),
  }
}

// Also learns the ids of new jobs. The others have to keep theirs.
fn Space.expect_jobs(edit self) {
  (jobs, chores) = (@room.jobs().map(rounded), @record.chores())
  expect jobs.size == chores.size
  @job_ids.retain((chore, _) => chores.has(chore))
  for at, chore in chores { _ = @job_ids.get_or_insert(chore, jobs[at].id) }
  expect jobs == chores.map(chore => @expected_view(chore))
  expect Set.of(jobs.map(job => job.id)).size == jobs.size
  expect not jobs.any(job => @ended_ids.has(job.id))
}

data DefectShown is Json { id: Text, status: Text }

fn Space.expect_defects(self) {
  // Ids are in the order that they were made.
  expected = @descriptions.keys().sorted().map(id => DefectShown {
    id,
    status: match @record.faults.get(id) {
      some(fault) => if fault.is_fixed { "awaiting_inspection" } else { "awaiting_repair" }
      none => if @withdrawn.has(id) { "withdrawn" } else { "passed" }
    },
  })

  listed = @room.crew.manager.get("{@room.path}/defects?limit=200")
  expect json.decode<List<DefectShown>>(listed.json_at("items")) == expected
}

data WorkList is Json { room: Text, name: Text, jobs: List<JobView> }

fn Space.work_list_for(self, person: Person) -> WorkList {
  chores = @record.chores().filter(chore => match person.role {
    :manager => @record.status(chore) is :ready or @record.holders.has(chore)
    :subcontractor if @record.holders.get(chore) == person.id => true
    else => @is_offered_to(person, chore)
  })

  WorkList { room: @room.id, name: @name, jobs: chores.map(chore => @expected_view(chore)) }
}

fn Site.expect_work_list(self, person: Person) {
  reply = person.client.get("{@path}/jobs")
  expect outcome(reply) == (person.turned_away(Role.all) else "ok")
  if person.role is none { return }
  lists = json.decode<List<WorkList>>(reply.json_at("items"))
  expect lists.map(list => WorkList { ..list, jobs: list.jobs.map(rounded) })
    == @spaces.map(space => space.work_list_for(person)).filter(list => not list.jobs.is_empty())
}

data Holdup is Json { reason: Text, surface_name: Text, until: Moment?, job: JobView? }

data RoomHoldups is Json {
  room: Text,
  name: Text,
  is_clear: Bool,
  jobs_left: Int,
  holdups: List<Holdup>,
}

fn Space.reason_for(self, chore: Chore, people: [Person]) -> Text? {
  holder = @record.holders.get(chore)
  if people.any(person => holder == person.id and person.role is not :subcontractor) {
    return "subcontractor_left"
  }

  has_taker = people.any(person => @is_offered_to(person, chore))
  match (@record.status(chore), chore.step) {
    (:ready, :inspect(_)) => if has_taker { "awaiting_inspection" } else { "no_inspector" }
    (:ready, _) => if has_taker { "awaiting_acceptance" } else { "no_subcontractor" }
    (:after_earlier_jobs, _) => none
    (:under_way, _) => "under_way"
    (:recalled, _) => "recalled"
    (:surface_in_use, _) => "surface_in_use"
    (:drying(_), _) => "drying"
    (:wet_paint, _) => "wet_paint"
    (:dusty_work, _) => "dusty_work"
  }
}

fn Space.expected_holdups(self, people: [Person]) -> RoomHoldups {
  chores = @record.chores()
  var holdups = chores.filter_map(chore => {
    job = @expected_view(chore)
    reason = try @reason_for(chore, people)
    Holdup { reason, surface_name: job.surface_name, until: job.until, job }
  })

  wet_walls = @record.walls.keys().filter(wall => @record.dry_at(wall) > @record.now)
  for wall in wet_walls.filter(wall => @record.sequence(wall).is_empty()) {
    until = @record.dry_at(wall)
    holdups.push(Holdup { reason: "drying", surface_name: @wall_names[wall], until, job: none })
  }

  is_clear = chores.is_empty() and wet_walls.is_empty()
  RoomHoldups { room: @room.id, name: @name, is_clear, jobs_left: chores.size, holdups }
}

fn Site.expect_holdups(self, person: Person) {
  reply = person.client.get("{@path}/holdups")
  expect outcome(reply) == (person.turned_away([:manager]) else "ok")
  if person.role is not :manager { return }
  var rooms = json.decode<List<RoomHoldups>>(reply.json_at("items"))
  for edit room in rooms {
    // The manager is never left without a reason.
    expect room.is_clear == room.holdups.is_empty()
    for edit holdup in room.holdups {
      holdup.until = holdup.until.map(to_half_hour)
      holdup.job = holdup.job.map(rounded)
    }
  }

  expect rooms == @spaces.map(space => space.expected_holdups(@people))
}

data JobAhead is Json { id: Text? }
data RoomAhead is Json { room: Text, jobs: List<JobAhead>, missing_trades: List<Text> }

// A room's id, and the sorted ids of its jobs and names of its missing trades.
type Outline = (Text, List<Text>, List<Text>)

fn Space.outline_for(self, person: Person, people: [Person]) -> Outline? {
  chores = @record.chores()
  is_of_trade = chores.map(chore => @trade_for(chore) is some(trade) and person.trades.has(trade))
  var ids = List<Text>(), has_extra_work = false
  for at, chore in chores {
    holder = @record.holders.get(chore)
    is_theirs = match person.role {
      :manager => true
      :inspector => chore.step is :inspect(_)
      else => holder == person.id or (holder is none and is_of_trade[at])
    }

    if is_theirs { ids.push(@job_ids[chore]) }
    is_undone = chore.step is :restore and @record.status(chore) is :recalled
    if is_undone and is_of_trade[at] { has_extra_work = true }
  }

  is_drying = @record.walls.keys().any(wall => @record.dry_at(wall) > @record.now)
  if ids.is_empty() and not has_extra_work and not (person.role is :manager and is_drying) {
    return none
  }

  needed = Set.of(chores.filter_map(chore => @trade_for(chore))).keys()
  missing = needed.filter(trade => not people.any(other => other.trades.has(trade)))
  (@room.id, ids.sorted(), missing.sorted())
}

// building.tests checks a forecast's times and order, which here depend on the clock's small gains.
fn Site.expect_forecast(self, person: Person) {
  reply = person.client.get("{@path}/forecast")
  expect outcome(reply) == (person.turned_away(Role.all) else "ok")
  if person.role is none { return }
  outlines: List<Outline> = json.decode<List<RoomAhead>>(reply.json_at("items")).map(room => {
    (room.room, room.jobs.filter_map(job => job.id).sorted(), room.missing_trades.sorted())
  })

  expect outlines == @spaces.filter_map(space => space.outline_for(person, @people))
}

test "the routes give everyone what the plain record expects" (seed: u64) {
  set_time_limit(120s)
  with_server(() => {
    var rng = random.new(seed)
    var site = new_site(edit rng)
    for _ in 0..80 {
      site.take_random_step(edit rng)
      for edit space in site.spaces {
        space.expect_jobs()
        space.expect_defects()
      }

      for person in site.people {
        site.expect_work_list(person)
        site.expect_holdups(person)
        site.expect_forecast(person)
      }
    }
  })
}
