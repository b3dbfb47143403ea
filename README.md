# Building Defects in Trade Order

This is an HTTP service that turns inspectors' defect lists into jobs for building trades. Fixing a pipe
behind a finished wall also means opening, patching and painting that wall, and the service works that out.

A manager describes each surface's layers, and inspectors log defects in them. The service adds the opening and
restoring that each fix causes, and shares those jobs between the defects of a surface. It offers them to
subcontractors as drying times, dust and wet paint allow, and shows the manager what holds up each room.

SPEC.md is the owner's brief, and NOTES.md has the finer rules. To change the program, start with AGENTS.md.

## Running it

    stet build
    tmp/main

It listens on `HOST` (127.0.0.1) and `PORT` (8080), and keeps its data in the folder `DATA` (data).

### A first job

This takes a leaking pipe through its first job. Run it in another shell, while the server is running on
empty data. It needs curl and jq.

```sh
api() { curl -sS "127.0.0.1:8080$2" -H "Authorization: Bearer $1" ${3:+--json "$3"}; }
join() { curl -sS 127.0.0.1:8080/join -d "name=$1&password=a+long+password" | jq -r .token; }
meg=$(join meg) ivy=$(join ivy) dan=$(join dan)

# Meg starts a site, and takes on an inspector and a dryliner.
site=/sites/$(api $meg /sites '{"name": "Mill Lane"}' | jq -r .id)
api $meg $site/crew '{"name": "ivy", "role": "inspector"}' > /dev/null
api $meg $site/crew '{"name": "dan", "role": "subcontractor", "trades": ["dryliner"]}' > /dev/null

# She describes a wall, from the outside in.
room=$site/rooms/$(api $meg $site/rooms '{"name": "Kitchen"}' | jq -r .id)
wall=$(api $meg $room/surfaces '{"name": "north wall", "layers": [
  {"name": "paint", "trade": "painter", "opening": "not_needed", "fitting": "wet_paint", "dry_minutes": 240},
  {"name": "plaster", "trade": "plasterer", "opening": "not_needed", "fitting": "clean", "dry_minutes": 1440},
  {"name": "board", "trade": "dryliner", "opening": "dusty", "fitting": "dusty"},
  {"name": "pipe", "trade": "plumber", "opening": "clean", "fitting": "clean"}]}' | jq -r .id)

# Ivy logs a leak, and the room has six jobs.
api $ivy $room/defects '{"defects": [{"surface": "'$wall'", "layer": "pipe", "description": "leak"}]}' > /dev/null
api $meg $room/jobs | jq -r '.jobs[] | "\(.kind) \(.layer): \(.status)"'

# Dan opens the board, and Meg asks what holds up the room now.
job=$room/jobs/$(api $dan $site/jobs | jq -r '.items[0].jobs[0].id')
api $dan $job/accept '{}'
api $dan $job/finish '{}'
api $meg $site/holdups | jq -r '.items[].holdups[] | "\(.reason): \(.job.trade)"'
```

It prints the room's jobs, and then that the site has no plumber yet:

```text
open board: offered
repair pipe: waits_for_earlier_jobs
inspect pipe: waits_for_earlier_jobs
restore board: waits_for_earlier_jobs
restore plaster: waits_for_earlier_jobs
restore paint: waits_for_earlier_jobs
no_subcontractor: plumber
```

### Deploying it

Set `HOSTS` to the names that the server answers to, and `JOIN_CODE` to a code that people need to sign up.
Without a code, anyone who can reach the server can sign up. It won't start with a code that's empty or has
under 16 characters. Wrong guesses aren't limited, so choose a random one. Anyone with the code can still fill
the server's memory, so give it only to people you trust. Changing it ends no account or token.

If you already have data, read [Upgrading, and older data](#upgrading-and-older-data) first.

## Using it

### Adding people to a crew

A manager adds people to a crew by the names that they log in with. An email address is just a name here,
and nobody checks whose it is, so ask each person which name they signed up with. Passwords can't be reset,
so give each site two managers. A site's only manager can't leave it.

### Describing a surface

A surface has up to 16 layers, which go from the outside in. Each has a `name`, a `trade` and these fields:

- `opening` is `clean`, `dusty`, or `not_needed` for a coat that comes away with the work beneath it.
- `fitting` is `clean`, `dusty` or `wet_paint`, and `dry_minutes` is how long the layer takes to dry. Both
  apply whenever it's repaired or restored, which this page calls applying it.
- `opening_minutes` is how long it takes to open, and `fitting_minutes` to repair or restore. Each is from 1
  to 2400, and 60 if it's left out, in a correction too.

### Correcting a surface

A manager corrects a surface by sending its whole description again. Going by the layers' names, a correction
does one of these:

- **It keeps the layers,** in order, and may add others beneath them, such as one that's found in an opened
  wall. An added layer is intact and dry and makes no job, and the other layers' jobs keep their ids.
- **It renames layers,** if their number is unchanged and every new name stands where a dropped name stood.
  Each keeps its own time of application.
- **It replaces the list** in any other way. A layer that keeps its name keeps its time of application, and a
  new name has never been applied.

It may be refused with a 409, for the first of these reasons that applies:

| Code | When | What to do |
|-|-|-|
| `name_taken` | Another surface in the room has that name. | Choose another. |
| `work_under_way` | One of the surface's jobs is accepted. | Send it between jobs. |
| `layers_in_use` | It doesn't keep the layers, and the surface has work left or is drying. | Wait until the surface is finished and dry. |
| `layers_unclear` | It would replace the list, and both brings in a name and drops a layer that has a time of application. | Send it in two steps, with the renaming or removing in one and the rest in the other. |
| `dust_under_way` | It would put wet paint beside accepted dusty work. | Take the dusty job back first, or wait. |

A correction doesn't shorten the wait that a layer was applied with, since it may describe the next coat. A
longer time does count, from when the layer was applied, so a correction can make a layer wet again. A drying
layer keeps dust out of its room if it's described as `wet_paint`, or was when it was applied.

### Backdating, to undo a mistaken wait

To undo a mistake in a drying time, send the correction with `"backdate": true`. Each of that surface's layers
then counts as having had the new `dry_minutes` and `fitting` when it was last applied. That lifts no refusal,
even if it would leave the layer dry.

Backdating also puts right work that was finished while the server's clock was ahead. Once the clock is right,
send each of those surfaces as it is, with `backdate`. A time of application that's still to come becomes the
moment of the correction, and none of that surface's layers waits longer than its `dry_minutes` from then.

### Moving a surface

A surface that was described in the wrong room can be moved to another on the same site. It goes after the
surfaces that are there, and takes its drying times, its defects, open or closed, and its jobs, accepted or
not. All of them keep their ids. Moving a surface to its own room changes nothing.

A move gets 409 `name_taken` or `over_quota` if the surface doesn't fit the new room. It gets 409
`dust_under_way` if that room would have accepted dusty work beside accepted painting or drying paint,
whichever of them the surface brings. Take the dusty job back first, or wait. Work that's only offered never
stops a move, and waits its turn in the new room.

### Setting a site's hours

A manager sets the hours in which a site works, and has to send all four fields:

    {"days": ["mon", "tue"], "from": "08:00", "to": "16:00", "utc_offset_minutes": 0}

`days` has one or more of `mon` to `sun`, without repeats, and comes back in the order that it was sent. Times
are exactly `HH:MM`. `to` is at least an hour after `from`, and `24:00` at the latest. Until they're set, hours
are every day from `00:00` to `24:00`, with offset 0. Days and times are local, by the offset, which is -720 to
840. The offset doesn't follow summer time, so set it again when the clocks change.

### Looking ahead

A forecast plays a room forward from now, by the rules for what's offered, as if every inspection passed.
Work only counts within the hours, and drying never pauses. Each job starts as soon as it's on offer and its
trade has no other job going in that room. Each room is forecast as if it had its own workers, so a trade may
be shown in several rooms at once. Forecasts, hours and working times never change what's offered or can be
accepted.

- `jobs` are in the order in which they start. Each has `id`, `kind`, `surface`, `surface_name`, `layer` and
  `trade` as in the room's list, `starts_at` and `ends_at` in UTC, and `is_late`. The extra work that
  finishing a recalled job causes isn't in that list yet, so it has no `id` and counts as unaccepted.
- An accepted job starts when it was accepted. If it should have ended by now, it's late, and ends now.
- `clear_at` is when no job is left and everything is dry, or now if that's already so.
- `missing_trades` are those that nobody on the crew has, in order of first need. Their jobs are forecast
  like any others.

A site's forecast gives a manager every room that isn't clear, with all its jobs. An inspector gets just the
inspections, and a subcontractor the jobs that they've accepted and the unaccepted ones in their trades. Rooms
with none for them are left out. `?before=2027-01-12T00:00:00Z` keeps just the jobs that start before then,
though a manager still gets every room that isn't clear. An empty `?before=` keeps them all. Leaving jobs out
changes nothing else. Rooms that are left out still have to be forecast, which can take several seconds on a
site with millions of jobs.

## Routes

`POST /join` and `POST /login` take a `name` and a `password`, and return a bearer `token`, which
`POST /logout` ends. If `JOIN_CODE` is set, `POST /join` also needs it as `code`, or else gets 403
`wrong_code`. Below, SITE is `/sites/:site`, ROOM is `SITE/rooms/:room` and JOB is `ROOM/jobs/:job`.

| Route | Who | Body, or what it returns |
|-|-|-|
| `GET /healthz` | anyone, without a token | 200 if the server is up |
| `POST /sites` | any member, who becomes its manager | `name` |
| `GET /sites` | any member | the sites that they're on |
| `POST SITE/crew` | manager | `name`, `role` (`manager`, `inspector` or `subcontractor`), and a subcontractor's `trades`. It also changes a seat |
| `DELETE SITE/crew/:member` | manager, or that member | |
| `PUT SITE/hours` | manager | `days`, `from`, `to` and `utc_offset_minutes`, which it returns |
| `POST SITE/rooms` | manager | `name` |
| `POST ROOM/surfaces` | manager | `name`, `layers` |
| `PUT ROOM/surfaces/:surface` | manager | `name`, `layers`, and optionally `backdate`: true or false |
| `POST ROOM/surfaces/:surface/move` | manager | `room`, the id of its new room. It returns the surface |
| `GET SITE/crew`, `SITE/hours`, `SITE/rooms`, `ROOM`, `ROOM/defects` | crew | |
| `POST ROOM/defects` | inspector, manager | `defects`, each with a `surface` id, a `layer` name and a `description` |
| `POST ROOM/defects/:defect/withdraw` | inspector, manager | |
| `GET ROOM/jobs` | crew | all remaining jobs, with each surface's in order |
| `GET SITE/jobs` | crew | by room, what the caller can take on or has accepted. A manager sees everyone's |
| `POST JOB/accept`, `JOB/finish` | subcontractor | |
| `POST JOB/give-back` | its subcontractor, manager | `started`: true or false |
| `POST JOB/pass`, `JOB/fail` | inspector | to fail: a `note`, and a `layer` if the cause is in another one |
| `GET SITE/holdups` | manager | for each room, `is_clear`, `jobs_left` and `holdups` |
| `GET ROOM/forecast` | crew | `room`, `name`, `jobs`, `clear_at` and `missing_trades` |
| `GET SITE/forecast` | crew | the same by room, with the caller's jobs. It takes `?before=` |

A job's `status` is `offered`, `under_way`, `recalled`, or `waits_for_` and one of `earlier_jobs`,
`surface`, `drying`, `wet_paint` and `dusty_work`. A wait for drying has an `until`.

A holdup's `reason` is `no_subcontractor`, `no_inspector` or `subcontractor_left`, which need the
manager, or else `awaiting_acceptance`, `awaiting_inspection`, `under_way`, `recalled`,
`surface_in_use`, `drying`, `wet_paint` or `dusty_work`. A room is clear when it has no jobs left and
every layer in it is dry.

Lists other than a room's jobs come as `items` and `next`, and take `?from=` with the last `next`.
`?limit=` is the most items on a page, from 1 to 200, and is 50 if it's left out.

An error has an `error` code and a `message`. A write that repeats its `idempotency-key` header within a
day gets the first reply, or 409 `already_done` if that was over 1 MiB. If the caller has since left the
site, a repeat gets 404.

## Upgrading, and older data

You can skip this section if you're starting with no data.

**Take a backup before upgrading,** since earlier releases refuse newer data. To take one, stop the server and
copy its `DATA` folder. This release opens the data of every earlier one.

The first releases kept one wait for all of a room's wet paint, where later ones keep a wait for each layer.
This matters only if paint was still drying when you upgraded from one of those, and only until it's dry.

- That old wait keeps dust out of its room for the whole time that the paint was applied with. Backdating
  doesn't shorten it.
- It doesn't say which surface it's for. So it stays in its room, and also follows any moved surface that has
  had a layer repaired or restored, and may then hold up two rooms.
- Where older data can't show whether a surface was worked on, the wait may still follow it. That's so if the
  surface has had a defect, and an earlier release renamed, removed or reordered its layers, or added one among
  the others.

**Proved:** Nothing shortens an old wait, so it stays in its room even when the painted surface is moved out.
A moved surface brings it into the new room just if that surface has had a defect and counts as worked on. A
new surface doesn't count until a repair or a restoration is finished on it or given back as started, and no
correction changes whether it does.

**Only tested:** The tests check how a surface is found to have had a defect, and which surfaces count as worked
on in older data. They imitate that data, and don't run an earlier release.

## What's proved, and what's only tested

What's proved holds for every input, and `stet prove` checks it. What's only tested has been tried on examples
and random cases, which `stet test --scripts` runs. Each subject below says where its proof stops.

### A room

These proofs are about the work that people have reported, and the layers as the manager has described them.
Their claims are in src/sequence.stet and src/schedule.stet, and the parts that those files list.

#### Closing a layer

It's proved that:
- A layer's closing is never offered or accepted while its surface has an open defect beneath it. An accepted
  closing with a defect beneath it is never shown as under way.
- A logged defect stays open until it's passed or withdrawn, and only a failed inspection moves it to another
  layer.
- A defect can only pass once it's recorded as repaired and its surface is dry. It can only be withdrawn if it
  isn't recorded as worked on.
- A finished repair records its defect as repaired and worked on. One that's given back as started records it
  just as worked on.

#### Restoring

It's proved that:
- The room's list of jobs has exactly one restoration for each layer that covers a defect or is disturbed, and
  none for any other.
- Work that's finished, or given back as started, disturbs the layers over it, and an opening disturbs its own.
- A layer stays disturbed until its restoration is finished.

#### Dust and paint

It's proved that a room never has dusty work offered or accepted while any of these is so:
- Painting is offered or accepted.
- A layer that's described as `wet_paint` is drying.
- A layer that was applied as `wet_paint` hasn't had the drying time that it had then, unless it's backdated.

That goes by each layer's `opening`, `fitting` and `dry_minutes`, and holds across corrections and moves. The
proof starts from a new room, and takes it that the clock doesn't go back.

#### Drying

It's proved that:
- No job is offered or accepted while its surface is drying, apart from a repair to the drying layer itself.
- A repair or a restoration that's finished, or given back as started, starts its layer's drying time. A
  correction to a longer time counts from then too.

#### Accepting a job

It's proved that:
- An offered job, other than an inspection, can be accepted by anyone of its layer's trade, and by nobody else.
- It has one holder until it's finished or given back, and nobody else can finish it.

Matching the job's trade with a person's trades is only tested.

#### Getting on with the work

It's proved that:
- The work that's planned for a surface has an inspection for each open defect, and a repair if it awaits one.
- If a room has work left, nothing drying, no wait for paint and no job accepted, then some job is on offer.

It's only tested that the room's list shows all of those repairs and inspections, that dusty work stops waiting
once the paint is dry, that an accepted job can always be finished, and that the work ends.

#### Corrections

It's proved that:
- A correction gives the surface the layers that were sent, or else changes nothing. It leaves every other
  surface as it was.
- One that only adds layers beneath the others never gets `layers_in_use`. The new layers are intact and have
  never been applied, and the defects are unchanged. The old layers keep their condition and, apart from
  backdating, their time of application.
- Any other change to the list of layers needs a surface that's finished and dry. A layer that keeps its name
  then keeps its time of application, apart from backdating.
- A new name can only have the time of the dropped layer whose place it takes, with the number of layers
  unchanged. It has that time whenever the correction drops a layer that has one, though backdating may then
  move it.

Matching the layers' names, and which corrections get `layers_unclear`, are only tested.

#### Backdating

It's proved that:
- Only a backdated correction of its own surface shortens the wait that a layer was applied with.
- The layer then dries for just the time that's described, from when it was last applied, and only keeps dust
  out if it's described as `wet_paint`.
- A time of application that's still to come becomes the moment of the correction.
- None of that surface's layers then waits, or keeps dust out, for longer than its drying time from that moment.
  One with no recorded time of application keeps its wait up to that limit.

It's only tested that backdating lifts no refusal.

#### Moves

It's proved that:
- A move puts a surface in the new room just as it was, with its layers, drying times, open defects and
  accepted jobs, and leaves none of those in the old one.
- Every other surface and accepted job stays as it was, and a refused move changes neither room.

That the two rooms share no accepted job's id is checked on every call. It's only tested which moves are refused,
what order the surfaces are in, that both rooms are saved, and that closed defects and every defect's description
and notes follow the surface.

### A forecast

These proofs are about single steps, so it isn't proved that a whole forecast can be followed. Their claims are
in src/hours.stet and src/forecast.stet, with its part src/followable.stet.

It's proved that:
- From any time, a forecast correctly finds the first moment that's within the hours, and the first moment by
  which a given working time has passed within them.
- It only starts an unaccepted job within the hours, and once all that comes before it on its surface is done.
  That surface is then dry enough, and has no job going that's in its way.
- It starts no dusty work beside painting or wet paint, and no painting beside dusty work.

That no work is left over is checked on every call. It's only tested:
- that each job is given its layer's `opening_minutes` or `fitting_minutes`;
- which layers have to be opened first, and which jobs are in each other's way;
- that a forecast begins from the room as it is, and allows for the jobs already accepted;
- that dust goes first, that a trade does one job at a time, and that no job starts later than it could;
- that `clear_at` is right, and that the reply shows the times that were worked out.

### Who may do what

It's proved that:
- Nobody is signed up until the join code's check has passed. If there's a code, that passes only for one
  with the same SHA-256 hash.
- A site's data is only read for someone on its crew, and the check for that gives anyone else a 404.
- Only a manager adds, corrects or moves a surface, only an inspector gives a verdict, and only those two log or
  withdraw a defect.
- A job is only accepted or finished by a subcontractor, under their own id, and only given back by its holder
  or a manager.

The claims about roles (src/main.stet) trust the store to return what was saved. It's only tested that the role
is held on the room's own site. Reading the join code's setting and the request's `code`, and that no reply or
log shows it, are only tested too (src/accounts.tests).

The store also checks these at every change:
- A row is kept under its own site, and only its crew changes a site's rooms and defects.
- Only a manager changes a site's hours or its crew, though anyone may leave, and a manager remains.
- The quotas of sites, people, rooms and defects are kept.

### Everything else

The rest is only tested: the order of jobs, their ids, why each one waits, repeated writes, who sees
which jobs, the holdups, and what the routes pass to the planner, save and send back. These are the
main tests:

- Random days of work, with corrections that may backdate, add, drop or rename layers, run on the planner
  (src/building.tests) and through the routes, with several people whose roles and trades change
  (src/days.tests). Each refusal, job, work list and holdup has to be what a plain record of the building
  expects (src/record.tests).
- Walls are also moved between two busy rooms, on the planner and through the routes, and both rooms have
  to match their records. src/moving.tests has moves at the quotas, in races and through crashes.
- On those days, layers have random working times, and through the routes the hours change and everyone asks
  for forecasts. The record's offers go by none of those. It also says whose forecast has which jobs.
- Some of the planner's days have the clock a year ahead. It's then put right, and every wall is backdated.
- Random rooms with random hours are forecast. Each forecast has to equal a plain one that's made half an hour
  at a time (src/plain_forecast.tests). It's then followed in the real room, which has to accept each job at
  its start, and be clear at `clear_at` and no sooner.
- Each route is tried by another site's crew, by the wrong roles and by someone who has left. That test
  can't make a `wet_paint` layer or tell two sites' hours apart, and says so, so scenes try those.
- An outsider's replies are the same whether or not a site, or what they ask about on it, exists
  (src/secrecy.tests). Timing isn't compared, and ids show when they were made.
- People are added to crews by email addresses and other odd names (src/crew_names.tests).
- Each write to a site is repeated after its caller's seats have changed (src/retries.tests).
- Other tests cover simultaneous requests, crashes and disk faults, and the largest room on the built
  server, whose forecast has to take under two seconds.
