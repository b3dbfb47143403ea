# Building Defects in Trade Order

An HTTP service that turns inspectors' defect lists into jobs for building trades. A manager
describes each surface's layers, and inspectors log defects in them. The service adds the opening and
restoring that each fix causes, shares those jobs between the defects of a surface, and offers them to
subcontractors as drying times, dust and wet paint allow. NOTES.md has the finer rules.

## Running it

    stet build
    tmp/main

It listens on `HOST` (127.0.0.1) and `PORT` (8080), and keeps its data in the folder `DATA` (data).
When it's deployed, set `HOSTS` to the names that it answers to, and set `JOIN_CODE` to a code that
people need to sign up. Without one, anyone who can reach it can sign up. It won't start with a code of
under 16 characters. Wrong guesses aren't limited, so choose a random one. Anyone with the code can still
fill the server's memory, so give it only to people you trust. Changing it ends no account or token.

A manager adds people to a crew by the names that they log in with. An email address is just a name here,
and nobody checks whose it is, so ask each person which name they signed up with. Passwords can't be reset,
so give each site two managers.

This takes a leaking pipe as far as its first job. It needs curl and jq.

```sh
api() { curl -sS "127.0.0.1:8080$2" -H "Authorization: Bearer $1" ${3:+--json "$3"}; }
join() { curl -sS 127.0.0.1:8080/join -d "name=$1&password=a+long+password" | jq -r .token; }
meg=$(join meg) ivy=$(join ivy) dan=$(join dan)

site=/sites/$(api $meg /sites '{"name": "Mill Lane"}' | jq -r .id)
api $meg $site/crew '{"name": "ivy", "role": "inspector"}'
api $meg $site/crew '{"name": "dan", "role": "subcontractor", "trades": ["dryliner"]}'

room=$site/rooms/$(api $meg $site/rooms '{"name": "Kitchen"}' | jq -r .id)
wall=$(api $meg $room/surfaces '{"name": "north wall", "layers": [
  {"name": "paint", "trade": "painter", "opening": "not_needed", "fitting": "wet_paint", "dry_minutes": 240},
  {"name": "plaster", "trade": "plasterer", "opening": "not_needed", "fitting": "clean", "dry_minutes": 1440},
  {"name": "board", "trade": "dryliner", "opening": "dusty", "fitting": "dusty"},
  {"name": "pipe", "trade": "plumber", "opening": "clean", "fitting": "clean"}]}' | jq -r .id)

api $ivy $room/defects '{"defects": [{"surface": "'$wall'", "layer": "pipe", "description": "leak"}]}'
api $meg $room/jobs | jq -r '.jobs[] | "\(.kind) \(.layer): \(.status)"'

job=$room/jobs/$(api $dan $site/jobs | jq -r '.items[0].jobs[0].id')
api $dan $job/accept '{}'
api $dan $job/finish '{}'
api $meg $site/holdups | jq -r '.items[].holdups[] | "\(.reason): \(.job.trade)"'
```

The room's jobs are: open board, repair pipe, inspect pipe, and restore board, plaster and paint. The
last line prints `no_subcontractor: plumber`, since the site has none yet.

Layers go from the outside in. `opening` is `clean`, `dusty`, or `not_needed` for a coat that comes
away with the work beneath it. `fitting` (`clean`, `dusty` or `wet_paint`) and `dry_minutes` apply
whenever the layer is repaired or restored. `opening_minutes` is how long it takes to open, and
`fitting_minutes` to repair or restore. Each is from 1 to 2400, and 60 if it's left out.

A surface has up to 16 layers, and can't be corrected while one of its jobs is accepted (409
`work_under_way`). Between jobs, a layer that's found in an opened wall can be added beneath all the
others. Adding one anywhere else, removing one or renaming one gets 409 `layers_in_use` until the surface
is finished and dry.

If the number of layers is unchanged, and every new name stands where a dropped name stood, those layers are
renamed, and each keeps its own time of application. Any other correction that both brings in a name and drops
a layer with a time of application gets 409 `layers_unclear`. Send it in two steps, with the renaming or
removing in one and the rest in the other. That refusal comes after `work_under_way` and `layers_in_use`, and
before `dust_under_way`. In all other corrections, a new name has never been applied.

A correction doesn't shorten the wait that a layer was applied with, since it may describe the next coat.
To undo a mistake, send it with `"backdate": true`. Each of that surface's layers then counts as having had
the new `dry_minutes` and `fitting` when it was last applied. That lifts no refusal, and paint that was
applied before this option was released still keeps dust out for as long as it did.

Backdating also puts right work that was finished while the server's clock was ahead. Once the clock is right,
send each of those surfaces as it is, with `backdate`. A time of application that's still to come becomes the
moment of the correction, and none of that surface's layers waits longer than its `dry_minutes` from then.

A surface that was described in the wrong room can be moved to another on the same site. It goes after the
surfaces that are there, and takes its drying times, its defects, open or closed, and its jobs, accepted or
not. All of them keep their ids. A move gets 409 `name_taken` or `over_quota` if the surface doesn't fit the
new room, and 409 `dust_under_way` if that room would have accepted dusty work beside accepted painting or
drying paint. Take the dusty job back first, or wait. Moving a surface to its own room changes nothing.

Paint from before `backdate` was released has one wait for its whole room. That wait stays in the room, and
also follows any moved surface that has had a layer repaired or restored. Where older data can't show whether
a surface was worked on, the wait may still follow it. That's so if it has had a defect, and an earlier
release renamed, removed or reordered its layers, or added one among the others.

## Looking ahead

A manager sets the hours in which a site works:

    {"days": ["mon", "tue"], "from": "08:00", "to": "16:00", "utc_offset_minutes": 0}

`days` has one or more of `mon` to `sun`, without repeats. `to` is at least an hour after `from`, and
`24:00` at the latest. Until they're set, hours are every day from `00:00` to `24:00`, with offset 0. Days and
times are local, by the offset, which is -720 to 840. The offset doesn't follow summer time, so set it
again when the clocks change.

A forecast plays a room forward from now, by the rules for what's offered, as if every inspection passed.
Work only counts within the hours, and drying never pauses. Each job starts as soon as it's on offer and its
trade has no other job going in that room. Each room is forecast as if it had its own workers, so a trade may
be shown in several rooms at once. None of this changes what's offered or can be accepted.

- `jobs` are in the order in which they start. Each has `id`, `kind`, `surface`, `surface_name`, `layer` and
  `trade` as in the room's list, `starts_at` and `ends_at` in UTC, and `is_late`. The extra work that
  finishing a recalled job causes has no `id`.
- An accepted job starts when it was accepted. If it should have ended by now, it's late, and ends now.
- `clear_at` is when no job is left and everything is dry, or now if that's already so.
- `missing_trades` are those that nobody on the crew has, in order of first need. Their jobs are forecast
  like any others.

A site's forecast gives a manager every room that isn't clear, with all its jobs. An inspector gets just the
inspections, and a subcontractor the jobs that they've accepted and the unaccepted ones in their trades. Rooms
with none for them are left out. `?before=2027-01-12T00:00:00Z` keeps just the jobs that start before then,
though a manager still gets every room that isn't clear. Leaving jobs out changes nothing else. Rooms that
are left out still have to be forecast, which can take several seconds on a site with millions of jobs.

## Routes

`POST /join` and `POST /login` take a `name` and a `password`, and return a bearer `token`, which
`POST /logout` ends. If `JOIN_CODE` is set, `POST /join` also needs it as `code`, or else gets 403
`wrong_code`. Below, SITE is `/sites/:site`, ROOM is `SITE/rooms/:room` and JOB is `ROOM/jobs/:job`.

| Route | Who | Body, or what it returns |
|-|-|-|
| `POST /sites` | any member, who becomes its manager | `name` |
| `GET /sites` | any member | the sites that they're on |
| `POST SITE/crew` | manager | `name`, `role` (`manager`, `inspector` or `subcontractor`), and a subcontractor's `trades`. It also changes a seat |
| `DELETE SITE/crew/:member` | manager, or that member | |
| `PUT SITE/hours` | manager | `days`, `from`, `to` and `utc_offset_minutes`, which it returns |
| `POST SITE/rooms` | manager | `name` |
| `POST ROOM/surfaces` | manager | `name`, `layers` |
| `PUT ROOM/surfaces/:surface` | manager | `name`, `layers`, and optionally `backdate`: true or false |
| `POST ROOM/surfaces/:surface/move` | manager | `room`, the id of its new room. It returns the surface |
| `GET SITE/crew`, `SITE/hours`, `SITE/rooms`, `ROOM`, `ROOM/defects` | crew | |
| `POST ROOM/defects` | inspector, manager | `defects`, each with a `surface` id, a `layer` name and a `description` |
| `POST ROOM/defects/:defect/withdraw` | inspector, manager | |
| `GET ROOM/jobs` | crew | all remaining jobs, with each surface's in order |
| `GET SITE/jobs` | crew | by room, what the caller can take on or has accepted. A manager sees everyone's |
| `POST JOB/accept`, `JOB/finish` | subcontractor | |
| `POST JOB/give-back` | its subcontractor, manager | `started`: true or false |
| `POST JOB/pass`, `JOB/fail` | inspector | to fail: a `note`, and a `layer` if the cause is in another one |
| `GET SITE/holdups` | manager | for each room, `is_clear`, `jobs_left` and `holdups` |
| `GET ROOM/forecast` | crew | `room`, `name`, `jobs`, `clear_at` and `missing_trades` |
| `GET SITE/forecast` | crew | the same by room, with the caller's jobs. It takes `?before=` |

A job's `status` is `offered`, `under_way`, `recalled`, or `waits_for_` and one of `earlier_jobs`,
`surface`, `drying`, `wet_paint` and `dusty_work`. A wait for drying has an `until`.

A holdup's `reason` is `no_subcontractor`, `no_inspector` or `subcontractor_left`, which need the
manager, or else `awaiting_acceptance`, `awaiting_inspection`, `under_way`, `recalled`,
`surface_in_use`, `drying`, `wet_paint` or `dusty_work`.

Lists other than a room's jobs come as `items` and `next`, and take `?limit=` (up to 200) and `?from=`
with the last `next`. An error has an `error` code and a `message`. A write that repeats its
`idempotency-key` header within a day gets the first reply, or 409 `already_done` if that was over 1 MiB.
If the caller has since left the site, a repeat gets 404.

## What's proved, and what's only tested

### Proved of a room

These are claims in src/sequence.stet and src/schedule.stet, and their parts. They're about the work
that people have reported, and the layers as the manager has described them.

- **Closing.** A layer's closing is never offered or accepted while its surface has an open defect
  beneath it. A logged defect stays open until it's passed or withdrawn, and only a failed inspection
  moves it to another layer. It can only pass once it's recorded as repaired and its surface is dry, and
  only be withdrawn if it isn't recorded as worked on. A finished repair records it as repaired and
  worked on, and one that's given back as started just as worked on. An accepted closing with a defect
  beneath it is never shown as under way.
- **Restoring.** The room's list of jobs has exactly one restoration for each layer that covers a defect
  or is disturbed, and none for any other. Work that's finished, or given back as started, disturbs
  the layers over it, and an opening disturbs its own. A layer stays disturbed until its restoration
  is finished.
- **Dust and paint.** A room never has dusty work offered or accepted while painting is offered or
  accepted, or while a layer that's described as `wet_paint` is drying. That goes by each layer's
  `opening`, `fitting` and `dry_minutes`, and holds across corrections and moves. A layer that was
  applied as `wet_paint` counts too, for the time that it had then, unless it's backdated. The proof starts
  from a new room, and takes it that the clock doesn't go back.
- **Drying.** No job is offered or accepted while its surface is drying, apart from a repair to the
  drying layer itself. A repair or a restoration that's finished, or given back as started, starts its
  layer's drying time. A correction to a longer time counts from then too.
- **Renaming.** When layers are renamed, removed, reordered or added among the others, one that keeps its name
  keeps its time of application. A new name can only have the time of the dropped layer whose place it takes,
  with the number of layers unchanged. It has that time whenever the correction drops a layer that has one.
  Backdating may then move a time, as below. Matching the names, and which corrections get `layers_unclear`,
  are only tested.
- **Backdating.** Only a backdated correction of its own surface shortens the wait that a layer was applied
  with. The layer then dries for just the time that's described, from when it was last applied, and only
  keeps dust out if it's described as `wet_paint`. A time of application that's still to come becomes the
  moment of the correction. No layer then waits, or keeps dust out, for longer than its drying time from that
  moment. One with no recorded time of application keeps its wait up to that limit. That backdating lifts no
  refusal is only tested.
- **Correcting.** A correction gives the surface the layers that were sent, or else changes nothing, and
  leaves every other surface as it was. One that only adds layers beneath the others never gets
  `layers_in_use`. The new layers are intact and have never been applied, the old ones keep their condition
  and, apart from backdating, their time of application, and the defects are unchanged. Any other change to
  the list of layers needs a surface that's finished and dry. Telling the two kinds apart, by the layers'
  names, is only tested.
- **Moving.** A move puts a surface in the new room just as it was, with its layers, drying times, open
  defects and accepted jobs, and leaves none of those in the old one. Every other surface and accepted job
  stays as it was, and a refused move changes neither room. That the two rooms share no accepted job's id
  is checked on every call. These are only tested: which moves are refused, the order of surfaces, that both
  rooms are saved, and that closed defects and every defect's description and notes follow the surface.
- **Paint from earlier releases.** Before `backdate` was released, a room had one wait for all of its paint.
  Nothing shortens that wait, so it stays in its room even when the painted surface is moved out. A moved
  surface brings it into the new room just if that surface has had a defect and counts as worked on. A new
  one doesn't count until a repair or a restoration is finished on it or given back as started, and no
  correction changes whether it does. Finding whether it has had a defect, and which surfaces count in older
  data, are only tested.
- **Accepting.** An offered job, other than an inspection, can be accepted by anyone of its layer's
  trade, and by nobody else. It has one holder until it's finished or given back, and nobody else can
  finish it. Matching the job's trade with a person's trades is only tested.
- **Progress.** The work that's planned for a surface has an inspection for each open defect, and a repair
  if it awaits one. If a room has work left, nothing drying, no wait for paint and no job accepted, then some
  job is on offer. These are only tested: that the room's list shows all of those repairs and inspections,
  that dusty work stops waiting once the paint is dry, that an accepted job can always be finished, and that
  the work ends.

### Proved of a forecast

These are claims in src/hours.stet and src/followable.stet.

- **Hours.** From any time, a forecast correctly finds the first moment that's within the hours, and the
  first moment by which a given working time has passed within them. That each job is given its layer's
  `opening_minutes` or `fitting_minutes` is only tested.
- **Starting.** A forecast only starts an unaccepted job within the hours, once all that comes before it on
  its surface is done, and that surface is dry enough and has no job going that's in its way. It starts no dusty
  work beside painting or wet paint, and no painting beside dusty work. Which layers have to be opened first,
  and which jobs are in each other's way, are only tested.

Those proofs are about single steps, so it isn't proved that a whole forecast can be followed. That no work is
left over is checked on every call. The rest is only tested: that a forecast begins from the room as it is and
allows for the jobs already accepted, that the reply shows the times that were worked out, that dust goes first,
that a trade does one job at a time, that no job starts later than it could, and `clear_at`.

### Proved of the routes

- Nobody is signed up until the join code's check has passed. If there's a code, that passes only for one
  with the same SHA-256 hash. Reading the setting and the request's `code`, and that no reply or log shows
  it, are only tested (src/accounts.tests).
- A site's data is only read for someone on its crew, and the check for that gives anyone else a 404.
- Only a manager adds, corrects or moves a surface, only an inspector gives a verdict, and only those two
  log or withdraw a defect. A job is only accepted or finished by a subcontractor, under their own id, and
  only given back by its holder or a manager. These claims (src/main.stet) trust the store to return what
  was saved. That the role is held on the room's own site is only tested.

### Checked as it runs

The store checks at every change that a row is kept under its own site, that only its crew changes a
site's rooms and defects, that only a manager changes its hours or its crew (though anyone may leave), that
a manager remains, and the quotas of sites, people, rooms and defects.

### Only tested

The rest is only tested: the order of jobs, their ids, why each one waits, repeated writes, who sees
which jobs, the holdups, and what the routes pass to the planner, save and send back.

- Random days of work, with corrections that may backdate, add, drop or rename layers, run on the planner
  (src/building.tests) and through the routes, with several people whose roles and trades change
  (src/days.tests). Each refusal, job, work list and holdup has to be what a plain record of the building
  expects (src/record.tests).
- Walls are also moved between two busy rooms, on the planner and through the routes, and both rooms have
  to match their records. src/moving.tests has moves at the quotas, in races and through crashes.
- On those days, layers have random working times, and through the routes the hours change and everyone asks
  for forecasts. The record's offers go by none of those. It also says whose forecast has which jobs.
- Some of the planner's days have the clock a year ahead. It's then put right, and every wall is backdated.
- Random rooms with random hours are forecast. Each forecast has to equal a plain one that's made half an hour
  at a time (src/plain_forecast.tests). It's then followed in the real room, which has to accept each job at
  its start, and be clear at `clear_at` and no sooner.
- Each route is tried by another site's crew, by the wrong roles and by someone who has left. That test
  can't make a `wet_paint` layer or tell two sites' hours apart, and says so, so scenes try those.
- An outsider's replies are the same whether or not a site, or what they ask about on it, exists
  (src/secrecy.tests). Timing isn't compared, and ids show when they were made.
- People are added to crews by email addresses and other odd names (src/crew_names.tests).
- Each write to a site is repeated after its caller's seats have changed (src/retries.tests).
- Other tests cover simultaneous requests, crashes and disk faults, and the largest room on the built
  server, whose forecast has to take under two seconds.
