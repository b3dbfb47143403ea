# Notes

## Open questions about the spec
None.

## Rules that must always hold
1. A layer is never offered for closing while a defect beneath it awaits repair or inspection.
2. Defects known on one surface share exactly one pending restoration per layer, and nothing that was
   opened is left without one.
3. Dusty work and wet paint are never offered or under way in the same room together.
4. Nobody is sent to cover, open or inspect a layer that's still drying.
5. A job goes to one subcontractor, of the right trade.
6. A room with work left always has something that can happen next, at once or after a drying time.
7. Only a site's crew can see or change it, and each of them only as their role allows.
8. When there's a join code, nobody gets an account without it.
9. Anyone who has an account can be added to a crew by the name that they log in with.
10. A correction loses no defect or restoration, and gives no layer another's time of application. Only a
    manager's backdated one shortens the wait that a layer was applied with, and never to less than the time now
    described. After that, no layer of the surface waits longer than its drying time from the correction.
11. A move loses no defect, job or drying time and leaves none in two rooms, and a refused one changes nothing.
    The one exception is an earlier release's wait for paint, which may hold up both rooms (README.md).
12. A forecast can be followed: if everyone keeps to it and every inspection passes, each unaccepted job is
    on offer at its start, and the room is clear at `clear_at` and no sooner.

## Other rules that a user would notice
These are the ones that neither SPEC.md nor README.md gives.

### Jobs
- Defects are "nearby" if they're on the same surface. The two sides of a wall are two surfaces, and a
  manager who wants smaller patches describes a wall as several.
- A surface is opened down to its deepest defect, and closed a layer at a time. A shallower defect is
  repaired and inspected once its own layer is back, and before the next one covers it.
- Repairs and inspections in one layer may go on side by side. Any other job has its surface to itself.
- A job is "scheduled" once it's offered, and while it's accepted. Dust goes before paint, so dusty work
  that's next on its surface holds up the room's painting, even if nobody accepts it.
- An accepted closing is recalled when a defect is logged beneath it. It stays with its subcontractor
  until they say what they did. If they had closed the layer, or begun to, it's opened again.
- A job keeps its id when the sequence is rebuilt. Work that has to be done again gets a new id.
- A layer whose opening or closing is given back as `started` counts as damaged. It's opened if there's work
  beneath it, and it's restored.
- An accepted job never expires, even if its subcontractor leaves. A manager can take it back.

### Defects
- A defect list is logged whole or not at all. A room's defects are listed in the order that they were logged,
  in whichever room that was.
- Only repairs are inspected. A defect that comes back after it has passed is logged as a new one.
- Someone whom a manager has made an inspector may pass any repair, even their own.
- A defect can't be withdrawn while an accepted job depends on it. Once it's withdrawn, whatever was opened for
  it is still restored.

### Corrections and moves
- Swapping two layers' names counts as reordering them, so each time of application follows its name.
- Backdating goes by a layer's last coat, and its earlier ones no longer count.
- A layer that has been taken off for work has no time of application, so no correction lengthens its wait.
- A move is checked in this order: the surface (404), the new room (400), its number of surfaces, the name,
  its open defects, and then dust and paint.

### Forecasts
- A job may end at closing time, but none starts then, not even an inspection.
- An accepted job's working time is counted by the hours as they're set now, and a late one ends now even
  outside them. Accepted jobs that started together are listed in the order that they were accepted, or moved
  into the room.
- The jobs that are due end first. Then the first offered job in the room's list whose trade is free starts,
  and so on until none can. An inspection takes no time.
- `missing_trades` spells a trade as the first job that needs it does, and counts accepted jobs too.

### People, names and limits
- The join code has to match exactly. A wrong, missing or unreadable one is refused before the name or password
  is looked at, and logging in never needs it.
- A manager can add any member to a crew without asking them. A member has one role on each site.
- Accounts, sites, rooms and surfaces can't be deleted.
- Names of rooms on a site, surfaces in a room and layers in a surface are unique. Those and trades are
  compared without regard to case, or to spaces at either end.
- A member may start 1,000 sites. A site may have 1,000 people, 5,000 rooms and 100,000 defects, a room
  100 surfaces and 500 open defects, a subcontractor 50 trades and a list 200 defects. A name has up to 100
  characters, a description or note 1,000, and drying takes up to 90 days.
