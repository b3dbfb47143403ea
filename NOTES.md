# Notes

## Open questions about the spec
None.

## Rules that must always hold
1. A layer is never offered for closing while a defect beneath it awaits repair or inspection.
2. Defects known on one surface share exactly one pending restoration per layer, and nothing that was
   opened is left without one.
3. Dusty work and wet paint are never offered or under way in the same room together.
4. Nobody is sent to cover, open or inspect a layer that's still drying.
5. A job goes to one subcontractor, of the right trade.
6. A room with work left always has something that can happen next, at once or after a drying time.
7. Only a site's crew can see or change it, and each of them only as their role allows.
8. When there's a join code, nobody gets an account without it.
9. Only a manager's backdated correction of a surface ever shortens the wait that one of its layers was
   applied with, and never to less than the time now described.
10. Adding a layer loses no defect, restoration or drying time.
11. A forecast can be followed: if everyone keeps to it and every inspection passes, each unaccepted job is
    on offer at its start, and the room is clear at `clear_at` and no sooner.
12. Forecasts, hours and working times never change which jobs are offered or can be accepted.
13. Moving a surface loses no defect, job or drying time, and leaves none of them in two rooms.
14. A move that's refused changes nothing.
15. Anyone who has an account can be added to a crew by the name that they log in with.
16. Renaming layers never gives one of them another's time of application.
17. After a backdated correction, no layer of that surface waits longer than its drying time from then.

## Other rules that a user would notice
- Defects are "nearby" if they're on the same surface. The two sides of a wall are two surfaces, and a
  manager who wants smaller patches describes a wall as several.
- A surface is opened down to its deepest defect, and closed a layer at a time. A shallower defect is
  repaired and inspected once its own layer is back, and before the next one covers it.
- Repairs and inspections in one layer may go on side by side. Any other job has its surface to itself.
- A repair doesn't wait for its own layer to dry, so a trade can do all of its work there in one visit.
- A job is "scheduled" once it's offered, and while it's accepted. Dust goes before paint, so dusty work
  that's next on its surface holds up the room's painting, even if nobody accepts it.
- An accepted closing is recalled when a defect is logged beneath it. It stays with its subcontractor
  until they say what they did. If they had closed the layer, or begun to, it's opened again.
- Only repairs are inspected. A defect that comes back after it has passed is logged as a new one.
- Someone whom a manager has made an inspector may pass any repair, even their own.
- A job keeps its id when the sequence is rebuilt. Work that has to be done again gets a new id.
- A job that's given back as `started` has to dry as if it were finished. A half-opened or half-closed
  layer then counts as damaged: it's opened if there's work beneath it, and it's restored.
- An accepted job never expires, even if its subcontractor leaves. A manager can take it back.
- A defect list is logged whole or not at all.
- A defect can't be withdrawn once it has been worked on, or while an accepted job depends on it.
  Whatever was opened for it is still restored.
- A surface can't be corrected while one of its jobs is accepted. Between jobs, layers can be added
  beneath all the others. Adding one anywhere else, removing one or renaming one waits until the surface
  is finished and dry.
- A layer that's added beneath the others is intact and dry, and makes no job. The others keep their
  condition and time of application, and their jobs keep their ids.
- A layer dries for the time that it had when it was applied, or the time that it has now, whichever is
  longer. So a correction can make it wet again, unless it has since been removed.
- A layer whose name is kept keeps its time of application, wherever it's put. So swapping two names counts
  as reordering those layers, and not as renaming them.
- A drying layer keeps dust out of its room if it's described as `wet_paint`, or was when it was applied.
  A correction that would put wet paint beside accepted dusty work gets a 409, `dust_under_way`.
  The manager can take that job back first.
- After a correction with `backdate`, each of that surface's layers counts as having had its new
  `dry_minutes` and `fitting` when it was last applied. It dries from then, unless it has since been
  removed, and its earlier coats no longer count. Other surfaces count as before.
- A correction that's refused without `backdate` is refused with it, even if the backdated layer would
  be dry.
- Paint that was applied before `backdate` was released keeps dust out for the whole time that it was
  applied with. A layer that has been removed, or has no recorded time of application, keeps its wait too,
  but after backdating for no longer than its `dry_minutes` from that correction.
- A move gets a 409, `dust_under_way`, if the new room would have accepted dusty work beside accepted painting
  or drying paint, whichever of them the surface brings. The manager can take the dusty job back, or wait.
  Work that's only offered never stops a move, and then waits its turn in the new room.
- The wait for paint from before `backdate` was released doesn't say which surface it's for. So it stays in
  its room, and also follows any surface that's moved out, unless nothing was ever applied to that one.
  So it may hold up two rooms, which is the one exception to rule 13.
- A move is checked in this order: the surface (404), the new room (400), its number of surfaces, the name,
  its open defects, and then dust and paint.
- A room's defects are listed in the order that they were logged, in whichever room that was.
- A room is clear when it has no jobs left and every layer in it is dry, in its forecast as in its holdups.
- A layer's working times are 1 to 2,400 minutes. One that's left out is 60, in a correction too.
- Only a manager sets a site's hours, and has to send all four fields. Times are exactly `HH:MM`, and days
  come back in the order that they were sent.
- A forecast counts working time only within the hours, and drying at all times. A job may end at closing
  time, but none starts then, not even an inspection.
- In a forecast, an accepted job starts when it was accepted, and its working time is counted by the hours
  as they're set now. If it should have ended before now, it's late and ends now, even outside the hours.
  Accepted jobs that started together are listed in the order that they were accepted, or moved into the room.
- In a forecast, the jobs that are due end first. Then the first offered job in the room's list whose trade
  has no job going in that room starts, and so on until none can. An inspection takes no time, and passes.
- A forecast job has an `id` only if it's in the room's list now. Work that has none is unaccepted.
- `missing_trades` spells a trade as the first job that needs it does, and counts accepted jobs too.
- A site's forecast shows a manager every room that isn't clear, even one that's only drying. It shows an
  inspector the inspections, and a subcontractor their own jobs and the unaccepted ones in their trades.
  An empty `?before=` leaves nothing out.
- Names of rooms on a site, surfaces in a room and layers in a surface are unique. Those and trades are
  compared without regard to case, or to spaces at either end.
- If `JOIN_CODE` is set, signing up needs exactly that code, and otherwise anyone can sign up. A wrong,
  missing or unreadable code gets a 403, `wrong_code`, before the name or password is looked at. No reply
  or log shows the code, logging in never needs it, and changing it ends no account or token.
- The server doesn't start with a `JOIN_CODE` that's empty or has under 16 characters.
- A manager can add any member to a crew without asking them. A member has one role on each site.
  A site's only manager can't leave it. Accounts, sites, rooms and surfaces can't be deleted.
- A member may start 1,000 sites. A site may have 1,000 people, 5,000 rooms and 100,000 defects, a room
  100 surfaces and 500 open defects, a surface 16 layers, a subcontractor 50 trades and a list 200
  defects. A name has up to 100 characters, a description or note 1,000, and drying takes up to 90 days.
