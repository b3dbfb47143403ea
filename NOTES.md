# Notes

## Open questions about the spec
- **Who may sign up and start a site?** Taken as anyone who can reach the service. The quotas don't fit
  in memory, so one account can fill it. Every site's new defects then get a 507, and since sites can't
  be deleted, that lasts until the server has more memory. The other choice is sign-up by invitation.
- **What counts as "nearby"?** Taken as "on the same surface". The two sides of a wall are two
  surfaces, and a manager who wants smaller patches describes a wall as several.
- **Is a job "scheduled" when it's offered, or when it's accepted?** Taken as both, which is the
  safer reading. When dusty work and painting could both start in a room, the dusty work goes first.
- **What if a defect is logged beneath a layer that someone has already agreed to close?** The job is
  marked as recalled, and stays theirs until they say what they did. If they had closed the layer, or
  begun to, it's opened again.
- **Should a manager be able to end a wait for drying early?** Taken as no, which is the safer reading.
  So a layer that's applied with a mistyped 90 days holds up its surface for that long, and if it's
  paint, its room's dusty work too. The other choice would be to go by the latest description alone.
- **What if a drying layer turns out to be paint while dusty work is already under way?** The
  correction is refused until that work ends or is taken back, or the layer is dry. Until it's sent again,
  more dusty work can be offered there. The other choice would be to accept it and recall the dusty job.
- **May someone pass their own repair?** Taken as yes, if a manager has since made them an inspector.
  The other choice would be to record who made each repair, and refuse their verdict on it.
- **What if an opened surface has a layer that wasn't described?** It can't be added until the surface
  is finished, so a defect in it has to be logged in another layer, or wait until the surface has been
  closed. The other choice would be to let a manager add layers beneath the others at any time.

## Rules that must always hold
1. A layer is never offered for closing while a defect beneath it awaits repair or inspection.
2. Defects known on one surface share exactly one pending restoration per layer, and nothing that was
   opened is left without one.
3. Dusty work and wet paint are never offered or under way in the same room together.
4. Nobody is sent to cover, open or inspect a layer that's still drying.
5. A job goes to one subcontractor, of the right trade.
6. A room with work left always has something that can happen next, at once or after a drying time.
7. Only a site's crew can see or change it, and each of them only as their role allows.

## Other rules that a user would notice
- A surface is opened down to its deepest defect, and closed a layer at a time. A shallower defect is
  repaired and inspected once its own layer is back, and before the next one covers it.
- Repairs and inspections in one layer may go on side by side. Any other job has its surface to itself.
- A repair doesn't wait for its own layer to dry, so a trade can do all of its work there in one visit.
- Dusty work that's next on its surface holds up the room's painting, even if nobody accepts it.
- Only repairs are inspected. A defect that comes back after it has passed is logged as a new one.
- A job keeps its id when the sequence is rebuilt. Work that has to be done again gets a new id.
- A job that's given back as `started` has to dry as if it were finished. A half-opened or half-closed
  layer then counts as damaged: it's opened if there's work beneath it, and it's restored.
- An accepted job never expires, even if its subcontractor leaves. A manager can take it back.
- A defect list is logged whole or not at all.
- A defect can't be withdrawn once it has been worked on, or while an accepted job depends on it.
  Whatever was opened for it is still restored.
- A surface can't be corrected while one of its jobs is accepted, and its layers can only be added,
  removed or renamed once it's finished and dry.
- A layer dries for the time that it had when it was applied, or the time that it has now, whichever is
  longer. So a correction can make it wet again, unless it has since been removed.
- When layers are added, removed or renamed, each keeps its time of application by its name. A new name
  takes the latest time of the names that were dropped.
- A drying layer keeps dust out of its room if it's described as `wet_paint`, or was when it was applied.
  A correction that would put wet paint beside accepted dusty work gets a 409, `dust_under_way`.
- A room is clear when it has no jobs left and everything in it is dry.
- Names of rooms on a site, surfaces in a room and layers in a surface are unique. Those and trades are
  compared without regard to case, or to spaces at either end.
- Anyone can sign up, and a manager can add any member to a crew without asking them. A member has one
  role on each site. Accounts, sites, rooms and surfaces can't be deleted.
- A member may start 1,000 sites. A site may have 1,000 people, 5,000 rooms and 100,000 defects, a room
  100 surfaces and 500 open defects, a surface 16 layers, a subcontractor 50 trades and a list 200
  defects. A name has up to 100 characters, a description or note 1,000, and drying takes up to 90 days.
