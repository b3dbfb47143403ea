# Notes

## Open questions about the spec
- **What counts as "nearby"?** Taken as "on the same surface". The two sides of a wall are two
  surfaces, and a manager who wants smaller patches describes a wall as several.
- **Is a job "scheduled" when it's offered, or when it's accepted?** Taken as both, which is the
  safer reading. When dusty work and painting could both start in a room, the dusty work goes first.
- **What if a defect is logged beneath a layer that someone has already agreed to close?** The job is
  marked as recalled, and stays theirs until they say what they did. If they had closed the layer, or
  begun to, it's opened again.

## Rules that must always hold
1. A layer is never offered for closing while a defect beneath it awaits repair or inspection.
2. Defects known on one surface share exactly one pending restoration per layer, and nothing that was
   opened is left without one.
3. Dusty work and wet paint are never offered or under way in the same room together.
4. Nobody is sent to cover, open or inspect a layer that's still drying.
5. A job goes to one subcontractor, of the right trade.
6. A room with work left always has something that can happen next, at once or after a drying time.
7. Only a site's crew can see or change it, and each of them only as their role allows.
