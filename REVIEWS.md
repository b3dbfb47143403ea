# Reviews

## 2027-01-08, of a5ab8ef

One bug was found. It needs data from before `backdate` was released, and delays work but loses none.

### Bug: a surface that nobody has worked on brings another surface's wait for paint into its new room

1. On a build of 40311c7, the last before waits for paint were kept by layer, make a Kitchen and a Hall.
   Give the Kitchen a surface A of `wet_paint` that dries in 2,880 minutes. Log a defect in it, and accept
   and finish the repair.
2. Start today's build on that data. Give the Hall a wall F of `dusty` board and `clean` pipe, and log a
   defect in its pipe. F's opening is `offered`.
3. Give the Kitchen a wall V of board and pipe. Correct V by adding `insulation` beneath the pipe. V has
   never had a defect or a job.
4. Move V to the Hall.

**Right answer:** 200, and F's opening is still `offered`. NOTES.md says that the old wait follows a surface
"unless nothing was ever applied to that one", and README.md that added layers "have never been applied".
That's what happens for the same wall without the correction.

**What it did:** F's opening became `waits_for_wet_paint` for A's two days, and accepting it got 409
`not_ready`, though the Hall has no paint. Moving V back didn't end the wait. With F's opening accepted before
step 4, the move itself got 409 `dust_under_way`.

### For the owner to decide

NOTES.md or README.md gives each of these, so they aren't counted as bugs. Each was seen on the built server.

- **Should renaming two layers at once make a dry one wet?** A floor has `tile`, repaired and passed today,
  over `screed`, which dries in 28 days and was never touched. One correction renames them `tiles` and
  `floor screed`. The room goes from clear to drying for 28 days, since each new name takes the tile's time of
  application. `backdate` doesn't undo that, and renaming them back gets 409 `layers_in_use`.
- **Should a move be refused for dust and paint?** This is NOTES.md's open question. A freshly painted wall
  that's really in the Hall can't be moved there while the Hall has accepted dusty work. Until it's moved,
  more dusty work is offered and accepted in the Hall, beside its wet paint.
- **May an old wait for paint hold up two rooms?** After step 2 above, moving A itself leaves the Kitchen's
  dusty work waiting for the full two days, with no paint there. Rule 13 says that a move leaves no drying
  time in two rooms, and a later line of NOTES.md makes this exception.
- **Should wrong join codes be limited?** One caller tried 5,000 in 0.4 s, and none was held off. A random
  code is safe at that rate, but one made from the site's name may not be.

### Tried, with nothing found

- Eight callers at once, for about 40,000 random steps over three rooms: logging, withdrawing, accepting,
  finishing, giving back, verdicts, corrections, moves and forecasts. The server was killed seven times while
  busy. No surface or acknowledged defect was lost or in two rooms, dust never met painting, and each restart
  showed the same rooms, defects and jobs. That data began on the release before moves, and upgraded unchanged.
- A stranger, another site's ids, a holder whose role has changed, a move repeated across a restart, a reused
  idempotency key, and a second server on the same data, which refuses to start.
- Odd names, room ids, cursors, paths, hours, numbers and `?before=`. None caused a panic or a 5xx.
- A site of 1,000 rooms, 100,000 defects and 3.2 million jobs. Paging gave each room once. The slowest request
  was the forecast of a subcontractor with no jobs, as README.md warns: 3 to 5 s, and up to 13 s for eight at
  once, while other requests were still answered promptly. A surface with 500 accepted jobs moved in under 10 ms.

Not tried: a clock that goes back, damaged data files, and waiting out long drying times.
