# Reviews

## 2027-01-08, second review, of 01f025c

One new bug was found. It keeps some people off every crew, and loses no data. The code hasn't changed since
the review below, so that one's bug and questions still stand.

### Bug: someone who signs up with an email address can never be added to a crew

1. On empty data, sign up as `meg`, and start a site.
2. Send `POST /join` with the name `dan@example.com` and a password. It gets 200 and a token, and
   `POST /login` then works too.
3. As meg, send `POST SITE/crew` with
   `{"name": "dan@example.com", "role": "subcontractor", "trades": ["plumber"]}`.

**Right answer:** 200, with Dan on the crew. NOTES.md says that "a manager can add any member to a crew", and
no page rules out such a name. If it isn't allowed, then step 2 should have refused it.

**What it did:** 400, `name: hasn't signed up`, while signing up again gets 409 `taken`. It's the same for the
other roles, with a join code, after a restart, and for the names `dan@mill` and `Dan @ Acme Plumbing`.
`dan.smith` and `@dan` work. His member id isn't taken in place of the name, so he needs a second account. He can
still start a site of his own, but another manager of it can't change his role, and gets the same 400.

### For the owner to decide

No page rules these out, so they aren't counted as bugs. Each was seen on the built server.

- **Should a manager be able to undo a wait that a wrong clock caused?** A repair to a tile with no drying time
  was finished while the server's clock was a year ahead. Once the clock was put right, its inspection had
  `waits_for_drying` for a year, and `backdate` didn't shorten that. Paint that was finished then also held up
  the room's dusty work for a year. README.md only says that a proof takes it that the clock doesn't go back.
- **Should someone have to agree to be a site's only manager?** A member can start a site, make anyone its
  manager, and leave. That person then gets 409 when they try to leave, unless they do the same to someone else.
  Sixty such sites all stayed in one person's `GET /sites`, and each member may start 1,000.
- **What if a site's only manager forgets their password?** A token had stopped working after 31 days, and no
  route resets or changes a password. Nobody could then change that site's crew, rooms or surfaces.

### Tried, with nothing found

- Upgrades and time: 90 random runs, which each went through one to three of five earlier releases (4ebe4bd,
  a245082, 0f2bd76, 7b0c6e4 and e4236c6) and then today's, with work on each. No upgrade changed a job, a defect
  or a layer's condition. The server's clock was moved on through drying times of up to 90 days, often to the
  very second, and in a third of the runs it also went back. Rules 1 and 2 held, no dusty job was scheduled
  beside a painting one, and nothing panicked. Where the clock only went forward, no wait ended early.
- Each run's last forecasts were followed through the routes, about 1,450 job starts in all. Every job could be
  taken at its start, and each room was clear at `clear_at`, and not a second before.
- Each data file was removed or emptied, and the journals were cut short or had a bit changed, after a kill and
  after a clean stop. The server either kept everything or refused to start. The exception was a killed server's
  journal that was cut short, where it kept the changes before the cut, and logged that it dropped a torn end.
  Two older releases refused today's data, and left it whole.
- Holdups, work lists and forecasts with `?limit=200`, on 200 rooms of 500 defects with the longest descriptions
  or the most layers. Pages stop at about 1 MB. The slowest took 2.5 s, with one working hour a week.
- An idempotency key across restarts, up to and just past its day. Misspelt, repeated, null and fractional
  fields, other odd account names, and README.md's example.

Not tried: a full disk or full memory.

## 2027-01-08, of a5ab8ef

One bug was found. It needs data from before `backdate` was released, and delays work but loses none.

### Bug: a surface that nobody has worked on brings another surface's wait for paint into its new room

1. On a build of 40311c7, the last before waits for paint were kept by layer, make a Kitchen and a Hall.
   Give the Kitchen a surface A of `wet_paint` that dries in 2,880 minutes. Log a defect in it, and accept
   and finish the repair.
2. Start today's build on that data. Give the Hall a wall F of `dusty` board and `clean` pipe, and log a
   defect in its pipe. F's opening is `offered`.
3. Give the Kitchen a wall V of board and pipe. Correct V by adding `insulation` beneath the pipe. V has
   never had a defect or a job.
4. Move V to the Hall.

**Right answer:** 200, and F's opening is still `offered`. NOTES.md says that the old wait follows a surface
"unless nothing was ever applied to that one", and README.md that added layers "have never been applied".
That's what happens for the same wall without the correction.

**What it did:** F's opening became `waits_for_wet_paint` for A's two days, and accepting it got 409
`not_ready`, though the Hall has no paint. Moving V back didn't end the wait. With F's opening accepted before
step 4, the move itself got 409 `dust_under_way`.

### For the owner to decide

NOTES.md or README.md gives each of these, so they aren't counted as bugs. Each was seen on the built server.

- **Should renaming two layers at once make a dry one wet?** A floor has `tile`, repaired and passed today,
  over `screed`, which dries in 28 days and was never touched. One correction renames them `tiles` and
  `floor screed`. The room goes from clear to drying for 28 days, since each new name takes the tile's time of
  application. `backdate` doesn't undo that, and renaming them back gets 409 `layers_in_use`.
- **Should a move be refused for dust and paint?** This is NOTES.md's open question. A freshly painted wall
  that's really in the Hall can't be moved there while the Hall has accepted dusty work. Until it's moved,
  more dusty work is offered and accepted in the Hall, beside its wet paint.
- **May an old wait for paint hold up two rooms?** After step 2 above, moving A itself leaves the Kitchen's
  dusty work waiting for the full two days, with no paint there. Rule 13 says that a move leaves no drying
  time in two rooms, and a later line of NOTES.md makes this exception.
- **Should wrong join codes be limited?** One caller tried 5,000 in 0.4 s, and none was held off. A random
  code is safe at that rate, but one made from the site's name may not be.

### Tried, with nothing found

- Eight callers at once, for about 40,000 random steps over three rooms: logging, withdrawing, accepting,
  finishing, giving back, verdicts, corrections, moves and forecasts. The server was killed seven times while
  busy. No surface or acknowledged defect was lost or in two rooms, dust never met painting, and each restart
  showed the same rooms, defects and jobs. That data began on the release before moves, and upgraded unchanged.
- A stranger, another site's ids, a holder whose role has changed, a move repeated across a restart, a reused
  idempotency key, and a second server on the same data, which refuses to start.
- Odd names, room ids, cursors, paths, hours, numbers and `?before=`. None caused a panic or a 5xx.
- A site of 1,000 rooms, 100,000 defects and 3.2 million jobs. Paging gave each room once. The slowest request
  was the forecast of a subcontractor with no jobs, as README.md warns: 3 to 5 s, and up to 13 s for eight at
  once, while other requests were still answered promptly. A surface with 500 accepted jobs moved in under 10 ms.

Not tried: a clock that goes back, damaged data files, and waiting out long drying times.
