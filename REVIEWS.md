# Reviews

## 2027-01-08, at 69024b2
**No bug found.** All of this was tried on the built server.

- **The game, against a separate model:** all 103 possible jobs, with sound and nearly sound machines,
  and 60,000 attacks with ties and weights up to 2^63 - 1. Every outcome, list of machines, result and
  ladder agreed, as did four terms and their winners, through removals and kills.
- **Odd input:** 52 names (spaces, case, accents, `%`, `@`, dots), dates up to the year 9999, goals,
  gates, weights and terms at and past their limits, bad cursors, and reused idempotency keys. Nothing
  got a 500.
- **Callers:** a removed child's token, a leader's cursor in a child's hands, and each attack sent
  three times by 32 callers at once, with a kill partway. Nothing leaked, was lost or scored twice.
- **The data:** each file cut short, a second server on one folder, a linked folder, and test/old_data.
  The server either gave the right ladder or refused to start.
- **The largest club:** 499 sound machines of 200 random gates were judged in 0.4 s, and in 1.5 s on
  one core shared with six busy programs. README.md's walk through a week and a term works as written.

### For the owner to decide
None of these is counted as a bug. Each follows up a gap or a limit that README.md or NOTES.md names.

1. **A child can keep a leader from logging in.** The accepted limit on wrong passwords speaks only of
   classmates. While wrong passwords for `lee` kept coming from the same address, all 12 of Lee's
   logins with the right one, over 70 seconds, got 429. A session that he already had still worked,
   but without one he can't set a week or give a child a new password from that address.
2. **A child's `example` departs from its ticket** (the open question in NOTES.md). Ann defeated Cy's
   machine with 3 2 1, and before the judging Bo's list had null for it, where the ticket gives 3 2 1.
   Following the ticket would let Bo copy that for 10 points.
3. **Removing a child during the attacks can decide who's ahead.** Ann defeated Cy's machine for 10,
   and Cy was removed. Bo's attack on it then got 404, while Ann kept her 10. When Ann was removed
   too, her machine still took first place, so Bo, the only child left, got 70 and not 80.
4. **An outage can cost a week all of its attacks.** With the server down from before `closes_at`
   until after `judging_at`, the week was judged as it started, and moving the judging got 409.
5. **A full club that asks for the list of machines at once loses about a third of the requests.**
   With 499 machines and about 100,000 defeats in a judged week, 142 to 166 of 499 got 503 in each of
   three tries, where README.md said "a few". 300 at once were all served.
6. **`LEADER_NAME` can take a club past its 500 members.** With 499 children and a leader, a start
   with a new name added a second leader. That's a way back into a full club, but NOTES.md's limit
   doesn't mention it.

## 2027-01-08, at 67379c6
**No bug found.** This second review looked where the first didn't, again on the built server.

- **Requests held open across a change:** builds, attacks and a leader's writes whose last byte came
  after a deadline, a removal or a new password were all refused. 60 removals raced against builds
  left no machine behind, and 40 new passwords raced against logins left no old session.
- **The most that the limits allow:** all 2,485,020 defeats that 499 children can score in a week.
  The list of machines took 0.18 s, and a restart 4.5 s. Twelve full weeks that were due at one instant
  were judged in 2 s while 32 children kept building. 20,000 weeks and 110 ended terms worked too.
- **One busy child:** 160,000 changes of machine, each with a new idempotency key, left the memory
  at 19 MB and the data at 5 MB.
- **The data:** 72 flipped bits, and each file missing in turn. The server either had every point or
  refused to start. With a limit on file size, writes got 507, and a judging that fell due waited
  until it was lifted. Going back to the release before terms and forward again, twice, lost nothing.
- **Odd input:** 60 more names (`?`, `#`, `\`, `%2f`, and letters with odd cases or two encodings).
  Each one that was accepted could log in, build, be attacked and be removed. Also time zones, leap
  seconds, odd passwords and term names, fractions, repeated JSON fields and odd paths. Nothing got a 500.
- **Not tried:** setting the machine's clock back.

### For the owner to decide
None of these is counted as a bug. The six above are still open.

1. **A slip in `REMOVE_LEADER` leaves the leader in, with no warning.** With `le` or `lee,kim`, the
   server started as usual, as NOTES.md says, and Lee's session still worked. Its log didn't mention
   the setting, so whoever runs it could think that he was out.
2. **`/healthz` gets 200 while nothing can be saved.** With the data folder moved, deleted or swapped
   under the running server, attacks got 503 from the first or second on, and `/healthz` stayed at 200.
   Since deadlines aren't extended, a fault that no monitor sees could cost a week its attacks.
3. **Copying a backup over a running server's files isn't noticed.** After an older `state.1` was
   copied over the live one, two more attacks were answered as scored. The next start refused the
   data as damaged. README.md says nothing about making or restoring a backup.
4. **Giving a child's name as `LEADER_NAME` uses it up for good.** A start with `samantha`, a child,
   logged a warning and added nobody. After she was removed, it still added nobody, though removing
   her first works. README.md says only that a removed leader's name can't be a leader's again.
5. **A removed child's name stays on disk for a while.** It was still in the data folder after the
   removal and a clean stop, and went at the next start. The store's guide allows a day. NOTES.md
   says just that it's erased.
