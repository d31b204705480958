# Notes

## Rules that must always hold
1. A machine is called sound only if it passes every light-and-heavy pattern, so nobody can defeat a
   sound machine.
2. Each failure comes with an order that shows it.
3. Marbles are never lost or duplicated in a replay.
4. Sending the same attack twice earns nothing more, and an attack earns points only if it defeats
   someone else's machine while attacks are open.
5. No other child can see my machine until building closes. Only I can change it, unless a leader
   removes me, which withdraws it in the same change. After building closes, nobody can.
6. A sound machine never ranks behind a bigger one, or behind a deeper one of its own size. Results
   are final.
7. Each machine of a judged week has one result, which is true of it, and no result lacks a machine.
8. Machines aren't revealed before `closes_at`, or judged before `judging_at`.
9. A defeat or a result is worth just what README.md's table of points says. A saved defeat keeps
   its points, and no new one takes a child past 19 from one machine.
10. Until the judging, no reply tells a child which marbles another has sent.
11. However much a child sends, the store keeps only their sessions, machines and defeats.
12. Moving the judging never reopens building or attacks, and never changes a result.
13. No request removes a leader or changes another leader's password.
14. A child's weekly ladders add up to their all-time points.
15. No week is in two terms.
16. A term gives each child the highest total that any `best` of its weeks could.
17. Once a term has ended, nothing changes its weeks, rows, points or places, except that a removed
    child's name is erased.
18. `my_defeats` and `my_points` agree with the caller's own rows in that machine's list of defeats.
19. An `example` was really sent against that machine in that week, and replaying it shows a mistake.
20. While saves are failing, `/healthz` doesn't go on saying that all is well, and no member's refused
    request makes it say otherwise.
21. A full club that looks at once is all served, and each member sees only what they'd have seen alone.

## Other rules
- One server is one club, of up to 500 members counting its leaders. Enrolling another gets 507.
- Only those whom a leader enrolls may join. The leader sets their passwords, and so could sign in as
  any of them.
- A leader who changes their password is logged out everywhere, and gets one new token.
- Only whoever runs the server removes a leader, even the last, by starting it with `REMOVE_LEADER`.
  That frees their place, and their weeks and the children whom they enrolled stay. `LEADER_NAME`
  doesn't bring them back. If the name is a child's or nobody's, the server starts as usual. If
  both settings give one new name, the removal wins, and uses the name up.
- Wrong passwords are limited by name and address. So a child who keeps guessing can stop a classmate
  or a leader from logging in there, though not end their session. A new password doesn't clear that
  limit.
- A machine has at most 200 gates, and may have none. A gate names its left track first, and `[2,1]`
  is refused.
- "The same attack" is the same child, machine and *relative* order, so 3 1 2 and 30 10 20 are one.
- A child can defeat one machine in up to 10 different ways. A new one after that gets 409 `enough`
  and isn't saved, but an order that has scored is still a `repeat`, and one that fails `survived`.
  Defeats past ten that an older release saved all stay, with their points.
- Attacks that fail cost nothing, and aren't saved. A child needn't have built a machine to attack.
- `Idempotency-Key` is for a leader's writes. It's ignored on a child's, which run each time, so an
  attack that's sent again after a lost reply is a `repeat`, and has scored once.
- An attack's points are on every ladder at once, so others can tell when a child has scored, and in
  which week.
- A machine's `example` is the defeat that's lightest on track 1, then on track 2 and so on, of those
  in the caller's list of its defeats. So a removed child's counts, and a repeat never does, even with
  lighter weights. Nor does the order that the judging gives.
- Leaders see every machine and defeat at any time, and can't build or attack.
- A leader can change a week's deadlines until building closes, and its job while it has no machines.
  A week can't be deleted. Weeks may overlap. `judging_at` may be on any day, even a weekday.
- A leader can move just the judging, earlier or later, until its time has come. After that it's 409
  `attacks_ended`, even if the results aren't out yet. The new time has to be in the future and after
  `closes_at`, and may cut the attacks short.
- A job that an empty machine would pass, such as the lightest three of three, is refused.
- No verdict is given before the judging, though a builder can replay their own machine at any time.
- Sound machines rank by fewest gates, with depth breaking ties.
- Equal machines share a rank, and equal children a place. The next one skips, as in 1, 1, 3.
- Once a save has failed, the disk counts as mended only when it takes a save of 128 KB. So `/healthz`
  stays at 503 on one that's nearly full, even if small saves work. A lack of memory doesn't affect it.
- Deadlines aren't extended for time that the server is down. It catches up when it's back.
- A removed child leaves every ladder but an ended term's, and their name is erased. Their machine is
  withdrawn if building is still open. Otherwise it can no longer be seen or attacked, but is still
  judged, and keeps its place in the results with a null name. Points that others earned against it
  stay.
- A removed child's name leaves the replies at once, but may stay in the data folder until the next
  start, or for up to a day.
- A term's name is kept as it's sent. Its 60 characters are Unicode code points, and tabs and other
  blank characters count as spaces. Names may repeat.
- Only a term's `first_week` is limited to 100,000, so its last may be up to 51 past that.
- A change to an ended term gets 409 `term_ended` even if it would also overlap another. A body that's
  invalid gets 400 first.
- An ending that's sent again with its `Idempotency-Key` gets 200 and the term as it is now, so it
  never shows the name of a winner who has since been removed.
