# Notes

## Rules that must always hold
1. Each machine of a judged week has one result, which is true of it, and no result lacks a machine.
   So a machine is called sound only if it passes every light-and-heavy pattern, which means that
   nobody can defeat it, and each failure comes with an order that shows it.
2. A sound machine never ranks behind a bigger one, or behind a deeper one of its own size.
3. Marbles are never lost or duplicated in a replay.
4. No other child can see my machine until building closes. Only I can change it, unless a leader
   removes me, which withdraws it in the same change. After building closes, nobody can.
5. Building never closes before `closes_at`, and a week is never judged before `judging_at`. Building
   and attacks never reopen, and results are final, however the judging is moved.
6. An attack earns points only if it defeats someone else's machine while attacks are open, and
   sending it twice earns nothing more.
7. A defeat or a result is worth just what README.md's table of points says. A saved defeat keeps
   its points, and no new one takes a child past 19 from one machine.
8. Until the judging, no reply tells a child which marbles another has sent.
9. The list of machines agrees with each machine's defeats. `my_defeats` and `my_points` come to the
   caller's own rows there. An `example` was really sent against that machine in that week, and
   replaying it shows a mistake.
10. A child's weekly ladders add up to their all-time points.
11. No week is in two terms.
12. A term gives each child the highest total that any `best` of its weeks could.
13. Once a term has ended, nothing changes its weeks, rows, points or places, except that a removed
    child's name is erased.
14. No request removes a leader or changes another leader's password.
15. However much a child sends, the store keeps only their sessions, machines and defeats.
16. While saves are failing, `/healthz` doesn't go on saying that all is well, and no member's refused
    request makes it say otherwise.
17. A full club that looks at once is all served, and each member sees only what they'd have seen alone.

## Other rules
### Members
- One server is one club, of up to 500 members counting its leaders. Enrolling another gets 507.
- Only those whom a leader enrolls may join. The leader sets their passwords, and so could sign in as
  any of them.
- Leaders see every machine and defeat at any time, and can't build or attack.
- A removed child leaves every ladder but an ended term's. Their machine is withdrawn if building is
  still open. Otherwise it can no longer be seen or attacked, but is still judged, and keeps its place
  in the results with a null name. Points that others earned against it stay.
- A removed child's name leaves the replies at once, but may stay in the data folder until the next
  start, or for up to a day.

### Weeks and machines
- A leader can change a week's plan until building closes, but its job only while it has no machines.
  A week can't be deleted. Weeks may overlap. `judging_at` may be on any day, even a weekday.
- A job that an empty machine would pass, such as the lightest three of three, is refused.
- Deadlines aren't extended for time that the server is down. It catches up when it's back.
- A machine has at most 200 gates, and may have none. A gate names its left track first, and `[2,1]`
  is refused.
- No verdict is given before the judging, though a builder can replay their own machine at any time.

### Attacks and points
- Attacks that don't score cost nothing, and aren't saved. A child needn't have built a machine to attack.
- An attack's points are on every ladder at once, so others can tell when a child has scored, and in
  which week.
- Equal machines share a rank, and equal children a place. The next one skips, as in 1, 1, 3.

### Terms
- A term's name is kept as it's sent. It has 1 to 60 Unicode code points, and can't be all spaces, tabs
  or other blank characters. Names may repeat.
- Only a term's `first_week` is limited to 100,000, so its last may be up to 51 past that.
- A change to an ended term gets 409 `term_ended` even if it would also overlap another. A body that's
  invalid gets 400 first.

### Requests that are sent again
- `Idempotency-Key` is for a leader's writes. It's ignored on a child's, which run each time, so an
  attack that's sent again after a lost reply is a `repeat`, and has scored once.
- An ending that's sent again with its key gets 200 and the term as it is now, so it never shows the
  name of a winner who has since been removed.

### The health check
- Once a save has failed, the disk counts as mended only when it takes a save of 128 KB. So `/healthz`
  stays at 503 on one that's nearly full, even if small saves work. A lack of memory doesn't affect it.
