# Notes

## Open questions
SPEC.md is a short brief, so these were decided here. The owner may want them otherwise.
- **How many points?** It gives no numbers. A child's first defeat of a machine earns 10, and each
  different order after that earns 1, so that breaking many machines pays better than milking one.
- **Does building earn points?** It only mentions points for attacks, but then handing in a machine
  could only help one's rivals. So a sound machine earns 50, and the first three ranks earn more.
- **What's "the same attack"?** Here it's the same child, machine and *relative* order. A gate only
  compares, so 3 1 2 and 30 10 20 are one attack.
- **"By size and depth"** is read as fewest gates first, with depth breaking ties.
- **When is "the weekend"?** Noon UTC on Saturday, which is the weekend in every time zone. A leader
  may name another time, even on a weekday, as for a holiday camp.
- **Who may join?** Only those whom a leader enrolls, since a child with a second account could build
  a bad machine and attack it. The leader sets their passwords, and so could sign in as any of them.
- **Should attacking outweigh building?** A child can take 109 points from each badly broken machine,
  where first place earns 80. So whoever scripts their attacks tops the ladder. A lower cap on
  defeats would change that.
- **Should the ladder hold back attack points until the judging?** It shows them at once, so others
  can tell when a child has scored, and whether it was a first defeat.
- **How does a leader leave?** No route changes a leader's password or removes one. So a former
  leader, or a child who learns the password, keeps full access. It would take a higher role.
- **May a leader move the judging once building has closed?** Not now, so a week whose `judging_at`
  has the wrong year can't be put right. Allowing it would let them cut the attacks short.
- **Does the club share one address?** Wrong passwords are limited by name and address. So a child
  who keeps guessing can stop a classmate from logging in there, though not end their session.

## Rules that must always hold
1. A machine is called sound only if it passes every light-and-heavy pattern, so nobody can defeat a
   sound machine.
2. Each failure comes with an order that shows it.
3. Marbles are never lost or duplicated in a replay.
4. Sending the same attack twice earns nothing more, and an attack earns points only if it defeats
   someone else's machine while attacks are open.
5. No other child can see my machine until building closes. Only I can change it, unless a leader
   removes me, which withdraws it in the same change. After building closes, nobody can.
6. A sound machine never ranks behind a bigger one, or behind a deeper one of its own size. Results
   are final.
7. Each machine of a judged week has one result, which is true of it, and no result lacks a machine.
8. Machines aren't revealed before `closes_at`, or judged before `judging_at`.
9. A defeat or a result is worth just what README.md's table of points says.
10. Until the judging, no reply tells a child which marbles another has sent.
11. However much a child sends, the store keeps only their sessions, machines and defeats.

## Other rules
- One server is one club, of up to 500 members counting its leaders. Enrolling another gets 507.
- A machine has at most 200 gates, and may have none. A gate names its left track first, and `[2,1]`
  is refused.
- A child can defeat one machine in up to 100 different ways, and a new one after that gets 409.
  Attacks that fail cost nothing, and aren't saved. A child needn't have built a machine to attack.
- `Idempotency-Key` is for a leader's writes. It's ignored on a child's, which run each time, so an
  attack that's sent again after a lost reply is a `repeat`, and has scored once.
- An attack's points are on the ladder at once.
- Leaders see every machine and defeat at any time, and can't build or attack.
- A leader can change a week's deadlines until building closes, and its job while it has no machines.
  A week can't be deleted. Weeks may overlap.
- A job that an empty machine would pass, such as the lightest three of three, is refused.
- No verdict is given before the judging, though a builder can replay their own machine at any time.
- Equal machines share a rank, and equal children a place. The next one skips, as in 1, 1, 3.
- Deadlines aren't extended for time that the server is down. It catches up when it's back.
- A removed child leaves the ladder, and their name is erased. Their machine is withdrawn if building
  is still open. Otherwise it can no longer be seen or attacked, but is still judged, and keeps its
  place in the results with a null name. Points that others earned against it stay.
