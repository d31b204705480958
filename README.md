# Marble Sorter Showdown

This is an HTTP service for a coding club. Each week a leader sets a job for two to ten marble tracks.
Children build machines from compare-and-swap gates, and once building closes they earn points by
finding marble orders that defeat one another's. On the weekend the service tests every pattern of
light and heavy marbles, and ranks the sound machines by size and depth. There's a ladder for each
week, for each term and for all time.

## The game
Tracks are numbered from 1 on the left. The gate `[1,3]` swaps the marbles on tracks 1 and 3 if the
left one is heavier. A machine's *size* is its number of gates, and its *depth* is how many rounds
they take if gates on different tracks work at once. Weights are whole numbers from 0, and may tie.

| A job's `goal` | What the machine has to do |
|-|-|
| `"sort"` | Sort the marbles, with the lightest on the left |
| `{"lightest": 3}` | Bring the lightest three to the left, in any order |
| `{"heaviest": 3}` | Bring the heaviest three to the right, in any order |
| `"middle"` | On an odd number of tracks, bring the middle weight to the middle, with lighter ones on its left |

A week is `building` until `closes_at`, then `attacking` until `judging_at`, and then `judged`. If
`judging_at` is left out, it's the next Saturday at noon UTC. A leader can move it, earlier or later,
until it has come, and so may cut the attacks short. After that a move gets 409 `attacks_ended`, even if
the results aren't out yet.

Sound machines rank by size, and depth breaks ties. Two attacks by one child on one machine are the
same if their marbles are in the same *relative* order, as 3 1 2 and 30 10 20 are.

| For | Points |
|-|-|
| A child's first defeat of a machine | 10 |
| Each of the next nine different orders that defeat it | 1 |
| Any new order that defeats it after those, which gets 409 `enough` | 0 |
| An order that has scored, sent again with any weights, which is a `repeat` even after those | 0 |
| An order that the machine handles, which is `survived` even after those | 0 |
| A sound machine that ranks first, second or third | 80, 70 or 60 |
| Any other sound machine | 50 |

## Running it
Build the server, and start it with the name and password of the club's first leader.

    stet build
    LEADER_NAME=lee LEADER_PASSWORD='a long password' tmp/main

It listens on 127.0.0.1:8080 and keeps its data in data/. `HOST`, `PORT` and `DATA` change those,
and `HOSTS` lists the names that it answers to. Before a real club uses it, read
[Looking after the server](#looking-after-the-server) and [Backups](#backups).

## A week in a minute
Lee enrolls Ann and Bo, and sets a week with 20 seconds for building and 20 for attacks. Ann's machine
is a gate short, so Bo defeats it, and his own is judged sound. Leave the new server running, and paste
this into another terminal. It needs curl, sed and GNU date.

    call() { curl -s -X "$2" "127.0.0.1:8080$3" -H "Authorization: Bearer $1" ${4:+--json "$4"}; echo; }
    login() { curl -s 127.0.0.1:8080/login -d "name=$1&password=a+long+password" | sed 's/.*"token":"\([^"]*\)".*/\1/'; }
    after() { date -u -d "$1 seconds" +%FT%TZ; }

    lee=$(login lee)
    call $lee POST /children '{"name": "ann", "password": "a long password"}'
    call $lee POST /children '{"name": "bo", "password": "a long password"}'
    ann=$(login ann) bo=$(login bo)

    call $lee POST /weeks '{"job": {"tracks": 3, "goal": "sort"},
      "closes_at": "'$(after 20)'", "judging_at": "'$(after 40)'"}'
    call $ann PUT /weeks/1/my-machine '{"gates": [[1,2], [2,3]]}'
    call $bo PUT /weeks/1/my-machine '{"gates": [[1,2], [2,3], [1,2]]}'

    sleep 22
    call $bo POST /weeks/1/machines/ann/attacks '{"marbles": [3, 2, 1]}'     # defeated: 10 points
    call $bo POST /weeks/1/machines/ann/attacks '{"marbles": [30, 20, 10]}'  # a repeat: 0 points
    call $bo GET /weeks/1/machines                                           # how each has fared

    sleep 20
    call $ann GET /weeks/1/results
    call $ann GET /ladder

The last line shows Bo in first place with 90 points: 10 for his attack and 80 for his machine.

## A term
A term is a run of 1 to 52 week numbers with a ladder of its own, which has only their points. These
steps carry on from the week above.

1. Set the term. Its weeks may be past or not set yet, but can't be in another term. So that a child
   can miss a week, only their `best` highest-scoring weeks count. Leave that out to count them all.

       call $lee POST /terms '{"name": "Autumn", "first_week": 1, "last_week": 12, "best": 10}'

2. Set each week as usual. Its own ladder shows who won it, and the term's shows who's ahead, with
   each child's `counted_weeks`. Of two equal weeks, the earlier counts.

       call $ann GET /weeks/1/ladder
       call $ann GET /terms/1/ladder

3. A term can only end once each of its weeks has been judged. To finish early, shorten it first.
   This replaces all four fields, and `best` can't be more than the weeks that are left in it.

       call $lee PUT /terms/1 '{"name": "Autumn", "first_week": 1, "last_week": 1}'

4. End it, and give prizes to its `winners`, who are those in first place with more than 0 points.
   This can't be undone, and a term can't be deleted.

       call $lee POST /terms/1/end

Its ladder is then fixed. A child who joins later isn't on it, and one who's removed later keeps
their row and place, with a null name. A child who's removed *before* the end isn't on it at all, so
end the term before you remove those who are leaving. Once a term has been set, a release from
before terms won't open the data.

## Routes
All but the first two need a token. A failure is `{"error": code, "message": words}`. The lists of
weeks, terms and defeats come 100 at a time: pass a reply's `next` as `?from=`.

| Route | Who | Body, or what it shows |
|-|-|-|
| `GET /healthz` | anyone | Whether the server is up, and its saves aren't failing |
| `POST /login` | anyone | `name`, `password`. The reply has the `token` |
| `POST /logout` | members | |
| `PUT /my-password` | leaders | `old_password`, `password`. The reply has a new `token`, and their others stop working |
| `GET /children`, `POST /children` | leaders | `name`, `password` |
| `PUT /children/:name/password` | leaders | `password` |
| `DELETE /children/:name` | leaders | |
| `POST /weeks`, `PUT /weeks/:number` | leaders | `job`, `closes_at`, and perhaps `judging_at` |
| `PUT /weeks/:number/judging` | leaders | `judging_at`, in the future and after `closes_at`. Works during the attacks too |
| `GET /weeks`, `GET /weeks/:number` | members | The job, its deadlines, its `phase`, and its `term` or null |
| `PUT /weeks/:number/my-machine`, or `DELETE` | children | `gates` |
| `GET /weeks/:number/machines` | members | The machines that the caller may see, and how each has fared (below) |
| `GET /weeks/:number/machines/:builder` | members | One machine's gates |
| `POST /weeks/:number/machines/:builder/replay` | members | `marbles`. Shows each gate at work, and earns nothing |
| `POST /weeks/:number/machines/:builder/attacks` | children | `marbles`. The `outcome` is `defeated`, `repeat` or `survived` |
| `GET /weeks/:number/machines/:builder/defeats` | members | The caller's own defeats of it, and everyone's after the judging |
| `GET /weeks/:number/results` | members | The ranking, and an order that defeats each unsound machine |
| `GET /ladder` | members | Each child's points from all weeks |
| `GET /weeks/:number/ladder` | members | The same for one week, in any phase |
| `POST /terms`, `PUT /terms/:number` | leaders | `name`, `first_week`, `last_week`, and perhaps `best` |
| `GET /terms`, `GET /terms/:number` | members | Those four, whether it has `ended`, and its `winners` |
| `POST /terms/:number/end` | leaders | Fixes the term's ladder for good, once all of its weeks are judged |
| `GET /terms/:number/ladder` | members | Each child's points from their `best` weeks of the term, and their `counted_weeks` |

Each entry in a week's list of machines has its `builder`, `size` and `depth`, and always these too:

| Field | What it shows |
|-|-|
| `my_defeats` | How many of the caller's attacks on it have scored. It's 0 for a leader, and for the caller's own machine |
| `my_points` | What those earned |
| `example` | An order that has defeated it, as the weights that were sent, ready to be a replay's `marbles`. It's null if there's none |

Of several defeats, `example` is the lightest on track 1, then on track 2, and so on. It doesn't say
who sent it. Only attacks that scored count, even if their sender has since been removed. So a repeat
doesn't, even with lighter weights, and nor does the order that the judging gives. **Until the
judging, a child's `example` comes only from their own defeats,** since they could copy a classmate's
for points. A leader's always comes from everyone's, and so does a child's after the judging.

## Looking after the server
### A monitor
Have a monitor watch `GET /healthz`, since deadlines aren't extended for a fault. It gets 503 within
5 seconds of a save failing for a fault of the disk or the data folder, and the log says why. Reads
still work meanwhile. Within 15 seconds of the fault being mended it gets 200 again, with no restart.
**A disk that hangs doesn't count as failing.** Its saves wait and never fail, so `/healthz` stays
at 200.

### Adding and removing leaders
`LEADER_NAME` and `LEADER_PASSWORD` add a leader the first time that each name is given, so a club can
have several. They do so even if the club already has its 500 members. If `LEADER_NAME` is a present
child's name, the server logs a warning and adds nobody, and that name can never be a leader's, even
once the child has been removed.

Only whoever runs the server can remove a leader, even the last one. Restart it with
`REMOVE_LEADER=name`, and then check its log, which has one line like these whenever the setting isn't
empty:

    info: REMOVE_LEADER=lee named a leader, who was removed
    warn: REMOVE_LEADER=ann is a child's name, so nobody was removed
    warn: REMOVE_LEADER=le is nobody's name, so nobody was removed

That frees the leader's place in the club. Their weeks and the children whom they enrolled stay, so
give new passwords to any children whose passwords they may know. The setting can be left in place,
though each later start then warns. A removed leader's name can't be a leader's again, so use a new one
to add them back. If `LEADER_NAME` and `REMOVE_LEADER` give the same new name, the removal wins, and uses
the name up. A leader whose password has got out can change it with `PUT /my-password`.

### Guessed passwords
Wrong passwords are limited by name and address, so a child who keeps guessing can stop a classmate
from logging in there, though not end their session. Give the classmate a new password with
`PUT /children/:name/password`. They can log in again with that, and anyone who guessed right is
logged out. The guessing has to stop first: a new password doesn't clear the limit, so the
child's login may get 429 while it goes on, and may wait half a minute after it ends.

**The same can happen to a leader.** While a child keeps guessing at a leader's password, even the
right one may get 429 from that address, since the server can't tell the two apart. A school's
computers often share one address. There are three ways round it:
- Use a session that the leader already has. Guessing never ends one, so log in before the club meets.
- Log in from another address, such as a phone's mobile connection.
- Have a second leader log in, whose name isn't being guessed at. That works from the same address.

## Backups
**Never change, replace or copy over a running server's files.** It may not notice, and go on
answering that attacks have scored. They're lost, and the next start refuses the data as damaged.
Don't copy *from* them either, since the copy may not be whole.

Run these commands in the folder where you start the server, with the same `DATA` if you set it.

### Making a backup
1. Stop the server with Ctrl-C or SIGTERM, and wait until it has exited.
2. Copy the whole data folder. A backup is named for its time in UTC, and one that still ends in
   `.part` is unfinished.

       backup=backups/$(date -u +%Y%m%dT%H%M%SZ)
       mkdir -p backups && cp -a "${DATA:-data}/." "$backup.part" &&
         sync "$backup.part"/* && mv "$backup.part" "$backup"

3. Start the server again. Keep a copy of the backup on another machine, and keep it private, since
   it has the children's names and the hashes of their passwords, even after they're removed.

### Restoring a backup
1. Stop the server, and wait until it has exited.
2. Put a copy of the backup in place of the whole data folder. The first line picks the newest, so
   change it for an older one. What was there is kept beside it, as `data.replaced-` and the time.

       backup=$(ls -d backups/*Z | tail -n 1)
       data=$(realpath -m "${DATA:-data}") now=$(date -u +%Y%m%dT%H%M%SZ)
       cp -a "$backup" "$data.part-$now" && sync "$data.part-$now"/* &&
         { [ ! -e "$data" ] || mv "$data" "$data.replaced-$now"; } && mv "$data.part-$now" "$data"

3. Start the server again.

**A restore undoes everything since the backup:** machines, attacks and their points, results, weeks,
terms and their endings, and new members. That includes **removals and new passwords**. A removed
child or leader is back, and old passwords work again, as do sessions that have since been ended. So
make those removals and set those passwords again straight away, with `REMOVE_LEADER` for a leader.

**Deadlines that have passed since the backup take effect at once.** As the server starts, building
closes and weeks are judged, on just the machines that the backup has. A deadline that was put off
since the backup is back at its old time. No week can then be reopened.

## What's proved
`stet prove` checks these statements for every possible input, where a test tries only some.

These hold of the stored data, whichever route or job changes it:
- Each machine of a judged week has one result, under its own builder, and there are no others.
  Results never change.
- A machine that's called sound does its job for every order of marbles, of any weights, and so for
  every light-and-heavy pattern. Any other comes with an order that defeats it.
- A result has its machine's size and depth, and that depth is the fewest rounds in which the machine
  can finish. A rank is one more than the number of better sound machines, so the smaller ranks
  ahead, then the shallower, and equal ones tie.
- Two orders count as one attack just when their marbles compare the same way. An attack that has
  scored can't score again, and one is only saved if it defeats another child's machine while
  attacks are open. A child who has ten or more defeats of one machine gets no new one.
- Each new defeat and each result is worth just what the table of points says, and a saved defeat
  is never changed or lost.
- A machine changes only until building closes. Only the child who built it can change it, except
  that a leader can withdraw it if that child is no longer in the club.
- A week never leaves `building` before `closes_at`, or is judged before `judging_at`, by the
  server's clock.
- Once building has closed, all that can change in a week's plan is `judging_at`. Only a leader can
  move it, and only to a time that's still to come. A deadline that has come by the server's clock
  never moves, and a week never goes back a phase, so no move reopens building or attacks.
- Only a leader sets, changes or ends a term. None is ever removed, and no week is in two.
- A term ends only once each of its weeks is judged. After that, neither it nor its saved ladder ever
  changes. That the saved ladder is the one that's shown, and with the right names, is only tested.

The server also checks those rules before it saves each change, though it doesn't judge a sound
machine a second time. One more is checked and not proved: no new defeat takes a child past 19 points
from one machine. The proofs are about changes, so they say nothing of what an older release saved,
which may include up to 100 defeats of one machine by one child.

No request removes a leader or changes another leader's password. Only part of that is proved: no
route lets a member remove themselves, or overrides the account library's check of who may manage
whom. That this check keeps a leader to children's accounts is only tested.

These hold of the code that works out the replies:
- A week's results are shown just when it's judged. They have each saved result once, with its
  builder's name, and the sound ones go by rank.
- Every row of a replay has exactly the marbles that went in, where the gates so far have put them.
  It says truly which gates swapped, and shows a mistake just when the order defeats the machine.
- An attack's `outcome` is true, and its `points` are those that were saved.
- Until building closes, a stored machine can be read only for its builder or a leader.
- Until the judging, a child's list of defeats has only marbles that they sent. The answer to an
  attack, even a refusal, never depends on another child's defeats.
- In the list of machines, `my_defeats` is the number of the caller's saved defeats of that machine in
  that week. Adding up `my_points` is only tested.
- A machine's `example` is the lightest of its saved defeats that the caller may see, and is null only
  if there are none. Until the judging, a child may see only their own.
- Given each child's total, a ladder keeps them all, in order, and only those with more points are
  placed above a child.
- Given a child's score in each week of a term, their points are the total of their `counted_weeks`.
  Those are at most `best` different weeks, in rising order and none worth 0, and no other choice of
  as many adds up to more.
- A leader is refused the ending of a term just when it's unknown, has ended or has a week that isn't
  judged.

Each of those is proved of the code that works the answer out, and not of the whole route. It's only
tested that a route gives that code the right caller, week, machine, marbles, scores and `best`, and
that it puts the answer in the right entry and field of the reply. So a slip there could replay the
wrong machine, or show a child a classmate's `example` early, and no proof would fail.

All the proofs trust the library's store and sign-in. They say nothing of how long a reply takes, or
of a request that fails with a crash, which saves nothing.

## What's only tested
The tests check everything below, but no proof covers it.

**Weeks and requests**
- Valid requests are accepted, and a week does move on once its deadline has come, even one that was
  moved.
- A week's `instructions` and the date of its weekend are right.
- Replies are written as the right JSON, and an attack or a change to a term that has several faults
  gets the right refusal.
- The pages of weeks, terms and defeats have each row once.

**Secrets**
- No other reply hints at a hidden machine or at another child's marbles, as through a page's `next`.
  These tests run the server with and without the secret, and compare what others are sent.
- A child's lists of defeats and machines are as quick however many defeats are hidden from them.

**Points, ladders and terms**
- `my_defeats` and `my_points` agree with the caller's list of defeats, and replaying an `example`
  shows a mistake, even for defeats that an older release saved.
- The ladders' totals are right, and a child's weekly ladders add up to their all-time points, even
  those that an older release saved.
- The earlier of two equal weeks counts, and a term has the right `winners`. Its ladder stays as it
  stood at the end, but for a removed child's name.

**Accounts**
- Only a leader manages accounts, and no request removes a leader or changes another's password.
- Logging out ends just that session. A leader's new password or removal ends all of theirs.
- Removing a child does withdraw their machines from the open weeks, whenever the server stops.
- `LEADER_NAME` adds a leader to a full club, but never under a child's name. A start's log says truly
  what `REMOVE_LEADER` did.
- The three ways round a child's guessing at a leader's password all work.

**The data and its faults**
- Crashes, disk faults and simultaneous attacks lose nothing and score nothing twice.
- A child's requests store nothing but their sessions, machines and defeats.
- Data saved under the old limit of 100 defeats still opens, with all of its points.
- `/healthz` follows a moved data folder, a full disk and failing syncs, and no other refusal.
- The steps for backups run as they're shown here, and a restore undoes what this page says it does.

**Speed**
- A full club that looks at once is served within 10 seconds, and each member gets the reply that
  they'd get alone.

test/one_week.stet plays a week on the built server, and slow/full_club.stet does that with 499
children. Judging 499 of the largest machines takes from a quarter to a half of a second.
test/one_term.stet and slow/full_term.stet do the same for a term of 52 weeks. With 499 children and
over 100,000 defeats, a week's ladder takes about 3 ms, and a term's ladder or its ending about 40.
test/some_attacks.stet and slow/full_attacks.stet time the list of machines. With 499 machines and
over 100,000 defeats in a judged week it takes about 25 ms. If all 500 members ask at one instant,
they take turns, and the last has it after 3 or 4 seconds on four cores, 5 on two, or 10 on one.
With that week alone, the other lists, the results and the ladders reach everyone in under a second.
