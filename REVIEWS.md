# Reviews

## 2027-01-06, at d3ae085

One bug, and only on a very wide line. I found none on a line of an ordinary shape.

### What I tried

All of it was on the built server, over TCP.

- About 5,600 random sessions on random lines, with holds, disabled zones, overflows and each kind of
  fault. They compared events with `truth`, and ended by emptying the line. None failed.
- Numbers at and past their limits, lines of 256 and 257 bytes, tabs, CRLF, bad UTF-8, a command cut
  short and one split by an event. Layouts that are empty, cut short, or have a BOM or a zone `off`.
- Eight callers at once, 80,000 commands sent without waiting, real time, and a restart while running.
- 1000 zones as a chain, as a sorter with 999 cartons queued, and as hundreds of wide diverts.

### Bugs

**1. An allowed `step` runs out of memory, and its caller is cut off with no reply.**

The layout has 920 zones of 20 cm, in 1,001,610 bytes, so it's within both limits:

    n = 450  # Python
    for i in range(n): print(f"d{i} 20", *(f"b{j}" for j in range(n)))
    for j in range(n): print(f"b{j} 20", *(f"x{(j + k) % 20}" for k in range(20)))
    for k in range(20): print(f"x{k} 20")

- Input: `watch`. For each branch, `hold bJ` and `drop bJ 10`. For each divert, `overflow dI x0 20`
  and `add dI 10 x0`. Then `step 60000`, `resume bJ` for each branch, and `step 60000` again.
- Right answer: the step's events and `ok 120000`. README.md allows a step of 60000 ms, and NOTES.md
  says that if overflows make over 200,000 events in one step, they're all kept. Six of `step 10000`
  do get there, with 336,520 events.
- What it did: it closed the connection with no events, `ok` or `error`, and logged
  `task stopped: Memory (its limit is 65536 KB, ...)`. The time stayed at 60000, and the same step
  failed again from a new connection. With `n = 400` it works, with 269,826 events.

### For the owner to decide

README.md or NOTES.md allows each of these, but they could hurt a user. I saw each one, on the demo
line unless another is given.

1. **Disabling a zone can stop the other line at a merge.** `add in-a 40 east`, `step 2800`,
   `disable a1`, `add in-b 40 west`, `step 60000`. c1 is still wholly in `a1` but keeps `merge`, so c2
   waits in `b1`. The ticket says that cartons that don't need the zone carry on.
2. **A disabled branch can stop a divert though another way is clear.** The rows are `f 60 p q o`,
   `p 60 dock`, `q 60 dock`, `dock 60` and `o 60`. After `disable p`, `add f 10 dock`, `step 60000`,
   c1 is still in `f` and `q` is empty. Even an overflow doesn't help a carton with no exit: after
   `overflow f dock 20`, `disable p`, `add f 10`, it waits just the same, and no `lane_full` says why.
3. **One stray stops a divert whose straight branch is disabled.** `overflow divert west 2000`,
   `disable reject`, `drop trunk 20`, `add in-a 40 east`, `step 60000`. c1 waits in `trunk` behind s1,
   and no event reports the standstill.
4. **A stray's small slip loses a sound carton.** `add in-a 20 east`, `step 2400`, `drop a1 10`,
   `slip d1 10`, `step 30000`. c1 is counted lost, and really leaves by `reject`. README.md says to
   lift such a stray off, but it never jams, so nothing tells an operator that it's stuck.
5. **An entry is reported ready but takes nothing.** `add in-a 100 east`, `slip c1 21`, `step 60000`
   brings `missing c1 in-a` and `ready in-a`. `add` then gets `no_room` and `retry` gets `not_jammed`,
   so only `vanish c1` can open the entry.
6. **A carton lifted off between beams in a disabled zone is traveling until `enable`.**
   `add in-a 20 east`, `step 2100`, `disable a1`, `vanish c1`, `step 60000`, and `cartons` still lists
   c1. The ticket and README.md say that `vanish` is noticed as ever.
7. **A watcher that reads as fast as it can may still get `fell_behind`.** On a chain of 1000 zones of
   20 cm, another caller dropped 500 strays and sent ten of `step 60000` without waiting, three times.
8. **A carton that was lifted off can be reported delivered.** `add in-a 10 east`, `step 2100`,
   `slip c1 80`, `step 1100`, `add in-a 10 west`, `step 1840`, `vanish c2`, `step 30000` brings
   `truth left c1 west` and `delivered c2 west`. That follows from the decision that a lost carton may
   be taken for another, but rule 10 in NOTES.md says "never", with no exception.

## 2027-01-07, at 1728194

No new bug. The code hasn't changed since the review above, and its bug is still there, in the release
build too. I looked at connections, long runs, and what one fault does to the other cartons.

### What I tried

All of it was on the built server, over TCP.

- 12,000 random sessions, on lines with zones of up to 1000 cm, whose faults should harm no other
  carton: strays dropped with room to spare, cartons lifted off, and slips on a beam that are retried.
  Every other carton reached its exit untouched. A third were on the release build.
- Each of those again, with its steps cut in two and refused commands put in, and a session in real
  time again by steps. The events were the same.
- 12,000 sessions with at most one fault, such as a slip between beams. `retry` was always enough to
  get the line going, and no delivery was false. Sound cartons were lost, as in case 1 below.
- Callers that are silent, read slowly, close one side or reset. 5000 watchers in real time, 300 that
  replay the log at once, and a server that is suspended for two minutes while running.
- 300,000 cartons on one connection, 4 million events, and `watch` at each end of those that are kept.
  Memory stayed level. On lines of 1 MB with all their diverts waiting, a step took up to 2.5 s.
- Layouts through a link or a pipe, or that are a folder, endless, in Latin-1 or have only CRs.

### For the owner to decide

The documents allow each of these, or don't speak of it. I saw each one, on the demo line unless
another is given.

1. **One slip between beams can send the next carton to `reject`.** `add in-a 20 east`, `step 2100`,
   `slip c1 70`, `step 2000`, `add in-a 40 west`, `step 30000`. c2 runs into the lost c1, both leave as
   one stray, and `counts` has `lost=2`. Nothing jams. In busy traffic, 124 of 2001 slips of 21 to 199 cm
   lost a sound carton.
2. **A stuck carton that is lost swallows those that follow, until its zone is full.**
   `add in-a 10 east`, `step 2700`, `slip c1 1000`, `step 1000`, then four times `add in-a 10 west`,
   `step 4000`. All five are reported missing at `a1`, which is still believed clear. Only the sixth
   jams. Should a zone take cartons after several in a row have gone missing there?
3. **A watcher that comes back after a restart silently misses events.** It has seen events 1 to 3.
   The server restarts, and another caller sends `add in-b 10 west`, `step 20000`. `watch 4` then
   skips the new 1 to 3, and tells of a different c1. No reply names the run that a number is from.
4. **A watcher that closes its sending side is disconnected at once.** Send `watch`,
   `add in-a 40 east` and `run`, and then shut down writing, as a piped client may. It gets the three
   replies and no events, and the line runs on. README.md doesn't say to keep that side open.
5. **A watcher that reads slowly is reset as if it read nothing.** On a chain of 1000 zones, one sent
   `watch 1` with about 140,000 events kept, and read 500 bytes every half second. It was reset after
   two minutes, with no `fell_behind`. That's the listener's timeout, but NOTES.md gives it only for one
   that "reads nothing for a minute".
