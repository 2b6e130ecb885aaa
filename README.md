# Accumulating roller conveyor

This is a TCP server that plays a roller conveyor, so that you can test warehouse control software
without a real line. The line is made of zones, each with a motor and a light beam, joined by merges
and diverts. Callers add cartons, give them exits, and make them slip or vanish. A controller that sees
only the beams queues the cartons without contact, and infers jams, strays and missing cartons from
their timing.

## Running it

Build the server and start it:

    stet build
    tmp/main --listen 127.0.0.1:9000

Then connect with any line-based client, such as `nc 127.0.0.1 9000`. Time stands still until you
`step` or `run` it, so a test that steps gets the same answers every time. Here a carton slips on a
beam, jams, and is delivered after a retry (`>` marks what you type):

    > watch
    ok
    > add in-a 40 east
    ok c1
    > step 1700
    event 1 1600 reached c1 in-a
    ok 1700
    > slip c1 30
    ok
    > step 2000
    event 2 2820 jam c1 in-a
    ok 3700
    > retry in-a
    ok
    > step 9000
    event 3 3900 jam_cleared in-a
    event 4 3900 ready in-a
    event 5 4280 reached c1 a1
    event 6 5480 reached c1 merge
    event 7 6680 reached c1 trunk
    event 8 7880 reached c1 divert
    event 9 9080 reached c1 east1
    event 10 10280 reached c1 east
    event 11 11100 truth left c1 east
    event 12 11100 delivered c1 east
    ok 12700
    > counts
    ok admitted=1 traveling=0 delivered=1 lost=0 strays=0

All callers share one line, which is kept only in memory. When the server restarts, the line is empty,
and the time, the event numbers and the carton names start again. There is no sign-in, so listen only
where you trust the callers.

If the server can't start, it says why on standard error. It exits with 2 for a missing or bad option,
and with 1 for any other failure. To make a build for shipping, run `stet release`, which takes some
minutes to check the proofs and writes out/main.

## The line

The line is [layouts/demo.txt](layouts/demo.txt) unless you pass `--layout FILE`. Each row of that
file has a zone's name, its length (20 to 1000 cm) and the zones that it feeds, which have to come
later in the file. A zone that nothing feeds is an entry, and one that feeds nothing is an exit. A
line may have 1000 zones. Rollers run at 0.5 m/s, or 1 cm in a tick of 20 ms, and each beam is at the
end of its zone. Other callers wait while a step runs. With hundreds of very wide diverts, one step
can take several seconds and a few hundred MB.

A *load* is a carton or a *stray*, which is anything that blocks a beam unannounced. A load is
*released* into a zone only when that is believed clear. It *occupies* the zone from then until its
tail has passed the zone's beam. It's *due* when the rollers have turned far enough for it to reach a
beam or to clear it, and *overdue* 20 cm later.

## Commands

Each command is a line. Its reply is a line that begins with `ok` or `error CODE`, after any rows.

| Command | What it does |
|-|-|
| `add ENTRY CM [EXIT]` | Admits a carton of 10 to 300 cm, and replies with its name, as in `ok c1` |
| `assign CARTON EXIT` | Sets or changes its exit. Until it has one, it waits at the first divert, or overflows |
| `hold ZONE`, `resume ZONE` | Stops a zone from releasing cartons, so that they queue, or lets it again |
| `disable ZONE`, `enable ZONE` | Switches a zone's motor off at once, or gives it back to the controller |
| `overflow DIVERT EXIT MS` | Sets a divert's overflow exit, and a wait of 20 to 60000 ms, in multiples of 20 |
| `overflow DIVERT off` | Removes any that it has |
| `retry ZONE` | Starts the motors under the carton that is jammed there |
| `slip CARTON CM` | Keeps it still while the rollers turn that far. 0 gives it its grip back |
| `vanish CARTON` | Lifts it off the line, and doesn't tell the controller |
| `drop ZONE CM` | Sets an unannounced carton on a zone's beam, and replies as in `ok d1` |
| `step MS` | Lets up to 60000 ms pass, in multiples of 20, and replies with the line's time |
| `run`, `pause` | Starts or stops real time, and replies with the line's time |
| `watch [NUMBER]` | Sends events from now on, or from that one. The last 200,000 are kept |
| `layout` | Lists the zones and what they feed |
| `zones` | Lists each zone's beam, motor and jam, the loads that occupy it (`holds=`, from the front), and any `sweeping`, `held`, `disabled`, `overflow=EXIT wait=MS` and `full=A,B` |
| `cartons` | Lists the traveling cartons, and the zones that each occupies |
| `counts` | Counts the cartons admitted, traveling, delivered and lost, and the strays found |
| `truth` | Lists what is really on the line, and how far each front is into its last zone |

A refused command changes nothing. The codes are `bad_arguments`, `bad_length`, `bad_time`,
`no_such_zone`, `no_such_carton`, `no_such_event`, `not_an_entry`, `not_a_divert`, `not_an_exit`,
`unreachable`, `not_jammed`, `not_paused`, `occupied` (the entry isn't believed clear), `no_room` (the
carton really doesn't fit) and `too_many_cartons` (5000 are on the line).

The connection is closed after `unknown_command`, `line_too_long` (over 256 bytes), `server_full` and
`fell_behind` (a watcher missed events). A caller that is silent for a minute is disconnected, unless
it's watching. A watcher has to keep its sending side open, or it's disconnected at once. Any caller
is reset if it reads nothing for a minute while output is waiting, and so is one that reads very slowly.

## Events

An event is `event NUMBER MS WHAT`. A watcher gets the events of its own command before the reply.
The `truth` events are numbered along with the controller's.

| What | Means |
|-|-|
| `reached c1 ZONE` | Its front has reached the zone's beam |
| `delivered c1 EXIT` | Its tail has passed the exit's beam |
| `ready ENTRY` | The entry is believed clear again |
| `missing c1 ZONE` | It left a beam too soon or between ticks, or is on no beam and over 20 cm late at a clear one. It's counted as lost |
| `jam c1 ZONE` | It's over 20 cm late and still on this beam. Its motors stop |
| `jam_cleared ZONE` | The jammed zone's beam has cleared |
| `stray s1 ZONE` | A beam was blocked between ticks, or with nothing due. The stray goes straight on |
| `ejected s1 EXIT` | A stray has left the line |
| `needs_exit c1 DIVERT` | It has no exit, and was admitted or released into a divert that has an overflow |
| `lane_full DIVERT BRANCH` | A carton has waited for this branch as long as the overflow allows |
| `lane_free DIVERT BRANCH` | The full branch is believed clear again |
| `rerouted c1 DIVERT EXIT was=OLD` | It was released toward the overflow, which is now its exit. There's no `was=` if it had none |
| `truth left c1 EXIT`, `truth contact c2 c1` | What really happened, which the controller isn't told |

## Strays and sweeps

A stray hides its beam from any load that is on its way there:

- While the stray blocks the beam, the load isn't reported missing for being late, and keeps the zone.
- Each time that beam clears, however the stray went, the load has its whole time again. It's overdue
  once the zone's rollers have turned a further zone's length and 20 cm, so one that has really gone
  is reported later. The earliest that it can be recognized at the beam stays as it was.
- A load that is overdue while still on the beam behind is jammed there, and the stray's going doesn't
  restart it. One that leaves a beam too soon, or is lifted off one, is still missing at once.
- A carton that passes the beam within 1 cm of the stray can't be seen, so it's still lost. That
  happens if it has run up against a stuck stray that then moves on, so lift such a stray off.

Beams can't tell a load that slips from one that has gone. So when one is reported missing for being
late at a zone's clear beam, that zone is *swept*:

- Its motor runs on, and it isn't believed clear, until its beam is blocked or its rollers have turned
  a further 200 cm.
- Whatever blocks the beam is a stray, even in the sweep's last tick. The carton stays counted as lost.
- If nothing comes, the sweep ends, and any `ready` or `lane_free` comes then.
- `disable` pauses a sweep until `enable`. `hold` doesn't affect it.
- A load that is missing because it left a beam too soon, or was lifted off one, starts no sweep.

So if the only fault is one slip of up to 220 cm, and jams are retried, no cartons touch and no other
is lost. A carton that slips further may be left unseen, and those that follow may run into it and be
lost, one after another. Control software can `disable` a zone where cartons keep going missing.

Beams can be fooled in other ways too, as on a real line. If the rollers bring an unseen carton to a
beam when another is due there, it's taken for that one. Two loads that touch, or are 1 cm apart,
look like one. So a carton may really leave by the wrong exit, or be reported delivered when a lost one
left in its place. `truth` shows the difference. Only it and its events, `slip`, `vanish`, `drop`,
`no_room` and `too_many_cartons` speak of the real line.

## Diverts and overflows

A carton that can't leave a divert stops everything behind it, unless the divert has an overflow.

- Of the branches that lead to a carton's exit and aren't full, its *branch* is the first listed that
  isn't disabled, or the first of them if they all are. That goes for any divert. It waits for that
  one even if it's busy or held, and the zones beyond don't count.
- Its wait starts when it reaches the divert's beam, even if the overflow is set later. It starts
  again whenever its branch changes or is believed clear, and stays at zero while the divert is held,
  or a jam or a disabled zone stops the carton.
- Where there's an overflow, a branch is *full* once a carton has waited MS for it, unless it clears
  in that very tick. It stays full, for that divert alone and even after `off`, until it's next
  believed clear.
- There, a carton is due to overflow if every branch to its exit is full, or if it has no exit and
  has waited MS. It then wants a branch to the overflow exit, which is chosen in the same way.
- It's rerouted only as it's released, and until then goes its own way if that opens. Afterwards it
  may be assigned or rerouted again, and counts as delivered when it arrives.
- A stray still goes straight on, and never makes a branch full.

## Disabled zones

A technician may switch one zone off while the rest of the line runs. That isn't a fault. `disable`
and `enable` reply `ok` whatever is in the zone, and also if it was already so. While it's disabled:

- A load that occupies it stays just where it is, and goes on from there after `enable`. The motors of
  its other zones stop too, and it isn't released from any of them.
- It's never believed clear. So cartons queue behind it, `add` there gets `occupied`, and as a branch
  it can become full. If it's clear when enabled, any `ready` or `lane_free` comes then.
- A carton that is yet to be released goes round it, if the divert has another branch to the same exit
  that is neither disabled nor full. A stray still goes straight on.
- Its beam still works, so a carton that is dropped on it or lifted off it is noticed at once. One that
  vanishes between beams is reported missing only after `enable`, when its time has run out.
- `hold`, `resume`, `retry` and `overflow` are accepted, and don't enable it. Nor does `enable` lift a
  hold.

## What is proved

These rules are proved of the controller, for any layout and any readings of the beams. They're about
what it believes and reports, and faults can make it believe wrongly.

- A carton is admitted or released only into a zone that is believed clear. A zone that is blocked,
  occupied, disabled or being swept never is. Nothing is released from a held or disabled zone.
- A traveling carton occupies an unbroken run of zones, and shares none with another carton. It keeps
  each one until it has reached that zone's beam and the beam has cleared.
- Every admitted carton is counted once, as traveling, delivered or lost. One that stops traveling is
  reported once, as `delivered` or `missing`.
- A carton is delivered only as an exit's beam clears, after the rollers have turned far enough to
  carry it past. If it has an exit, it's delivered nowhere else.
- A carton's exit changes only by `assign`, or with one `rerouted` as a divert releases it toward its
  overflow. It's never rerouted while a branch to its own exit is believed clear.
- A jam stays latched until its beam clears. No motor runs under a load that a jam has stopped.
- No motor runs in a disabled zone, or under a load that occupies one.
- An overdue carton is reported as jammed or missing, unless a stray blocks the beam ahead of it. A
  load is missing only if it's overdue at a clear beam, or left a beam when the rollers couldn't have
  carried it past.
- A zone is swept just when a load is missing for being late there. The sweep lasts until the beam is
  blocked or the rollers have turned 200 cm.
- A carton on a beam is released at once, unless a hold, a jam or a disabled zone stops it, or it's
  waiting for an exit, the next zone or a full branch. Where some branches to its exit are neither
  disabled nor full, it waits for a branch only while one of those isn't believed clear.
- The answers to `zones`, `cartons` and `counts`, and whether `assign`, `hold`, `resume`, `disable`,
  `enable`, `retry` and `overflow` are refused, depend on the controller and not on the real line.

## What is only tested

- It's only tested that the controller's beliefs match the real cartons, and that those move as they
  should. In long random shifts with no fault, no cartons touch and each reaches its exit. With one
  slip of up to 220 cm at a time, no cartons touch and no other is lost. With any faults, an operator
  can empty the line.
- So are taking turns at a merge, the timing of waits at a divert, how long a branch stays full, and
  the events `ready`, `needs_exit`, `lane_full` and `lane_free`.
- So are a stray's zones and its time, that a late carton on a beam is jammed and not missing, and what
  `retry` does to a load's timing. The proved rules about late and early cartons rely on that timing.
- So is all that lies between a caller and the controller: reading commands, keeping and sending
  events, real time, the limits, and that every `step` gets its reply.
- So is that nothing about the real line leaks into what the controller is given, or into its events.

It isn't proved that nothing panics. If one of the program's own checks fails, the command is undone
and its connection ends, or a running line is paused.

`stet prove --thorough` checks the proofs, and `stet test --thorough --scripts` runs the tests.
[AGENTS.md](AGENTS.md) is a map of the code, and [NOTES.md](NOTES.md) has the finer rules.
