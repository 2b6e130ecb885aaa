# Accumulating roller conveyor

A TCP server that plays a roller conveyor, for testing warehouse control software. The line is made
of zones, each with a motor and a light beam, joined by merges and diverts. Callers add cartons, give
them exits, and make them slip or vanish. A controller that sees only the beams queues the cartons
without contact, and infers jams, strays and missing cartons from their timing.

## Running it

    stet release
    out/main --listen 127.0.0.1:9000

Connect with any line-based client. Time stands still until you `step` or `run` it, so a test that
steps gets the same answers every time. Here a carton slips on a beam (`>` marks what you type):

    > watch
    ok
    > add in-a 40 east
    ok c1
    > step 1700
    event 1 1600 reached c1 in-a
    ok 1700
    > slip c1 30
    ok
    > step 2000
    event 2 2820 jam c1 in-a
    ok 3700
    > retry in-a
    ok
    > step 9000
    event 3 3900 jam_cleared in-a
    event 4 3900 ready in-a
    event 5 4280 reached c1 a1
    event 6 5480 reached c1 merge
    event 7 6680 reached c1 trunk
    event 8 7880 reached c1 divert
    event 9 9080 reached c1 east1
    event 10 10280 reached c1 east
    event 11 11100 truth left c1 east
    event 12 11100 delivered c1 east
    ok 12700
    > counts
    ok admitted=1 traveling=0 delivered=1 lost=0 strays=0

All callers share one line, which is kept in memory. There is no sign-in, so listen only where you
trust the callers.

The line is [layouts/demo.txt](layouts/demo.txt) unless you pass `--layout FILE`. Each row of that
file has a zone's name, its length (20 to 1000 cm) and the zones that it feeds, which have to come
later in the file. A zone that nothing feeds is an entry, and one that feeds nothing is an exit. A
line may have 1000 zones. Rollers run at 0.5 m/s, or 1 cm in a tick of 20 ms, and each beam is at the
end of its zone. Other callers wait while a step runs. With hundreds of very wide diverts, one step
can take several seconds and a few hundred MB.

## Commands

Each command is a line. Its reply is a line that begins with `ok` or `error CODE`, after any rows.

| Command | What it does |
|-|-|
| `add ENTRY CM [EXIT]` | Admits a carton of 10 to 300 cm, and replies with its name, as in `ok c1` |
| `assign CARTON EXIT` | Sets or changes its exit. Until it has one, it waits at the first divert, or overflows |
| `hold ZONE`, `resume ZONE` | Stops a zone from releasing cartons, so that they queue, or lets it again |
| `disable ZONE`, `enable ZONE` | Switches a zone's motor off at once, or gives it back to the controller |
| `overflow DIVERT EXIT MS` | Sets a divert's overflow exit, and a wait of 20 to 60000 ms, in multiples of 20 |
| `overflow DIVERT off` | Removes any that it has |
| `retry ZONE` | Starts the motors under the carton that is jammed there |
| `slip CARTON CM` | Keeps it still while the rollers turn that far. 0 gives it its grip back |
| `vanish CARTON` | Lifts it off the line, and doesn't tell the controller |
| `drop ZONE CM` | Sets an unannounced carton on a zone's beam, and replies as in `ok d1` |
| `step MS` | Lets up to 60000 ms pass, in multiples of 20, and replies with the line's time |
| `run`, `pause` | Starts or stops real time, and replies with the line's time |
| `watch [NUMBER]` | Sends events from now on, or from that one. The last 200,000 are kept |
| `layout` | Lists the zones and what they feed |
| `zones` | Lists each zone's beam, motor and jam, what holds it, and any `sweeping`, `held`, `disabled`, `overflow=EXIT wait=MS` and `full=A,B` |
| `cartons` | Lists the traveling cartons, and the zones that each holds |
| `counts` | Counts the cartons admitted, traveling, delivered and lost, and the strays found |
| `truth` | Lists what is really on the line, and how far each front is into its last zone |

A refused command changes nothing. The codes are `bad_arguments`, `bad_length`, `bad_time`,
`no_such_zone`, `no_such_carton`, `no_such_event`, `not_an_entry`, `not_a_divert`, `not_an_exit`,
`unreachable`, `not_jammed`, `not_paused`, `occupied` (the entry isn't believed clear), `no_room` (the
carton really doesn't fit) and `too_many_cartons` (5000 are on the line). The connection is closed
after `unknown_command`, `line_too_long`, `server_full` and `fell_behind` (a watcher missed events).

## Events

An event is `event NUMBER MS WHAT`. A watcher gets the events of its own command before the reply.

| What | Means |
|-|-|
| `reached c1 ZONE` | Its front has reached the zone's beam |
| `delivered c1 EXIT` | Its tail has passed the exit's beam |
| `ready ENTRY` | The entry is believed clear again |
| `missing c1 ZONE` | It left a beam too soon or between ticks, or is on no beam and over 20 cm late at a clear one. It's counted as lost |
| `jam c1 ZONE` | It's over 20 cm late and still on this beam. Its motors stop |
| `jam_cleared ZONE` | The jammed zone's beam has cleared |
| `stray s1 ZONE` | A beam was blocked between ticks, or with nothing due. The stray goes straight on |
| `ejected s1 EXIT` | A stray has left the line |
| `needs_exit c1 DIVERT` | It has no exit, and was admitted or released into a divert that has an overflow |
| `lane_full DIVERT BRANCH` | A carton has waited for this branch as long as the overflow allows |
| `lane_free DIVERT BRANCH` | The full branch is believed clear again |
| `rerouted c1 DIVERT EXIT was=OLD` | It was released toward the overflow, which is now its exit. There's no `was=` if it had none |
| `truth left c1 EXIT`, `truth contact c2 c1` | What really happened, which the controller isn't told |

A stray hides its beam from any *load*, a carton or another stray, that is on its way there:

- While the stray blocks the beam, the load isn't reported missing for being late, and keeps the zone.
- Each time that beam clears, however the stray went, the load has its whole time again. It's overdue
  once the zone's rollers have turned a further zone's length and 20 cm, so one that has really gone
  is reported later. The earliest that it can be recognized at the beam stays as it was.
- A load that is overdue while still on the beam behind is jammed there, and the stray's going doesn't
  restart it. One that leaves a beam too soon, or is lifted off one, is still missing at once.
- A carton that passes the beam within 1 cm of the stray can't be seen, so it's still lost. That
  happens if it has run up against a stuck stray that then moves on, so lift such a stray off.

Beams can't tell a load that slips from one that has gone. So when one is reported missing for being
late at a zone's clear beam, that zone is *swept*:

- Its motor runs on, and it isn't believed clear, until its beam is blocked or its rollers have turned
  a further 200 cm.
- Whatever blocks the beam is a stray, even in the sweep's last tick. The carton stays counted as lost.
- If nothing comes, the sweep ends, and any `ready` or `lane_free` comes then.
- `disable` pauses a sweep until `enable`. `hold` doesn't affect it.
- A load that is missing because it left a beam too soon, or was lifted off one, starts no sweep.

So if the only fault is one slip of up to 220 cm, and jams are retried, no cartons touch and no other
is lost. A carton that slips further may be left unseen, and those that follow may run into it and be
lost, one after another. Control software can `disable` a zone where cartons keep going missing.

Beams can be fooled in other ways too, as on a real line. If the rollers bring an unseen carton to a
beam when another is due there, it's taken for that one. Two loads that touch, or are 1 cm apart,
look like one. `truth` shows the difference.

## Overflows

A carton that can't leave a divert stops everything behind it, unless the divert has an overflow.

- Of the branches that lead to a carton's exit and aren't full, its *branch* is the first listed that
  isn't disabled, or the first of them if they all are. That goes for any divert. It waits for that
  one even if it's busy or held, and the zones beyond don't count.
- Its wait starts when it reaches the divert's beam, even if the overflow is set later. It starts
  again whenever its branch changes or is believed clear, and stays at zero while the divert is held,
  or a jam or a disabled zone stops the carton.
- Where there's an overflow, a branch is *full* once a carton has waited MS for it, unless it clears
  in that very tick. It stays full, for that divert alone and even after `off`, until it's next
  believed clear.
- There, a carton is due to overflow if every branch to its exit is full, or if it has no exit and
  has waited MS. It then wants a branch to the overflow exit, which is chosen in the same way.
- It's rerouted only as it's released, and until then goes its own way if that opens. Afterwards it
  may be assigned or rerouted again, and counts as delivered when it arrives.
- A stray still goes straight on, and never makes a branch full.

## Disabled zones

A technician may switch one zone off while the rest of the line runs. That isn't a fault. `disable`
and `enable` reply `ok` whatever is in the zone, and also if it was already so. While it's disabled:

- A load that holds it stays just where it is, and goes on from there after `enable`. The motors of
  its other zones stop too, and it isn't released from any of them.
- It's never believed clear. So cartons queue behind it, `add` there gets `occupied`, and as a branch
  it can become full. If it's clear when enabled, any `ready` or `lane_free` comes then.
- A carton that is yet to be released goes round it, if the divert has another branch to the same exit
  that is neither disabled nor full. A stray still goes straight on.
- Its beam still works, so `drop` and `vanish` are noticed as ever.
- `hold`, `resume`, `retry` and `overflow` are accepted, and don't enable it. Nor does `enable` lift a
  hold.

## What's proved and what's tested

These are proved of the controller, for any layout and any readings of the beams. They're about what
it believes. That its beliefs match the real cartons is only tested, and faults can fool it. A carton
may then really leave by the wrong exit, or be reported delivered when a lost one left in its place.
Reading each command, passing it to the controller, and keeping and sending the events are also only
tested.

**Zones**

- A carton is admitted or released only into a zone that is believed clear, and is never released
  from a held or disabled zone. A zone whose beam is blocked is never believed clear.
- No load is admitted or released into a disabled zone.
- `hold` and `resume` set whether their zone is held, and no other.
- `disable` and `enable` set whether their zone is disabled, and no other command or tick changes that.
- A traveling carton keeps each zone from when it's admitted or released into it until it has
  reached that zone's beam and the beam has cleared.
- A traveling carton holds at least one zone, with no gap from its tail to its front, and no two
  cartons hold the same zone. One that is delivered or lost holds none.

**Counts**

- The cartons admitted always equal those traveling, delivered and lost, and one that was delivered
  or lost never travels again.
- Each carton that stops traveling gets one `delivered` or `missing` event, no other carton gets
  either, and the two counts grow by the number of each.
- A carton is delivered only in a tick in which an exit's beam clears, once the rollers have turned
  far enough to carry it past. So lifting one off that beam never counts as a delivery.

**Routes**

- A load is released only into a zone that its own feeds, and is only driven toward that zone.
- If a carton has an exit, every zone that it holds leads there, and it's delivered nowhere else.
  Waiting at a divert for an exit, and which branch to it a carton takes, are tested.
- If a divert has branches to a carton's exit that are neither disabled nor full, a carton that is
  free to go waits only while one of those isn't believed clear. The same goes for the overflow exit,
  once it's due there.
- A carton's exit changes only by `assign`, or with exactly one `rerouted` event as a divert releases
  it toward that divert's overflow exit. The event names the old exit and the new.
- A carton is never rerouted while a branch to its own exit is believed clear, even one that another
  load takes in the same moment.
- A branch becomes full only at a divert that has an overflow, and after every command and tick, no
  full branch is believed clear. That it stays full until then, the timing of waits, and the events
  `lane_full`, `lane_free` and `needs_exit` are only tested.

**Motors,** after every command and tick

- A zone doesn't drive the load on its beam unless that has been released, and any zone that it's
  going into is running too.
- No motor runs in any zone that a load holds while a jam has stopped it.
- No motor runs in a disabled zone, or in any other zone of a load that holds one.

**Jams and losses**

- A carton is *due* when its zone's rollers have turned far enough for it to reach the beam, or to
  clear it, and *overdue* 20 cm later.
- An overdue carton is reported as jammed and stopped, or else as missing, unless it has left the
  beam behind and a stray blocks the one ahead. That it's a jam whenever the carton is still on a beam
  is only tested.
- A load that is overdue while still on the beam behind is jammed there, even if it's a stray and
  another blocks the beam ahead.
- A load is reported missing only if it left a beam when the rollers couldn't have carried it past,
  or is overdue at a clear beam. So it's never lost for being late while a stray blocks that beam, or
  as the stray goes.
- A carton gets more time only from `retry`, or when the beam that it's heading for clears. That
  beam's clearing gives it the zone's length and 20 cm, and doesn't change when it's due.
- A carton that isn't overdue or already jammed, and clears a beam only when the rollers could have
  carried it past, doesn't become jammed or lost.
- When a beam becomes blocked, a traveling carton is taken to have reached it if, and only if, it's
  due there and the zone's rollers have just turned.
- A jam stays latched for as long as its beam is blocked, and no longer. Until then, only `retry`
  restarts the load on that beam.
- `retry` is accepted just where a jam is latched, and leaves every other load's jam and deadline as
  they were. It lifts its own load's stop, but that the load then has time to move is only tested.
  That it leaves the load due at the same point isn't proved, and the rules above rely on that.

**Sweeps**

- A zone is swept when a load is reported missing for being late there, and at no other time.
- The sweep lasts until the beam is blocked or the rollers have turned 200 cm, and no longer.
- Meanwhile nothing is admitted or released into the zone, and its motor runs unless it's disabled.
- That this really finds a carton that has slipped, and when `ready` comes, are only tested.

**Progress**

- The controller admits a carton whenever the entry is believed clear and leads to its exit, though
  `add` is still refused if there's really no room.
- A carton on a beam is released at once, unless its zone is held, its own jam has stopped it, it
  holds a disabled zone, or it's waiting for an exit or for the next zone or a full branch to clear.
- A motor runs whenever it has a load to bring to a clear beam, or to pass out of an exit or into a
  running zone, unless a jam or a disabled zone has stopped a load in its zone.
- For a stray, and the motors under one, those two rules are proved only while no jam or disabled zone
  has stopped anything on the line.
- That every carton gets its turn at a merge, and arrives in the end, is only tested.

The rest is tested: the movement of cartons, how much time a `retry` gives, a stray's zones and how
much time it has, the other events, real time and the protocol with its limits. Long random shifts on
random lines compare the controller with what really happened, and its diverts with a plain model of
the rules for overflows. They disable and enable zones as they go. With no fault, or a slip of up to
20 cm, no cartons touch, no fault is reported and each reaches its exit. With slips of up to 220 cm,
one at a time, no cartons touch, no other is lost, and an entry that is ready has room. If strays
stick and are lifted off, each carton still reaches its exit. With any faults, nothing moves in a
disabled zone, and an operator can empty the line. That every `step` gets its reply is tested on the
widest lines, and with watchers that step at once or stop reading.

That nothing panics isn't proved. Indexes, sums and the controller's assumptions are checked at run
time, and a failed check undoes the command and ends its connection, or pauses a running line.

**What the controller knows**

What it reports depends only on its beams, its motors and what callers told it. `truth` and its
events, `slip`, `vanish`, `drop`, `no_room` and `too_many_cartons` speak of the real line, and the
events' numbers count the truth's events too.

- The compiler refuses an import of the plant in src/control, which has the controller and the
  wording of its answers.
- It's proved that the rows of `zones`, `cartons` and `counts`, and whether and why `assign`, `hold`,
  `resume`, `disable`, `enable`, `retry` and `overflow` are refused, depend on the controller and not
  on what's really on the line.
- That nothing leaks into what the controller is given, into its events, or into a reply as it's
  sent, is only tested. In random sessions with faults, the server has to say just what a controller
  does that is given only the beams and the commands.
