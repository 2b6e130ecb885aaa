# Accumulating roller conveyor

A TCP server that plays a roller conveyor, for testing warehouse control software. The line is made
of zones, each with a motor and a light beam, joined by merges and diverts. Callers add cartons, give
them exits, and make them slip or vanish. A controller that sees only the beams queues the cartons
without contact, and infers jams, strays and missing cartons from their timing.

## Running it

    stet release
    out/main --listen 127.0.0.1:9000

Connect with any line-based client. Time stands still until you `step` or `run` it, so a test that
steps gets the same answers every time. Here a carton slips on a beam (`>` marks what you type):

    > watch
    ok
    > add in-a 40 east
    ok c1
    > step 1700
    event 1 1600 reached c1 in-a
    ok 1700
    > slip c1 30
    ok
    > step 2000
    event 2 2820 jam c1 in-a
    ok 3700
    > retry in-a
    ok
    > step 9000
    event 3 3900 jam_cleared in-a
    event 4 3900 ready in-a
    event 5 4280 reached c1 a1
    event 6 5480 reached c1 merge
    event 7 6680 reached c1 trunk
    event 8 7880 reached c1 divert
    event 9 9080 reached c1 east1
    event 10 10280 reached c1 east
    event 11 11100 truth left c1 east
    event 12 11100 delivered c1 east
    ok 12700
    > counts
    ok admitted=1 traveling=0 delivered=1 lost=0 strays=0

All callers share one line, which is kept in memory. There is no sign-in, so listen only where you
trust the callers.

The line is [layouts/demo.txt](layouts/demo.txt) unless you pass `--layout FILE`. Each row of that
file has a zone's name, its length (20 to 1000 cm) and the zones that it feeds, which have to come
later in the file. A zone that nothing feeds is an entry, and one that feeds nothing is an exit. A
line may have 1000 zones. Rollers run at 0.5 m/s, or 1 cm in a tick of 20 ms, and each beam is at the
end of its zone.

## Commands

Each command is a line. Its reply is a line that begins with `ok` or `error CODE`, after any rows.

| Command | What it does |
|-|-|
| `add ENTRY CM [EXIT]` | Admits a carton of 10 to 300 cm, and replies with its name, as in `ok c1` |
| `assign CARTON EXIT` | Sets or changes its exit. Until it has one, it waits at the first divert |
| `hold ZONE`, `resume ZONE` | Stops a zone from releasing cartons, so that they queue, or lets it again |
| `retry ZONE` | Starts the motors under the carton that is jammed there |
| `slip CARTON CM` | Keeps it still while the rollers turn that far. 0 gives it its grip back |
| `vanish CARTON` | Lifts it off the line, and doesn't tell the controller |
| `drop ZONE CM` | Sets an unannounced carton on a zone's beam, and replies as in `ok d1` |
| `step MS` | Lets up to 60000 ms pass, in multiples of 20, and replies with the line's time |
| `run`, `pause` | Starts or stops real time, and replies with the line's time |
| `watch [NUMBER]` | Sends events from now on, or from that one. The last 200,000 are kept |
| `layout` | Lists the zones and what they feed |
| `zones` | Lists each zone's beam, motor and jam, and what holds it |
| `cartons` | Lists the traveling cartons, and the zones that each holds |
| `counts` | Counts the cartons admitted, traveling, delivered and lost, and the strays found |
| `truth` | Lists what is really on the line, and how far each front is into its last zone |

A refused command changes nothing. The codes are `bad_arguments`, `bad_length`, `bad_time`,
`no_such_zone`, `no_such_carton`, `no_such_event`, `not_an_entry`, `not_an_exit`, `unreachable`,
`not_jammed`, `not_paused`, `occupied` (the entry isn't believed clear), `no_room` (the carton really
doesn't fit) and `too_many_cartons` (5000 are on the line). The connection is closed after
`unknown_command`, `line_too_long`, `server_full` and `fell_behind` (a watcher missed events).

## Events

An event is `event NUMBER MS WHAT`. A watcher gets the events of its own command before the reply.

| What | Means |
|-|-|
| `reached c1 ZONE` | Its front has reached the zone's beam |
| `delivered c1 EXIT` | Its tail has passed the exit's beam |
| `ready ENTRY` | The entry is believed clear again |
| `missing c1 ZONE` | It left a beam too soon, or is over 20 cm late and on no beam. It's counted as lost |
| `jam c1 ZONE` | It's over 20 cm late and still on this beam. Its motors stop |
| `jam_cleared ZONE` | The jammed zone's beam has cleared |
| `stray s1 ZONE` | A beam was blocked when nothing was due. The stray is followed, and goes straight on |
| `ejected s1 EXIT` | A stray has left the line |
| `truth left c1 EXIT`, `truth contact c2 c1` | What really happened, which the controller isn't told |

Beams can be fooled, as on a real line. A carton that slips between beams until it's missing stays
there unseen, so the next may run into it, or it turns up as a stray. A late carton that is lifted
off an exit's beam while the rollers run looks delivered, and a stray that arrives just when a carton
is due is taken for it. `truth` shows the difference.

## What's proved and what's tested

These are proved of the controller, for any layout and any readings of the beams:

- A carton is admitted or released only into a zone that is believed clear, and is never released
  from a held zone. A zone whose beam is blocked is never believed clear.
- A carton that has reached a zone's beam holds that zone until the beam clears or the carton is
  no longer counted as traveling. That it also holds the zone under its front is only tested.
- The cartons admitted always equal those traveling, delivered and lost, and one that was delivered
  or lost never travels again. That the events agree with those counts is only tested.
- A jam stays latched for as long as its beam is blocked, and no longer.
- After each reading, a zone's motor is off if what's on its beam hasn't been released, or is
  stopped by a jam at that zone.

The rest is tested: the movement of cartons, the timing that infers faults, routes, turns at merges
and the protocol. Long random shifts on random lines compare the controller with what really
happened. With no fault, or a slip of up to 20 cm, no cartons touch, no fault is reported and each
reaches its exit. With any faults, the rules above hold and an operator can empty the line.

That nothing panics isn't proved. Indexes, sums and the controller's assumptions are checked at run
time, and a failed check undoes the command and ends its connection, or pauses a running line.
