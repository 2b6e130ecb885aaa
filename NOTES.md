# Notes

## Open questions

None.

## Rules that must always hold

A *load* is a carton or a stray.

1. A carton is released only when the next zone is believed clear.
2. A long carton occupies every zone it covers.
3. Every admitted carton is counted once, as traveling, delivered or lost.
4. A jam stays latched until its beam clears. It stops every motor under its load, and no load is
   driven into a zone that is stopped.
5. Unless a caller causes a fault, cartons never touch and no fault is reported. Disabling a zone
   isn't a fault. Where the only fault is one slip of up to 220 cm, and jams are retried, still no
   cartons touch and no other carton is lost.
6. A carton is never steered away from its exit. Its exit changes only by `assign`, or with exactly
   one `rerouted` event as a divert releases it toward that divert's overflow exit. It's never
   rerouted while a branch to its own exit is believed clear.
7. The controller knows only its beams, its motors and what callers told it, never where the cartons
   really are. `zones`, `cartons`, `counts`, its events and the replies to `assign`, `hold`,
   `resume`, `disable`, `enable`, `retry` and `overflow` depend on nothing else.
8. A carton goes on as soon as it may. Until it's released, it never waits for a disabled branch while
   another branch to the same exit is neither disabled nor full.
9. An overdue carton is reported as jammed or missing, but is never counted lost for being late at a
   beam while a stray blocks that beam. Only a retry, or a stray's clearing that beam, gives it more
   time, so one that has really gone is missing once the beam is clear and that time has run out.
10. Only the rollers bring a load to a beam or past it, and lifting or dropping a carton never passes
    for their work. So a delivery means that they have just carried something off that exit. That may
    be a lost carton that was taken for the one reported, even if that one was lifted off.
11. Until `enable`, a disabled zone is never believed clear, nothing is admitted or released into it,
    and no motor runs in it or in any other zone of a load that occupies it.
12. Every `step` that the limits allow gets its reply.

## Other rules

The owner has decided these:

- A lost carton is never found again. If it turns up it's a stray, and it stays counted as lost.
- A late carton isn't timed again from its last sighting, so a lost one may be taken for it.
- A stray that waits on a jam keeps any zone that it was released into, even a merge.

The rest are our own choices.

**Moving and queuing**

- A carton moves only while every zone under it runs, and a slip is used up only then. A new `slip`
  replaces what is left of the last.
- A carton that is exactly as long as its zone still blocks the beam behind, so it occupies two zones.
- Motors run only for a load that the controller knows of, or for a sweep. So a carton that outlasts
  its sweep stays where it is until the next one comes, and has to be lifted off if its tail isn't yet
  in the entry.
- `hold` doesn't stop a carton that the zone has already released.
- At a merge, the load that reached its beam first goes first, even if its wait at a divert has started
  again since. In a tie, the zone listed first wins.

**Diverts**

- A new exit has to be reachable from the furthest zone that the carton occupies.
- A carton makes only its own branch full, and not one that it wants as the way to an overflow.
- A carton's wait doesn't start again for an `assign` that leaves its branch the same, or when the
  overflow is set, replaced or removed. A new MS applies to the time that it has already waited.

**Jams and strays**

- A retry gives the load its full time again. If that runs out too, `jam` is reported again.
- A long carton may be jammed at more than one beam. One retry restarts it, and each jam clears with
  its own beam.
- A dropped carton has to be shorter than its zone. `slip` and `vanish` take the name that `truth`
  lists for it, and not the stray's.
- A stray is reported as `reached`, `jam` or `missing` as a carton is, but isn't counted as lost. Its
  length isn't known, so it may block a beam for as long as the longest carton could.
- A stray that is in front of a load that a jam or a disabled zone has stopped, in one of that load's
  zones, waits until the load can go on or is gone.
- If a stray clears a beam in the very tick when the load behind it would be overdue there, the load
  gets its new time, and isn't jammed for that.
- A stray that is dropped on the beam ends a sweep, even with the lost carton still behind it.

**Disabled zones**

- `disable` stops a load that was already released from the zone or into it, even one that has yet to
  move. It keeps both zones, even a merge, and isn't rerouted.
- A long carton with only its tail in a disabled zone takes no merge from the others.
- A load's time stands still while a disabled zone stops it, and `enable` gives it no more.

**Input and connections**

- A layout file may have 1 MiB.
- Tabs may separate a command's words, and CRLF may end it. A blank line is an unknown command, and a
  last line with no newline is ignored.
- If commands are sent without waiting, their replies and events may be held back until they've all run.
- If overflows make over 200,000 events in one step, they're all kept until the next event.
- A command that gets `fell_behind` in place of its reply has changed nothing. One that has acted on the
  line gets all of its events and its reply, even if the log drops them meanwhile.
