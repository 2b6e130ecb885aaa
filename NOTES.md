# Notes

## Open questions

None.

## Rules that must always hold

1. A carton is released only when the next zone is believed clear.
2. A long carton holds every zone it covers.
3. Every admitted carton is counted once, as traveling, delivered or lost.
4. A jam stays latched until its beam clears.
5. Unless a caller causes a fault, cartons never touch and no fault is reported. Disabling a zone
   isn't a fault.
6. A carton is never steered away from its exit, though that may change as rule 13 says.
7. The controller knows only its beams, its motors and what callers told it, never where the cartons
   really are. `zones`, `cartons`, `counts`, its events and the replies to `assign`, `hold`,
   `resume`, `disable`, `enable`, `retry` and `overflow` depend on nothing else.
8. No load is driven into a zone that is stopped, and a jam stops every motor under its load.
9. A carton goes on as soon as it may, and one that is overdue is reported as jammed or missing,
   except as rule 11 says.
10. Only the rollers bring a load to a beam or past it. One that is lifted off is never delivered.
11. A carton is never counted lost for being late at a beam while a stray blocks that beam.
12. A carton that has really gone is still reported missing, once its beam is clear and its time has
    run out. Only a retry, or a stray's clearing that beam, gives it more time.
13. A carton's exit changes only by `assign`, or with exactly one `rerouted` event as a divert
    releases it toward that divert's overflow exit.
14. A carton is never rerouted while a branch to its own exit is believed clear.
15. A disabled zone's motor never runs, and only `enable` ends that.
16. Nothing is admitted or released into a disabled zone, which is never believed clear.
17. A load that holds a disabled zone stays where it is: no motor runs in any zone that it holds.
18. Where the only fault is one slip of up to 220 cm, and jams are retried, no cartons touch and no
    other carton is lost.
19. A carton that's yet to be released never waits for a disabled branch while another branch to the
    same exit is neither disabled nor full.
20. Every `step` that the limits allow gets its reply.

## Other rules

The owner has decided these:

- A line has no loops, and there's no sign-in.
- A lost carton is never found again. If it turns up it's a stray, and it stays counted as lost.
- A late carton isn't timed again from its last sighting, so a lost one may be taken for it.
- Lifting or dropping a carton never passes for the rollers' work.
- A stray that waits on a jam keeps any zone that it was released into, even a merge.
- The truth's events share the controller's numbers, though a gap then shows that one happened.

The rest are our own choices:

- At a merge, the load that reached its beam first goes first. In a tie, the zone listed first wins.
- A carton makes only its own branch full, and not one that it wants as the way to an overflow.
- An `assign` that leaves a carton's branch the same doesn't start its wait again. Nor does setting,
  replacing or removing the overflow, and a new MS applies to the time that it has already waited.
- A wait that starts again doesn't cost a carton its turn at a merge.
- A new exit has to be reachable from the furthest zone that the carton holds.
- A hold doesn't stop a carton that the zone has already released.
- `disable` does stop a load that was already released from the zone or into it, even one that has yet
  to move. It keeps both zones, even a merge, and isn't rerouted.
- A long carton with only its tail in a disabled zone isn't released at its front either, so it takes
  no merge from the others. At a divert, its wait stays at zero.
- A stray that is in front of a load that a disabled zone has stopped, in one of that load's zones,
  waits until the load can go on or is gone.
- A load's time stands still while a disabled zone stops it, and `enable` gives it no more. So one
  that vanishes between beams is reported missing only after `enable`.
- A carton that is exactly as long as its zone still blocks the beam behind, so it holds two zones.
- A carton moves only while every zone under it runs, and a slip is used up only then. A new `slip`
  replaces what is left of the last.
- Motors run only for a load that the controller knows of, or for a sweep. So a carton that outlasts
  its sweep stays where it is until the next one comes, and has to be lifted off if its tail isn't yet
  in the entry.
- A stray that is dropped on the beam ends a sweep, even with the lost carton still behind it.
- A retry gives the load its full time again. If that runs out too, `jam` is reported again.
- If a stray clears a beam in the very tick when the load behind it would be overdue there, the load
  gets its new time, and isn't jammed for that.
- A long carton may be jammed at more than one beam. One retry restarts it, and each jam clears with
  its own beam.
- A stray that is in front of a jammed load, in one of its zones, waits until that is retried or gone.
- A stray's length isn't known, so it may block a beam for as long as the longest carton could.
- A stray is reported as `reached`, `jam` or `missing` as a carton is, but isn't counted as lost.
  `slip` and `vanish` take the name that `truth` lists, and not the stray's.
- A dropped carton has to be shorter than its zone.
- A command may have 256 bytes, and a layout file 1 MiB. A blank line is an unknown command.
- A caller that is silent for a minute is disconnected, unless it's watching.
- One that reads nothing for a minute while output is waiting is reset, even if it's watching.
- If commands are sent without waiting, their replies and events may be held until they've all run.
- If overflows make over 200,000 events in one step, they're all kept until the next event.
- A command that gets `fell_behind` in place of its reply has changed nothing. One that has acted on the
  line gets all of its events and its reply, even if the log drops them meanwhile.
