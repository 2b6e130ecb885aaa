# Notes

## Open questions

SPEC.md is a short brief. These are the decisions that its owner is likeliest to want otherwise.

- **Should a line have loops?** It has none. A recirculating loop can gridlock, and the brief names
  only merges and diverts.
- **Is a lost carton ever found again?** No. A beam can't read a label, so if the carton turns up it
  is a stray, and it stays counted as lost.
- **Who may call?** Anyone who can reach the port. All callers share one line, which is kept in
  memory, so that a test can inject faults beside the software that it is testing.

## Rules that must always hold

1. A carton is released only when the next zone is believed clear.
2. A long carton holds every zone it covers.
3. Every admitted carton is counted once, as traveling, delivered or lost.
4. A jam stays latched until its beam clears.
5. Unless a caller causes a fault, cartons never touch and no fault is reported.
6. A carton is never steered away from its exit.
7. The controller knows only its beams, its motors and what callers told it, never where the cartons
   really are.
