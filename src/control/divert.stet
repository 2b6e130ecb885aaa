// What the controller keeps for a zone that feeds several others, so that it can get round a branch
// that isn't moving.
pub module

import ../line/layout { ZoneId }

// Where a divert sends a carton that can't go its own way, and how many ticks it lets one wait.
pub data Overflow { exit: ZoneId, wait: Size }

pub data Divert { overflow: Overflow? = none }
