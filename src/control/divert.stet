// What the controller keeps for a zone that feeds several others, so that it can get round a branch
// that isn't moving.
pub module

import ../line/layout { ZoneId }

// Where a divert sends a carton that can't go its own way, and how many ticks it lets one wait.
pub data Overflow { exit: ZoneId, wait: Size }

// The carton on the beam has waited for this branch since a tick. It has no branch if it has no
// exit, or if all that lead there are full.
pub data Wait { branch: ZoneId?, since: Int }

pub data Divert {
  overflow: Overflow? = none,
  full: Set<ZoneId> = Set(),
  wait: Wait? = none,  // This is kept even without an overflow, as one may be set later.
}

// Returns whether a carton has waited for as long as an overflow lets it.
pub fn Divert.has_waited(self, now: Int) -> Bool {
  @overflow is some(overflow) and @wait is some(wait) and now - wait.since >= overflow.wait
}
