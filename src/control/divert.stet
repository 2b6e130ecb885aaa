// What the controller keeps for a zone that feeds several others, so that it can get round a branch
// that isn't moving.
//
// A divert may have hundreds of branches, which are too many to search in every tick. So it keeps
// the ones that it has chosen, and chooses again when an exit changes, or a branch is full, free,
// disabled or enabled. rules/branching.stet says which it has to choose.
pub module

import ../line/layout { Layout, ZoneId }
import ./belief { Belief }
import ./controller { chosen_branch, has_right_branches }  // for claims alone

// Where a divert sends a carton that can't go its own way, and how many ticks it lets one wait.
pub data Overflow { exit: ZoneId, wait: Size }

// The carton on the beam has waited for this branch since a tick. It has no branch if it has no
// exit, or if all that lead there are full.
pub data Wait { exit: ZoneId?, branch: ZoneId?, since: Int }

pub type Divert {
  pub readonly id: ZoneId,
  pub readonly overflow: Overflow? = none,
  pub readonly overflow_branch: ZoneId? = none,
  pub readonly full: Set<ZoneId> = Set(),
  pub readonly wait: Wait? = none,  // This is kept even with no overflow, as one may be set later.
}

pub fn Divert.new(id: ZoneId) -> Divert { Divert { id } }

pub fn Divert.set_overflow(edit self, line: Layout, zones: [Belief], overflow: Overflow?) {
  @overflow = overflow
  @overflow_branch = @branch_toward(line, zones, overflow?.exit)
}

pub fn Divert.set_full(edit self, line: Layout, zones: [Belief], branch: ZoneId, now: Int) {
  @full.add(branch)
  @choose_again(line, zones, now)
}

pub fn Divert.set_free(edit self, line: Layout, zones: [Belief], branch: ZoneId, now: Int) {
  _ = @full.swap_remove(branch)
  @choose_again(line, zones, now)
}

// A carton with this exit is waiting on the beam.
pub fn Divert.wait_for(edit self, line: Layout, zones: [Belief], exit: ZoneId?, now: Int) {
  if @wait is some(wait) and wait.exit == exit { return }
  @choose_branch(line, zones, exit, now)
}

pub fn Divert.restart_wait(edit self, now: Int) {
  if edit @wait is some(wait) { wait.since = now }
}

pub fn Divert.end_wait(edit self) { @wait = none }

// Returns whether a carton has waited for as long as an overflow lets it.
pub fn Divert.has_waited(self, now: Int) -> Bool {
  @overflow is some(overflow) and @wait is some(wait) and now - wait.since >= overflow.wait
}

// Returns the overflow exit, if the waiting carton is due to go there.
pub fn Divert.overflow_due(self, now: Int) -> ZoneId? {
  wait = try @wait
  is_due = if wait.exit is none { @has_waited(now) } else { wait.branch is none }
  if is_due { @overflow?.exit } else { none }
}

pub fn Divert.wanted_branch(self, now: Int) -> ZoneId? {
  if @overflow_due(now) is none { @wait?.branch } else { @overflow_branch }
}

pub fn Divert.choose_again(edit self, line: Layout, zones: [Belief], now: Int) {
  claim has_right_branches(line, zones, self)

  @overflow_branch = @branch_toward(line, zones, @overflow?.exit)
  if @wait is some(wait) { @choose_branch(line, zones, wait.exit, now) }
}

// The wait starts again if that changes the branch.
fn Divert.choose_branch(edit self, line: Layout, zones: [Belief], exit: ZoneId?, now: Int) {
  branch = @branch_toward(line, zones, exit)
  since = if @wait is some(wait) and wait.branch == branch { wait.since } else { now }
  @wait = Wait { exit, branch, since }
}

// Of the branches that lead to an exit and aren't full, returns the first that isn't disabled, or
// the first of all if they all are.
fn Divert.branch_toward(self, line: Layout, zones: [Belief], exit: ZoneId?) -> ZoneId? {
  claim result == chosen_branch(line, zones, self, exit)
  claim if exit is some(wanted) and result is some(fed) {
    line.zones[@id].next.has(fed) and line.leads_to(fed, wanted) and not @full.has(fed)
  }

  claim if exit is some(wanted) and @full.is_empty() {
    (result is not none) == (line.leads_to(@id, wanted) and not line.is_exit(@id))
  }

  goal = try exit
  branches = line.zones[@id].next
  first = try branches.find_where(fed => @offers(line, fed, goal))
  branches[first..].first_where(fed => not zones[fed].is_disabled and @offers(line, fed, goal))
    else branches[first]
}

// Returns whether a branch leads to an exit and isn't full. It's inline since a wide divert asks
// this of hundreds.
inline fn Divert.offers(self, line: Layout, branch: ZoneId, exit: ZoneId) -> Bool {
  not @full.has(branch) and line.leads_to(branch, exit)
}
