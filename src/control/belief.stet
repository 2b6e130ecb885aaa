// What the controller believes about one zone.
//
// A load occupies a zone from the moment that it's released into it until its tail has passed the
// zone's beam. First it's the zone's approach, and from when its front blocks the beam, its
// passage. The protocol lists such loads after `holds=`, but in the code a zone is *held* only by a
// caller's `hold`.
//
// Beams can't tell a load that slips from one that has gone. So a zone whose approach is given up
// for being late is swept: it runs on, to bring anything that is still there to the beam.
pub module

import ../line/layout { ZoneId }
import ./timing { Timing }

const sweep_length = 200  // in centimeters

// Something that the controller is following. A stray is whatever blocked a beam unannounced.
pub type Load = carton(Int) | stray(Int)

// A load's front on its way to the beam. `from` is none at an entry.
pub data Approach { load: Load, from: ZoneId?, timing: Timing }

pub type Release = waiting | into(ZoneId) | out

// A jam stops its load's motors. A caller may start them again, but that doesn't unlatch it.
pub type Jam = stopped | retrying

// A load that is blocking the beam. `from` is none for a stray that was found there.
pub data Passage {
  load: Load,
  from: ZoneId?,
  timing: Timing,
  since: Int,  // The tick in which it blocked the beam.
  release: Release = :waiting,
  jam: Jam? = none,
}

pub type Belief {
  pub readonly approach: Approach? = none,
  pub readonly passage: Passage? = none,
  pub readonly swept: Size? = none,        // How far the rollers have turned, during a sweep.
  pub readonly is_held: Bool = false,      // Whether a caller has asked that nothing be released.
  pub readonly is_disabled: Bool = false,  // Whether a caller has switched its motor off.
}
  // Two cartons never occupy one zone. Only a stray can be found in front of another load.
  claim if @approach is not none and @passage is some(passage) { passage.load is :stray(_) }

  // No load occupies a zone that is being swept.
  claim @swept is none or (@approach is none and @passage is none)

  // Nothing unlatches a jam but its beam clearing.
  claim every method except [end_passage] {
    if (old self).jam() is not none { @jam() is not none }
  }

pub fn Belief.new() -> Belief { Belief {} }

pub fn Belief.is_empty(self) -> Bool { @approach is none and @passage is none }

pub fn Belief.is_sweeping(self) -> Bool { @swept is not none }

// Returns whether the zone may be given to a load.
pub fn Belief.is_clear(self) -> Bool { @is_empty() and not @is_sweeping() and not @is_disabled }

pub fn Belief.is_occupied_by(self, load: Load) -> Bool {
  @approach?.load == load or @passage?.load == load
}

// Returns the loads that occupy the zone, from the front.
pub fn Belief.loads(self) -> List<Load> {
  [@passage?.load, @approach?.load].filter_map(load => load)
}

pub fn Belief.jam(self) -> Jam? { @passage?.jam }

pub fn Belief.set_held(edit self, is_held: Bool) { @is_held = is_held }

pub fn Belief.set_disabled(edit self, is_disabled: Bool) { @is_disabled = is_disabled }

// The zone's rollers have turned one centimeter.
pub fn Belief.count_drive(edit self) {
  if edit @approach is some(approach) { approach.timing.count() }
  if edit @passage is some(passage) { passage.timing.count() }
  if edit @swept is some(swept) { swept += 1 }
}

// Gives the zone to a load. This is the only way in.
pub fn Belief.reserve(edit self, approach: Approach) {
  proved require @approach is none and @passage is none and @swept is none and not @is_disabled

  @approach = approach
}

// The load that was approaching has blocked the beam.
pub fn Belief.arrive(edit self, timing: Timing, now: Int) {
  proved require @passage is none

  Approach { load, from, .. } = @approach.take() else panic("a load was approaching")
  @passage = Passage { load, from, timing, since: now }
}

// Something else has blocked the beam. Any load that was approaching is still behind it.
// If the stray takes the place of a load that was jammed, the jam stays. Any sweep is over.
pub fn Belief.find_stray(edit self, stray: Load, timing: Timing, now: Int) {
  proved require stray is :stray(_)

  @passage = Passage { load: stray, from: none, timing, since: now, jam: @jam() }
  @swept = none
}

// Lets the load on the beam go on into `next`, which it then occupies. This is the only way onward.
pub fn Belief.release_into(
  edit self,
  id: ZoneId,
  edit next: Belief,
  next_id: ZoneId,
  timing: Timing,
) {
  proved require next.approach is none and next.passage is none
  proved require next.swept is none and not next.is_disabled
  proved require not @is_held and not @is_disabled
  claim @passage is some(passage) and next.approach?.load == passage.load

  edit passage = @passage else panic("a load is on the beam")
  next.reserve(Approach { load: passage.load, from: id, timing })
  passage.release = :into(next_id)
}

// Lets the load on an exit's beam leave the line.
pub fn Belief.release_out(edit self) {
  proved require not @is_held and not @is_disabled

  edit passage = @passage else panic("a load is on the beam")
  passage.release = :out
}

pub fn Belief.stop_for_jam(edit self) {
  edit passage = @passage else panic("a load is on the beam")
  passage.jam = :stopped
}

// Lets a jammed load be driven again, with new deadlines.
pub fn Belief.retry(edit self, load: Load) {
  if edit @approach is some(approach) and approach.load == load { approach.timing.extend() }
  if edit @passage is some(passage) and passage.load == load {
    passage.timing.extend()
    if passage.jam is not none { passage.jam = :retrying }
  }
}

// The beam has cleared. A load that it was hiding has its whole time again.
pub fn Belief.end_passage(edit self) {
  @passage = none
  if edit @approach is some(approach) { approach.timing.extend() }
}

// The load that was approaching isn't coming.
pub fn Belief.end_approach(edit self) { @approach = none }

pub fn Belief.start_sweep(edit self) {
  proved require @approach is none and @passage is none

  @swept = 0
}

pub fn Belief.end_sweep_if_done(edit self) {
  if @swept is some(swept) and swept >= sweep_length { @swept = none }
}
