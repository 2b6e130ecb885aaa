// Judges a beam's change by how far the rollers had turned. A load can fall behind its rollers, but
// it can't get ahead of them.
pub module

// How far a load may fall behind before it's overdue, in centimeters.
const tolerance = 20

// All in centimeters, since the timing began.
pub type Timing { earliest: Size, allowance: Size, deadline: Size, driven: Size = 0 }

// How much further the rollers have to turn until the change is due, and until it's overdue.
pub spec fn Timing.until_due(self) -> Int { @earliest - @driven }

pub spec fn Timing.until_overdue(self) -> Int { @deadline - @driven }

// How far they may turn until it's overdue, from when it begins or is extended.
pub spec fn Timing.whole(self) -> Int { @allowance }

// For a change that's due after at least `shortest` and at most `longest` centimeters.
pub fn Timing.new(shortest: Size, longest: Size) -> Timing {
  claim result.until_due() == shortest and result.until_overdue() == longest + 20
  claim result.whole() == longest + 20

  allowance = longest + tolerance
  Timing { earliest: shortest, allowance, deadline: allowance }
}

// The rollers have turned one centimeter.
pub fn Timing.count(edit self) { @driven += 1 }

// Gives the load its whole allowance again.
pub fn Timing.extend(edit self) { @deadline = @driven + @allowance }

pub fn Timing.is_early(self) -> Bool { @driven < @earliest }

pub fn Timing.is_overdue(self) -> Bool { @driven >= @deadline }
