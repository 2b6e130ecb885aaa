// All that the controller and the machinery have in common. The controller reads one Bool for each
// beam, and sets one Drive for each zone.
pub module

import ./layout { ZoneId }

// Time passes in ticks. Running rollers move a carton one centimeter in each, or 0.5 m/s.
pub const tick_ms = 20

pub const min_carton_length = 10
pub const max_carton_length = 300

pub type CartonLength = Int where min_carton_length <= it <= max_carton_length  // in centimeters

pub data Drive {
  is_running: Bool = false,
  toward: ZoneId? = none,  // Where a divert is set to. It rests straight on.
}
