// The conveyor's tests are in behavior/. This helper is here because it needs private fields.
import ./helpers/rig { Rig }

// Returns a conveyor whose every tick panics partway through, as its plant has a beam too many.
pub fn miswired() -> Conveyor {
  Conveyor { ..Rig("a 60").conveyor, plant: Rig("a 60\nb 60").conveyor.plant }
}
