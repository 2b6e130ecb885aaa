// The machinery and the cartons as they really are. It obeys its drives, and decides nothing.
//
// A zone has a point at each centimeter, from 1 to its length, and its beam is at the last of them.
// A carton takes up every point from its tail to its front.
import ./line/layout { Layout, ZoneId }
import ./line/wiring { CartonLength, Drive }

const max_cartons = 5000  // This keeps a step short, however many cartons a caller piles up.

// Whether a carton came in by an entry, or was dropped on the line without the controller being
// told.
pub type Label = admitted(Int) | dropped(Int)

pub data Carton {
  label: Label,
  length: CartonLength,
  zones: List<ZoneId>,  // The zones under it, from its tail to its front.
  tail: Int,  // A point of the first zone, or less than 1 while it's being fed in.
  front: Int,  // A point of the last zone, or past it while it's leaving by an exit.
  slip: Size = 0,  // How much further the rollers will turn under it before it moves again.
  is_touching: Bool = false,  // Whether its last try to move was blocked by another carton.
}

fn Carton.front_zone(self) -> ZoneId { @zones[@zones.size - 1] }

// What really happened, which the controller isn't told.
pub type Truth = left(Label, exit: ZoneId) | contact(Label, ahead: Label)

// A caller is told the case's name.
pub type Refusal = no_room | too_many_cartons | no_such_carton

pub type Plant { line: Frozen<Layout>, pub readonly cartons: List<Carton> = [], drops: Size = 0 }

pub fn Plant.new(line: Frozen<Layout>) -> Plant { Plant { line } }

// Returns whether each zone's beam is blocked.
pub fn Plant.beams(self) -> List<Bool> {
  var beams = List.filled(@line.zones.size, false)
  for carton in @cartons {
    for id in carton.zones {
      if carton.extends_to(id, @line.zones[id].length) { beams[id] = true }
    }
  }

  beams
}

// Fails just as `feed` would, but changes nothing.
pub fn Plant.check_room_to_feed(self, entry: ZoneId) {
  if @cartons.size >= max_cartons { fail Refusal.too_many_cartons }
  if @cartons.any(other => other.zones[0] == entry and other.tail <= 0) { fail Refusal.no_room }
}

// Puts a carton just outside an entry, whose rollers will draw it in.
pub fn Plant.feed(edit self, number: Int, entry: ZoneId, length: CartonLength) {
  @check_room_to_feed(entry)
  @cartons.push(Carton {
    label: :admitted(number),
    length,
    zones: [entry],
    tail: -length,
    front: 0,
  })
}

// Sets a carton down inside one zone, with its front on the beam.
pub fn Plant.drop(edit self, id: ZoneId, length: CartonLength) -> Label {
  if @cartons.size >= max_cartons { fail Refusal.too_many_cartons }
  front = @line.zones[id].length
  tail = front - length
  if tail < 1 or @cartons.any(other => other.extends_to(id, tail)) { fail Refusal.no_room }

  @drops += 1
  @cartons.push(Carton { label: :dropped(@drops), length, zones: [id], tail, front })
  :dropped(@drops)
}

// Returns whether any of the carton is in a zone, at this point of it or beyond.
fn Carton.extends_to(self, id: ZoneId, point: Int) -> Bool {
  @zones.has(id) and (id != @front_zone() or @front >= point)
}

// Takes a carton off the line.
pub fn Plant.remove(edit self, label: Label) { _ = @cartons.remove(@find(label)) }

pub fn Plant.set_slip(edit self, label: Label, slip: Size) { @cartons[@find(label)].slip = slip }

fn Plant.find(self, label: Label) -> Size {
  @cartons.find_where(carton => carton.label == label) else fail Refusal.no_such_carton
}

// The first point of a zone that a carton takes up.
data Rearmost { label: Label, point: Int }

// Lets one tick pass.
pub fn Plant.advance(edit self, drives: [Drive]) -> List<Truth> {
  // Those ahead move first, so that one that follows closely finds the room that they leave.
  @cartons.sort_by(carton => (-carton.front_zone(), -carton.front))

  var truths = List<Truth>()
  var rearmost: List<Rearmost?> = List.filled(@line.zones.size, none)
  for edit carton in @cartons {
    if carton.try_to_move(@line, drives, rearmost) is some(truth) { truths.push(truth) }
    for at, id in carton.zones {
      rearmost[id] = Rearmost { label: carton.label, point: if at == 0 { carton.tail } else { 1 } }
    }
  }

  @cartons.retain(carton => not carton.zones.is_empty())
  truths
}

// A carton moves only if every zone that it's on, or about to be on, is running.
fn Carton.try_to_move(edit self, line: Layout, drives: [Drive], rearmost: [Rearmost?]) -> Truth? {
  (zone, point) = @point_ahead(line, drives)
  if not drives[zone].is_running or not @zones.all(id => drives[id].is_running) { return none }
  if @slip > 0 {
    @slip -= 1
    return none
  }

  if rearmost[zone] is some(ahead) and ahead.point <= point {
    was_touching = replace(edit @is_touching, true)
    return if was_touching { none } else { :contact(@label, ahead.label) }
  }

  @is_touching = false
  if zone != @front_zone() { @zones.push(zone) }
  @front = point
  @tail += 1
  if @tail > line.zones[@zones[0]].length {
    _ = @zones.remove(0)
    @tail = 1
  }

  if @zones.is_empty() { :left(@label, zone) } else { none }
}

fn Carton.point_ahead(self, line: Layout, drives: [Drive]) -> (ZoneId, Int) {
  id = @front_zone()
  zone = line.zones[id]
  if @front < zone.length or line.is_exit(id) { return (id, @front + 1) }
  (drives[id].toward else zone.next[0], 1)
}
