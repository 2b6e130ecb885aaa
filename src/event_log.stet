// The latest events, numbered from 1. Each watcher keeps its own place in them, so a slow one
// delays nobody else.
import shared_state { Queue, Visitor }
import ./conveyor { Event }

pub type EventLog { capacity: Size, events: Queue<Event> = Queue(), dropped: Size = 0 }

pub fn EventLog.new(capacity: Size) -> EventLog { EventLog { capacity } }

pub fn EventLog.visit_tables(edit self, edit visitor: Visitor) { @events.visit(edit visitor) }

// The number that the next event will have.
pub fn EventLog.end(self) -> Int { @dropped + @events.size() + 1 }

// Returns whether a watcher can go on from this number without missing anything.
pub fn EventLog.can_read_from(self, number: Int) -> Bool { @dropped < number <= @end() }

// Keeps all of these, even if they're more than its capacity, until more are added.
pub fn EventLog.add(edit self, events: [Event]) {
  for event in events {
    @events.push_back(event)
    while @events.size() > max(@capacity, events.size) {
      _ = @events.pop_front()
      @dropped += 1
    }
  }
}

// Returns the events from `start` up to `end`, or none if some of them are no longer kept.
pub fn EventLog.between(self, start: Int, end: Int) -> List<Event>? {
  require start <= end <= @end()

  if not @can_read_from(start) { return none }
  List.filled_by(end - start, i => @events.get(start + i - @dropped - 1) else panic("it's kept"))
}
