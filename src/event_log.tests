fn event_at(tick: Size) -> Event { Event { tick, news: :report(:ready(0)) } }

test "a log keeps its latest events under their own numbers" {
  var log = EventLog(3)
  expect log.end() == 1 and log.can_read_from(1) and not log.can_read_from(0)

  for tick in 1..=5 { log.add([event_at(tick)]) }
  expect log.end() == 6
  expect log.between(3, 5) == [event_at(3), event_at(4)]
  expect log.between(2, 5) is none
  expect log.can_read_from(6) and not log.can_read_from(7)
}

test "events that are added together are all kept until more come" {
  var log = EventLog(3)
  events = List.filled_by(5, tick => event_at(tick))
  log.add(events[..1])
  log.add(events)
  log.add([])
  expect log.between(2, 7) == events and not log.can_read_from(1)
  log.add(events[..1])
  expect log.can_read_from(5) and not log.can_read_from(4)
}
