// These give the controller beams directly, in patterns that the plant seldom makes.
import ../line/layout

// Returns a controller whose carton of 100 cm has just blocked the second of three beams.
fn with_long_carton() -> Controller {
  var controller = Controller(Frozen.of(layout.parse("a 20 b\nb 20 c\nc 200")))
  var reports = List<Report>()
  _ = controller.admit(0, Ticket { length: 100, exit: none }, edit reports)
  _ = controller.scan([false, false, false])
  for tick in 1..=40 {
    controller.count_tick()
    _ = controller.scan([tick >= 20, tick >= 40, false])
  }

  controller
}

test "if a carton's front vanishes and its tail doesn't, what's left is a stray, and still jammed" {
  var controller = with_long_carton()
  while controller.zones[0].jam() is none {
    controller.count_tick()
    _ = controller.scan([true, true, false])
  }

  expect controller.scan([true, false, false]) == [:missing(:carton(1), 1), :stray(:stray(1), 0)]
  expect controller.zones[0].jam() == :stopped and controller.ledger.lost == 1
  expect controller.drives.all(drive => not drive.is_running)
}

test "beams that change at random are never more than the controller can account for" (
  readings: List<(Bool, Bool, Bool, u8)>,
) {
  var controller = with_long_carton()
  for (a, b, c, ticks) in readings {
    for _ in 0..=ticks {
      _ = controller.scan([a, b, c])
      controller.count_tick()
    }

    expect controller.ledger.traveling.has(1)
      == not controller.zones_occupied_by(:carton(1)).is_empty()
  }
}
