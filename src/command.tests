import ./line/layout

fn read(request: Str) -> Command { parse(layout.parse("in 60 out\nout 60"), request.bytes) }

expect read("counts") == :query(:counts)
expect read(" add  in 10 ") == :act(:add(0, Ticket { length: 10, exit: none }))
expect read("add in 300 out") == :act(:add(0, Ticket { length: 300, exit: 1 }))
expect read("assign c12 out") == :act(:assign(12, 1))
expect read("vanish c3") == :act(:vanish(:admitted(3)))
expect read("vanish d3") == :act(:vanish(:dropped(3)))
expect read("watch 12") == :watch(12)
expect read("step 60000") == :act(:step(3000))
expect read("overflow in off") == :act(:set_overflow(0, none))
expect read("overflow in out 20") == :act(:set_overflow(0, Overflow { exit: 1, wait: 1 }))
expect read("overflow in out 60000") == :act(:set_overflow(0, Overflow { exit: 1, wait: 3000 }))

expect read(each("", "dance", "ADD in 30")) fails :unknown_command

expect read(
  each("add", "counts now", "hold in out", "assign 1 out", "assign c out")
) fails :bad_arguments

expect read(each("hold up", "add up 30", "add in 30 up")) fails :no_such_zone
expect read("add in {each("9", "301", "-30", "3.5", "9".repeat(30))}") fails :bad_length
expect read("step {each("60020", "30", "-20", "1s", "9".repeat(30))}") fails :bad_time

test "any bytes are read as a command or refused" (request: [u8]) {
  _ = parse(layout.parse("in 60"), request) catch _ { return }
}
