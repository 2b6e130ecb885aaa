test "a route takes the first branch that leads to the exit" {
  line = layout.parse("fork 60 out bypass main\nbypass 60 join\nmain 60 join\njoin 60\nout 60")
  zones = List.filled(line.zones.size, Belief())
  expect Divert(0).branch_toward(line, zones, 3) == 1
  expect Divert(0).branch_toward(line, zones, 4) == 4
  expect Divert(2).branch_toward(line, zones, 4) is none
}
