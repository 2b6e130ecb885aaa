test "a layout has zones, in order, with comments and blank lines left out" {
  line = parse("# a divert\nin 80 left right\n\nleft 20  # short\nright 1000\n")
  expect line.zones.map(zone => zone.length) == [80, 20, 1000]
  expect line.zones[0].next == [1, 2]
  expect line.is_entry(0) and not line.is_entry(1)
  expect line.is_exit(2) and not line.is_exit(0)
  expect line.find("right") == 2 and line.find("up") is none
}

expect parse("# nothing") fails InvalidLayout { problem: :no_zones, .. }
expect parse("a=b 60") fails InvalidLayout { problem: :bad_name, .. }
expect parse("{"a".repeat(33)} 60") fails InvalidLayout { problem: :bad_name, .. }
expect parse("a") fails InvalidLayout { problem: :bad_length, .. }
expect parse("a 19") fails InvalidLayout { problem: :bad_length, .. }
expect parse("a 1001") fails InvalidLayout { problem: :bad_length, .. }
expect parse("a 60\n\na 60") fails InvalidLayout { line_number: 3, problem: :repeated_zone }
expect parse("a 60 b") fails InvalidLayout { problem: :unknown_next, .. }
expect parse("a 60 b b\nb 60") fails InvalidLayout { problem: :repeated_next, .. }
expect parse("a 60 a") fails InvalidLayout { problem: :backward_next, .. }
expect parse("a 60 b\nb 60 a") fails InvalidLayout { line_number: 2, problem: :backward_next }

test "a layout may have 1000 zones and no more" {
  text = List.filled_by(1000, i => "z{i} 60\n").join("")
  expect parse(text).zones.size == 1000
  expect parse("{text}extra 60") fails InvalidLayout { line_number: 1001, problem: :too_many_zones }
}

test "a zone leads only to the exits that a carton can get to from it" {
  line = parse("fork 60 out bypass main\nbypass 60 join\nmain 60 join\njoin 60\nout 60")
  expect line.leads_to(0, 3) and line.leads_to(0, 4) and not line.leads_to(2, 4)
  expect line.leads_to(3, 3) and not line.leads_to(0, 1)
}
