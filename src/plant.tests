import ./line/layout

const running = Drive { is_running: true }
const stopped = Drive {}

fn plant_of(layout_text: Str) -> Plant { Plant.new(Frozen.of(layout.parse(layout_text))) }

fn Plant.run(edit self, ticks: Int, drives: [Drive]) -> List<Truth> {
  var truths = List<Truth>()
  for _ in 0..ticks { truths.append(@advance(drives)) }
  truths
}

test "a carton blocks a beam from its front to its tail, and then leaves" {
  var plant = plant_of("only 60")
  plant.feed(1, 0, 30)
  expect plant.run(59, [running]) == [] and plant.beams() == [false]
  expect plant.run(1, [running]) == [] and plant.beams() == [true]
  expect plant.run(30, [running]) == [] and plant.beams() == [true]
  expect plant.run(1, [running]) == [:left(:admitted(1), 0)] and plant.beams() == [false]
  expect plant.cartons.is_empty()
}

test "a long carton blocks several beams, and needs every motor under it" {
  var plant = plant_of("a 20 b\nb 20 c\nc 20")
  plant.feed(1, 0, 50)
  _ = plant.run(45, [running, running, running])
  expect plant.beams() == [true, true, false]

  _ = plant.run(10, [stopped, running, running])
  expect plant.cartons[0].front == 5
}

test "a divert sends a carton where it's set, or else straight on" {
  (toward, exit): (ZoneId?, ZoneId) = each((none, 1), (2, 2))
  var plant = plant_of("fork 20 left right\nleft 20\nright 20")
  plant.feed(1, 0, 10)
  expect plant.run(51, [Drive { is_running: true, toward }, running, running])
    == [:left(:admitted(1), exit)]
}

test "a carton isn't fed in on top of another" {
  var plant = plant_of("only 60")
  plant.feed(1, 0, 30)
  _ = plant.run(30, [running])
  expect plant.feed(2, 0, 30) fails :no_room
  _ = plant.run(1, [running])
  plant.feed(2, 0, 30)
}

test "a carton that is driven into another stops there, and the contact is told once" {
  var plant = plant_of("a 60 b\nb 20")
  plant.feed(1, 0, 10)
  _ = plant.run(20, [running, stopped])
  plant.feed(2, 0, 10)
  expect plant.run(100, [running, stopped]) == [:contact(:admitted(2), :admitted(1))]
  expect plant.cartons.map(carton => (carton.tail, carton.front)) == [(50, 60), (39, 49)]
}

test "two cartons that are driven into a merge together collide" {
  var plant = plant_of("a 20 merge\nb 20 merge\nmerge 20")
  plant.feed(1, 0, 10)
  plant.feed(2, 1, 10)
  expect plant.run(21, [running, running, running]) == [:contact(:admitted(1), :admitted(2))]
}

test "a carton is dropped only where it fits" {
  var plant = plant_of("only 60")
  expect plant.drop(0, 60) fails :no_room
  plant.feed(1, 0, 10)
  _ = plant.run(20, [running])
  expect plant.drop(0, 40) fails :no_room
  expect plant.drop(0, 39) == :dropped(1) and plant.beams() == [true]
  expect plant.drop(0, 10) fails :no_room
}
