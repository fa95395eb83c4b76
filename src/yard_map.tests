import ./grid { Turn }
import ./helpers { at, sample_job }

test "driving the camera to the fault changes nothing on the map" {
  var day = Afternoon.new(sample_job())
  page = Sketch.new(at(0, 0))
  _ = day.act(:move_to(1))
  _ = day.act(:steer(:left))
  before = draw(day, page, 40).runs()
  for turn in [Turn.ahead, :ahead, :right, :ahead, :ahead, :ahead, :right, :ahead, :left, :ahead] {
    while day.act(:twist) is :twisted {}
    expect day.act(:steer(turn)) == :pushed(turn)
    expect draw(day, page, 40).runs() == before
  }

  expect day.probe.tip() == at(2, 4)
}
