import ./afternoon { Action }
import ./helpers { at, job_of, sample_job, sample_yard }

const to_junction: List<Action> = [:steer(:ahead), :twist, :twist, :steer(:ahead)]

fn sight_after(actions: [Action]) -> Sight {
  var day = Afternoon.new(sample_job())
  for action in actions { _ = day.act(action) }
  look(day)
}

fn landmarks(seen: Sight) -> List<Landmark?> { seen.squares.map(square => square.landmark) }

test "the view ends at the next joint" {
  expect landmarks(sight_after([])) == [:cover(0), :roots]
  seen = sight_after([:steer(:right)])
  expect seen.squares.map(square => square.ways)
    == [[:left, :ahead, :right], [:ahead], [:ahead], [:ahead, :right]]
}

test "the lamp reaches three metres, or one under water" {
  expect landmarks(sight_after(to_junction)) == [none, none, none, :downpipe]
  expect sight_after([:move_to(2), :steer(:left)]).squares.size == 3
  expect sight_after([:move_to(2), :steer(:left), :turn_tap(:kitchen)]).squares.size == 2
}

test "at a junction, the water shows which branch is whose" {
  expect sight_after([:turn_tap(:laundry)]).flow == :running(:way(:right), :behind)
  expect sight_after([:turn_tap(:bathroom)]).flow == :running(:way(:ahead), :behind)
  expect sight_after([:turn_tap(:kitchen)]).flow == :dry
}

test "the fault has water behind it, and an old blockage doesn't" {
  tap: List<Action> = [:turn_tap(:kitchen)]
  from_below = sight_after(tap + to_junction + [:steer(:left), :steer(:ahead)])
  expect from_below.flow == :held_back and landmarks(from_below) == [:blockage]

  down: List<Action> = [:move_to(2), :steer(:left), :steer(:ahead), :steer(:ahead), :steer(:left)]
  from_above = sight_after(tap + down + [:steer(:ahead)])
  expect from_above.flow == :submerged and landmarks(from_above) == [:blockage]

  along: List<Action> = [:steer(:right), :steer(:ahead), :steer(:ahead), :steer(:ahead)]
  old_one = sight_after(tap + along + [:steer(:right), :steer(:ahead)])
  expect old_one.flow == :dry and landmarks(old_one) == [:blockage]
}

test "water that runs past a blocked branch isn't shown in it" {
  // The fault is a metre up from the junction that the bathroom drains through.
  var yard = sample_yard()
  yard.pipes.obstruct(yard.fault, :clear)
  _ = yard.planned_route.pop()
  yard.fault = at(3, 4)
  yard.pipes.obstruct(yard.fault, :blockage)
  var day = Afternoon.new(job_of(yard))
  for action in to_junction + [:turn_tap(:bathroom), :steer(:left)] { _ = day.act(action) }
  expect look(day).squares == [Square { ways: [], landmark: :blockage, water: :dry }]
}

test "roots are cut by the twist, and are still a landmark that stops the lamp" {
  var day = Afternoon.new(sample_job(), [:cutter])
  _ = day.act(:steer(:ahead))
  expect look(day).squares[0].landmark == :roots
  _ = day.act(:twist)
  expect look(day).squares[0].landmark == :cut_roots
  _ = day.act(:pull)
  expect landmarks(look(day)) == [:cover(0), :cut_roots]
  expect landmarks(sight_after([:steer(:ahead), :twist, :twist, :pull])) == [:cover(0), :roots]
}
