import ./helpers { at, job_of, sample_job }
import ./layout

fn Afternoon.play(edit self, actions: [Action]) -> List<Report> {
  actions.map(action => @act(action))
}

test "driving to the fault takes time, and longer after a bend" {
  var day = Afternoon.new(sample_job())
  expect day.play([:steer(:ahead), :steer(:ahead)]) == [:pushed(:ahead), :stuck(:snagged)]
  expect day.act(:move_to(1)) == :stuck(:snagged)
  expect day.play([:twist, :twist, :twist]) == [:twisted, :twisted, :refused(:not_snagged)]
  expect day.play([:steer(:ahead), :steer(:right)]) == [:pushed(:ahead), :stuck(:no_opening)]
  expect day.elapsed == 330s
  _ = day.play([:steer(:left), :steer(:ahead)])
  expect day.elapsed == 450s and day.probe.tip() == at(2, 4)
  expect day.play([:steer(:ahead), :pull]) == [:stuck(:blocked), :pulled(:ahead)]
  expect day.act(:pull) == :pulled(:left)
}

test "aiming at a cover is free, and moving to another winds the cable in" {
  var day = Afternoon.new(sample_job())
  expect day.play([:steer(:right), :pull]) == [:swivelled, :refused(:wound_in)]
  expect day.elapsed == 0s and day.probe.facing() == :east
  _ = day.act(:steer(:ahead))
  expect day.play([:move_to(0), :move_to(1)]) == [:refused(:same_cover), :moved]
  expect day.probe.route == [at(8, 4)] and day.probe.counter == 0 and day.elapsed == 645s
}

test "one tap runs at a time, and only a blocked one floods the garden" {
  var day = Afternoon.new(sample_job())
  _ = day.act(:turn_tap(:kitchen))
  expect day.is_flooding() and day.water_at(at(0, 4)) == :standing
  _ = day.act(:turn_tap(:laundry))
  expect not day.is_flooding() and day.water_at(at(0, 4)) == :dry
  expect day.water_at(at(6, 6)) == :running
  _ = day.act(:turn_tap(:laundry))
  expect day.water_at(at(6, 6)) == :dry and day.elapsed == 15m
}

test "a miss costs daylight, and a hit ends the day" {
  var day = Afternoon.new(sample_job())
  expect day.play([:dig(at(4, 1)), :dig(at(4, 15))]) == [:refused(:not_lawn), :refused(:not_lawn)]
  expect day.play([:dig(at(7, 8)), :dig(at(7, 8))]) == [:dug(at(7, 8)), :refused(:same_hole)]
  expect day.stage is :working and day.elapsed == 45m
  expect day.play([:dig(at(2, 4)), :twist]) == [:dug(at(2, 4)), :refused(:day_over)]
  expect day.stage is :fixed
}

test "a square only tells of its soil once it has been dug, and the fault's never does" {
  (spot, soil) = each<(Spot, Soil?)>((at(3, 5), :sodden), (at(4, 5), :firm), (at(2, 4), none))
  var day = Afternoon.new(sample_job())
  expect day.soil_at(spot) is none
  _ = day.act(:dig(spot))
  expect day.soil_at(spot) == soil
}

test "after dark there's one last hole" {
  var day = Afternoon.new(sample_job())
  for _ in 0..48 { expect day.act(:turn_tap(:kitchen)) is :tap_turned(_) }
  expect day.act(:steer(:ahead)) == :refused(:too_dark) and not day.is_over()
  (spot, stage) = each((at(2, 4), Stage.fixed), (at(3, 4), Stage.beaten))
  _ = day.act(:dig(spot))
  expect day.stage == stage
}

// Tries every branch from where the camera is, and stops at a blockage with water behind it.
fn Afternoon.search(edit self) -> Bool {
  while @act(:twist) is :twisted {}
  if @probe.pipes.is_blocked(@probe.tip()) { return @water_at(@probe.tip()) is :standing }
  if @probe.is_at_entry() {
    for _ in @probe.pipes.openings(@probe.entry()) {
      _ = @act(:steer(:left))
      if @search_branch(:ahead) { return true }
    }

    return false
  }

  Turn.all.any(turn => @search_branch(turn))
}

fn Afternoon.search_branch(edit self, turn: Turn) -> Bool {
  if @act(:steer(turn)) is not :pushed(_) { return false }
  if @search() { return true }
  _ = @act(:pull)
  false
}

test "a plumber who starts at the right cover has time to try every branch" {
  set_time_limit(120s)
  var day = Afternoon.new(layout.job_for(u32(each(0..60))))
  for room in Room.all {
    if not day.is_flooding() { _ = day.act(:turn_tap(room)) }
  }

  _ = day.act(
    :move_to(day.job.yard.covers.find(day.job.yard.planned_route[0]) else panic("no cover"))
  )
  expect day.search()
  _ = day.act(:dig(day.probe.tip()))
  expect day.stage is :fixed and not day.is_dark()
}

test "a miss loses the job if it ends at five o'clock exactly, but not just before" {
  (tap_turns, stage) = each((38, Stage.working), (39, Stage.beaten), (40, Stage.beaten))
  var day = Afternoon.new(sample_job())
  for _ in 0..tap_turns { _ = day.act(:turn_tap(:kitchen)) }
  expect day.act(:dig(at(3, 4))) == :dug(at(3, 4))
  expect day.elapsed == 5m * tap_turns + 45m and day.stage == stage
}

test "a pull takes half a minute, and roots that hold the camera stop it" {
  var day = Afternoon.new(sample_job())
  expect day.play([:steer(:ahead), :pull]) == [:pushed(:ahead), :stuck(:snagged)]
  expect day.elapsed == 45s
  expect day.play([:twist, :twist, :pull]) == [:twisted, :twisted, :pulled(:ahead)]
  expect day.elapsed == 45s + 4m + 30s
}

test "with the slick cable, a bend adds no time to a push" {
  var day = Afternoon.new(sample_job(), [:slick_cable])
  _ = day.play([:steer(:ahead), :twist, :twist, :steer(:ahead), :steer(:left), :steer(:ahead)])
  expect day.probe.tip() == at(2, 4) and day.elapsed == 45s * 4 + 4m and day.probe.drag() == 5
}

test "with the digger, a hole takes 20 minutes, and a late start still loses the light at five" {
  var day = Afternoon.new(sample_job(), [:digger], start: 2h)
  for x in 0..5 { _ = day.act(:dig(at(x, 12))) }
  expect day.elapsed == 3h + 40m and day.stage is :working
  _ = day.act(:dig(at(5, 12)))
  expect day.elapsed == 4h and day.stage is :beaten
}

test "with the cutter, one twist frees the camera, and those roots never snag it again" {
  var day = Afternoon.new(sample_job(), [:cutter])
  expect day.play([:steer(:ahead), :pull, :twist]) == [:pushed(:ahead), :stuck(:snagged), :twisted]
  expect day.play([:pull, :steer(:ahead)]) == [:pulled(:ahead), :pushed(:ahead)]
  expect day.probe.snag == 0

  // This is the way to the same roots from cover 2.
  _ = day.act(:move_to(1))
  for turn in [Turn.left, :ahead, :ahead, :right, :ahead, :ahead, :ahead, :right] {
    _ = day.act(:steer(turn))
  }

  expect day.probe.tip() == at(4, 5) and day.probe.snag == 0
}

test "cutting one lot of roots leaves the others whole" {
  var yard = helpers.sample_yard()
  yard.pipes.obstruct(at(4, 4), :roots(3))
  var day = Afternoon.new(job_of(yard), [:cutter])
  _ = day.play([:steer(:ahead), :twist, :steer(:ahead)])
  expect day.play([:pull, :twist, :twist]) == [:stuck(:snagged), :twisted, :refused(:not_snagged)]
}

test "a job has the reel that she asked for if that can reach the fault, or else the full one" {
  // Job 5's fault is 13 m from the nearest cover.
  reel = each(8..=18)
  expect Afternoon.new(layout.job_for(5), reel: reel).probe.reel
    == if reel < 13 { 18 } else { reel }
}

test "whatever the job, reel and kit, the camera can be driven to the fault from some cover" (
  number: u32,
  reel: Reel,
  kit: Kit,
) {
  set_time_limit(120s)
  var morning = Afternoon.new(layout.job_for(number), kit, reel: reel)
  for room in Room.all {
    if not morning.is_flooding() { _ = morning.act(:turn_tap(room)) }
  }

  expect [0, 1, 2].any(cover => {
    var day = copy morning
    _ = day.act(:move_to(cover))
    day.search() and day.probe.tip() == day.job.yard.fault
  })
}
