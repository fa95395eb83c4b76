import ./helpers { at, sample_job, sample_yard }
import ./layout

test "the debrief's route is told as the camera would drive it" {
  expect fault_story(sample_yard(), sample_yard().planned_route).replace("\u{a0}", " ")
    == "The fault was in the kitchen drain. From cover 1: north 2 m, left 2 m."
}

test "a sketch is scored against the real pipes" {
  var page = Sketch.new(at(4, 6))
  expect sketch_score(sample_yard(), page) == "You made no sketch."
  for direction in [grid.Direction.north, :north, :east] { page.draw(direction) }
  expect sketch_score(sample_yard(), page) == "Of the 3 m that you sketched, 2 m is really there."
}

test "a wasted hole and a late finish each cost a star" {
  (misses, expected) = each((0, 3), (1, 2), (4, 2), (5, 1))
  var day = Afternoon.new(sample_job())
  for x in 0..misses { _ = day.act(:dig(at(x, 12))) }
  _ = day.act(:dig(at(2, 4)))
  expect day.stage is :fixed and day.stars() == expected
}

test "the whole debrief fits its panel" {
  var day = Afternoon.new(layout.job_for(u32(each(0..40)))), page = Sketch.new(at(0, 0))
  page.draw(:east)
  _ = day.act(:dig(day.job.yard.fault))
  expect draw(day, page).text().contains("there.")
}

test "a fix that ends at five o'clock exactly is too late for its star" {
  (tap_turns, expected) = each((38, 3), (39, 2))
  var day = Afternoon.new(sample_job())
  for _ in 0..tap_turns { _ = day.act(:turn_tap(:kitchen)) }
  _ = day.act(:dig(at(2, 4)))
  expect day.stars() == expected and verdict(day).contains("daylight") == (expected == 3)
}

test "a lost job says how near the best hole was" {
  var day = Afternoon.new(sample_job())
  for x in [9, 8, 5, 10, 11, 12] { _ = day.act(:dig(at(x, 5))) }
  expect day.stage is :beaten and verdict(day) == "6 holes, the nearest 4 m out."
}

test "the debrief's route names the cover that it starts from" {
  route: List<Spot> = [at(0, 2), at(0, 3), at(0, 4), at(1, 4), at(2, 4)]
  expect fault_story(sample_yard(), route)
    .replace("\u{a0}", " ")
    .ends_with("From cover 3: south 2 m, left 2 m.")
}

test "the debrief's route is one that the day's reel could have taken" {
  (reel, opening) = each((18, "cover 2:"), (14, "cover 2:"), (13, "cover 3:"), (12, "cover 2:"))
  var day = Afternoon.new(layout.job_for(5), reel: reel)
  _ = day.act(:dig(day.job.yard.fault))
  expect draw(day, Sketch.new(at(0, 0))).text().words().list().join(" ").contains(opening)
}
