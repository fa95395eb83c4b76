import ./helpers { at, sample_job, sample_yard }
import ./layout

test "the way in is told as the camera would drive it" {
  expect fault_story(sample_yard()).replace("\u{a0}", " ")
    == "The fault was in the kitchen drain. From cover 1: north 2 m, left 2 m."
}

test "a sketch is scored against the real pipes" {
  var page = Sketch.new(at(4, 6))
  expect sketch_score(sample_yard(), page) == "You made no sketch."
  for direction in [grid.Direction.north, :north, :east] { page.draw(direction) }
  expect sketch_score(sample_yard(), page) == "Of the 3 m that you sketched, 2 m is really there."
}

test "a wasted hole and a late finish each cost a star" {
  (misses, expected) = each((0, 3), (1, 2), (4, 2), (5, 1))
  var day = Afternoon.new(sample_job())
  for x in 0..misses { _ = day.act(:dig(at(x, 12))) }
  _ = day.act(:dig(at(2, 4)))
  expect day.stage is :fixed and stars(day) == expected
}

test "the whole debrief fits its panel" {
  var day = Afternoon.new(layout.job_for(u32(each(0..40)))), page = Sketch.new(at(0, 0))
  page.draw(:east)
  _ = day.act(:dig(day.job.yard.fault))
  expect draw(day, page).text().contains("there.")
}
