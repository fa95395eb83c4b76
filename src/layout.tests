test "every job's fault takes some finding, and can be found" (number: u32) {
  set_time_limit(120s)
  yard = job_for(number).yard
  probe = job.drive(yard.pipes, yard.planned_route) else panic("the fault is out of reach")
  expect probe.tip() == yard.fault and probe.counter >= 7 and probe.bends >= 2
  expect job.Room.all.count(room => yard.floods(room)) is 1 | 2
}

test "the taps start in the house, the covers are on pipes, and roots have a shrub" {
  yard = job_for(u32(each(0..40))).yard
  expect yard.inlets.all(inlet => inlet.y == 1) and Set.of(yard.inlets).size == 3
  expect yard.covers.all(cover => cover.is_lawn() and yard.pipes.by_spot.has(cover))
  expect yard.pipes.by_spot.count((_, pipe) => pipe.obstacle is :blockage) == 3
  for spot, pipe in yard.pipes.by_spot {
    if pipe.obstacle is :roots(_) { expect yard.shrubs.any(shrub => shrub.distance(spot) == 1) }
  }
}

test "a job's number decides its yard" {
  expect job_for(7).yard.pipes.by_spot == job_for(7).yard.pipes.by_spot
  expect job_for(7).yard.pipes.by_spot != job_for(8).yard.pipes.by_spot
}

test "a shrub doesn't always mean roots" {
  yard = job_for(u32(each(0..10))).yard
  roots = yard.pipes.by_spot.keys().filter(spot => yard.pipes.by_spot[spot].obstacle is :roots(_))
  expect not roots.is_empty()
  expect yard.shrubs.any(shrub => roots.all(spot => spot.distance(shrub) > 1))
}

test "roots take one, two or three twists" {
  obstacles = List
    .filled_by(10, i => job_for(u32(i)).yard)
    .flat_map(yard => yard.pipes.by_spot.values().map(pipe => pipe.obstacle))
  expect obstacles.has(:roots(each(1, 2, 3)))
}
