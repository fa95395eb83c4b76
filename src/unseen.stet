// What the plumber is allowed to know while a job goes on. Each function says when two afternoons
// should look the same to her, and whatever it doesn't mention is a secret. Only proofs use these.
import ./afternoon { Afternoon }
import ./app { App }
import ./grid { Direction, Spot }
import ./job { Room }

// She knows her sketch, money, kit and reel, the time, what has just happened and the camera's
// route.
pub spec fn is_alike_to_her(a: App, b: App) -> Bool {
  (one, other) = (a.day.probe, b.day.probe)
  a.job_number == b.job_number
    and identical(a.week, b.week)
    and identical(a.page, b.page)
    and a.news == b.news
    and a.news_time == b.news_time
    and a.day.elapsed == b.day.elapsed
    and one.kit == other.kit
    and one.reel == other.reel
    and one.route == other.route
    and (one.snag > 0) == (other.snag > 0)
    and is_alike_from_above(a.day, b.day)
    and is_alike_by_lamplight(a.day, b.day)
}

// From above, she sees the surface and the holes that she has dug.
pub spec fn is_alike_from_above(a: Afternoon, b: Afternoon) -> Bool {
  (one, other) = (a.job.yard, b.job.yard)
  a.stage is :working
    and b.stage is :working
    and one.covers == other.covers
    and one.shrubs == other.shrubs
    and one.puddle == other.puddle
    and a.cover == b.cover
    and a.is_flooding() == b.is_flooding()
    and a.holes == b.holes
    and every hole in a.holes { digs_alike(a, b, hole) }
}

// A hole shows what's in its own square, and whether the fault is within 2 m.
spec fn digs_alike(a: Afternoon, b: Afternoon, hole: Spot) -> Bool {
  (one, other) = (a.job.yard, b.job.yard)
  one.pipes.by_spot.get(hole)?.obstacle == other.pipes.by_spot.get(hole)?.obstacle
    and opens_alike(a, b, hole)
    and (every room: Room { (one.inlet(room) == hole) == (other.inlet(room) == hole) })
    and (hole.distance(one.fault) <= 2) == (hole.distance(other.fault) <= 2)
}

spec fn opens_alike(a: Afternoon, b: Afternoon, spot: Spot) -> Bool {
  every way: Direction {
    a.job.yard.pipes.follow(spot, way) == b.job.yard.pipes.follow(spot, way)
  }
}

// From inside the pipe, she sees the squares that the lamp reaches, and how the water moves around
// the camera. She knows which roots she has cut.
pub spec fn is_alike_by_lamplight(a: Afternoon, b: Afternoon) -> Bool {
  a.probe.tip() == b.probe.tip()
    and a.probe.facing() == b.probe.facing()
    and a.probe.cut_roots == b.probe.cut_roots
    and a.tap == b.tap
    and a.job.yard.covers == b.job.yard.covers
    and flows_alike(a, b, a.probe.tip())
    and every metres in 0..=3 {
      if lit(a, metres) is some(spot) { looks_alike(a, b, spot) }
    }
}

// The square that's this far ahead of the camera, if the lamp reaches it. The lamp stops at a
// blockage, at the next joint, and after 3 m, or 1 m under water.
pub spec fn lit(day: Afternoon, metres: Int) -> Spot? {
  decreases metres

  if metres <= 0 { return day.probe.tip() }
  if metres > if is_submerged(day) { 1 } else { 3 } { return none }
  last = try lit(day, metres - 1)
  if day.job.yard.pipes.is_blocked(last) or (metres > 1 and is_joint(day, last)) { return none }
  day.job.yard.pipes.follow(last, day.probe.facing())
}

spec fn is_submerged(day: Afternoon) -> Bool { day.water_at(day.probe.tip()) is :standing }

// Anything but a clear length of pipe that only goes straight on.
pub spec fn is_joint(day: Afternoon, spot: Spot) -> Bool {
  yard = day.job.yard
  facing = day.probe.facing()
  yard.pipes.is_blocked(spot)
    or yard.pipes.follow(spot, facing) is none
    or yard.pipes.follow(spot, facing.turned(:left)) is not none
    or yard.pipes.follow(spot, facing.turned(:right)) is not none
    or has_roots(day, spot)
    or yard.covers.has(spot)
    or yard.inlets.has(spot)
    or yard.pipes.below(spot) is none
}

// How hard the roots grip is a secret.
spec fn has_roots(day: Afternoon, spot: Spot) -> Bool {
  day.job.yard.pipes.by_spot.get(spot) is some(pipe) and pipe.obstacle is :roots(_)
}

// Only the near side of a blockage shows, so from a dry pipe the fault looks like any other. From a
// wet one, she sees whether the water reaches it.
pub spec fn looks_alike(a: Afternoon, b: Afternoon, spot: Spot) -> Bool {
  (one, other) = (a.job.yard, b.job.yard)
  if one.pipes.is_blocked(spot) or other.pipes.is_blocked(spot) {
    near_side = spot.step(a.probe.facing().opposite()) else spot
    return one.pipes.is_blocked(spot)
      and other.pipes.is_blocked(spot)
      and (a.water_at(near_side) is :dry or a.water_at(spot) == b.water_at(spot))
  }

  opens_alike(a, b, spot)
    and has_roots(a, spot) == has_roots(b, spot)
    and one.inlets.has(spot) == other.inlets.has(spot)
    and (one.pipes.below(spot) is none) == (other.pipes.below(spot) is none)
    and a.water_at(spot) == b.water_at(spot)
}

// She can tell how wet it is where the camera is and just behind it, and which way any water runs.
spec fn flows_alike(a: Afternoon, b: Afternoon, tip: Spot) -> Bool {
  behind = tip.step(a.probe.facing().opposite()) else tip
  a.water_at(tip) == b.water_at(tip)
    and (not a.job.yard.pipes.is_blocked(tip) or a.water_at(behind) == b.water_at(behind))
    and (a.water_at(tip) is not :running
      or (a.job.yard.pipes.below(tip) == b.job.yard.pipes.below(tip)
        and every spot: Spot { runs_into(a, spot, tip) == runs_into(b, spot, tip) }))
}

spec fn runs_into(day: Afternoon, from: Spot, to: Spot) -> Bool {
  day.job.yard.pipes.below(from) == to and day.water_at(from) is :running
}
