// What the plumber is allowed to know while a job goes on. Each function says when two afternoons
// should look the same to her, and whatever it doesn't mention is a secret. Only proofs use these.
import ./afternoon { Afternoon }
import ./grid { Direction, Spot }
import ./job { Room }

// From above, she sees the surface and the holes that she has dug.
pub spec fn is_alike_from_above(a: Afternoon, b: Afternoon) -> Bool {
  (one, other) = (a.job.yard, b.job.yard)
  a.stage is :working
    and b.stage is :working
    and one.covers == other.covers
    and one.shrubs == other.shrubs
    and one.puddle == other.puddle
    and a.cover == b.cover
    and a.is_flooding() == b.is_flooding()
    and a.holes == b.holes
    and every hole in a.holes { digs_alike(a, b, hole) }
}

// A hole shows what's in its own square, and whether the fault is within 2 m.
spec fn digs_alike(a: Afternoon, b: Afternoon, hole: Spot) -> Bool {
  (one, other) = (a.job.yard, b.job.yard)
  one.pipes.pipes.get(hole)?.obstacle == other.pipes.pipes.get(hole)?.obstacle
    and opens_alike(a, b, hole)
    and (every room: Room { (one.inlet(room) == hole) == (other.inlet(room) == hole) })
    and (hole.distance(one.fault) <= 2) == (hole.distance(other.fault) <= 2)
}

spec fn opens_alike(a: Afternoon, b: Afternoon, spot: Spot) -> Bool {
  every way: Direction {
    a.job.yard.pipes.follow(spot, way) == b.job.yard.pipes.follow(spot, way)
  }
}
