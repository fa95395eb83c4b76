// Makes a second job that differs from the first only where the plumber hasn't looked. It works
// from the rules in NOTES.md, and uses neither the sight nor the proofs' definitions.
import ./afternoon { Afternoon }
import ./grid { Direction, Spot }
import ./helpers { job_of }
import ./job { Job, Yard }
import ./water

// Returns the squares that the lamp or the spade has reached just now.
pub fn in_view(day: Afternoon) -> List<Spot> {
  yard = day.job.yard
  var spot = day.probe.tip(), seen: List<Spot> = day.holes + [spot]
  for _ in 0..if day.water_at(spot) is :standing { 1 } else { 3 } {
    if yard.pipes.is_blocked(spot) { break }
    spot = yard.pipes.follow(spot, day.probe.facing()) else break
    seen.push(spot)
    is_plain = yard.pipes.is_straight(spot) and yard.pipes.by_spot[spot].obstacle is :clear
    if not is_plain or yard.covers.has(spot) { break }
  }

  seen
}

// The twin has roots just where the original doesn't, a stub wherever one fits, and if it can, its
// fault somewhere else.
pub fn twin_of(original: Afternoon, seen: Set<Spot>) -> Job {
  yard = original.job.yard
  var twin = yard
  for spot, pipe in yard.pipes.by_spot {
    if seen.has(spot) or pipe.obstacle is :blockage { continue }
    twin.pipes.obstruct(spot, if pipe.obstacle is :clear { :roots(3) } else { :clear })
    for beside in Direction.all.filter_map(direction => spot.step(direction)) {
      if not seen.has(beside) and not twin.pipes.by_spot.has(beside) {
        twin.pipes.lay(beside, spot)
      }
    }
  }

  if twin.planned_route.size > 2 and not seen.has(twin.fault) {
    var moved = twin
    moved.pipes.obstruct(moved.fault, :clear)
    _ = moved.planned_route.pop()
    moved.fault = moved.planned_route[moved.planned_route.size - 1]
    moved.pipes.obstruct(moved.fault, :blockage)
    is_hidden = not seen.has(moved.fault) and has_same_clues(twin, moved, seen, original.holes)
    if is_hidden and Job.of(moved) is some(fair) { return fair }
  }

  job_of(twin)
}

// The water and the sodden soil are meant to give the fault away.
fn has_same_clues(one: Yard, other: Yard, seen: Set<Spot>, holes: [Spot]) -> Bool {
  job.Room.all.all(room => one.floods(room) == other.floods(room))
    and holes.all(hole => (hole.distance(one.fault) <= 2) == (hole.distance(other.fault) <= 2))
    and one.inlets.all(inlet => seen.all(spot => {
      water.water_at(one.pipes, inlet, spot) == water.water_at(other.pipes, inlet, spot)
    }))
}
