// Where the water goes when a tap has been running for a while.
import ./grid { Spot }
import ./network { Network }

// Water backs up this many metres of pipe behind a blockage. Then it leaks out into the garden.
pub const backup_metres = 4

pub type Water = dry | running | standing

spec fn height(pipes: Network, spot: Spot) -> Int {
  if pipes.by_spot.get(spot) is some(pipe) { pipe.height } else { 0 }
}

// Whether water that's poured in at `from` gets to `spot` by running downhill.
pub spec fn runs_to(pipes: Network, from: Spot, spot: Spot) -> Bool {
  claim if result { spot == from or height(pipes, spot) < height(pipes, from) }
  decreases height(pipes, from)

  if from == spot { return true }
  not pipes.is_blocked(from) and pipes.below(from) is some(next) and runs_to(pipes, next, spot)
}

// The first blockage that water from `from` runs into.
pub spec fn first_blockage(pipes: Network, from: Spot) -> Spot? {
  claim if result is some(dam) { pipes.is_blocked(dam) and runs_to(pipes, from, dam) }
  decreases height(pipes, from)

  if pipes.is_blocked(from) { return from }
  first_blockage(pipes, try pipes.below(from))
}

fn next_downstream(pipes: Network, spot: Spot) -> Spot? {
  if pipes.is_blocked(spot) { none } else { pipes.below(spot) }
}

pub fn flows_through(pipes: Network, inlet: Spot, spot: Spot) -> Bool {
  claim result == runs_to(pipes, inlet, spot)

  var front = inlet
  while front != spot {
    invariant runs_to(pipes, front, spot) == runs_to(pipes, inlet, spot)
    decreases height(pipes, front)

    front = next_downstream(pipes, front) else return false
  }

  true
}

// Returns the blockage that holds back water from `inlet`, or none if it gets to the sewer.
pub fn held_at(pipes: Network, inlet: Spot) -> Spot? {
  claim result == first_blockage(pipes, inlet)

  var front = inlet
  while not pipes.is_blocked(front) {
    invariant first_blockage(pipes, front) == first_blockage(pipes, inlet)
    decreases height(pipes, front)

    front = try pipes.below(front)
  }

  front
}

// Returns what's in the pipe at `spot` while a tap pours into `inlet`. Standing water finds its
// level, so it fills side branches too.
pub fn water_at(pipes: Network, inlet: Spot, spot: Spot) -> Water {
  claim terminates
  claim never panics

  if held_at(pipes, inlet) is some(dam) and held_at(pipes, spot) == dam {
    if pipes.by_spot[spot].height - pipes.by_spot[dam].height <= backup_metres { return :standing }
  }

  if flows_through(pipes, inlet, spot) { :running } else { :dry }
}

// A tap wets every pipe on its way downhill, and running water is nowhere else.
pub proof fn follows_the_pipes(pipes: Network, inlet: Spot, spot: Spot) {
  claim if runs_to(pipes, inlet, spot) { water_at(pipes, inlet, spot) != :dry }
  claim if water_at(pipes, inlet, spot) == :running { runs_to(pipes, inlet, spot) }
}

// Water stands just in the pipes that lead down to the tap's blockage, up to one level.
pub proof fn backs_up(pipes: Network, inlet: Spot, spot: Spot) {
  claim (water_at(pipes, inlet, spot) == :standing)
    == (first_blockage(pipes, inlet) is some(dam)
      and runs_to(pipes, spot, dam)
      and height(pipes, spot) <= height(pipes, dam) + backup_metres)
}

// Once a tap's water meets a blockage, every pipe that's lower than it is dry.
pub proof fn never_passes_a_blockage(pipes: Network, inlet: Spot, dam: Spot, spot: Spot) {
  require pipes.is_blocked(dam), runs_to(pipes, inlet, dam)
  require height(pipes, spot) < height(pipes, dam)
  claim water_at(pipes, inlet, spot) == :dry
}

// A blockage is wet just if it's the one that holds the tap's water back.
pub proof fn wets_one_blockage(pipes: Network, inlet: Spot, spot: Spot) {
  require pipes.is_blocked(spot)
  claim (water_at(pipes, inlet, spot) != :dry) == (first_blockage(pipes, inlet) == spot)
}
