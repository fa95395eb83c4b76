// Makes up yards. It aims for a yard that's fun, and Job.of decides whether that yard is fair.
import random { Rng }
import ./camera { Camera }
import ./grid { Direction, Spot }
import ./job { Job, Yard }
import ./network { Network }
import ./water

// About one try in 13 gives a fair yard, so only a mistake here can use them all up.
const tries_per_job = 1000
const tries_per_branch = 60
const spur_ends: List<network.Obstacle> = [:blockage, :blockage, :clear]
const root_count = 4
const idle_shrub_count = 3
const min_cover_spacing = 8

// From every cover, the fault is at least this far in and around this many bends.
const min_fault_metres = 7
const min_fault_bends = 2

// The same number always gives the same job.
pub fn job_for(number: u32) -> Job {
  // The puddle doesn't give the fault away.
  claim result.yard.puddle.distance(result.yard.fault) >= 4

  var rng = random.new(number)
  for _ in 0..tries_per_job {
    if propose(edit rng) is some(yard) and Job.of(yard) is some(fair) { return fair }
  }

  panic("job {number} has no fair yard")
}

fn propose(edit rng: Rng) -> Yard? {
  claim if result is some(yard) { yard.puddle.distance(yard.fault) >= 4 }

  sewer = Spot { x: rng.between(5, grid.columns - 6), y: grid.street_row }
  var pipes = Network.new(sewer), inlets = [sewer; 3]
  for edit inlet in inlets { inlet = try add_branch(edit pipes, :house, edit rng) }
  rng.shuffle(edit inlets)
  covers = try choose_covers(pipes, edit rng)

  for obstacle in spur_ends {
    end = try add_branch(edit pipes, :dead_end, edit rng)
    pipes.obstruct(end, obstacle)
  }

  planned_route = try rng.choice(ways_to_good_faults(pipes, inlets, covers))
  fault = planned_route[planned_route.size - 1]
  pipes.obstruct(fault, :blockage)

  shrubs = plant_shrubs(edit pipes, covers, edit rng)
  puddle = try rng.choice(bare_lawn(pipes).filter(spot => {
    4 <= spot.y <= 12 and spot.distance(fault) >= 4 and covers.all(it => it.distance(spot) >= 3)
  }))

  Yard { pipes, inlets, covers, fault, planned_route, shrubs, puddle }
}

type Goal = house | dead_end

// Lays a branch from somewhere on the network, and returns its upper end.
fn add_branch(edit pipes: Network, goal: Goal, edit rng: Rng) -> Spot? {
  starts = if pipes.by_spot.size == 1 { pipes.by_spot.keys() } else { junction_sites(pipes, goal) }
  for _ in 0..tries_per_branch {
    start = try rng.choice(starts)
    branch = wander(start, goal, edit rng) else continue
    if not has_room(pipes, branch) { continue }
    for i in 1..branch.size { pipes.lay(branch[i], branch[i - 1]) }
    return branch.last()
  }

  none
}

fn junction_sites(pipes: Network, goal: Goal) -> List<Spot> {
  straight_pipes(pipes).filter(spot => goal is :dead_end or spot.y >= 7)
}

fn straight_pipes(pipes: Network) -> List<Spot> {
  pipes.by_spot.keys().filter(spot => spot.is_lawn() and pipes.is_straight(spot))
}

// Returns `start`, and then a few straight runs at right angles. It's none if they leave the lawn
// for anywhere but their goal.
fn wander(start: Spot, goal: Goal, edit rng: Rng) -> List<Spot>? {
  var branch: List<Spot> = [start], tip = start, runs = 0
  var is_sideways = start.is_lawn() and rng.chance(0.6)
  while goal is :house or runs < 2 {
    direction = run_direction(is_sideways, goal, edit rng)
    for _ in 0..rng.between(2, if is_sideways { 7 } else { 4 }) {
      tip = try tip.step(direction)
      branch.push(tip)
      if tip.y < grid.house_rows {
        return if goal is :house { branch } else { none }
      }

      if not tip.is_lawn() or tip.x == 0 or tip.x == grid.columns - 1 { return none }
    }

    is_sideways = not is_sideways
    runs += 1
  }

  branch
}

fn run_direction(is_sideways: Bool, goal: Goal, edit rng: Rng) -> Direction {
  if is_sideways {
    return if rng.chance(0.5) { :east } else { :west }
  }

  if rng.chance(if goal is :house { 0.85 } else { 0.5 }) { :north } else { :south }
}

// A branch keeps a square of earth between itself and any other pipe, so that a sketch is legible.
fn has_room(pipes: Network, branch: [Spot]) -> Bool {
  for i in 1..branch.size {
    is_near =
      pipes.by_spot.any((spot, _) => spot != branch[i - 1] and spot.distance(branch[i]) <= 1)
    if is_near or branch[..i - 1].any(spot => spot.distance(branch[i]) <= 1) { return false }
  }

  true
}

// The covers are numbered from west to east.
fn choose_covers(pipes: Network, edit rng: Rng) -> [Spot; job.cover_count]? {
  var sites = straight_pipes(pipes), covers = List<Spot>()
  for _ in 0..job.cover_count {
    cover = try rng.choice(sites)
    sites.retain(spot => spot.distance(cover) >= min_cover_spacing)
    covers.push(cover)
  }

  covers.sort_by(spot => spot.x)
  [covers[0], covers[1], covers[2]]
}

// A good fault takes some finding, and leaves at least one tap that drains freely.
fn ways_to_good_faults(pipes: Network, inlets: [Spot], covers: [Spot]) -> List<List<Spot>> {
  var ways = List<List<Spot>>(), too_easy = Set<Spot>()
  for cover in covers {
    var probe = Camera.new(pipes, cover)
    explore(edit probe, edit ways, edit too_easy)
  }

  sites = straight_pipes(pipes)
  ways.filter(way => {
    end = way[way.size - 1]
    tap_count = inlets.count(inlet => water.flows_through(pipes, inlet, end))
    sites.has(end) and not too_easy.has(end) and 0 < tap_count < inlets.size
  })
}

// Drives the camera everywhere that it can go. The pipes have no roots yet, so it never snags.
fn explore(edit probe: Camera, edit ways: List<List<Spot>>, edit too_easy: Set<Spot>) {
  ways.push(probe.route)
  if probe.counter < min_fault_metres or probe.bends < min_fault_bends { too_easy.add(probe.tip()) }
  for direction in Direction.all {
    next = probe.tip().step(direction) else continue
    probe.push(next) catch _ { continue }
    explore(edit probe, edit ways, edit too_easy)
    probe.pull() catch _ { panic("there are no roots yet") }
  }
}

// Roots only grow next to a shrub, which makes them a landmark. Some shrubs have no pipe near.
fn plant_shrubs(edit pipes: Network, covers: [Spot], edit rng: Rng) -> List<Spot> {
  bare = bare_lawn(pipes)
  var shrubs = rng.sample(bare, idle_shrub_count)
  sites = straight_pipes(pipes).filter(spot => not covers.has(spot) and not pipes.is_blocked(spot))
  for spot in rng.sample(sites, root_count) {
    shrub = rng.choice(bare.filter(beside => beside.distance(spot) == 1)) else continue
    shrubs.push_unique(shrub)
    pipes.obstruct(spot, :roots(rng.between(1, 3)))
  }

  shrubs
}

fn bare_lawn(pipes: Network) -> List<Spot> {
  grid.all_spots().filter(spot => spot.is_lawn() and not pipes.by_spot.has(spot))
}
