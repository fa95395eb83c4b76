// A job is a yard that has passed the checks that make it solvable.
import ./camera { Camera, Reel, full_reel, is_within_reach }
import ./gear { Kit }
import ./grid { Direction, Spot }
import ./network { Network }
import ./water

pub type Room = kitchen | bathroom | laundry

pub const cover_count = 3
pub type Cover = Int where 0 <= it < cover_count

pub data Yard {
  pipes: Network,
  inlets: [Spot; 3],            // where each Room's waste pipe comes down from upstairs
  covers: [Spot; cover_count],  // the camera's entries
  fault: Spot,
  planned_route: List<Spot>,  // the route from a cover to the fault that it was made with
  shrubs: List<Spot> = [],
  puddle: Spot,  // the lawn's low spot, which isn't near the fault
}

pub fn Yard.inlet(self, room: Room) -> Spot { @inlets[Int(room)] }

pub fn Yard.floods(self, room: Room) -> Bool { water.held_at(@pipes, @inlet(room)) is not none }

pub type Job { pub readonly yard: Yard }
  // The fault is within cable reach of an entry on the full reel, with any kit or none.
  claim every kit: Kit {
    is_within_reach(@yard.pipes, @yard.planned_route, kit, full_reel)
  }
  claim @yard.covers.has(@yard.planned_route[0])
    and @yard.planned_route[@yard.planned_route.size - 1] == @yard.fault
  // It's under the lawn, it holds back a tap's water, and no other blockage does.
  claim @yard.fault.is_lawn()
  claim any inlet in @yard.inlets { water.first_blockage(@yard.pipes, inlet) == @yard.fault }
  claim every inlet in @yard.inlets {
    if water.first_blockage(@yard.pipes, inlet) is some(dam) { dam == @yard.fault }
  }

// Returns none if the yard would be unfair.
pub fn Job.of(take yard: Yard) -> Job? {
  claim if result is some(fair) { identical(fair.yard, old yard) }

  probe = try drive(yard.pipes, yard.planned_route)
  if not yard.covers.has(probe.entry()) or probe.tip() != yard.fault { return none }
  if not yard.fault.is_lawn() or not has_one_fault(yard) { return none }
  Job { yard }
}

fn has_one_fault(yard: Yard) -> Bool {
  yard.inlets.any(inlet => water.held_at(yard.pipes, inlet) == yard.fault)
    and yard.inlets.all(inlet => (water.held_at(yard.pipes, inlet) else yard.fault) == yard.fault)
}

// Takes the real camera along a route, with the full reel and no kit. Returns none if it can't
// get to the end.
pub fn drive(pipes: Network, route: [Spot]) -> Camera? {
  claim (result is not none) == is_within_reach(pipes, route, [], full_reel)
  claim if result is some(arrived) { arrived.route == route }

  var probe = Camera.new(pipes, try route.first())
  for i in 1..route.size {
    invariant probe.route == route[..i] and identical(probe.pipes, pipes) and probe.snag == 0

    proof camera.reaches_along_the_way(pipes, route, [], full_reel, i + 1)
    probe.push(route[i]) catch _ { return none }
    while probe.snag > 0 { probe.twist() }
  }

  probe
}

// A way in is any route that the camera can take from a cover to the fault.
pub spec fn is_way_in(yard: Yard, route: [Spot], kit: Kit, reel: Reel) -> Bool {
  is_within_reach(yard.pipes, route, kit, reel)
    and yard.covers.has(route[0])
    and route[route.size - 1] == yard.fault
}

// Returns the planned route if this reel is long enough for it, or else one from another cover.
// It's none if the fault is out of reach from all of them.
pub fn Job.find_way_in(self, kit: Kit, reel: Reel) -> List<Spot>? {
  claim match result {
    some(way) => is_way_in(@yard, way, kit, reel)
    none => every route: [Spot] { not is_way_in(@yard, route, kit, reel) }
  }

  claim if reel == 18 { result == @yard.planned_route }

  // Only its length needs checking. Job.of drove it with no kit, and drag's limit is the same on
  // every reel, while kit can only lessen the drag.
  proof camera.is_a_metre_a_square(@yard.pipes, @yard.planned_route)
  if @yard.planned_route.size - 1 <= reel { return @yard.planned_route }
  for cover in @yard.covers {
    probe = Camera.new(copy @yard.pipes, cover, copy kit, reel)
    if way_onward(probe, @yard.fault) is some(way) { return way }
  }

  none
}

// The camera could get to `goal` by this route, from where it is now.
spec fn leads_on(probe: Camera, route: [Spot], goal: Spot) -> Bool {
  is_within_reach(probe.pipes, route, probe.kit, probe.reel)
    and route.size >= probe.route.size
    and route[..probe.route.size] == probe.route
    and route[route.size - 1] == goal
}

// Tries every branch ahead of the camera, and returns its whole route if it gets to `goal`.
fn way_onward(probe: Camera, goal: Spot) -> List<Spot>? {
  require probe.snag == 0
  claim match result {
    some(way) => leads_on(probe, way, goal)
    none => every route: [Spot] { not leads_on(probe, route, goal) }
  }

  if probe.tip() == goal { return probe.route }
  prove every route: [Spot] {
    if leads_on(probe, route, goal) {
      is_within_reach(probe.pipes, probe.route + [route[probe.route.size]], probe.kit, probe.reel)
    }
  } by {
    if leads_on(probe, route, goal) {
      camera.reaches_along_the_way(probe.pipes, route, probe.kit, probe.reel, probe.route.size + 1)
    }
  }

  for i, direction in Direction.all {
    invariant every route: [Spot] {
      if leads_on(probe, route, goal) {
        every tried in Direction.all[..i] { probe.tip().step(tried) != route[probe.route.size] }
      }
    }

    next = probe.tip().step(direction) else continue
    var further = copy probe
    further.push(next) catch _ { continue }
    while further.snag > 0 { further.twist() }
    if way_onward(further, goal) is some(way) { return way }
  }

  none
}
