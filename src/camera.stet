// The camera, and the cable that tethers it to the cover that it went down.
import ./gear { Kit }
import ./grid { Direction, Spot }
import ./network { Network }

// These are in metres of cable.
pub const shortest_reel = 8
pub const full_reel = 18
pub type Reel = Int where shortest_reel <= it <= full_reel

// Each metre of cable adds 1 to the drag. Past `max_drag` the cable buckles.
pub const max_drag = 22

pub fn drag_per_bend(kit: Kit) -> Int {
  if kit.has(:slick_cable) { 1 } else { 2 }
}

// Why the cable won't go any further.
pub type Refusal = snagged | no_opening | blocked | out_of_cable | too_much_drag

// A route lists the squares from the entry onward. It follows the pipes a metre at a time, never
// doubles back, and goes no further than a blockage.
pub spec fn is_route(pipes: Network, route: [Spot]) -> Bool {
  route.size >= 1
    and (every i in 1..route.size { pipes.joins(route[i - 1], route[i]) })
    and (every i in 1..route.size { not pipes.is_blocked(route[i - 1]) })
    and (every i in 2..route.size { route[i] != route[i - 2] })
}

pub spec fn length_of(route: [Spot]) -> Int {
  if route.size < 2 { return 0 }
  last = route.size - 1
  length_of(route[..last]) + route[last - 1].distance(route[last])
}

pub spec fn bends_in(route: [Spot]) -> Int {
  claim 0 <= result <= route.size

  if route.size < 3 { return 0 }
  last = route.size - 1
  turns = route[last].x != route[last - 2].x and route[last].y != route[last - 2].y
  bends_in(route[..last]) + if turns { 1 } else { 0 }
}

pub spec fn is_within_reach(pipes: Network, route: [Spot], kit: Kit, reel: Reel) -> Bool {
  is_route(pipes, route)
    and length_of(route) <= reel
    and length_of(route) + drag_per_bend(kit) * bends_in(route) <= max_drag
}

// How many twists it would take to get free, after a push into this square.
pub spec fn grip_at(probe: Camera, spot: Spot) -> Int {
  some(:roots(grip)) = probe.pipes.by_spot.get(spot)?.obstacle else return 0
  if probe.cut_roots.has(spot) { 0 } else if probe.kit.has(:cutter) { 1 } else { grip }
}

pub type Camera {
  pub readonly pipes: Network,
  pub readonly kit: Kit,
  pub readonly reel: Reel,
  pub readonly route: List<Spot>,
  pub readonly cut_roots: List<Spot> = [],
  pub readonly counter: Size = 0,  // metres of cable paid out
  pub readonly bends: Size = 0,
  pub readonly snag: Size = 0,  // twists until the camera is free
  aim: Direction,               // the way that the camera faces while it's at the entry
} where route.size >= 1
  claim is_within_reach(@pipes, @route, @kit, @reel)
  // The counter always equals the length of the route back to the entry.
  claim @counter == length_of(@route)
  claim @bends == bends_in(@route)

pub fn Camera.new(
  take pipes: Network,
  entry: Spot,
  take kit: Kit = [],
  reel: Reel = full_reel,
) -> Camera {
  claim result.route == [entry] and result.snag == 0 and identical(result.pipes, pipes)
  claim result.kit == kit and result.reel == reel and result.cut_roots.is_empty()

  aim = pipes.openings(entry).first() else panic("an entry always opens onto a pipe")
  Camera { pipes, kit, reel, route: [entry], aim }
}

// Winds in the cable, and starts again from another entry.
pub fn Camera.move_to(edit self, entry: Spot) {
  self = Camera { ..Camera.new(@pipes, entry, @kit, @reel), cut_roots: @cut_roots }
}

pub fn Camera.entry(self) -> Spot { @route[0] }

pub fn Camera.tip(self) -> Spot { @route[@route.size - 1] }

pub fn Camera.is_at_entry(self) -> Bool { @route.size == 1 }

pub fn Camera.drag(self) -> Int { @counter + drag_per_bend(@kit) * @bends }

pub fn Camera.facing(self) -> Direction {
  if @is_at_entry() { return @aim }
  @route[@route.size - 2].direction_to(@tip()) else panic("a route's squares are neighbours")
}

// At the entry, turns the camera to the next opening on its left or its right.
pub fn Camera.swivel(edit self, turn: grid.Turn) {
  require @is_at_entry()

  for _ in Direction.all {
    @aim = @aim.turned(turn)
    if @pipes.follow(@entry(), @aim) is not none { return }
  }
}

// Returns 1 if going on to `next` would put another bend in the cable.
fn bends_added(route: [Spot], next: Spot) -> Size {
  before = route.get(route.size - 2) else return 0
  if before.x != next.x and before.y != next.y { 1 } else { 0 }
}

fn Camera.refusal(self, next: Spot) -> Refusal? {
  if @snag > 0 { return :snagged }
  if @pipes.is_blocked(@tip()) { return :blocked }
  if not @pipes.joins(@tip(), next) or @route.get(@route.size - 2) == next { return :no_opening }
  if @counter >= @reel { return :out_of_cable }
  if @drag() + 1 + drag_per_bend(@kit) * bends_added(@route, next) > max_drag {
    return :too_much_drag
  }

  none
}

// Pays out a metre of cable, to move the camera to `next`. Roots there snag it.
pub fn Camera.push(edit self, next: Spot) {
  // A free camera goes wherever the cable can reach.
  claim succeeds
    == (old @snag == 0 and is_within_reach(old @pipes, old @route + [next], @kit, @reel))
  claim if succeeds {
    @route == old @route + [next] and @counter == old @counter + 1
  }

  // Roots snag it every time until they've been cut, and nothing else does.
  claim if succeeds { @snag == grip_at(old self, next) }
  claim if fails { identical(self, old self) }
  claim identical(@pipes, old @pipes) and @kit == old @kit and @cut_roots == old @cut_roots
  claim @reel == old @reel

  if @refusal(next) is some(reason) { fail reason }
  @bends += bends_added(@route, next)
  @counter += 1
  @route.push(next)
  if @pipes.by_spot[next].obstacle is :roots(grip) and not @cut_roots.has(next) {
    @snag = if @kit.has(:cutter) { 1 } else { grip }
  }
}

// Takes in a metre of cable. Roots only snag the camera on its way in.
pub fn Camera.pull(edit self) {
  require not @is_at_entry()
  claim fails == (old @snag > 0)
  claim if succeeds {
    old @route == @route + [old @tip()] and @counter == old @counter - 1 and @snag == 0
  }

  claim if fails { identical(self, old self) }
  claim identical(@pipes, old @pipes) and @kit == old @kit and @cut_roots == old @cut_roots
  claim @reel == old @reel

  if @snag > 0 { fail Refusal.snagged }
  left = @tip()
  @route.truncate(@route.size - 1)
  @bends -= bends_added(@route, left)
  @counter -= 1
}

pub fn Camera.twist(edit self) {
  require @snag > 0
  claim identical(self, Camera { ..old self, snag: old @snag - 1, cut_roots: @cut_roots })
  claim @cut_roots == if @kit.has(:cutter) { old @cut_roots + [@tip()] } else { old @cut_roots }

  @snag -= 1
  if @kit.has(:cutter) { @cut_roots.push(@tip()) }
}

// Left, ahead and right are enough to steer by, wherever a route goes next.
pub proof fn can_steer(probe: Camera, next: Spot) {
  require not probe.is_at_entry(), is_route(probe.pipes, probe.route + [next])
  claim any turn in [grid.Turn.left, :ahead, :right] {
    probe.tip().step(probe.facing().turned(turn)) == next
  }
}

// Each square of a route after the first takes a metre of cable.
pub proof fn is_a_metre_a_square(pipes: Network, route: [Spot]) {
  require is_route(pipes, route)
  claim length_of(route) == route.size - 1
  decreases route.size

  if route.size > 1 { is_a_metre_a_square(pipes, route[..route.size - 1]) }
}

// If the end of a route is within reach, so is every square before it.
pub proof fn reaches_along_the_way(pipes: Network, route: [Spot], kit: Kit, reel: Reel, size: Int) {
  require 1 <= size <= route.size
  claim if is_within_reach(pipes, route, kit, reel) {
    is_within_reach(pipes, route[..size], kit, reel)
  }

  decreases route.size

  if size < route.size {
    reaches_along_the_way(pipes, route[..route.size - 1], kit, reel, size)
  }
}

// A route visits no square twice, so the counter never includes a loop or a detour.
pub proof fn never_revisits(pipes: Network, route: [Spot], i: Int, j: Int) {
  require is_route(pipes, route), 0 <= i < j < route.size
  claim route[i] != route[j]
  decreases j - i

  if pipes.below(route[i + 1]) == route[i] {
    keeps_climbing(pipes, route, i, j)
  } else if pipes.below(route[j - 1]) == route[j] {
    was_descending(pipes, route, i, j)
  } else if j - i > 2 {
    // If both ends were one square, they'd drain into one square too.
    never_revisits(pipes, route, i + 1, j - 1)
  }
}

spec fn is_higher(pipes: Network, a: Spot, b: Spot) -> Bool {
  pipes.by_spot.has(a)
    and pipes.by_spot.has(b)
    and pipes.by_spot[a].height > pipes.by_spot[b].height
}

// After a step uphill, the only way down is back.
proof fn keeps_climbing(pipes: Network, route: [Spot], i: Int, j: Int) {
  require is_route(pipes, route), 0 <= i < j < route.size, pipes.below(route[i + 1]) == route[i]
  claim pipes.below(route[j]) == route[j - 1] and is_higher(pipes, route[j], route[i])
  decreases j - i

  if j > i + 1 { keeps_climbing(pipes, route, i, j - 1) }
}

proof fn was_descending(pipes: Network, route: [Spot], i: Int, j: Int) {
  require is_route(pipes, route), 0 <= i < j < route.size, pipes.below(route[j - 1]) == route[j]
  claim pipes.below(route[i]) == route[i + 1] and is_higher(pipes, route[i], route[j])
  decreases j - i

  if j > i + 1 { was_descending(pipes, route, i + 1, j) }
}
