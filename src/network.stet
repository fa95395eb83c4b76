// The buried pipes. A square holds at most one metre of pipe, which drains into a neighbouring
// square, so the pipes form a tree whose root is the sewer.
import ./grid { Direction, Spot }

// How many twists of the cable it takes to tear the camera free.
pub type Grip = Int where 1 <= it <= 3

pub type Obstacle = clear | roots(Grip) | blockage

pub data Pipe {
  drains_to: Spot?,  // This is none at the sewer.
  height: Size,      // Every metre of pipe falls by the same amount, which is the unit here.
  obstacle: Obstacle = :clear,
}

pub type Network { pub readonly by_spot: Map<Spot, Pipe> }
  // Every pipe drains into a lower one, a metre away.
  claim every spot, pipe in @by_spot {
    if pipe.drains_to is some(next) {
      spot.distance(next) == 1 and @by_spot.has(next) and @by_spot[next].height + 1 == pipe.height
    }
  }

pub fn Network.new(sewer: Spot) -> Network {
  Network { by_spot: Map.of_pairs([(sewer, Pipe { drains_to: none, height: 0 })]) }
}

// Lays a metre of pipe in an empty square, draining into the pipe in a neighbouring one.
pub fn Network.lay(edit self, spot: Spot, drains_to: Spot) {
  require not @by_spot.has(spot), @by_spot.has(drains_to), spot.distance(drains_to) == 1

  @by_spot[spot] = Pipe { drains_to, height: @by_spot[drains_to].height + 1 }
}

pub fn Network.obstruct(edit self, spot: Spot, obstacle: Obstacle) {
  require @by_spot.has(spot)

  @by_spot[spot].obstacle = obstacle
}

// Returns none at the sewer, and where there's no pipe.
pub fn Network.below(self, spot: Spot) -> Spot? { (try @by_spot.get(spot)).drains_to }

pub fn Network.is_blocked(self, spot: Spot) -> Bool {
  @by_spot.get(spot) is some(pipe) and pipe.obstacle is :blockage
}

// Pipes that only lie side by side aren't joined.
pub fn Network.joins(self, a: Spot, b: Spot) -> Bool { @below(a) == b or @below(b) == a }

// Returns the square that a pipe leads to that way, if one does.
pub fn Network.follow(self, spot: Spot, direction: Direction) -> Spot? {
  next = try spot.step(direction)
  if @joins(spot, next) { next } else { none }
}

pub fn Network.openings(self, spot: Spot) -> List<Direction> {
  Direction.all.filter(direction => @follow(spot, direction) is not none)
}

pub fn Network.is_straight(self, spot: Spot) -> Bool {
  @openings(spot) is [one, other] and one == other.opposite()
}
