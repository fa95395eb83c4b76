// What the camera can see: where it is, and along the pipe as far as the next joint. The monitor
// is drawn from this alone, so it can't give away the rest.
import ./afternoon { Afternoon }
import ./grid { Direction, Spot, Turn }
import ./job { Cover, Room }
import ./water { Water }

const lamp_metres = 3
const lamp_metres_under_water = 1

pub type Landmark = cover(Cover) | roots | blockage | sewer | downpipe

pub data Square {
  ways: List<Turn>,  // the openings, apart from the one behind
  landmark: Landmark?,
  water: Water,
}

pub type Side = way(Turn) | behind | above

pub type Flow =
  | dry
  | running(from: Side, to: Side)
  | submerged
  | held_back  // The camera is on the dry side of a blockage, with water on the other.

pub data Sight {
  squares: List<Square>,  // a metre apart, starting with the camera's own
  flow: Flow,
  tap: Room?,
} where squares.size >= 1

pub fn Square.is_joint(self) -> Bool { @ways != [:ahead] or @landmark is not none }

pub fn look(day: Afternoon) -> Sight {
  facing = day.probe.facing()
  flow = flow_at_tip(day)
  lamp = if flow is :submerged { lamp_metres_under_water } else { lamp_metres }
  var spot = day.probe.tip(), squares: List<Square> = [square_at(day, spot)]
  while squares.size <= lamp and not day.probe.pipes.is_blocked(spot) {
    spot = day.probe.pipes.follow(spot, facing) else break
    squares.push(square_at(day, spot))
    if squares[squares.size - 1].is_joint() { break }
  }

  Sight { squares, flow, tap: day.tap }
}

fn square_at(day: Afternoon, spot: Spot) -> Square {
  pipes = day.probe.pipes
  facing = day.probe.facing()
  if pipes.is_blocked(spot) {
    // Only its near side shows.
    near_side = spot.step(facing.opposite()) else spot
    return Square { ways: [], landmark: :blockage, water: day.water_at(near_side) }
  }

  Square {
    ways: Turn.all.filter(turn => pipes.follow(spot, facing.turned(turn)) is not none),
    landmark: landmark_at(day, spot),
    water: day.water_at(spot),
  }
}

fn landmark_at(day: Afternoon, spot: Spot) -> Landmark? {
  yard = day.job.yard
  if yard.covers.find(spot) is some(cover) { return :cover(cover) }
  if yard.inlets.has(spot) { return :downpipe }
  if yard.pipes.below(spot) is none { return :sewer }
  if yard.pipes.pipes[spot].obstacle is :roots(_) { :roots } else { none }
}

fn flow_at_tip(day: Afternoon) -> Flow {
  tip = day.probe.tip()
  pipes = day.probe.pipes
  match day.water_at(tip) {
    :dry => :dry
    :standing => if square_at(day, tip).water is :dry { :held_back } else { :submerged }
    :running => {
      source = Direction.all.first_where(direction => {
        tip.step(direction) is some(spot)
          and pipes.below(spot) == tip
          and day.water_at(spot) is :running
      })

      outlet = tip.direction_to(pipes.below(tip) else tip)
      facing = day.probe.facing()
      :running(
        if source is some(direction) { side_of(facing, direction) } else { :above },
        if outlet is some(direction) { side_of(facing, direction) } else { :way(:ahead) },
      )
    }
  }
}

fn side_of(facing: Direction, direction: Direction) -> Side {
  turn = facing.turn_to(direction) else return :behind
  :way(turn)
}
