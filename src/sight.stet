// What the camera can see: where it is, and along the pipe as far as the next joint. The monitor
// is drawn from this alone, so it can't give away the rest.
import ./afternoon { Afternoon }
import ./grid { Direction, Spot, Turn }
import ./job { Cover, Room }
import ./unseen
import ./water { Water }

const lamp_metres = 3
const lamp_metres_under_water = 1

pub type Landmark = cover(Cover) | roots | cut_roots | blockage | sewer | downpipe

pub data Square {
  ways: List<Turn>,  // the openings, apart from the one behind
  landmark: Landmark?,
  water: Water,
}

pub type Side = way(Turn) | behind | above

pub type Flow =
  | dry
  | running(from: Side, to: Side)
  | submerged
  | held_back  // The camera is on the dry side of a blockage, with water on the other.

pub data Sight {
  squares: List<Square>,  // a metre apart, starting with the camera's own
  flow: Flow,
  tap: Room?,
} where squares.size >= 1

pub fn Square.is_joint(self) -> Bool { @ways != [:ahead] or @landmark is not none }

pub fn look(day: Afternoon) -> Sight {
  // It shows every square that the lamp reaches, and no other.
  claim every metres, square in result.squares {
    unseen.lit(day, metres) is some(spot) and square == square_at(day, spot)
  }

  claim unseen.lit(day, result.squares.size) is none
  claim result.flow == flow_at_tip(day) and result.tap == day.tap

  // The caption tells of the water that the camera is really in.
  claim (result.flow is :dry) == (day.water_at(day.probe.tip()) is :dry)
  claim (result.flow is :running(_, _)) == (day.water_at(day.probe.tip()) is :running)

  facing = day.probe.facing()
  flow = flow_at_tip(day)
  lamp = if flow is :submerged { lamp_metres_under_water } else { lamp_metres }
  var spot = day.probe.tip(), squares: List<Square> = [square_at(day, spot)]
  while squares.size <= lamp and not day.job.yard.pipes.is_blocked(spot) {
    invariant unseen.lit(day, squares.size - 1) == spot
    invariant squares.size == 1 or not unseen.is_joint(day, spot)
    invariant every metres, square in squares {
      unseen.lit(day, metres) is some(place) and square == square_at(day, place)
    }

    spot = day.job.yard.pipes.follow(spot, facing) else break
    squares.push(square_at(day, spot))
    if squares[squares.size - 1].is_joint() { break }
  }

  Sight { squares, flow, tap: day.tap }
}

// With the camera against a blockage, it finds water just if that's the fault and the tap floods.
pub proof fn tells_the_fault_apart(day: Afternoon) {
  require day.stage is :working, day.job.yard.pipes.is_blocked(day.probe.tip())
  claim (look(day).flow is not :dry)
    == (day.probe.tip() == day.job.yard.fault and day.is_flooding())

  if day.tap is some(room) {
    water.wets_one_blockage(day.job.yard.pipes, day.job.yard.inlet(room), day.probe.tip())
  }
}

// Nothing beyond the lamp makes any difference to what the camera sees.
pub proof fn ends_with_the_lamp(a: Afternoon, b: Afternoon) {
  require unseen.is_alike_by_lamplight(a, b)
  claim look(a) == look(b)

  lit_alike(a, b, 4)
  prove every metres in 0..=3 { unseen.lit(a, metres) == unseen.lit(b, metres) } by {
    lit_alike(a, b, metres)
  }

  prove every metres in 0..=3 {
    if unseen.lit(a, metres) is some(spot) { square_at(a, spot) == square_at(b, spot) }
  } by {
    squares_alike(a, b, metres)
  }

  prove flow_at_tip(a) == flow_at_tip(b) by { squares_alike(a, b, 0) }
  prove look(a).squares.size == look(b).squares.size
}

proof fn lit_alike(a: Afternoon, b: Afternoon, metres: Int) {
  require unseen.is_alike_by_lamplight(a, b)
  claim unseen.lit(a, metres) == unseen.lit(b, metres)
  decreases metres

  if metres > 0 { lit_alike(a, b, metres - 1) }
}

proof fn squares_alike(a: Afternoon, b: Afternoon, metres: Int) {
  require unseen.is_alike_by_lamplight(a, b), 0 <= metres <= 3
  claim if unseen.lit(a, metres) is some(spot) { square_at(a, spot) == square_at(b, spot) }

  if unseen.lit(a, metres) is some(spot) {
    prove unseen.looks_alike(a, b, spot)
    if a.job.yard.pipes.is_blocked(spot) {
      if metres > 0 and unseen.lit(a, metres - 1) is some(near_side) {
        prove spot.step(a.probe.facing().opposite()) == near_side
        prove unseen.looks_alike(a, b, near_side)
      }
    } else {
      prove landmark_at(a, spot) == landmark_at(b, spot)
    }
  }
}

fn square_at(day: Afternoon, spot: Spot) -> Square {
  claim result.is_joint() == unseen.is_joint(day, spot)

  // It shows no water that isn't there, and only a blockage can hide any.
  claim result.water == day.water_at(spot)
    or (result.water is :dry and day.job.yard.pipes.is_blocked(spot))

  pipes = day.job.yard.pipes
  facing = day.probe.facing()
  if pipes.is_blocked(spot) {
    // Only its near side shows.
    near_side = spot.step(facing.opposite()) else spot
    shown = if day.water_at(near_side) is :dry { Water.dry } else { day.water_at(spot) }
    return Square { ways: [], landmark: :blockage, water: shown }
  }

  Square {
    ways: Turn.all.filter(turn => pipes.follow(spot, facing.turned(turn)) is not none),
    landmark: landmark_at(day, spot),
    water: day.water_at(spot),
  }
}

fn landmark_at(day: Afternoon, spot: Spot) -> Landmark? {
  yard = day.job.yard
  if yard.covers.find(spot) is some(cover) { return :cover(cover) }
  if yard.inlets.has(spot) { return :downpipe }
  if yard.pipes.below(spot) is none { return :sewer }
  if yard.pipes.by_spot[spot].obstacle is not :roots(_) { return none }
  if day.probe.cut_roots.has(spot) { :cut_roots } else { :roots }
}

fn flow_at_tip(day: Afternoon) -> Flow {
  tip = day.probe.tip()
  pipes = day.job.yard.pipes
  match day.water_at(tip) {
    :dry => :dry
    :standing => if square_at(day, tip).water is :dry { :held_back } else { :submerged }
    :running => {
      source = Direction.all.first_where(direction => {
        tip.step(direction) is some(spot)
          and pipes.below(spot) == tip
          and day.water_at(spot) is :running
      })

      outlet = tip.direction_to(pipes.below(tip) else tip)
      facing = day.probe.facing()
      :running(
        if source is some(direction) { side_of(facing, direction) } else { :above },
        if outlet is some(direction) { side_of(facing, direction) } else { :way(:ahead) },
      )
    }
  }
}

fn side_of(facing: Direction, direction: Direction) -> Side {
  turn = facing.turn_to(direction) else return :behind
  :way(turn)
}
