// A route as its straight runs, which is how the recorder and the debrief tell it.
import ./camera
import ./grid { Direction, Spot, Turn }

pub data Leg { heading: Direction, metres: Size }

// How the camera sets off along a leg.
pub type Steering = heading(Direction) | turn(Turn)

pub fn of(route: [Spot]) -> List<Leg> {
  require route.size >= 1

  // They add up to the route's length, and following them leads to its end.
  claim result.sum(leg => leg.metres) == camera.length_of(route)
  claim leads(result, route[0], route[route.size - 1])

  var legs = List<Leg>()
  for i in 1..route.size {
    invariant legs.sum(leg => leg.metres) == camera.length_of(route[..i])
    invariant leads(legs, route[0], route[i - 1])

    heading = route[i - 1].direction_to(route[i]) else panic("a route's squares are neighbours")
    if legs.last()?.heading == heading {
      legs[legs.size - 1].metres += 1
    } else {
      legs.push(Leg { heading, metres: 1 })
    }
  }

  legs
}

spec fn leads(legs: [Leg], from: Spot, to: Spot) -> Bool {
  from.x + legs.sum(leg => leg.heading.dx * leg.metres) == to.x
    and from.y + legs.sum(leg => leg.heading.dy * leg.metres) == to.y
}

// Returns each leg's steering and metres: the first by the compass, and the rest by their turns.
pub fn as_steered(route: [Spot]) -> List<(Steering, Size)> {
  legs = of(route)
  List.filled_by(legs.size, i => {
    if i == 0 { return (Steering.heading(legs[0].heading), legs[0].metres) }
    turn = legs[i - 1].heading.turn_to(legs[i].heading) else panic("a route never doubles back")
    (Steering.turn(turn), legs[i].metres)
  })
}
