// Keys for a Player to press, as a terminal sends them.
import ../grid { Spot }
import ../job { Yard }

pub const up = "\x1b[A"
pub const down = "\x1b[B"
pub const right = "\x1b[C"
pub const left = "\x1b[D"

// On job 3, these reach the fault, and then sketch the route and fix it at 2:07.
pub const to_fault = "b2{up}{right}{up}{up}{up}{up}{left}"
pub const monday = "{to_fault}WDDDDDWx\r"

// On job 3, these push the camera 8 m in from cover 3.
pub const eight_metres_in = "3{right}{up}{left}{up}{left}{up}{up}{up}{right}"

// Each key draws the whole screen, so a long list would be slow.
pub type Choices = List<u8> where it.size <= 20

// Returns the keys that move the pencil from one square to another.
pub fn keys_between(from: Spot, to: Spot) -> Text {
  across = if to.x > from.x { "d" } else { "a" }
  along = if to.y > from.y { "s" } else { "w" }
  across.repeat((to.x - from.x).abs()) + along.repeat((to.y - from.y).abs())
}

// Returns the keys that take the camera this far along the planned route, with the pencil over it.
pub fn keys_toward_fault(yard: Yard, metres: Int) -> List<Text> {
  route = yard.planned_route
  ways =
    List.filled_by(route.size - 1, i => route[i].direction_to(route[i + 1]) else panic("a gap"))
  cover = yard.covers.find(route[0]) else panic("no cover")
  swivels = yard.pipes.openings(route[0]).find(ways[0]) else panic("no opening")
  var keys: List<Text> = ["{cover + 1}", right.repeat(swivels)]
  for i, way in ways[..metres] {
    turn = ways[max(i - 1, 0)].turn_to(way) else panic("it doubles back")
    keys.push([left, up, right][Int(turn)])
    if yard.pipes.by_spot[route[i + 1]].obstacle is :roots(grip) { keys.push(" ".repeat(grip)) }
    keys.push(["w", "d", "s", "a"][Int(way)])
  }

  keys
}
