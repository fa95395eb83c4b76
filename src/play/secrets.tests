// That the screen gives away nothing that the plumber hasn't found.
import extra/tui { Frame }
import ../app { App }
import ../gear { Kit }
import ../grid { Spot }
import ../helpers { at, draw_network, job_of, sample_job, sample_yard }
import ../job { Job, Yard }
import ../twin { in_view, twin_of }
import ../working_week { Week }
import ./player { Player, thursday_with }
import ./typing { Choices, down, keys_toward_fault, left, right, up }

// The same yard as far as anyone can see from cover 1. It has a longer main, no spur, and another
// course for the kitchen's drain and its fault.
fn twin_job() -> Job {
  var pipes = draw_network("""
    .........
    v...v...v
    v...v...v
    >>>>v...v
    ....v...v
    ....v...v
    ....v<<<<
    ....v....
    ....v....
    ....>>>>S
    """)
  pipes.obstruct(at(3, 3), :blockage)
  pipes.obstruct(at(4, 5), :roots(1))
  planned_route: List<Spot> = [at(4, 6), at(4, 5), at(4, 4), at(4, 3), at(3, 3)]
  yard = Yard { ..sample_yard(), pipes, fault: at(3, 3), planned_route }
  job_of(yard)
}

// The twins from `twin_of` don't cover this: they lack no pipe, and nobody sketches on them.
test "pipes that are out of the lamp's sight leave no trace on the screen" (choices: Choices) {
  set_time_limit(120s)
  var player = Player.new(), twin = Player.new(App.new(1, twin_job()))
  keys = "wasdWASDefxkbl".char_list()
  typed = choices.map(choice => "{keys[choice % keys.size]}").join("")
  expect player.press(typed) == twin.press(typed)
}

test "on any job, with any cover or kit, what she hasn't reached makes no difference to the screen" (
  number: u32,
  kit: Kit?,
  metres: u8,
  choices: Choices,
) {
  set_time_limit(120s)
  week = kit.map(items => thursday_with(items))
  var player = Player.new(App.for_job(number, week))
  yard = player.state.day.job.yard
  moves = [up, up, up, left, right, down, "   ", "1", "2", "3", "k", "b", "l", "wx\r", "dx\r", "?"]
  keys = keys_toward_fault(yard, metres % yard.planned_route.size)
    + choices.map(choice => copy moves[choice % moves.size])

  var seen = Set.of(in_view(player.state.day)), frames = List<Frame>(), day = player.state.day
  for key in keys {
    frame = player.frame_after(key, :true_color)
    if player.state.day.is_over() { break }
    frames.push(frame)
    day = player.state.day
    seen.extend(in_view(day))
  }

  var other = Player.new(App.new(number, twin_of(day, seen), week))
  for i, frame in frames {
    expect other.frame_after(keys[i], :true_color).runs() == frame.runs()
  }
}

test "below its top line, the shop is the same whichever job comes next" {
  shops = [u32(3), 40].map(number => {
    var player = Player.new(App.new(number, sample_job(), Week.new()))
    player.frame_after("wwaax\rn2", :true_color).runs()
  })

  expect shops[0][1..] == shops[1][1..]
}
