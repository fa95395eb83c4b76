// Running the taps, and what shows of their water.
import ../app { App }
import ../helpers { at, job_of, sample_yard }
import ../job { Room }
import ./player { Player, screen_after }
import ./reading { shows }
import ./typing { left, up }

test "taps show in the pipes and on the lawn" {
  expect shows(screen_after("l"), ["Flows from right to behind", "stays as it was"])
  expect shows(screen_after("k"), ["No water here", "floods!", "The puddle spreads"])
  expect screen_after("k").count("~") > screen_after("l").count("~")
  expect screen_after("k" + up + "  " + up + left + up).contains("Water gurgles behind it!")
  expect shows(screen_after("k3"), ["Under backed-up water", "Pencil on cover 3"])
}

test "each tap's key runs that tap, and lights up just its name" {
  (key, room) = each(("k", "kitchen"), ("b", "bathroom"), ("l", "laundry"))
  var player = Player.new()
  frame = player.frame_after(key, :true_color)
  expect frame.text().contains("You run the {room} tap")
  expect frame.runs()[18].filter(run => run.style.reverse).map(run => run.text) == [" {room} "]
}

test "the word floods! sits beside the running tap" {
  (room, key, line) = each<(Room, Text, Text)>(
    (:kitchen, "k", "Taps  kitchen floods!   bathroom   laundry"),
    (:bathroom, "b", "Taps  kitchen   bathroom floods!   laundry"),
    (:laundry, "l", "Taps  kitchen   bathroom   laundry floods!"),
  )
  var yard = sample_yard()
  yard.inlets.swap(0, Int(room))
  var player = Player.new(App.new(1, job_of(yard)))
  expect player.press(key).lines()[18].trim_end() == line
}

test "going from a tap that floods to one that doesn't shrinks the puddle" {
  expect screen_after("kl").contains("The puddle shrinks")
}

test "whichever tap ran before, the message says what the puddle on the map did" {
  // The second yard's bathroom drains through the fault too.
  var yard = sample_yard()
  yard.inlets[1] = each(at(4, 1), at(0, 3))
  var player = Player.new(App.new(1, job_of(yard)))
  (first, second) = (each("", "k", "b", "l"), each("k", "b", "l"))
  if first == second { return }
  was = player.press(first).count("~")
  text = player.press(second)
  expect text.contains("puddle spreads") == (text.count("~") > was)
  expect text.contains("puddle shrinks") == (text.count("~") < was)
  expect text.contains("puddle stays") == (text.count("~") == was)
}
