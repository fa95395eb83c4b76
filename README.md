# Down the Drain

The garden keeps flooding, and you have one afternoon. Inch a camera through the buried pipes,
seeing only as far as the next joint, and sketch what you find. Then mark a spot on the lawn from
the cable counter and the bends that you remember, dig, and see the real pipes uncovered.

    stet build
    tmp/main        # a job at random
    tmp/main 3      # job 3, which is the same yard every time

It needs a terminal of at least 80 by 24, and looks best in full colour.

| Keys | What they do |
|-|-|
| ↑ | Push the camera a metre ahead |
| ← → | Push it into a side opening. At the cover that it went down, aim it |
| ↓ | Pull it back a metre |
| Space | Twist it free of roots |
| 1 2 3 | Move to that cover |
| k b l | Turn the kitchen, bathroom or laundry tap on or off |
| w a s d | Move the pencil. With Shift, draw |
| e, f | Erase a square, or flag it |
| x, Enter | Mark the digging spot, and dig there |
| ?, n, q | Show the help, take the next job when this one's over, or quit |

Left and right are the camera's, and only the cover tells you which way is north. Start with the
taps: one that spreads the puddle drains through the fault, so follow its dye. Disused pipes have
blockages too, but only the fault has water behind it.

For a guided start on job 3, press `b 2 ↑ → ↑ ↑ ↑ ↑ ←` to reach the fault, `W D D D D D W` to
sketch the route, and `x Enter` to dig.

## What's proved
- The camera's counter equals the length of its route back to the entry. That route follows joined
  pipes, visits no square twice and passes no blockage. A camera that isn't snagged can be pushed
  exactly where the reel and the drag allow.
- A tap wets every pipe on its way downhill, and runs nowhere else. Water stands just in the pipes
  that lead down to the first blockage that it meets, up to one level. Every pipe lower than that
  blockage is dry.
- Until the day is over, digging on the fault wins. Nothing else does, and nobody loses in daylight
  or without having dug.

## What's checked at run time
Each yard is checked before it's played, and another is made if it fails. The check is proved to
pass a yard only if the camera can be driven from a cover to the fault, the fault is under the lawn
and holds back a tap's water, and no other blockage does.

## What's only tested
That a job's number leads to a yard that passes, and that there's time to solve it. What each action
costs, the roots' grip, and the sketch. The keys and everything on the screen, including that it
shows the right counter and water, and keeps unseen pipes hidden. The proofs share a few one-line
definitions with the code, such as which pipes are joined and what counts as lawn.

## The code
| In src/ | What it has |
|-|-|
| grid, network, camera, water | The pipes, and what moves through them |
| job, layout | What makes a yard fair, and how one is made up |
| afternoon, sketch, sight, app | The game's state and rules |
| view, yard_map, monitor, picture, debrief, words, paint | The screen and the keys |
