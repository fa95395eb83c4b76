# Down the Drain

The garden keeps flooding, and you have one afternoon. Inch a camera through the buried pipes,
seeing only as far as the next joint, and sketch what you find. Then mark a spot on the lawn from
the cable counter and the bends that you remember, dig, and see the real pipes uncovered.

    stet build
    tmp/main        # a job at random
    tmp/main 3      # job 3, which is the same yard every time

It needs a terminal of at least 80 by 24, and looks best in full colour.

| Keys | What they do |
|-|-|
| ↑ | Push the camera a metre ahead |
| ← → | Push it into a side opening. At the cover that it went down, aim it |
| ↓ | Pull it back a metre |
| Space | Twist it free of roots |
| 1 2 3 | Move to that cover |
| k b l | Turn the kitchen, bathroom or laundry tap on or off |
| w a s d | Move the pencil. With Shift, draw |
| e, f | Erase a square, or flag it |
| x, Enter | Mark the digging spot, and dig there |
| ?, n, q | Show the help, take the next job when this one's over, or quit |

Left and right are the camera's, and only the cover tells you which way is north. Start with the
taps: one that spreads the puddle drains through the fault, so follow its dye. Often it shows at no
cover, and that's a clue too: where there's no dye, you're below the fault or on another branch. A
tap that doesn't flood clears every pipe it runs through, so the fault is in none of those. Disused
pipes have blockages too, but only the fault has water behind it.

A miss costs 45 minutes and a star, but its soil is a clue. Within 2 m of the fault, along the grid,
it's *sodden*, and the hole is tinted indigo (blue with 16 colours). Any other miss is *firm*, even
under the puddle. To read a hole again, put the pencil on it, and the line under the map ends in
"(sodden)" or "(firm)". That takes no time, and works without colour, or where a cover, flag or mark
hides the tint.

For a guided start on job 3, press `b 2 ↑ → ↑ ↑ ↑ ↑ ←` to reach the fault, `W D D D D D W` to
sketch the route, and `x Enter` to dig.

## What's proved
- The camera's counter equals the length of its route back to the entry. That route follows joined
  pipes, visits no square twice and passes no blockage. A camera that isn't snagged can be pushed
  exactly where the reel and the drag allow.
- A tap wets every pipe on its way downhill, and runs nowhere else. Water stands just in the pipes
  that lead down to the first blockage that it meets, up to one level. Every pipe lower than that
  blockage is dry.
- The camera sees no water that isn't there, and only a blockage can hide any from its lamp. Hard
  against a blockage, it finds water just if that's the fault and the running tap floods.
- In daylight, each action but aiming does its job. Each takes the time in NOTES.md, and one that's
  refused changes nothing. Roots snag the camera on every push into them, and hold it until it has
  been twisted free. A tap floods the garden just if its water runs into the fault.
- Any square of lawn can be dug once, and from 5:00 nothing else can be done. The hole goes where
  the mark is. Digging on the fault wins, and nothing else does. The job is lost just by a miss that
  ends at or after 5:00.
- Until the job ends, the screen gives nothing away. Two games draw the same screen if they agree
  on what the plumber may know: the surface, her sketch, the clock, the camera's route, what came
  of her last action, the squares in the lamp's reach, the water at the camera, whether the tap
  floods, and what each hole found, including sodden soil. src/unseen.stet says exactly what. They
  also agree on whether the screen keeps redrawing.
- The message, the tint and the pencil's line call a miss sodden just if the fault is within 2 m.
  While the job goes on, the pencil's line gives the soil of any hole that it's on, and of no other
  square. Only a sodden miss is tinted, and it stays so when the job ends, unless a cover, flag,
  mark or the pencil is on it.
- The middle of the puddle is at least 4 m from the fault, along the grid.

The proofs stop at the keys and at the drawing. The monitor is proved to be given the right counter
and drag, but not to draw them or the water well, and a blank screen would give nothing away either.
A hole's words and tint are proved to be chosen rightly, but not to reach the screen. The dialogs
are outside the proof about the screen. Apart from where the water goes, nothing is proved never to
panic. The proofs share a few short definitions with the code, such as which pipes are joined, which
way is left, distance along the grid and what counts as lawn. They also share the limits on the
reel, the drag and how far water backs up. All of those are only tested.

## What's checked at run time
Each yard is checked before it's played, and another is made if it fails. The check is proved to
pass a yard only if the camera can be driven from a cover to the fault, the fault is under the lawn
and holds back a tap's water, and no other blockage does. After 1,000 failures the game would stop
with a panic.

## What's only tested
- For each of the 10,000 jobs that can be picked at random, and only a sample of higher numbers:
  that it gets a yard, that the fault is at least 7 m and two bends from every cover, that one or
  two taps flood, and that roots have a shrub.
- That there's time. On each of those jobs, a scripted player who knows only what the screen shows
  digs once, by dead reckoning, and finds the fault. She finishes before 5:00 on all but at most one
  job in 500. She never loses her way, so a person may well take longer.
- The keys, aiming at a cover, the sketch, the stars and the dialogs.
- That the screen shows what it should: the counter, the gauges, the water and which way it runs,
  the map with its mark and flags, what the puddle did, each hole's soil, and whether a miss was
  under the puddle. No message or pencil's line is cut short, and the help fits.
- That with 16 colours, 256 or full colour, nothing is written in the colour of its background, and
  a sodden hole's tint differs from a firm hole, the puddle and the lawn.

## The code
| In src/ | What it has |
|-|-|
| grid, network, camera, water | The pipes, and what moves through them |
| job, layout | What makes a yard fair, and how one is made up |
| afternoon, sketch, sight, app | The game's state and rules |
| view, yard_map, monitor, picture, debrief, words, paint | The screen and the keys |
| unseen | What the plumber may know, for the proof that the screen hides the rest |
