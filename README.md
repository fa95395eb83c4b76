# Down the Drain

Down the Drain is a game for the terminal. You're a plumber, a garden keeps flooding, and you have
one afternoon to find the blockage that's at fault. You inch a camera through the buried pipes,
seeing only as far as the next joint, and sketch what you find. Then you work out where to dig from
the length of cable that's out and the bends that you remember.

## Play your first job
You need Stet, and a terminal of at least 80 by 24. The game looks best in full colour. From this
folder, build it and start job 3:

    stet build
    tmp/main 3

On the left is the yard from above, with the house at the top, a puddle (`~`), some shrubs (`♣`) and
three drain covers (`1`, `2` and `3`). Each square is a metre across. On the right is the camera's
picture, with gauges for the cable and its drag. The clock says 1:00 pm.

1. Press `b` to run the bathroom tap. The puddle spreads, so that tap drains through the fault.
2. Press `2` to lower the camera down cover 2. It faces north.
3. Press `↑ → ↑ ↑ ↑ ↑ ←` to push it 7 m along the pipe. Under the picture, you'll see this:

       Cable █████░░░░░░ 7 m of 18
       Drag  ██████░░░░░ 11 of 22
       Here: a blockage

       Water gurgles behind it!

4. The camera went 1 m north, 5 m east and 1 m north. Hold Shift and type `W D D D D D W` to sketch
   that route, which leaves the pencil over the fault.
5. Press `x` to mark the square, and Enter to dig. The screen says `FIXED  ★★★` at 2:07 pm, and the
   real pipes are uncovered.

Now press `n` for the next job, or `q` to quit. A job's number always gives the same yard, and
`tmp/main` with no number picks a job at random.

## How to play
| Keys | What they do |
|-|-|
| ↑ | Push the camera a metre ahead |
| ← → | Push it into a side opening. At the cover that it went down, aim it |
| ↓ | Pull it back a metre |
| Space | Twist it free of roots |
| 1 2 3 | Move to that cover |
| k b l | Turn the kitchen, bathroom or laundry tap on or off |
| w a s d | Move the pencil. With Shift, draw |
| e, f | Erase a square, or flag it |
| x, Enter | Mark the digging spot, and dig there |
| ?, n, q | Show the help (Space turns its page), go on when the job's over, or quit |

The arrows do the same with Shift down, so you can hold it to draw each metre as you push.

**The camera.** Left and right are the camera's, and only at the cover are you told which way it
faces. The reel holds 18 m of cable. Each metre adds 1 to the drag and each bend adds 2, and the
drag can't pass 22. The fault is always within reach of some cover.

**The taps.** Start with these. A tap that spreads the puddle drains through the fault, so follow
its dye. Often the dye shows at no cover, and that's a clue too: where there's none, you're below
the fault or on another branch. A tap that doesn't flood clears every pipe that it runs through.
Disused pipes have blockages too, but only the fault has water behind it.

**Digging.** You can dig any square of lawn, once. If you miss, the soil is a clue. Within 2 m of
the fault, along the grid, it's *sodden*, and the hole is tinted indigo (blue with 16 colours). Any
other miss is *firm*, even under the puddle. To read a hole again, put the pencil on it, and the
line under the map ends in "(sodden)" or "(firm)". That works without colour too.

**The clock.** Only work takes time, so thinking, aiming, sketching and anything that's refused are
free. A push takes 45 seconds, and 15 more for each bend in the cable. A pull takes 30 seconds, a
twist 2 minutes, a tap 5, a change of cover 10 and a hole 45. The light goes at 5:00, and then you
can only dig. A miss that ends at or after 5:00 loses the job.

**Stars.** A fix earns a star, with another for digging only once, and another for finishing before
5:00.

## A working week
`tmp/main --week` plays five jobs in a row, starting from one at random, and `tmp/main --week 3`
plays jobs 3 to 7. Monday starts at 1:00, and each day 30 minutes later than the last, but the light
always goes at 5:00. The top line has the day and your purse, which starts at £0.

You're paid as each job ends. A fix pays £40 a star, and £1 for each minute left on the clock. Each
miss costs £25, fixed or not, but a day takes no more than the purse holds. A lost job earns no
stars, and doesn't end the week.

Between jobs, `n` opens the shop, and Enter starts the next day. Kit lasts the week, and it all
works together.

| Key | Item | Price | What it does |
|-|-|-|-|
| 1 | Root cutter | £60 | One twist frees the camera. Those "cut roots" never snag it again |
| 2 | Recorder | £150 | A line gives the camera's route, as "Route north 1, right 5, left 1" |
| 3 | Slick cable | £250 | A bend adds 1 to drag in place of 2, and no time to a push |
| 4 | Mini digger | £300 | A hole takes 20 minutes in place of 45 |

After Friday, `n` shows the week's sheet and your rank, which is Master from 14 stars, Journeyman
from 10, and otherwise Apprentice. Another `n` starts a fresh week. Nothing is saved, so quitting
loses the week.

## A shorter reel
`tmp/main --reel 12 3` plays job 3 with a 12 m reel, so that the choice of cover matters more.
`--reel` takes a whole number from 8 to 18, with or without a job's number or `--week`, and lasts
until you quit. The yards, drag's limit, times, stars, pay and prices stay the same.

If your reel can't reach the fault from any cover, that one job has the full 18 m reel, and its
opening message says so. With no kit, that happens on this share of the jobs picked at random:

| Reel | 8 m | 9 m | 10 m | 11 m | 12 m | 13 m | 14 m | 15 m | 16 m or more |
|-|-|-|-|-|-|-|-|-|-|
| Jobs | 58% | 42% | 28% | 17% | 9% | 4% | 0.8% | 0.2% | none |

## What's proved, and what's only tested
A rule that's proved holds on every job, with any kit and any reel. A rule that's only tested holds
in the cases that were tried. `stet prove` checks the proofs, and `stet test --scripts` runs all of
the tests.

The proofs are about the game's rules, and have three limits:
- Reading the keys and the command line is only tested. So is drawing, which means that a number or
  a square can be proved right, but it's only tested that it reaches the screen and can be read.
- They take some things on trust from the code, so these are only tested: which pipes are joined,
  which way is left, distance along the grid, what counts as lawn, the kit's prices, the range of
  reels, drag's limit and how far water backs up.
- Apart from working out where the water goes, nothing is proved never to crash.

### Every job can be fixed
Each yard is checked before it's played, and another is made if it fails. After 1,000 failures, the
game would stop with a panic.

It's proved that:
- The check only passes a yard whose fault is under the lawn, is within reach of a cover on the full
  reel, and is the one blockage that holds back a tap's water.
- You get the reel that you chose if it can reach the fault, and otherwise the full one. Your choice
  lasts from job to job, and doesn't change the yard.
- The middle of the puddle is at least 4 m from the fault, along the grid.

The rest is only tested, on all 10,000 jobs that can be picked at random and a few others. Each gets
a yard, its fault is at least 7 m and two bends from every cover, one or two taps flood, and roots
have a shrub. A scripted player who knows only what the screen shows fixes each with one hole, and
is late on at most one job in 500. She never loses her way, and starts at 1:00 with the full reel
and no kit, so this says nothing of a week's shorter days or a shorter reel.

### The camera
It's proved that:
- The counter equals the length of the route back to the cover, and never passes the day's reel.
- The route follows joined pipes, visits no square twice and passes no blockage. A camera that's
  free can be pushed exactly where the reel and the drag allow.
- Roots snag the camera on every push into them, and hold it until it's twisted free. With the
  cutter that takes one twist, and those roots never snag it again.
- The cable's bar, and drag's, is given all of its cells just at its limit, and none just at 0.
- The recorder's legs add up to the route's length, and by the compass they lead to its end.

Aiming at a cover is only tested, and so are the order of the legs and their lefts and rights.

### The water
It's proved that:
- A tap wets every pipe on its way downhill, and runs nowhere else. Its water backs up to one level
  behind the first blockage that it meets, and stands nowhere else. Every lower pipe is dry.
- A tap floods the garden just if its water runs into the fault.
- The camera sees no water that isn't there, and only a blockage can hide any from its lamp. Hard
  against a blockage, it finds water just if that's the fault and the running tap floods.

Which way the water is shown to run is only tested, and so is what's said of the puddle.

### Time and digging
It's proved that:
- Before 5:00, pushing, pulling, twisting, changing covers and turning a tap each do what they
  should, and from then on you can only dig. All work takes the time given above, and work that's
  refused changes nothing.
- Any square of lawn can be dug once, and the hole goes where the mark is. Digging on the fault
  wins, and nothing else does. The job is lost just by a miss that ends at or after 5:00.
- The news of a miss calls it sodden just if the fault is within 2 m, and otherwise firm. While the
  job goes on, the pencil's line says the same of any hole, and nothing of another square's soil.
- Only a sodden hole is tinted. It always is unless it's under a cover or, while the job goes on, a
  flag, the mark or the pencil.
- From the moment that a job ends, your flags make no difference to the map, and every `#`, `%`,
  `K`, `B` or `L` that marks a square is a real find in that square.

The sketch and the stars are only tested. So are the route that the ending tells, and that a tint
stands out with 16 colours, 256 or full colour.

### The week
It's proved that:
- The purse equals the week's pay so far, less the kit bought, and is never negative. Each job is
  paid for once, as it ends, at the rates above.
- An item is sold just if you don't own it and can afford it, and a refusal changes nothing.
- Leaving the shop starts the next day, half an hour later than the last, with the same money and
  kit. Outside a week, a job starts at 1:00 and has no kit or purse.

The rank is only tested, and so is that `n` and the shop lead to the yard of the next job's number.

### No spoilers
It's proved that until a job ends, the screen, and whether it's moving, depend only on what you may
know. src/unseen.stet has the exact list, which comes to this:
- You know the job's number, the clock, your pay and kit, and what came of your last action.
- You know the day's reel, which does tell you whether the one that you chose can reach the fault.
- You see the surface, your sketch, whether the tap floods, and each hole's find and soil.
- You know the camera's route, the water around it, what its lamp reaches and the roots that you've
  cut.

It's also proved that the shop's screen depends only on the week's pay and kit, the day, the last
item that you asked for and the number of the job just done.

Both proofs leave out the dialogs, and wouldn't catch a screen that worked out a yard from its job's
number. It's only tested that, below its top line, the shop is the same whichever job comes next.

## The code
| In src/ | What it has |
|-|-|
| grid, network, camera, legs, water | The pipes, and what moves through them |
| job, layout | What makes a yard fair, and how one is made up |
| afternoon, sketch, sight, app | The game's state and rules |
| gear, working_week | The kit, and a week's pay and purse |
| main, view | The command line, and the view that joins the game to the terminal |
| keys, dialogs, animation | What each key does, the two dialogs, and the timing of what moves |
| screen | Where everything goes in each scene |
| yard_map, monitor, picture, debrief, shop, sheet | The panels of the screen |
| words, paint | The wording, colours and bars that they share |
| unseen, spoilers | What the plumber may know, and the proofs that the screen hides the rest |

A module's own tests are beside it. Those in src/play/ play the whole game by its keys, with a file
for each subject. In test/, one script plays every job that can be picked at random, and another
plays job 3 in the built program. NOTES.md has the rules that must always hold, and the small ones
that this page leaves out.
