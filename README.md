# Down the Drain

The garden keeps flooding, and you have one afternoon. Inch a camera through the buried pipes,
seeing only as far as the next joint, and sketch what you find. Then mark a spot on the lawn from
the cable counter and the bends that you remember, dig, and see the real pipes uncovered.

    stet build
    tmp/main              # a job at random
    tmp/main 3            # job 3, which is the same yard every time
    tmp/main --week       # a working week, from a job at random
    tmp/main --week 3     # a week of jobs 3 to 7
    tmp/main --reel 12 3  # job 3, with 12 m of cable in place of 18

It needs a terminal of at least 80 by 24, and looks best in full colour.

| Keys | What they do |
|-|-|
| ↑ | Push the camera a metre ahead |
| ← → | Push it into a side opening. At the cover that it went down, aim it |
| ↓ | Pull it back a metre |
| Space | Twist it free of roots |
| 1 2 3 | Move to that cover |
| k b l | Turn the kitchen, bathroom or laundry tap on or off |
| w a s d | Move the pencil. With Shift, draw |
| e, f | Erase a square, or flag it |
| x, Enter | Mark the digging spot, and dig there |
| ?, n, q | Show the help (Space turns its page), go on when the job's over, or quit |

The arrows do the same with Shift down, so you can hold it to draw each metre as you push.

Left and right are the camera's, and only the cover tells you which way is north. Start with the
taps: one that spreads the puddle drains through the fault, so follow its dye. Often it shows at no
cover, and that's a clue too: where there's no dye, you're below the fault or on another branch. A
tap that doesn't flood clears every pipe it runs through, so the fault is in none of those. Disused
pipes have blockages too, but only the fault has water behind it.

A miss costs 45 minutes and a star, but its soil is a clue. Within 2 m of the fault, along the grid,
it's *sodden*, and the hole is tinted indigo (blue with 16 colours). Any other miss is *firm*, even
under the puddle. To read a hole again, put the pencil on it, and the line under the map ends in
"(sodden)" or "(firm)". That takes no time, and works without colour, or where a cover, flag or mark
hides the tint.

For a guided start on job 3, press `b 2 ↑ → ↑ ↑ ↑ ↑ ←` to reach the fault, `W D D D D D W` to
sketch the route, and `x Enter` to dig.

## A shorter reel
`--reel 12` plays with a 12 m reel, so that the choice of cover matters more. It takes a whole number
from 8 to 18, with or without a job's number or `--week`, and lasts until you quit. The yards, drag's
limit, times, stars, pay and prices stay the same.

The fault is always within reach of some cover. So if your reel can't reach it from any, that one job
has the full 18 m reel, and its opening message says so. With no kit, that's this share of the jobs
that are picked at random:

| Reel | 8 m | 9 m | 10 m | 11 m | 12 m | 13 m | 14 m | 15 m | 16 m or more |
|-|-|-|-|-|-|-|-|-|-|
| Jobs | 58% | 42% | 28% | 17% | 9% | 4% | 0.8% | 0.2% | none |

## A working week
`--week` plays five jobs in a row. Monday starts at 1:00, and each day 30 minutes later than the
last, but the light always goes at 5:00. The top line has the day and your purse, which starts at £0.

You're paid as each job ends. A fix pays £40 a star, and £1 for each minute left on the clock. Its
stars are for the fix, for digging only once and for finishing before 5:00. Each miss costs £25,
fixed or not, but a day takes no more than the purse holds. A lost job doesn't end the week.

Between jobs, `n` opens the shop, and Enter starts the next day. Kit lasts the week, and all works
together.

| Key | Item | Price | What it does |
|-|-|-|-|
| 1 | Root cutter | £60 | One twist frees the camera. Those "cut roots" never snag it again |
| 2 | Recorder | £150 | A line gives the camera's route, as "Route north 1, right 5, left 1" |
| 3 | Slick cable | £250 | A bend adds 1 to drag in place of 2, and no time to a push |
| 4 | Mini digger | £300 | A hole takes 20 minutes in place of 45 |

After Friday, `n` shows the week's sheet and your rank: Master from 14 stars, Journeyman from 10,
otherwise Apprentice. Another `n` starts a fresh week. Nothing is saved, so quitting loses the week.

## What's proved
These hold with any kit or none, and with any reel.

**The camera**
- The counter equals the length of the route back to the entry, and never passes the day's reel.
- The route follows joined pipes, visits no square twice and passes no blockage. A camera that isn't
  snagged can be pushed exactly where the reel and the drag allow.
- The cable's bar, and drag's, has all of its cells filled just at its limit, and none just at 0.
  Drawing those cells is only tested, at every reading on every reel.
- The recorder's legs add up to the route's length, and by the compass they lead to its end. Their
  order, and their lefts and rights, are only tested.
- The fault can be reached from some cover with the day's reel. That's the reel you chose if it can
  reach, and otherwise the full one. This rests on a check of each yard, as the next section says.
- Your choice of reel lasts through `n`, the shop and a fresh week. It doesn't change the yard that
  a job's number gives.
- Roots snag the camera on every push into them, and hold it until it has been twisted free. With
  the cutter that takes one twist, and those roots never snag it again, from any cover.

**The water**
- A tap wets every pipe on its way downhill, and runs nowhere else. Its water backs up to one level
  behind the first blockage that it meets, and stands nowhere else. Every lower pipe is dry.
- A tap floods the garden just if its water runs into the fault. The middle of the puddle is at
  least 4 m from the fault, along the grid.
- The camera sees no water that isn't there, and only a blockage can hide any from its lamp. Hard
  against a blockage, it finds water just if that's the fault and the running tap floods.

**Time and digging**
- Before 5:00, pushing, pulling, twisting, changing covers and turning a tap each do what they
  should. All work takes the time in NOTES.md, and work that's refused changes nothing.
- Any square of lawn can be dug once, and from 5:00 no other work can be done. The hole goes where
  the mark is. Digging on the fault wins, and nothing else does. The job is lost just by a miss that
  ends at or after 5:00.
- The message, the tint and the pencil's line call a miss sodden just if the fault is within 2 m.
  While the job goes on, the pencil's line gives the soil of any hole that it's on, and of no other
  square. A sodden miss is tinted unless a cover, flag, mark or the pencil is on it. Once the job
  has ended, only a cover hides the tint.
- From the moment that a job ends, your flags make no difference to the map, and every `#`, `%`, `K`,
  `B` or `L` that marks a square is a real find in that square.

**The week**
- The purse equals the week's pay so far, less the kit bought, and is never negative. A job is paid
  for once, as it ends, at the rates above. An item is sold just if you don't own it and can afford
  it, and a refusal changes nothing.
- Leaving the shop starts the next day, half an hour later than the last, with the same money and
  kit. Outside a week, a job starts at 1:00 and has no kit or purse.

**No spoilers**
- Until the job ends, the screen, and whether it's moving, depend only on what you may know.
  src/unseen.stet has the exact list:
  - the job's number, the clock, your pay and kit, and what came of your last action
  - the day's reel, which does tell you whether the one that you chose can reach the fault
  - the surface, your sketch, whether the tap floods, and what each hole found, including its soil
  - the camera's route, the water around it, what its lamp reaches, and the roots that you've cut.
- The shop's screen depends only on the week's pay and kit, the day, the last item that you asked
  for and the number of the job just done.

**Where the proofs stop**
- Reading the keys isn't proved, and nor is drawing. So it's only tested that the counter, reel,
  drag, water, purse, recorder's legs, each hole's words and tint, and the ending's finds reach the
  screen.
- A yard can be worked out from its job's number, which both proofs about spoilers count as known.
  So they wouldn't catch a screen that did that. They also leave out the dialogs.
- It's only tested that `n` and the shop go on to the yard of the next job's number.
- Apart from where the water goes, nothing is proved never to crash.
- The proofs take a few things from the code, so these are only tested: which pipes are joined,
  which way is left, distance along the grid, what counts as lawn, the kit's prices, the range of
  reels, drag's limit and how far water backs up.

## What's checked at run time
Each yard is checked before it's played, and another is made if it fails. The check is proved to
pass a yard only if the camera can be driven from a cover to the fault on the full reel, with any
kit or none, the fault is under the lawn and holds back a tap's water, and no other blockage does.
After 1,000 failures the game would stop with a panic.

## What's only tested
- For each of the 10,000 jobs that can be picked at random, and only a sample of higher numbers:
  that it gets a yard, that the fault is at least 7 m and two bends from every cover, that one or
  two taps flood, and that roots have a shrub.
- That there's time. On each of those jobs, a scripted player who knows only what the screen shows
  digs once, by dead reckoning, and finds the fault. She finishes before 5:00 on all but at most one
  job in 500. She never loses her way, so a person may well take longer. She starts at 1:00 with no
  kit and the full reel, so this says nothing of a week's shorter days or of a shorter reel.
- Reading `--reel`, and that the ending tells a route which the day's reel could have taken.
- The keys, aiming at a cover, the sketch, the stars and the dialogs. That an arrow does the same
  with Shift as without.
- The words of the recorder's line, the pay's sum, the shop and the sheet, and the rank. That below
  its top line, the shop is the same whichever job comes next.
- That the screen shows what it should: the counter, the gauges, the water and which way it runs,
  the map with its mark and flags, what the puddle did, each hole's soil, and whether a miss was
  under the puddle. No message or pencil's line is cut short, and the help fits.
- That with 16 colours, 256 or full colour, nothing is written in the colour of its background, and
  a sodden hole's tint differs from a firm hole, the puddle and the lawn. With 16, shrubs aren't
  green.

## The code
| In src/ | What it has |
|-|-|
| grid, network, camera, legs, water | The pipes, and what moves through them |
| job, layout | What makes a yard fair, and how one is made up |
| afternoon, sketch, sight, app | The game's state and rules |
| gear, working_week | The kit, and a week's pay and purse |
| view, yard_map, monitor, picture, debrief, shop, sheet, words, paint | The screen and the keys |
| unseen | What the plumber may know, for the proof that the screen hides the rest |
