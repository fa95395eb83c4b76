# Notes

## Open questions
None.

## Rules that must always hold
These hold with any kit or none, and on any reel.
1. The cable counter equals the length of the route back to the entry, and the recorder's legs add
   up to it. It never passes the length of reel that the gauge shows.
2. Water from a tap follows the downhill pipes, and backs up behind a blockage. None gets past one.
3. There's one fault. It's under the lawn, and within cable reach of at least one entry, drag
   included. No other blockage holds back a tap's water.
4. Digging on the fault always wins, nothing else does, and the day never ends before I've dug.
5. Until the job ends, the screen never shows a pipe that I haven't reached with the lamp or the
   spade. No kit gives away anything that I haven't found, and the shop tells nothing of tomorrow's
   yard. The reel only tells me whether the one that I chose can reach the fault.
6. A miss is sodden just if the fault is within 2 m, along the grid, and is otherwise firm. The
   message, the tint and the pencil's line agree on that. Until the job ends, I can read the soil of
   every hole at no cost in time, and the screen tells me nothing of the soil where I haven't dug.
7. Once a job has ended, every `#`, `%`, `K`, `B` or `L` that marks a square of the map is a real
   find in that square.
8. The purse always equals the week's pay so far, less the kit bought, and is never negative.
   Outside a week, there's no money or kit.
9. A job's number always gives the same yard, in a week or not.
10. While I'm working on a job, an arrow does the same with Shift as without.
11. The cable's bar, and drag's, is full just at its limit and empty just at 0.

## Other rules
These are the ones that neither SPEC.md nor README.md gives.

### The camera
- The camera stops in a blockage's own square, so that's the square to dig.
- The lamp reaches the next joint or landmark, but no more than 3 m, or 1 m under water.
- Roots never snag the camera on its way back. Without the cutter, it takes one to three twists to
  get free, and until then the camera can't move or change covers.
- Cut roots last for the rest of the job, from any cover. They still stop the lamp, show as stumps
  in the picture, and are `%` when dug up.
- Changing covers moves the pencil to the new cover.

### The yard and its water
- One tap runs at a time, and its water settles at once. It backs up 4 m behind the fault.
- From a wet pipe, I can see whether its water reaches a blockage in the lamp.
- The puddle is no guide to the fault, beyond keeping its distance. It reaches 1 m from its middle,
  or 2 m in a flood, so its edge can be 2 m from the fault.
- A yard needn't have a shrub with no roots. Job 310 has none.

### Digging and the ending
- A miss uncovers only its own square. The whole network is uncovered when the job ends.
- After saying what the spade found, a miss says one of these:
  - Sodden, in the puddle or not: "The soil is sodden: the fault is within 2 m."
  - Firm, and in the puddle as it lies when I dig: "Under the puddle, the soil is firm: the fault is
    more than 2 m away."
  - Firm, anywhere else: "The soil is firm: the fault is more than 2 m away."
- A tinted hole still shows what the spade found. A cover, flag, mark or the pencil keeps its own
  look, and may hide the tint.
- The digging mark always shows, even on a cover or a hole, and digging uses it up. While the job
  goes on, a flag is hidden only where the mark shares a cover or a hole with it.
- At the ending, a square that I flagged shows the real pipe or find, a hole, my sketched line or
  the ground.
- The route that the ending tells is one that the day's reel could have taken.
- The next job has the next number, and 0 follows the last, 4294967295.

### The screen and the keys
- The cable's gauge is scaled to the day's reel. The drag gauge warns once there's no room for
  another bend, and has "SNAGGED" in place of its number while roots hold the camera.
- The daylight's bar keeps its scale through a week, so it starts part empty after Monday. It warns
  once a hole would use up the light.
- Each bar rounds up to a whole cell. Short of their limits, the cable's and drag's leave their last
  cell empty, but the daylight's doesn't.
- "floods!" comes straight after the name of the running tap.
- The recorder's line is blank when the cable is wound in, and goes when the job ends. If a route
  wouldn't fit in 80 columns, its turns are written L and R.
- No message, and no pencil's line, is ever cut short, and the help fits the screen.
- With 16 colours, 256 or full colour, nothing is written in the colour of its background, and a
  sodden hole's tint differs from a firm hole, the puddle and the lawn. With 16, a shrub is neither
  green nor the colour of the lawn's dots.
- While water ripples in the picture, the game keeps writing to the terminal. That needs no limit.
- The help has a second page, on the week, in every game. Its times are those of the kit that I own,
  from the moment that I buy it.
- In the help, ← and → turn the page, with Shift or without. With Ctrl or Alt, an arrow does
  nothing.
- `q` asks first until the job is over. In a week it asks until Friday's is, even at an ending or in
  the shop.

### The reel
- A `--reel` that's out of range, isn't a whole number or has no value is refused before the game
  starts, with status 2 and a message that gives the range.
- Whether my reel can reach a fault depends on that day's kit and its drag. If it can't, I get the
  full one because one that was only just long enough would tell me how far in the fault is.

### The week
- Friday is meant to be hard without kit.
- The minutes left are counted from the time on the clock, so 2:35 and 30 s leaves 145.
- A day's pay can be negative. The ending shows the whole sum, and what the purse limited it to. The
  sheet shows what was really paid.
- Only Enter leaves the shop. An item that I own is refused as owned, even if I couldn't afford it
  either.
- A fresh week starts at the next job, with no money and no kit.
