# Notes

## Open questions
None.

## Rules that must always hold
1. With any kit or none, the cable counter equals the length of the route back to the entry, and the
   recorder's legs add up to it.
2. Water from a tap follows the downhill pipes, and backs up behind a blockage. None gets past one.
3. With any kit or none, and whichever reel I chose, the fault is within cable reach of at least one
   entry, drag included.
4. There's one fault. It's under the lawn, and no other blockage holds back a tap's water.
5. Digging on the fault always wins, nothing else does, and the day never ends before I've dug.
6. Until the job ends, the screen never shows a pipe that I haven't reached with the lamp or the spade.
   No kit gives away anything that I haven't found, and the shop tells nothing of tomorrow's yard.
7. Until the job ends, I can read what the soil was in every hole that I've dug, at no cost in time.
8. The message, the tint and the pencil's line agree, and call a miss sodden just if the fault is
   within 2 m, along the grid. Any other miss is firm.
9. The screen tells me nothing of the soil in a square that I haven't dug.
10. The purse always equals the week's pay so far, less the kit bought, and is never negative.
11. Without `--week`, every job keeps its yard, times and stars, and has no money or kit.
12. The counter never passes the length of reel that the gauge shows.
13. A job's number gives the same yard, whatever the reel.
14. Without `--reel`, or with `--reel 18`, every job and week plays as it did before there was a choice,
    apart from rules 15 to 17, which hold on every reel.
15. Once a job has ended, every `#`, `%`, `K`, `B` or `L` that marks a square of the map is a real
    find in that square.
16. While I'm working on a job, an arrow does the same with Shift as without.
17. The cable's bar, and drag's, is full just at its limit and empty just at 0.

## Other rules
These are for a job with no kit. "The reel", "The week" and "Kit" say what changes them.
- The afternoon runs from 1:00 to 5:00. A push takes 45 s, and 15 s more for each bend in the cable.
  A pull takes 30 s, a twist 2 min, a tap 5 min, a change of cover 10 min and a hole 45 min.
- Only work moves the clock. Thinking, aiming, sketching and anything that's refused take no time.
- A miss in daylight costs 45 min, and ends the job only if it finishes at or after 5:00.
- From 5:00, the only thing left is to dig. A miss that ends at or after 5:00 loses the job.
- A miss uncovers only its own square. The whole network is uncovered when the job ends.
- The full reel holds 18 m. Drag is 1 for each metre and 2 for each bend, and can't pass 22.
- The drag gauge has a number, as "11 of 22", or "SNAGGED" in its place. It warns once there's no
  room for another bend.
- Each bar rounds up to a whole cell. Short of their limits, the cable's and drag's leave their last
  cell empty, but the daylight's doesn't.
- The camera stops in a blockage's own square, so that's the square to dig.
- The lamp reaches the next joint or landmark, but no more than 3 m, or 1 m under water.
- From a wet pipe, I can see whether its water reaches a blockage in the lamp.
- Roots snag the camera each time that it's pushed into them, and never on the way back. It takes one
  to three twists to get free, and until then the camera can't move or change covers.
- Roots always have a shrub beside them. A yard needn't have a shrub with no roots: job 310 has none.
- With 16 colours, a shrub is neither green nor the colour of the lawn's dots.
- "floods!" comes straight after the name of the running tap.
- One tap runs at a time, and its water settles at once. It backs up 4 m behind the fault.
- While water ripples in the picture, the game keeps writing to the terminal, and that needs no limit.
- One or two of the three taps flood. The puddle's middle is at least 4 m from the fault, along the
  grid, and is no other guide to it. It reaches 1 m from there, or 2 m in a flood, so its edge can
  be 2 m from the fault.
- From any cover, the fault is at least 7 m along the pipes and around at least two bends.
- Any square of lawn can be dug, once. After saying what the spade found, a miss says one of these:
  - Sodden, in the puddle or not: "The soil is sodden: the fault is within 2 m."
  - Firm, and in the puddle as it lies when I dig: "Under the puddle, the soil is firm: the fault is
    more than 2 m away."
  - Firm, anywhere else: "The soil is firm: the fault is more than 2 m away."
- A sodden hole's tint differs from a firm hole, the puddle and the lawn, with 16 colours, 256 or full
  colour. The hole still shows what the spade found, and stays tinted when the pipes are uncovered.
  A cover, flag, mark or the pencil keeps its own look, and may hide the tint.
- While the job goes on and the pencil is on a hole, its line ends in " (sodden)" or " (firm)",
  whatever else is on that square.
- No message, and no pencil's line, is ever cut short.
- A fix earns a star, with another for digging only once, and another for finishing before 5:00.
- In the help, ← and → turn the page, with Shift or without. With Ctrl or Alt, an arrow does nothing.
- Changing covers moves the pencil to the new cover.
- The digging mark always shows, even on a cover or a hole, and digging uses it up. While the job
  goes on, a flag is hidden only where the mark shares a cover or a hole with it.
- From the moment that a job ends, fixed or lost, the map shows none of my flags. Each square shows
  what it would without one: the real pipe or find, a hole, my sketched line or the ground.
- The next job has the next number, and 0 follows the last, 4294967295. Nothing is saved.

### The reel
- `--reel` takes a whole number from 8 to 18. Anything else, or nothing, is refused before the game
  starts, with status 2 and a message that gives the range.
- The cable's gauge reads "7 m of 12", and is full when the whole reel is out. A push past the reel's
  end is refused, and takes no time. Drag's limit, times, stars, pay and prices don't depend on it.
- My choice lasts until I quit: through `n`, the shop and a fresh week.
- A job has the reel that I chose if that can reach its fault from some cover, with that day's kit and
  its drag. Otherwise it has the full reel, which the gauge shows and the opening message explains.
  One that's only just long enough would tell me how far in the fault is. The next job goes back to
  my choice. The reel tells me nothing else of where the fault is.
- The route in a job's ending is one that its reel could have taken.

### The week
- `--week` plays five jobs in a row, from the given number or a random one, in their usual yards.
  Monday starts at 1:00, and each day 30 min later. The light always goes at 5:00, and the daylight
  gauge keeps its scale, so it starts part empty after Monday. Friday is meant to be hard without kit.
- Pay is settled once, as a job ends. A fix pays £40 a star, and £1 for each minute from the time on
  the clock until 5:00, so 2:35 and 30 s leaves 145. Each miss costs £25. A lost job has no stars.
- A day's pay can be negative, but takes no more than the purse holds. The ending shows the whole sum
  and what the purse limited it to. The sheet shows what was really paid.
- After each of the first four jobs, fixed or lost, `n` opens the shop, and only Enter leaves it.
  An item that I own is refused as owned, even if I couldn't afford it either.
- After Friday, `n` shows the sheet: Master from 14 stars, Journeyman from 10, otherwise Apprentice.
  There, `n` starts a fresh week at the next job, with no money and no kit.
- Until Friday's job is over, `q` asks first, even at an ending or in the shop.
- The help has a second page, on the week, in every game. Its times are those of the kit that I own,
  from the moment that I buy it.

### Kit
- Kit lasts the week, and all works together.
- Root cutter, £60: roots still snag once, and one twist frees the camera. For the rest of that job
  they're "cut roots", which never snag, from any cover. They still stop the lamp, show as stumps in
  the picture, and are % when dug up.
- Recorder, £150: a line gives the present route, as "Route north 1, right 5, left 1". It's blank
  when the cable is wound in, and goes when the job ends. If a route wouldn't fit in 80 columns, its
  turns are written L and R.
- Slick cable, £250: a bend adds 1 to drag, and no time to a push. It changes neither limit.
- Mini digger, £300: a hole takes 20 min.
