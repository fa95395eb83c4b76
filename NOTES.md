# Notes

## Open questions
- Does the first hole end the game? The brief speaks of one digging spot. Here a miss uncovers only
  its own square and costs daylight, and the whole network is uncovered when the job ends.
- Is the afternoon real time? Here it isn't. Only work moves the clock, so thinking is free.

## Rules that must always hold
1. The cable counter always equals the length of the route back to the entry.
2. Water from a tap follows the downhill pipes, and backs up behind a blockage. None gets past one.
3. The fault is always within cable reach of at least one entry, drag included.
4. There's one fault. It's under open lawn, and no other blockage holds back a tap's water.
5. Digging on the fault always wins, nothing else does, and the day never ends before I've dug.
6. The screen never gives away a pipe that I haven't reached with the lamp or the spade.
