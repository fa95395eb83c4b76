# Reviews
The owner has settled all six points that the two reviews of 2027-01-07 left open. The flags, arrows
and bars are fixed, and NOTES.md has the answers on the reel, Friday and the ripples.

## 2027-01-07, a second look, at the week, the kit and the screen
**No bug found.** The review below compared only the gauges and water, with no kit.

### What I tried
- The built game against a new model: 28,855 keys over 80 weeks, with all 16 sets of kit, reels of 8
  to 18 m and 69 lost jobs. These agreed after every key: each square of the map with its sketch,
  flags, mark and holes, the lamp's captions, the gauges, the recorder, the pencil's line and the
  message. So did every ending's pipes, route, sketch score and pay, and every shop and sheet.
- The longest route that the recorder can show on any random job. It's on job 6289 with the slick
  cable, and just fits, in 80 columns.
- 24 of the camera's pictures, by eye, against their captions: bends, junctions, covers, roots, a
  blockage, a downpipe and running water.
- Ctrl-Z and `fg` in a week, the keypad's Enter, both codes for the arrows, Esc, Tab, control and
  function keys, Cyrillic, the mouse, and 300 keys at 100 a second.
- A `TERM` of dumb, vt100, linux or nothing, and starting with no terminal.
- Two minutes of rippling water, and then a terminal that stops reading for 20 s. Memory stayed
  under 4 MB. With the tap off, the game wrote nothing and used no processor time.

### For the owner to decide
These are in addition to the four below.
1. **A wrong flag looks like a real find at the ending.** On job 3, `d d d w w w w f f f f f` puts a
   `#` on bare lawn, and `2 w d d d d d w x Enter` fixes the job. The `#` stays beside cover 2, above
   a legend that says "# disused". Only its background differs from a real one, and without colour
   nothing does.
2. **Rippling water writes about 200 KB a second** in full colour, even while no key is pressed. I
   measured that at job 3's fault, after `b 2 ↑ → ↑ ↑ ↑ ↑ ←`. It's no trouble locally, but could lag
   over a slow link, which I didn't try.

## 2027-01-07, after the shorter reel
**No bug found.**

### What I tried
- The built game against a separate model: 16,500 keys on 150 jobs, with reels of 8 to 18 m and no
  kit. The clock, counter, reel, drag, refusals and water agreed after every key.
- Every reel on all 10,000 random jobs, with and without the slick cable. README.md's table is
  right, and no ending is cut short.
- test/every_job.stet's checks on 100,000 higher job numbers. Every yard and reel kept the rules.
  The scripted player ran out of daylight on one, job 925345609, whose fault is in reach.
- 26 odd command lines, mostly for `--reel`. With two `--reel`s, only the last is read.
- A week that's lost every day and wraps to job 0, buying twice or without the money, doubled `n`
  and Enter, keys behind a dialog, and 600 keys at once that run past 5:00.
- Resizing from 1 by 1 to 200 by 60, no colour, a paste, Ctrl-C, SIGTERM and closing the terminal.

### For the owner to decide
1. **A short reel often isn't the one that you get.** `--reel 8` gives 18 m on 58% of jobs, and
   `--reel 10 4` is an example at 10 m. This is the open question in NOTES.md.
2. **Friday can be too short without kit.** README.md says that there's no test of this. Starting at
   3:00 with the full reel, the scripted player hasn't found the fault by 5:00 on 17% of the random
   jobs, and on another 27% her hole ends too late for the third star. A shorter reel doesn't make
   that worse. From 1:00, she fixed all 10,000 with `--reel 8`, and with `--reel 12`.
3. **The cable's bar is full with a metre left,** on reels of 12 m or more. With `--reel 12 3`, the
   keys `3 → ↑ ← ↑ ← ↑ ↑ ↑ → ↑ ↑ ←` give a full bar beside "11 m of 12".
4. **Shift with an arrow does nothing, and says nothing.** The tap, flag and mark keys allow for Shift
   still being down from drawing, so a player may think that the camera has moved too.
