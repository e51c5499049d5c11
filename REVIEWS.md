# Reviews

## 2027-01-08, after the timer (fdf8f14)
**No bug found.**

### What was tried
- 3,167 random cabinets, with odd shapes and extreme settings, about half of them with a timer. Their
  maps' wins, lifts and grips matched the replays of all 4.8 million attempts. No attempt or evening
  left a prize in the air, in a wall or in another prize, and nothing panicked.
- 91,760 random attempts, with diagonals, reversals and totals within 1 ms of the limit. Each went as
  its cut-off recording does with no timer, with `time is up` just for the 57,258 late ones.
- 765 timed crowds. Each report matched counts taken from `--record` piped into `play`.
- CR LF, empty and non-UTF-8 files, names in other scripts or with XML's symbols, a full disk, and
  `--svg` through a link, onto an input and onto standard output.
- Large jobs. 20,000 prizes load in 2 s and map in 13 s. The slowest were the largest cabinet's finest
  map with the slowest gantry and winch (45 s), and a million turns that each wait a minute (64 s).

### For the owner to decide
These follow README.md and NOTES.md, but could mislead an organizer. The worst is first. The limits
that the tickets have settled, such as a jammed chute, aren't repeated.

1. **A timer can make a prize look far easier than it is.** Add `time_limit 2000` to
   examples/fair.cabinet, and `map` says that the soda's area grows from 21.0 to 60.0 cm², and its
   rushed wins from 78% to 100%. At `time_limit 1000`, the 80 mm ball at 320, 130 gets a sweet spot at
   625, 260, an area of 1527.9 cm² and an aim margin of 375 mm. Points that the gantry never reached
   count as wins, and the output doesn't mention the timer. This is the open question in NOTES.md.
2. **A stronger grip can turn a winnable prize into `NEVER LIFTED`.** On examples/heap.cabinet,
   `right:3550 back:2900 wait:24140 drop` wins duck74 at `--force 900`. At 1000 the fingers first grip
   ball49, which is pinned and slips at once, and an attempt has only one grip. The map then says of
   duck74 that "The fingers never got a grip on it". Likewise ball60 is won at 2900 and never lifted
   at 3000, and the fair's soda falls from 317 wins at 1200 to 274 at 1500. Should a grip that slips
   before anything has risen use up the attempt? README.md doesn't warn that more force can win less.
3. **With a timer, the map flags prizes that a diagonal move wins in time.** With `time_limit 2000`,
   the fair's bear is `NEVER LIFTED. The fingers never got a grip on it`, and the example crowd aims
   at it 518 times without a lift. Yet `right+back:1000 right:740 drop` wins it. The map and the crowd
   move one way at a time, which takes up to twice as long.
4. **Two fingers can lift a prize by pushing on the same side of it.** Stock a card with `grams 10`,
   `friction 60`, `at 400 300` and `box 150 5 60`. `right:1500 back:1150 wait:20000 drop` wins it with
   both front fingers on its front face, and nothing behind it. So thin, upright prizes may look
   easier than they'd be in a real cabinet.

## 2027-01-08, a second look (ebb5396)
**One bug found.**

### Bug: a prize that the claw can't lift is thrown upward, and no lift is reported
The cabinet:

    winch_speed 1000
    winch_acceleration 5000

    prize stand
      grams 500
      friction 60
      at 400 300
      box 40 30 100

    prize toy
      grams 20
      friction 60
      at 430 300
      ball 80 40 40

    prize brick
      grams 500
      friction 60
      at 370 300
      box 70 20 40

Run `echo 'right:1600 back:950 wait:24140 drop' | claw play CABINET - --svg replay.svg`.

**The right answer.** The brick lies on the toy, and the grip can't bear the two. The toy slips in the
tick that it's gripped, and never rises, so nothing could push the brick up. It should only fall or
slide. And if it did rise, that would be a lift: NOTES.md says that "A prize counts as lifted once it
has risen 5 mm", and README.md says of prizes that "none rises unreported".

**What the program did.** The toy slides off its stand, and the 500 g brick jumps 35 mm straight up
by itself. In replay.svg, its heights are 135, 140, 165, 170, 165 and 140 mm. The text has no lift:

    28.08 s  grips toy with 2 fingers, 23 mm off center: load 470 mN, support 720 mN
    28.08 s  toy slips: load 12172 mN, support 720 mN
    28.50 s  toy comes to rest at 460, 300, on the floor
    28.50 s  brick comes to rest at 345, 300, on the floor

That attempt is the map's patient drop at 420, 290, and `map` flags the brick as `NEVER LIFTED`. A
`crowd` with the one player `solo 100 24140` says `brick: aimed 995, lifted 0`, though the brick rises
by 5 to 30 mm in 17 of the 20 evenings' replays.

It happened in 53 of 5,000 random stacks of three or four prizes, with a winch of 600 or 1000 mm/s
and 5000 mm/s². Other stacks jump 5 mm with just `winch_speed 500`. I never saw it at the standard
speed, and didn't find out whether it can change a win.

### What was tried
- 1,953 random cabinets' animated replays, against their text: where each prize ends, which ones
  vanish, every rise, the captions and the key times. The SVG was parsed, and not seen in a browser.
- The map's digits, wins, areas, sweet spots, margins and rushed wins in 89 cabinets, worked out
  afresh from one `play` for each attempt. All matched.
- 484 evenings of up to 20 turns, against a separate model of README.md's draws, view and moves. Every
  recording matched.
- The build from before the timer (8d34e6e). Its answers are the same in those random cabinets that
  have no limit. On the heap it's as fast as today's, with no limit or with one of 600000.
- Heaps of 775 to 4,389 sweets, balls, cards or sticks, at up to 100000 mN. No job took 2 s.
- The fair's three files cut short at every byte, a doubled cabinet, output piped back in, names with
  joiners and emoji, and `--svg` into a named pipe. A run that's killed as it saves keeps the old picture.

### For the owner to decide
1. **A tall prize can be carried up through the gantry.** With `cable_length 100` and
   `finger_force 2000`, stock a flag with `grams 20`, `friction 60`, `at 400 300`, `ball 60 60 60`,
   `box 10 60 10 at 0 -30 10` and `box 10 10 310 at 0 -55 10`. `right:1500 back:1050 wait:24140 drop`
   wins it, with its top at 840 mm in a cabinet that's 750 mm high. Should there be a roof?
2. **The claw can swing farther than its cable is long.** Give the fair `width 2000`, and play
   `right:4750 back:800`, then `right:500 left:500` ten times, then `drop`. The claw gets 441 mm to one
   side of the gantry, on a 250 mm cable. README.md's Limits don't say that swings have to be small.
3. **The animation only has a caption for the last event of a tick.** So the replay of
   examples/evening.moves never shows a grip or its forces, since `lifts` follows at once. In 17 of the
   1,953 random replays, a prize was won with no caption that it cleared the chute.
4. **Hundreds of prizes on one other make the map slow.** On a `box 100 100 20` of 30 g, stack 1 g
   beads (`ball 10 10 10`) in layers of 10 by 10. `map` takes 0.1 s with one layer, 7 s with three and
   50 s with six. No heap that was filled at random came near that.
