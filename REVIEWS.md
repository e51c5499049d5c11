# Reviews

## 2027-01-08, after the timer (fdf8f14)
**No bug found.**

### What was tried
- 3,167 random cabinets, with odd shapes and extreme settings, about half of them with a timer. Their
  maps' wins, lifts and grips matched the replays of all 4.8 million attempts. No attempt or evening
  left a prize in the air, in a wall or in another prize, and nothing panicked.
- 91,760 random attempts, with diagonals, reversals and totals within 1 ms of the limit. Each went as
  its cut-off recording does with no timer, with `time is up` just for the 57,258 late ones.
- 765 timed crowds. Each report matched counts taken from `--record` piped into `play`.
- CR LF, empty and non-UTF-8 files, names in other scripts or with XML's symbols, a full disk, and
  `--svg` through a link, onto an input and onto standard output.
- Large jobs. 20,000 prizes load in 2 s and map in 13 s. The slowest were the largest cabinet's finest
  map with the slowest gantry and winch (45 s), and a million turns that each wait a minute (64 s).

### For the owner to decide
These follow README.md and NOTES.md, but could mislead an organizer. The worst is first. The limits
that the tickets have settled, such as a jammed chute, aren't repeated.

1. **A timer can make a prize look far easier than it is.** Add `time_limit 2000` to
   examples/fair.cabinet, and `map` says that the soda's area grows from 21.0 to 60.0 cm², and its
   rushed wins from 78% to 100%. At `time_limit 1000`, the 80 mm ball at 320, 130 gets a sweet spot at
   625, 260, an area of 1527.9 cm² and an aim margin of 375 mm. Points that the gantry never reached
   count as wins, and the output doesn't mention the timer. This is the open question in NOTES.md.
2. **A stronger grip can turn a winnable prize into `NEVER LIFTED`.** On examples/heap.cabinet,
   `right:3550 back:2900 wait:24140 drop` wins duck74 at `--force 900`. At 1000 the fingers first grip
   ball49, which is pinned and slips at once, and an attempt has only one grip. The map then says of
   duck74 that "The fingers never got a grip on it". Likewise ball60 is won at 2900 and never lifted
   at 3000, and the fair's soda falls from 317 wins at 1200 to 274 at 1500. Should a grip that slips
   before anything has risen use up the attempt? README.md doesn't warn that more force can win less.
3. **With a timer, the map flags prizes that a diagonal move wins in time.** With `time_limit 2000`,
   the fair's bear is `NEVER LIFTED. The fingers never got a grip on it`, and the example crowd aims
   at it 518 times without a lift. Yet `right+back:1000 right:740 drop` wins it. The map and the crowd
   move one way at a time, which takes up to twice as long.
4. **Two fingers can lift a prize by pushing on the same side of it.** Stock a card with `grams 10`,
   `friction 60`, `at 400 300` and `box 150 5 60`. `right:1500 back:1150 wait:20000 drop` wins it with
   both front fingers on its front face, and nothing behind it. So thin, upright prizes may look
   easier than they'd be in a real cabinet.
