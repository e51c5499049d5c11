# Notes

## Open questions
None.

## Rules that must always hold
1. The grip is the same every time. The machine takes no money and keeps no score, and earlier wins
   never change it.
2. A prize slips only when its load exceeds the support of the touching fingers.
3. Each prize is in exactly one place: it's never lost, doubled or inside something else.
4. A win counts only when the prize has cleared the chute, and it counts once, in a replay or in an
   evening.
5. No prize rises unless the replay says that it was lifted.
6. Every attempt ends, with no prize left in the air.
7. No motor goes faster, or changes speed faster, than its limits allow. The winch's cable going
   slack as the claw lands doesn't count.
8. No player gets longer than the `time_limit` to aim or wait.
9. The map tells the truth. It counts a drop only at a point that the gantry can reach in time,
   replaying any of its attempts gives the same result, and a prize is flagged as never lifted only
   if no attempt lifted it.
10. The crowd's report tells the truth. Replaying the evenings' recordings with `play`, at the same
    force, gives exactly the wins and lifts that it counted, whatever other forces were listed.
11. Nobody in a crowd aims at a prize that's won or buried.

## Other rules

### The claw
- The claw starts each attempt open and still, above the middle of the chute.
- The stick is read every 10 ms, and is ignored once the claw begins to drop. A gantry that's still
  moving then coasts to a stop. It brakes by itself at the ends of its rails.
- A very short `swing_half_life` makes the claw creep back without swinging, which takes longer than
  the setting says.
- The claw drops until any part of it touches something, or its fingertips reach floor level.
- The claw stops dead at what it swings into. It swings no nearer to a wall than it could when open.
- An empty claw always rises. It scrapes past anything that opening its fingers can't get around.

### The grip
- The rising fingers take the first grip that bears the prize, even if a better one is higher up.
- A prize on top of the held one rides along and adds to its load. It counts as lifted, and can be
  won in the same attempt.
- When a grip slips, each prize that it carried falls with the claw's speed. One that this attempt
  hasn't lifted gets none of the upward part, whether it was held or riding.
- If a held prize or its claw is snagged, each 5 mm that the winch takes in adds 1 N to its load. If
  the grip bears all of that, the gantry still goes home, and the fingers open wherever the claw is.
- The best of several grips is the one that bore the largest share of its load, leaving out what lies
  on the prize. A replay tells of its attempt's best grip only if none held, and even if it had no
  support. A flag gives its prize's best at any height in any attempt, of those that had some support.

### The prizes
- A prize's name is one word, with no control characters or direction marks.
- Prizes are stocked in the file's order, each lowered straight down. One that would go down the
  chute or reach the parked claw is refused.
- A prize doesn't bounce, and the claw doesn't stop it from falling. It slides off what it lands on
  if nothing is under its center of mass, unless it's on the floor. It slides one way only until it
  falls again, so it may be left off balance against something.
- Prizes that have locked together, so that each rests on another, sink slowly as one.
- A prize has cleared the chute once its top is 100 mm below the floor, and it's wholly below every
  prize that reaches higher. So one that's caught by a prize hanging down the chute isn't won.
- A prize that's stuck in the chute or on the guard stays there for the next attempt.

### The map
- The map's attempts move right or left first, and then back or front. Its grid passes through the
  claw's home and includes the rails' ends, and each point is the nearest that the stick can reach.
- A patient drop that has the time waits until at most 1% of the swing is left.
- A point is in reach even if time runs out as the gantry coasts to it. Its nine drops then all begin
  at the limit.
- The map prints its winning recordings in full, even those that the timer cuts off.
- A flagged prize isn't an error, so `map` still exits with 0.

### The crowd
- A turn counts whatever it lifts or wins, even if the player aimed at something else.
- A player aims at a prize's middle as `play` prints it, which is rounded down to a millimeter. That
  goes even for one that's out of the gantry's reach, or stuck in the chute.

### Options
- `--svg` refuses to replace an input, even one that's redirected to standard input with `<`.
- With `--force`, the cabinet's own `finger_force` line still has to be valid.
- If an option is given twice, only the last counts.
