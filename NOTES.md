# Notes

## Open questions
- SPEC.md gives no measurements of a real cabinet. The standard settings and the model of a grip
  are plausible, but nobody has calibrated them. Should they be fitted to the fair's machine?
- SPEC.md doesn't say whether prizes can turn. Here they can't, since a turned prize would need new
  bit masks. One that's off balance slides off its perch instead.

## Rules that must always hold
1. The grip is the same every time. Earlier wins and takings never change it.
2. A prize slips only when its load exceeds the support of the touching fingers.
3. Each prize is in exactly one place: it's never lost, doubled or inside something else.
4. A win counts only when the prize has cleared the chute, and it counts once.
5. No motor goes faster, or changes speed faster, than its limits allow.
6. The map tells the truth: replaying any of its attempts gives the same result, and a prize is
   flagged only if no attempt lifted it.
7. Every attempt ends.
