# Notes

## Rules that must always hold
1. The curve is at each key's orientation at that key's time.
2. From the first key to the last, neither the orientation nor the angular velocity ever jumps, and
   the velocity that I'm told is the one at which the orientation really turns.
3. Negating any of my quaternions never changes the motion.
4. Each step takes the shorter way, however uneven my times are, unless I ask for extra turns. Then
   I get exactly that many. With a horizon, it's the shorter way that a gimbal can take. Within 1e-9
   radians of half a turn, the way that an exact half turn goes counts as the shorter. With a
   horizon, that margin covers a whole step, as well as a change of heading or pitch.
5. At a stop, nothing is turning.
6. Thinned keys are some of my own keys, in their order, with the first and the last among them.
7. Every sample that thinning drops is within my angle of the curve through the keys that it kept.
   If I thin with a horizon, that's the curve that I play back with that horizon.
8. No horizon or list of keys crashes or hangs my program. It's either accepted or refused.
9. With a horizon, the bank during a step never leaves the range between its two keys' banks, beyond
   rounding. So between level keys, my camera is level at every instant.
10. When I give a longest gap, I get a key at least that often, wherever I have the samples for it.
    Two neighboring keys are further apart only if I gave no sample between them. At such a dropout,
    both samples are kept, with no error.
11. I needn't give a longest gap when I call a thinning function, pass it by name, or store it as in
    `thin(_, _)`. But a variable that's set to the bare name, with no type, takes the gap too.
12. A shake that repeats doesn't turn seconds of thinning into minutes.

## Other rules
- Keys aren't sorted or merged. Two at the same time are refused, as are keys out of order.
- A time has to be within 1e100 of 0, and at least 1e-100 after the one before, so that no speed
  overflows.
- Thinning checks only at the samples' times. Across a dropout, the thinned curve can be several
  angles from the curve through all the samples.
- A gap is the later time minus the earlier, with no allowance for rounding. So with samples at 0,
  0.1, 0.2 and so on, a longest gap of 0.3 doesn't reach from 0.1 to 0.4.
- A `turn_axis` without extra turns means nothing, and isn't checked.
- With a horizon, "to within rounding" is 1e-13 radians between level keys. Heading and pitch get
  harder to tell apart as the bank grows, so it grows too, to 6e-12 at 89 degrees. It settles which
  change is the larger.
- A horizon's limits of 89 degrees, 1e-3 and 1e-6 radians allow 1e-13 radians for rounding, so a key
  that's meant to be right at one is accepted.
- With a horizon and a bank of more than about 78 degrees, rounding a key to four places can change
  its heading by 1e-3 radians, and so direct extra turns that have no `turn_axis`.
- With a horizon, a step that's so brief that an angle's change is lost in rounding is a pause for
  that angle, even in a steady turn.
