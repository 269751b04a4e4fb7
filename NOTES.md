# Notes

## Rules that must always hold
1. The curve is at each key's orientation at that key's time, and at a stop, nothing is turning.
2. From the first key to the last, neither the orientation nor the angular velocity ever jumps, and
   the velocity that I'm told is the one at which the orientation really turns.
3. Negating any of my quaternions never changes the motion.
4. Each step takes the shorter way, however uneven my times are, unless I ask for extra turns. Then
   I get exactly that many. With a horizon, it's the shorter way that a gimbal can take. Within 1e-9
   radians of half a turn, the way that an exact half turn goes counts as the shorter. With a
   horizon, that margin covers a whole step, as well as a change of heading or pitch.
5. With a horizon, the bank during a step never leaves the range between its two keys' banks, beyond
   rounding. So between level keys, my camera is level at every instant.
6. Thinned keys are some of my own keys, in their order, with the first and the last among them.
   Every sample that's dropped is within my angle of the curve through them. If I thin with a
   horizon, that's the curve that I play back with that horizon.
7. When I give a longest gap, neighboring keys are further apart only if I gave no sample between
   them. At such a dropout, both samples are kept, with no error.
8. No horizon or list of keys crashes or hangs my program. It's either accepted or refused, and even
   a shake that repeats doesn't turn seconds of thinning into minutes.

## Other rules
- A `turn_axis` without extra turns means nothing, and isn't checked.
- With a horizon, a key that's meant to be right at a limit of 89 degrees, 1e-3 radians or 1e-6
  radians is accepted, because each allows 1e-13 radians for rounding.
- With a horizon, changes of heading and pitch count as equal if they're within 1e-13 radians
  between level keys. They get harder to tell apart as the bank grows, so that allowance grows too,
  to 6e-12 at 89 degrees.
- With a horizon and a bank of more than about 78 degrees, rounding a key to four places can change
  its heading by 1e-3 radians, and so direct extra turns that have no `turn_axis`.
- With a horizon, a step that's so brief that an angle's change is lost in rounding is a pause for
  that angle, even in a steady turn.
