# Notes

## Open questions about the spec
- **What happens before the first key and after the last?** The curve holds that key's orientation
  and reports no velocity, since a camera that spun on for ever would be a worse surprise. So the
  speed jumps at an end, unless that end is a stop.
- **Does a stop last?** It's an instant at rest. To stay put for a while, give two keys the same
  orientation.
- **What's a dropped sample compared with?** The smooth curve through the thinned keys, which is
  what the user will play back.
- **How few keys is "the few keys needed"?** So few that no one of them can be dropped. That isn't
  always the smallest set: a shaky recording can keep several times as many, and more as the shake
  nears the angle. Finding the smallest would take a far slower search.
- **Should thinning also stay within the angle between samples?** It checks only at their times, as
  the spec says. So across a dropout, the thinned curve can be several angles from the curve through
  all the samples. Checking there too would keep more keys.
- **Should a `turn_axis` choose the way of an exact half turn?** It doesn't, and the rule below
  does. So half a turn about z with one extra turn makes 540 degrees if the axis is +z, but 180 if
  it's -z.

## Rules that must always hold
1. The curve is at each key's orientation at that key's time.
2. From the first key to the last, neither the orientation nor the angular velocity ever jumps, and
   the velocity that I'm told is the one at which the orientation really turns.
3. Negating any of my quaternions never changes the motion.
4. Each step takes the shorter way, however uneven my times are, unless I ask for extra turns. Then
   I get exactly that many.
5. At a stop, nothing is turning.
6. Thinned keys are some of my own keys, in their order, with the first and the last among them.
7. Every sample that thinning drops is within my angle of the curve through the keys that it kept.
8. No list of keys crashes or hangs my program. It's either accepted or refused.

## Other rules
- Keys aren't sorted or merged. Two at the same time are refused, as are keys out of order.
- A time has to be within 1e100 of 0, and at least 1e-100 after the one before, so that no speed
  overflows.
- A step of exactly half a turn goes about the world axis whose first nonzero component is positive.
  So does one that's too near it for rounding to tell which way is shorter, about 2e-15 radians.
- Extra turns without a `turn_axis` are refused on a step of less than 1e-6 radians, whose own axis
  could be rounding noise. A `turn_axis` without extra turns means nothing, and isn't checked.
