# Reviews

## 2027-01-08, of commit 561184c
One bug, in thinning's speed. I saw no wrong orientation, velocity or set of keys.

### Bug: a small shake that repeats takes minutes to thin
**Input.** A camera at rest shakes about z in a loop of nine readings, at 100 samples a second. A
looped camera shake, or a sensor that reads a motor's hum to 0.01 degrees, could give this.
```stet
shake = [2.0, 1.0, 1.0, 5.0, 3.0, 1.0, 10.0, 8.0, 14.0]  // In hundredths of a degree.
samples = List.filled_by(count, i => {
  heading = (shake[i % shake.size] / 100.0).to_radians()
  Keyframe { time: F64(i) / 100.0, orientation: Quat.from_rotation_vector(vec3(0.0, 0.0, heading)) }
})

keys = turnpath.thin(samples, 0.085.to_radians())
```
**The right answer** comes in seconds. README.md gives 3 s for a million samples, or three times that
if the noise is right at the angle, and says that they still take seconds with any longest gap.

**What it did,** in a new user's project built by `stet build`, with up to four runs on four cores:

| `count` | `max_gap` | Time | Keys |
|-|-|-|-|
| 15,625 | none | 2.7 s | 18 |
| 31,250 | none | 12 s | 6 |
| 62,500, about ten minutes of recording | none | 43 s | 4 |
| 125,000 | none | 98 s | 33 |
| 1,000,000 | none | unfinished when I stopped it at 7 minutes | |
| 1,000,000 | 30 | 39 s | 1,659 |
| 1,000,000 | 600 | unfinished when I stopped it at 1 minute | |

The same million samples take 3.4 s at 0.05 degrees, and 1.7 s at 0.1.
- It happens with a horizon too. Take up +z, side +y, an angle of 0.095 degrees and the loop 0, 6, 5,
  4, 15, 6, 10, 15, 12, 14, 11. Then 15,625 samples took 3 s and 62,500 took 40 s. A million were
  unfinished at 7 minutes.
- The angle needn't be exact. For 31,250 samples, 0.075 degrees took 2 s and 0.089 took 9 s, where
  0.095 took 0.07 s.
- It's older than the longest gap. At commit f01ee9b, the 31,250 samples took 11 s.
- It's rare. Of 26,000 drawn loops whose peaks were near the angle, 6 took over half a second for
  15,625 samples. Random noise of 0.00001 degrees made the first input quick. But the repeat needn't
  always be exact: one drawn shake that slowly grew took 39 s for 80,000 samples, with a horizon.

### For the owner to decide
README.md or NOTES.md allows each of these, but each could hurt a user.
- **A dropout breaks the longest gap with no warning.** Still samples every 1/8 s from 0 to 1 and from
  10 to 11, with a gap of 3, give keys at 0, 1, 10 and 11. This is NOTES.md's open question.
- **Across a dropout, the thinned curve can be far from the full one.** NOTES.md says "several
  angles". For a swing of 60 sin(0.7t) degrees, sampled 100 times a second from 0 to 8 and from 38 to
  43, and thinned at 0.1 degrees, it's 11.7 degrees. With 60 sin(2t), I saw 0.5 degrees across a
  dropout of 1 s, and 3.4 across one of 5 s.
- **A longest gap on a shaky shot can cost more than README.md's "several times as many keys".** Take
  60,001 samples at 100 a second, with sample i at 0.09 sin(i) degrees about z, and an angle of 0.1
  degrees. With no gap, 11 keys are kept. With a gap of 30, which by itself needs 21, there are 435.
- **"A smaller set may exist" can mean hundreds of times smaller.** With that noise of 0.00001
  degrees, the bug's 31,250 samples keep 3,412 keys, against 6 without it.
- **A gap of a whole number of frames often falls a frame short,** since the ticket allows nothing for
  rounding. 1,001 still samples at t = i / 10 keep 749 keys with a gap of 0.2, and 501 with 0.2001.

### What else I tried
All through a caller outside the project, and checked by separate quaternion arithmetic.
- 2,500 drawn curves, half with a horizon, with uneven times, stops, pauses, tiny steps, half turns,
  extra turns, banks of 89 degrees, and quaternions of either sign and extreme lengths. They met their
  keys, kept and truly reported their velocity, and kept the rules on sign, lean, way and overshoot.
- 500 drawn recordings that mix gaps, dropouts, stops, turns, horizons and times near 1.8e9. Each kept
  its angle and its gap, with no spare key.
- 600 still shots and slow pans in 32-bit quaternions. Each key came as late as the gap allowed.
- No keys, one key, equal times, NaNs, infinities, the largest and smallest floats and turn counts,
  and a motion that dies away to nothing.
- Programs from before the longest gap that pass `thin` by name, or store it. They still run.
- Slips in a scratch copy, to see what the proofs catch. A panic in `Curve.at` or `Horizon.new` is
  caught. Swapping each quaternion's x and y, and a horizon's up and side, leaves all 165 claims proved.

## 2027-01-08, a second review, of commit 5b339f5
No new bug. The code hasn't changed since the review above, so its bug is still open.

### For the owner to decide
README.md or NOTES.md allows each of these, but each could hurt a user, and none gives a warning.
Angles are in degrees, and a horizon has up +z and side +y.
- **A rounded quaternion sends extra turns about an axis that's just rounding.** Go from README.md's
  `facing(40.0, 25.0)` to the same view written to four places, `[-0.074, 0.2034, 0.3339, 0.9174]`,
  with one extra turn and no `turn_axis`. It tumbles about (0.52, 0.76, -0.39), where the unrounded
  key is refused. With a horizon, the turn is negative at a heading of 40, and positive at 30 or 50.
  The limit of 1e-6 radians covers 32-bit floats, but README.md's own example has four places.
- **With a horizon, a barrel roll is refused only if a key lands within a degree of a bank of 90.**
  One steady roll about x is refused in 49 samples, and accepted in 50. Between two keys that are
  rolled by 60 and 120, the camera's aim swings 30 off its subject and back.
- **A turn and a half can come out as half a turn.** Go from the identity to `[0, 0, -1, 0]`, with one
  extra turn about -z. It turns by 180 about -z, where a key at -179 gives 539.
- **With no horizon, a spin that's keyed at each half turn starts to rock.** With key i at 180i about
  z, it goes forward for ten steps, and then back and forth, as the caller's rounding grows. With a
  horizon, all 40 steps go forward. NOTES.md's "about 2e-15 radians" is only an upper limit, too: a
  step from 10 to -170 goes about +z, but one from 0 to -180, which is 1e-16 short, goes about -z.
- **A dropout in a spin plays backward.** Take 200 degrees a second, sampled 100 times a second, with
  nothing between t = 2 and 3. The curve stops, turns back at up to 240 a second, and stops again.
- **Repeated frames make a steady pan stutter.** With sample i at t = i / 60, and floor(i / 2) about
  z, a pan of 30 degrees a second swings between 0 and 90, since each repeat is a pause.
- **Thinning twice doesn't keep the angle,** since the second call sees only the keys. A swing of
  60 sin(0.7t) about z, in 6,001 samples at 100 a second, thins at 0.5 to 74 keys. Thinning those at
  0.5 leaves 59, which are up to 1.2 from the recording. A third time leaves 57, up to 1.9 from it.

### What I tried
All through callers outside the project, with answers checked by separate quaternion arithmetic.
- 1,200 drawn curves, half with a horizon, each compared with itself played backward, in other world
  and body axes, and with its times scaled by 1e-90 to 1e90. They agreed to 1e-9 degrees. Changing one
  key moved nothing beyond two steps, and `body_angular_velocity` was right.
- 20,000 exact half turns between whole-number quaternions, and 2,700 half turns of heading on a grid
  of views. Each went the way that NOTES.md says.
- 500 coarse recordings full of ties, thinned at angles from 0 to beyond 180, with and without a gap.
  None broke its angle or kept a spare key. 1,200 still shots at an angle of 0 kept just the gap's keys.
- The time to thin 19,000 drawn recordings of 30,000 samples, whose keys I didn't check. They had
  encoder steps, held frames, rounded times and quaternions, fast spins, glitches, ringing, and times
  in bursts. All took about half a second or less, except one repeating shake that took 3 s, which
  looks like the bug above. Four of the slower ones took 2 to 18 s for a million samples with a
  horizon, which reaches the top of README.md's range.
- A user's `stet release` that makes every public call, keeps a curve in a constant, and reads one
  from several tasks. It still panics on a NaN time, a negative angle or a zero gap. That program
  prints the same answers with `--js`.
