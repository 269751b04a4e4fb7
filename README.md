# turnpath
A Stet package that joins timed 3D orientations into one smooth turn, with no jerk in speed at the
keys. It also thins a dense recording to a few keys whose curve stays within an angle of it. Given
a horizon, it keeps a camera level.

Add it to a project with `stet add PATH_TO_THIS_FOLDER local/turnpath`.

```stet
import local/turnpath { Curve, Keyframe, Quat }
import vectors { vec3 }

fn main() {
  ahead = Quat.identity()
  left = Quat { parts: [0.0, 0.0, 0.7071, 0.7071] }  // x, y, z, w
  curve = Curve.new([
    Keyframe { time: 0.0, orientation: ahead, is_stop: true },
    Keyframe { time: 1.5, orientation: left },
    Keyframe { time: 5.0, orientation: left, extra_turns: 1, turn_axis: vec3(0.0, 0.0, 1.0) },
  ])

  motion = curve.at(1.0)
  Console.print("{motion.angular_velocity.z.to_fixed(2)} radians a second")

  recording = List.filled_by(501, frame => {
    time = F64(frame) / 100.0
    Keyframe { time, orientation: curve.orientation_at(time) }
  })

  keys = turnpath.thin(recording, 0.5.to_radians())
  Console.print("{keys.size} keys are enough")  // Play them back with Curve.new(keys).
}
```
demo/main.stet is a longer example.

| Call | What it does |
|-|-|
| `Curve.new(keys)` | Builds the curve, or fails with a `KeyError` that says which key is at fault. |
| `curve.at(time)` | Returns the `orientation`, and the `angular_velocity` in world axes. `body_angular_velocity()` gives it in the body's axes. The time mustn't be NaN. |
| `curve.orientation_at(time)` | Returns just the orientation. |
| `curve.start_time()`, `curve.end_time()` | Return the first and last keys' times. Outside them, the curve holds still. |
| `thin(samples, max_angle)` | Returns the samples to keep. The angle is in radians, and at least 0. |
| `kept_indexes(samples, max_angle)` | Returns those samples' indexes. |
| `Horizon.new(up, side)` | Takes two directions of any length. It fails with a `HorizonError` if one is zero or isn't finite. |
| `Curve.with_horizon(keys, horizon)` | Builds a curve that keeps a camera level. It fails with a `KeyError` or a `GimbalError`, and either says which key is at fault. |
| `thin_with_horizon(samples, max_angle, horizon)`, `kept_indexes_with_horizon(…)` | Thin for that curve. Play the keys back with the same horizon. |
| `thin(samples, max_angle, max_gap)`, and the other three likewise | Keep a key at least that often. The gap is in the times' unit, and more than 0. |

| A `Keyframe`'s field | What it means |
|-|-|
| `time` | In any unit, and later than the key before. |
| `orientation` | extra/space's `Quat<F64>`, which turns the body's axes to the world's. It may have either sign, and any length but zero. |
| `is_stop` | The curve comes to rest at this key. |
| `extra_turns` | Full turns to add to the step that arrives at this key. They're about the step's own axis, so 1 goes on round once more, and -1 takes the longer way. |
| `turn_axis` | A world axis for those turns instead. It's needed if the step is less than 1e-3 radians (0.057 degrees), which could be just rounding. |

## How it moves
- With no horizon, a step without extra turns goes the shorter way, and never overshoots or turns
  back about its own axis. To meet its neighbors smoothly it may lean to the side, by at most 45
  degrees, and at most three quarters of its own angle.
- Two keys with the same orientation make a pause.
- Half a turn goes about the world axis whose first nonzero component is positive, such as +z. So
  does a step within 1e-9 radians of half a turn, which counts as the shorter way, and still ends
  on its key. A component within 1e-9 of zero counts as zero. With a horizon, see below.
- A `turn_axis` doesn't choose the way of such a half turn, with or without a horizon. It only
  directs the extra turns. To choose the way, put a key in between.
- Orientation and angular velocity are continuous from the first key to the last. Acceleration may
  jump at a key. To start and end at rest, make the ends stops.
- The quaternions that come out have unit length and never flip sign, so they can be blended.
- A key affects only the two steps on each side of it.
- Thinning keeps both ends, each stop, and both keys of a step with extra turns. Of the other keys
  that it keeps, none could be dropped by itself without breaking the angle or the longest gap,
  though a smaller set may exist.
- A fast shake that's well within the angle usually costs few keys, so long as some samples fall
  near its middle. For a noisy recording, choose an angle above the noise's peaks.

On one core, a million keys take about 0.3 s to build, a million lookups in order 0.2 s, and
thinning a million samples 3 s. Thinning can take four times that if the noise is right at the
angle. With a horizon, each takes up to twice as long.

## Keeping a camera level
The shortest turn between two level views isn't level on the way. Without its horizon, this move
would lean by 17.6 degrees.

```stet
import local/turnpath { Curve, Horizon, Keyframe, Quat }
import vectors { vec3 }

// Pitches about the camera's y, and then turns about the world's z. Both are in degrees.
fn facing(heading: F64, pitch: F64) -> Quat {
  Quat.from_euler(:zxy, heading.to_radians(), 0.0, pitch.to_radians())
}

fn main() {
  (up, side) = (vec3(0.0, 0.0, 1.0), vec3(0.0, 1.0, 0.0))
  horizon = Horizon.new(up, side)
  keys = [
    Keyframe { time: 0.0, orientation: facing(0.0, -20.0), is_stop: true },
    Keyframe { time: 3.0, orientation: facing(120.0, 40.0), is_stop: true },
  ]

  curve = Curve.with_horizon(keys, horizon)
  rise = curve.orientation_at(1.5).rotate(side).dot(up)
  Console.print("the picture leans by {rise.asin().abs().to_degrees().to_fixed(1)} degrees")

  recording = List.filled_by(301, frame => {
    time = F64(frame) / 100.0
    Keyframe { time, orientation: curve.orientation_at(time) }
  })

  kept = turnpath.thin_with_horizon(recording, 0.5.to_radians(), horizon)
  Console.print("{kept.size} keys are enough")  // Play them back with the same horizon.
}
```
`up` is in the world's axes. `side` is in the camera's own, and runs across its picture.

| World | `up` | `side` |
|-|-|-|
| y-up, with a camera that faces along its z or -z | `vec3(0.0, 1.0, 0.0)` | `vec3(1.0, 0.0, 0.0)` |
| z-up, with a camera that faces along its x | `vec3(0.0, 0.0, 1.0)` | `vec3(0.0, 1.0, 0.0)` |
| z-up, with a camera that faces along its y or -z | `vec3(0.0, 0.0, 1.0)` | `vec3(1.0, 0.0, 0.0)` |

The camera then moves as on a gimbal. Its *heading* is the direction of the side axis about up, its
*bank* is how far the side axis rises out of the level plane, and its *pitch* is its turn about the
side axis. Heading and pitch count by the right-hand rule. Looking straight down, or going over the
top, is nothing special.
- Within a step, each angle moves in one direction only. So the bank stays between its two keys'
  banks, and between level keys the camera is level. An angle that changes at one steady rate over
  all the keys keeps that rate between them, unless there's a stop.
- Heading and pitch each change the shorter way, and half a turn is positive. If the two together
  would carry a banked camera the longer way round, the larger change goes its other way, or heading
  does if they're equal. A change or a whole step that's within 1e-9 radians of half a turn goes the
  way that an exact one does, which counts as the shorter way.
- Extra turns add to the heading. A `turn_axis` gives their direction, and has to be within 1e-6
  radians of up or down (`:tilted_turn_axis`). Without one, positive turns go on the way that the
  heading already moves, which takes a change of at least 1e-3 radians (`:no_heading_change`).
- A key that's banked by more than 89 degrees either way is refused (`:too_banked`).

## A key every so often
A steady pan thins to its two ends, which leaves an animator nothing to grab. So each of the four
thinning calls takes a longest gap, as an optional last argument.

```stet
import local/turnpath { Keyframe, Quat }
import vectors { vec3 }

fn main() {
  // Ten minutes of a slow pan, at 24 frames a second.
  recording = List.filled_by(600 * 24 + 1, frame => {
    time = F64(frame) / 24.0
    Keyframe { time, orientation: Quat.from_rotation_vector(vec3(0.0, 0.0, time / 600.0)) }
  })

  keys = turnpath.thin(recording, 0.1.to_radians(), max_gap: 30.0)
  Console.print("{keys.size} keys, {keys[1].time - keys[0].time} seconds apart")  // 21 keys
}
```
- Neighboring keys are at most `max_gap` apart, with no allowance for rounding. An infinite gap is
  the same as none.
- **The exception is a dropout,** where two neighboring samples are themselves further apart. Keys
  are never made up, so both samples are kept, and there's no error.
- On a still shot or a slow, steady pan, with no shake, stops or extra turns, each key comes as late
  as the gap allows, counting from the first.
- On a shaky shot, a key comes a little earlier, at a sample near the shake's middle. If the shake
  is fast and within the angle, expect about the keys that the shot needs with no gap, plus those
  that the gap needs by itself, and up to twice that sum.
- **A gap can still cost more,** even many times more, if:
  - Some gaps have no sample near the middle in their later half. That happens with a gap of only a
    few samples, or a shake that circles its middle or jumps from peak to peak.
  - The shake is slow, so that a cycle takes longer than a gap, or more than about 500 samples.
  - Its peaks reach nine tenths of the angle, which leaves little room. Even then it's rare.
  - The camera turns about as fast as it shakes. A key that has to be on a peak, such as an end, can
    then set off a long run of keys, with a gap or without, and a gap may lengthen that run.
- A million samples still take seconds, whether the gap is short or long.

## Keeping a thinning call in a variable
Write `_` for each argument that you'll pass later. The same goes for all four calls.

```stet
import local/turnpath { Keyframe, Quat }

fn main() {
  still = List.filled_by(81, i => Keyframe { time: F64(i) / 8.0, orientation: Quat.identity() })
  with_no_gap = turnpath.thin(_, _)
  with_set_gap = turnpath.thin(_, _, 3.0)
  with_any_gap = turnpath.thin(_, _, _)
  answers = [with_no_gap(still, 0.01), with_set_gap(still, 0.01), with_any_gap(still, 0.01, 5.0)]
  Console.print("{answers.map(keys => keys.size)} keys")  // [2, 5, 3] keys
}
```
In Stet, a stored function has no optional arguments, so a plain `thinner = turnpath.thin` has to be
given a gap too. If you wrote that before there was a longest gap, change it to
`thinner = turnpath.thin(_, _)`, or with a horizon to `turnpath.thin_with_horizon(_, _, _)`.

## What's proved, checked and tested
**Proved,** for every input, with or without a horizon or a longest gap:
- No call panics, and every call ends, so long as the time that you ask for isn't NaN, `max_angle`
  is at least 0, `max_gap` is more than 0, and there's enough memory. How soon it ends isn't proved.
- The thinned keys make a curve, and each dropped sample is within your angle of that curve at the
  sample's time. Nothing is promised between the samples.
- Thinned keys are your own, unchanged and in order. They include both ends, each stop, and both
  keys of a step with extra turns.
- Neighboring keys are at most `max_gap` apart, unless there's no sample between them. So if the
  samples come that often, the keys do.
- Negating any of the quaternions gives the same curve, bit for bit, or the same refusal. It doesn't
  change which samples thinning keeps, either.
- A list is accepted exactly when all of these hold:
  - It has a key, and its first key has no extra turns.
  - Its quaternions are finite and not zero.
  - Its times rise, and keep to NOTES.md's limits.
  - With no horizon, extra turns have a `turn_axis`, or a step of at least 1e-3 radians.
  - Each `turn_axis` that it uses can be scaled to unit length.
  - With a horizon, its banks and extra turns keep to the limits under "Keeping a camera level".
- A refusal names the first key at fault. Thinning refuses just the lists that building refuses,
  with the same error.

**The proofs take the package's geometry on trust,** both above and below. It's only tested that the
package reads your quaternions, axes and horizon as you meant them, measures angles, banks and
headings rightly, and makes the right orientation of a step's progress. For thinning's measure of an
angle, that's tested to about 1e-14 radians.

**Proved in part.** Each of these is proved unless a number comes out as NaN. That none does is only
tested, over the whole range of times and sizes.
- *Stops.* The velocity at a stop is exactly zero, both as the curve arrives and as it leaves.
- *Steps and extra turns.* Each step starts from its first key, and is given as many extra turns as
  you asked for, up to 2^53. Whatever its neighbors do, it has made none of its turn at its first
  key's time, and all of it at the next key's. What it does in between, and the axis and direction
  of its extra turns, are only tested.
- *The shorter way.* With no horizon, each step is built from the shorter of the two turns to its
  next key. Which way it goes within 1e-9 radians of half a turn is only tested. So are how far and
  which way heading and pitch go with a horizon.
- *The bank, with a horizon.* At every instant of a step, the gimbal is set to a bank between its
  two keys' banks, to within 1e-12 radians. That the orientation which you get really has that bank
  is only tested.
- *No jerk at a key.* The two steps that meet there are given the same velocity, or with a horizon,
  the same rate for each angle. That they really move at it is only tested.

**Only tested,** to within rounding:
- The curve passes through its keys, is continuous, reports its true velocity, and holds still
  outside its keys. A key affects only the steps near it.
- A step really goes the shorter way, or makes the turns that you asked for. It never overshoots or
  turns back, and leans no more than "How it moves" says. With a horizon, a steady rate is kept.
- The quaternions that come out have unit length and never flip sign.
- The right axes and horizons are refused, and each refusal is the right kind of error.
- Thinning leaves few keys and no spare one. They come as late as a gap allows if there's no shake,
  and a gap costs few more if there is. The proofs would let it keep them all.
- The times given above were measured on particular recordings, among them the slowest of thousands
  of drawn shakes that repeat.

The generated keys have steps down to 1e-18 radians, steps that near to half a turn, and times near
0 and near 1.8e9. With a horizon, they have any up and side, banks up to 89 degrees, and changes
that tie or make half a turn. Turns are counted on every kind of step.

**Checked on every call:** only that your time isn't NaN, that your `max_angle` is at least 0, and
that your `max_gap` is more than 0. Each mistake panics. To test a number first, use `MaxAngle.of`
or `MaxGap.of`.

A program that uses the package proves again that it can't panic, which adds about 25 s to its first
`stet prove` or release.
