# turnpath
turnpath is a Stet package for camera moves and motion recordings. It does two jobs:
- It joins timed 3D orientations, called *keys*, into one smooth turn whose speed never jumps.
- It *thins* a dense recording to a few keys, whose curve stays within an angle that you choose.

Add it to your project with `stet add PATH_TO_THIS_FOLDER local/turnpath`.

## Making a curve, and thinning a recording
Give `Curve.new` your keys in order of time. You can then ask the curve for its orientation and its
angular velocity at any time. Give `thin` a recording and an angle in radians, and it returns the
samples that are worth keeping as keys.

```stet
import local/turnpath { Curve, Keyframe, Quat }
import vectors { vec3 }

fn main() {
  ahead = Quat.identity()
  left = Quat { parts: [0.0, 0.0, 0.7071, 0.7071] }  // x, y, z, w

  // The camera starts from rest, turns left, and then goes all the way round once.
  curve = Curve.new([
    Keyframe { time: 0.0, orientation: ahead, is_stop: true },
    Keyframe { time: 1.5, orientation: left },
    Keyframe { time: 5.0, orientation: left, extra_turns: 1, turn_axis: vec3(0.0, 0.0, 1.0) },
  ])

  motion = curve.at(1.0)
  Console.print("it turns at {motion.angular_velocity.z.to_fixed(2)} radians a second")

  // Record the move 100 times a second, and thin the recording to within half a degree.
  recording = List.filled_by(501, frame => {
    time = F64(frame) / 100.0
    Keyframe { time, orientation: curve.orientation_at(time) }
  })

  keys = turnpath.thin(recording, 0.5.to_radians())
  Console.print("{keys.size} of {recording.size} samples are enough")
}
```
It prints:
```text
it turns at 1.40 radians a second
9 of 501 samples are enough
```
To play the thinned keys back, pass them to `Curve.new`. Both calls fail with a `KeyError` if a key
is bad, and the error says which one. demo/main.stet is a longer example.

## Keeping a camera level
The shortest turn between two level views isn't level on the way. To keep a camera level, give the
curve a *horizon*. That's the world's `up`, and the camera's own `side` axis, which runs across its
picture. Without its horizon, this move would lean by 17.6 degrees.

```stet
import local/turnpath { Curve, Horizon, Keyframe, Quat }
import vectors { vec3 }

// Pitches about the camera's y, and then turns about the world's z. Both are in degrees.
fn facing(heading: F64, pitch: F64) -> Quat {
  Quat.from_euler(:zxy, heading.to_radians(), 0.0, pitch.to_radians())
}

fn main() {
  (up, side) = (vec3(0.0, 0.0, 1.0), vec3(0.0, 1.0, 0.0))
  horizon = Horizon.new(up, side)
  keys = [
    Keyframe { time: 0.0, orientation: facing(0.0, -20.0), is_stop: true },
    Keyframe { time: 3.0, orientation: facing(120.0, 40.0), is_stop: true },
  ]

  curve = Curve.with_horizon(keys, horizon)
  rise = curve.orientation_at(1.5).rotate(side).dot(up)
  Console.print("the picture leans by {rise.asin().abs().to_degrees().to_fixed(1)} degrees")

  recording = List.filled_by(301, frame => {
    time = F64(frame) / 100.0
    Keyframe { time, orientation: curve.orientation_at(time) }
  })

  kept = turnpath.thin_with_horizon(recording, 0.5.to_radians(), horizon)
  Console.print("{kept.size} keys are enough")  // Play them back with the same horizon.
}
```
It prints:
```text
the picture leans by 0.0 degrees
8 keys are enough
```

| World | `up` | `side` |
|-|-|-|
| y-up, with a camera that faces along its z or -z | `vec3(0.0, 1.0, 0.0)` | `vec3(1.0, 0.0, 0.0)` |
| z-up, with a camera that faces along its x | `vec3(0.0, 0.0, 1.0)` | `vec3(0.0, 1.0, 0.0)` |
| z-up, with a camera that faces along its y or -z | `vec3(0.0, 0.0, 1.0)` | `vec3(1.0, 0.0, 0.0)` |

## Getting a key every so often
A steady pan thins to its two ends, which leaves an animator nothing to grab. So each thinning call
takes a longest gap between keys, as an optional last argument.

```stet
import local/turnpath { Keyframe, Quat }
import vectors { vec3 }

fn main() {
  // Ten minutes of a slow pan, at 24 frames a second.
  recording = List.filled_by(600 * 24 + 1, frame => {
    time = F64(frame) / 24.0
    Keyframe { time, orientation: Quat.from_rotation_vector(vec3(0.0, 0.0, time / 600.0)) }
  })

  keys = turnpath.thin(recording, 0.1.to_radians(), max_gap: 30.0)
  Console.print("{keys.size} keys, {keys[1].time - keys[0].time} seconds apart")
}
```
It prints:
```text
21 keys, 30 seconds apart
```
A *dropout* is a stretch of a recording that has no samples. Keys are never made up, so if a dropout
is longer than the gap, the samples on both sides of it are kept, and there's no error.

## What may surprise you
- **Thinning the thinned keys again doesn't keep the angle to the recording,** because the second
  call sees only the keys. Keep the recording, and thin that each time.
- **A dropout in which the body turns more than half a turn can play backward,** because each step
  goes the shorter way. Add keys inside the dropout, or set `extra_turns` on the sample after it,
  where -1 takes the longer way.
- **Across a dropout, the thinned curve can be far from the full one,** because thinning checks only
  at the samples. One swing was 11.7 degrees off at an angle of 0.1. Before you thin, fill the
  dropout with samples from the full curve.
- **Repeated frames make a steady pan stutter,** because two keys with the same orientation make a
  pause. Remove the repeats first, unless the camera really stopped.
- **With a horizon, a roll past 90 degrees between two keys is accepted, and swings the aim.** From
  a roll of 60 degrees to one of 120, the aim swings 30 degrees off and back. Use no horizon for a
  shot that rolls that far.
- **A gap of a whole number of frames needs a little slack,** because rounding puts some frames just
  out of reach. For every second frame at 10 frames a second, ask for 0.2001 and not 0.2.

## What's proved, and what's only tested
Stet's compiler proves some of the package's promises for every input. The others are only tested,
on examples and on many generated keys.

**The proofs take the package's geometry on trust.** It's only tested that the package reads your
quaternions, axes and horizon as you meant them, measures angles rightly, and turns a step's
progress into the right orientation. Thinning's measure of an angle is tested to about 1e-14
radians.

### Proved
These hold with or without a horizon or a longest gap.
- **No call panics or runs forever,** given enough memory. The exceptions are three mistakes that
  are checked on every call, and panic: a time to look up that's NaN, a `max_angle` that's negative
  or NaN, and a `max_gap` that isn't more than 0.
- **Each dropped sample is within your angle** of the thinned keys' curve, at that sample's time.
- **Thinned keys are your own,** unchanged and in order. They include both ends, each stop, and both
  keys of a step with extra turns.
- **Neighboring keys are at most `max_gap` apart,** unless there's no sample between them.
- **A quaternion's sign never matters.** Negating any of them gives the same curve, bit for bit, or
  the same refusal. Thinning keeps the same samples, too.
- **Keys are refused only for the reasons under "Which keys are accepted", and always for those.**
  The error names the first key at fault. Thinning refuses the same lists, with the same error. Of
  a `turn_axis`, the proof only says that it can be scaled to unit length, and not which ones can.

### Proved in part
The proofs in this table hold unless a number comes out as NaN. That none does is only tested, over
the whole range of times and sizes.

| Promise | What's proved | What's only tested |
|-|-|-|
| The curve rests at a stop. | The velocity is exactly zero, both arriving and leaving. | It isn't NaN. |
| The speed never jumps. | The two steps that meet at a key are given the same velocity, or with a horizon, the same rate for each angle. | They really move at that velocity. |
| A step makes the turns that you ask for. | It starts from its first key, and is given that many extra turns, up to 2^53. It has made none of its turn at that key's time, and all of it at the next key's. | It moves rightly in between, and its extra turns have the right axis and direction. |
| A step goes the shorter way. | With no horizon, it's built from the shorter of the two turns to its next key. | It really goes that way. It goes the right way with a horizon, and within 1e-9 radians of half a turn. |
| A horizon keeps the camera level. | At every instant, the bank is set between its two keys' banks, to within 1e-12 radians. | The orientation that you get really has that bank. |

### Only tested
- The curve passes through its keys, is continuous, and reports its true velocity. The rest of "How
  the curve moves" and "How it moves with a horizon" is only tested too, to within rounding.
- The right axes and horizons are refused, and each refusal is the right kind of error.
- Thinning leaves few keys and no spare one, and a gap costs few more. The proofs would let it keep
  every sample.
- The times under "Speed" were measured, and no proof says how soon a call ends.

The generated keys include steps as small as 1e-18 radians, steps that near to half a turn, and
times near 0 and near 1.8e9. With a horizon, they have any up and side, and banks up to 89 degrees.

## The fine print
### The calls
| Call | What it does |
|-|-|
| `Curve.new(keys)` | It builds the curve, or fails with a `KeyError`. |
| `Curve.with_horizon(keys, horizon)` | It builds a curve that keeps a camera level, or fails with a `KeyError` or a `GimbalError`. |
| `Horizon.new(up, side)` | It takes two directions of any length, and fails with a `HorizonError` if one is zero or isn't finite. |
| `curve.at(time)` | It returns a `Motion`, which has the `orientation`, and the `angular_velocity` in the world's axes. |
| `motion.body_angular_velocity()` | It returns that velocity in the body's own axes. |
| `curve.orientation_at(time)` | It returns just the orientation. |
| `curve.start_time()`, `curve.end_time()` | They return the first and last keys' times. |
| `thin(samples, max_angle, max_gap)` | It returns the samples to keep. The angle is in radians. The gap is in the times' unit, and may be left out. |
| `kept_indexes(samples, max_angle, max_gap)` | It returns those samples' indexes. |
| `thin_with_horizon(samples, max_angle, horizon, max_gap)`, `kept_indexes_with_horizon(…)` | They do the same for keys that you'll play back with that horizon. |
| `MaxAngle.of(number)`, `MaxGap.of(number)` | They return none for a number that would make thinning panic. |

| A `Keyframe`'s field | What it means |
|-|-|
| `time` | It may be in any unit. Velocities come out in radians per that unit. |
| `orientation` | It's extra/space's `Quat<F64>`, which turns the body's axes to the world's. It may have either sign, and any length but zero. |
| `is_stop` | The curve comes to rest at this key. |
| `extra_turns` | These full turns are added to the step that arrives at this key. They're about the step's own axis, so 1 goes on round once more, and -1 takes the longer way. |
| `turn_axis` | The extra turns are about this world axis instead. |

### Which keys are accepted
A list is accepted if all of these hold. Keys are never sorted or merged for you.
- It has at least one key, and its first key has no extra turns.
- Each time is within 1e100 of 0, and at least 1e-100 after the one before, so that no speed
  overflows.
- Each quaternion is finite, and isn't zero.
- If a key has extra turns and a `turn_axis`, that axis is finite, and isn't zero. With a horizon,
  it's also within 1e-6 radians of up or down.
- If a key has extra turns and no `turn_axis`, its step is at least 1e-3 radians (0.057 degrees),
  since a smaller one could be just rounding. With a horizon, its heading has to change by that
  much.
- With a horizon, no key is banked by more than 89 degrees either way.

### How the curve moves
- Orientation and angular velocity are continuous from the first key to the last, though
  acceleration may jump at a key. Outside its keys, the curve holds still. To start and end at rest,
  make the ends stops.
- With no horizon, a step without extra turns goes the shorter way, and never overshoots or turns
  back about its own axis. To meet its neighbors smoothly it may lean to the side, by at most 45
  degrees, and at most three quarters of its own angle.
- Two keys with the same orientation make a pause.
- With no horizon, half a turn goes about the world axis whose first nonzero component is positive,
  such as +z. So does a step within 1e-9 radians of half a turn, which counts as the shorter way,
  and still ends on its key. A component within 1e-9 of zero counts as zero.
- A `turn_axis` doesn't choose the way of half a turn, with or without a horizon. It only directs
  the extra turns. To choose the way, put a key in between.
- The quaternions that come out have unit length and never flip sign, so they can be blended.
- A key affects only the two steps on each side of it.

### How it moves with a horizon
The camera moves as on a gimbal. Its *heading* is the direction of the side axis about up, its
*bank* is how far the side axis rises out of the level plane, and its *pitch* is its turn about the
side axis. Heading and pitch count by the right-hand rule. Looking straight down, or going over the
top, is nothing special.
- Within a step, each angle moves in one direction only. So the bank stays between its two keys'
  banks, and between level keys the camera is level. An angle that changes at one steady rate over
  all the keys keeps that rate between them, unless there's a stop.
- Heading and pitch each change the shorter way, and half a turn is positive. If the two together
  would carry a banked camera the longer way round, the larger change goes its other way, or heading
  does if they're equal. A change or a whole step that's within 1e-9 radians of half a turn goes the
  way that an exact one does, which counts as the shorter way.
- Extra turns add to the heading, and a `turn_axis` gives their direction. Without one, positive
  turns go on the way that the heading already moves.

### How many keys thinning keeps
- Apart from the ends, the stops and the keys of extra turns, no key could be dropped by itself
  without breaking the angle or the gap. A smaller set of keys may still exist.
- A fast shake that's well within the angle usually costs few keys, so long as some samples fall
  near its middle. For a noisy recording, choose an angle above the noise's peaks.
- A gap is the later time minus the earlier, with no allowance for rounding. An infinite gap is the
  same as none.
- On a still shot or a slow, steady pan, with no shake, stops or extra turns, each key comes as late
  as the gap allows, counting from the first.
- On a shaky shot, a key comes a little earlier, at a sample near the shake's middle. If the shake
  is fast and within the angle, expect about the keys that the shot needs with no gap, plus those
  that the gap needs by itself, and up to twice that sum.

A gap can cost more than that, even many times more, in these cases:
- Some gaps have no sample near the shake's middle in their later half. That happens with a gap of
  only a few samples, or a shake that circles its middle or jumps from peak to peak.
- The shake keeps nearly in step with the samples, such as six samples to a cycle. Its samples can
  then miss the middle for a long time.
- The shake is slow, so that a cycle takes longer than a gap, or more than about 500 samples.
- The shake's peaks reach nine tenths of the angle, which leaves little room. Even then it's rare.
- The camera turns about as fast as it shakes. A key that has to be on a peak, such as an end, can
  then set off a long run of keys, with a gap or without, and a gap may lengthen that run.

### Speed
On one core, a million keys take about 0.3 s to build, and a million lookups in order take 0.2 s.
Thinning a million samples takes about 3 s, whether the gap is short or long, and can take four
times that if the noise is right at the angle. With a horizon, each takes up to twice as long.

A program that uses the package proves again that it can't panic, which adds up to a minute to its
first `stet prove` or release.

### Keeping a thinning call in a variable
In Stet, a stored function has no optional arguments, so a plain `thinner = turnpath.thin` has to be
given a gap too. To leave the gap out, write `_` for each argument that you'll pass later. The same
goes for all four thinning calls.

```stet
import local/turnpath { Keyframe, Quat }

fn main() {
  still = List.filled_by(81, i => Keyframe { time: F64(i) / 8.0, orientation: Quat.identity() })
  with_no_gap = turnpath.thin(_, _)
  with_set_gap = turnpath.thin(_, _, 3.0)
  with_any_gap = turnpath.thin(_, _, _)
  answers = [with_no_gap(still, 0.01), with_set_gap(still, 0.01), with_any_gap(still, 0.01, 5.0)]
  Console.print("{answers.map(keys => keys.size)} keys")
}
```
It prints:
```text
[2, 5, 3] keys
```
