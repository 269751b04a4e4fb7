import math { pi }
import random
import turnpath { Curve, Keyframe, Quat, kept_indexes, thin }
import vectors { vec3 }
import /test/support/recordings { record }
import ./helpers { DrawnKeys, about_x, about_z, angle, direction, key, keys_of }
import ./thinning_checks { soundly_thinned, thinned, thinned_within_limits, worst_error }

fn wave(time: F64) -> Quat {
  about_z((1.3 * time).sin()).times(about_x(0.6 * (2.1 * time).cos()))
}

// A shaky, wandering recording at uneven times, with the odd glitch, stop and extra turn.
fn wander(seed: u32, count: u8) -> List<Keyframe> {
  var rng = random.new(seed), samples = List<Keyframe>()
  var time = each(0.0, helpers.clock_time)
  var orientation = Quat.identity(), velocity = vec3(0.0, 0.0, 0.0)
  for index in 0..=Int(count) {
    gap = 0.001 + 0.03 * rng.float()
    time += gap
    velocity = velocity + vec3(rng.normal(), rng.normal(), rng.normal()) * 0.3
    orientation = Quat.from_rotation_vector(velocity * gap).times(orientation)
    shake = about_x(rng.normal() * if rng.chance(0.01) { 1.0 } else { 0.001 })
    shaken = shake.times(orientation)
    needs_axis = samples.last() is some(last) and angle(last.orientation, shaken) <= 1e-3 + 1e-14
    samples.push(Keyframe {
      time,
      orientation: shaken,
      is_stop: rng.chance(0.01),
      extra_turns: if index > 0 and rng.chance(0.01) { 1 } else { 0 },
      turn_axis: if needs_axis { vec3(0.0, 0.0, 1.0) } else { none },
    })
  }

  samples
}

test "a shaky recording is thinned within its angle" (seed: u32, count: u8, tightness: u8) {
  _ = thinned_within_limits(wander(seed, count), (-F64(tightness % 14)).exp2(), none)
}

test "wild keys keep every rule of thinning" (drawn: DrawnKeys, hundredths: u8) {
  _ = soundly_thinned(keys_of(drawn), F64(hundredths) / 70.0, none)
}

test "wild keys keep every rule at an angle as tight as their smallest steps" (
  drawn: DrawnKeys,
  tightness: u8,
) {
  _ = soundly_thinned(keys_of(drawn), each(0.0, 0.1.powi(Int(tightness) % 18)), none)
}

test "a short shaky recording keeps every rule of thinning" (seed: u32, count: u8, tightness: u8) {
  _ = soundly_thinned(wander(seed, count / 4), (-F64(tightness % 10)).exp2(), none)
}

// Generated recordings seldom have such a key.
test "a key is tried again when the third key from it has gone" {
  _ = soundly_thinned(wander(1998465297, 34), 1.0 / 256.0, none)
}

test "ten seconds of smooth motion need only a few of their thousand samples" {
  (max_angle, most_keys) = each((0.1, 18), (0.01, 36), (0.001, 70))
  expect thin(record(1000, 100.0, (_, time) => wave(time)), max_angle).size <= most_keys
}

test "a smooth swing needs few keys" {
  samples = record(
    6001,
    100.0,
    (frame, _) => about_z((60.0 * (0.7 * F64(frame) / 100.0).sin()).to_radians()),
  )
  expect thinned(samples, 0.5.to_radians(), each(none, some(helpers.z_up()))).size <= 80
}

test "noise that's within the angle is left out" {
  samples = record(1001, 100.0, (_, time) => about_z(0.01 * (time * 50.0 * pi).sin()))
  expect kept_indexes(samples, 0.011) == [0, 1000]
}

test "a vibration that's within the angle is left out of a pan" {
  samples =
    record(2006, 100.0, (_, time) => about_z((time / 20.0).powi(2) + 0.007 * (47.0 * time).sin()))
  expect worst_error(samples, [0, 127, 996, 1878, 2005]) <= 0.01
  expect thin(samples, 0.01).size <= 20
}

type Shake = hum | hiss_on_one_axis | hiss

// Returns a shaky pan, and a few keys that are enough for an angle of 0.01. They're the smooth
// pan's keys for 0.003, and the shake moves only the other samples, by at most 0.007.
fn shaky_pan(shake: Shake, edit rng: random.Rng) -> (List<Keyframe>, List<Int>) {
  (sweep, drift, axis) = (direction(edit rng), direction(edit rng), direction(edit rng))
  (pace, pitch) = (0.05 + 0.15 * rng.float(), 30.0 + 70.0 * rng.float())
  var samples = record(2000, 100.0, (_, time) => {
    Quat.from_rotation_vector(sweep * (pace * time).sin() + drift * (0.02 * time))
  })

  enough = kept_indexes(samples, 0.003)
  for index, edit sample in samples {
    if enough.has(index) { continue }
    offset = match shake {
      :hum => axis * (pitch * sample.time).sin()
      :hiss_on_one_axis => axis * (2.0 * rng.float() - 1.0)
      :hiss => direction(edit rng) * rng.float()
    }

    sample.orientation = Quat.from_rotation_vector(offset * 0.007).times(sample.orientation)
  }

  (samples, enough)
}

// The search can be unlucky with one recording, so this adds up the keys of several.
test "a shake that's within the angle costs few keys" (seed: u32) {
  var rng = random.new(seed), needed = 0, kept = 0
  for shake in Shake.all {
    for _ in 0..2 {
      (samples, enough) = shaky_pan(shake, edit rng)
      expect worst_error(samples, enough) <= 0.01
      needed += enough.size
      kept += thin(samples, 0.01).size
    }
  }

  expect kept <= 5 * needed
}

test "one or two samples are all kept" {
  samples = record(each(1, 2), 100.0, (_, time) => wave(time))
  expect thin(samples, 1.0) == samples
}

test "a still recording needs only its ends, even with no error allowed" {
  expect kept_indexes(record(500, 100.0, (_, _) => wave(1.0)), 0.0) == [0, 499]
}

test "a steady turn of under half a circle needs only its ends" {
  expect kept_indexes(record(301, 100.0, (_, time) => about_z(time)), 1e-12) == [0, 300]
}

test "an angle of half a circle or more allows anything" {
  expect kept_indexes(record(500, 100.0, (_, time) => wave(time)), each(pi, 10.0, F64.infinity()))
    == [0, 499]
}

test "half a circle allows a sample that's exactly that far away" {
  held = Quat { parts: [0.0, 1.0, 0.0, 0.0] }
  samples = [key(0.0, held), key(1.0, Quat { parts: [0.0, 0.0, 1.0, 0.0] }), key(2.0, held)]
  expect kept_indexes(samples, pi) == [0, 2]
}

// The curve negates the second step's quaternions, and the search doesn't. This used to panic.
test "a sample half a turn away measures the same in the search as on the curve" {
  held = Quat { parts: [0.0, 2.0, 0.0, -3.0] }
  samples = [
    key(-1.0, Quat { parts: [0.0, 1.0, 0.0, 0.0] }),
    helpers.stop(0.0, held),
    key(1.0, Quat { parts: [1.0, 2.0, 0.0, 0.0] }.times(held)),
    key(2.0, held),
  ]
  expect kept_indexes(samples, pi) == [0, 1, 3]
  _ = soundly_thinned(samples, pi.nextafter(0.0), none)
}

test "whole turns in a recording survive, though its ends are the same" {
  curve = Curve.new(thin(record(501, 100.0, (_, time) => about_z(2.0 * pi * time)), 0.01))
  expect curve.at(each(0.0, 1.234, 5.0)).angular_velocity.z.is_near(2.0 * pi, 1e-9)
}

test "a glitch in one sample is kept" {
  var samples = record(300, 100.0, (_, _) => about_z(0.0))
  samples[123].orientation = about_x(0.1)
  expect kept_indexes(samples, 0.01).has(123)
  _ = soundly_thinned(samples, 0.01, none)
}

test "a bad sample is refused, even where it could have been dropped" {
  var samples = record(9, 100.0, (_, time) => about_z(time))
  samples[4].time = 0.0
  expect thin(samples, 1.0) fails :out_of_order(4)
  expect thin([], 1.0) fails :no_keys
}

expect turnpath.MaxAngle.of(each(-0.1, F64.nan())) is none
