// The smooth curve through a list of keys.
part curve_lemmas

import ./keyframe { GimbalError, KeyError, Keyframe, Knot }
import ./rotation { Quat, Vec3 }
import ./segment { Segment }
import ./step { Step }
import ./velocity
import ./zeros { is_zero_or_nan }

// Segment i goes from times[i] to times[i + 1]. The orientations are the keys', with signs settled
// so that the curve's quaternion never jumps to its negation.
pub type Curve { times: List<F64>, orientations: List<Quat>, segments: List<Segment> }
  where times.size == orientations.size == segments.size + 1
  claim not @times[0].is_nan()

// The angular velocity is in world axes. It points along the axis of turning, by the right-hand
// rule, and its length is in radians per unit of time.
pub data Motion { orientation: Quat, angular_velocity: Vec3 }

// Returns the angular velocity in the turning body's own axes, as its gyroscope would read it.
pub fn Motion.body_angular_velocity(self) -> Vec3 {
  @orientation.inverse().rotate(@angular_velocity)
}

// Builds the curve through one or more keys, which have to be in order of time.
pub fn Curve.new(keys: [Keyframe]) -> Curve fails KeyError {
  claim never panics
  claim terminates
  claim succeeds == (keyframe.to_knots(keys, none) succeeds)
  claim if fails problem {
    keyframe.to_knots(keys, none) fails KeyError(same) and same == problem
  }

  claim if succeeds { joins(result, keyframe.to_knots(keys, none)) }

  through(keyframe.to_knots(keys, none)) catch GimbalError(_) { never }
}

// Whether the curve has these knots' times, and from each knot to the next is their `join`.
pub spec fn joins(curve: Curve, knots: [Knot]) -> Bool {
  curve.times.size == knots.size
    and keyframe.are_in_order(knots)
    and (every i in 0..knots.size { identical(curve.times[i], knots[i].time) })
    and every i in 0..curve.segments.size {
      identical(curve.segments[i].without_sign(), segment_from(knots, i))
    }
}

pub spec fn segment_from(knots: [Knot], index: Int) -> Segment {
  require 0 <= index < knots.size - 1

  join(knots.get(index - 1), knots[index], knots[index + 1], knots.get(index + 2))
}

pub fn Curve.start_time(self) -> F64 { @times[0] }
pub fn Curve.end_time(self) -> F64 { @times[@times.size - 1] }

// Returns the orientation and the angular velocity. Before the first key and after the last, the
// curve holds still.
pub fn Curve.at(self, time: F64) -> Motion {
  require not time.is_nan()

  is_held = @segments.is_empty() or time < @start_time() or time > @end_time()
  angular_velocity = if is_held { Vec3.zero() } else { @segment_at(time).velocity_at(time) }
  Motion { orientation: @orientation_at(time), angular_velocity }
}

// Returns a unit quaternion. It's quicker than `at`, if the velocity isn't needed.
pub fn Curve.orientation_at(self, time: F64) -> Quat {
  require not time.is_nan()

  if time <= @start_time() { return @orientations[0] }
  if time >= @end_time() { return @orientations[@orientations.size - 1] }
  @segment_at(time).orientation_at(time)
}

fn Curve.segment_at(self, time: F64) -> read Segment {
  require not @segments.is_empty()

  inner_times = @times[1..@segments.size]
  @segments[inner_times.partition_point(inner => inner <= time)]
}

fn through(knots: [Knot]) -> Curve {
  require not knots.is_empty()
  proved require keyframe.are_in_order(knots)
  claim joins(result, knots)

  var orientations: List<Quat> = [knots[0].orientation], segments = List<Segment>()
  for index in 1..knots.size {
    invariant orientations.size == index and segments.size == index - 1
    invariant every i in 0..segments.size {
      identical(segments[i].without_sign(), segment_from(knots, i))
    }

    (from, to) = (knots[index - 1], knots[index])
    joined = join(knots.get(index - 2), from, to, knots.get(index + 1))
    settled = joined.with_sign_of(orientations[index - 1])
    orientations.push(rotation.with_sign_of(to.orientation, settled.orientation_at(to.time)))
    segments.push(settled)
  }

  Curve { times: knots.map(knot => knot.time), orientations, segments }
}

// Returns the curve from one knot to the next, which depends on no others but their two neighbors.
pub fn join(before: Knot?, from: Knot, to: Knot, after: Knot?) -> Segment {
  claim never panics
  claim terminates

  step = Step.between(from, to)
  leaving = velocity_at(from, before.map(knot => Step.between(knot, from)), step)
  arriving = velocity_at(to, step, after.map(knot => Step.between(to, knot)))
  Segment(
    from.time,
    from.orientation,
    step,
    leaving else velocity.at_end(step, arriving else step.mean_velocity()),
    arriving else velocity.at_end(step, leaving else step.mean_velocity()),
  )
}

// Returns none for a first or last knot that isn't a stop, since that follows its neighbor.
fn velocity_at(knot: Knot, before: Step?, after: Step?) -> Vec3? {
  if knot.is_stop { Vec3.zero() } else { velocity.between(try before, try after) }
}
