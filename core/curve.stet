// The smooth curve through a list of keys.
part curve_lemmas

import ./horizon { Horizon }
import ./keyframe { GimbalError, KeyError, Keyframe, Knot }
import ./piece { Piece }
import ./rotation { Quat, Vec3 }
import ./segment { Segment }
import ./step { Step }
import ./sweep { Sweep }
import ./velocity
import ./zeros { is_zero_or_nan }

// Piece i goes from times[i] to times[i + 1]. The orientations are the keys', with signs settled
// so that the curve's quaternion never jumps to its negation.
pub type Curve { times: List<F64>, orientations: List<Quat>, pieces: List<Piece> }
  where times.size == orientations.size == pieces.size + 1
  claim not @times[0].is_nan()

// The angular velocity is in world axes. It points along the axis of turning, by the right-hand
// rule, and its length is in radians per unit of time.
pub data Motion { orientation: Quat, angular_velocity: Vec3 }

// Returns the angular velocity in the turning body's own axes, as its gyroscope would read it.
pub fn Motion.body_angular_velocity(self) -> Vec3 {
  @orientation.inverse().rotate(@angular_velocity)
}

// Builds the curve through one or more keys, which have to be in order of time.
pub fn Curve.new(keys: [Keyframe]) -> Curve fails KeyError {
  claim never panics
  claim terminates
  claim succeeds == (build(keys, none) succeeds)
  claim if fails problem { build(keys, none) fails KeyError(same) and same == problem }
  claim if succeeds { identical(result, build(keys, none)) }

  build(keys, none) catch GimbalError(_) { never }
}

// Builds the curve on which a camera moves as on a gimbal, so that it's level between level keys.
pub fn Curve.with_horizon(keys: [Keyframe], horizon: Horizon) -> Curve
    fails KeyError | GimbalError {
  claim never panics
  claim terminates
  claim succeeds == (build(keys, horizon) succeeds)
  claim if fails problem { build(keys, horizon) fails problem }
  claim if succeeds { identical(result, build(keys, horizon)) }

  build(keys, horizon)
}

pub fn build(keys: [Keyframe], horizon: Horizon?) -> Curve fails KeyError | GimbalError {
  claim never panics
  claim terminates
  claim succeeds == (keyframe.to_knots(keys, horizon) succeeds)
  claim if fails problem { keyframe.to_knots(keys, horizon) fails problem }
  claim if succeeds { joins(result, keyframe.to_knots(keys, horizon), horizon) }

  through(keyframe.to_knots(keys, horizon), horizon)
}

// Whether the curve has these knots' times, and from each knot to the next is their `join`.
pub spec fn joins(curve: Curve, knots: [Knot], horizon: Horizon?) -> Bool {
  curve.times.size == knots.size
    and keyframe.are_in_order(knots)
    and (every i in 0..knots.size { identical(curve.times[i], knots[i].time) })
    and every i in 0..curve.pieces.size {
      identical(curve.pieces[i].without_sign(), piece_from(knots, horizon, i))
    }
}

pub spec fn piece_from(knots: [Knot], horizon: Horizon?, index: Int) -> Piece {
  require 0 <= index < knots.size - 1

  join(horizon, knots.get(index - 1), knots[index], knots[index + 1], knots.get(index + 2))
}

pub fn Curve.start_time(self) -> F64 { @times[0] }
pub fn Curve.end_time(self) -> F64 { @times[@times.size - 1] }

// Returns the orientation and the angular velocity. Before the first key and after the last, the
// curve holds still.
pub fn Curve.at(self, time: F64) -> Motion {
  require not time.is_nan()

  is_held = @pieces.is_empty() or time < @start_time() or time > @end_time()
  angular_velocity = if is_held { Vec3.zero() } else { @piece_at(time).velocity_at(time) }
  Motion { orientation: @orientation_at(time), angular_velocity }
}

// Returns a unit quaternion. It's quicker than `at`, if the velocity isn't needed.
pub fn Curve.orientation_at(self, time: F64) -> Quat {
  require not time.is_nan()

  if time <= @start_time() { return @orientations[0] }
  if time >= @end_time() { return @orientations[@orientations.size - 1] }
  @piece_at(time).orientation_at(time)
}

fn Curve.piece_at(self, time: F64) -> read Piece {
  require not @pieces.is_empty()

  inner_times = @times[1..@pieces.size]
  @pieces[inner_times.partition_point(inner => inner <= time)]
}

fn through(knots: [Knot], horizon: Horizon?) -> Curve {
  require not knots.is_empty()
  proved require keyframe.are_in_order(knots)
  claim joins(result, knots, horizon)

  var orientations: List<Quat> = [knots[0].orientation], pieces = List<Piece>()
  for index in 1..knots.size {
    invariant orientations.size == index and pieces.size == index - 1
    invariant every i in 0..pieces.size {
      identical(pieces[i].without_sign(), piece_from(knots, horizon, i))
    }

    (from, to) = (knots[index - 1], knots[index])
    joined = join(horizon, knots.get(index - 2), from, to, knots.get(index + 1))
    is_negated = rotation.are_opposed(from.orientation, orientations[index - 1])
    settled = Piece { ..joined, is_negated }
    orientations.push(rotation.with_sign_of(to.orientation, settled.orientation_at(to.time)))
    pieces.push(settled)
  }

  Curve { times: knots.map(knot => knot.time), orientations, pieces }
}

// Returns the curve from one knot to the next, which depends on no others but their two neighbors.
pub fn join(horizon: Horizon?, before: Knot?, from: Knot, to: Knot, after: Knot?) -> Piece {
  claim never panics
  claim terminates

  if horizon is some(level) {
    return Piece { path: :on_gimbal(Sweep(level, before, from, to, after)) }
  }

  Piece { path: :free(free_segment(before, from, to, after)) }
}

fn free_segment(before: Knot?, from: Knot, to: Knot, after: Knot?) -> Segment {
  step = Step.between(from, to)
  leaving = velocity_at(from, before.map(knot => Step.between(knot, from)), step)
  arriving = velocity_at(to, step, after.map(knot => Step.between(to, knot)))
  Segment(
    from.orientation,
    step,
    leaving else velocity.at_end(step, arriving else step.mean_velocity()),
    arriving else velocity.at_end(step, leaving else step.mean_velocity()),
  )
}

// Returns none for a first or last knot that isn't a stop, since that follows its neighbor.
fn velocity_at(knot: Knot, before: Step?, after: Step?) -> Vec3? {
  if knot.is_stop { Vec3.zero() } else { velocity.between(try before, try after) }
}
