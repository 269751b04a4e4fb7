// Ways in which programs use the package, which have to go on building.
import turnpath { Curve, KeyError, Keyframe, MaxAngle, Quat }
import /test/support/recordings { record }
import ./helpers { key, pose, z_up }

fn still() -> List<Keyframe> { record(81, 8.0, (_, _) => pose(30.0, 0.0, 10.0)) }

fn count_kept(thinner: fn([Keyframe], MaxAngle) -> List<Keyframe> fails KeyError) -> Int {
  thinner(still(), 0.1.to_radians()).size
}

// This stops compiling if a call gains a parameter, even an optional one, as a caller's code would.
test "each thinning call can be stored, with a gap or without" {
  (keys, indexes) = (turnpath.thin, turnpath.kept_indexes)
  (level_keys, level_indexes) = (turnpath.thin_with_horizon, turnpath.kept_indexes_with_horizon)
  expect keys(still(), 0.1, 3.0).size == 5 and indexes(still(), 0.1, 3.0).size == 5
  expect level_keys(still(), 0.1, z_up(), 3.0).size == 5
  expect level_indexes(still(), 0.1, z_up(), 3.0).size == 5

  thinner = each(turnpath.thin(_, _), turnpath.thin(_, _, F64.infinity()))
  level_thinner = turnpath.kept_indexes_with_horizon(_, _, _)
  expect thinner(still(), 0.1).size == 2 and level_thinner(still(), 0.1, z_up()) == [0, 80]
  expect count_kept(turnpath.thin) == 2
}

// This stops compiling if KeyError gains a case, as a caller's program would.
test "a program with no horizon meets no new kind of error" {
  blamed = Curve.new([key(0.0, pose(0.0, 90.0, 0.0)), key(0.0, Quat.identity())])
      .start_time() catch e {
    match e {
      :no_keys | :turns_on_first_key => 0.0
      :bad_time(index) | :out_of_order(index) | :bad_orientation(index) => F64(index)
      :needs_turn_axis(index) | :bad_turn_axis(index) => F64(index)
    }
  }

  expect blamed == 1.0
}
