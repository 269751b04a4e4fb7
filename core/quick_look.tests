import /tests/helpers { about_z }
import ./keyframe { Knot }

// Returns a still recording with one sample that's out of place.
fn with_glitch(count: Size, glitch: Int) -> List<Knot> {
  List.filled_by(count, index => {
    orientation = about_z(if index == glitch { 0.5 } else { 0.0 })
    Knot { time: F64(index), orientation, is_stop: false, spin: none }
  })
}

test "a quick look overlooks a glitch in a long span until it has learned of it" {
  samples = with_glitch(1001, 500)
  request = Request { samples, max_angle: 0.01, horizon: none, max_gap: F64.infinity() }
  span = Span { before: -1, from: 0, to: 1000, after: 1001 }
  var look = QuickLook()
  expect look.seems_to_fit(span, request)

  look.learn(span.miss(request) else never)
  expect not look.seems_to_fit(span, request)
}

test "a quick look sees any glitch in a short span" {
  samples = with_glitch(129, each(1..128))
  request = Request { samples, max_angle: 0.01, horizon: none, max_gap: F64.infinity() }
  expect not QuickLook().seems_to_fit(Span { before: -1, from: 0, to: 128, after: 129 }, request)
}
