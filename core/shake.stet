// Keeps keys off the peaks of a fast shake. A key there pulls the curve away from the opposite
// peaks, which then need keys too. This only decides how many keys are kept.
//
// There are two ways to find a sample near a shake's middle, and each covers for the other.
// - `most_typical` goes by the mean of a few errors from the curve so far. It has an answer for any
//   shake, however brief or wide. But the mean is off the middle if the shake is lopsided, or if
//   the move bends away from that curve.
// - `calmest` goes by `excesses`, which allow for both of those. But they're only known where a
//   shake is steady and within the angle, and elsewhere it leaves the choice as it was.
//
// So a split takes the most typical sample, and then the calmest near that one. A gap's keys are
// placed before there's a curve, so they go by calmness alone.
import ./keyframe { Knot }
import ./rotation { Vec3 }

// A block needs several cycles of the shake, but little of the move's own bending, so these are all
// tried. In longer ones, a sum of steps would drift from the orientation that it stands for. Each
// is twice the last, so a block's halves have already been measured.
const block_sizes = [8, 16, 32, 64, 128, 256, 512, 1024, 2048, 4096]

// A shake is about as wide in each half of a block as in the whole, which a bend or a jolt isn't.
const min_share_in_half = 0.9

// What's allowed for errors in finding a shake's middle, as a share of the angle.
const leeway = 0.02

// `turned` adds up the steps so far, so a steady pan is a straight line however far it goes.
data Point { time: F64, turned: Vec3 }

// A run of samples, with how far each is from their middle. Its width is the largest of those.
type Block { start: Size, offsets: List<F64>, width: F64 } where not offsets.is_empty()

// Returns how much too far each sample is from its shake's middle to make a good key. That's 0 if
// there's no shake, or it's too wide to be left out.
pub fn excesses(samples: [Knot], max_angle: F64) -> List<F64> {
  claim never panics
  claim terminates
  claim result.size == samples.size

  path = path_of(samples)
  var found = List.filled(path.size, 0.0), smaller_widths = List<F64>()
  for size in block_sizes {
    var widths = List<F64>()
    for index in 0..path.size / size {
      widths_of_halves = smaller_widths.first_items(2 * index + 2).last_items(2)
      if is_far_too_wide(widths_of_halves, max_angle) {
        widths.push(F64.infinity())
        continue
      }

      block = Block(path, size, index)
      if block.is_shake(widths_of_halves, max_angle) { block.write_excesses(edit found, max_angle) }
      widths.push(block.width)
    }

    smaller_widths = widths
  }

  found
}

// Whether a block's halves already show that it isn't worth measuring.
fn is_far_too_wide(widths_of_halves: [F64], max_angle: F64) -> Bool {
  widths_of_halves.any(width => width > 2.0 * max_angle)
}

// Measures one of the path's blocks of this size. The last takes what's left over.
fn Block.new(path: [Point], size: Int, index: Int) -> Block {
  require 0 < size, 0 <= index < path.size / size

  claim result.start + result.offsets.size <= path.size

  start = index * size
  end = if path.size - start < 2 * size { path.size } else { start + size }
  offsets = offsets_from_middle(path[start..end])
  width = offsets.max() else never
  Block { start, offsets, width }
}

// Whether the block has a shake that's narrow enough to be left out. One of the least size never
// does, since it has no halves to compare.
fn Block.is_shake(self, widths_of_halves: [F64], max_angle: F64) -> Bool {
  @width <= max_angle * (1.0 + leeway)
    and widths_of_halves.count(width => width >= min_share_in_half * @width) == 2
}

// Writes over whatever smaller blocks found for the same samples.
fn Block.write_excesses(self, edit found: [F64], max_angle: F64) {
  require @offsets.size <= found.size - @start

  // Half of the room that the shake leaves is kept for the curve's bending between keys.
  allowed = max((max_angle - @width) / 2.0, (@offsets.min() else never) + leeway * max_angle)
  for i, offset in @offsets { found[@start + i] = max(offset - allowed, 0.0) }
}

// Of the indexes with the least excess, returns the nearest to the one that's wanted.
pub fn calmest(excesses: [F64], wanted: Int) -> Int {
  require 0 <= wanted < excesses.size

  claim 0 <= result < excesses.size

  if excesses[wanted] == 0.0 { return wanted }
  var best = wanted
  for index, excess in excesses {
    is_nearer = (index - wanted).abs() < (best - wanted).abs()
    if excess < excesses[best] or (excess == excesses[best] and is_nearer) { best = index }
  }

  best
}

// Returns the index of the error that's nearest to their mean. But if the wanted one stands out by
// more than the angle, it's a corner or a glitch that needs its key, and so it stays.
pub fn most_typical(errors: [Vec3], wanted: Int, max_angle: F64) -> Int {
  require 0 <= wanted < errors.size

  claim 0 <= result < errors.size

  mean = mean_of(errors)
  if (errors[wanted] - mean).length() > max_angle { return wanted }
  errors.find_min_by(error => (error - mean).length_squared()) else never
}

fn mean_of(errors: [Vec3]) -> Vec3 {
  var total = Vec3.zero()
  for error in errors { total = total + error }
  total / F64(errors.size)
}

fn path_of(samples: [Knot]) -> List<Point> {
  var turned = Vec3.zero()
  List.filled_by(samples.size, i => {
    if i > 0 {
      turned = turned + rotation.shorter_turn(samples[i - 1].orientation, samples[i].orientation)
    }

    Point { time: samples[i].time, turned }
  })
}

// A lopsided shake's middle is halfway between its peaks, but a round one's is nearer to its mean.
// This goes by whichever makes the shake narrower.
fn offsets_from_middle(block: [Point]) -> List<F64> {
  require not block.is_empty()

  claim result.size == block.size

  shake = without_parabola(block)
  peak = farthest(shake, Vec3.zero())
  halfway = (peak + farthest(shake, peak)) / 2.0
  is_lopsided = (farthest(shake, halfway) - halfway).length() < peak.length()
  middle = if is_lopsided { halfway } else { Vec3.zero() }
  shake.map(point => (point - middle).length())
}

fn farthest(points: [Vec3], from: Vec3) -> Vec3 {
  require not points.is_empty()

  points.max_by(point => (point - from).length_squared()) else never
}

// Returns what's left when the parabola that fits best, by least squares, is taken away.
fn without_parabola(block: [Point]) -> List<Vec3> {
  require not block.is_empty()

  claim result.size == block.size

  (start, count) = (block[0].time, F64(block.size))
  duration = block[block.size - 1].time - start
  center = block.sum(point => point.time - start) / count
  times = block.map(point => (point.time - start - center) / duration)
  (squares, cubes) = (times.sum(t => t * t), times.sum(t => t * t * t))

  // Over these times, the three shapes are orthogonal, so each can be fitted by itself.
  var rest = block.map(point => point.turned)
  take_away(edit rest, times, _ => 1.0)
  take_away(edit rest, times, t => t)
  take_away(edit rest, times, t => t * t - t * (cubes / squares) - squares / count)
  rest
}

// Takes away the multiple of a shape in time that fits best.
fn take_away(edit rest: [Vec3], times: [F64], shape: fn(F64) -> F64) {
  require rest.size == times.size

  var total = Vec3.zero(), weight = 0.0
  for i, time in times {
    total = total + rest[i] * shape(time)
    weight += shape(time) * shape(time)
  }

  fit = total / weight
  for i, time in times { rest[i] = rest[i] - fit * shape(time) }
}
