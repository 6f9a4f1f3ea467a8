// Tells the noise in the samples from the smooth part of a fit's misses.
//
// A divided difference over a few neighboring samples cancels whatever is smooth, and does so
// better the more samples it takes. It leaves noise as large as it was, however many it takes.

import ../numeric/columns { divide, length }
import ../numeric/complex { Complex, one, zero }
import ./samples { Sample }

// It looks at a thinned set of the samples. That keeps it cheap, and makes rounded values look like
// the noise that they are, where dense samples would show flat steps.
pub type Gauge { positions: List<Size>, values: List<Complex>, probes: List<Probe> }

// The samples around one point, as indexes into the thinned set, and the coefficients of a
// difference over the nearest few of them and of one over them all.
type Probe { members: [Size; long], short_rule: [Complex; long], long_rule: [Complex; long] }

// How many samples each of the two differences takes.
const short = 5
const long = 8

// A gauge needs enough samples for one long difference.
pub const fewest_to_gauge = long

const most_probes = 24

// The samples are never thinned to fewer than this.
const enough = 100

// The gauge is for fits with about this many support points, whose misses wave that many times.
pub fn Gauge.new(samples: [Sample], support_count: Size) -> Gauge {
  require samples.size >= fewest_to_gauge

  Gauge.over(spread(samples.size, min(samples.size, max(enough, 16 * support_count))), samples)
}

// Gauges the noise within a few widths of the highest of these heights, of which there's one per
// sample. On that scale, other such peaks are smooth, and noise that could imitate one is rough.
pub fn Gauge.around_peak(heights: [F64], samples: [Sample], zoom: Int = 1) -> Gauge {
  require samples.size >= fewest_to_gauge

  top = heights.find_max_by(height => height) else panic("there is a sample")
  order = List
    .filled_by(samples.size, i => Size(i))
    .sorted_by(i => (samples[i].point - samples[top].point).largest_part())

  width = order.find_where(i => heights[i] < 0.5 * heights[top]) else order.size
  near = order.first_items(max(16 * width / zoom, 3 * long)).sorted()
  Gauge.over(spread(near.size, min(near.size, enough)).map(k => near[k]), samples)
}

fn Gauge.over(take positions: List<Size>, samples: [Sample]) -> Gauge {
  points = positions.map(i => samples[i].point)
  centers = spread(points.size, min(points.size / 2, most_probes))
  values = positions.map(i => samples[i].value)
  Gauge { positions, values, probes: centers.map(center => Probe(points, center)) }
}

// Returns about the standard deviation of the noise, or none if the misses are smooth. The function
// gives the miss at a position in the samples. It goes by the upper quartile, since a kink or a
// sharp peak makes a few probes rough, and rounding makes some flat.
pub fn Gauge.noise(self, miss_at: fn(Size) -> Complex) -> F64? {
  misses = @positions.map(miss_at)

  // What's rough in the misses but not in the values comes from the fit.
  by_short = upper_quartile(@probes.map(probe => {
    min(probe.square(probe.short_rule, misses), probe.square(probe.short_rule, @values))
  }))

  by_long = upper_quartile(@probes.map(probe => {
    min(probe.square(probe.long_rule, misses), probe.square(probe.long_rule, @values))
  }))

  if by_long.sqrt() > 0.3 * by_short.sqrt() { by_long.sqrt() } else { none }
}

// Returns the root mean square of what isn't smooth in the misses, of which there's one per sample.
pub fn Gauge.roughness(self, misses: [Complex]) -> F64 {
  thinned = @positions.map(i => misses[i])
  var sum = 0.0
  for probe in @probes { sum += probe.square(probe.short_rule, thinned) }
  (sum / F64(@probes.size)).sqrt()
}

// Returns evenly spread positions in a list.
fn spread(size: Size, count: Size) -> List<Size> {
  List.filled_by(count, k => (2 * k + 1) * size / (2 * count))
}

fn upper_quartile(sizes: [F64]) -> F64 { sizes.sorted()[(sizes.size - 1) * 3 / 4] }

fn Probe.new(points: [Complex], center: Size) -> Probe {
  var members: [Size; long] = [center; long], distances = [F64.infinity(); long]

  // The points are usually in order, so starting just before the center saves most of the swaps.
  first = max(center - long / 2, 0)
  for turn in first..first + points.size {
    i = if turn < points.size { turn } else { turn - points.size }
    distance = (points[i] - points[center]).largest_part()
    if distance >= distances[long - 1] { continue }
    members[long - 1] = i
    distances[long - 1] = distance
    for k in reverse 1..long {
      if distances[k - 1] <= distance { break }
      members.swap(k - 1, k)
      distances.swap(k - 1, k)
    }
  }

  offsets = members.map(i => (points[i] - points[center]) / distances[long - 1])
  Probe { members, short_rule: difference(offsets[..short]), long_rule: difference(offsets) }
}

fn Probe.square(self, rule: [Complex; long], thinned: [Complex]) -> F64 {
  var sum = zero
  for k, member in @members { sum += rule[k] * thinned[member] }
  sum.abs_squared()
}

// Returns the coefficients of the divided difference, scaled so that it doesn't amplify noise.
fn difference(points: [Complex]) -> [Complex; long] {
  var coefficients = [zero; long]
  for j, point in points {
    var product = one
    for k, other in points {
      if k != j { product = product * (point - other) }
    }

    coefficients[j] = product.reciprocal()
  }

  divide(edit coefficients, length(coefficients))
  coefficients
}
