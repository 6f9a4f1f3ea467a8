// Chooses the weights for a set of support points.
//
// The Loewner matrix has a row for each other sample i, a column for each support point j, and the
// entries (fᵢ - fⱼ) / (zᵢ - zⱼ). Its product with the weights is the fit's misses, each times the
// denominator there, so the weights are the unit vector that makes that product smallest.

import ../numeric/complex { Complex, one, zero }
import ../numeric/qr { Qr }
import ./barycentric { Barycentric }
import ./samples { Sample, are_distinct }
import ./twins { twins_of }

// The samples span so many orders of magnitude that the matrix doesn't fit in floats.
pub data OutOfRange {}

pub OutOfRange is Shown {
  fn text(self) -> Text {
    "the samples span too many orders of magnitude for 64-bit floats"
  }
}

// The rows are factored in blocks. A new support point adds a column to every block, but takes a
// row from only one, so only that one and any with its twins have to be factored again. This is as
// stable as starting afresh, which removing a row from a factorization is not.
pub type Loewner {
  samples: [Sample],
  pub readonly support: List<Sample>,
  blocks: List<Block>,

  // The twins of the support points, whose rows are kept out of the blocks.
  twins: List<Sample>,
}
  claim are_distinct(@support)

type Block { rows: List<Sample>, qr: Qr }

// The samples have to be scaled, and the support points have to be some that were adopted before.
pub fn Loewner.new(samples: [Sample], support: [Sample] = []) -> Loewner {
  proved require are_distinct(support)

  var twins = support.flat_map(node => twins_of(node, samples))
  twins.sort_by(twin => twin.index)
  twins.dedup_by(twin => twin.index)

  // This balances factoring one block against combining them all, for about 100 columns.
  block_size = max((100 * samples.size).isqrt(), 1)
  blocks = samples.chunks(block_size).map(chunk => Block(other_than(chunk, twins), support))
  Loewner { samples, support, blocks, twins }
}

pub fn Loewner.adopt(edit self, sample: Sample) fails OutOfRange {
  proved require not sample.is_among(@support)

  check_room(sample, @support)
  check_room(sample, @samples)

  @support.push(sample)
  twins = twins_of(sample, @samples)
  for twin in twins { @twins.push_unique(twin) }
  for edit block in @blocks {
    if sample.is_among(block.rows) or twins.any(twin => twin.is_among(block.rows)) {
      block = Block(other_than(block.rows, twins), @support)
    } else {
      block.push(sample)
    }
  }
}

// Returns the function through the support points that fits the other samples best.
pub fn Loewner.solve(self) -> Barycentric fails OutOfRange {
  claim if succeeds { identical(result.support, @support) }

  whole = @solve_with(@twins)
  if @twins.is_empty() { return whole }

  // A twin's row is divided by so small a distance that the rounding or noise in its value can
  // outweigh every other row. But close samples may also be all that shows a narrow peak, so the
  // misses decide whether those rows count.
  without = @solve_with([])
  if without.worst_miss(@samples) < whole.worst_miss(@samples) { without } else { whole }
}

fn Loewner.solve_with(self, twins: [Sample]) -> Barycentric fails OutOfRange {
  claim if succeeds { identical(result.support, @support) }

  last = Block(twins, @support)

  // With too few rows, many functions pass through every sample. Each extra row picks among them by
  // lowering the denominator's degree, so that two samples give a line.
  count = @support.size
  extra_rows = max(0, count - 1 - @blocks.sum(block => block.rows.size) - last.rows.size)

  // The blocks' triangles, one above another, have the whole matrix's singular vectors.
  var qr = Qr.new((@blocks.size + 1) * count + extra_rows)
  for j, sample in @support {
    var column = List<Complex>()
    for block in @blocks { block.extend_column(edit column, j) }
    last.extend_column(edit column, j)
    qr.push(column + powers(sample.point - @support[0].point, extra_rows))
  }

  weights = qr.smallest_singular_vector()
  if not weights.all(weight => weight.is_finite()) { fail OutOfRange {} }
  Barycentric(@support, weights)
}

fn Block.new(samples: [Sample], support: [Sample]) -> Block {
  rows = other_than(samples, support)
  var block = Block { qr: Qr.new(rows.size), rows }
  for sample in support { block.push(sample) }
  block
}

fn Block.push(edit self, column: Sample) {
  @qr.push(@rows.map(row => (row.value - column.value) / (row.point - column.point)))
}

// Adds column j of the block's triangle, with the zeros below its diagonal.
fn Block.extend_column(self, edit column: List<Complex>, j: Size) {
  column.extend(@qr.triangle[j])
  column.grow_by(@qr.triangle.size - 1 - j, zero)
}

fn other_than(samples: [Sample], others: [Sample]) -> List<Sample> {
  samples.filter(sample => not sample.is_among(others))
}

// Scaled points that are closer than this leave no room in a float for the digits of a root between
// them, or for the reciprocal of its distance.
const smallest_gap = 1e-280

fn check_room(sample: Sample, others: [Sample]) fails OutOfRange {
  claim if succeeds {
    every other in others { other.index == sample.index or other.point != sample.point }
  }

  for other in others {
    has_room = (other.point - sample.point).largest_part() >= smallest_gap
    if not has_room and other.index != sample.index { fail OutOfRange {} }
  }
}

fn powers(z: Complex, count: Size) -> List<Complex> {
  var list = List<Complex>(), power = one
  for _ in 0..count {
    list.push(power)
    power = power * z
  }

  list
}
