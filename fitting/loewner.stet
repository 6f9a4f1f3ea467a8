// Chooses the weights for a set of support points.
//
// The Loewner matrix has a row for each other sample i, a column for each support point j, and the
// entries (fᵢ - fⱼ) / (zᵢ - zⱼ). Its product with the weights is the fit's misses, each times the
// denominator there, so the weights are the unit vector that makes that product smallest.
//
// A mirrored form's matrix has real unknowns. Its first two columns are fᵢ and -1, for what a far
// node adds to the two sums.

import ../numeric/complex { Complex, one, zero }
import ../numeric/qr { Qr, packed }
import ./barycentric { Barycentric, FarNode }
import ./mirror { folded, unfolded }
import ./out_of_range { OutOfRange }
import ./samples { Sample, are_distinct, count_with_images }
import ./twins { twins_of }

// The rows are factored in blocks. A new support point adds a column to every block, but takes a
// row from only one, so only that one and any with its twins have to be factored again. This is as
// stable as starting afresh, which removing a row from a factorization is not.
pub type Loewner {
  samples: [Sample],
  is_mirrored: Bool,
  pub readonly support: List<Sample>,
  blocks: List<Block>,

  // The twins of the support points, whose rows are kept out of the blocks.
  twins: List<Sample>,
}
  claim are_distinct(@support)

type Block { rows: List<Sample>, qr: Qr, is_mirrored: Bool }

// The samples have to be scaled, and the support points have to be some that were adopted before.
pub fn Loewner.new(
  samples: [Sample],
  support: [Sample] = [],
  is_mirrored: Bool = false,
) -> Loewner {
  proved require are_distinct(support)

  var twins = support.flat_map(node => twins_of(node, samples))
  twins.sort_by(twin => twin.index)
  twins.dedup_by(twin => twin.index)

  // This balances factoring one block against combining them all, for about 100 columns.
  block_size = max((100 * samples.size).isqrt(), 1)
  blocks =
    samples.chunks(block_size).map(chunk => Block(other_than(chunk, twins), support, is_mirrored))
  Loewner { samples, is_mirrored, support, blocks, twins }
}

pub fn Loewner.adopt(edit self, sample: Sample) fails OutOfRange {
  proved require not sample.is_among(@support)

  check_room(sample, @support)
  check_room(sample, @samples)
  if @is_mirrored and 0.0 < sample.point.im < smallest_gap { fail OutOfRange {} }

  @support.push(sample)
  twins = twins_of(sample, @samples)
  for twin in twins { @twins.push_unique(twin) }
  for edit block in @blocks {
    if sample.is_among(block.rows) or twins.any(twin => twin.is_among(block.rows)) {
      block = Block(other_than(block.rows, twins), @support, @is_mirrored)
    } else {
      block.push(sample)
    }
  }
}

// Returns the function through the support points that fits the other samples best. A mirrored one
// has a far node if it needs that to have this many poles.
pub fn Loewner.solve(self, degree: Int = 0) -> Barycentric fails OutOfRange {
  claim if succeeds { identical(result.support, @support) }

  @solutions().first_where(form => form.degree() >= degree)
    else panic("there's support for that degree")
}

// Returns the best function of each degree that the support points allow, lowest first.
pub fn Loewner.solutions(self) -> List<Barycentric> fails OutOfRange {
  claim if succeeds {
    every form in result { identical(form.support, @support) }
  }

  whole = @solutions_with(@twins)
  if @twins.is_empty() { return whole }

  // A twin's row is divided by so small a distance that the rounding or noise in its value can
  // outweigh every other row. But close samples may also be all that shows a narrow peak, so the
  // misses decide whether those rows count.
  without = @solutions_with([])
  List.filled_by(whole.size, k => {
    if without[k].worst_miss(@samples) < whole[k].worst_miss(@samples) {
      without[k]
    } else {
      whole[k]
    }
  })
}

fn Loewner.solutions_with(self, twins: [Sample]) -> List<Barycentric> fails OutOfRange {
  claim if succeeds {
    every form in result { identical(form.support, @support) }
  }

  last = Block(twins, @support, @is_mirrored)
  if @is_mirrored { @mirrored_solutions(last) } else { [@plain_solution(last)] }
}

fn Loewner.plain_solution(self, last: Block) -> Barycentric fails OutOfRange {
  // With too few rows, many functions pass through every sample. Each extra row picks among them by
  // lowering the denominator's degree, so that two samples give a line.
  count = @support.size
  extra_rows = max(0, count - 1 - @blocks.sum(block => block.rows.size) - last.rows.size)

  var qr = Qr.new((@blocks.size + 1) * count + extra_rows)
  for j, sample in @support {
    qr.push(@stacked(last, j) + powers(sample.point - @support[0].point, extra_rows))
  }

  Barycentric(@support, null_vector(qr))
}

const far_columns = 2

// The far node's columns go in last, so that one factorization gives the forms without and with it.
fn Loewner.mirrored_solutions(self, last: Block) -> List<Barycentric> fails OutOfRange {
  count = far_columns + count_with_images(@support)
  var qr = Qr.new(((@blocks.size + 1) * count).ceil_div(2), has_real_unknowns: true)
  for j in far_columns..count { qr.push(packed(@stacked(last, j))) }
  var forms = List<Barycentric>()
  if not @support.is_empty() {
    forms.push(Barycentric.mirrored(@support, unfolded(@support, null_vector(qr)), none))
  }

  for j in 0..far_columns { qr.push(packed(@stacked(last, j))) }
  var weights = unfolded(@support, null_vector(qr))
  far = weights.split_off(@support.size)
  forms + [Barycentric.mirrored(@support, weights, FarNode.adding(far[1].re, far[0].re))]
}

// Returns column j of the blocks' triangles, one above another. They have the whole matrix's
// singular vectors.
fn Loewner.stacked(self, last: Block, j: Size) -> List<Complex> {
  var column = List<Complex>()
  for block in @blocks { block.extend_column(edit column, j) }
  last.extend_column(edit column, j)
  column
}

fn null_vector(qr: Qr) -> List<Complex> fails OutOfRange {
  vector = qr.smallest_singular_vector()
  if not vector.all(entry => entry.is_finite()) { fail OutOfRange {} }
  vector
}

fn Block.new(samples: [Sample], support: [Sample], is_mirrored: Bool) -> Block {
  rows = other_than(samples, support)
  var qr = Qr.new(rows.size, has_real_unknowns: is_mirrored)
  if is_mirrored {
    qr.push(rows.map(row => row.value))
    qr.push(List.filled(rows.size, -one))
  }

  var block = Block { rows, qr, is_mirrored }
  for sample in support { block.push(sample) }
  block
}

fn Block.push(edit self, node: Sample) {
  if not @is_mirrored { return @qr.push(@column(node)) }
  for column in folded(node, @column(node), @column(node.image())) { @qr.push(column) }
}

fn Block.column(self, node: Sample) -> List<Complex> {
  @rows.map(row => (row.value - node.value) / (row.point - node.point))
}

// Adds column j of the block's triangle, with the zeros below its diagonal.
fn Block.extend_column(self, edit column: List<Complex>, j: Size) {
  column.extend(@qr.triangle[j])
  column.grow_by(@qr.triangle.size - 1 - j, zero)
}

fn other_than(samples: [Sample], others: [Sample]) -> List<Sample> {
  samples.filter(sample => not sample.is_among(others))
}

// Scaled points that are closer than this leave no room in a float for the digits of a root between
// them, or for the reciprocal of its distance.
const smallest_gap = 1e-280

fn check_room(sample: Sample, others: [Sample]) fails OutOfRange {
  claim if succeeds {
    every other in others { other.index == sample.index or other.point != sample.point }
  }

  for other in others {
    has_room = (other.point - sample.point).largest_part() >= smallest_gap
    if not has_room and other.index != sample.index { fail OutOfRange {} }
  }
}

fn powers(z: Complex, count: Size) -> List<Complex> {
  var list = List<Complex>(), power = one
  for _ in 0..count {
    list.push(power)
    power = power * z
  }

  list
}
