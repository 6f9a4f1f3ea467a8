// Chooses the weights that keep a form near a known function, when some of its support values are
// huge. Unlike a Loewner, it minimizes the misses themselves, so it doesn't displace the poles that
// least squares has placed.

import ../numeric/complex { zero }
import ../numeric/qr { Qr }
import ./barycentric { Barycentric }
import ./huge { is_huge }
import ./mirror { node_columns, node_unknowns, terms_of }
import ./samples { Sample, largest_magnitude }

// Returns the function through the shape's support points that's nearest to the targets. The
// shape's poles have to be about right already.
pub fn projected(shape: Barycentric, targets: [Sample]) -> Barycentric {
  terms = terms_of(shape)
  rows = targets.filter(target => not target.is_among(shape.support))

  // A row of the Loewner matrix gives a miss times the denominator, which this divides out. A huge
  // target's miss is taken as a share of the largest value, as the tolerance is.
  largest = largest_magnitude(shape.support)
  factors = rows.map(row => {
    var denominator = zero
    for term in terms { denominator += term.share(term.weight, row.point) }
    1.0 / denominator.abs() / if is_huge(row) { largest } else { 1.0 }
  })

  // A huge value's column would overflow, so it's scaled down, and then so is its weight.
  units = terms.map(term => max(1.0, term.value.largest_part()))
  var qr = Qr.new(rows.size, has_real_unknowns: shape.is_mirrored)
  for j in 0..shape.node_count() {
    columns = node_columns(shape, j, k => List.filled_by(rows.size, i => {
      terms[k].share((rows[i].value - terms[k].value) / units[k] * factors[i], rows[i].point)
    }))

    for column in take columns { qr.push(column) }
  }

  scaled = node_unknowns(shape, qr.smallest_singular_vector())
  shape.with_weights(List.filled_by(scaled.size, j => scaled[j] / units[j]))
}
