import random
import ../numeric/columns { dot }
import ./helpers { has_just, swept, system_poles }
import ./poles { constant_of }

// Factors the whole matrix in one piece, straight from its definition.
fn plain_weights(samples: [Sample], support: [Sample]) -> List<Complex> {
  rows = samples.filter(sample => not support.has(sample))
  var qr = Qr.new(rows.size)
  for column in support {
    qr.push(rows.map(row => (row.value - column.value) / (row.point - column.point)))
  }

  qr.smallest_singular_vector()
}

// Of 101 samples, the last has a block to itself, which is empty once that sample is adopted.
test "factoring in blocks gives the weights that one piece does" {
  count = each(20, 101, 700)
  var rng = random.new(each(0..4))
  samples = List.filled_by(count, index => {
    point = Complex.polar(1.0, 6.28 * F64(index) / F64(count))
    Sample { index, point, value: (point + 1.5).sqrt() }
  })

  var matrix = Loewner(samples), support = List<Sample>()
  for sample in [samples[count - 1]].list() + rng.sample(samples[..count - 1], 4) {
    matrix.adopt(sample)
    support.push(sample)

    // Unit vectors agree, apart from a common phase, when their inner product has magnitude 1.
    wanted = plain_weights(samples, support)
    expect dot(matrix.solve().weights, wanted).abs().is_near(1.0, 1e-13)
    expect dot(Loewner(samples, support).solve().weights, wanted).abs().is_near(1.0, 1e-13)
  }
}

test "a mirrored matrix finds an odd or an even number of poles, with or without support at 0" {
  (poles, degree) = each((system_poles[..], 5), (system_poles[1..], 4))
  samples = swept(poles)
  var matrix = Loewner(samples, is_mirrored: true)
  for i in [each(0, 20), 60, 140] {
    if count_with_images(matrix.support) < degree { matrix.adopt(samples[i]) }
  }

  form = matrix.solve(degree)
  expect form.degree() == degree and form.worst_miss(samples) < 1e-12
  expect has_just(form, poles, 1e-12) and constant_of(form).is_near(0.25, 1e-12)
}
