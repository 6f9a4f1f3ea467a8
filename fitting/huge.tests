import ../numeric/complex { Complex }

fn ones(count: Size) -> List<F64> { List.filled(count, 1.0) }

expect largest_ordinary(ones(9) + [1e6]) is none
expect largest_ordinary(ones(9) + [1.000001e6]) == 1.0
expect largest_ordinary(ones(8) + [1e30]) is none
expect largest_ordinary(ones(17) + [1e30, 1e30]) is none
expect largest_ordinary(ones(18) + [1e30, 1e10]) == 1.0
expect largest_ordinary(List.filled(19, 0.0) + [1.0]) is none
expect largest_ordinary(List.filled(18, 0.0) + [1.0, 1e7]) == 1.0

// The definition, for the set of all the sizes that are over the limit.
fn leaves_huge_set(sizes: [F64], limit: F64) -> Bool {
  (above, rest) = (sizes.filter(size => size > limit), sizes.filter(size => size <= limit))
  1 <= 10 * above.size <= sizes.size
    and above.all(size => rest.all(other => size > 1_000_000.0 * other))
    and rest.any(size => size != 0.0)
}

test "the largest set that qualifies is the huge one" (zeros: u8, units: u8, powers: List<u8>) {
  drawn = powers.map(power => F64(10.0).powi(Int(power % 64) - 8))
  sizes = ones(units % 64) + drawn + List.filled(zeros % 64, 0.0)
  if sizes.is_empty() { return }
  expect largest_ordinary(sizes) == sizes.filter(limit => leaves_huge_set(sizes, limit)).min()
}

fn split_of(values: [F64]) -> Split {
  Split.of(List.filled_by(values.size, index => {
    Sample { index, point: Complex { re: F64(index) }, value: Complex { re: values[index] } }
  }))
}

test "samples that are huge among the remaining ones are set apart too" {
  split = split_of(ones(17) + [1e30, -1e10, 1e30])
  expect split.ordinary.size == 17 and split.huge.map(sample => sample.index) == [17, 18, 19]
}

test "a huge sample doesn't scale the others out of a float's range" {
  split = split_of(List.filled(9, 1e-300) + [1e300])
  expect split.ordinary.count(sample => sample.value.re >= 0.5) == 9 and split.huge.size == 1
}
