import ../numeric/complex { Complex, zero }
import ./helpers { has_just, swept, system_poles }

test "a system's sample on an undamped pole is joined, at 0 or above it" {
  (place, pole) = each((0, zero), (100, Complex { re: 0.0, im: 0.5 }))
  poles = system_poles[each(0..=3)..] + [pole]
  var samples = swept(poles)
  samples[place].value = Complex { re: each(1e16, -1e16, 9.9e37) }
  fit = joined_fit(Split.of(samples), 1e-12, 100, :real)

  split = Split.of(samples)
  expect fit.whole().worst_miss(split.ordinary + split.huge) < 1e-12
  expect has_just(fit.form, poles, 1e-10)
}
