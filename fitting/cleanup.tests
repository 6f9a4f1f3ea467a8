import ../numeric/complex { Complex }
import ./helpers { has_just, swept, system_poles, system_with }
import ./reshape { with_pole }

test "exact samples of a system give just its poles, however many" {
  poles = system_poles[each(0..=3)..]
  expect has_just(clean_fit(swept(poles), 1e-13, 100, :real).form, poles, 1e-11)
}

test "a spare real pole or pair is removed, near or far" {
  samples = swept(system_poles)
  spare = each(Complex { re: -0.5 }, Complex { re: 1e12 }, Complex { re: 0.1, im: 0.5 })
  start = Start { form: with_pole(system_with(system_poles), spare, samples[180]), budget: 1e-12 }
  expect has_just(start.simplified(samples, Goal(samples, 1e-12, :real)), system_poles, 1e-11)
}

test "an outlier's pair is removed whole" {
  var samples = swept(system_poles)
  samples[each(0, 50, 199)].value += 0.1
  cleaned = clean_fit(samples, 1e-13, 100, :real)
  expect cleaned.kept.size == 199 and has_just(cleaned.form, system_poles, 1e-11)
}

test "noisy samples of a system give just its poles, however many" {
  set_time_limit(120s)
  poles = system_poles[each(0..=3)..]
  samples = swept(poles, 1e-4, each(0..5))
  form = clean_fit(samples, each(0.0, 4e-3), 15, :real).form
  expect has_just(form, poles, 1e-3) and form.worst_miss(samples) < 5e-4
}
