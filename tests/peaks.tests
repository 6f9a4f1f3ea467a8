// Peaks that hide each other. The long spectra are in test/, where they're optimized.

import aaa
import ./helpers { complex, has_pole_near }
import ./resonances { Resonance, response }

const five_modes: List<Resonance> = [
  Resonance { frequency: 3.71, damping: 0.028, gain: -0.6 },
  Resonance { frequency: 12.9, damping: 0.044, gain: -0.3 },
  Resonance { frequency: 49.7, damping: 0.049, gain: 0.98 },
  Resonance { frequency: 244.8, damping: 0.031, gain: -0.53 },
  Resonance { frequency: 353.5, damping: 0.044, gain: 0.45 },
]

fn next_noise(edit state: Int) -> F64 {
  state = 48271 * state % 2147483647
  0.008 * (2.0 * F64(state) / 2147483647.0 - 1.0)
}

fn expect_five_peaks(seed: Int, tolerance: F64) {
  var state = seed
  points = List.filled_by(200, k => complex(0.0, F64(10.0).pow(3.0 * F64(k) / 199.0)))
  values = points.map(s => {
    re = next_noise(edit state)
    response(five_modes, s) + complex(re, next_noise(edit state))
  })

  fit = aaa.fit(points, values, tolerance)
  expect fit.poles.size <= 10
  expect five_modes.all(mode => has_pole_near(fit, mode.pole(), 0.001 * mode.frequency))
}

test "two narrow peaks don't hide each other" { expect_five_peaks(53, 0.0045) }

test "narrow peaks don't hide each other in any drawn noise, at any tolerance above it" (
  seed: u16,
) {
  set_time_limit(120s)
  expect_five_peaks(Int(seed) + 1, [0.003, 0.0045, 0.007][seed % 3])
}

// About one draw in 400 is as hard as these, which a longer search found.
test "narrow peaks don't hide each other where the first to be found is pruned again" {
  expect_five_peaks(each(2498, 3496), 0.003)
}
