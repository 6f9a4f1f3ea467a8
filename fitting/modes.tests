test "modes are sorted by natural frequency and then by damping, and a real pole is none" {
  places = [(-4.0, 3.0), (-4.0, -3.0), (-1.0, 0.0), (-3.0, 4.0), (0.0, 7.0), (3.0, 4.0), (0.0, 2.0)]
  modes = modes_of(places.map(((re, im)) => Pole {
    location: Complex { re, im },
    residue: Complex { re },
  }))

  expect modes.map(mode => (mode.natural_frequency, mode.damping_ratio))
    == [(2.0, 0.0), (5.0, -0.6), (5.0, 0.6), (5.0, 0.8), (7.0, 0.0)]
}
