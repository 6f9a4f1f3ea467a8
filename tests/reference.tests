import aaa { Complex, Options }
import ./helpers { complex, grid }

// This is ln(z + 2) * exp(z).
fn sampled(z: Complex) -> Complex {
  logarithm = complex((z + 2.0).abs().ln(), z.im.atan2(z.re + 2.0))
  logarithm * Complex.polar(z.re.exp(), z.im)
}

// The expected numbers come from the paper's algorithm, run at 50 digits with mpmath's SVD and its
// polynomial root finder.
test "five steps agree with an independent implementation" {
  points = grid(0.0, 1.0, 30).map(t => complex(2.0 * t - 1.0, t * t))
  options = Options { max_support: 5, cleanup: false, best_effort: true }
  fit = aaa.fit(points, points.map(sampled), 0.0, options)
  expect fit.support().map(sample => sample.index) == [29, 0, 26, 16, 8]
  expect fit.error.is_near(2.17162614131e-7, 1e-14)

  wanted = [
    (complex(-2.23148680932, 0.0453778545758), complex(-0.0692761861054, 0.0110514604876)),
    (complex(3.94057539549, -2.95727838236), complex(55.0609971496, -36.9331561596)),
    (complex(4.02511467204, 3.89575062354), complex(0.2795979646, 74.2912855506)),
    (complex(4.94165895124, 0.486299533657), complex(-127.646694603, -71.1940075)),
  ]
  expect fit.poles.size == wanted.size
  for k, (location, residue) in wanted {
    expect fit.poles[k].location.distance_to(location) < 1e-8 * location.abs()
    expect fit.poles[k].residue.distance_to(residue) < 1e-8 * residue.abs()
  }
}
