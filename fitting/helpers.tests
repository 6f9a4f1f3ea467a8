import random
import ../numeric/complex { Complex, one, with_conjugates }
import ./barycentric { Barycentric }
import ./loewner { Loewner }
import ./poles { poles_of }
import ./reshape { with_pole }
import ./samples { Sample }

pub const true_poles: List<Complex> = [
  Complex { re: -0.4, im: 0.05 },
  Complex { re: 0.5, im: -0.1 },
]

// Returns 200 samples on [-1, 1) of a function with those poles, with this much noise in each part.
pub fn measured(deviation: F64, seed: Int) -> List<Sample> {
  var rng = random.new(seed)
  List.filled_by(200, index => {
    point = Complex { re: F64(index) / 100.0 - 1.0 }
    var value = Complex { re: rng.normal(), im: rng.normal() } * deviation
    for pole in true_poles { value += 0.05 / (point - pole) }
    Sample { index, point, value }
  })
}

pub fn shape_with(wanted: [Complex], samples: [Sample]) -> Barycentric {
  var shape = Barycentric([samples[0]], [one])
  for k, pole in wanted { shape = with_pole(shape, pole, samples[37 * (k + 1)]) }
  shape
}

pub fn has_just(form: Barycentric, wanted: [Complex], within: F64) -> Bool {
  found = poles_of(form)
  found.size == wanted.size
    and wanted.all(z => found.any(pole => pole.location.distance_to(z) <= within))
}

// A system's poles on and above the real line: a lag and two modes.
pub const system_poles: List<Complex> = [
  Complex { re: -0.1 },
  Complex { re: -0.02, im: 0.3 },
  Complex { re: -0.03, im: 0.7 },
]

// Returns 200 samples from 0 up to i, of the system that has these poles and a constant of 0.25.
pub fn swept(poles: [Complex], deviation: F64 = 0.0, seed: Int = 0) -> List<Sample> {
  var rng = random.new(seed)
  List.filled_by(200, index => {
    point = Complex { re: 0.0, im: F64(index) / 200.0 }
    var value = Complex { re: rng.normal(), im: rng.normal() } * deviation + 0.25
    for pole in poles {
      value += 0.01 / (point - pole) + 0.01 / (point - pole.conj())
    }

    Sample { index, point, value }
  })
}

// Returns the exact fit of such a system.
pub fn system_with(poles: [Complex]) -> Barycentric {
  samples = swept(poles)
  degree = with_conjugates(poles).size
  var matrix = Loewner(samples, is_mirrored: true)
  for k in 0..degree.ceil_div(2) { matrix.adopt(samples[20 + 55 * k]) }
  matrix.solve(degree)
}
