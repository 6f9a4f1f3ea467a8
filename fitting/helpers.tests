import random
import ../numeric/complex { Complex, one }
import ./barycentric { Barycentric }
import ./poles { poles_of }
import ./reshape { with_pole }
import ./samples { Sample }

pub const true_poles: List<Complex> = [
  Complex { re: -0.4, im: 0.05 },
  Complex { re: 0.5, im: -0.1 },
]

// Returns 200 samples on [-1, 1) of a function with those poles, with this much noise in each part.
pub fn measured(deviation: F64, seed: Int) -> List<Sample> {
  var rng = random.new(seed)
  List.filled_by(200, index => {
    point = Complex { re: F64(index) / 100.0 - 1.0 }
    var value = Complex { re: rng.normal(), im: rng.normal() } * deviation
    for pole in true_poles { value += 0.05 / (point - pole) }
    Sample { index, point, value }
  })
}

pub fn shape_with(wanted: [Complex], samples: [Sample]) -> Barycentric {
  var shape = Barycentric([samples[0]], [one])
  for k, pole in wanted { shape = with_pole(shape, pole, samples[37 * (k + 1)]) }
  shape
}

pub fn has_just(form: Barycentric, wanted: [Complex], within: F64) -> Bool {
  found = poles_of(form)
  found.size == wanted.size
    and wanted.all(z => found.any(pole => pole.location.distance_to(z) <= within))
}
