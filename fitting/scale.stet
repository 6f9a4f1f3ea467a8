// Brings the points and the values near 1, so that the caller's units can't make a quotient or a
// residue overflow or vanish. Scaling by powers of two changes no digits, and no weights but
// a far node's.

import ../numeric/complex { Complex }
import ./barycentric { FarNode }
import ./out_of_range { OutOfRange }
import ./poles { Pole }
import ./samples { Sample }

// The exponents of the largest point and the largest value.
pub type Scale { point_exponent: Int, value_exponent: Int }

pub fn Scale.of(samples: [Sample]) -> Scale {
  var point = 0.0, value = 0.0
  for sample in samples {
    point = max(point, sample.point.largest_part())
    value = max(value, sample.value.largest_part())
  }

  Scale { point_exponent: point.frexp().1, value_exponent: value.frexp().1 }
}

// Each copy's index is its position, which leads back to the sample that it was made from.
pub fn Scale.apply(self, samples: [Sample]) -> List<Sample> {
  List.filled_by(samples.size, index => {
    point = samples[index].point.ldexp(-@point_exponent)
    Sample { index, point, value: samples[index].value.ldexp(-@value_exponent) }
  })
}

// A root that's too far away for a float in the caller's units is as good as at infinity, so these
// two leave it out.
pub fn Scale.restore_zeros(self, zeros: [Complex]) -> List<Complex> {
  zeros.map(zero => zero.ldexp(@point_exponent)).filter(zero => zero.is_finite())
}

pub fn Scale.restore_poles(self, poles: [Pole]) -> List<Pole> {
  claim every pole in result { pole.location.is_finite() }
  claim if poles.all(pole => not pole.is_flagged) {
    every pole in result { not pole.is_flagged }
  }

  poles.map(pole => @restore_pole(pole)).filter(pole => pole.location.is_finite())
}

fn Scale.restore_pole(self, pole: Pole) -> Pole {
  residue = pole.residue.ldexp(@point_exponent + @value_exponent)
  Pole { ..pole, location: pole.location.ldexp(@point_exponent), residue }
}

pub fn Scale.restore_constant(self, constant: F64) -> F64 fails OutOfRange {
  restored = constant.ldexp(@value_exponent)
  if not restored.is_finite() { fail OutOfRange {} }
  restored
}

pub fn Scale.restore_far_node(self, node: FarNode?) -> FarNode? fails OutOfRange {
  far = try node
  weight = far.weight.ldexp(-@point_exponent)
  if weight.ldexp(@point_exponent) != far.weight { fail OutOfRange {} }
  FarNode { weight, value: @restore_constant(far.value) }
}
