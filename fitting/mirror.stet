// Turns a mirrored form's complex unknowns into real ones, and back.
//
// A support point's unknown x + iy comes with x - iy at its image. At 0 the two points are one, so
// there y does nothing, and is left out.

import ../numeric/complex { Complex }
import ./samples { Sample }

// Returns the columns for x and y, given the one for the point's unknown and the one for its
// image's.
pub fn folded(node: Sample, own: [Complex], image: [Complex]) -> List<List<Complex>> {
  require own.size == image.size

  sum = List.filled_by(own.size, i => own[i] + image[i])
  if node.point.im == 0.0 { return [sum] }
  [
    sum,
    List.filled_by(own.size, i => Complex {
      re: image[i].im - own[i].im,
      im: own[i].re - image[i].re,
    }),
  ]
}

// Returns each support point's unknown, and then any real ones that follow theirs.
pub fn unfolded(support: [Sample], reals: [Complex]) -> List<Complex> {
  var unknowns = List<Complex>(), at = 0
  for node in support {
    is_pair = node.point.im != 0.0
    unknowns.push(Complex { re: reals[at].re, im: if is_pair { reals[at + 1].re } else { 0.0 } })
    at += 1 + Int(is_pair)
  }

  unknowns + reals[at..]
}
