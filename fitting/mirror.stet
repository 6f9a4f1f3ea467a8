// Turns a mirrored form's complex unknowns into real ones, and back.
//
// A support point's unknown x + iy comes with x - iy at its image. At 0 the two points are one, so
// there y does nothing, and is left out.

import ../numeric/complex { Complex, zero }
import ./barycentric { Barycentric }
import ./samples { Sample }

// Returns the columns for x and y, given the one for the point's unknown and the one for its
// image's.
pub fn folded(node: Sample, own: [Complex], image: [Complex]) -> List<List<Complex>> {
  require own.size == image.size

  sum = List.filled_by(own.size, i => own[i] + image[i])
  if node.point.im == 0.0 { return [sum] }
  [
    sum,
    List.filled_by(own.size, i => Complex {
      re: image[i].im - own[i].im,
      im: own[i].re - image[i].re,
    }),
  ]
}

// Returns each support point's unknown, and then any real ones that follow theirs.
pub fn unfolded(support: [Sample], reals: [Complex]) -> List<Complex> {
  var unknowns = List<Complex>(), at = 0
  for node in support {
    is_pair = node.point.im != 0.0
    unknowns.push(Complex { re: reals[at].re, im: if is_pair { reals[at + 1].re } else { 0.0 } })
    at += 1 + Int(is_pair)
  }

  unknowns + reals[at..]
}

// What a node or an image adds to a form's sums. A far node has no point.
pub data Term { point: Complex?, value: Complex, weight: Complex }

// Returns the amount divided by z's offset from the term's point, if it has one.
pub fn Term.share(self, amount: Complex, z: Complex) -> Complex {
  if @point is some(point) { amount / (z - point) } else { amount }
}

// Returns the terms of any form: those of its nodes, and then those of their images.
pub fn terms_of(form: Barycentric) -> List<Term> {
  own = List.filled_by(form.support.size, j => {
    Term { point: form.support[j].point, value: form.support[j].value, weight: form.weights[j] }
  })

  if not form.is_mirrored { return own }
  images = own.map(term => Term {
    point: term.point?.conj(),
    value: term.value.conj(),
    weight: term.weight.conj(),
  })

  far = form.far_node else return own + images
  own
    + [Term { point: none, value: Complex { re: far.value }, weight: Complex { re: far.weight } }]
    + images
}

// Returns the columns for node j's unknowns in any form, given the column for each term.
pub fn node_columns(
  form: Barycentric,
  j: Size,
  column_of: fn(Size) -> List<Complex>,
) -> List<List<Complex>> {
  if not form.is_mirrored or j == form.support.size { return [column_of(j)] }
  folded(form.support[j], column_of(j), column_of(form.node_count() + j))
}

// Returns each node's unknown, from a solution for those columns.
pub fn node_unknowns(form: Barycentric, solution: [Complex]) -> List<Complex> {
  if form.is_mirrored { unfolded(form.support, solution) } else { solution }
}
