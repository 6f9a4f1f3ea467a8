// A sum of partial fractions that's worked out in about twice a float's precision.
//
// Callers add up the poles' terms, so the errors in those mustn't add up. The roots that plain
// floats find are each those of a slightly different sum, which at a double pole costs every digit.

import math { ExactSum }
import ./complex { Complex, one, zero }
import ./roots { Fraction }

pub type PreciseSum {
  fractions: List<Fraction>,
  constant: F64? = none,

  // Each coefficient is taken to go on past its last bit, by this share of it.
  excesses: List<F64>,
} where excesses.size == fractions.size

// Takes the coefficients just as they are.
pub fn PreciseSum.exact(fractions: [Fraction]) -> PreciseSum {
  PreciseSum { fractions, excesses: List.filled(fractions.size, 0.0) }
}

// A multiple pole has no residues, and round numbers can make one exact. This sum's excesses split
// it as rounding usually does. A group's fractions share an excess, so that conjugates stay
// conjugate.
pub fn PreciseSum.split(groups: [List<Fraction>], constant: F64? = none) -> PreciseSum {
  var fractions = List<Fraction>(), excesses = List<F64>()
  for j, group in groups {
    fractions.extend(group)
    excesses.grow_to(fractions.size, 0.1 * F64.epsilon() * F64(j + 1).sin())
  }

  PreciseSum { fractions, constant, excesses }
}

// The leading coefficient of the numerator, which is the sum times Π (z - node).
pub fn PreciseSum.leading(self) -> Complex {
  if @constant is some(re) { return Complex { re } }
  var re = ExactSum.new(), im = ExactSum.new()
  for j, fraction in @fractions {
    re.add_all([fraction.coefficient.re, fraction.coefficient.re * @excesses[j]])
    im.add_all([fraction.coefficient.im, fraction.coefficient.im * @excesses[j]])
  }

  Complex { re: re.value(), im: im.value() }
}

// Returns the sum, even where its terms all but cancel. At a node, it's that node's coefficient.
pub fn PreciseSum.at(self, z: Complex) -> Complex { @zoomed_at(Wide { rounded: z }, 1.0) }

// Simple roots take two sweeps, and a cluster a few dozen.
const max_sweeps = 200

// Improves estimates of all of the roots, by the Weierstrass iteration. It's none if they don't
// settle, as where nodes are so close that their terms cancel even in twice the precision.
pub fn PreciseSum.polished(self, rough: [Complex]) -> List<Complex>? {
  var estimates = rough.map(rounded => Wide { rounded })
  leading = @leading()
  for _ in 0..max_sweeps {
    var is_settled = true
    for k in 0..estimates.size {
      step = @deflated(estimates[k], estimates, k) / leading
      if not step.is_finite() { return none }
      estimates[k].rounded -= step
      if step.largest_part() > @rounding_at(estimates[k].rounded) { is_settled = false }
    }

    if is_settled { return estimates.map(root => root.rounded) }
  }

  none
}

fn PreciseSum.rounding_at(self, z: Complex) -> F64 {
  gap = @fractions.map(fraction => (z - fraction.node).largest_part()).min()
    else panic("a sum with a root has a node")
  4.0 * F64.epsilon() * max(z.largest_part(), gap)
}

// Returns the residues of this sum's numerator over another's, at all of the other's roots.
//
// Rounding a pole costs a share of its own term, or if the residues are worked out for the rounded
// pole, that share of the whole ratio. The second is far less for close poles, whose terms cancel.
pub fn PreciseSum.residues(self, below: PreciseSum, poles: [Complex]) -> List<Complex> {
  leading = below.leading()
  listed = poles.map(rounded => Wide { rounded })
  ratios = @fractions.map(fraction => {
    (fraction.node, @deflated(Wide { rounded: fraction.node }, listed) / leading)
  })

  places = List.filled_by(poles.size, k => {
    // A term that dwarfs the ratio at most nodes is one that others cancel.
    strength = (@deflated(listed[k], listed, k) / leading).largest_part()
    dwarfed = ratios.count(((node, ratio)) => {
      strength > 10.0 * (ratio * (node - poles[k])).largest_part()
    })

    if 2 * dwarfed > ratios.size { return listed[k] }

    // One more step of `polished` says what rounding took from the pole.
    rest = -below.deflated(listed[k], listed, k) / leading
    if rest.largest_part() <= below.rounding_at(poles[k]) {
      Wide { ..listed[k], rest }
    } else {
      listed[k]
    }
  })

  List.filled_by(poles.size, k => @deflated(places[k], places, k) / leading)
}

// Returns the numerator at z, divided by z's offset from each of the points but the skipped one.
fn PreciseSum.deflated(self, z: Wide, points: [Wide], skipped: Size? = none) -> Complex {
  var others = points.map(point => point.offset_from(z))
  if skipped is some(k) { _ = others.remove(k) }
  var nodes = @fractions.map(fraction => Wide { rounded: fraction.node }.offset_from(z))
  nodes.retain(node => node != zero)

  // A huge value's pole can be so near to its node that the sum overflows there.
  var zoom = 1.0
  if nodes.find_where(node => node.largest_part() < 1e-250) is some(j) {
    zoom = zoom.ldexp(200)
    nodes[j] = nodes[j] * zoom
  }

  @zoomed_at(z, zoom) * ratio_at(zero, nodes, others)
}

// Returns the sum divided by the zoom, which is a power of two.
fn PreciseSum.zoomed_at(self, z: Wide, zoom: F64) -> Complex {
  var sum = Wide { rounded: Complex { re: (@constant else 0.0) / zoom } }
  for j, Fraction { node, coefficient } in @fractions {
    gap = z.plus(-node)
    offset = Wide { rounded: gap.rounded * zoom }.plus(gap.rest * zoom)
    if offset.rounded == zero { return coefficient / zoom }

    term = coefficient / offset.rounded
    sum = sum.plus(term)
    left_over = remainder(coefficient, term, offset.rounded) - term * offset.rest
    sum.rest += left_over / offset.rounded + term * @excesses[j]
  }

  sum.rounded + sum.rest
}

// A number as a float, and what rounding it to that left out.
type Wide { rounded: Complex, rest: Complex = zero }

// This is Knuth's two-sum.
fn Wide.plus(self, z: Complex) -> Wide {
  rounded = @rounded + z
  added = rounded - @rounded
  Wide { rounded, rest: @rest + ((@rounded - (rounded - added)) + (z - added)) }
}

fn Wide.plus_product(self, z: Complex, factor: F64) -> Wide {
  product = z * factor
  lost = Complex { re: z.re.mul_add(factor, -product.re), im: z.im.mul_add(factor, -product.im) }
  Wide { ..self, rest: @rest + lost }.plus(product)
}

fn Wide.offset_from(self, other: Wide) -> Complex {
  (@rounded - other.rounded) + (@rest - other.rest)
}

// Returns top - quotient × bottom, which all but cancel.
fn remainder(top: Complex, quotient: Complex, bottom: Complex) -> Complex {
  turned = Complex { re: -quotient.im, im: quotient.re }
  left = Wide { rounded: top }.plus_product(quotient, -bottom.re).plus_product(turned, -bottom.im)
  left.rounded + left.rest
}

// Returns Π (z - above) / Π (z - below). The exponent is kept apart, so that nothing overflows on
// the way.
pub fn ratio_at(z: Complex, above: [Complex], below: [Complex]) -> Complex {
  var ratio = one, exponent = 0
  for k in 0..max(above.size, below.size) {
    if k < above.size { ratio = ratio * (z - above[k]) }
    if k < below.size { ratio = ratio / (z - below[k]) }
    if not 1e-20 < ratio.largest_part() < 1e20 {
      shift = ratio.largest_part().frexp().1
      ratio = ratio.ldexp(-shift)
      exponent += shift
    }
  }

  ratio.ldexp(exponent)
}
