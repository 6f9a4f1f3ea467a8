// Fits the ordinary samples alone, and then joins the huge ones that they bear out to that fit.
//
// Next to a pole, the last bit of its location changes the value beyond any tolerance. So a sample
// there is joined by making it a support point, which moves the pole by as little as it takes.

import ../numeric/roots { NoConvergence }
import ./barycentric { Barycentric }
import ./cleanup { Cleaned, clean_fit }
import ./evidence { Evidence }
import ./goal { Goal, Kind }
import ./huge { Split, is_huge }
import ./loewner { Loewner }
import ./out_of_range { OutOfRange }
import ./pinning { Pinned, is_rounding }
import ./poles { poles_of }
import ./projection { projected }
import ./reshape { moved, remade }
import ./samples { Sample, count_with_images, largest_magnitude }
import ./search { samples_per_support }
import ./spurious { distance_to_nearest }
import ./taming { tamed }

// A fit that's only just within the tolerance, or can't meet it, may get this much worse.
const slack = 10.0

// A closer look goes down to rounding. This many more support points get a smooth function there,
// and stop noisy samples from running every step.
const close_tolerance = 1e-13
const close_support = 16

// A fit that has chased rounding or noise can have false poles, which move a sample by up to this
// many times its error.
const margin = 30.0

// Returns a fit without spurious poles, which no huge sample has spoiled.
pub fn joined_fit(split: Split, tolerance: F64, max_support: Int, kind: Kind) -> Pinned
    fails OutOfRange | NoConvergence {
  plain = clean_fit(split.ordinary, tolerance, max_support, kind)
  if split.huge.is_empty() { return Pinned { form: plain.form } }

  goal = Goal(plain.kept, tolerance, kind)
  error = plain.form.worst_miss(plain.kept)
  budget = max(goal.allowed, slack * max(error, goal.rounding))
  huge = split.huge.filter(sample => sample.can_be_mirrored() or not kind.is_mirrored)
  joiner = Joiner { ordinary: plain.kept, huge, tolerance, max_support, kind, budget }
  first = joiner.joined(plain, max(error, margin * goal.quietest_noise))
  could_be_closer = goal.quietest_noise < error <= goal.allowed
  if count_joined(first) == huge.size or not could_be_closer { return first }

  // A sample may be on a pole that the tolerance was too loose to find, or to place.
  most = min(max_support, plain.form.support.size + close_support)
  closer = clean_fit(plain.kept, close_tolerance, most, kind)
  noise = margin * max(closer.form.worst_miss(closer.kept), goal.quietest_noise)
  second = joiner.joined(closer, noise)
  if count_joined(second) > count_joined(first) and joiner.allows(second.form) {
    second
  } else {
    first
  }
}

fn count_joined(fit: Pinned) -> Size { fit.form.support.count(is_huge) + fit.pins.size }

type Joiner {
  ordinary: [Sample],
  huge: [Sample],
  tolerance: F64,
  max_support: Int,
  kind: Kind,
  budget: F64,  // The most that a fit may miss an ordinary sample by.
}

fn Joiner.allows(self, form: Barycentric) -> Bool { form.worst_miss(@ordinary) <= @budget }

// Moving a system's pole onto a sample can take it across the axis, and moving it back has a cost
// too.
fn Joiner.admitted(self, take form: Barycentric) -> Barycentric? {
  if not @allows(form) { return none }
  if not form.is_mirrored { return form }
  trial = try tamed(form, @kind)
  if @allows(trial) { trial } else { none }
}

fn Joiner.joined(self, fit: Cleaned, noise: F64) -> Pinned {
  evidence = Evidence(fit.form, fit.kept)
  borne_out = @huge.filter(sample => evidence.bears_out(sample, noise))

  // No float is small enough to be the weight of a value that has overflowed.
  wanted = borne_out.filter(sample => sample.value.abs().is_finite())
  allowed = @tolerance * largest_magnitude(wanted)
  form = @corrected(@through(fit.form, @leaders(wanted)), wanted, allowed)

  // Rounding blurs the roots at a multiple pole, so a support point that's on it marks it better.
  poles =
    poles_of(form).map(pole => pole.location) + form.support.filter(is_huge).map(node => node.point)
  var pins = borne_out.filter(sample => {
    miss = form.miss(sample.point, sample.value)
    miss > allowed and is_rounding(miss, sample, poles)
  })

  pins.truncate(@max_support - form.support.size)
  Pinned { form, pins }
}

// The other samples on a pole can show its residue better than the ordinary ones do.
fn Joiner.corrected(self, take form: Barycentric, wanted: [Sample], allowed: F64) -> Barycentric {
  if not form.support.any(is_huge) or form.worst_miss(wanted) <= allowed { return form }
  trial = @admitted(projected(form, @traced(form) + wanted)) else return form
  if trial.worst_miss(wanted) <= allowed { trial } else { form }
}

// Returns the largest sample on each pole. Two support points that close would cancel each other's
// digits everywhere else.
fn Joiner.leaders(self, samples: [Sample]) -> List<Sample> {
  var rest = samples.sorted_by(sample => sample.value.abs()), found = List<Sample>()
  while rest.pop() is some(leader) {
    reach = 0.5 * distance_to_nearest(leader.point, @ordinary)
    rest.retain(sample => sample.point.distance_to(leader.point) > reach)
    found.push(leader)
  }

  found
}

// Makes support points of as many of the samples as the budget allows. It tries them all at once,
// and then each half.
fn Joiner.through(self, take form: Barycentric, wanted: [Sample]) -> Barycentric
    fails NoConvergence {
  decreases wanted.size

  if wanted.is_empty() { return form }
  if swapped(form, wanted) is some(shape) and shape.support.size <= @max_support {
    if @admitted(projected(shape, @traced(form))) is some(trial) { return trial }
  }

  if wanted.size == 1 { return @extended(form, wanted[0]) else form }
  half = wanted.size / 2
  @through(@through(form, wanted[..half]), wanted[half..])
}

// A fit of few samples can have no freedom left to move a pole, and then needs one more support
// point. That's no good if the sample just gets a pole of its own, beside the one that was there.
fn Joiner.extended(self, form: Barycentric, sample: Sample) -> Barycentric? fails NoConvergence {
  is_confirmed = samples_per_support * form.support.size <= @ordinary.size
  if is_confirmed or form.support.size >= @max_support { return none }
  if not sample.is_apart_from(form.support) { return none }
  matrix = Loewner(@ordinary, form.support + [sample], form.is_mirrored)
  solved = matrix.solve(form.degree() + count_with_images([sample])) catch OutOfRange(_) {
    return none
  }

  trial = try @admitted(solved)

  before = Evidence(form, @ordinary).count_beside(sample)
  if Evidence(trial, @ordinary).count_beside(sample) <= before { trial } else { none }
}

// Returns the form's values at the ordinary points, which have none of the samples' noise.
fn Joiner.traced(self, form: Barycentric) -> List<Sample> {
  @ordinary.map(sample => Sample { ..sample, value: form.at(sample.point) })
}

// Puts each sample in place of the nearest ordinary support point, and keeps the poles.
fn swapped(form: Barycentric, wanted: [Sample]) -> Barycentric? {
  if form.is_mirrored { return swapped_with_images(form, wanted) }

  var shape = copy form
  for sample in wanted {
    if not sample.is_apart_from(shape.support) { return none }
    spare = shape.support.filter(node => not is_huge(node))
    nearest = try spare.min_by(node => node.point.distance_to(sample.point))
    shape = moved(shape, nearest, sample)
  }

  shape
}

// A sample at 0 has no image, so it isn't traded one for one.
fn swapped_with_images(form: Barycentric, wanted: [Sample]) -> Barycentric? {
  var support = copy form.support
  for sample in wanted {
    if not sample.is_apart_from(support) { return none }
    support.push(sample)
    while count_with_images(support) > form.degree() + 1 {
      j = try support.find_min_by(node => (is_huge(node), node.point.distance_to(sample.point)))
      if is_huge(support.remove(j)) { return none }
    }
  }

  remade(form, support, form.degree())
}
