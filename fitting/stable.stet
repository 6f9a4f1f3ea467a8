// Finds a fit that can be simulated, in place of one whose poles are unstable or at infinity.
//
// Samples of a stable system can give an unstable pole. Rounding or noise can push a lightly damped
// one across the axis, and reflecting it mends that. But one that stands in for what's outside the
// band can be anywhere, and it may take several stable poles to do its job.

import ../numeric/complex { Complex }
import ../numeric/roots { NoConvergence }
import ./anchoring { anchored }
import ./barycentric { Barycentric }
import ./curve { Curve, with_pole_near }
import ./greedy { can_match_anything }
import ./judge { Judge }
import ./noise { fewest_to_gauge }
import ./poles { poles_of }
import ./pruning { pruned_quickly_under }
import ./samples { Sample }
import ./search { Search, Step, best_of }
import ./spurious { without_faint_crowd }
import ./stabilizer { Stabilizer }
import ./taming { furthest, tamed }
import ./thinning { thinned }

// Where the tolerance is out of reach, an error within this factor of another is as good.
const slack = 1.25

// A far pole costs a sum of partial fractions as many digits as it's far, so it's brought as near
// as the tolerance allows. At the first of these, the fit is off by as much as that sum.
const reaches = [1e8, 1e10, 1e12, furthest]

// Later steps are seldom stable, and their poles are slow to find.
const simple_steps = 30

// Returns a form of the goal's kind, which is the form itself if it's one already.
pub fn admissible(form: Barycentric, search: Search) -> Barycentric fails NoConvergence {
  if not form.is_mirrored { return form }

  Search { samples, goal, most_support, .. } = search
  steps = search.confirmed()
  error = form.worst_miss(samples)
  budget = if error <= goal.allowed { goal.allowed } else { max(slack * error, goal.floor()) }
  var tried = List<Step>()
  for reach in reaches {
    step = Step(tamed(form, goal.kind, reach) else continue, samples)
    if step.error <= budget { return step.form }
    tried = [step]
  }

  if samples.size >= fewest_to_gauge {
    start = if form.support.size <= most_support { Step { form, error } } else { best_of(steps) }

    tried += refits(start, search, budget)
  }

  // The first step is a constant, which is always stable. Others may come before the unstable
  // poles.
  tried.push(steps[0])
  for step in steps.first_items(simple_steps) {
    if step.error < best_of(tried).error {
      tried.push(Step(tamed(step.form, goal.kind) else continue, samples))
    }
  }

  least = best_of(tried).error
  good_enough = if least <= budget { budget } else { slack * least }
  tried.first_where(step => step.error <= good_enough)?.form else panic("the best is good enough")
}

// Where more poles may help. They're tried in turn.
type Growth = above_band | reflections | worst_miss

// An unstable system's error can creep down for ever, so each of those gets only this many tries.
const max_rounds = 3

// Returns least-squares fits with more and more poles, until one is within the budget or no kind of
// growth pays.
fn refits(start: Step, search: Search, budget: F64) -> List<Step> fails NoConvergence {
  Search { samples, goal, most_support, .. } = search
  var shape = without_faint_crowd(start.form, samples, max(start.error, goal.floor()))
  unstable = poles_of(shape).map(pole => pole.location).filter(pole => pole.re > 0.0)
  few = thinned(samples, shape) else copy samples
  judge = Judge(few, shape.support.size, budget)
  var stabilizer = Stabilizer(goal.kind)

  var found = List<Step>(), least = F64.infinity(), idle = 0
  for turn in 0..=max_rounds * Growth.all.size {
    if can_match_anything(shape, samples) { break }
    idle += 1
    if refit(edit stabilizer, shape, judge) is some(form) {
      if form.support.size > most_support { break }
      step = Step(form, samples)
      if slack * step.error < least { idle = 0 }
      least = min(least, step.error)
      found.push(step)
    }

    if least <= budget or idle == Growth.all.size or stabilizer.is_spent() { break }
    last = found.last() else break
    shape = Growth.all[turn % Growth.all.size].applied(last.form, unstable, few) else break
  }

  found
}

// It's none if rounding or overflow defeats this shape, which needn't stop the next kind of growth.
fn refit(edit stabilizer: Stabilizer, shape: Barycentric, judge: Judge) -> Barycentric?
    fails NoConvergence {
  start = try stabilizer.admitted(shape)
  curve = pruned_quickly_under(edit stabilizer, start, judge)
  if not curve.squares.is_finite() { return none }
  stabilizer.admitted(anchored(curve, judge.samples))
}

// It's none if no points are left to support the poles.
fn Growth.applied(self, form: Barycentric, unstable: [Complex], samples: [Sample]) -> Barycentric? {
  top = samples.map(sample => sample.point.im).max() else panic("there is a sample")
  added: List<Complex> = match self {
    :above_band => [Complex { re: -0.1, im: 1.5 } * top]
    :reflections => unstable.last_items(2).map(pole => -pole.conj() * 1.5)
    :worst_miss => return Curve(samples, form).grown(samples)?.form
  }

  var shape = copy form
  for pole in added {
    shape = try with_pole_near(shape, pole, Complex { re: 0.0, im: pole.abs() }, samples)
  }

  shape
}
