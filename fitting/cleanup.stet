// Removes spurious poles, by giving up the support points next to them and solving again. If the
// samples are noisy, what's left is then fitted again by least squares.

import ../numeric/roots { NoConvergence }
import ./barycentric { Barycentric }
import ./denoise { Outcome }
import ./glitches { glitches }
import ./goal { Goal, Kind }
import ./greedy { is_degenerate, searched }
import ./loewner { Loewner }
import ./out_of_range { OutOfRange }
import ./poles { Pole, poles_of }
import ./reshape { without_poles }
import ./samples { Sample, are_distinct }
import ./search { Search, Step, best_of }
import ./spurious { faint_groups, look_like_noise, outliers }
import ./stable { admissible }

// Once the error has sunk to the noise, more support points only change it by luck. So where the
// tolerance is out of reach, a fit within this factor of the best is taken to be as good.
const slack = 2.0

// A fit, and the samples that it follows, which are all but the outliers.
pub data Cleaned { form: Barycentric, kept: List<Sample> }

// Returns a fit without spurious poles.
pub fn clean_fit(samples: [Sample], tolerance: F64, max_support: Int, kind: Kind) -> Cleaned
    fails OutOfRange | NoConvergence {
  var kept = copy samples
  loop {
    decreases kept.size

    // Fitting again without an outlier costs the tolerance, but its pole only hid how far off it
    // is.
    match attempt(searched(kept, tolerance, max_support, kind)) {
      :fitted(form) => return Cleaned { form, kept }
      :outliers(unwanted) => kept.retain(sample => not sample.is_among(unwanted))
    }
  }
}

fn attempt(search: Search) -> Outcome {
  Search { samples, goal, steps, .. } = search
  start = Start.among(steps, goal)
  first_outliers = outliers(start.form, samples, goal)
  if not first_outliers.is_empty() { return :outliers(first_outliers) }

  form = unless_overfitted(start.simplified(samples, goal), search)
  outcome = denoise.refitted(form, search)
  :fitted(cleaned) = outcome else return outcome

  // Removing poles can leave another one on a sample, and glitches can outnumber the poles.
  misses = samples.map(sample => sample.value - cleaned.at(sample.point))
  least_glitch = max(goal.allowed, goal.quietest_noise)
  unwanted = outliers(cleaned, samples, goal) + glitches(misses, samples, least_glitch)
  if not unwanted.is_empty() { return :outliers(unwanted) }
  :fitted(admissible(cleaned, search))
}

// With enough poles, a fit meets any tolerance by following the noise from sample to sample. Such a
// fit is useless between the samples, so it's given up for an earlier one that misses the
// tolerance.
fn unless_overfitted(form: Barycentric, search: Search) -> Barycentric {
  Search { samples, goal, steps, .. } = search
  confirmed = search.confirmed()
  earlier = confirmed.first_items(steps.size - 1)
  if earlier.is_empty() or best_of(earlier).error > goal.loudest_noise { return form }

  noise = min(max(goal.allowed, best_of(confirmed).error), goal.loudest_noise)
  if not look_like_noise(poles_of(form), samples, noise) { return form }
  Start.among(earlier, goal).simplified(samples, goal)
}

// The first step that's good enough, and how large an error still counts as good enough.
type Start { form: Barycentric, budget: F64 }

fn Start.among(steps: [Step], goal: Goal) -> Start {
  least = best_of(steps).error
  budget = if least <= goal.allowed { goal.allowed } else { max(slack * least, goal.floor()) }
  first = steps.first_where(step => step.error <= budget) else panic("the best is in budget")
  Start { form: first.form, budget }
}

// Removes what faint poles it can while the error stays within the budget. It tries them all at
// once, then the fainter half and so on, and passes over one that can't be removed by itself.
fn Start.simplified(self, samples: [Sample], goal: Goal) -> Barycentric {
  var form = copy @form, needed = 0
  var groups = faint_groups(poles_of(form), samples, @budget), batch = groups.size
  while needed < groups.size {
    unwanted = groups[needed..].first_items(batch).flat_map(group => group)
    trial = solved_without(form, unwanted, samples)
    if @allows(trial, samples, goal) {
      form = trial
      groups = faint_groups(poles_of(form), samples, @budget)
      batch = groups.size
    } else if batch > 1 {
      batch /= 2
    } else {
      needed += 1
    }
  }

  @without_odd_pole(form, samples, goal) else form
}

// A mirrored fit with room for one pole too many puts it on the real line. If it's far away it acts
// as a constant, and so it needn't be faint.
fn Start.without_odd_pole(self, form: Barycentric, samples: [Sample], goal: Goal) -> Barycentric? {
  if not form.is_mirrored { return none }
  reals = poles_of(form).filter(pole => pole.location.im == 0.0)
  trial = solved_without(form, [try reals.max_by(pole => pole.location.abs())], samples)
  if @allows(trial, samples, goal) { trial } else { none }
}

fn Start.allows(self, form: Barycentric, samples: [Sample], goal: Goal) -> Bool {
  form.worst_miss(samples) <= @budget and not is_degenerate(form, samples, goal)
}

fn solved_without(form: Barycentric, unwanted: [Pole], samples: [Sample]) -> Barycentric
    fails OutOfRange {
  if not form.is_mirrored {
    return Loewner(samples, support_without(form, unwanted)).solve()
  }

  shape = without_poles(form, unwanted.map(pole => pole.location))
  Loewner(samples, shape.support, is_mirrored: true).solve(shape.degree())
}

// Gives up the nearest support point for each pole. There are always more of those than poles.
fn support_without(form: Barycentric, unwanted: [Pole]) -> List<Sample> {
  claim are_distinct(result)

  var support = copy form.support
  for pole in unwanted {
    nearest = support.find_min_by(sample => sample.point.distance_to(pole.location))
    _ = support.remove(nearest else panic("a support point is left"))
  }

  support
}
