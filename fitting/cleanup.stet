// Removes spurious poles, by giving up the support points next to them and solving again.

import ../numeric/roots { NoConvergence }
import ./barycentric { Barycentric }
import ./greedy { Goal, Step }
import ./loewner { OutOfRange }
import ./poles { Pole, poles_of }
import ./samples { Sample }
import ./spurious { faint_groups }

// Once the error has sunk to the noise, more support points only change it by luck. So where the
// tolerance is out of reach, a fit within this factor of the best is taken to be as good.
const slack = 2.0

pub fn cleaned(steps: [Step], samples: [Sample], goal: Goal) -> Barycentric
    fails OutOfRange | NoConvergence {
  least = greedy.best(steps).error
  budget = if least <= goal.allowed { goal.allowed } else { max(slack * least, goal.rounding()) }
  simplest = steps.first_where(step => step.error <= budget) else panic("the best is in budget")
  without_faint_poles(simplest.form, samples, budget)
}

// Removes what faint poles it can while the error stays within the budget. It tries them all at
// once, then the fainter half and so on, and passes over one that can't be removed by itself.
fn without_faint_poles(start: Barycentric, samples: [Sample], budget: F64) -> Barycentric {
  var form = copy start, needed = 0
  var groups = faint_groups(poles_of(form), samples, budget), batch = groups.size
  while needed < groups.size {
    unwanted = groups[needed..].first_items(batch).flat_map(group => group)
    trial = loewner.solve(samples, support_without(form, unwanted))
    if trial.worst_fitted(samples).miss <= budget {
      form = trial
      groups = faint_groups(poles_of(form), samples, budget)
      batch = groups.size
    } else if batch > 1 {
      batch /= 2
    } else {
      needed += 1
    }
  }

  form
}

// Gives up the nearest support point for each pole. There are always more of those than poles.
fn support_without(form: Barycentric, unwanted: [Pole]) -> List<Sample> {
  var support = copy form.support
  for pole in unwanted {
    nearest = support.find_min_by(sample => sample.point.distance_to(pole.location))
    _ = support.remove(nearest else panic("a support point is left"))
  }

  support
}
