// What the AAA iteration was given, and the fits that it came to. Each later stage starts from
// this.

import ./barycentric { Barycentric }
import ./goal { Goal, Kind }
import ./samples { Sample }

pub data Step { form: Barycentric, error: F64 }

pub fn Step.new(take form: Barycentric, samples: [Sample]) -> Step {
  Step { error: form.worst_miss(samples), form }
}

pub fn best_of(steps: [Step]) -> read Step {
  steps.min_by(step => step.error) else panic("there is a first step")
}

// A fit that has seen this many samples for each support point can't have matched them by chance.
pub const samples_per_support = 3

pub data Search {
  samples: [Sample],
  goal: Goal,

  // The most support points for a least-squares refit. That's within the caller's limit, and leaves
  // some samples to judge the refit by.
  most_support: Int,

  // The fits with no pole, one and so on.
  steps: List<Step> = [],
}

// Returns a search that has taken no step yet.
pub fn Search.new(samples: [Sample], tolerance: F64, max_support: Int, kind: Kind) -> Search {
  most_support = min(max_support, samples.size / samples_per_support)
  Search { samples, goal: Goal(samples, tolerance, kind), most_support }
}

// Returns the steps that have too few support points to have matched the samples by chance.
pub fn Search.confirmed(self) -> [Step] {
  count = @steps.find_where(step => samples_per_support * step.form.support.size > @samples.size)
  @steps.first_items(count else @steps.size)
}
