// Finds a fit that can be simulated, in place of one whose poles are unstable or at infinity.

import ../numeric/roots { NoConvergence }
import ./barycentric { Barycentric }
import ./goal { Goal }
import ./loewner { Loewner, OutOfRange }
import ./samples { Sample }
import ./taming { tamed }

// Returns a form of the goal's kind, which is the form itself if it's one already.
pub fn admissible(take form: Barycentric, samples: [Sample], goal: Goal) -> Barycentric
    fails OutOfRange | NoConvergence {
  tamed(form, goal.kind) else Loewner(samples, is_mirrored: true).solve()
}
