// Keeps the poles of a curve from going where they mustn't, and may limit the work that's spent on
// them. Only the search for a fit that can be simulated needs one.

import ../numeric/roots { NoConvergence }
import ./barycentric { Barycentric }
import ./curve { Curve }
import ./judge { Judge }
import ./tangent { Tangent }

pub trait Restraint {
  // Returns the shape to try in place of this one, if there is any.
  admitted(self, shape: Barycentric) -> Barycentric?

  // May turn the step that the curve is about to take.
  steer(edit self, edit tangent: Tangent, curve: Curve, judge: Judge) fails NoConvergence

  // Once this is true, poles are left as they are.
  is_spent(self) -> Bool
}

// Lets the poles go anywhere, however long that takes.
pub data Unrestrained {}

pub Unrestrained is Restraint {
  fn admitted(self, shape: Barycentric) -> Barycentric? { shape }
  fn steer(edit self, edit _tangent: Tangent, _curve: Curve, _judge: Judge) {}
  fn is_spent(self) -> Bool { false }
}
