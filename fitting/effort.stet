// Limits the work of a search that may get nowhere. It's counted and not timed, so that a fit
// doesn't depend on the machine.

// The work that's left, in units of about a nanosecond. There's no limit unless one is given.
pub data Effort { left: F64 = F64.infinity() }

pub fn Effort.spend(edit self, work: F64) { @left -= work }

pub fn Effort.is_spent(self) -> Bool { @left <= 0.0 }

// The work of one least-squares step, with this many samples and poles.
pub fn step_work(samples: Size, poles: Int) -> F64 { 4.0 * F64(samples) * F64(poles).powi(2) }

// The work of finding which of this many poles a step would make unstable.
pub fn roots_work(poles: Int) -> F64 { 1400.0 * F64(poles).powi(2) }
