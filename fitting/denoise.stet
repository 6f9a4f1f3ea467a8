// Fits noisy samples again, by least squares.
//
// The AAA iteration suits exact samples. On noisy ones it adopts the noisiest as support points,
// and minimizes the misses times the denominator, not the misses. So its true poles come out
// displaced, and it adds false ones to make up for that, which can then be neither faint nor
// removed singly.

import ../numeric/roots { NoConvergence }
import ./anchoring { anchored }
import ./barycentric { Barycentric }
import ./curve { Curve }
import ./glitches { glitches }
import ./goal { Goal }
import ./growing { with_more_poles }
import ./judge { Judge }
import ./noise { Gauge }
import ./peaks { with_clear_peaks }
import ./pruning { pruned_quickly }
import ./samples { Sample }
import ./search { Search, best_of }
import ./spurious { without_faint_crowd }

// Fewer samples than this can't show whether they're noisy.
const fewest_samples = 24

// Either a fit, or the samples that have to be left out before there can be one.
pub type Outcome = fitted(Barycentric) | outliers(List<Sample>)

// Returns a fit with just the poles that stand out from the noise, or the form itself if there's no
// noise to speak of.
pub fn refitted(form: Barycentric, search: Search) -> Outcome fails NoConvergence {
  Search { samples, goal, most_support, .. } = search
  if samples.size < fewest_samples { return :fitted(form) }
  best = best_of(search.confirmed())
  is_met = best.error <= goal.allowed
  if best.error <= goal.quietest_noise or (is_met and form.degree() == 0) { return :fitted(form) }

  // A form with too many support points has no misses left to show the noise.
  start = if form.support.size <= most_support { form } else { best.form }
  judge = Judge(samples, start.support.size, goal.allowed)
  noise = noise_in(start, best.error, judge, goal) else return :fitted(form)

  faint = max(3.0 * noise, if is_met { 0.0 } else { best.error })
  refit = Refit.of(start, faint, judge, search)
  unwanted = refit.glitches(judge)
  if not unwanted.is_empty() { return :outliers(unwanted) }
  :fitted(if refit.is_better_than(form, judge, goal, noise) { refit.form } else { form })
}

// Returns the noise in the form's misses, if there's any to speak of. The error is the least that
// the search reached.
fn noise_in(form: Barycentric, error: F64, judge: Judge, goal: Goal) -> F64? {
  samples = judge.samples
  var gauges: List<Gauge> = [judge.gauge]

  // Lost peaks can drown the noise on that gauge's scale, and rounding leaves none on the level
  // stretches between them. So it's also looked for at the highest one, more and more closely.
  if error > max(goal.allowed, goal.tall) {
    heights = samples.map(sample => form.miss(sample.point, sample.value))
    for zoom in [1, 8, 64] { gauges.push(Gauge.around_peak(heights, samples, zoom)) }
  }

  for each_gauge in gauges {
    noise = each_gauge.noise(i => samples[i].value - form.at(samples[i].point)) else continue
    if noise > max(goal.quietest_noise, 1e-4 * error) { return noise }
  }

  none
}

// A curve, the form through samples that stands for it, and that form's error.
type Refit { curve: Curve, form: Barycentric, error: F64 }

fn Refit.new(take curve: Curve, samples: [Sample]) -> Refit {
  form = anchored(curve, samples)
  Refit { error: form.worst_miss(samples), curve, form }
}

// Normal noise passes this many standard deviations in about one sample of 150,000. So even in a
// long sweep, a larger miss is more likely to be a lost pole.
const noise_reach = 4.5

// Prunes the start, and then adds poles for as long as the samples call for them. `faint` is the
// level at which the start's poles count as faint.
fn Refit.of(start: Barycentric, faint: F64, judge: Judge, search: Search) -> Refit
    fails NoConvergence {
  Search { samples, goal, .. } = search

  // A true pole may go with the crowd. It's found again if it leaves a miss standing above the
  // noise.
  shape = without_faint_crowd(start, samples, faint)
  is_crowded = shape.degree() < start.degree()

  var refit = Refit(pruned_quickly(shape, judge), samples)
  loop {
    has_lost_one = is_crowded and refit.curve.worst_miss() > noise_reach * judge.noise(refit.curve)
    if refit.error <= goal.allowed and not has_lost_one { break }

    // Adding a pole for each glitch would take minutes, and every one of them would be false.
    if not refit.glitches(judge).is_empty() { break }
    var richer = with_more_poles(refit.curve, judge, search)
    if richer is none and refit.error > goal.allowed {
      richer = with_clear_peaks(refit.curve, judge, search)
    }

    refit = Refit(richer else break, samples)
  }

  refit
}

fn Refit.glitches(self, judge: Judge) -> List<Sample> {
  glitches(@curve.misses, judge.samples, judge.allowed)
}

// A refit that misses the tolerance, and by more than the form does, is only better if all that the
// form gained was to follow noise.
fn Refit.is_better_than(self, form: Barycentric, judge: Judge, goal: Goal, noise: F64) -> Bool {
  if @error <= goal.allowed { return true }
  samples = judge.samples
  error = form.worst_miss(samples)
  if @error < error { return true }

  // It takes no luck to meet a tolerance that's well above the noise, or with no more poles.
  has_more_poles = form.degree() > @form.degree()
  if error <= goal.allowed and (goal.allowed > 5.0 * noise or not has_more_poles) { return false }

  // Noise can't be matched far better than its size with samples to spare.
  has_spare_samples = 20 * form.support.size <= 9 * samples.size
  if has_spare_samples and error < 1e-3 * noise { return false }

  // What's left has to be slight, and rough over enough samples that it can't be a true ripple.
  @error.is_finite()
    and samples.size >= max(40, 4 * @form.support.size)
    and judge.noise(@curve) <= 5.0 * goal.loudest_noise
    and judge.gauge.noise(i => @curve.misses[i]) is not none
}
