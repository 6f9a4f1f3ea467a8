// Finds the glitches in measured samples.
//
// A spike is a sample whose miss is far from its neighbors', while theirs agree. Comparing it with
// them, and not with zero, finds it even while the fit lacks much of the signal.

import ../numeric/complex { Complex }
import ./samples { Sample }

// A spike may be a narrow resonance, but more of them than this are taken to be glitches.
const most_resonances = 16

// Returns the spikes that are higher than the allowed error, unless they're few or are most of the
// samples. There's a miss for each sample.
pub fn glitches(misses: [Complex], samples: [Sample], allowed: F64) -> List<Sample> {
  // Leaving them out leaves something to fit.
  claim result.size <= samples.size / 2

  if misses.count(miss => miss.abs() > allowed) <= most_resonances { return [] }

  levels = neighbors(samples).map(near => Level.of(near.map(i => misses[i])))
  usual = levels.map(level => level.spread).sorted()[levels.size / 2]
  var spikes = List<Sample>()
  for i, level in levels {
    height = misses[i].distance_to(level.miss)
    if height > max(20.0 * max(level.spread, usual), allowed) { spikes.push(samples[i]) }
  }

  if most_resonances < spikes.size <= samples.size / 2 { spikes } else { [] }
}

// A miss that's within the spread of all but one of a sample's neighbors. That one may be a spike.
type Level { miss: Complex, spread: F64 }

fn Level.of(misses: [Complex]) -> Level {
  levels = misses.map(miss => {
    distances = misses.map(other => (other - miss).largest_part()).sorted()
    Level { miss, spread: distances[misses.size - 2] }
  })

  levels.min_by(level => level.spread) else panic("there is a neighbor")
}

// Returns the positions of four neighbors for each sample. They're the nearest of those just before
// and after it in a slanted direction, which finds the true ones along a line or a curve.
fn neighbors(samples: [Sample]) -> List<List<Int>> {
  order = List
    .filled_by(samples.size, i => i)
    .sorted_by(i => samples[i].point.re + 0.618 * samples[i].point.im)

  var found = List.filled(samples.size, List<Int>())
  for rank, i in order {
    window = order[max(rank - 8, 0)..min(rank + 9, order.size)].filter(k => k != i)
    found[i] = window.sorted_by(k => (samples[k].point - samples[i].point).largest_part())
    found[i].truncate(4)
  }

  found
}
