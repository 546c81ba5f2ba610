// Lets counts decay, and removes all trace of reads that have faded to almost nothing.

import ./joining
import ./runs { RunOf }

// A lone read of any size fades below this in 20 half-lives. Estimates have no smaller unit.
const faded = 1e-6

// Multiplies the counts in a tidy list by a factor. It drops the runs that have faded, and the
// splits that faded reads have left in busier ones.
pub fn fade<Owner: Ordered + Plain>(edit runs: List<RunOf<Owner>>, factor: F64) {
  claim runs.size <= old runs.size

  var kept = 0, has_joined = false
  for at in 0..runs.size {
    var run = RunOf { ..runs[at], heat: runs[at].heat.times(factor) }
    if run.reads() < faded { continue }

    // Neighbors that were this alike all along stay split, unless a faded read was in both.
    var least = if has_joined { 0.0 } else { faded * factor }
    has_joined = false
    while kept > 0 and difference(runs[kept - 1], run) is some(reads) and least <= reads < faded {
      kept -= 1
      run = joining.joined(runs[kept], run)
      least = 0.0
      has_joined = true
    }

    runs[kept] = run
    kept += 1
  }

  runs.truncate(kept)
}

// Returns how many reads set two runs apart, or none if they don't touch.
fn difference<Owner: Ordered + Plain>(first: RunOf<Owner>, second: RunOf<Owner>) -> F64? {
  if (first.owner, first.span.end) != (second.owner, second.span.start) { return none }

  shorter = if first.span.size() < second.span.size() { first } else { second }
  RunOf { ..shorter, heat: first.heat.difference(second.heat) }.reads()
}
