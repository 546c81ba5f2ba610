// Joins neighboring runs whose use is alike, which leaves the splits where their use differs.
//
// It works in rounds, and a run is joined at most once in each. Runs then grow evenly, so that like
// is compared with like. If one could swallow its neighbors in turn, it would creep right across a
// busier part, since no single read there is enough to show a difference.

import sorted
import ./blocks { Span }
import ./runs { Heat, Run, RunOf }
import ./tallies { Record, Stake, TallyKey }

// Enough for pairs to grow into any length. What's left after these is only split more finely than
// it has to be.
const max_rounds = 32

// Joins the runs of a tidy list that differ by no more than chance would explain.
// `sequential_weight` is the time that a sequential read takes, as a fraction of a random one's.
pub fn join_alike(edit runs: List<Run>, sequential_weight: F64) {
  claim runs.size <= old runs.size

  var losses = List<F64?>.filled(runs.size, none)
  for _ in 0..max_rounds {
    for at in 0..runs.size {
      if losses[at] is none { losses[at] = loss_of_joining(runs, at, sequential_weight) }
    }

    size = runs.size
    join_round(edit runs, edit losses, 1.0, 0)
    if runs.size == size { return }
  }
}

// Shrinks a tidy list of records to a limit, by giving up the detail that says least. Runs of
// different tallies are never joined, so a tally may be forgotten instead. Forgetting a file that
// had one random read loses about as much as joining two lone reads does.
pub fn shrink(edit records: List<Record>, limit: Size, sequential_weight: F64) {
  claim records.size <= min(limit, old records.size)

  if records.size <= limit { return }

  var stakes = tallies.stakes(records, sequential_weight)
  var losses = List<F64?>.filled(records.size, none), ranked = List<F64>()
  while records.size > limit {
    ranked.clear()
    for at in 0..records.size {
      loss = losses[at]
        else if is_alone(records, at) {
          stakes[records[at].owner].loss
        } else {
          loss_of_joining(records, at, sequential_weight)
        }

      losses[at] = loss
      ranked.push(loss)
    }

    // At least half of the losses are finite. Some joins get in each other's way, so this allows a
    // few more than are needed.
    excess = records.size - limit
    rank = min(excess - 1 + records.size / 16, (records.size - 1) / 2)
    sorted.select_nth(edit ranked, rank, (a, b) => a < b)
    count = count_to_forget(records, losses, edit ranked[..rank + 1], excess)
    if count > 0 {
      forget(edit records, edit stakes, count)
      losses = List.filled(records.size, none)
    } else {
      join_round(edit records, edit losses, ranked[rank], limit)
    }
  }
}

// Returns how many of the `excess` least losses are those of forgetting a tally. A tie goes to a
// join.
fn count_to_forget(records: [Record], losses: [F64?], edit least: [F64], excess: Size) -> Int {
  rank = min(excess, least.size) - 1
  sorted.select_nth(edit least, rank, (a, b) => a < b)
  var alone = 0, joins = 0
  for at in 0..records.size {
    if losses[at] is some(loss) and loss <= least[rank] {
      if is_alone(records, at) { alone += 1 } else { joins += 1 }
    }
  }

  min(alone, excess - joins)
}

// Forgets the tallies that have least at stake. One of those may have several runs, but joining
// them would lose less than half of its reads, and so was due anyway.
fn forget(edit records: List<Record>, edit stakes: Map<TallyKey, Stake>, count: Size) {
  var least = stakes.map((key, stake) => (stake.loss, stake.reads, key))
  sorted.select_nth(edit least, count - 1, (a, b) => a < b)
  for (_, _, key) in least[..count] { stakes.swap_remove(key) }
  records.retain(record => stakes.has(record.owner))
}

// Joins runs whose loss is at most `tolerance`, until only `floor` runs are left. Each loss stays
// beside its run, and becomes none if it has to be worked out again.
fn join_round<Owner: Ordered + Plain>(
  edit runs: List<RunOf<Owner>>,
  edit losses: List<F64?>,
  tolerance: F64,
  floor: Size,
) {
  var kept = 0, at = 0, has_yielded = false
  while at < runs.size {
    is_cheap = kept + (runs.size - at) > floor
      and losses[at] is some(loss)
      and loss <= tolerance
      and has_next(runs, at)

    // A pair gives way to a closer one that overlaps it, but that one doesn't give way in turn.
    has_yielded = is_cheap
      and not has_yielded
      and losses[at] is some(own)
      and losses[at + 1] is some(next)
      and next < own
    if is_cheap and not has_yielded {
      runs[kept] = joined(runs[at], runs[at + 1])
      losses[kept] = none
      if kept > 0 { losses[kept - 1] = none }
      at += 2
    } else {
      runs[kept] = runs[at]
      losses[kept] = losses[at]
      at += 1
    }

    kept += 1
  }

  runs.truncate(kept)
  losses.truncate(kept)
}

fn has_next<Owner: Ordered + Plain>(runs: [RunOf<Owner>], at: Int) -> Bool {
  at + 1 < runs.size and runs[at + 1].owner == runs[at].owner
}

fn is_alone(records: [Record], at: Int) -> Bool {
  not has_next(records, at) and (at == 0 or not has_next(records, at - 1))
}

// The joined run covers any gap between the two, and has all of their reads.
pub fn joined<Owner: Ordered + Plain>(first: RunOf<Owner>, second: RunOf<Owner>) -> RunOf<Owner> {
  span = Span { start: first.span.start, end: second.span.end }
  total = first.total().plus(second.total())
  size = F64(span.size())
  RunOf {
    owner: first.owner,
    span,
    heat: Heat { random: total.random / size, sequential: total.sequential / size },
  }
}

// How strongly the counts say that a run and the next are used differently. Above 1, it's more than
// chance would explain.
//
// It's the log of how much likelier the counts are at two rates than at one, if reads arrive by a
// Poisson process. That's divided by the log of the number of ways to place two boundaries, since a
// long run is bound to have some clumps.
fn loss_of_joining<Owner: Ordered + Plain>(
  runs: [RunOf<Owner>],
  at: Int,
  sequential_weight: F64,
) -> F64 {
  if not has_next(runs, at) { return F64.infinity() }

  both = joined(runs[at], runs[at + 1])
  var evidence = 0.0
  for run in runs[at..at + 2] {
    evidence += F64(run.span.size()) * (
      surprise(run.heat.random, both.heat.random)
        + surprise(run.heat.sequential, both.heat.sequential) * sequential_weight
    )
  }

  evidence / (2.0 * F64(both.span.size()).ln())
}

fn surprise(rate: F64, expected: F64) -> F64 {
  ratio = rate / expected
  if ratio > 0.0 and ratio.is_finite() { rate * ratio.ln() } else { 0.0 }  // The limit at 0 is 0.
}
