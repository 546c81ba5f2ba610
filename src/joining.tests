import random
import ./runs
import ./tallies { Tally }

const weight = 0.003

fn read_of(file: Int, block: Size) -> Run {
  Run { owner: file, span: Span.of_size(block, 1), heat: Heat { random: 1.0, sequential: 0.0 } }
}

// Shrinks runs as the records of their files' ordinary reads.
fn shrink_runs(edit found: List<Run>, limit: Size) {
  var records = found.map(run => Tally.ordinary.record(run))
  shrink(edit records, limit, weight)
  found =
    records.map(record => Run { owner: record.owner.file(), span: record.span, heat: record.heat })
}

// 2,000 reads all over a million blocks, and 500 more in blocks 300,000 to 310,000.
fn busy_part_of_a_large_file(seed: Int) -> List<Run> {
  var rng = random.new(seed)
  runs.sum(List.filled_by(2500, i => {
    read_of(0, if i < 2000 { rng.below(1_000_000) } else { 300_000 + rng.below(10_000) })
  }))
}

test "runs stay split at the edges of a busy part, and nowhere else" {
  var found = busy_part_of_a_large_file(each(0..5))
  if each(false, true) { shrink_runs(edit found, 16) }
  join_alike(edit found, weight)
  expect found.size == 3
  expect (found[1].span.start - 300_000).abs() < 2000 and (found[1].span.end - 310_000).abs() < 2000
}

test "runs that differ only in their sequential reads stay split" {
  var found = List.filled_by(4, i => Run {
    owner: 0,
    span: Span.of_size(i * 1000, 1000),
    heat: Heat { random: 0.01, sequential: if i < 2 { 1.0 } else { 20.0 } },
  })

  join_alike(edit found, weight)
  expect found.map(run => run.span.end) == [2000, 4000]
}

test "with more files than records, the least read are forgotten" {
  var reads = List.filled_by(100, file => read_of(file, 0))
  for file in [3, 50, 99] { reads.grow_by(4, read_of(file, 0)) }
  var found = runs.sum(reads)
  shrink_runs(edit found, 10)
  expect found.size == 10
  expect found.filter(run => run.heat.random == 5.0).map(run => run.owner) == [3, 50, 99]
}

type FileId = Int where 0 <= it < 3
type Limit = Int where 0 <= it < 8

test "a file keeps all of its reads or none, and the list stays tidy" (
  reads: List<(FileId, u8)>,
  limit: Limit?,
) {
  var found = runs.sum(reads.map(((file, block)) => read_of(file, block)))
  before = found.size
  if limit is some(most) {
    shrink_runs(edit found, most)
    expect found.size == min(before, most)
  } else {
    join_alike(edit found, weight)
  }

  for i in 1..found.size {
    expect (found[i - 1].owner, found[i - 1].span.end) <= (found[i].owner, found[i].span.start)
  }

  for file in 0..3 {
    kept = found.filter(run => run.owner == file)
    if kept.is_empty() and limit is not none { continue }
    expect (kept.sum(run => run.total().random) - F64(reads.count(each => each.0 == file))).abs()
      < 1e-9
  }
}
