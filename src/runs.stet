// Runs of blocks with their counts of reads. A list of runs is *tidy* if it's in order of file and
// block, and no two overlap. Blocks that aren't in any run have no reads.

import ./blocks { Span }

// The reads of each block of a run, on average. Reading a block is random if it takes a jump to get
// there, and sequential if it follows the block before.
pub data Heat { random: F64, sequential: F64 }

pub fn Heat.times(self, factor: F64) -> Heat {
  Heat { random: @random * factor, sequential: @sequential * factor }
}

pub fn Heat.plus(self, other: Heat) -> Heat {
  Heat { random: @random + other.random, sequential: @sequential + other.sequential }
}

fn Heat.reads(self) -> F64 { @random + @sequential }

// Rounding can leave a count slightly short of a read that's in it.
fn Heat.minus(self, other: Heat) -> Heat {
  Heat {
    random: max(@random - other.random, 0.0),
    sequential: max(@sequential - other.sequential, 0.0),
  }
}

pub fn Heat.difference(self, other: Heat) -> Heat {
  Heat {
    random: (@random - other.random).abs(),
    sequential: (@sequential - other.sequential).abs(),
  }
}

fn Heat.greater(self, other: Heat) -> Heat {
  Heat { random: max(@random, other.random), sequential: max(@sequential, other.sequential) }
}

pub data Run { file: Int, span: Span, heat: Heat }

// Where the run starts. A tidy list is in this order.
pub fn Run.place(self) -> (Int, Int) { (@file, @span.start) }

// The reads of all of the run's blocks together.
pub fn Run.total(self) -> Heat { @heat.times(F64(@span.size())) }

// Estimates how many reads the run has had: its jumps, or the reads of one block if those are more.
pub fn Run.reads(self) -> F64 { max(@total().random, @heat.reads()) }

pub fn Run.front(self, size: Size) -> Run { Run { ..self, span: Span.of_size(@span.start, size) } }

// Counts this many of the run's sequential reads as random ones.
pub fn Run.with_jumps(self, jumps: F64) -> Run {
  share = jumps / F64(@span.size())
  Run { ..self, heat: Heat { random: @heat.random + share, sequential: @heat.sequential - share } }
}

// Estimates how many of the run's reads reach a part of it: those that jump into the part, and
// those that carry on into it. A long read's jump is spread over its blocks, so it would count as
// both, if not for the limit of the reads that the whole run has had.
pub fn Run.reads_reaching(self, part: Span) -> F64 {
  min(@heat.random * F64(part.size()) + @heat.sequential, @reads())
}

// Returns the part of the run that comes after a span, if there is one.
pub fn Run.after(self, span: Span) -> Run? { Run { ..self, span: try @span.after(span) } }

// Returns the runs of a tidy list that overlap a span of a file.
pub fn overlapping(runs: [Run], file: Int, span: Span) -> [Run] {
  (first, last) = bounds(runs, file, span)
  runs[first..last]
}

// Returns where those runs start and end in the list.
pub fn bounds(runs: [Run], file: Int, span: Span) -> (Size, Size) {
  first = runs.partition_point(run => (run.file, run.span.end) <= (file, span.start))
  last = runs.partition_point(run => (run.file, run.span.start) < (file, span.end))
  (first, last)
}

// Returns runs that cover exactly a span of a file, with their heat from a tidy list.
pub fn covering(runs: [Run], file: Int, span: Span) -> List<Run> {
  inside = overlapping(runs, file, span)
    .filter_map(run => some(Run { ..run, span: try run.span.overlap(span) }))
  add(inside, [Run { file, span, heat: Heat { random: 0.0, sequential: 0.0 } }])
}

// Adds up runs that may overlap and be in any order, and returns a tidy list.
pub fn sum(runs: [Run]) -> List<Run> {
  claim if runs.is_empty() { result.is_empty() }

  if runs.size <= 1 { return runs.list() }

  half = runs.size / 2

  // allow(may-not-terminate): each call has half as many runs.
  add(sum(runs[..half]), sum(runs[half..]))
}

// Adds two tidy lists.
pub fn add(left: [Run], right: [Run]) -> List<Run> { merge(left, right, (a, b) => a.plus(b)) }

// Takes a read out of a tidy list that has it, along with the split where it ended.
pub fn subtract(runs: [Run], read: Run) -> List<Run> {
  var left = List<Run>()
  for run in merge(runs, [read], (a, b) => a.minus(b)) {
    rounding = (run.heat.reads() + read.heat.reads()) * 1e-12
    if run.span.start == read.span.end
        and edit left.last() is some(before)
        and before.span.end == run.span.start
        and before.heat.difference(run.heat).reads() < rounding {
      before.span.end = run.span.end
    } else if run.heat.reads() >= rounding {
      left.push(run)
    }
  }

  left
}

// Gives each block the greater of its counts in two tidy lists.
pub fn greater(left: [Run], right: [Run]) -> List<Run> {
  merge(left, right, (a, b) => a.greater(b))
}

// A run is split wherever one of the other list starts or ends inside it.
fn merge(left: [Run], right: [Run], combine: fn(Heat, Heat) -> Heat) -> List<Run> {
  claim if left.is_empty() and right.is_empty() { result.is_empty() }

  var out = List<Run>(), a = Cursor(left), b = Cursor(right)
  out.reserve(left.size + right.size)
  while a.head is some(x) and b.head is some(y) {
    if (x.file, x.span.start) < (y.file, y.span.start) {
      out.push(a.take_until(if x.file == y.file { y.span.start } else { x.span.end }))
    } else if (y.file, y.span.start) < (x.file, x.span.start) {
      out.push(b.take_until(if x.file == y.file { x.span.start } else { y.span.end }))
    } else {
      end = min(x.span.end, y.span.end)
      out.push(Run { ..a.take_until(end), heat: combine(x.heat, b.take_until(end).heat) })
    }
  }

  a.drain_into(edit out)
  b.drain_into(edit out)
  out
}

// What's left of a tidy list. The front of its first run may have been taken.
type Cursor { head: Run?, rest: [Run] }

fn Cursor.new(runs: [Run]) -> Cursor {
  if runs.is_empty() { return Cursor { head: none, rest: runs } }
  Cursor { head: runs[0], rest: runs[1..] }
}

// Takes as much of the first run as comes before the block `end`.
fn Cursor.take_until(edit self, end: Size) -> Run {
  run = @head else panic("the caller has seen a run")
  if end >= run.span.end {
    self = Cursor(@rest)
    return run
  }

  @head = Run { ..run, span: Span { start: end, end: run.span.end } }
  Run { ..run, span: Span { start: run.span.start, end } }
}

fn Cursor.drain_into(self, edit out: List<Run>) {
  if @head is some(run) { out.push(run) }
  out.extend(@rest)
}
