// Runs of blocks with their counts of reads. A list of runs is *tidy* if it's in order of owner and
// block, and no two overlap. Blocks that aren't in any run have no reads.

import ./blocks { Span }

// Counts that are added up in different orders can differ by this fraction, through rounding alone.
// It's a few thousand times an F64's precision.
pub const rounding_error = 1e-12

// The reads of each block of a run, on average. Reading a block is random if it takes a jump to get
// there, and sequential if it follows the block before.
pub data Heat { random: F64, sequential: F64 }

pub fn Heat.times(self, factor: F64) -> Heat {
  Heat { random: @random * factor, sequential: @sequential * factor }
}

pub fn Heat.plus(self, other: Heat) -> Heat {
  Heat { random: @random + other.random, sequential: @sequential + other.sequential }
}

fn Heat.reads(self) -> F64 { @random + @sequential }

// Rounding can leave a count slightly short of a read that's in it.
fn Heat.minus(self, other: Heat) -> Heat {
  Heat {
    random: max(@random - other.random, 0.0),
    sequential: max(@sequential - other.sequential, 0.0),
  }
}

pub fn Heat.difference(self, other: Heat) -> Heat {
  Heat {
    random: (@random - other.random).abs(),
    sequential: (@sequential - other.sequential).abs(),
  }
}

fn Heat.greater(self, other: Heat) -> Heat {
  Heat { random: max(@random, other.random), sequential: max(@sequential, other.sequential) }
}

// The type of its owner says what kind of list a run belongs in, so that the two can't be mixed up.
// A Run is owned by a file's id, and a Record (tallies.stet) by the key of one of a file's tallies.
pub data RunOf<Owner: Ordered + Plain> { owner: Owner, span: Span, heat: Heat }

pub type Run = RunOf<Int>

// Where the run starts. A tidy list is in this order.
pub fn RunOf.place(self) -> (Owner, Int) { (@owner, @span.start) }

// The reads of all of the run's blocks together.
pub fn RunOf.total(self) -> Heat { @heat.times(F64(@span.size())) }

// Estimates how many reads the run has had: its jumps, or the reads of one block if those are more.
pub fn RunOf.reads(self) -> F64 { max(@total().random, @heat.reads()) }

pub fn RunOf.front(self, size: Size) -> RunOf<Owner> {
  RunOf { ..self, span: Span.of_size(@span.start, size) }
}

// Counts this many of the run's sequential reads as random ones.
pub fn RunOf.with_jumps(self, jumps: F64) -> RunOf<Owner> {
  share = jumps / F64(@span.size())
  RunOf {
    ..self,
    heat: Heat { random: @heat.random + share, sequential: @heat.sequential - share },
  }
}

// Estimates how many of the run's reads reach a part of it: those that jump into the part, and
// those that carry on into it. A long read's jump is spread over its blocks, so it would count as
// both, if not for the limit of the reads that the whole run has had.
pub fn RunOf.reads_reaching(self, part: Span) -> F64 {
  min(@heat.random * F64(part.size()) + @heat.sequential, @reads())
}

// Returns the part of the run that comes after a span, if there is one.
pub fn RunOf.after(self, span: Span) -> RunOf<Owner>? {
  RunOf { ..self, span: try @span.after(span) }
}

// Returns the runs of a tidy list that overlap a span of one owner.
pub fn overlapping<Owner: Ordered + Plain>(
  runs: [RunOf<Owner>],
  owner: Owner,
  span: Span,
) -> [RunOf<Owner>] {
  (first, last) = bounds(runs, owner, span)
  runs[first..last]
}

// Returns where those runs start and end in the list.
pub fn bounds<Owner: Ordered + Plain>(
  runs: [RunOf<Owner>],
  owner: Owner,
  span: Span,
) -> (Size, Size) {
  first = runs.partition_point(run => (run.owner, run.span.end) <= (owner, span.start))
  last = runs.partition_point(run => (run.owner, run.span.start) < (owner, span.end))
  (first, last)
}

// Returns runs that cover exactly a span of one owner, with their heat from a tidy list.
pub fn covering<Owner: Ordered + Plain>(
  runs: [RunOf<Owner>],
  owner: Owner,
  span: Span,
) -> List<RunOf<Owner>> {
  inside = overlapping(runs, owner, span)
    .filter_map(run => some(RunOf { ..run, span: try run.span.overlap(span) }))
  add(inside, [RunOf { owner, span, heat: Heat { random: 0.0, sequential: 0.0 } }])
}

// Adds up runs that may overlap and be in any order, and returns a tidy list.
pub fn sum<Owner: Ordered + Plain>(runs: [RunOf<Owner>]) -> List<RunOf<Owner>> {
  claim if runs.is_empty() { result.is_empty() }

  if runs.size <= 1 { return runs.list() }

  half = runs.size / 2

  // allow(may-not-terminate): each call has half as many runs.
  add(sum(runs[..half]), sum(runs[half..]))
}

// Adds two tidy lists.
pub fn add<Owner: Ordered + Plain>(
  left: [RunOf<Owner>],
  right: [RunOf<Owner>],
) -> List<RunOf<Owner>> {
  merge(left, right, (a, b) => a.plus(b))
}

// Takes a read out of a tidy list that has it, along with the split where it ended.
pub fn subtract<Owner: Ordered + Plain>(
  runs: [RunOf<Owner>],
  read: RunOf<Owner>,
) -> List<RunOf<Owner>> {
  var left = List<RunOf<Owner>>()
  for run in merge(runs, [read], (a, b) => a.minus(b)) {
    rounding = (run.heat.reads() + read.heat.reads()) * rounding_error
    if run.span.start == read.span.end
        and edit left.last() is some(before)
        and before.span.end == run.span.start
        and before.heat.difference(run.heat).reads() < rounding {
      before.span.end = run.span.end
    } else if run.heat.reads() >= rounding {
      left.push(run)
    }
  }

  left
}

// Gives each block the greater of its counts in two tidy lists.
pub fn greater(left: [Run], right: [Run]) -> List<Run> {
  merge(left, right, (a, b) => a.greater(b))
}

// A run is split wherever one of the other list starts or ends inside it.
fn merge<Owner: Ordered + Plain>(
  left: [RunOf<Owner>],
  right: [RunOf<Owner>],
  combine: fn(Heat, Heat) -> Heat,
) -> List<RunOf<Owner>> {
  claim if left.is_empty() and right.is_empty() { result.is_empty() }

  var out = List<RunOf<Owner>>(), a = Cursor(left), b = Cursor(right)
  out.reserve(left.size + right.size)
  while a.head is some(x) and b.head is some(y) {
    if (x.owner, x.span.start) < (y.owner, y.span.start) {
      out.push(a.take_until(if x.owner == y.owner { y.span.start } else { x.span.end }))
    } else if (y.owner, y.span.start) < (x.owner, x.span.start) {
      out.push(b.take_until(if x.owner == y.owner { x.span.start } else { y.span.end }))
    } else {
      end = min(x.span.end, y.span.end)
      out.push(RunOf { ..a.take_until(end), heat: combine(x.heat, b.take_until(end).heat) })
    }
  }

  a.drain_into(edit out)
  b.drain_into(edit out)
  out
}

// What's left of a tidy list. The front of its first run may have been taken.
type Cursor<Owner: Ordered + Plain> { head: RunOf<Owner>?, rest: [RunOf<Owner>] }

fn Cursor.new(runs: [RunOf<Owner>]) -> Cursor<Owner> {
  if runs.is_empty() { return Cursor { head: none, rest: runs } }
  Cursor { head: runs[0], rest: runs[1..] }
}

// Takes as much of the first run as comes before the block `end`.
fn Cursor.take_until(edit self, end: Size) -> RunOf<Owner> {
  run = @head else panic("the caller has seen a run")
  if end >= run.span.end {
    self = Cursor(@rest)
    return run
  }

  @head = RunOf { ..run, span: Span { start: end, end: run.span.end } }
  RunOf { ..run, span: Span { start: run.span.start, end } }
}

fn Cursor.drain_into(self, edit out: List<RunOf<Owner>>) {
  if @head is some(run) { out.push(run) }
  out.extend(@rest)
}
