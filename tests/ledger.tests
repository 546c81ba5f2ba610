// Counts one file's reads by the rules in README.md and NOTES.md, and shares no code with the
// package. It has a count for every block, and shrinks them all as time passes.

pub const block_size = 4
pub const max_blocks = 48

pub data Count { random: F64 = 0.0, sequential: F64 = 0.0 }

pub type Counts = [Count; max_blocks]

pub fn total(counts: [Count]) -> Count {
  Count {
    random: counts.sum(count => count.random),
    sequential: counts.sum(count => count.sequential),
  }
}

fn blocks_in(bytes: Int) -> Int { bytes.ceil_div(block_size) }

// One jump is spread over the blocks before `jump_end`, and all the other reads are sequential.
fn add_reads(edit counts: Counts, start: Int, jump_end: Int, end: Int, weight: F64) {
  for block in start..end {
    share = if block < jump_end { 1.0 / F64(min(jump_end, end) - start) } else { 0.0 }
    counts[block].random += share * weight
    counts[block].sequential += (1.0 - share) * weight
  }
}

fn greater(a: Counts, b: Counts) -> Counts {
  var out = a
  for block, count in b {
    out[block].random = max(out[block].random, count.random)
    out[block].sequential = max(out[block].sequential, count.sequential)
  }

  out
}

// Of two periods' passes, the jumps are all those of the one that has more.
fn busier(a: Counts, b: Counts) -> Counts {
  var out = greater(a, b)
  for block, count in if total(a).random >= total(b).random { a } else { b } {
    out[block].random = count.random
  }

  out
}

data Bytes { start: Int, end: Int }

// It moves forward, and the gap between the two holds no whole block.
fn Bytes.follows(self, last: Bytes?) -> Bool {
  last is some(before)
    and @start >= before.start
    and @end > before.end
    and @start < (blocks_in(before.end) + 1) * block_size
}

// It starts later than its handle's last read, and skips no whole block past the furthest byte.
fn Bytes.carries_on(self, reader: Reader) -> Bool {
  @follows(reader.last)
    or (reader.last is some(before)
      and @start > before.start
      and @start < (blocks_in(reader.furthest) + 1) * block_size)
}

data Pass {
  began: Duration,
  period: Int,
  goal: Int,
  first_blocks: Int,
  blocks: Int,
  weight: F64 = 1.0,
  can_break_off: Bool = true,
  has_seen_a_cut: Bool = false,
  was_cut_into: Bool = false,
  is_standing: Bool = true,
  is_dropped: Bool = false,
}

// Reads that count as one, since they came within a minute of the jump that began them.
data Jump { start: Int, end: Int, made: Duration, is_open: Bool = true }

// What's known of a handle. Its pass and its jump are positions in the ledger's lists.
pub type Reader { last: Bytes? = none, furthest: Int = 0, pass: Int? = none, jump: Int? = none }

pub fn Reader.new() -> Reader { Reader {} }

pub fn Reader.offset(self) -> Int { @furthest }

pub type Ledger {
  pub readonly size: Int,
  last: Bytes? = none,
  ordinary: Counts = [Count {}; max_blocks],
  busiest: Counts = [Count {}; max_blocks],  // Of the periods before the last.
  recent: List<(Int, Counts)> = [],
  passes: List<Pass> = [],
  jumps: List<Jump> = [],
}

pub fn Ledger.new(size: Int) -> Ledger { Ledger { size } }

// Counts a read. If it begins a period's third pass, call `count_period` once that's complete.
pub fn Ledger.read(edit self, edit reader: Reader, offset: Int, size: Int, now: Duration) {
  period = now / 12h
  bytes = Bytes { start: offset, end: min(offset + size, @size) }
  if bytes.end <= bytes.start { return }

  if reader.pass is some(at)
      and (not bytes.carries_on(reader) or (offset == 0 and @passes[at].period != period)) {
    is_next_night = offset == 0 and now >= @passes[at].began + 12h
    if reader.offset() < @passes[at].goal and not is_next_night { @break_off(at) }
    reader.pass = none
  }

  end = blocks_in(bytes.end)
  carries_on = bytes.carries_on(reader) and (offset > 0 or reader.pass is not none)
  if not carries_on { reader.jump = none }
  if reader.pass is some(at) {
    if end > blocks_in(reader.offset()) {
      @passes[at].blocks = end
      if now < @passes[at].began + 1m and not @passes[at].was_cut_into {
        @passes[at].first_blocks = end
      }
    }
  } else if offset == 0 {
    reader.pass = @passes.size
    @passes.push(Pass { began: now, period, goal: @size, first_blocks: end, blocks: end })
  } else if reader.jump is some(at) and @jumps[at].is_open and now < @jumps[at].made + 1m {
    // Time only passes in whole minutes here, so nothing has decayed.
    edit jump = @jumps[at]
    add_reads(edit @ordinary, jump.start, jump.end, jump.end, -1.0)
    jump.end = max(jump.end, end)
    add_reads(edit @ordinary, jump.start, jump.end, jump.end, 1.0)
  } else if carries_on {
    add_reads(edit @ordinary, blocks_in(reader.furthest), 0, end, 1.0)
  } else if @last is some(last) and bytes.follows(last) {
    add_reads(edit @ordinary, blocks_in(last.end), 0, end, 1.0)
  } else {
    add_reads(edit @ordinary, offset / block_size, end, end, 1.0)
    reader.jump = @jumps.size
    @jumps.push(Jump { start: offset / block_size, end, made: now })
  }

  reader.last = bytes
  reader.furthest = if carries_on { max(reader.furthest, bytes.end) } else { bytes.end }
  if not (reader.pass is some(at) and @passes[at].is_dropped) { @last = bytes }
}

fn Ledger.break_off(edit self, at: Int) {
  pass = @passes[at]
  if pass.has_seen_a_cut { @passes[at].is_standing = false }
  if pass.has_seen_a_cut or not pass.can_break_off { return }

  add_reads(edit @ordinary, 0, pass.first_blocks, pass.blocks, pass.weight)
  @passes[at].is_standing = false
  for edit earlier in @passes[..at] { earlier.can_break_off = false }
}

// The passes of a period that haven't broken off.
pub fn Ledger.standing(self, period: Int) -> Int {
  @passes.count(pass => pass.period == period and pass.is_standing)
}

// Counts all but the first of a period's passes, which have to be alike.
pub fn Ledger.count_period(edit self, period: Int) {
  var counts = [Count {}; max_blocks], is_first = true
  for edit pass in @passes {
    if pass.period != period or not pass.is_standing { continue }
    if not is_first {
      add_reads(edit counts, 0, pass.first_blocks, pass.blocks, pass.weight)
    }

    pass.is_standing = is_first
    is_first = false
  }

  @recent.push((period, counts))
}

pub fn Ledger.decay(edit self, factor: F64, now: Duration) {
  scale(edit @ordinary, factor)
  scale(edit @busiest, factor)
  for edit period in @recent { scale(edit period.1, factor) }
  for edit pass in @passes { pass.weight *= factor }
  while @recent.first() is some((period, _)) and period < now / 12h - 1 {
    @busiest = busier(@busiest, @recent.remove(0).1)
  }
}

fn scale(edit counts: Counts, factor: F64) {
  for edit count in counts {
    count = Count { random: count.random * factor, sequential: count.sequential * factor }
  }
}

pub fn Ledger.resize(edit self, size: Int) {
  if size < @size {
    @ordinary[blocks_in(size)..].fill(Count {})
    @busiest[blocks_in(size)..].fill(Count {})
    for edit period in @recent { period.1[blocks_in(size)..].fill(Count {}) }
    for edit pass in @passes {
      if pass.blocks > blocks_in(size) { pass.was_cut_into = true }
      pass.blocks = min(pass.blocks, blocks_in(size))
      pass.has_seen_a_cut = true
    }

    for edit jump in @jumps {
      if jump.end > blocks_in(size) { jump.is_open = false }
    }
  }

  @size = size
}

// This file is saved over another.
pub fn Ledger.replace(edit self, take other: Ledger) {
  other.resize(@size)
  inherited = other.passes.filter(pass => not pass.is_dropped)
  self = Ledger { ..other, passes: @dropped_passes() + inherited, jumps: @closed_jumps() }
}

// This file is kept as a previous version.
pub fn Ledger.keep(edit self) {
  self = Ledger { size: @size, passes: @dropped_passes(), jumps: @closed_jumps() }
}

fn Ledger.closed_jumps(self) -> List<Jump> { @jumps.map(jump => Jump { ..jump, is_open: false }) }

fn Ledger.dropped_passes(self) -> List<Pass> {
  @passes.map(pass => Pass { ..pass, is_dropped: true, is_standing: false, can_break_off: false })
}

// The counts that migration should act on.
pub fn Ledger.counted(self) -> Counts {
  var busiest = @busiest
  for (_, counts) in @recent { busiest = busier(busiest, counts) }
  greater(@ordinary, busiest)
}

// The counts that `heat` should show.
pub fn Ledger.shown(self) -> Counts {
  var counts = @counted()
  for pass in @passes {
    if pass.period == @passes.last()?.period and pass.is_standing {
      add_reads(edit counts, 0, pass.first_blocks, pass.blocks, pass.weight)
    }
  }

  counts
}
