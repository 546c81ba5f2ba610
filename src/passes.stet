// Follows handles that read a file in order from its first byte.
//
// The first pass to reach a block in each period isn't counted, so a backup leaves no heat records
// at all. The second is held back until there's a third, since the two may be a backup and an
// artist's read of the file's start. From then on they go to that period's tally. Until a handle
// breaks off there's no telling its reads from a pass's, so only then are they counted as ordinary
// reads.

import ./blocks { BlockSize, Span }
import ./periods { Time }
import ./stream { ByteRange, Series, Visit }

// How many blocks a pass has read in all, and how many of them share the jump that began it.
pub data Progress { began: Time, by_jump: Size = 0, blocks: Size = 0 }

pub fn Progress.visits(self) -> List<Visit> {
  var found = List<Visit>()
  jumped = min(@by_jump, @blocks)
  if jumped > 0 {
    found.push(Visit { span: Span { start: 0, end: jumped }, is_jump: true })
  }

  if jumped < @blocks {
    found.push(Visit { span: Span { start: jumped, end: @blocks }, is_jump: false })
  }

  found
}

// It's complete once it has read as many bytes as its file had when it began.
pub type Pass { number: Int, goal: Size, pub readonly progress: Progress }

// Says whether a read belongs to the pass, given the handle's reads before it.
pub fn Pass.includes(
  self,
  bytes: ByteRange,
  series: Series,
  now: Time,
  block_size: BlockSize,
) -> Bool {
  // A pass can take as long as it likes.
  claim if series.last.offset < bytes.offset <= series.reached { result }

  series.includes(bytes, block_size) and (bytes.offset > 0 or now.period == @progress.began.period)
}

// Says whether a read starts the file afresh, as the next night's backup does. However far the pass
// had got, it then hasn't broken off.
pub fn Pass.is_succeeded_by(self, bytes: ByteRange, now: Time) -> Bool {
  bytes.offset == 0 and now.since(@progress.began) >= periods.length
}

// What's to be counted after a pass's read: a pass that had been held back, and the read itself.
pub data Counted { held_back: Progress? = none, visit: Visit? = none }

// The passes of one period that haven't been counted. Once it's busy, that's just the furthest.
type Uncounted {
  period: Size = 0,
  first: Pass? = none,
  second: Pass? = none,
  is_busy: Bool = false,
}

// A copy of a handle that reads the same blocks again makes a pass of its own.
fn is_carried_on(known: Pass?, pass: Pass, visit: Visit) -> Bool {
  known is some(earlier)
    and earlier.number == pass.number
    and earlier.progress.blocks <= visit.span.start
}

fn reach(pass: Pass?) -> Size { pass?.progress.blocks else 0 }

// Takes in a pass that has just made a read.
fn Uncounted.add(edit self, pass: Pass, visit: Visit) -> Counted {
  var held_back: Progress? = none
  if not @is_busy {
    if @first is none or is_carried_on(@first, pass, visit) {
      @first = pass
      return Counted {}
    }

    if @second is none or is_carried_on(@second, pass, visit) {
      @second = pass
      return Counted {}
    }

    held_back = @release()
  }

  reached = reach(@first)
  if visit.span.end > reached { @first = pass }
  if visit.span.start >= reached { return Counted { held_back } }

  span = Span { start: visit.span.start, end: min(visit.span.end, reached) }
  Counted { held_back, visit: Visit { ..visit, span } }
}

// Makes the period busy, and returns the part of the second pass that the first has read too.
fn Uncounted.release(edit self) -> Progress? {
  @is_busy = true
  second = try @second.take()
  shared = Progress { ..second.progress, blocks: min(second.progress.blocks, reach(@first)) }
  if second.progress.blocks > reach(@first) { @first = second }
  shared
}

fn Uncounted.remove(edit self, pass: Pass) {
  if @second?.number == pass.number { @second = none }
  if @first?.number == pass.number { @first = @second.take() }
}

// What a file remembers of its passes. It's the same size however the file is read.
pub type Passes {
  recent: [Uncounted; 2] = [Uncounted {}; 2],  // In an even period and an odd one.
  begun: Int = 0,

  // Passes with lower numbers can't become ordinary reads. So one isn't counted twice through a
  // copy of its handle, or for blocks that have been cut off.
  oldest_open: Int = 0,
  begun_before_cut: Int = 0,   // How many had begun when the file last shrank.
  begun_before_save: Int = 0,  // And when it last replaced another, or was replaced.
}

// A pass that begins in this period won't be counted, since it's at most the second.
pub spec fn Passes.has_room(self, period: Size) -> Bool {
  uncounted = @recent[period % 2]
  uncounted.period != period or (not uncounted.is_busy and uncounted.second is none)
}

// The pass isn't being counted, and won't be if it goes on from this block.
pub spec fn Passes.holds_back(self, pass: Pass, block: Int) -> Bool {
  period = pass.progress.began.period
  uncounted = @recent[period % 2]
  @has_room(period)
    or (not uncounted.is_busy
      and (is_behind(uncounted.first, pass, block) or is_behind(uncounted.second, pass, block)))
}

spec fn is_behind(known: Pass?, pass: Pass, block: Int) -> Bool {
  known is some(earlier) and earlier.number == pass.number and earlier.progress.blocks <= block
}

// Every period after this one has room.
pub spec fn Passes.has_room_after(self, period: Int) -> Bool {
  every uncounted in @recent {
    uncounted.period <= period or (not uncounted.is_busy and uncounted.second is none)
  }
}

pub fn Passes.new() -> Passes { Passes {} }

pub fn Passes.begin(edit self, now: Time, file_size: Size) -> Pass {
  @begun += 1
  Pass { number: @begun, goal: file_size, progress: Progress { began: now } }
}

// Moves a pass on, and returns what's to be counted of its read.
pub fn Passes.advance(edit self, edit pass: Pass, visit: Visit, shares_jump: Bool) -> Counted {
  // A block only counts if a pass that began in the same period has already reached it.
  claim if result.visit is some(counted) {
    any earlier in old @recent {
      earlier.period == pass.progress.began.period
        and counted.span.end <= max(reach(earlier.first), reach(earlier.second))
    }
  }

  claim if result.held_back is some(released) {
    any earlier in old @recent {
      earlier.period == pass.progress.began.period
        and released.blocks <= min(reach(earlier.first), reach(earlier.second))
    }
  }

  // A pass that's held back stays so, however far it goes.
  claim if (old self).holds_back(old pass, visit.span.start) {
    result.held_back is none and result.visit is none and @holds_back(pass, visit.span.end)
  }

  // It takes no room in any later period.
  claim pass.progress.began == old pass.progress.began
  claim every after: Int {
    if (old self).has_room_after(after) and pass.progress.began.period <= after {
      @has_room_after(after)
    }
  }

  pass.progress.blocks = visit.span.end
  if shares_jump { pass.progress.by_jump = visit.span.end }

  period = pass.progress.began.period
  edit uncounted = @recent[period % 2]
  if uncounted.period > period { return Counted {} }
  if uncounted.period < period { uncounted = Uncounted { period } }
  uncounted.add(pass, visit)
}

// Ends a pass whose handle has gone elsewhere. Returns true if it broke off before the file's end,
// so that its reads are now to be counted as ordinary ones.
pub fn Passes.break_off(edit self, pass: Pass, reached: Int) -> Bool {
  // A complete pass is never taken for ordinary reads.
  claim if reached >= pass.goal { not result }

  if reached >= pass.goal { return false }

  // Otherwise its reads would add to those of the period's real passes.
  is_open = pass.number >= @oldest_open
  if is_open or pass.number <= @begun_before_cut {
    @recent[pass.progress.began.period % 2].remove(pass)
  }

  if is_open { @oldest_open = pass.number + 1 }
  is_open
}

// Forgets the blocks from `start` on.
pub fn Passes.forget(edit self, start: Size) {
  @oldest_open = @begun + 1
  @begun_before_cut = @begun
  for edit uncounted in @recent {
    cut_off(edit uncounted.first, start)
    cut_off(edit uncounted.second, start)
  }
}

fn cut_off(edit known: Pass?, start: Size) {
  if edit known is some(pass) { pass.progress.blocks = min(pass.progress.blocks, start) }
}

// Forgets every pass. Those that are under way will never be counted.
pub fn Passes.drop_all(edit self) { @take_over(Passes(), 0) }

// Drops the file's own passes, and remembers another file's as far as the block `end`.
pub fn Passes.take_over(edit self, other: Passes, end: Size) {
  @begun_before_save = @begun
  @recent = other.recent
  for edit uncounted in @recent {
    detach(edit uncounted.first)
    detach(edit uncounted.second)
  }

  @forget(end)
}

// Each file numbers its passes from 1, so no handle can carry this one on or break it off.
fn detach(edit known: Pass?) {
  if edit known is some(pass) { pass.number = 0 }
}

// Says whether a pass began before its file's last save, and so is never to be counted.
pub fn Passes.has_dropped(self, pass: Pass) -> Bool { pass.number <= @begun_before_save }

// Returns the latest period's passes that weren't counted.
pub fn Passes.uncounted(self) -> List<Progress> {
  [even, odd] = @recent
  latest = if odd.period > even.period { odd } else { even }
  [latest.first, latest.second].filter_map(pass => pass?.progress)
}
