// Follows handles that read a file in order from its first byte.
//
// The first pass to reach a block in each period isn't counted, so a backup leaves no heat records
// at all. Later ones go to that period's tally. Until a handle breaks off there's no telling its
// reads from a pass's, so only then are they counted as ordinary reads.

import ./blocks { BlockSize, Span }
import ./periods { Time }
import ./stream { ByteRange, Visit }

// How many blocks a pass has read in all, and how many of them with the jump that began it.
pub data Progress { began: Time, by_jump: Size = 0, blocks: Size = 0 }

pub fn Progress.visits(self) -> List<Visit> {
  var found = List<Visit>()
  jumped = min(@by_jump, @blocks)
  if jumped > 0 {
    found.push(Visit { span: Span { start: 0, end: jumped }, is_jump: true })
  }

  if jumped < @blocks {
    found.push(Visit { span: Span { start: jumped, end: @blocks }, is_jump: false })
  }

  found
}

// It's complete once it has read as many bytes as its file had when it began.
pub type Pass { number: Int, goal: Size, pub readonly progress: Progress }

// Says whether a read belongs to the pass, given the handle's read before it.
pub fn Pass.includes(
  self,
  bytes: ByteRange,
  last: ByteRange,
  now: Time,
  block_size: BlockSize,
) -> Bool {
  // A pass can take as long as it likes.
  claim if bytes.offset == last.offset + last.size { result }

  bytes.continues(last, block_size) and (bytes.offset > 0 or now.period == @progress.began.period)
}

// What a file remembers of its passes. It's the same size however the file is read.
pub type Passes {
  furthest: [Progress; 2] = [Progress { began: Time {} }; 2],  // In an even period and an odd one.
  begun: Int = 0,

  // Passes with lower numbers can't become ordinary reads. So one isn't counted twice through a
  // copy of its handle, or for blocks that have been cut off.
  oldest_open: Int = 0,
}

pub fn Passes.new() -> Passes { Passes {} }

pub fn Passes.begin(edit self, now: Time, file_size: Size) -> Pass {
  @begun += 1
  Pass { number: @begun, goal: file_size, progress: Progress { began: now } }
}

// Moves a pass on, and returns what's to be counted of its read.
pub fn Passes.advance(edit self, edit pass: Pass, visit: Visit) -> Visit? {
  // A block only counts if a pass that began in the same period has already reached it.
  claim if result is some(counted) {
    any earlier in old @furthest {
      earlier.began.period == pass.progress.began.period and counted.span.end <= earlier.blocks
    }
  }

  pass.progress.blocks = visit.span.end
  if visit.is_jump { pass.progress.by_jump = visit.span.end }

  period = pass.progress.began.period
  edit furthest = @furthest[period % 2]
  if furthest.began.period > period { return none }

  reached = if furthest.began.period == period { furthest.blocks } else { 0 }
  if visit.span.end > reached { furthest = pass.progress }
  if visit.span.start >= reached { return none }
  Visit { ..visit, span: Span { start: visit.span.start, end: min(visit.span.end, reached) } }
}

// Ends a pass whose handle has gone elsewhere. Returns true if it broke off before the file's end,
// so that its reads are now to be counted as ordinary ones.
pub fn Passes.break_off(edit self, pass: Pass, last: ByteRange) -> Bool {
  // A complete pass is never taken for ordinary reads.
  claim if last.offset + last.size >= pass.goal { not result }

  if last.offset + last.size >= pass.goal or pass.number < @oldest_open { return false }
  @oldest_open = pass.number + 1

  // Otherwise a backup that comes next would be taken for a second pass.
  edit furthest = @furthest[pass.progress.began.period % 2]
  if furthest == pass.progress { furthest.blocks = 0 }
  true
}

// Forgets the blocks from `start` on.
pub fn Passes.forget(edit self, start: Size) {
  @oldest_open = @begun + 1
  for edit furthest in @furthest { furthest.blocks = min(furthest.blocks, start) }
}

// Returns the latest of the passes that weren't counted.
pub fn Passes.uncounted(self) -> Progress {
  [even, odd] = @furthest
  if odd.began.period > even.began.period { odd } else { even }
}
