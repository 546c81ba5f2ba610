// Tells a sequential read from a random one.

import ./blocks { BlockSize, Span, touched }
import ./runs { Heat }

// The bytes that a read returned.
pub data ByteRange { offset: Size, size: Size } where size > 0

fn ByteRange.end(self) -> Int { @offset + @size }

// The blocks that a read counts toward, and whether it had to jump to the first of them.
pub data Visit { span: Span, is_jump: Bool }

// A jump is shared among all the blocks that were read, since the slow device is only spared it if
// all of them are promoted.
pub fn Visit.heat(self) -> Heat {
  random = if @is_jump { 1.0 / F64(@span.size()) } else { 0.0 }
  Heat { random, sequential: 1.0 - random }
}

// A read continues another if it moves forward without skipping a whole block. It may overlap the
// other, as a parser's reads do.
pub fn ByteRange.continues(self, last: ByteRange, block_size: BlockSize) -> Bool {
  // A read that starts where the last one ended is never taken for a random one.
  claim if @offset == last.offset + last.size { result }

  // Reading the same bytes again is never taken for a sequential one.
  claim if self == last { not result }

  @offset >= last.offset
    and @end() > last.end()
    and @offset / block_size <= last.end().ceil_div(block_size)
}

// Returns the read that this one should be compared with. A handle's own last read comes first, so
// that other readers can't break up its pass. The file's is for a pass that reopens the file.
pub fn ByteRange.predecessor(
  self,
  by_handle: ByteRange?,
  in_file: ByteRange?,
  block_size: BlockSize,
) -> ByteRange? {
  if by_handle is some(last) and @continues(last, block_size) { by_handle } else { in_file }
}

// Returns what a read counts as, given the one before it. If it continues that one, only the blocks
// that it's the first to reach count, so a pass in tiny reads still counts once for each block.
pub fn ByteRange.visit(self, last: ByteRange?, block_size: BlockSize) -> Visit? {
  claim if last is some(before)
      and @offset == before.offset + before.size
      and result is some(visit) {
    not visit.is_jump and visit.span.start * block_size >= @offset
  }

  span = touched(@offset, @size, block_size)
  if last is some(before) and @continues(before, block_size) {
    start = before.end().ceil_div(block_size)
    if start >= span.end { return none }
    return Visit { span: Span { start, end: span.end }, is_jump: false }
  }

  Visit { span, is_jump: true }
}
