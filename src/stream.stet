// Tells a sequential read from a random one.

import ./blocks { BlockSize, Span, touched }
import ./runs { Heat }

// The bytes that a read returned.
pub data ByteRange { offset: Size, size: Size } where size > 0

pub fn ByteRange.end(self) -> Int { @offset + @size }

// The blocks that a read counts toward, and whether it had to jump to the first of them.
pub data Visit { span: Span, is_jump: Bool }

// A jump is shared among all the blocks that were read, since the slow device is only spared it if
// all of them are promoted.
pub fn Visit.heat(self) -> Heat {
  random = if @is_jump { 1.0 / F64(@span.size()) } else { 0.0 }
  Heat { random, sequential: 1.0 - random }
}

// Reads through one handle that each carry on from the one before. `reached` is where the furthest
// of them ended.
pub data Series { last: ByteRange, reached: Int }

pub fn Series.new(first: ByteRange) -> Series { Series { last: first, reached: first.end() } }

// A read carries on if it moves forward without skipping a whole block. It may overlap earlier
// ones or lie inside them, as a parser's reads do.
pub fn Series.includes(self, bytes: ByteRange, block_size: BlockSize) -> Bool {
  // A read that starts later, and in or just after what's been read, is never taken for a jump.
  claim if @last.offset < bytes.offset <= @reached { result }

  // Going back, or reading the same bytes again, is never taken for a sequential read.
  claim if bytes.offset < @last.offset or bytes == @last { not result }

  (bytes.offset, bytes.size) > (@last.offset, @last.size)
    and bytes.offset / block_size <= @reached.ceil_div(block_size)
}

pub fn Series.after(self, bytes: ByteRange) -> Series {
  Series { last: bytes, reached: max(@reached, bytes.end()) }
}

// Says whether a read carries on from a file's last one, as a pass that reopens the file does. That
// may have been anyone's, so this one has to end later too.
pub fn ByteRange.continues(self, last: ByteRange, block_size: BlockSize) -> Bool {
  // A read that starts where the last one ended is never taken for a random one.
  claim if @offset == last.offset + last.size { result }

  // Reading the same bytes again is never taken for a sequential one.
  claim if self == last { not result }

  Series(last).includes(self, block_size) and @end() > last.end()
}

// Returns what a read counts as. If it carries on from reads that have reached some byte, only the
// blocks that it's the first to reach count, so a pass in tiny reads counts once for each block.
pub fn ByteRange.visit(self, reached: Int?, block_size: BlockSize) -> Visit? {
  claim if reached is some(end) and result is some(visit) {
    not visit.is_jump and visit.span.start * block_size >= end
  }

  span = touched(@offset, @size, block_size)
  if reached is some(end) {
    start = end.ceil_div(block_size)
    if start >= span.end { return none }
    return Visit { span: Span { start, end: span.end }, is_jump: false }
  }

  Visit { span, is_jump: true }
}
