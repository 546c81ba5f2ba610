// Ranges of block numbers, and how bytes map onto them.

pub type BlockSize = Int where it >= 1

// The blocks from start up to, but not including, end. It's never empty.
pub data Span { start: Size, end: Size } where start < end

pub fn Span.size(self) -> Size { @end - @start }

pub spec fn Span.has(self, block: Int) -> Bool { @start <= block < @end }

pub spec fn covers(spans: [Span], block: Int) -> Bool {
  any span in spans { span.has(block) }
}

// No block is in two of the spans.
pub spec fn are_apart(spans: [Span]) -> Bool {
  every j in 0..spans.size {
    every i in 0..j {
      spans[i].end <= spans[j].start or spans[j].end <= spans[i].start
    }
  }
}

pub fn Span.of_size(start: Size, size: Size) -> Span { Span { start, end: start + size } }

// Returns the blocks that are in both spans, or none if there aren't any.
pub fn Span.overlap(self, other: Span) -> Span? {
  start = max(@start, other.start)
  end = min(@end, other.end)
  if start < end { Span { start, end } } else { none }
}

// Returns the blocks that come after all of another span, or none if there aren't any.
pub fn Span.after(self, other: Span) -> Span? {
  if other.end < @end { Span { start: max(@start, other.end), end: @end } } else { none }
}

// Returns the blocks that hold any of the `size` bytes at `offset`.
pub fn touched(offset: Size, size: Size, block_size: BlockSize) -> Span {
  require size > 0

  Span { start: offset / block_size, end: (offset + size).ceil_div(block_size) }
}
