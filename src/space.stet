// Keeps track of a device's free blocks.

import ./blocks { Span }

pub type FreeSpace {
  gaps: List<Span>,  // In order, and never touching.
  pub readonly available: Size,
}

pub fn FreeSpace.new(blocks: Size) -> FreeSpace {
  FreeSpace {
    gaps: if blocks > 0 { [Span { start: 0, end: blocks }] } else { [] },
    available: blocks,
  }
}

// Takes `wanted` blocks, in as few spans as it easily can. If the block `preferred` is the start of
// a gap, they begin there, so that a growing file stays in one piece.
pub fn FreeSpace.allocate(edit self, wanted: Size, preferred: Size? = none) -> List<Span> {
  require wanted <= @available

  var spans = List<Span>(), left = wanted
  if left > 0 and preferred is some(block) {
    at = @gaps.partition_point(gap => gap.start < block)
    if @gaps.get(at)?.start == block {
      span = @take_from(at, left)
      spans.push(span)
      left -= span.size()
    }
  }

  // If no gap is large enough, the last ones are used up, since they're the cheapest to remove.
  fitting = @gaps.find_where(gap => gap.size() >= left)
  while left > 0 {
    span = @take_from(fitting else (@gaps.size - 1), left)
    spans.push(span)
    left -= span.size()
  }

  spans
}

fn FreeSpace.take_from(edit self, at: Int, at_most: Size) -> Span {
  gap = @gaps[at]
  span = Span.of_size(gap.start, min(at_most, gap.size()))
  if span == gap { @gaps.remove(at) } else { @gaps[at].start = span.end }
  @available -= span.size()
  span
}

pub fn FreeSpace.release(edit self, span: Span) {
  // The gaps in first..last touch the span, and become one with it.
  first = @gaps.partition_point(gap => gap.end < span.start)
  last = @gaps.partition_point(gap => gap.start <= span.end)
  var joined = span
  for gap in @gaps[first..last] {
    if gap.overlap(span) is not none { panic("a block was released twice") }
    joined = Span { start: min(joined.start, gap.start), end: max(joined.end, gap.end) }
  }

  @gaps.replace_range(first, last, [joined])
  @available += span.size()
}
