// Keeps track of a device's free blocks.

import ./blocks { Span, are_apart, covers }

pub type FreeSpace { gaps: List<Span>, pub readonly available: Size }
  // The gaps are in order, and never touch.
  claim every j in 0..@gaps.size {
    every i in 0..j { @gaps[i].end < @gaps[j].start }
  }
  claim @available == @gaps.sum(gap => gap.size())

pub spec fn FreeSpace.is_free(self, block: Int) -> Bool { covers(@gaps, block) }

pub fn FreeSpace.new(blocks: Size) -> FreeSpace {
  claim every block: Int { result.is_free(block) == (0 <= block < blocks) }

  FreeSpace {
    gaps: if blocks > 0 { [Span { start: 0, end: blocks }] } else { [] },
    available: blocks,
  }
}

// Takes `wanted` blocks, in as few spans as it easily can. If the block `preferred` is the start of
// a gap, they begin there, so that a growing file stays in one piece.
pub fn FreeSpace.allocate(edit self, wanted: Size, preferred: Size? = none) -> List<Span> {
  require wanted <= @available

  // It gives out free blocks, each once, and just those stop being free.
  claim result.sum(span => span.size()) == wanted and @available == old @available - wanted
  claim are_apart(result)
  claim every block: Int {
    if covers(result, block) { (old self).is_free(block) }
  }

  claim every block: Int {
    @is_free(block) == ((old self).is_free(block) and not covers(result, block))
  }

  var spans = List<Span>(), left = wanted
  if left > 0 and preferred is some(block) {
    at = @gaps.partition_point(gap => gap.start < block)
    if @gaps.get(at)?.start == block {
      span = @take_from(at, left)
      spans.push(span)
      left -= span.size()
    }
  }

  // If no gap is large enough, the last ones are used up, since they're the cheapest to remove.
  fitting = @gaps.find_where(gap => gap.size() >= left)
  while left > 0 {
    invariant spans.sum(span => span.size()) + left == wanted and left >= 0
    invariant @available == old @available - wanted + left
    invariant every block: Int {
      @is_free(block) == ((old self).is_free(block) and not covers(spans, block))
    }

    span = @take_from(fitting else (@gaps.size - 1), left)
    prove every earlier in spans { earlier.end <= span.start or span.end <= earlier.start } by {
      prove not covers(spans, max(earlier.start, span.start))
        or not span.has(max(earlier.start, span.start))
    }

    spans.push(span)
    left -= span.size()
  }

  spans
}

fn FreeSpace.take_from(edit self, at: Int, at_most: Size) -> Span {
  claim result.size() <= at_most and @available == old @available - result.size()
  claim every block: Int {
    if result.has(block) { (old self).is_free(block) }
  }

  claim every block: Int {
    @is_free(block) == ((old self).is_free(block) and not result.has(block))
  }

  gap = @gaps[at]
  span = Span.of_size(gap.start, min(at_most, gap.size()))
  if span == gap { @gaps.remove(at) } else { @gaps[at].start = span.end }
  @available -= span.size()
  span
}

pub fn FreeSpace.release(edit self, span: Span) {
  claim @available == old @available + span.size()
  claim every block: Int {
    @is_free(block) == ((old self).is_free(block) or span.has(block))
  }

  // The gaps in first..last touch the span, and become one with it.
  first = @gaps.partition_point(gap => gap.end < span.start)
  last = @gaps.partition_point(gap => gap.start <= span.end)
  var joined = span
  for at, gap in @gaps[first..last] {
    invariant joined.start == if at == 0 { span.start } else { min(span.start, @gaps[first].start) }
    invariant joined.end
      == if at == 0 { span.end } else { max(span.end, @gaps[first + at - 1].end) }
    invariant joined.size() == span.size() + @gaps[first..first + at].sum(done => done.size())

    if gap.overlap(span) is not none { panic("a block was released twice") }
    joined = Span { start: min(joined.start, gap.start), end: max(joined.end, gap.end) }
  }

  @gaps.replace_range(first, last, [joined])
  @available += span.size()
}
