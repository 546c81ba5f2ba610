// Keeps track of a device's free blocks. No call's time grows much with the number of gaps.

import sorted { SortedMap, SortedSet }
import ./blocks { Span, are_apart, covers }

pub type FreeSpace {
  gaps: SortedMap<Int, Span>,      // By their starts.
  by_size: SortedSet<(Int, Int)>,  // The size and the start of each gap.
  pub readonly available: Size,
}
  claim @gaps.is_valid()
  claim every entry in @gaps.entries() { entry.key == entry.value.start }

  // The gaps never touch.
  claim every a in @gaps.entries() {
    every b in @gaps.entries() { a.key >= b.key or a.value.end < b.key }
  }
  claim @available == @gaps.entries().sum(entry => entry.value.size())

pub spec fn FreeSpace.is_free(self, block: Int) -> Bool {
  any entry in @gaps.entries() { entry.value.has(block) }
}

pub fn FreeSpace.new(blocks: Size) -> FreeSpace {
  claim every block: Int { result.is_free(block) == (0 <= block < blocks) }

  var space = FreeSpace { gaps: SortedMap(), by_size: SortedSet(), available: 0 }
  if blocks > 0 { space.add(Span { start: 0, end: blocks }) }
  space
}

// Takes `wanted` blocks, in as few spans as it easily can. If the block `preferred` is the start of
// a gap, they begin there, so that a growing file stays in one piece.
pub fn FreeSpace.allocate(edit self, wanted: Size, preferred: Size? = none) -> List<Span> {
  require wanted <= @available

  // It gives out free blocks, each once, and just those stop being free.
  claim result.sum(span => span.size()) == wanted and @available == old @available - wanted
  claim are_apart(result)
  claim every block: Int {
    if covers(result, block) { (old self).is_free(block) }
  }

  claim every block: Int {
    @is_free(block) == ((old self).is_free(block) and not covers(result, block))
  }

  var spans = List<Span>(), left = wanted
  if left > 0 and preferred is some(block) and @gaps.has(block) {
    span = @take_from(block, left)
    spans.push(span)
    left -= span.size()
  }

  while left > 0 {
    invariant spans.sum(span => span.size()) + left == wanted and left >= 0
    invariant @available == old @available - wanted + left
    invariant every block: Int {
      @is_free(block) == ((old self).is_free(block) and not covers(spans, block))
    }

    span = @take_from(@best_gap(left), left)
    prove every earlier in spans { earlier.end <= span.start or span.end <= earlier.start } by {
      prove not covers(spans, max(earlier.start, span.start))
        or not span.has(max(earlier.start, span.start))
    }

    spans.push(span)
    left -= span.size()
  }

  spans
}

// Returns the start of the smallest gap that holds this many blocks, or else of the largest.
fn FreeSpace.best_gap(self, blocks: Size) -> Int {
  found =
    @by_size.iter().at_least((blocks, 0)).first() else @by_size.last() else panic("a block is free")
  found.1
}

fn FreeSpace.take_from(edit self, start: Int, at_most: Size) -> Span {
  claim result.size() <= at_most and @available == old @available - result.size()
  claim every block: Int {
    if result.has(block) { (old self).is_free(block) }
  }

  claim every block: Int {
    @is_free(block) == ((old self).is_free(block) and not result.has(block))
  }

  gap = @remove(start)
  span = Span.of_size(gap.start, min(at_most, gap.size()))
  if gap.after(span) is some(rest) { @add(rest) }
  span
}

// Takes just these blocks, which have to be free.
pub fn FreeSpace.reserve(edit self, span: Span) {
  claim every block: Int {
    if span.has(block) { (old self).is_free(block) }
  }

  claim every block: Int {
    @is_free(block) == ((old self).is_free(block) and not span.has(block))
  }

  gap = @last_before(span.end) else panic("the blocks are free")
  if span.start < gap.start or gap.end < span.end { panic("a block was taken twice") }

  _ = @remove(gap.start)
  if gap.start < span.start { @add(Span { start: gap.start, end: span.start }) }
  if gap.after(span) is some(rest) { @add(rest) }
}

pub fn FreeSpace.release(edit self, span: Span) {
  claim @available == old @available + span.size()
  claim every block: Int {
    @is_free(block) == ((old self).is_free(block) or span.has(block))
  }

  // The gaps that touch the span become one with it.
  var joined = span
  if @last_before(span.end) is some(gap) {
    if gap.end > span.start { panic("a block was released twice") }
    if gap.end == span.start { joined.start = @remove(gap.start).start }
  }

  if @gaps.has(span.end) { joined.end = @remove(span.end).end }
  @add(joined)
}

// Returns the last gap that starts before a block.
fn FreeSpace.last_before(self, block: Int) -> Span? {
  claim if result is some(gap) { gap.start < block and @gaps.get(gap.start) == gap }
  claim every entry in @gaps.entries() {
    if entry.key < block { result is some(gap) and entry.key <= gap.start }
  }

  var before = @gaps.iter().less_than(block).descending()
  before.next()?.value
}

// No gap overlaps or touches the span.
spec fn FreeSpace.is_clear_of(self, span: Span) -> Bool {
  every entry in @gaps.entries() { entry.value.end < span.start or span.end < entry.key }
}

fn FreeSpace.add(edit self, gap: Span) {
  proved require @is_clear_of(gap)

  claim @available == old @available + gap.size()
  claim every block: Int {
    @is_free(block) == ((old self).is_free(block) or gap.has(block))
  }

  _ = @gaps.put(gap.start, gap)
  _ = @by_size.add((gap.size(), gap.start))
  @available += gap.size()
}

fn FreeSpace.remove(edit self, start: Int) -> Span {
  claim (old @gaps).get(start) == result and result.start == start and @is_clear_of(result)
  claim @available == old @available - result.size()
  claim every entry in @gaps.entries() { (old @gaps).entries().has(entry) }
  claim every block: Int {
    (old self).is_free(block) == (@is_free(block) or result.has(block))
  }

  gap = @gaps.remove(start) else panic("a gap starts there")
  _ = @by_size.remove((gap.size(), start))
  @available -= gap.size()
  gap
}
