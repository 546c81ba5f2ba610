// Says where on a device a file's blocks are.

import ./blocks { Span, are_apart, covers }

// Blocks of a file that lie side by side on a device, from the block `address` on. An extent is
// dirty if it may hold newer bytes than the other device does.
pub data Extent { span: Span, address: Size, is_dirty: Bool = false }

pub fn Extent.on_device(self) -> Span { Span.of_size(@address, @span.size()) }

pub fn Extent.address_of(self, block: Size) -> Size { @address + (block - @span.start) }

fn Extent.part(self, start: Size, end: Size) -> Extent {
  Extent { ..self, span: Span { start, end }, address: @address_of(start) }
}

fn Extent.is_continued_by(self, next: Extent) -> Bool {
  @span.end == next.span.start and @on_device().end == next.address and @is_dirty == next.is_dirty
}

// Where one block of a file is. Its address is -1 if it's not on the device.
pub spec data Slot { address: Int, is_dirty: Bool }

pub spec fn Extent.slot(self, block: Int) -> Slot {
  Slot { address: @address + (block - @span.start), is_dirty: @is_dirty }
}

pub spec fn Extent.lies_on(self, address: Int) -> Bool {
  @address <= address < @address + @span.size()
}

pub spec fn lie_on(extents: [Extent], address: Int) -> Bool {
  any extent in extents { extent.lies_on(address) }
}

pub spec fn is_in_order(extents: [Extent]) -> Bool {
  every j in 0..extents.size {
    every i in 0..j { extents[i].span.end <= extents[j].span.start }
  }
}

pub type ExtentMap { pub readonly extents: List<Extent> }
  claim is_in_order(@extents)

pub spec fn ExtentMap.slot(self, block: Int) -> Slot { slot_in(@extents, block) }

pub spec fn ExtentMap.address(self, block: Int) -> Int { @slot(block).address }

pub spec fn ExtentMap.has(self, block: Int) -> Bool { @slot(block).address >= 0 }

pub spec fn slot_in(extents: [Extent], block: Int) -> Slot {
  opaque

  claim result.address >= -1
  claim (result.address >= 0) == any extent in extents { extent.span.has(block) }
  claim if result.address < 0 { not result.is_dirty }
  claim if result.address >= 0 {
    any extent in extents { extent.span.has(block) and result == extent.slot(block) }
  }

  match extents.first_where(extent => extent.span.has(block)) {
    some(extent) => extent.slot(block)
    none => Slot { address: -1, is_dirty: false }
  }
}

// These are the parts of the map's extents that lie in a span, and all of them.
pub spec fn ExtentMap.is_cut_into(self, parts: [Extent], span: Span) -> Bool {
  is_in_order(parts)
    and (every part in parts { span.start <= part.span.start and part.span.end <= span.end })
    and (every part in parts {
      every block: Int {
        if part.span.has(block) { @slot(block) == part.slot(block) }
      }
    })
    and (every block: Int {
      if span.has(block) and @has(block) {
        any part in parts { part.span.has(block) }
      }
    })
}

pub fn ExtentMap.new() -> ExtentMap {
  claim every block: Int { not result.has(block) }

  ExtentMap { extents: [] }
}

// Returns the extent that holds a block, or else the first one after it.
pub fn ExtentMap.at_or_after(self, block: Size) -> Extent? {
  claim if result is some(extent) { block < extent.span.end }
  claim if result is some(extent) {
    every other: Int {
      if extent.span.has(other) { @slot(other) == extent.slot(other) }
    }
  }

  claim every other: Int {
    if other >= block and @has(other) { result is some(extent) and extent.span.start <= other }
  }

  try @extents.get(@position(block))
}

// Returns the parts of the extents that lie in a span.
pub fn ExtentMap.within(self, span: Span) -> List<Extent> {
  claim @is_cut_into(result, span)

  (first, last) = @positions(span)
  @extents[first..last].map(extent => {
    extent.part(max(extent.span.start, span.start), min(extent.span.end, span.end))
  })
}

// Returns the whole of each extent that overlaps a span.
pub fn ExtentMap.overlapping(self, span: Span) -> [Extent] {
  (first, last) = @positions(span)
  @extents[first..last]
}

// Returns the blocks of the file that are in the map, in as few spans as possible.
pub fn ExtentMap.spans(self) -> List<Span> {
  claim every block: Int { covers(result, block) == @has(block) }

  var spans = List<Span>()
  for at, extent in @extents {
    invariant every block: Int {
      covers(spans, block) == any done in @extents[..at] { done.span.has(block) }
    }

    if edit spans.last() is some(last) and last.end == extent.span.start {
      last.end = extent.span.end
    } else {
      spans.push(extent.span)
    }
  }

  spans
}

// Adds an extent for blocks that don't have one.
fn ExtentMap.insert(edit self, extent: Extent) {
  claim every block: Int {
    if extent.span.has(block) { not (old self).has(block) }
  }

  claim every block: Int {
    @slot(block) == if extent.span.has(block) { extent.slot(block) } else { (old self).slot(block) }
  }

  (at, last) = @positions(extent.span)
  if at != last { panic("a block was given two places on one device") }

  if at > 0 and @extents[at - 1].is_continued_by(extent) {
    @extents[at - 1].span.end = extent.span.end
  } else {
    @extents.insert(at, extent)
  }
}

// The blocks from start to end are new, and each has an address of its own among the places.
pub spec fn ExtentMap.has_gained(
  self,
  before: ExtentMap,
  start: Int,
  end: Int,
  places: [Span],
) -> Bool {
  (every block: Int {
    if start <= block < end {
      not before.has(block) and covers(places, @address(block)) and not @slot(block).is_dirty
    } else {
      @slot(block) == before.slot(block)
    }
  })
    and (every a: Int {
      every b: Int {
        if start <= a < b < end { @address(a) != @address(b) }
      }
    })
}

// Maps the file's blocks from `start` on to these spans of the device, in order.
pub fn ExtentMap.insert_all(edit self, start: Size, places: [Span]) {
  proved require are_apart(places)

  spec end = start + places.sum(place => place.size())
  claim @has_gained(old self, start, end, places)

  var next = start
  for at, place in places {
    invariant next == start + places[..at].sum(done => done.size()) and next >= start
    invariant @has_gained(old self, start, next, places[..at])

    @insert(Extent { span: Span.of_size(next, place.size()), address: place.start })
    next += place.size()
  }
}

// Takes a span out of the map, and returns the parts that lay in it.
pub fn ExtentMap.remove(edit self, span: Span) -> List<Extent> {
  claim (old self).is_cut_into(result, span)
  claim every block: Int {
    if span.has(block) { not @has(block) } else { @slot(block) == (old self).slot(block) }
  }

  (first, last) = @positions(span)
  removed = @within(span)
  var kept = List<Extent>()
  for at, extent in @extents[first..last] {
    invariant is_in_order(kept)
    invariant every part in kept { part.span.end <= span.start or span.end <= part.span.start }
    invariant every part in kept {
      @extents[first].span.start <= part.span.start
        and at > 0
        and part.span.end <= @extents[first + at - 1].span.end
    }

    invariant every part in kept {
      every block: Int {
        if part.span.has(block) { @slot(block) == part.slot(block) }
      }
    }

    invariant every block: Int {
      if not span.has(block)
          and (any done in @extents[first..first + at] { done.span.has(block) }) {
        any part in kept { part.span.has(block) }
      }
    }

    if extent.span.start < span.start { kept.push(extent.part(extent.span.start, span.start)) }
    if extent.span.end > span.end { kept.push(extent.part(span.end, extent.span.end)) }
  }

  @extents.replace_range(first, last, kept)
  removed
}

// Marks the whole of each extent that the span touches, so that writes never fragment the map.
pub fn ExtentMap.mark_dirty(edit self, span: Span) {
  claim every block: Int { @address(block) == (old self).address(block) }
  claim every block: Int {
    if (old self).slot(block).is_dirty or (span.has(block) and @has(block)) {
      @slot(block).is_dirty
    }
  }

  (first, last) = @positions(span)
  for edit extent in @extents[first..last] { extent.is_dirty = true }
}

fn ExtentMap.position(self, block: Size) -> Int {
  claim 0 <= result <= @extents.size
  claim every i, extent in @extents { (i < result) == (extent.span.end <= block) }

  @extents.partition_point(extent => extent.span.end <= block)
}

// Returns the range of positions of the extents that overlap a span.
fn ExtentMap.positions(self, span: Span) -> (Int, Int) {
  claim 0 <= result.0 <= result.1 <= @extents.size
  claim every i, extent in @extents { (i < result.0) == (extent.span.end <= span.start) }
  claim every i, extent in @extents { (i < result.1) == (extent.span.start < span.end) }

  (@position(span.start), @extents.partition_point(extent => extent.span.start < span.end))
}
