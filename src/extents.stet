// Says where on a device a file's blocks are.

import ./blocks { Span }

// Blocks of a file that lie side by side on a device, from the block `address` on. An extent is
// dirty if it may hold newer bytes than the other device does.
pub data Extent { span: Span, address: Size, is_dirty: Bool = false }

pub fn Extent.on_device(self) -> Span { Span.of_size(@address, @span.size()) }

pub fn Extent.address_of(self, block: Size) -> Size { @address + (block - @span.start) }

fn Extent.part(self, start: Size, end: Size) -> Extent {
  Extent { ..self, span: Span { start, end }, address: @address_of(start) }
}

fn Extent.is_continued_by(self, next: Extent) -> Bool {
  @span.end == next.span.start and @on_device().end == next.address and @is_dirty == next.is_dirty
}

// The extents are in the file's order, and don't overlap.
pub type ExtentMap { pub readonly extents: List<Extent> }

pub fn ExtentMap.new() -> ExtentMap { ExtentMap { extents: [] } }

// Returns the extent that holds a block, or else the first one after it.
pub fn ExtentMap.at_or_after(self, block: Size) -> Extent? { try @extents.get(@position(block)) }

// Returns the parts of the extents that lie in a span.
pub fn ExtentMap.within(self, span: Span) -> List<Extent> {
  (first, last) = @positions(span)
  @extents[first..last].map(extent => {
    extent.part(max(extent.span.start, span.start), min(extent.span.end, span.end))
  })
}

// Returns the blocks of the file that are in the map, in as few spans as possible.
pub fn ExtentMap.spans(self) -> List<Span> {
  var spans = List<Span>()
  for extent in @extents {
    if edit spans.last() is some(last) and last.end == extent.span.start {
      last.end = extent.span.end
    } else {
      spans.push(extent.span)
    }
  }

  spans
}

// Adds an extent for blocks that don't have one.
fn ExtentMap.insert(edit self, extent: Extent) {
  (at, last) = @positions(extent.span)
  if at != last { panic("a block was given two places on one device") }

  if at > 0 and @extents[at - 1].is_continued_by(extent) {
    @extents[at - 1].span.end = extent.span.end
  } else {
    @extents.insert(at, extent)
  }
}

// Maps the file's blocks from `start` on to these spans of the device, in order.
pub fn ExtentMap.insert_all(edit self, start: Size, places: [Span]) {
  var next = start
  for place in places {
    @insert(Extent { span: Span.of_size(next, place.size()), address: place.start })
    next += place.size()
  }
}

// Takes a span out of the map, and returns the parts that lay in it.
pub fn ExtentMap.remove(edit self, span: Span) -> List<Extent> {
  (first, last) = @positions(span)
  removed = @within(span)
  var kept = List<Extent>()
  for extent in @extents[first..last] {
    if extent.span.start < span.start { kept.push(extent.part(extent.span.start, span.start)) }
    if extent.span.end > span.end { kept.push(extent.part(span.end, extent.span.end)) }
  }

  @extents.replace_range(first, last, kept)
  removed
}

// Marks the whole of each extent that the span touches, so that writes never fragment the map.
pub fn ExtentMap.mark_dirty(edit self, span: Span) {
  (first, last) = @positions(span)
  for edit extent in @extents[first..last] { extent.is_dirty = true }
}

fn ExtentMap.position(self, block: Size) -> Int {
  @extents.partition_point(extent => extent.span.end <= block)
}

// Returns the range of positions of the extents that overlap a span.
fn ExtentMap.positions(self, span: Span) -> (Int, Int) {
  (@position(span.start), @extents.partition_point(extent => extent.span.start < span.end))
}
