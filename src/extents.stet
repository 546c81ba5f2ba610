// Says where on a device a file's blocks are. A change takes about as long wherever it's made, and
// however many extents the file has.

import sorted { SortedMap }
import ./blocks { Span, are_apart, covers }

// Blocks of a file that lie side by side on a device, from the block `address` on. An extent is
// dirty if it may hold newer bytes than the other device does.
pub data Extent { span: Span, address: Size, is_dirty: Bool = false }

pub fn Extent.on_device(self) -> Span { Span.of_size(@address, @span.size()) }

pub fn Extent.address_of(self, block: Size) -> Size { @address + (block - @span.start) }

fn Extent.part(self, start: Size, end: Size) -> Extent {
  Extent { ..self, span: Span { start, end }, address: @address_of(start) }
}

fn Extent.is_continued_by(self, next: Extent) -> Bool {
  @span.end == next.span.start and @on_device().end == next.address and @is_dirty == next.is_dirty
}

// Where one block of a file is. Its address is -1 if it's not on the device.
pub spec data Slot { address: Int, is_dirty: Bool }

pub spec fn Extent.slot(self, block: Int) -> Slot {
  Slot { address: @address + (block - @span.start), is_dirty: @is_dirty }
}

pub spec fn Extent.lies_on(self, address: Int) -> Bool {
  @address <= address < @address + @span.size()
}

pub spec fn lie_on(extents: [Extent], address: Int) -> Bool {
  any extent in extents { extent.lies_on(address) }
}

pub spec fn is_in_order(extents: [Extent]) -> Bool {
  every j in 0..extents.size {
    every i in 0..j { extents[i].span.end <= extents[j].span.start }
  }
}

pub type ExtentMap { by_end: SortedMap<Int, Extent> }
  claim @by_end.is_valid()
  claim every entry in @by_end.entries() { entry.key == entry.value.span.end }

  // The extents never overlap.
  claim every a in @by_end.entries() {
    every b in @by_end.entries() { a.key >= b.key or a.key <= b.value.span.start }
  }

pub spec fn ExtentMap.slot(self, block: Int) -> Slot { slot_in(@by_end.entries(), block) }

pub spec fn ExtentMap.address(self, block: Int) -> Int { @slot(block).address }

pub spec fn ExtentMap.has(self, block: Int) -> Bool { @slot(block).address >= 0 }

spec fn slot_in(entries: [sorted.Entry<Int, Extent>], block: Int) -> Slot {
  opaque

  claim result.address >= -1
  claim (result.address >= 0) == any entry in entries { entry.value.span.has(block) }
  claim if result.address < 0 { not result.is_dirty }
  claim if result.address >= 0 {
    any entry in entries {
      entry.value.span.has(block) and result == entry.value.slot(block)
    }
  }

  match entries.first_where(entry => entry.value.span.has(block)) {
    some(entry) => entry.value.slot(block)
    none => Slot { address: -1, is_dirty: false }
  }
}

// It's the whole of one of the map's extents, and so says where its blocks are.
pub spec fn ExtentMap.holds(self, extent: Extent) -> Bool {
  @by_end.get(extent.span.end) == extent and every block: Int {
    if extent.span.has(block) { @slot(block) == extent.slot(block) }
  }
}

// These are the parts of the map's extents that lie in a span, and all of them.
pub spec fn ExtentMap.is_cut_into(self, parts: [Extent], span: Span) -> Bool {
  is_in_order(parts)
    and (every part in parts { span.start <= part.span.start and part.span.end <= span.end })
    and (every part in parts {
      every block: Int {
        if part.span.has(block) { @slot(block) == part.slot(block) }
      }
    })
    and (every block: Int {
      if span.has(block) and @has(block) {
        any part in parts { part.span.has(block) }
      }
    })
}

pub fn ExtentMap.new() -> ExtentMap {
  claim every block: Int { not result.has(block) }

  ExtentMap { by_end: SortedMap() }
}

// Returns all the extents, in order.
pub fn ExtentMap.extents(self) -> List<Extent> {
  claim every extent in result { @holds(extent) }
  claim every block: Int {
    @has(block) == any extent in result { extent.span.has(block) }
  }

  @by_end.values()
}

pub fn ExtentMap.last(self) -> Extent? { @by_end.last()?.value }

// Returns the extent that holds a block, or else the first one after it.
pub fn ExtentMap.at_or_after(self, block: Size) -> Extent? {
  claim if result is some(extent) { block < extent.span.end and @holds(extent) }
  claim every other: Int {
    if other >= block and @has(other) { result is some(extent) and extent.span.start <= other }
  }

  var after = @by_end.iter().greater_than(block)
  after.next()?.value
}

// Returns the parts of the extents that lie in a span.
pub fn ExtentMap.within(self, span: Span) -> List<Extent> {
  claim @is_cut_into(result, span)

  @overlapping(span).map(extent => {
    extent.part(max(extent.span.start, span.start), min(extent.span.end, span.end))
  })
}

// Returns the whole of each extent that overlaps a span.
pub fn ExtentMap.overlapping(self, span: Span) -> List<Extent> {
  claim is_in_order(result)
  claim every extent in result {
    @holds(extent) and span.start < extent.span.end and extent.span.start < span.end
  }

  claim every block: Int {
    if span.has(block) and @has(block) {
      any extent in result { extent.span.has(block) }
    }
  }

  var found = List<Extent>()
  after = @by_end.iter().greater_than(span.start)
  for entry in after {
    invariant _rest.entries() == after.entries()[found.size..]

    if entry.value.span.start >= span.end { break }
    found.push(entry.value)
  }

  found
}

// Returns the blocks of the file that are in the map, in as few spans as possible.
pub fn ExtentMap.spans(self) -> List<Span> {
  claim every block: Int { covers(result, block) == @has(block) }

  extents = @extents()
  var spans = List<Span>()
  for at, extent in extents {
    invariant every block: Int {
      covers(spans, block) == any done in extents[..at] { done.span.has(block) }
    }

    if edit spans.last() is some(last) and last.end == extent.span.start {
      last.end = extent.span.end
    } else {
      spans.push(extent.span)
    }
  }

  spans
}

// Adds an extent for blocks that don't have one.
pub fn ExtentMap.insert(edit self, extent: Extent) {
  claim every block: Int {
    if extent.span.has(block) { not (old self).has(block) }
  }

  claim every block: Int {
    @slot(block) == if extent.span.has(block) { extent.slot(block) } else { (old self).slot(block) }
  }

  if @at_or_after(extent.span.start) is some(next) and next.span.start < extent.span.end {
    panic("a block was given two places on one device")
  }

  if @by_end.get(extent.span.start) is some(before) and before.is_continued_by(extent) {
    @take_out(before)
    @add(Extent { ..before, span: Span { start: before.span.start, end: extent.span.end } })
  } else {
    @add(extent)
  }
}

pub spec fn ExtentMap.has_inserted(
  self,
  before: ExtentMap,
  extent: Extent,
  is_wanted: [Bool],
) -> Bool {
  every block: Int {
    i = block - extent.span.start
    @slot(block)
      == if 0 <= i < is_wanted.size and is_wanted[i] {
        extent.slot(block)
      } else {
        before.slot(block)
      }
  }
}

// Adds the blocks of an extent that are wanted.
pub fn ExtentMap.insert_where(edit self, extent: Extent, is_wanted: [Bool]) {
  require is_wanted.size == extent.span.size()

  claim @has_inserted(old self, extent, is_wanted)

  var done = 0
  while done < is_wanted.size {
    // The wanted blocks so far are in the map, and nothing else in it has changed.
    invariant @has_inserted(old self, extent, is_wanted[..done])

    size = is_wanted[done..].find(not is_wanted[done]) else (is_wanted.size - done)
    start = extent.span.start + done
    if is_wanted[done] { @insert(extent.part(start, start + size)) }
    done += size
  }
}

// The blocks from start to end are new, and each has an address of its own among the places.
pub spec fn ExtentMap.has_gained(
  self,
  before: ExtentMap,
  start: Int,
  end: Int,
  places: [Span],
) -> Bool {
  (every block: Int {
    if start <= block < end {
      not before.has(block) and covers(places, @address(block)) and not @slot(block).is_dirty
    } else {
      @slot(block) == before.slot(block)
    }
  })
    and (every a: Int {
      every b: Int {
        if start <= a < b < end { @address(a) != @address(b) }
      }
    })
}

// Maps the file's blocks from `start` on to these spans of the device, in order.
pub fn ExtentMap.insert_all(edit self, start: Size, places: [Span]) {
  proved require are_apart(places)

  spec end = start + places.sum(place => place.size())
  claim @has_gained(old self, start, end, places)

  var next = start
  for at, place in places {
    invariant next == start + places[..at].sum(done => done.size()) and next >= start
    invariant @has_gained(old self, start, next, places[..at])

    @insert(Extent { span: Span.of_size(next, place.size()), address: place.start })
    next += place.size()
  }
}

// Takes a span out of the map, and returns the parts that lay in it.
pub fn ExtentMap.remove(edit self, span: Span) -> List<Extent> {
  claim (old self).is_cut_into(result, span)
  claim every block: Int {
    if span.has(block) { not @has(block) } else { @slot(block) == (old self).slot(block) }
  }

  removed = @within(span)
  touched = @overlapping(span)
  for at, extent in reverse touched {
    invariant every waiting in touched[..at] { @holds(waiting) }
    invariant every block: Int {
      if span.has(block) and at < touched.size and block >= touched[at].span.start {
        not @has(block)
      } else {
        @slot(block) == (old self).slot(block)
      }
    }

    @take_out(extent)
    if extent.span.start < span.start { @add(extent.part(extent.span.start, span.start)) }
    if extent.span.end > span.end { @add(extent.part(span.end, extent.span.end)) }
  }

  removed
}

// Marks the whole of each extent that the span touches, so that writes never fragment the map.
pub fn ExtentMap.mark_dirty(edit self, span: Span) {
  claim every block: Int { @address(block) == (old self).address(block) }
  claim every block: Int {
    if (old self).slot(block).is_dirty or (span.has(block) and @has(block)) {
      @slot(block).is_dirty
    }
  }

  var next = span.start
  while next < span.end and @at_or_after(next) is some(extent) and extent.span.start < span.end {
    invariant every block: Int {
      if (old self).slot(block).is_dirty or (span.start <= block < next and @has(block)) {
        @slot(block).is_dirty
      }
    }

    if not extent.is_dirty {
      @take_out(extent)
      @add(Extent { ..extent, is_dirty: true })
    }

    next = extent.span.end
  }
}

fn ExtentMap.add(edit self, extent: Extent) {
  proved require every block: Int {
    if extent.span.has(block) { not @has(block) }
  }

  claim every end: Int {
    end == extent.span.end or @by_end.get(end) == (old @by_end).get(end)
  }

  claim every block: Int {
    @slot(block) == if extent.span.has(block) { extent.slot(block) } else { (old self).slot(block) }
  }

  prove every entry in @by_end.entries() {
    entry.key <= extent.span.start or extent.span.end <= entry.value.span.start
  } by {
    spec block = max(entry.value.span.start, extent.span.start)
    prove not extent.span.has(block) or not @has(block)
  }

  _ = @by_end.put(extent.span.end, extent)
}

fn ExtentMap.take_out(edit self, extent: Extent) {
  proved require @holds(extent)

  claim every end: Int {
    end == extent.span.end or @by_end.get(end) == (old @by_end).get(end)
  }

  claim every block: Int {
    if extent.span.has(block) { not @has(block) } else { @slot(block) == (old self).slot(block) }
  }

  _ = @by_end.remove(extent.span.end)
}
