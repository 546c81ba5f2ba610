// Keeps the bytes of files on the devices. It knows nothing of names or of heat.
//
// Every block has a home on the slow device. A promoted block is on the fast device too, and all of
// its reads and writes go there. A block's copy and its change of place happen in one call, so
// there's never a moment when a write could go to a place that's about to be abandoned.

part ownership, contents, inheritance

import ./blocks { BlockSize, Span, covers, touched }
import ./device { Device }
import ./extents { Extent, ExtentMap, lie_on }
import ./space { FreeSpace }

// Where one file's bytes are. The bytes of its last block that are past its end are always zeros.
pub type Layout {
  pub readonly size: Size = 0,  // in bytes
  pub readonly home: ExtentMap = ExtentMap(),
  pub readonly promoted: ExtentMap = ExtentMap(),
}

pub fn Layout.new() -> Layout {
  claim result.size == 0
  claim every block: Int {
    not result.home.has(block) and not result.promoted.has(block)
  }

  Layout {}
}

pub type Storage {
  pub readonly block_size: BlockSize,
  pub readonly fast: Device,
  pub readonly slow: Device,
  pub readonly fast_space: FreeSpace,
  pub readonly slow_space: FreeSpace,
}
  claim @fast.block_size == @block_size and @slow.block_size == @block_size

  // A free block of the slow device reads as zeros, so no file sees what another left there.
  claim every address: Int, at: Int {
    if @slow_space.is_free(address) { @slow.byte(address, at) == 0 }
  }

pub fn Storage.new(take fast: Device, take slow: Device) -> Storage {
  require fast.block_size == slow.block_size
  proved require every address: Int, at: Int { slow.byte(address, at) == 0 }

  Storage {
    block_size: slow.block_size,
    fast_space: FreeSpace(fast.capacity),
    slow_space: FreeSpace(slow.capacity),
    fast,
    slow,
  }
}

// Fills `out` with the file's bytes from `offset` on.
pub fn Storage.read(edit self, file: Layout, offset: Size, edit out: [u8]) {
  require offset + out.size <= file.size
  proved require @holds(file)

  claim @holds_the_same_as(old self)
  claim every i in 0..out.size { out[i] == (old self).byte(file, offset + i) }

  var done = 0
  while done < out.size {
    // What's been filled is the file's bytes, from whichever device had each.
    invariant every i in 0..done { out[i] == (old self).byte(file, offset + i) }

    place = file.locate(offset + done, @block_size)
    end = min(out.size, done + place.size)
    edit device = if place.is_fast { @fast } else { @slow }
    device.read(place.address, edit out[done..end])
    prove every i in done..end { out[i] == (old self).byte(file, offset + i) } by {
      byte_is_found(old self, file, offset + done, place, i - done)
    }

    done = end
  }
}

pub fn Storage.write(edit self, edit file: Layout, offset: Size, bytes: [u8]) {
  require bytes.size > 0, offset + bytes.size <= file.size
  proved require @accounts_for(file) and file.has_homes(offset, offset + bytes.size, @block_size)

  claim @has_written(file, old self, old file, offset, bytes)
  claim @accounts_for(file) and @spares_others(file, old self, old file)
  claim file.size == old file.size and identical(file.home, old file.home)
  claim if (old self).holds(old file) { @holds(file) }

  file.promoted.mark_dirty(touched(offset, bytes.size, @block_size))
  var done = 0
  while done < bytes.size {
    // The bytes so far are in the file, and nothing else in it has changed.
    invariant @has_written(file, old self, old file, offset, bytes[..done])

    done += @write_front(file, offset + done, bytes[done..])
  }
}

// Writes as many of the bytes as one access can reach, and returns how many that is.
fn Storage.write_front(edit self, file: Layout, offset: Size, bytes: [u8]) -> Size {
  proved require @accounts_for(file) and file.has_homes(offset, offset + bytes.size, @block_size)
  proved require bytes.size > 0 and every block: Int {
    if is_touched(block, offset, offset + bytes.size, @block_size) and file.promoted.has(block) {
      file.promoted.slot(block).is_dirty
    }
  }

  claim 0 < result <= bytes.size
  claim @accounts_for(file) and @spares_others(file, old self, file)
  claim @has_written(file, old self, file, offset, bytes[..result])

  place = file.locate(offset, @block_size)
  size = min(bytes.size, place.size)
  edit device = if place.is_fast { @fast } else { @slow }
  device.write(place.address, bytes[..size])

  // Each of the device's blocks that was written is where one of this file's blocks is served from.
  spec shift = (place.address - offset) / @block_size
  spec before = if place.is_fast { (old self).fast } else { (old self).slow }
  spec map = if place.is_fast { file.promoted } else { file.home }
  proof write_lands(device, before, offset, shift, bytes[..size])
  prove file.lies_at(offset, offset + size, @block_size, place.is_fast, shift)
  prove every address: Int {
    if is_touched(address - shift, offset, offset + size, @block_size) {
      map.address(address - shift) == address
    }
  }

  size
}

// Says whether there's room for a file to have this many bytes.
pub fn Storage.has_room(self, file: Layout, size: Int) -> Bool {
  size.ceil_div(@block_size) - file.size.ceil_div(@block_size) <= @slow_space.available
}

// Cuts a file short, or adds zeros to it.
pub fn Storage.resize(edit self, edit file: Layout, size: Size) {
  require @has_room(file, size)
  proved require @holds(file)

  claim @holds(file) and @spares_others(file, old self, old file)
  claim file.size == size
  claim if size == 0 { identical(@fast, old @fast) }
  claim every block: Int, at: Int {
    @block_byte(file, block, at)
      == if block * @block_size + at < size {
        (old self).block_byte(old file, block, at)
      } else {
        0
      }
  }

  had = file.size.ceil_div(@block_size)
  needs = size.ceil_div(@block_size)
  if needs > had { @grow(edit file, Span { start: had, end: needs }) }
  if needs < had { @free(edit file, Span { start: needs, end: had }) }

  // Otherwise these bytes would come back if the file grew again.
  cut_off = min(file.size, needs * @block_size) - size
  if cut_off > 0 { @write(edit file, size, List.filled(cut_off, u8(0))) }
  file.size = size
}

fn Storage.grow(edit self, edit file: Layout, span: Span) {
  proved require @accounts_for(file) and file.has_blocks(span.start)

  claim @accounts_for(file) and @spares_others(file, old self, old file)
  claim file.has_blocks(span.end) and @has_same_bytes(file, old self, old file)

  after_last = file.home.last().map(extent => extent.on_device().end)
  file.home.insert_all(span.start, @slow_space.allocate(span.size(), after_last))
}

fn Storage.free(edit self, edit file: Layout, span: Span) {
  proved require @accounts_for(file) and file.has_blocks(span.end)

  claim @accounts_for(file) and @spares_others(file, old self, old file)
  claim file.has_blocks(span.start) and file.size == old file.size
  claim every block: Int, at: Int {
    if block < span.start {
      @block_byte(file, block, at) == (old self).block_byte(old file, block, at)
    }
  }

  _ = give_up(edit file.promoted, edit @fast_space, span)
  homes = give_up(edit file.home, edit @slow_space, span)
  for done, extent in homes {
    invariant every address: Int, at: Int {
      @slow.byte(address, at)
        == if lie_on(homes[..done], address) { 0 } else { (old self).slow.byte(address, at) }
    }

    @slow.discard(extent.on_device())
  }
}

// Takes a span out of a map and frees its blocks, which keep their bytes. Returns where they were.
fn give_up(edit map: ExtentMap, edit space: FreeSpace, span: Span) -> List<Extent> {
  proved require owns(map, space)

  claim owns(map, space) and (old map).is_cut_into(result, span)
  claim every block: Int {
    if span.has(block) { not map.has(block) } else { map.slot(block) == (old map).slot(block) }
  }

  claim every address: Int {
    space.is_free(address) == ((old space).is_free(address) or lie_on(result, address))
  }

  claim every address: Int {
    if lie_on(result, address) {
      any block: Int { span.has(block) and (old map).address(block) == address }
    }
  }

  removed = map.remove(span)
  for at, extent in removed {
    invariant every address: Int {
      space.is_free(address) == ((old space).is_free(address) or lie_on(removed[..at], address))
    }

    space.release(extent.on_device())
  }

  prove every extent in removed {
    every address: Int {
      if extent.lies_on(address) {
        block = extent.span.start + (address - extent.address)
        span.has(block) and (old map).address(block) == address
      }
    }
  }

  removed
}

// Copies blocks that aren't on the fast device to it.
pub fn Storage.promote(edit self, edit file: Layout, span: Span) {
  require span.end <= file.size.ceil_div(@block_size)
  proved require @holds(file)

  claim @holds(file) and @spares_others(file, old self, old file)
  claim @has_same_bytes(file, old self, old file)
  claim every block: Int {
    file.promoted.has(block) == ((old file).promoted.has(block) or span.has(block))
  }

  file.promoted.insert_all(span.start, @fast_space.allocate(span.size()))
  copy_blocks(edit @slow, file.home, edit @fast, file.promoted, span)
}

// Takes blocks off the fast device, and copies the dirty ones home.
pub fn Storage.demote(edit self, edit file: Layout, span: Span) {
  proved require @holds(file)

  claim @holds(file) and @spares_others(file, old self, old file)
  claim @has_same_bytes(file, old self, old file)
  claim every block: Int {
    file.promoted.has(block) == ((old file).promoted.has(block) and not span.has(block))
  }

  claim @fast.holds_the_same_as(old @fast)

  leaving = file.promoted.within(span)
  for done, extent in leaving {
    // The homes of the extents so far are up to date, and only those of dirty blocks have changed.
    invariant every block: Int, at: Int {
      if (any earlier in leaving[..done] { earlier.span.has(block) }) {
        @slow.byte(file.home.address(block), at) == @fast.byte(file.promoted.address(block), at)
      }
    }

    invariant every address: Int, at: Int {
      if (every block: Int {
        not (span.has(block)
          and file.promoted.slot(block).is_dirty
          and file.home.address(block) == address)
      }) {
        @slow.byte(address, at) == (old self).slow.byte(address, at)
      }
    }

    if extent.is_dirty {
      copy_blocks(edit @fast, file.promoted, edit @slow, file.home, extent.span)
    }
  }

  _ = give_up(edit file.promoted, edit @fast_space, span)
}

pub fn Storage.demote_all(edit self, edit file: Layout) {
  proved require @holds(file)

  claim @holds(file) and @spares_others(file, old self, old file)
  claim @has_same_bytes(file, old self, old file) and @fast.holds_the_same_as(old @fast)
  claim every block: Int { not file.promoted.has(block) }

  last = file.promoted.last() else return
  @demote(edit file, Span { start: 0, end: last.span.end })
}

// Copies a span of a file from where one map has it to where another does.
fn copy_blocks(
  edit source: Device,
  from: ExtentMap,
  edit target: Device,
  to: ExtentMap,
  span: Span,
) {
  proved require is_one_to_one(to)
  proved require every block: Int {
    if span.has(block) { from.has(block) and to.has(block) }
  }

  claim source.holds_the_same_as(old source)
  claim has_copied(target, old target, to, old source, from, span.start, span.end)

  places = to.within(span)
  for i, place in places {
    invariant has_copied(
      target,
      old target,
      to,
      old source,
      from,
      span.start,
      if i == 0 { span.start } else { places[i - 1].span.end },
    )

    parts = from.within(place.span)
    for j, part in parts {
      invariant has_copied(
        target,
        old target,
        to,
        old source,
        from,
        span.start,
        if j == 0 { place.span.start } else { parts[j - 1].span.end },
      )

      spec shift = place.address - place.span.start
      prove every block: Int {
        if part.span.has(block) {
          to.address(block) == block + shift
            and from.address(block) == part.address + (block - part.span.start)
        }
      }

      prove every address: Int {
        if part.span.has(address - shift) { to.address(address - shift) == address }
      }

      source.copy_to(part.on_device(), edit target, place.address_of(part.span.start))
    }
  }
}

// The byte address of a byte of a file, and how many bytes can be reached in one access from there.
data Place { is_fast: Bool, address: Size, size: Size }

fn Layout.locate(self, offset: Size, block_size: BlockSize) -> Place {
  proved require @home.has(offset / block_size)

  spec shift = (result.address - offset) / block_size
  claim result.size > 0 and result.address == offset + shift * block_size
  claim @lies_at(offset, offset + result.size, block_size, result.is_fast, shift)

  block = offset / block_size
  promoted = @promoted.at_or_after(block)
  if promoted is some(extent) and extent.span.start <= block {
    return place_in(extent, offset, block_size, is_fast: true)
  }

  var home = @home.at_or_after(block) else panic("every block has a home")
  if promoted is some(next) { home.span.end = min(home.span.end, next.span.start) }
  place_in(home, offset, block_size, is_fast: false)
}

fn place_in(extent: Extent, offset: Size, block_size: BlockSize, is_fast: Bool) -> Place {
  Place {
    is_fast,
    address: extent.address * block_size + (offset - extent.span.start * block_size),
    size: extent.span.end * block_size - offset,
  }
}
