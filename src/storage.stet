// Keeps the bytes of files on the devices. It knows nothing of names or of heat.
//
// Every block has a home on the slow device. A promoted block is on the fast device too, and all of
// its reads and writes go there. A block's copy and its change of place happen in one call, so
// there's never a moment when a write could go to a place that's about to be abandoned.

part ownership

import ./blocks { BlockSize, Span, touched }
import ./device { Device }
import ./extents { Extent, ExtentMap, lie_on }
import ./space { FreeSpace }

// Where one file's bytes are. The bytes of its last block that are past its end are always zeros.
pub type Layout {
  pub readonly size: Size = 0,  // in bytes
  home: ExtentMap = ExtentMap(),
  pub readonly promoted: ExtentMap = ExtentMap(),
}

pub fn Layout.new() -> Layout {
  claim result.size == 0
  claim every block: Int {
    not result.home.has(block) and not result.promoted.has(block)
  }

  Layout {}
}

// A free block of the slow device always reads as zeros.
pub type Storage {
  pub readonly block_size: BlockSize,
  pub readonly fast: Device,
  pub readonly slow: Device,
  pub readonly fast_space: FreeSpace,
  pub readonly slow_space: FreeSpace,
}

pub fn Storage.new(take fast: Device, take slow: Device) -> Storage {
  require fast.block_size == slow.block_size

  Storage {
    block_size: slow.block_size,
    fast_space: FreeSpace(fast.capacity),
    slow_space: FreeSpace(slow.capacity),
    fast,
    slow,
  }
}

// Fills `out` with the file's bytes from `offset` on.
pub fn Storage.read(edit self, file: Layout, offset: Size, edit out: [u8]) {
  require offset + out.size <= file.size

  var done = 0
  while done < out.size {
    place = file.locate(offset + done, @block_size)
    end = min(out.size, done + place.size)
    edit device = if place.is_fast { @fast } else { @slow }
    device.read(place.address, edit out[done..end])
    done = end
  }
}

pub fn Storage.write(edit self, edit file: Layout, offset: Size, bytes: [u8]) {
  require bytes.size > 0, offset + bytes.size <= file.size
  proved require @keeps(file)

  claim @keeps(file) and @spares_others(file, old self, old file)
  claim file.size == old file.size and identical(file.home, old file.home)

  file.promoted.mark_dirty(touched(offset, bytes.size, @block_size))
  var done = 0
  while done < bytes.size {
    place = file.locate(offset + done, @block_size)
    end = min(bytes.size, done + place.size)
    edit device = if place.is_fast { @fast } else { @slow }
    device.write(place.address, bytes[done..end])
    done = end
  }
}

// Says whether there's room for a file to have this many bytes.
pub fn Storage.has_room(self, file: Layout, size: Int) -> Bool {
  size.ceil_div(@block_size) - file.size.ceil_div(@block_size) <= @slow_space.available
}

// Cuts a file short, or adds zeros to it.
pub fn Storage.resize(edit self, edit file: Layout, size: Size) {
  require @has_room(file, size)
  proved require @holds(file)

  claim @holds(file) and @spares_others(file, old self, old file)
  claim file.size == size

  had = file.size.ceil_div(@block_size)
  needs = size.ceil_div(@block_size)
  if needs > had { @grow(edit file, Span { start: had, end: needs }) }
  if needs < had { @free(edit file, Span { start: needs, end: had }) }

  // Otherwise these bytes would come back if the file grew again.
  cut_off = min(file.size, needs * @block_size) - size
  if cut_off > 0 { @write(edit file, size, List.filled(cut_off, u8(0))) }
  file.size = size
}

fn Storage.grow(edit self, edit file: Layout, span: Span) {
  proved require @keeps(file) and file.has_blocks(span.start)

  claim @keeps(file) and @spares_others(file, old self, old file)
  claim file.has_blocks(span.end) and file.size == old file.size

  after_last = file.home.extents.last().map(extent => extent.on_device().end)
  file.home.insert_all(span.start, @slow_space.allocate(span.size(), after_last))
}

fn Storage.free(edit self, edit file: Layout, span: Span) {
  proved require @keeps(file) and file.has_blocks(span.end)

  claim @keeps(file) and @spares_others(file, old self, old file)
  claim file.has_blocks(span.start) and file.size == old file.size

  _ = give_up(edit file.promoted, edit @fast_space, span)
  for extent in give_up(edit file.home, edit @slow_space, span) {
    @slow.discard(extent.on_device())
  }
}

// Takes a span out of a map and frees its blocks, which keep their bytes. Returns where they were.
fn give_up(edit map: ExtentMap, edit space: FreeSpace, span: Span) -> List<Extent> {
  proved require owns(map, space)

  claim owns(map, space) and (old map).is_cut_into(result, span)
  claim every block: Int {
    if span.has(block) { not map.has(block) } else { map.slot(block) == (old map).slot(block) }
  }

  claim every address: Int {
    space.is_free(address) == ((old space).is_free(address) or lie_on(result, address))
  }

  claim every address: Int {
    if lie_on(result, address) {
      any block: Int { span.has(block) and (old map).address(block) == address }
    }
  }

  removed = map.remove(span)
  for at, extent in removed {
    invariant every address: Int {
      space.is_free(address) == ((old space).is_free(address) or lie_on(removed[..at], address))
    }

    space.release(extent.on_device())
  }

  prove every extent in removed {
    every address: Int {
      if extent.lies_on(address) {
        block = extent.span.start + (address - extent.address)
        span.has(block) and (old map).address(block) == address
      }
    }
  }

  removed
}

// Copies blocks that aren't on the fast device to it.
pub fn Storage.promote(edit self, edit file: Layout, span: Span) {
  require span.end <= file.size.ceil_div(@block_size)
  proved require @holds(file)

  claim @holds(file) and @spares_others(file, old self, old file)
  claim file.size == old file.size

  file.promoted.insert_all(span.start, @fast_space.allocate(span.size()))
  for extent in file.promoted.within(span) {
    for home in file.home.within(extent.span) {
      @slow.copy_to(home.on_device(), edit @fast, extent.address_of(home.span.start))
    }
  }
}

// Takes blocks off the fast device, and copies the dirty ones home.
pub fn Storage.demote(edit self, edit file: Layout, span: Span) {
  proved require @holds(file)

  claim @holds(file) and @spares_others(file, old self, old file)
  claim file.size == old file.size

  for extent in give_up(edit file.promoted, edit @fast_space, span) {
    if extent.is_dirty {
      for home in file.home.within(extent.span) {
        source = Span.of_size(extent.address_of(home.span.start), home.span.size())
        @fast.copy_to(source, edit @slow, home.address)
      }
    }
  }
}

// The byte address of a byte of a file, and how many bytes can be reached in one access from there.
data Place { is_fast: Bool, address: Size, size: Size }

fn Layout.locate(self, offset: Size, block_size: BlockSize) -> Place {
  block = offset / block_size
  promoted = @promoted.at_or_after(block)
  if promoted is some(extent) and extent.span.start <= block {
    return place_in(extent, offset, block_size, is_fast: true)
  }

  var home = @home.at_or_after(block) else panic("every block has a home")
  if promoted is some(next) { home.span.end = min(home.span.end, next.span.start) }
  place_in(home, offset, block_size, is_fast: false)
}

fn place_in(extent: Extent, offset: Size, block_size: BlockSize, is_fast: Bool) -> Place {
  Place {
    is_fast,
    address: extent.address * block_size + (offset - extent.span.start * block_size),
    size: extent.span.end * block_size - offset,
  }
}
