// Keeps the bytes of files on the devices. It knows nothing of names or of heat.

import ./blocks { BlockSize, Span }
import ./device { Device }
import ./extents { ExtentMap }
import ./space { FreeSpace }

// Where one file's bytes are. The bytes of its last block that are past its end are always zeros.
pub type Layout {
  pub readonly size: Size = 0,    // in bytes
  home: ExtentMap = ExtentMap(),  // Every block has a place on the slow device.
}

pub fn Layout.new() -> Layout { Layout {} }

// A free block always reads as zeros.
pub type Storage {
  pub readonly block_size: BlockSize,
  pub readonly slow: Device,
  pub readonly slow_space: FreeSpace,
}

pub fn Storage.new(take slow: Device) -> Storage {
  Storage { block_size: slow.block_size, slow_space: FreeSpace(slow.capacity), slow }
}

// Fills `out` with the file's bytes from `offset` on.
pub fn Storage.read(edit self, file: Layout, offset: Size, edit out: [u8]) {
  require offset + out.size <= file.size

  var done = 0
  while done < out.size {
    place = file.locate(offset + done, @block_size)
    end = min(out.size, done + place.size)
    @slow.read(place.address, edit out[done..end])
    done = end
  }
}

pub fn Storage.write(edit self, file: Layout, offset: Size, bytes: [u8]) {
  require offset + bytes.size <= file.size

  var done = 0
  while done < bytes.size {
    place = file.locate(offset + done, @block_size)
    end = min(bytes.size, done + place.size)
    @slow.write(place.address, bytes[done..end])
    done = end
  }
}

// Says whether there's room for a file to have this many bytes.
pub fn Storage.has_room(self, file: Layout, size: Int) -> Bool {
  size.ceil_div(@block_size) - file.size.ceil_div(@block_size) <= @slow_space.available
}

// Cuts a file short, or adds zeros to it.
pub fn Storage.resize(edit self, edit file: Layout, size: Size) {
  require @has_room(file, size)

  had = file.size.ceil_div(@block_size)
  needs = size.ceil_div(@block_size)
  if needs > had { @grow(edit file, Span { start: had, end: needs }) }
  if needs < had { @free(edit file, Span { start: needs, end: had }) }

  // Otherwise these bytes would come back if the file grew again.
  cut_off = min(file.size, needs * @block_size) - size
  if cut_off > 0 { @write(file, size, List.filled(cut_off, u8(0))) }
  file.size = size
}

fn Storage.grow(edit self, edit file: Layout, span: Span) {
  after_last = file.home.extents.last().map(extent => extent.on_device().end)
  file.home.insert_all(span.start, @slow_space.allocate(span.size(), after_last))
}

fn Storage.free(edit self, edit file: Layout, span: Span) {
  for extent in file.home.remove(span) {
    @slow.discard(extent.on_device())
    @slow_space.release(extent.on_device())
  }
}

// The byte address of a byte of a file, and how many bytes lie side by side from there.
data Place { address: Size, size: Size }

fn Layout.locate(self, offset: Size, block_size: BlockSize) -> Place {
  home = @home.at_or_after(offset / block_size) else panic("every block has a home")
  Place {
    address: (home.address - home.span.start) * block_size + offset,
    size: home.span.end * block_size - offset,
  }
}
