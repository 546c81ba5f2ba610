// What a file's bytes are, wherever they lie. Only claims use these definitions.

part of storage

// The byte at a position in one of a file's blocks, on the device that serves that block.
pub spec fn Storage.block_byte(self, file: Layout, block: Int, at: Int) -> u8 {
  if file.promoted.has(block) {
    @fast.byte(file.promoted.address(block), at)
  } else if file.home.has(block) {
    @slow.byte(file.home.address(block), at)
  } else {
    0
  }
}

// A byte of a file. Those past its end are zeros.
pub spec fn Storage.byte(self, file: Layout, offset: Int) -> u8 {
  @block_byte(file, offset / @block_size, offset % @block_size)
}

pub spec fn Storage.has_same_bytes(self, file: Layout, before: Storage, was: Layout) -> Bool {
  file.size == was.size and every block: Int, at: Int {
    @block_byte(file, block, at) == before.block_byte(was, block, at)
  }
}

// Only the devices' heads and clocks have changed.
pub spec fn Storage.holds_the_same_as(self, before: Storage) -> Bool {
  @block_size == before.block_size
    and @fast.holds_the_same_as(before.fast)
    and @slow.holds_the_same_as(before.slow)
    and identical(@fast_space, before.fast_space)
    and identical(@slow_space, before.slow_space)
}

// The file has these bytes at the offset, and all of its others are as they were.
pub spec fn Storage.has_written(
  self,
  file: Layout,
  before: Storage,
  was: Layout,
  offset: Int,
  bytes: [u8],
) -> Bool {
  every block: Int, at: Int {
    i = block * @block_size + at - offset
    @block_byte(file, block, at)
      == if 0 <= at < @block_size and 0 <= i < bytes.size {
        bytes[i]
      } else {
        before.block_byte(was, block, at)
      }
  }
}

// The block holds one of the bytes from start to end.
pub spec fn is_touched(block: Int, start: Int, end: Int, block_size: BlockSize) -> Bool {
  start / block_size <= block <= (end - 1) / block_size
}

pub spec fn Layout.has_homes(self, start: Int, end: Int, block_size: BlockSize) -> Bool {
  every block: Int {
    if is_touched(block, start, end, block_size) { @home.has(block) }
  }
}

// The blocks that hold the bytes from start to end are all on one device, `shift` blocks further
// on.
spec fn Layout.lies_at(
  self,
  start: Int,
  end: Int,
  block_size: BlockSize,
  is_fast: Bool,
  shift: Int,
) -> Bool {
  every block: Int {
    if is_touched(block, start, end, block_size) {
      @promoted.has(block) == is_fast
        and (is_fast or @home.has(block))
        and block + shift == if is_fast { @promoted.address(block) } else { @home.address(block) }
    }
  }
}

// The target has the source's bytes for a file's blocks from start to end, and no other change.
spec fn has_copied(
  target: Device,
  before: Device,
  to: ExtentMap,
  source: Device,
  from: ExtentMap,
  start: Int,
  end: Int,
) -> Bool {
  target.block_size == before.block_size
    and (every block: Int, at: Int {
      if start <= block < end {
        target.byte(to.address(block), at) == source.byte(from.address(block), at)
      }
    })
    and every address: Int, at: Int {
      if (every block: Int { not (start <= block < end and to.address(block) == address) }) {
        target.byte(address, at) == before.byte(address, at)
      }
    }
}

// A write to a device, in terms of the blocks of the file that it's for.
proof fn write_lands(device: Device, before: Device, offset: Size, shift: Int, bytes: [u8]) {
  require device.has_written(before, offset + shift * device.block_size, bytes)

  claim every address: Int, at: Int {
    i = (address - shift) * device.block_size + at - offset
    device.byte(address, at)
      == if 0 <= at < device.block_size and 0 <= i < bytes.size {
        bytes[i]
      } else {
        before.byte(address, at)
      }
  }

  claim every address: Int, at: Int {
    is_touched(address - shift, offset, offset + bytes.size, device.block_size)
      or device.byte(address, at) == before.byte(address, at)
  }

  claim every block: Int, at: Int {
    if 0 <= at < device.block_size and 0 <= block * device.block_size + at - offset < bytes.size {
      is_touched(block, offset, offset + bytes.size, device.block_size)
    }
  }
}

proof fn byte_is_found(storage: Storage, file: Layout, offset: Size, place: Place, i: Int) {
  spec shift = (place.address - offset) / storage.block_size

  require 0 <= i < place.size, place.address == offset + shift * storage.block_size
  require file.lies_at(offset, offset + place.size, storage.block_size, place.is_fast, shift)

  spec device = if place.is_fast { storage.fast } else { storage.slow }
  claim storage.byte(file, offset + i) == device.byte_at(place.address + i)

  prove (place.address + i) / storage.block_size == (offset + i) / storage.block_size + shift
}
