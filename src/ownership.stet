// What it means for files to own blocks. Only claims use these definitions.

part of storage

// Each block in the map has an address of its own, which isn't free.
pub spec fn owns(map: ExtentMap, space: FreeSpace) -> Bool {
  is_one_to_one(map) and every block: Int {
    if map.has(block) { not space.is_free(map.address(block)) }
  }
}

pub spec fn is_one_to_one(map: ExtentMap) -> Bool {
  every a: Int, b: Int {
    if a != b and map.has(a) { map.address(a) != map.address(b) }
  }
}

// The file owns its blocks on both devices, and each promoted one has a home, which is up to date
// unless it's dirty.
pub spec fn Storage.accounts_for(self, file: Layout) -> Bool {
  owns(file.home, @slow_space)
    and owns(file.promoted, @fast_space)
    and (every block: Int {
      if file.promoted.has(block) { file.home.has(block) }
    })
    and every block: Int, at: Int {
      if file.promoted.has(block) and not file.promoted.slot(block).is_dirty {
        @fast.byte(file.promoted.address(block), at) == @slow.byte(file.home.address(block), at)
      }
    }
}

// It also has just the blocks that its size calls for, and only zeros past its end. That's false in
// the middle of a resize.
pub spec fn Storage.holds(self, file: Layout) -> Bool {
  @accounts_for(file)
    and file.has_blocks(file.size.ceil_div(@block_size))
    and every block: Int, at: Int {
      if block * @block_size + at >= file.size { @block_byte(file, block, at) == 0 }
    }
}

pub spec fn Layout.has_blocks(self, count: Int) -> Bool {
  every block: Int { @home.has(block) == (0 <= block < count) }
}

// No block of either device belongs to both files.
pub spec fn Layout.is_apart_from(self, other: Layout) -> Bool {
  are_apart(@home, other.home) and are_apart(@promoted, other.promoted)
}

pub spec fn are_apart(map: ExtentMap, other: ExtentMap) -> Bool {
  every a: Int, b: Int {
    if map.has(a) { map.address(a) != other.address(b) }
  }
}

// A device's block is in use, and not by this map's file.
pub spec fn is_foreign(address: Int, map: ExtentMap, space: FreeSpace) -> Bool {
  address >= 0 and not space.is_free(address) and every block: Int { map.address(block) != address }
}

// A change to a file hasn't freed, taken or altered a block of any other.
pub spec fn Storage.spares_others(self, file: Layout, before: Storage, was: Layout) -> Bool {
  @block_size == before.block_size
    and (every address: Int {
      if is_foreign(address, was.home, before.slow_space) {
        is_foreign(address, file.home, @slow_space)
          and every at: Int { @slow.byte(address, at) == before.slow.byte(address, at) }
      }
    })
    and every address: Int {
      if is_foreign(address, was.promoted, before.fast_space) {
        is_foreign(address, file.promoted, @fast_space)
          and every at: Int { @fast.byte(address, at) == before.fast.byte(address, at) }
      }
    }
}

pub proof fn other_file_is_spared(
  storage: Storage,
  file: Layout,
  before: Storage,
  was: Layout,
  other: Layout,
) {
  require storage.spares_others(file, before, was), before.holds(other), was.is_apart_from(other)

  claim storage.holds(other) and file.is_apart_from(other) and other.is_apart_from(file)
  claim storage.has_same_bytes(other, before, other)

  prove every block: Int {
    if other.home.has(block) {
      is_foreign(other.home.address(block), was.home, before.slow_space)
    }
  }

  prove every block: Int {
    if other.promoted.has(block) {
      is_foreign(other.promoted.address(block), was.promoted, before.fast_space)
    }
  }
}
