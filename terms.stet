// The terms that the package's claims use. None of them is ever run.

part of hotextents

pub spec fn Handle.is_for_the_file_of(self, other: Handle) -> Bool { @file == other.file }

pub spec fn Handle.is_for_backup(self) -> Bool { not @is_counted }

// It's as `create` or `open` returned it.
pub spec fn Handle.is_new(self) -> Bool { @is_counted and @trail.is_new() }

pub spec fn Volume.has(self, handle: Handle) -> Bool { @files.has(handle.file) }

// A file's size in bytes, which is 0 once it has been removed.
pub spec fn Volume.length(self, handle: Handle) -> Int {
  if @has(handle) { @files[handle.file].layout.size } else { 0 }
}

// A byte of a file, from whichever device has it. Those past the file's end are zeros.
pub spec fn Volume.byte(self, handle: Handle, offset: Int) -> u8 {
  if @has(handle) { @storage.byte(@files[handle.file].layout, offset) } else { 0 }
}

// The handle's file is just as it was, or else is still missing.
pub spec fn Volume.keeps(self, handle: Handle, before: Volume) -> Bool {
  @has(handle) == before.has(handle)
    and @length(handle) == before.length(handle)
    and every offset: Size { @byte(handle, offset) == before.byte(handle, offset) }
}

pub spec fn Volume.keeps_all_but(self, handle: Handle, before: Volume) -> Bool {
  every other: Handle { other.is_for_the_file_of(handle) or @keeps(other, before) }
}

pub spec fn Volume.is_promoted(self, handle: Handle, block: Int) -> Bool {
  @has(handle) and @files[handle.file].layout.promoted.has(block)
}

// The draft has the block, with the same bytes as the other file.
pub spec fn Volume.is_unchanged(self, handle: Handle, draft: Handle, block: Int) -> Bool {
  @has(handle)
    and @has(draft)
    and @storage.is_unchanged(@files[handle.file].layout, @files[draft.file].layout, block)
}

// The draft's promoted blocks are just its own, and the unchanged ones of the file that had the
// name.
pub spec fn Volume.has_inherited(self, draft: Str, name: Str, before: Volume) -> Bool {
  before.open(draft) returns saved and every block: Int {
    @is_promoted(saved, block)
      == (before.is_promoted(saved, block)
        or (before.open(name) returns replaced
          and before.is_promoted(replaced, block)
          and before.is_unchanged(replaced, saved, block)))
  }
}

// There are enough free blocks for the file to have this many bytes.
pub spec fn Volume.fits(self, handle: Handle, size: Int) -> Bool {
  size.ceil_div(@storage.block_size) - @length(handle).ceil_div(@storage.block_size)
    <= @storage.slow_space.available
}

// A read at this offset is a new handle's first in a pass, or starts later than that pass's last
// without skipping a byte, and the file remembers at most one other pass in that period. Reads
// through `open_for_backup` are never a pass.
pub spec fn Volume.is_lone_pass(self, handle: Handle, offset: Int) -> Bool {
  handle.is_counted
    and @files.get(handle.file) is some(file)
    and file.history.is_lone_pass(handle.trail, offset, @heat_map.now.period, @storage.block_size)
}

// Nothing that the file or the handle has begun can crowd a pass in a period after this one.
pub spec fn Volume.has_room_after(self, handle: Handle, period: Int) -> Bool {
  @files.get(handle.file) is some(file) and file.history.has_room_after(handle.trail, period)
}

// The time since the volume was made, in microseconds, in whole days and in periods of 12 hours.
pub spec fn Volume.micros(self) -> Int { @heat_map.now.micros() }

pub spec fn Volume.day(self) -> Int { @micros() / 86_400_000_000 }

pub spec fn Volume.period(self) -> Int {
  claim result == @micros() / 43_200_000_000

  @heat_map.now.period
}

// There are no heat records, and no move is under way.
pub spec fn Volume.is_cold(self) -> Bool { @heat_map.is_empty() and not @migrator.is_moving() }

// Migration has just the same counts to go by, and the same move under way.
pub spec fn Volume.has_same_heat(self, before: Volume) -> Bool {
  identical(@heat_map, before.heat_map) and identical(@migrator, before.migrator)
}

// All that has changed is the devices' counts of their work, and where their heads are.
pub spec fn Volume.differs_only_in_activity(self, before: Volume) -> Bool {
  identical(self, Volume { ..before, storage: @storage })
    and @storage.holds_the_same_as(before.storage)
}
