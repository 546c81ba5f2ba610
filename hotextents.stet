// A file system that spans a small fast device and a large slow one, both simulated. It measures
// which parts of its files are read at random, and moves those parts to the fast device.

pub module

part handover, terms

import ./src/blocks
import ./src/costs { Costs, Piece }
import ./src/device { Device }
import ./src/files { File, Files, are_sound, is_kept, one_file_changed }
import ./src/heat { HeatMap }
import ./src/history { History, Trail }
import ./src/migration { Migrator }
import ./src/storage { Storage }
import ./src/stream { ByteRange }

pub type BlockSize = blocks.BlockSize

pub type RecordLimit = heat.RecordLimit
pub type Span = blocks.Span
pub type Timing = device.Timing
pub type Activity = device.Activity

// The default timing is that of an SSD and a hard disk, for blocks of 4 KiB.
pub data Options {
  fast_blocks: Size,
  slow_blocks: Size,
  daily_blocks: Size,  // The most that migration may copy in a day, in both directions together.
  block_size: BlockSize = 4096,
  half_life: Duration = 48h,               // A read counts half as much after this long.
  max_heat_records: RecordLimit = 32_768,  // For the whole volume. Each takes 40 bytes.
  fast_timing: Timing = Timing { seek: 80us, per_block: 2us },
  slow_timing: Timing = Timing { seek: 8ms, per_block: 25us },
}
  where fast_timing.seek <= slow_timing.seek
    and half_life > 0s
    and fast_timing.per_block <= slow_timing.per_block
    and max(fast_blocks, slow_blocks) <= (1 << 56) / block_size  // A byte's address is a Size.

pub type Error = not_found | already_exists | no_space

Error is Shown {
  fn text(self) -> Text {
    match self {
      :not_found => "there's no such file"
      :already_exists => "a file already has that name"
      :no_space => "the slow device doesn't have enough free blocks"
    }
  }
}

// An open file. It follows the file through a rename, and finds nothing once the file is removed.
// Use it only with the volume that it came from. It remembers its last read, so give each reader
// its own.
pub type Handle {
  file: Int,
  is_counted: Bool = true,  // A backup's reads aren't.
  trail: Trail = Trail(),
}

pub type Volume {
  storage: Storage,
  heat_map: HeatMap,
  migrator: Migrator,
  ids: Map<Text, Int> = Map(),
  files: Files = Map(),
  next_id: Int = 0,  // Ids are never reused, so an old handle can't reach a new file.
}
  // No block of either device has two owners, or is free while a file has it.
  claim are_sound(@files, @storage)
  claim every id, _ in @files { id < @next_id }

  // Each name leads to a file, and no two lead to the same one.
  claim every _, id in @ids { @files.has(id) }
  claim every name, id in @ids {
    every other, other_id in @ids { name == other or id != other_id }
  }

  // The allowance's days are each 24 hours from when the volume was made.
  claim @migrator.allowance.time_of_day.micros() == @heat_map.now.micros() % 86_400_000_000

  // The limits stay as they were set, and only the end of a day takes a charge off the allowance.
  claim every pub method {
    @migrator.allowance.per_day == old @migrator.allowance.per_day
      and @heat_map.max_records == old @heat_map.max_records
      and (@day() > (old self).day() or @migrator.allowance.spent >= old @migrator.allowance.spent)
  }

  // Only `advance` moves the clock.
  claim every pub method except [advance] { @micros() == (old self).micros() }

  // A call that's refused changes nothing.
  claim every pub method {
    if fails { identical(self, old self) }
  }

  // Only these calls change which files there are, or their bytes. So `migrate` never does.
  claim every pub method except [create, remove, replace, replace_keeping, resize, write] {
    every handle: Handle { @keeps(handle, old self) }
  }

pub fn Volume.new(options: Options) -> Volume {
  claim result.migrator.allowance.per_day == options.daily_blocks
  claim result.heat_map.max_records == options.max_heat_records

  fast = Device(options.fast_blocks, options.block_size, options.fast_timing)
  slow = Device(options.slow_blocks, options.block_size, options.slow_timing)
  Volume {
    storage: Storage(fast, slow),
    migrator: Migrator(
      Costs { fast: options.fast_timing, slow: options.slow_timing },
      options.daily_blocks,
    ),
    heat_map: HeatMap(
      options.half_life,
      options.max_heat_records,
      options.slow_timing.sequential_weight(),
    ),
  }
}

// Moves the volume's clock on. Nothing else does.
pub fn Volume.advance(edit self, elapsed: Duration) {
  require elapsed >= 0s

  claim @micros() == (old self).micros() + elapsed.micros()
  claim if @day() > (old self).day() { @stats().copied_today == 0 }
  claim if (old self).is_cold() { @is_cold() }
  claim identical(@files, old @files) and identical(@storage, old @storage)

  @heat_map.decay(elapsed)
  @migrator.advance(elapsed)
}

// Makes an empty file, and opens it.
pub fn Volume.create(edit self, name: Str) -> Handle fails Error {
  claim fails == (old @ids).has(name)
  claim if succeeds {
    not (old self).has(result)
      and @has(result)
      and result.is_new()
      and @length(result) == 0
      and @keeps_all_but(result, old self)
  }

  if @ids.has(name) { fail :already_exists }

  id = @next_id
  @next_id += 1
  @ids[name] = id
  @files[id] = File { name, history: History(id) }
  Handle { file: id }
}

pub fn Volume.open(self, name: Str) -> Handle fails Error {
  claim succeeds == @ids.has(name)
  claim if succeeds { result.is_new() and result.file == @ids[name] }

  Handle { file: @ids.get(name) else fail :not_found }
}

// Opens a file for a backup. Reads through the handle, or a copy of it, show in the devices'
// activity and leave no other trace. In all else it's an ordinary handle.
pub fn Volume.open_for_backup(self, name: Str) -> Handle fails Error {
  claim succeeds == @ids.has(name)
  claim if succeeds { result.is_for_backup() and result.file == @ids[name] }

  Handle { ..@open(name), is_counted: false }
}

pub fn Volume.remove(edit self, name: Str) fails Error {
  claim if succeeds {
    (old self).open(name) returns removed
      and not @has(removed)
      and @keeps_all_but(removed, old self)
  }

  // Every other file has the same blocks, in the same places.
  claim every id: Int {
    if (old @ids).get(name) != id {
      identical(@files.get(id), (old @files).get(id))
        and is_kept(id, @files, @storage, old @files, old @storage)
    }
  }

  handle = @open(name)
  @resize(handle, 0)
  @files.swap_remove(handle.file)
  @ids.swap_remove(name)
}

// Gives a file a name that no file has.
pub fn Volume.rename(edit self, name: Str, new_name: Str) fails Error {
  claim every handle: Handle, block: Int {
    @is_promoted(handle, block) == (old self).is_promoted(handle, block)
  }

  handle = @open(name)
  if @ids.has(new_name) { fail :already_exists }

  @ids.swap_remove(name)
  @ids[new_name] = handle.file
  @files[handle.file].name = new_name
}

// Gives a draft the name of another file, and removes that file. The draft takes over its heat, and
// its promoted blocks that are unchanged. If no file has the name, it's a plain rename.
pub fn Volume.replace(edit self, draft: Str, name: Str) fails Error {
  claim if not (old @ids).has(draft) {
    fails :not_found
  } else if draft == name {
    fails :already_exists
  } else {
    succeeds
  }

  // The name leads to exactly the draft's bytes.
  claim if succeeds {
    (old self).open(draft) returns saved
      and @open(name) returns opened
      and opened.is_for_the_file_of(saved)
      and @keeps(saved, old self)
      and not @ids.has(draft)
  }

  // The old file's handles find nothing, and every other finds just what it did before.
  claim every handle: Handle {
    if succeeds and (old @ids).get(name) == handle.file {
      not @has(handle)
    } else {
      @keeps(handle, old self)
    }
  }

  // Every unchanged block stays on the fast device, as do the draft's own, and no others.
  claim if succeeds { @has_inherited(draft, name, old self) }

  // No file that's still there has lost a promoted block, and none of the allowance is used.
  claim every handle: Handle, block: Int {
    if @has(handle) and (old self).is_promoted(handle, block) { @is_promoted(handle, block) }
  }

  claim @stats().copied_today == (old self).stats().copied_today

  id = @open(draft).file
  if draft == name { fail :already_exists }

  if @ids.get(name) is some(old_id) {
    @hand_over(old_id, id, :emptied)
    @files.swap_remove(old_id)
    @ids.swap_remove(name)
  }

  @rename(draft, name)
}

// Saves as `replace` does, but the old file and its handles take the name `previous`, and any file
// that had it is removed. The old file keeps its bytes, and has no heat or promoted blocks. If no
// file is called `name`, it's a plain rename.
pub fn Volume.replace_keeping(edit self, draft: Str, name: Str, previous: Str) fails Error {
  claim if not (old @ids).has(draft) {
    fails :not_found
  } else if draft == name or draft == previous or name == previous {
    fails :already_exists
  } else {
    succeeds
  }

  // The name leads to the draft, and `previous` to the old file if there was one.
  spec replaces = (old @ids).has(name)
  claim if succeeds {
    not @ids.has(draft)
      and @ids.get(name) == (old @ids).get(draft)
      and @ids.get(previous) == (old @ids).get(if replaces { name } else { previous })
  }

  // Every handle finds just the bytes that it did before, unless it's for the version that's
  // removed.
  claim every handle: Handle {
    if succeeds and replaces and (old @ids).get(previous) == handle.file {
      not @has(handle)
    } else {
      @keeps(handle, old self)
    }
  }

  // Keeping the old file never costs the draft a promoted block that `replace` would give it.
  claim if succeeds { @has_inherited(draft, name, old self) }

  // The old file has no promoted block, and no other that's still there has lost one.
  claim every handle: Handle, block: Int {
    if succeeds and (old @ids).get(name) == handle.file {
      not @is_promoted(handle, block)
    } else if @has(handle) and (old self).is_promoted(handle, block) {
      @is_promoted(handle, block)
    }
  }

  claim @stats().copied_today == (old self).stats().copied_today

  id = @open(draft).file
  if draft == name or draft == previous or name == previous { fail :already_exists }

  if @ids.get(name) is some(old_id) {
    if @ids.has(previous) { @remove(previous) }

    // Removing a third file has no effect on which blocks are the same in these two.
    spec (replaced, saved) = ((old @files)[old_id].layout, (old @files)[id].layout)
    prove identical(@files[old_id].layout, replaced) and identical(@files[id].layout, saved)
    prove every block: Int {
      @storage.is_unchanged(replaced, saved, block)
        == (old @storage).is_unchanged(replaced, saved, block)
    }

    @hand_over(old_id, id, :kept)
    @rename(name, previous)
  }

  @rename(draft, name)
}

// Returns the names of all the files, sorted.
pub fn Volume.names(self) -> List<Text> { @ids.keys().sorted() }

// Returns a file's size in bytes.
pub fn Volume.size(self, handle: Handle) -> Size fails Error {
  claim if @has(handle) { succeeds and result == @length(handle) } else { fails :not_found }

  file = @files.get(handle.file) else fail :not_found
  file.layout.size
}

// Cuts a file short, or adds zeros to it. The zeros take up blocks, but none of your memory.
pub fn Volume.resize(edit self, handle: Handle, size: Size) fails Error {
  claim succeeds == ((old self).has(handle) and (old self).fits(handle, size))
  claim @keeps_all_but(handle, old self)
  claim if succeeds { @has(handle) and @length(handle) == size }

  // What's cut off is gone for good, and what's added is zeros.
  claim if succeeds {
    every at: Size {
      @byte(handle, at)
        == if at < min(size, (old self).length(handle)) { (old self).byte(handle, at) } else { 0 }
    }
  }

  edit file = @files.get(handle.file) else fail :not_found
  if not @storage.has_room(file.layout, size) { fail :no_space }

  if size < file.layout.size and not file.is_idle() {
    file.history.cut(edit @heat_map, size.ceil_div(@storage.block_size))
    @migrator.leave_alone(handle.file)
  }

  @storage.resize(edit file.layout, size)
  proof one_file_changed(@files, @storage, old @files, old @storage, handle.file)
}

// Writes all of the bytes, or none. The file grows if it has to, with zeros in any gap.
pub fn Volume.write(edit self, handle: Handle, offset: Size, bytes: [u8]) fails Error {
  spec had = (old self).length(handle)
  spec new_size = if bytes.is_empty() { had } else { max(had, offset + bytes.size) }
  claim succeeds == ((old self).has(handle) and (old self).fits(handle, new_size))
  claim @keeps_all_but(handle, old self)
  claim if succeeds { @has(handle) and @length(handle) == new_size }
  claim if succeeds {
    every at: Size {
      @byte(handle, at)
        == if offset <= at < offset + bytes.size {
          bytes[at - offset]
        } else if at < had {
          (old self).byte(handle, at)
        } else {
          0
        }
    }
  }

  edit file = @files.get(handle.file) else fail :not_found
  if bytes.is_empty() { return }

  end = offset + bytes.size
  if end > file.layout.size {
    if not @storage.has_room(file.layout, end) { fail :no_space }
    @storage.resize(edit file.layout, end)
  }

  @storage.write(edit file.layout, offset, bytes)
  proof one_file_changed(@files, @storage, old @files, old @storage, handle.file)
}

// Returns `size` bytes, or fewer if the file ends first.
pub fn Volume.read(edit self, edit handle: Handle, offset: Size, size: Size) -> List<u8>
    fails Error {
  claim succeeds == (old self).has(handle)
  claim if succeeds {
    result.size == ((old self).length(handle) - offset).clamp(0, size)
  }

  claim if succeeds {
    every i, byte in result { byte == (old self).byte(handle, offset + i) }
  }

  claim handle.is_for_the_file_of(old handle)
  claim handle.is_for_backup() == (old handle).is_for_backup()
  claim if handle.is_for_backup() { @differs_only_in_activity(old self) }

  // A lone pass leaves nothing for migration to act on.
  claim if (old self).is_lone_pass(old handle, offset) {
    succeeds and @has_same_heat(old self) and @is_lone_pass(handle, offset + result.size)
  }

  // Its next read can start anywhere later in the bytes that it has reached.
  claim every next: Int {
    if (old self).is_lone_pass(old handle, offset)
        and succeeds
        and offset < next
        and (next <= offset + result.size or (old self).is_lone_pass(old handle, next)) {
      @is_lone_pass(handle, next)
    }
  }

  claim every period: Int {
    if (old self).is_lone_pass(old handle, offset)
        and (old self).has_room_after(old handle, period)
        and (offset > 0 or @period() <= period) {
      @has_room_after(handle, period)
    }
  }

  var bytes = List.filled((@size(handle) - offset).clamp(0, size), u8(0))
  _ = @read_into(edit handle, offset, edit bytes)
  bytes
}

// Reads into your own buffer. Returns how many bytes it read, which is fewer if the file ends
// first.
pub fn Volume.read_into(edit self, edit handle: Handle, offset: Size, edit out: [u8]) -> Size
    fails Error {
  claim succeeds == (old self).has(handle)
  claim if succeeds {
    result == ((old self).length(handle) - offset).clamp(0, out.size)
  }

  claim every i, byte in out {
    byte == if succeeds and i < result { (old self).byte(handle, offset + i) } else { (old out)[i] }
  }

  claim handle.is_for_the_file_of(old handle)
  claim handle.is_for_backup() == (old handle).is_for_backup()
  claim if handle.is_for_backup() { @differs_only_in_activity(old self) }

  // A lone pass leaves nothing for migration to act on.
  claim if (old self).is_lone_pass(old handle, offset) {
    succeeds and @has_same_heat(old self) and @is_lone_pass(handle, offset + result)
  }

  // Its next read can start anywhere later in the bytes that it has reached.
  claim every next: Int {
    if (old self).is_lone_pass(old handle, offset)
        and succeeds
        and offset < next
        and (next <= offset + result or (old self).is_lone_pass(old handle, next)) {
      @is_lone_pass(handle, next)
    }
  }

  claim every period: Int {
    if (old self).is_lone_pass(old handle, offset)
        and (old self).has_room_after(old handle, period)
        and (offset > 0 or @period() <= period) {
      @has_room_after(handle, period)
    }
  }

  edit file = @files.get(handle.file) else fail :not_found
  size = min(out.size, file.layout.size - offset)
  if size <= 0 { return 0 }

  @storage.read(file.layout, offset, edit out[..size])
  if handle.is_counted {
    bytes = ByteRange { offset, size }
    file.history.count_read(
      edit @heat_map,
      edit handle.trail,
      bytes,
      file.layout.size,
      @storage.block_size,
    )
  }

  proof one_file_changed(@files, @storage, old @files, old @storage, handle.file)
  size
}

// Blocks of a file that are used alike, with decaying counts of the block reads in all of them. A
// read that jumps counts one random block, and the rest of its blocks are sequential.
pub data Run { span: Span, random: F64, sequential: F64 }

// Returns a file's runs in order. Blocks that aren't in any have no reads that are remembered. The
// counts include the latest period's passes that migration leaves out.
pub fn Volume.heat(self, handle: Handle) -> List<Run> fails Error {
  file = @files.get(handle.file) else fail :not_found
  @heat_map.joined_runs_of(handle.file, file.history.passes.uncounted()).map(run => {
    Run { span: run.span, random: run.total().random, sequential: run.total().sequential }
  })
}

// Returns the blocks of a file that are on the fast device, in order.
pub fn Volume.promoted(self, handle: Handle) -> List<Span> fails Error {
  file = @files.get(handle.file) else fail :not_found
  file.layout.promoted.spans()
}

// Blocks of a file, with the estimates of what they save on the fast device and cost to move.
pub data Part { name: Text, span: Span, saving: Duration, cost: Duration }

// A promotion, and the parts that it displaces.
pub data Move { incoming: Part, outgoing: List<Part> }

pub data Migration { copied_blocks: Size, begun: List<Move> }

// Moves the parts that save most to the fast device, and copies at most `max_blocks` blocks to do
// so. A move that needs more carries on in the next call, and you can read and write in between.
// If it copies fewer, it found nothing more that's worth moving within today's allowance, though
// a gap that its new moves leave is only found by the next call.
pub fn Volume.migrate(edit self, max_blocks: Size) -> Migration {
  claim result.copied_blocks <= max_blocks
  claim @stats().copied_today == (old self).stats().copied_today + result.copied_blocks
  claim @stats().copied_today <= old @migrator.allowance.per_day

  // With no heat, there's nothing to do.
  claim if (old self).is_cold() {
    result.copied_blocks == 0
      and @is_cold()
      and @micros() == (old self).micros()
      and identical(@files, old @files)
      and identical(@storage, old @storage)
  }

  outcome = @migrator.run(edit @storage, edit @files, edit @heat_map, max_blocks)
  begun = outcome.begun.map(move => {
    Move { incoming: @part(move.incoming), outgoing: move.outgoing.map(piece => @part(piece)) }
  })

  Migration { copied_blocks: outcome.copied, begun }
}

fn Volume.part(self, piece: Piece) -> Part {
  Part { name: @files[piece.file].name, span: piece.span, saving: piece.saving, cost: piece.cost }
}

// The devices' activity includes migration's.
pub data Stats {
  fast: Activity,
  slow: Activity,
  free_fast_blocks: Size,
  free_slow_blocks: Size,
  heat_records: Size,
  copied_today: Size,
  is_moving: Bool,
}

pub fn Volume.stats(self) -> Stats {
  Stats {
    fast: @storage.fast.activity,
    slow: @storage.slow.activity,
    free_fast_blocks: @storage.fast_space.available,
    free_slow_blocks: @storage.slow_space.available,
    heat_records: @heat_map.record_count(),
    copied_today: @migrator.allowance.spent,
    is_moving: @migrator.is_moving(),
  }
}
