// A simulated block device. It keeps only the blocks that have been written, so a device of many
// terabytes fits in memory, and it adds up the time that a real one would have been busy.

import ./blocks { BlockSize, Span, touched }

// An access takes `per_block` for each block, plus `seek` unless it starts where the last one
// ended.
pub data Timing { seek: Duration, per_block: Duration } where seek >= 0s and per_block > 0s

// The time that a sequential read of a block takes, as a fraction of a random one's.
pub fn Timing.sequential_weight(self) -> F64 {
  @per_block.float_seconds() / (@seek + @per_block).float_seconds()
}

// What a device has done since it was made.
pub data Activity {
  seeks: Int = 0,
  blocks_read: Int = 0,
  blocks_written: Int = 0,
  busy: Duration = 0s,
}

pub type Device {
  pub readonly capacity: Size,  // in blocks
  pub readonly block_size: BlockSize,
  timing: Timing,
  written: Map<Int, List<u8>> = Map(),  // A block that isn't here is all zeros.
  head: Size? = none,                   // The byte after the last one accessed.
  pub readonly activity: Activity = Activity {},
}

pub fn Device.new(capacity: Size, block_size: BlockSize, timing: Timing) -> Device {
  Device { capacity, block_size, timing }
}

// Fills `out` with the bytes that start at a byte address.
pub fn Device.read(edit self, address: Size, edit out: [u8]) {
  require out.size > 0, address + out.size <= @capacity * @block_size

  @activity.blocks_read += @access(address, out.size)

  var block = address / @block_size, skip = address % @block_size, done = 0
  while done < out.size {
    end = min(out.size, done + @block_size - skip)
    match @written.get(block) {
      some(bytes) => out[done..end].copy_from(bytes[skip..skip + end - done])
      none => out[done..end].fill(0)
    }

    (block, skip, done) = (block + 1, 0, end)
  }
}

pub fn Device.write(edit self, address: Size, bytes: [u8]) {
  require bytes.size > 0, address + bytes.size <= @capacity * @block_size

  @activity.blocks_written += @access(address, bytes.size)

  block_size = @block_size
  var block = address / block_size, skip = address % block_size, done = 0
  while done < bytes.size {
    end = min(bytes.size, done + block_size - skip)
    edit stored = @written.get_or_insert_by(block, () => List.filled(block_size, u8(0)))
    stored[skip..skip + end - done].copy_from(bytes[done..end])
    (block, skip, done) = (block + 1, 0, end)
  }
}

// Copies blocks to another device, where they start at block `to`. Both devices spend the time.
pub fn Device.copy_to(edit self, span: Span, edit target: Device, to: Size) {
  require target.block_size == @block_size
  require span.end <= @capacity, to + span.size() <= target.capacity

  size = span.size() * @block_size
  @activity.blocks_read += @access(span.start * @block_size, size)
  target.activity.blocks_written += target.access(to * @block_size, size)

  for i in 0..span.size() {
    match @written.get(span.start + i) {
      some(bytes) => target.written[to + i] = bytes
      none => target.written.swap_remove(to + i)
    }
  }
}

// Makes blocks read as zeros again. Like a drive's TRIM, it takes no time.
pub fn Device.discard(edit self, span: Span) {
  if span.size() < @written.size {
    for block in span.start..span.end { @written.swap_remove(block) }
  } else {
    @written.retain((block, _) => not span.start <= block < span.end)
  }
}

// Spends the time for an access, and returns how many blocks it transferred. One that carries on in
// the middle of a block doesn't pay for that block again.
fn Device.access(edit self, address: Size, size: Size) -> Int {
  require size > 0

  var transferred = touched(address, size, @block_size).size()
  if @head != address {
    @activity.seeks += 1
    @activity.busy += @timing.seek
  } else if address % @block_size != 0 {
    transferred -= 1
  }

  @head = address + size
  @activity.busy += @timing.per_block * transferred
  transferred
}
