// A simulated block device. It keeps only the blocks that have been written, so a device of many
// terabytes fits in memory, and it adds up the time that a real one would have been busy.

import ./blocks { BlockSize, Span, touched }

// An access takes `per_block` for each block, plus `seek` unless it starts where the last one
// ended.
pub data Timing { seek: Duration, per_block: Duration } where seek >= 0s and per_block > 0s

// The time that a sequential read of a block takes, as a fraction of a random one's.
pub fn Timing.sequential_weight(self) -> F64 {
  @per_block.float_seconds() / (@seek + @per_block).float_seconds()
}

// What a device has done since it was made.
pub data Activity {
  seeks: Int = 0,
  blocks_read: Int = 0,
  blocks_written: Int = 0,
  busy: Duration = 0s,
}

pub type Device {
  pub readonly capacity: Size,  // in blocks
  pub readonly block_size: BlockSize,
  timing: Timing,
  written: Map<Int, List<u8>> = Map(),  // A block that isn't here is all zeros.
  head: Size? = none,                   // The byte after the last one accessed.
  pub readonly activity: Activity = Activity {},
}
  claim every _, bytes in @written { bytes.size == @block_size }

// The byte at a position in a block.
pub spec fn Device.byte(self, block: Int, at: Int) -> u8 {
  if @written.get(block) is some(bytes) and 0 <= at < bytes.size { bytes[at] } else { 0 }
}

pub spec fn Device.byte_at(self, address: Int) -> u8 {
  @byte(address / @block_size, address % @block_size)
}

pub spec fn Device.holds_the_same_as(self, other: Device) -> Bool {
  @block_size == other.block_size and identical(@written, other.written)
}

pub fn Device.new(capacity: Size, block_size: BlockSize, timing: Timing) -> Device {
  claim every block: Int, at: Int { result.byte(block, at) == 0 }

  Device { capacity, block_size, timing }
}

// Fills `out` with the bytes that start at a byte address.
pub fn Device.read(edit self, address: Size, edit out: [u8]) {
  require out.size > 0, address + out.size <= @capacity * @block_size

  claim @holds_the_same_as(old self)
  claim every i in 0..out.size { out[i] == @byte_at(address + i) }

  @activity.blocks_read += @access(address, out.size)

  var block = address / @block_size, skip = address % @block_size, done = 0
  while done < out.size {
    invariant 0 <= done <= out.size and 0 <= skip < @block_size and block >= 0
    invariant done == out.size or block * @block_size + skip == address + done
    invariant every i in 0..done { out[i] == @byte_at(address + i) }

    end = min(out.size, done + @block_size - skip)
    match @written.get(block) {
      some(bytes) => out[done..end].copy_from(bytes[skip..skip + end - done])
      none => out[done..end].fill(0)
    }

    (block, skip, done) = (block + 1, 0, end)
  }
}

// The bytes are at the address, and all others are as they were.
pub spec fn Device.has_written(self, before: Device, address: Int, bytes: [u8]) -> Bool {
  @block_size == before.block_size and every block: Int, at: Int {
    i = block * @block_size + at - address
    @byte(block, at)
      == if 0 <= at < @block_size and 0 <= i < bytes.size {
        bytes[i]
      } else {
        before.byte(block, at)
      }
  }
}

pub fn Device.write(edit self, address: Size, bytes: [u8]) {
  require bytes.size > 0, address + bytes.size <= @capacity * @block_size

  claim @has_written(old self, address, bytes)

  @activity.blocks_written += @access(address, bytes.size)

  block_size = @block_size
  var block = address / block_size, skip = address % block_size, done = 0
  while done < bytes.size {
    invariant 0 <= done <= bytes.size and 0 <= skip < block_size and block >= 0
    invariant done == bytes.size or block * block_size + skip == address + done
    invariant every _, stored in @written { stored.size == @block_size }
    invariant @has_written(old self, address, bytes[..done])

    end = min(bytes.size, done + block_size - skip)
    edit stored = @written.get_or_insert_by(block, () => List.filled(block_size, u8(0)))
    stored[skip..skip + end - done].copy_from(bytes[done..end])
    (block, skip, done) = (block + 1, 0, end)
  }
}

// `size` blocks from `to` on are the source's from `start` on, and all others are as they were.
pub spec fn Device.has_copied(
  self,
  before: Device,
  source: Device,
  start: Int,
  to: Int,
  size: Int,
) -> Bool {
  @block_size == before.block_size and every block: Int, at: Int {
    @byte(block, at)
      == if to <= block < to + size {
        source.byte(start + (block - to), at)
      } else {
        before.byte(block, at)
      }
  }
}

// Copies blocks to another device, where they start at block `to`. Both devices spend the time.
pub fn Device.copy_to(edit self, span: Span, edit target: Device, to: Size) {
  require target.block_size == @block_size
  require span.end <= @capacity, to + span.size() <= target.capacity

  claim @holds_the_same_as(old self)
  claim target.has_copied(old target, self, span.start, to, span.size())

  size = span.size() * @block_size
  @activity.blocks_read += @access(span.start * @block_size, size)
  target.activity.blocks_written += target.access(to * @block_size, size)

  for i in 0..span.size() {
    invariant every _, stored in target.written { stored.size == @block_size }
    invariant target.has_copied(old target, self, span.start, to, i)

    match @written.get(span.start + i) {
      some(bytes) => target.written[to + i] = bytes
      none => target.written.swap_remove(to + i)
    }
  }
}

pub spec fn Device.has_same_block(self, block: Int, other: Device, other_block: Int) -> Bool {
  every at: Int { @byte(block, at) == other.byte(other_block, at) }
}

// Says for each block whether another device has the same bytes, in its blocks from `start` on.
// Both devices spend the time to read them.
pub fn Device.compare(edit self, span: Span, edit other: Device, start: Size) -> List<Bool> {
  require other.block_size == @block_size
  require span.end <= @capacity, start + span.size() <= other.capacity

  claim @holds_the_same_as(old self) and other.holds_the_same_as(old other)
  claim result.size == span.size()
  claim every i, is_same in result { is_same == @has_same_block(span.start + i, other, start + i) }

  size = span.size() * @block_size
  @activity.blocks_read += @access(span.start * @block_size, size)
  other.activity.blocks_read += other.access(start * @block_size, size)
  List.filled_by(span.size(), i => @matches(span.start + i, other, start + i))
}

fn Device.matches(self, block: Int, other: Device, other_block: Int) -> Bool {
  claim if other.block_size == @block_size { result == @has_same_block(block, other, other_block) }

  ours = @written.get(block) else return other.is_zeros(other_block)
  theirs = other.written.get(other_block) else return @is_zeros(block)
  ours == theirs
}

fn Device.is_zeros(self, block: Int) -> Bool {
  claim result == every at: Int { @byte(block, at) == 0 }

  bytes = @written.get(block) else return true
  bytes.all(byte => byte == 0)
}

// Makes blocks read as zeros again. Like a drive's TRIM, it takes no time.
pub fn Device.discard(edit self, span: Span) {
  claim every block: Int, at: Int {
    @byte(block, at) == if span.has(block) { 0 } else { (old self).byte(block, at) }
  }

  if span.size() < @written.size {
    for next in span.start..span.end {
      invariant every block: Int, at: Int {
        @byte(block, at) == if span.start <= block < next { 0 } else { (old self).byte(block, at) }
      }

      @written.swap_remove(next)
    }
  } else {
    @written.retain((block, _) => not span.start <= block < span.end)
  }
}

// Spends the time for an access, and returns how many blocks it transferred. One that carries on in
// the middle of a block doesn't pay for that block again.
fn Device.access(edit self, address: Size, size: Size) -> Int {
  require size > 0

  var transferred = touched(address, size, @block_size).size()
  if @head != address {
    @activity.seeks += 1
    @activity.busy += @timing.seek
  } else if address % @block_size != 0 {
    transferred -= 1
  }

  @head = address + size
  @activity.busy += @timing.per_block * transferred
  transferred
}
