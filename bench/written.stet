// Times migrations that displace written parts, and fails if a time grows much faster than the
// blocks that are moved.

import hotextents { Options, Volume }
import ./scaling { Times, scales }

// Blocks are single bytes, so that writing to all of them takes little memory.
fn empty_volume(fast_blocks: Size) -> Volume {
  Volume(Options {
    fast_blocks,
    slow_blocks: 1 << 30,
    daily_blocks: 1 << 30,
    block_size: 1,
    max_heat_records: 1 << 20,
  })
}

// Each part is in a file of its own, so that no two are joined.
fn add_parts(edit volume: Volume, kind: Str, parts: Size, size: Size, reads: Int) {
  for i in 0..parts {
    var file = volume.create("{kind} {i}")
    volume.resize(file, size + 1)
    for _ in 0..reads { _ = volume.read(edit file, 1, size) }
  }
}

// Returns a volume whose fast device is full of written parts that have gone cold.
fn written_volume(parts: Size, size: Size) -> Volume {
  var volume = empty_volume(parts * size)
  add_parts(edit volume, "old", parts, size, reads: 10)
  _ = volume.migrate(1 << 30)
  for name in volume.names() { volume.write(volume.open(name), 1, "x") }
  volume.advance(30 * 24h)
  volume
}

fn time_migration(edit volume: Volume, at_least: Size) -> Duration {
  start = Clock.monotonic()
  copied = volume.migrate(1 << 30).copied_blocks
  time = Clock.monotonic() - start
  if copied < at_least or volume.migrate(1 << 30).copied_blocks > 0 { panic("it stopped early") }
  time
}

// Each written part has one block left over after three new ones have taken their room.
fn time_leftovers(parts: Size) -> Duration {
  var volume = written_volume(parts / 3, 31)
  add_parts(edit volume, "new", parts, 10, reads: 10)
  time_migration(edit volume, at_least: 20 * parts)
}

// The small parts can't pay to have a written one copied back. One larger part can, and they then
// displace it, again and again.
fn time_taking_turns(parts: Size) -> Duration {
  var volume = written_volume(1, 4 * parts)
  add_parts(edit volume, "small", parts, 3, reads: 2)
  add_parts(edit volume, "large", 1, 20, reads: 3)
  time_migration(edit volume, at_least: 8 * parts)
}

fn time_both(parts: Size) -> Times {
  var times = Times()
  times["displace written parts that leave a block over"] = time_leftovers(parts)
  times["promote small parts in the wake of a larger one"] = time_taking_turns(parts)
  times
}

// A time that went by the square of the parts would grow 64 times from an eighth of them.
fn main() -> u8 {
  if scales(time_both, 3000, 24_000, max_growth: 32) { 0 } else { 1 }
}
