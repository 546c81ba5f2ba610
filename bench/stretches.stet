// Times the moves of files that lie in many stretches, and fails if a time grows much faster than
// their number.

import hotextents { BlockSize, Options, Span, Timing, Volume }
import random
import ./scaling { Times, scales }
import /src/device { Device }
import /src/storage { Layout, Storage }

const full_size = 480_000

// Files a and b take turns to grow by 1 block, then by 2, then by 3, and round again.
fn grow_in_turns(edit volume: Volume, blocks: Size, block_size: BlockSize) {
  files = [volume.create("a"), volume.create("b")]
  for start in 0..blocks by 6 {
    for size in [start + 1, start + 3, start + 6] {
      for file in files { volume.resize(file, size * block_size) }
    }
  }
}

fn stream(edit volume: Volume, name: Str) {
  var buffer = List.filled(1 << 20, u8(0))
  for _ in 0..6 {
    var file = volume.open(name)
    for offset in 0..volume.size(file) by 1 << 20 {
      _ = volume.read_into(edit file, offset, edit buffer)
    }
  }
}

fn time_a_move_for_each_stretch(blocks: Size) -> Times {
  var times = Times()
  var volume =
    Volume(Options { fast_blocks: blocks, slow_blocks: 2 * blocks, daily_blocks: blocks })
  grow_in_turns(edit volume, blocks, 4096)
  for (name, work) in [("a", "promote stretches"), ("b", "displace them with others")] {
    stream(edit volume, name)
    start = Clock.monotonic()
    migration = volume.migrate(blocks)
    times[work] = Clock.monotonic() - start
    if migration.copied_blocks != blocks - 1 or migration.begun.size != blocks / 2 - 1 {
      panic("the moves have changed")
    }

    volume.advance(14 * 24h)
  }

  times
}

// Blocks are single bytes, so that writing to all of them takes little memory.
fn time_one_large_move(blocks: Size) -> Times {
  var times = Times()
  var volume = Volume(Options {
    fast_blocks: blocks,
    slow_blocks: 3 * blocks,
    daily_blocks: 2 * blocks,
    block_size: 1,
  })

  grow_in_turns(edit volume, blocks, 1)
  volume.resize(volume.create("whole"), blocks)
  for (name, work) in [
    ("a", "promote stretches of small blocks"),
    ("whole", "displace stretches with one run"),
    ("b", "displace one written run with stretches"),
  ] {
    stream(edit volume, name)
    start = Clock.monotonic()
    _ = volume.migrate(2 * blocks)
    times[work] = Clock.monotonic() - start

    // A first stretch of one block stays behind, since no read carries on into it.
    file = volume.open(name)
    expected = Span { start: if name == "whole" { 0 } else { 1 }, end: blocks }
    if volume.promoted(file) != [expected] { panic("the moves have changed") }
    if name == "whole" { volume.write(file, 0, List.filled(blocks, u8(7))) }
    volume.advance(14 * 24h)
  }

  times
}

type Order = forward | backward | shuffled

// Heat can't tell this many stretches apart, so this asks the storage for each move in turn.
fn time_moves_in_any_order(blocks: Size) -> Times {
  device = Device(blocks, 1, Timing { seek: 1ms, per_block: 1us })
  var storage = Storage(device, device), file = Layout(), rng = random.new(1), times = Times()
  storage.resize(edit file, blocks)
  for order in Order.all {
    var spans = List.filled_by(blocks / 2, i => Span.of_size(2 * i, 1))
    match order {
      :forward => {}
      :backward => spans.reverse()
      :shuffled => rng.shuffle(edit spans)
    }

    start = Clock.monotonic()
    for span in spans { storage.promote(edit file, span) }
    middle = Clock.monotonic()
    for span in spans { storage.demote(edit file, span) }
    times["promote in {order} order"] = middle - start
    times["demote in {order} order"] = Clock.monotonic() - middle
  }

  times
}

// A time that went by the square of the stretches would grow 16 times from a quarter of them, and
// 256 times from a sixteenth. The limits allow for large sizes not fitting in the processor's
// cache.
fn main() -> u8 {
  verdicts = [
    scales(time_a_move_for_each_stretch, full_size / 4, full_size, max_growth: 10),
    scales(time_one_large_move, full_size / 16, full_size, max_growth: 80),
    scales(time_moves_in_any_order, full_size / 16, full_size, max_growth: 80),
  ]

  if verdicts.has(false) { 1 } else { 0 }
}
