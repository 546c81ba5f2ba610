// Files that grow in turns are scattered over the slow device, where each stretch takes a seek.

import hotextents { Options, Timing, Volume }
import ./helpers { busy_time, promoted, read_whole }

// Each read is through a new handle.
fn work_on(edit volume: Volume, name: Str, start: Size, size: Size, times: Int) {
  for _ in 0..times {
    var file = volume.open(name)
    _ = volume.read(edit file, start, size)
  }
}

// Blocks are single bytes. The forest and the harbor lie in stretches of 16, and the sky in one.
fn scattered_volume(fast_blocks: Size) -> Volume {
  var volume = Volume(Options { fast_blocks, slow_blocks: 9000, daily_blocks: 9000, block_size: 1 })
  volume.resize(volume.create("sky"), 2000)
  files = [volume.create("forest"), volume.create("harbor")]
  for size in 16..=1600 by 16 {
    for file in files { volume.resize(file, size) }
  }

  volume
}

test "a scattered run doesn't displace another if copying it takes longer than it saves" {
  var volume = scattered_volume(1000), forest = volume.open("forest")
  work_on(edit volume, "sky", 500, 1000, 6)
  expect volume.migrate(9000).copied_blocks == 1000

  // These would save a third of a second, and the 62 seeks to copy them take half a second.
  for i in 0..40 { _ = volume.read(edit forest, 100 + i * 7 % 40 * 25, 1) }
  expect volume.migrate(9000).copied_blocks == 0
}

test "a scattered file that's streamed is promoted in one piece, and saves what was estimated" {
  var volume = scattered_volume(2000)
  for _ in 0..5 { read_whole(edit volume, "forest", step: 16) }
  var moves = volume.migrate(9000).begun

  // No read carries on into the first stretch, so it only pays as a gap.
  expect promoted(volume, "forest") == [(16, 1600)]
  moves += volume.migrate(9000).begun
  expect promoted(volume, "forest") == [(0, 1600)]

  // The first pass is left out, and so is a sequential read of each block.
  start = busy_time(volume)
  for _ in 0..3 { read_whole(edit volume, "harbor", step: 16) }
  on_slow = busy_time(volume) - start
  for _ in 0..3 { read_whole(edit volume, "forest", step: 16) }
  on_fast = busy_time(volume) - start - on_slow
  estimate = moves.sum(move => move.incoming.saving.float_seconds())
  expect (estimate / (on_slow - on_fast).float_seconds()).is_near(1.0, 0.01)
}

test "one pass doesn't promote a scattered file, though it seeks for every stretch" {
  var volume = scattered_volume(2000)
  for offset in 0..1600 by 16 { work_on(edit volume, "forest", offset, 16, 1) }
  expect volume.stats().slow.seeks == 100 and volume.migrate(9000).copied_blocks == 0
}

type Name = forest | harbor
type Offset = Int where 0 <= it <= 40
type Length = Int where 1 <= it <= 12

type Step =
  | grow(Name, Length)
  | cut(Name, Offset)
  | work_on(Name, Offset, Length, Length)
  | write(Name, Offset)
  | migrate

// The fast device takes no time to seek here, since a move's price only allows for one seek on it.
test "the devices never spend more on moves than their price, however the files lie" (
  fast_blocks: Length,
  turns: List<(Name, Length)>,
  steps: List<Step>,
) {
  var volume = Volume(Options {
    fast_blocks,
    slow_blocks: 1 << 20,
    daily_blocks: 1 << 20,
    block_size: 1,
    fast_timing: Timing { seek: 0s, per_block: 2us },
  })

  for name in Name.all { _ = volume.create(name.name) }
  for step in turns.map(((name, size)) => Step.grow(name, size)) + steps + [Step.migrate] {
    match step {
      :grow(name, size) => {
        file = volume.open(name.name)
        volume.resize(file, volume.size(file) + size)
      }
      :cut(name, size) => volume.resize(volume.open(name.name), size)
      :work_on(name, start, size, times) => work_on(edit volume, name.name, start, size, times)
      :write(name, offset) => volume.write(volume.open(name.name), offset, "x")
      :migrate => {
        before = busy_time(volume)
        var price = 0s
        for move in volume.migrate(1 << 20).begun {
          for part in [move.incoming] + move.outgoing { price += part.cost }
        }

        expect busy_time(volume) - before <= price
      }
    }
  }
}
