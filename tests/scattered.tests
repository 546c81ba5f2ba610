// Files that grow in turns are scattered over the slow device, where each stretch takes a seek.

import hotextents { Options, Volume }

fn work_on(edit volume: Volume, name: Str, start: Size, size: Size, times: Int) {
  for _ in 0..times {
    var file = volume.open(name)
    _ = volume.read(edit file, start, size)
  }
}

// Blocks are single bytes. The forest and the harbor lie in stretches of 16, and the sky in one.
fn studio(fast_blocks: Size) -> Volume {
  var volume = Volume(Options { fast_blocks, slow_blocks: 9000, daily_blocks: 9000, block_size: 1 })
  volume.resize(volume.create("sky"), 2000)
  files = [volume.create("forest"), volume.create("harbor")]
  for size in 16..=1600 by 16 {
    for file in files { volume.resize(file, size) }
  }

  volume
}

test "a scattered run doesn't displace another if copying it takes longer than it saves" {
  var volume = studio(1000), forest = volume.open("forest")
  work_on(edit volume, "sky", 500, 1000, 6)
  expect volume.migrate(9000).copied_blocks == 1000

  // These would save a third of a second, and the 62 seeks to copy them take half a second.
  for i in 0..40 { _ = volume.read(edit forest, 100 + i * 7 % 40 * 25, 1) }
  expect volume.migrate(9000).copied_blocks == 0
}
