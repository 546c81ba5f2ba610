// A single sequential pass over a file never promotes it.

import hotextents { Options, Volume }
import ./helpers { most_tempting }

type Micros = Int where 0 <= it <= 20_000
type Length = Int where 1 <= it <= 700

test "not with any devices, sizes of read or pauses" (
  seek: Micros,
  per_block: Micros,
  size: Length,
  reads: List<(Length, u8)>,
) {
  var volume = Volume(most_tempting(seek, per_block, each(2, 1000)))
  var file = volume.create("scene"), offset = 0
  volume.resize(file, size * 5)
  for (length, minutes) in reads {
    offset += volume.read(edit file, offset, length).size
    volume.advance(minutes * 1m)
    expect volume.migrate(1000).copied_blocks == 0
  }

  _ = volume.read(edit file, offset, size * 5)
  expect volume.migrate(1000).copied_blocks == 0
}

fn roomy_volume() -> Volume {
  Volume(Options { fast_blocks: 9000, slow_blocks: 9000, daily_blocks: 9000, block_size: 1 })
}

test "not when several passes take turns, so that the slow device does seek for every read" {
  var volume = roomy_volume(), files = List.filled_by(9, i => volume.create("{i}"))
  for file in files { volume.resize(file, 1000) }
  for offset in 0..1000 by 10 {
    for edit file in files { _ = volume.read(edit file, offset, 10) }
  }

  expect volume.stats().slow.seeks == 900 and volume.migrate(9000).copied_blocks == 0
}

test "not while someone is busy in one part of the file" {
  var volume = roomy_volume(), backup = volume.create("scene"), artist = volume.open("scene")
  volume.resize(backup, 5000)
  for i in 0..500 {
    _ = volume.read(edit backup, i * 10, 10)
    _ = volume.read(edit artist, 3000 + i * 37 % 100, 1)
    _ = volume.migrate(9000)
  }

  expect volume.promoted(backup) == [hotextents.Span { start: 3000, end: 3100 }]
}

test "but a file that's streamed again and again is promoted" {
  var volume = roomy_volume(), file = volume.create("texture")
  volume.resize(file, 5000)
  for _ in 0..4 {
    for offset in 0..5000 by 100 { _ = volume.read(edit file, offset, 100) }
  }

  expect volume.migrate(9000).copied_blocks == 5000
}
