// Reads from a file's first byte that aren't a lone pass are still promoted.

import hotextents { Options, Volume }
import ./helpers { migrate, promoted, read_front, read_whole, stream, volume_with }

// Blocks are single bytes, and are streamed this many at a time.
const step = 100

fn volume_with_scene() -> Volume {
  options = Options { fast_blocks: 9000, slow_blocks: 9000, daily_blocks: 9000, block_size: 1 }
  volume_with(options, ["scene"], 5000)
}

test "a header that's read once a day, on the way to somewhere else, backup or no backup" {
  var volume = volume_with_scene()
  has_backup = each(false, true)
  for _ in 0..2 {
    if has_backup { read_whole(edit volume, "scene", step) }
    var artist = volume.open("scene")
    for offset in [0, 3000] { _ = volume.read(edit artist, offset, 1) }
    volume.advance(24h)
  }

  _ = migrate(edit volume)
  expect promoted(volume) == [(0, 1), (3000, 3001)]
}

test "the front of a file, streamed by handles that stop there" {
  var volume = volume_with_scene()
  if each(false, true) { read_whole(edit volume, "scene", step) }
  for _ in 0..10 { read_front(edit volume, "scene", 2000, step) }
  _ = migrate(edit volume)
  expect promoted(volume) == [(0, 2000)]
}

test "a file that's streamed eight times in 12 hours, whenever they start, even a day later" {
  var volume = volume_with_scene()
  volume.advance(each(0..24) * 1h)
  for _ in 0..8 {
    read_whole(edit volume, "scene", step)
    volume.advance(1h)
  }

  volume.advance(each(0h, 16h))
  _ = migrate(edit volume)
  expect promoted(volume) == [(0, 5000)]
}

test "a file whose readers are still streaming when the next period's pass begins" {
  var volume = volume_with_scene(), readers = List.filled(10, volume.open("scene"))
  volume.advance(11h)
  for edit file in readers { stream(edit volume, edit file, 0, 1000, step) }
  volume.advance(2h)
  read_whole(edit volume, "scene", step)
  for edit file in readers { stream(edit volume, edit file, 1000, 5000, step) }
  _ = migrate(edit volume)
  expect promoted(volume) == [(0, 5000)]
}

test "reads that break off count once, as of when they were made" {
  var volume = volume_with_scene(), file = volume.open("scene")
  _ = volume.read(edit file, 0, 1)
  volume.advance(48h)
  for _ in 0..8 {
    var twin = copy file
    _ = volume.read(edit twin, 3000, 1)
  }

  expect volume.heat(file).map(run => run.random) == [0.5, 8.0]
}

test "reads that break off don't count for blocks that have been cut off" {
  var volume = volume_with_scene(), readers = List.filled(10, volume.open("scene"))
  for edit file in readers { stream(edit volume, edit file, 0, 2000, step) }
  volume.resize(readers[0], 1000)
  for edit file in readers { _ = volume.read(edit file, 500, 1) }
  expect volume.heat(readers[0]).last()?.span.end == 1000
  _ = migrate(edit volume)
  expect promoted(volume) == [(0, 1000)]
}

test "it takes three passes in a period to promote a small file, and four for a large one" {
  (blocks, needed) = each((16, 3), (5000, 4))
  var volume = volume_with_scene()
  volume.resize(volume.open("scene"), blocks)
  for passes in 1..=needed {
    read_whole(edit volume, "scene", step)
    _ = migrate(edit volume)
    expect promoted(volume).is_empty() == (passes < needed)
  }
}

test "but not a header that's read just once before a backup" {
  var volume = volume_with_scene(), artist = volume.open("scene")
  for (offset, size) in [(0, 1), (1, 15), (3000, 1)] { _ = volume.read(edit artist, offset, size) }
  read_whole(edit volume, "scene", step)
  _ = migrate(edit volume)
  expect promoted(volume).is_empty()
}

test "reads that break off take no more records than others, backup or no backup" {
  var volume = volume_with_scene(), artist = volume.open("scene")
  for _ in 0..3 {
    for offset in [0, 3000] { _ = volume.read(edit artist, offset, 1) }
  }

  read_whole(edit volume, "scene", step)
  _ = volume.migrate(9000)
  expect volume.stats().heat_records == 2
}
