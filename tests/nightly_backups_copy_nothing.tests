// A nightly backup never reaches the fast device, and never gets in an artist's way.

import hotextents { Options }
import ./helpers { add_file, block, migrate, promoted, read_whole, volume_with }

const options = Options { fast_blocks: 40_000, slow_blocks: 1_000_000, daily_blocks: 10_000 }

test "thirty backups copy nothing" {
  (blocks, half_life, gap) =
    each((100_000, 48h, 24h), (1, 48h, 24h), (16, 48h, 24h), (1000, 30 * 24h, 12h))
  var volume = volume_with(Options { ..options, half_life }, ["scene"], blocks)
  for _ in 0..30 {
    read_whole(edit volume, "scene")
    expect migrate(edit volume).copied_blocks == 0
    volume.advance(gap)
  }
}

test "a backup leaves the allowance for the morning's work" {
  var volume = volume_with(options, ["other"], 1000), other = volume.open("other")
  add_file(edit volume, "scene", 100_000)
  for pause in [24h, 24h, 9h] {
    read_whole(edit volume, "scene")
    _ = migrate(edit volume)
    volume.advance(pause)
  }

  for _ in 0..5 { _ = volume.read(edit other, 500 * block, block) }
  expect migrate(edit volume).copied_blocks == 1
  expect promoted(volume, "other") == [(500, 501)]
}

test "only the busy parts of a scene that's backed up are promoted" {
  var volume = volume_with(options, ["scene"], 100_000), artist = volume.open("scene")
  for _ in 0..7 {
    for _ in 0..20 {
      _ = volume.read(edit artist, 0, block)
      _ = volume.read(edit artist, 50_000 * block, 100 * block)
    }

    volume.advance(1h)
    read_whole(edit volume, "scene")
    _ = migrate(edit volume)
    volume.advance(23h)
  }

  expect promoted(volume) == [(0, 1), (50_000, 50_100)]
}

test "ten passes in a row promote a file" {
  var volume = volume_with(options, ["texture"], 5000)
  for _ in 0..10 { read_whole(edit volume, "texture") }
  expect migrate(edit volume).copied_blocks == 5000
}

test "five reads of a file's first block promote it" {
  var volume = volume_with(options, ["scene"], 1000), file = volume.open("scene")
  reopens = each(false, true)
  for _ in 0..5 {
    if reopens { file = volume.open("scene") }
    _ = volume.read(edit file, 0, block)
  }

  _ = migrate(edit volume)
  expect promoted(volume) == [(0, 1)]
}

test "a backup that never finishes, and starts again through the same handle, copies nothing" {
  var volume = volume_with(options, ["scene"], 1000), backup = volume.open("scene")
  for _ in 0..30 {
    for at in 0..750 by 250 { _ = volume.read(edit backup, at * block, 250 * block) }
    expect migrate(edit volume).copied_blocks == 0
    volume.advance(24h)
  }
}
