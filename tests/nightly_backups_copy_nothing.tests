// A nightly backup never reaches the fast device, and never gets in an artist's way.

import hotextents { Handle, Options, Span, Volume }

const block = 4096

fn studio(half_life: Duration = 48h) -> Volume {
  Volume(Options { fast_blocks: 40_000, slow_blocks: 1_000_000, daily_blocks: 10_000, half_life })
}

fn add_file(edit volume: Volume, name: Str, blocks: Size) -> Handle {
  file = volume.create(name)
  volume.resize(file, blocks * block)
  file
}

fn back_up(edit volume: Volume, name: Str) {
  var file = volume.open(name), buffer = List.filled(min(volume.size(file), 1 << 20), u8(0))
  for offset in 0..volume.size(file) by 1 << 20 {
    _ = volume.read_into(edit file, offset, edit buffer)
  }
}

fn migrate(edit volume: Volume) -> Size { volume.migrate(10_000).copied_blocks }

test "thirty backups copy nothing" {
  (blocks, half_life, gap) =
    each((100_000, 48h, 24h), (1, 48h, 24h), (16, 48h, 24h), (1000, 30 * 24h, 12h))
  var volume = studio(half_life)
  _ = add_file(edit volume, "scene", blocks)
  for _ in 0..30 {
    back_up(edit volume, "scene")
    expect migrate(edit volume) == 0
    volume.advance(gap)
  }
}

test "a backup leaves the allowance for the morning's work" {
  var volume = studio(), other = add_file(edit volume, "other", 1000)
  _ = add_file(edit volume, "scene", 100_000)
  for pause in [24h, 24h, 9h] {
    back_up(edit volume, "scene")
    _ = migrate(edit volume)
    volume.advance(pause)
  }

  for _ in 0..5 { _ = volume.read(edit other, 500 * block, block) }
  expect migrate(edit volume) == 1
  expect volume.promoted(other) == [Span { start: 500, end: 501 }]
}

test "only the busy parts of a scene that's backed up are promoted" {
  var volume = studio(), artist = add_file(edit volume, "scene", 100_000)
  for _ in 0..7 {
    for _ in 0..20 {
      _ = volume.read(edit artist, 0, block)
      _ = volume.read(edit artist, 50_000 * block, 100 * block)
    }

    volume.advance(1h)
    back_up(edit volume, "scene")
    _ = migrate(edit volume)
    volume.advance(23h)
  }

  expect volume.promoted(artist) == [Span { start: 0, end: 1 }, Span { start: 50_000, end: 50_100 }]
}

test "ten passes in a row promote a file" {
  var volume = studio()
  _ = add_file(edit volume, "texture", 5000)
  for _ in 0..10 { back_up(edit volume, "texture") }
  expect migrate(edit volume) == 5000
}

test "five reads of a file's first block promote it" {
  var volume = studio(), file = add_file(edit volume, "scene", 1000)
  reopens = each(false, true)
  for _ in 0..5 {
    if reopens { file = volume.open("scene") }
    _ = volume.read(edit file, 0, block)
  }

  _ = migrate(edit volume)
  expect volume.promoted(file) == [Span { start: 0, end: 1 }]
}

test "a backup that never finishes, and starts again through the same handle, copies nothing" {
  var volume = studio(), backup = add_file(edit volume, "scene", 1000)
  for _ in 0..30 {
    for at in 0..750 by 250 { _ = volume.read(edit backup, at * block, 250 * block) }
    expect migrate(edit volume) == 0
    volume.advance(24h)
  }
}
