// A gap is a part of a run that's on the slow device, beside promoted blocks of the same run.

import hotextents { Options, Volume }
import ./helpers { add_file, block, mark, migrate, promoted, roomy, save, studio, warm }

// The scene has had 100..200 promoted, and has been saved with these blocks changed.
fn with_gaps(changed: [Int], options: Options = roomy, reads: Int = 10) -> Volume {
  var volume = studio(options)
  warm(edit volume, "scene", 100, 200, reads)
  expect migrate(edit volume).copied_blocks == 100
  mark(edit volume, "draft", changed)
  save(edit volume)
  volume
}

test "changed blocks come back, at either end of a run and in its middle" {
  var volume = with_gaps([100, 150, 199]), scene = volume.open("scene")
  migration = migrate(edit volume)
  expect migration.copied_blocks == 3 and migration.begun.size == 3
  expect promoted(volume) == [(100, 200)]

  var expected = List.filled(100 * block, u8(0))
  for at in [0, 50, 99] { expected[at * block] = 7 }
  before = volume.stats().slow
  expect volume.read(edit scene, 100 * block, 100 * block) == expected
  expect volume.stats().slow == before
}

test "hourly saves only cost their changed blocks" {
  var volume = studio(Options { ..roomy, daily_blocks: 10_000 })
  warm(edit volume, "scene", 5000, 10_000)
  _ = migrate(edit volume)
  for n in 1..=8 {
    volume.advance(1h)
    for at in 5000..10_000 by 50 { volume.write(volume.open("draft"), at * block, [u8(n)]) }
    save(edit volume)
    expect migrate(edit volume).copied_blocks == 100 and promoted(volume) == [(5000, 10_000)]
    add_file(edit volume, "draft")
  }

  expect volume.stats().copied_today == 5800
}

test "a gap's seeks don't pay for displacing anything" {
  var volume = studio(Options { ..roomy, fast_blocks: 100 })
  warm(edit volume, "scene", 100, 200)
  _ = migrate(edit volume)
  warm(edit volume, "scene", 9000, 9001)
  expect migrate(edit volume).copied_blocks == 1 and promoted(volume) == [(101, 200), (9000, 9001)]
  expect migrate(edit volume).copied_blocks == 0

  // They do once there's a free block, though no save made this gap.
  volume.resize(volume.open("scene"), 9000 * block)
  expect migrate(edit volume).copied_blocks == 1 and promoted(volume) == [(100, 200)]
}

// What nine reads of a gap would save: a seek each, and the transfer of its blocks.
fn nine_reads(size: Size) -> Duration { (7920us + 23us * size) * 9 }

test "ten reads save nine seeks, however large the gap" {
  size = each(1, 2, 50, 80)
  start = each(100, 110, 200 - size)
  var volume = with_gaps(List.filled_by(size, i => start + i))
  expect migrate(edit volume).begun.map(move => move.incoming.saving) == [nine_reads(size)]
}

test "two reads save one seek, which doesn't pay for a move, and three do" {
  (reads, copied) = each((2, 0), (3, 1))
  var volume = with_gaps([150], roomy, reads)
  expect migrate(edit volume).copied_blocks == copied
}

test "no seek counts twice where a gap is in a stretch, or is all of one" {
  var volume = Volume(roomy), draft = volume.create("draft")
  for (end, next) in [(150, "scene"), (each(151, 152, 170), "harbor"), (20_000, "forest")] {
    volume.resize(draft, end * block)
    add_file(edit volume, next)
  }

  warm(edit volume, "scene", 100, 200)
  _ = migrate(edit volume)
  mark(edit volume, "draft", [each(149..=152)])
  save(edit volume)
  expect migrate(edit volume).begun.map(move => move.incoming.saving) == [nine_reads(1)]
}

test "a gap is filled as far as the allowance goes" {
  var volume = with_gaps([150, 151], Options { ..roomy, daily_blocks: 101 })
  expect migrate(edit volume).copied_blocks == 1 and promoted(volume) == [(100, 151), (152, 200)]
  volume.advance(24h)
  expect migrate(edit volume).copied_blocks == 1 and promoted(volume) == [(100, 200)]
}

test "a gap that pays to displace a block isn't left one short by filling the free ones first" {
  var volume = studio(Options { ..roomy, fast_blocks: 100, daily_blocks: 50 })
  warm(edit volume, "scene", 9000, 9001)
  _ = migrate(edit volume)
  volume.advance(30 * 24h)
  warm(edit volume, "scene", 100, 200)
  _ = migrate(edit volume)

  volume.advance(24h)
  expect migrate(edit volume).begun.size == 1 and promoted(volume) == [(100, 200)]
}
