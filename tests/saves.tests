// A draft is saved over a scene.

import hotextents { Options, Span, Volume }
import ./helpers {
  add_file, block, expect_heat, expect_total_heat, first_byte, mark, mebibyte, migrate, promoted,
  read_whole, roomy, save, scene_size, stream, studio, studio_in_a_move, warm,
}

test "on a full volume, the draft's handles follow it and the old scene's find nothing" {
  var volume = studio(Options { ..roomy, slow_blocks: 40_000 })
  expect volume.replace("x", "scene") fails :not_found
  expect volume.replace("x", "x") fails :not_found
  expect volume.replace("scene", "scene") fails :already_exists

  var artist = volume.open("scene"), backup = volume.open_for_backup("scene")
  var draft = volume.open("draft")
  mark(edit volume, "draft", [0])
  save(edit volume)
  expect volume.read(edit artist, 0, 1) fails :not_found
  expect volume.read(edit backup, 0, 1) fails :not_found

  var newcomer = volume.open("scene")
  expect volume.read(edit draft, 0, 1) == [7] and volume.read(edit newcomer, 0, 1) == [7]

  volume.replace("scene", "other")
  expect volume.names() == ["other"]
  expect volume.read(edit draft, 0, 1) == [7] and volume.read(edit newcomer, 0, 1) == [7]
}

test "a draft that replaces nothing keeps its heat and its move" {
  var volume = studio(), draft = volume.open("draft")
  warm(edit volume, "draft", 100, 200)
  _ = volume.migrate(50)

  (heat, stats) = (volume.heat(draft), volume.stats())
  volume.replace("draft", "other")
  expect volume.heat(draft) == heat and volume.stats() == stats and stats.is_moving
}

test "a shorter draft takes over what lies inside it, which goes when it's removed" {
  var volume = studio()
  warm(edit volume, "scene", 100, 200)
  _ = migrate(edit volume)
  volume.resize(volume.open("draft"), 614_401)
  save(edit volume)
  expect promoted(volume) == [(100, 151)]
  expect_heat(volume, Span { start: 100, end: 151 }, 5.1, 504.9)

  volume.remove("scene")
  stats = volume.stats()
  expect (stats.heat_records, stats.free_fast_blocks, stats.free_slow_blocks)
    == (0, 40_000, 1 << 20)
  expect migrate(edit volume).copied_blocks == 0
}

test "passes before a save add up with those after it" {
  var volume = studio()
  passes_before = each(1..=3)
  for pass in 1..=3 {
    read_whole(edit volume)
    if pass == passes_before { save(edit volume) }
  }

  expect migrate(edit volume).copied_blocks == 0

  read_whole(edit volume)
  expect migrate(edit volume).copied_blocks == 20_000
}

test "the draft's own heat is dropped, and so is its pass that's under way" {
  var volume = studio(), reader = volume.open("draft")
  warm(edit volume, "draft", 500, 501)
  stream(edit volume, edit reader, 0, 40 * mebibyte)
  save(edit volume)
  stream(edit volume, edit reader, 40 * mebibyte, scene_size)
  expect volume.heat(reader).is_empty() and migrate(edit volume).copied_blocks == 0
}

test "a draft's pass that breaks off isn't counted, and the old scene's unfinished one stays" {
  var volume = studio(), artist = volume.open("scene"), reader = volume.open("draft")
  _ = volume.read(edit artist, 0, block)
  stream(edit volume, edit reader, 0, 2 * mebibyte)
  save(edit volume)
  _ = volume.read(edit reader, 1, 1)
  expect_heat(volume, Span { start: 0, end: 1 }, 2.0, 0.0)
  expect volume.stats().heat_records == 1
}

test "the draft's handle carries on from its own last read, beside the old scene's heat" {
  var volume = studio(), reader = volume.open("draft")
  warm(edit volume, "scene", 500, 501, times: 1)
  _ = volume.read(edit reader, 100 * block, block)
  save(edit volume)
  _ = volume.read(edit reader, 101 * block, 9 * block)
  expect_total_heat(volume, 1.0, 9.0)
}

test "a longer read from the first byte carries on the draft's pass, unless a period has ended" {
  (pause, passes) = each((0h, 2.0), (12h, 3.0))
  var volume = Volume(roomy)
  for name in ["scene", "draft"] { add_file(edit volume, name, 100) }
  var reader = volume.open("draft")
  _ = volume.read(edit reader, 0, 16)
  save(edit volume)
  volume.advance(pause)
  for _ in 0..3 { _ = volume.read(edit reader, 0, 100 * block) }
  expect_total_heat(volume, passes, 99.0 * passes)
}

test "nightly backups through open don't add up across saves" {
  var volume = studio()
  for _ in 0..7 {
    read_whole(edit volume)
    save(edit volume)
    add_file(edit volume, "draft")
    expect volume.stats().heat_records == 0 and migrate(edit volume).copied_blocks == 0
    volume.advance(12h)
  }
}

test "a save drops a move that involves either file, with no refund" {
  var volume = studio_in_a_move()
  moving = each("forest", "harbor")
  (draft, name) = each((moving, "scene"), ("draft", moving))
  volume.replace(draft, name)
  expect not volume.stats().is_moving and volume.stats().copied_today == 150
}

test "any other move carries on" {
  var volume = studio_in_a_move()
  warm(edit volume, "scene", 100, 101, times: 1)
  save(edit volume)
  migration = migrate(edit volume)
  expect migration.copied_blocks == 50 and migration.begun.is_empty()
}

test "a saved draft with no heat can be removed while its own blocks are being displaced" {
  var volume = studio_in_a_move()
  volume.replace("forest", "scene")
  expect volume.migrate(10).begun.size == 1
  volume.remove("scene")
  expect not volume.stats().is_moving
  expect migrate(edit volume).copied_blocks == 40 and promoted(volume, "harbor") == [(100, 200)]
}

test "unchanged blocks stay promoted, and take none of the allowance" {
  var volume = studio()
  warm(edit volume, "scene", 100, 200)
  _ = migrate(edit volume)
  mark(edit volume, "draft", [100, 150, 199])

  before = volume.stats()
  save(edit volume)
  expect volume.names() == ["scene"] and promoted(volume) == [(101, 150), (151, 199)]
  expect_heat(volume, Span { start: 100, end: 200 }, 10.0, 990.0)

  stats = volume.stats()
  expect stats.free_fast_blocks == 39_903 and stats.free_slow_blocks == 1_028_576
  expect stats.copied_today == 100
  expect stats.fast.blocks_read == before.fast.blocks_read + 100
  expect stats.slow.blocks_read == before.slow.blocks_read + 100
  expect stats.fast.busy == before.fast.busy + 280us
  expect stats.slow.busy == before.slow.busy + 10_500us
}

test "the latest bytes are compared, and the blocks that stay are clean" {
  var volume = studio(Options { ..roomy, fast_blocks: 100 })
  warm(edit volume, "scene", 100, 200)
  _ = migrate(edit volume)
  mark(edit volume, "scene", [110, 120])
  mark(edit volume, "draft", [110])
  save(edit volume)
  expect promoted(volume) == [(100, 120), (121, 200)]

  volume.advance(14 * 24h)
  warm(edit volume, "scene", 5000, 5100)
  written = volume.stats().slow.blocks_written
  expect migrate(edit volume).copied_blocks == 100
  expect volume.stats().slow.blocks_written == written and promoted(volume) == [(5000, 5100)]
  expect first_byte(edit volume, 110) == 7 and first_byte(edit volume, 120) == 0
}

test "what a move has copied so far stays promoted" {
  var volume = studio()
  warm(edit volume, "scene", 100, 200)
  expect volume.migrate(50).copied_blocks == 50 and volume.stats().is_moving
  mark(edit volume, "draft", [190])
  save(edit volume)
  expect not volume.stats().is_moving and volume.stats().copied_today == 50
  expect promoted(volume) == [(100, 150)]
  expect migrate(edit volume).copied_blocks == 50 and first_byte(edit volume, 190) == 7
}

test "the draft's own promoted blocks stay as they are, written or not, and none is held twice" {
  var volume = studio(Options { ..roomy, fast_blocks: 200 })
  warm(edit volume, "scene", 100, 200)
  warm(edit volume, "draft", 150, 250)
  _ = migrate(edit volume)
  mark(edit volume, "scene", [160])
  mark(edit volume, "draft", [160, 170])
  save(edit volume)
  expect promoted(volume) == [(100, 250)] and volume.stats().free_fast_blocks == 50

  volume.advance(14 * 24h)
  warm(edit volume, "scene", 5000, 5200)
  expect migrate(edit volume).copied_blocks == 300
  expect first_byte(edit volume, 160) == 7 and first_byte(edit volume, 170) == 7
}
