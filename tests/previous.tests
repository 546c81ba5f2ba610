// A draft is saved over a scene, which is kept as the previous version.

import hotextents { Options, Run, Span, Volume }
import ./helpers {
  add_file, block, expect_heat, first_byte, mark, mebibyte, migrate, promoted, read_whole, roomy,
  scene_size, stream, studio, studio_in_a_move, warm,
}

fn save(edit volume: Volume) { volume.replace_keeping("draft", "scene", "scene1") }

test "the scene keeps its heat and unchanged blocks, and the previous version just its bytes" {
  var volume = studio()
  mark(edit volume, "scene", [120])
  warm(edit volume, "scene", 100, 200)
  _ = migrate(edit volume)
  mark(edit volume, "draft", [150])
  save(edit volume)
  expect volume.names() == ["scene", "scene1"]
  expect promoted(volume) == [(100, 120), (121, 150), (151, 200)]
  expect_heat(volume, Span { start: 100, end: 200 }, 10.0, 990.0)
  expect volume.heat(volume.open("scene1")).is_empty() and promoted(volume, "scene1").is_empty()

  stats = volume.stats()
  expect stats.free_fast_blocks == 39_902 and stats.free_slow_blocks == 1_008_576
  expect stats.copied_today == 100
  expect migrate(edit volume).copied_blocks == 2
  expect first_byte(edit volume, 120) == 0 and first_byte(edit volume, 120, "scene1") == 7
  expect first_byte(edit volume, 150) == 7 and first_byte(edit volume, 150, "scene1") == 0
}

test "on a full volume with no allowance, each handle stays with its version" {
  var volume = studio(Options { ..roomy, slow_blocks: 40_000, daily_blocks: 0 })
  expect volume.replace_keeping("x", "scene", "scene") fails :not_found
  expect volume.replace_keeping("draft", "scene", "scene") fails :already_exists
  expect volume.replace_keeping("draft", "scene", "draft") fails :already_exists
  expect volume.replace_keeping("draft", "draft", "scene1") fails :already_exists
  expect volume.replace_keeping("draft", "x", "x") fails :already_exists

  var artist = volume.open("scene"), backup = volume.open_for_backup("scene")
  var draft = volume.open("draft")
  mark(edit volume, "draft", [0])
  save(edit volume)
  expect volume.read(edit artist, 0, 1) == [0] and volume.read(edit backup, 0, 1) == [0]
  expect volume.read(edit draft, 0, 1) == [7]
}

test "the version before the previous one is removed" {
  var volume = studio()
  mark(edit volume, "draft", [0])
  save(edit volume)

  var oldest = volume.open("scene1")
  volume.resize(volume.create("draft"), 100 * block)
  save(edit volume)
  expect volume.read(edit oldest, 0, 1) fails :not_found
  expect first_byte(edit volume, 0, "scene1") == 7
  expect volume.size(volume.open("scene")) == 100 * block
  expect volume.stats().free_slow_blocks == 1_028_476
}

test "a draft that replaces nothing leaves the previous version alone" {
  var volume = studio(), artist = volume.open("scene")
  mark(edit volume, "scene", [0])
  volume.rename("scene", "scene1")
  save(edit volume)
  expect volume.names() == ["scene", "scene1"]
  expect first_byte(edit volume, 0) == 0 and first_byte(edit volume, 0, "scene1") == 7
  expect volume.read(edit artist, 0, 1) == [7]
}

test "a pass that finishes in the previous version isn't counted, but later reads are" {
  var volume = studio(), reader = volume.open("scene")
  stream(edit volume, edit reader, 0, 40 * mebibyte)
  save(edit volume)
  stream(edit volume, edit reader, 40 * mebibyte, scene_size)
  expect volume.heat(reader).is_empty() and migrate(edit volume).copied_blocks == 0

  warm(edit volume, "scene1", 500, 501)
  expect migrate(edit volume).copied_blocks == 1
  expect promoted(volume, "scene1") == [(500, 501)] and promoted(volume).is_empty()
}

test "of a pass that breaks off in the previous version, only the jump away is counted" {
  var volume = studio(), reader = volume.open("scene")
  stream(edit volume, edit reader, 0, 2 * mebibyte)
  save(edit volume)
  stream(edit volume, edit reader, 2 * mebibyte, each(2, 3) * mebibyte)
  _ = volume.read(edit reader, 9000 * block, 1)
  expect volume.heat(reader) == [Run { span: Span.of_size(9000, 1), random: 1.0, sequential: 0.0 }]
  expect_heat(volume, Span { start: 0, end: 512 }, 1.0, 511.0)
}

test "the previous version doesn't remember the scene's last read, but its handle does" {
  var volume = studio(), artist = volume.open("scene")
  _ = volume.read(edit artist, 500 * block, block)
  save(edit volume)

  var (reader, random) = each((volume.open("scene1"), 1.0), (copy artist, 0.0))
  _ = volume.read(edit reader, 501 * block, block)
  expect volume.heat(reader)
    == [Run { span: Span.of_size(501, 1), random, sequential: 1.0 - random }]
}

test "passes before a save count for the scene, and the previous version needs four of its own" {
  var volume = studio()
  for _ in 0..3 { read_whole(edit volume) }
  save(edit volume)
  read_whole(edit volume)
  for _ in 0..3 { read_whole(edit volume, "scene1") }
  expect migrate(edit volume).copied_blocks == 20_000 and promoted(volume) == [(0, 20_000)]

  read_whole(edit volume, "scene1")
  expect migrate(edit volume).copied_blocks == 20_000
}

test "a move that's half done is dropped, and the rest is promoted for the saved scene" {
  var volume = studio()
  warm(edit volume, "scene", 100, 200)
  expect volume.migrate(50).copied_blocks == 50 and volume.stats().is_moving
  save(edit volume)
  expect not volume.stats().is_moving and promoted(volume) == [(100, 150)]
  expect migrate(edit volume).copied_blocks == 50
  expect promoted(volume) == [(100, 200)] and promoted(volume, "scene1").is_empty()
}

test "a move is dropped just if it involves one of the three files" {
  var volume = studio_in_a_move()
  save(edit volume)
  expect volume.stats().is_moving

  moving = each("forest", "harbor")
  (draft, name, previous) =
    each((moving, "scene", "scene1"), ("scene", moving, "scene1"), ("scene", "scene1", moving))
  volume.replace_keeping(draft, name, previous)
  expect not volume.stats().is_moving and volume.stats().copied_today == 150
}

test "going back keeps the blocks that are the same in both versions promoted" {
  var volume = studio()
  warm(edit volume, "scene", 100, 200)
  _ = migrate(edit volume)
  mark(edit volume, "draft", [150])
  save(edit volume)
  volume.replace("scene1", "scene")
  expect volume.names() == ["scene"] and promoted(volume) == [(100, 150), (151, 200)]
  expect migrate(edit volume).copied_blocks == 1 and first_byte(edit volume, 150) == 0
}

test "writes that were only on the fast device are kept, though the allowance is spent" {
  var volume = studio(Options { fast_blocks: 150, slow_blocks: 40_000, daily_blocks: 150 })
  warm(edit volume, "scene", 100, 200)
  warm(edit volume, "scene", 5000, 5050)
  expect migrate(edit volume).copied_blocks == 150
  mark(edit volume, "scene", [110, 120])
  mark(edit volume, "draft", [110])

  before = volume.stats()
  save(edit volume)
  expect promoted(volume) == [(100, 120), (121, 200), (5000, 5050)]
  expect promoted(volume, "scene1").is_empty()

  // Only the extent that was written is copied back.
  stats = volume.stats()
  expect stats.slow.blocks_written == before.slow.blocks_written + 100
  expect stats.fast.blocks_written == before.fast.blocks_written and stats.copied_today == 150

  mark(edit volume, "scene", [130])
  expect [110, 120, 130].map(at => first_byte(edit volume, at)) == [7, 0, 7]
  expect [110, 120, 130].map(at => first_byte(edit volume, at, "scene1")) == [7, 7, 0]
}

test "nightly backups through open don't add up, when each has a save in its middle" {
  var volume = studio()
  for _ in 0..7 {
    var backup = volume.open("scene")
    stream(edit volume, edit backup, 0, 40 * mebibyte)
    save(edit volume)
    stream(edit volume, edit backup, 40 * mebibyte, scene_size)
    read_whole(edit volume, "scene1")
    add_file(edit volume, "draft")
    expect volume.stats().heat_records == 0 and migrate(edit volume).copied_blocks == 0
    volume.advance(12h)
  }
}
