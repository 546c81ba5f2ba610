// A backup that says what it is gets the latest bytes, and leaves no trace but the devices' work.

import hotextents { Options, Volume }

const block = 4096
const scene_size = 20_000 * block

fn studio() -> Volume {
  var volume = Volume(Options { fast_blocks: 40_000, slow_blocks: 1 << 20, daily_blocks: 40_000 })
  volume.resize(volume.create("scene"), scene_size)
  volume
}

test "a backup gets the latest bytes from both devices during a move" {
  var volume = studio(), artist = volume.open("scene"), backup = volume.open_for_backup("scene")
  for _ in 0..10 { _ = volume.read(edit artist, 100 * block, 100 * block) }
  expect volume.migrate(50).copied_blocks == 50 and volume.stats().is_moving

  var expected = List.filled(100 * block, u8(0))
  for at in [110, 190] {
    volume.write(artist, at * block, [7])
    expected[(at - 100) * block] = 7
  }

  before = volume.stats()
  expect volume.read(edit backup, 100 * block, 100 * block) == expected
  expect volume.stats().fast.blocks_read == before.fast.blocks_read + 50
  expect volume.stats().slow.blocks_read == before.slow.blocks_read + 50
}

test "a backup's handle writes, resizes, follows a rename and finds nothing after a removal" {
  var volume = studio(), backup = volume.open_for_backup("scene")
  expect volume.open_for_backup("harbor") fails :not_found

  volume.rename("scene", "harbor")
  volume.write(backup, 0, [7])
  expect volume.read(edit backup, 0, 1) == [7]

  volume.resize(backup, 2)
  expect volume.read(edit backup, 0, block) == [7, 0]

  volume.remove("harbor")
  expect volume.read(edit backup, 0, 1) fails :not_found
}
