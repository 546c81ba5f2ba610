// A backup that says what it is gets the latest bytes, and leaves no trace but the devices' work.

import hotextents { Handle, Options, Span, Volume }

const block = 4096
const mebibyte = 1 << 20
const scene_size = 20_000 * block

fn studio() -> Volume {
  var volume = Volume(Options { fast_blocks: 40_000, slow_blocks: 1 << 20, daily_blocks: 40_000 })
  volume.resize(volume.create("scene"), scene_size)
  volume
}

test "a backup gets the latest bytes from both devices during a move" {
  var volume = studio(), artist = volume.open("scene"), backup = volume.open_for_backup("scene")
  for _ in 0..10 { _ = volume.read(edit artist, 100 * block, 100 * block) }
  expect volume.migrate(50).copied_blocks == 50 and volume.stats().is_moving

  var expected = List.filled(100 * block, u8(0))
  for at in [110, 190] {
    volume.write(artist, at * block, [7])
    expected[(at - 100) * block] = 7
  }

  before = volume.stats()
  expect volume.read(edit backup, 100 * block, 100 * block) == expected
  expect volume.stats().fast.blocks_read == before.fast.blocks_read + 50
  expect volume.stats().slow.blocks_read == before.slow.blocks_read + 50
}

test "a backup's handle writes, resizes, follows a rename and finds nothing after a removal" {
  var volume = studio(), backup = volume.open_for_backup("scene")
  expect volume.open_for_backup("harbor") fails :not_found

  volume.rename("scene", "harbor")
  volume.write(backup, 0, [7])
  expect volume.read(edit backup, 0, 1) == [7]

  volume.resize(backup, 2)
  expect volume.read(edit backup, 0, block) == [7, 0]

  volume.remove("harbor")
  expect volume.read(edit backup, 0, 1) fails :not_found
}

fn migrate(edit volume: Volume) -> Size { volume.migrate(40_000).copied_blocks }

fn stream(edit volume: Volume, edit file: Handle, start: Size, end: Size) {
  for offset in start..end by mebibyte {
    _ = volume.read(edit file, offset, min(mebibyte, end - offset))
  }
}

test "a backup that reopens the file for each read gets only the artist's block promoted" {
  var volume = studio(), artist = volume.open("scene")
  for offset in 0..scene_size by mebibyte {
    var backup = volume.open_for_backup("scene")
    _ = volume.read(edit backup, offset, mebibyte)
    _ = volume.read(edit artist, 100 * block, block)
  }

  expect migrate(edit volume) == 1
  expect volume.promoted(artist) == [Span { start: 100, end: 101 }]
}

type Habit = reopens | reads_quarters | retries | starts_again

fn back_up(edit volume: Volume, habit: Habit) {
  var file = volume.open_for_backup("scene")
  match habit {
    :reopens => for offset in 0..scene_size by mebibyte {
      file = volume.open_for_backup("scene")
      _ = volume.read(edit file, offset, mebibyte)
    }
    :reads_quarters => for offset in 0..scene_size by scene_size / 4 {
      file = volume.open_for_backup("scene")
      stream(edit volume, edit file, offset, offset + scene_size / 4)
    }
    :retries => {
      stream(edit volume, edit file, 0, 40 * mebibyte)
      stream(edit volume, edit file, 39 * mebibyte, scene_size)
    }
    :starts_again => {
      stream(edit volume, edit file, 0, 60 * mebibyte)
      stream(edit volume, edit file, 0, scene_size)
    }
  }
}

test "a week of backups leaves no heat and copies nothing, whatever their habit" {
  var volume = studio()
  habit = each(Habit.all)
  for _ in 0..7 {
    back_up(edit volume, habit)
    expect volume.heat(volume.open("scene")).is_empty() and volume.stats().heat_records == 0
    expect migrate(edit volume) == 0
    volume.advance(24h)
  }
}

fn read_whole(edit volume: Volume, take file: Handle) {
  stream(edit volume, edit file, 0, scene_size)
}

test "a backup isn't the pass that gets a file promoted, but a fourth person's is" {
  var volume = studio()
  for _ in 0..3 { read_whole(edit volume, volume.open("scene")) }
  read_whole(edit volume, volume.open_for_backup("scene"))
  expect migrate(edit volume) == 0

  read_whole(edit volume, volume.open("scene"))
  expect migrate(edit volume) == 20_000
}

test "a backup has no say in whether the next read is sequential" {
  (next, random, sequential) = each((501, 1.0, 1.0), (9001, 2.0, 0.0))
  var volume = studio(), artist = volume.open("scene"), backup = volume.open_for_backup("scene")
  _ = volume.read(edit artist, 500 * block, block)
  _ = volume.read(edit backup, 9000 * block, block)

  var newcomer = volume.open("scene")
  _ = volume.read(edit newcomer, next * block, block)
  heat = volume.heat(artist)
  expect (heat.sum(run => run.random), heat.sum(run => run.sequential)) == (random, sequential)
}
