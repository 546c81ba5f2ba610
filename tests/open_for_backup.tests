// A backup that says what it is gets the latest bytes, and leaves no trace but the devices' work.

import hotextents { Handle, Options, Stats, Volume }
import ./helpers {
  block, mebibyte, migrate, promoted, read_whole, roomy, scene_size, stream, volume_with,
}

test "a backup gets the latest bytes from both devices during a move" {
  var volume = volume_with(roomy, ["scene"])
  var artist = volume.open("scene")
  var backup = volume.open_for_backup("scene")
  for _ in 0..10 { _ = volume.read(edit artist, 100 * block, 100 * block) }
  expect volume.migrate(50).copied_blocks == 50 and volume.stats().is_moving

  var expected = List.filled(100 * block, u8(0))
  for at in [110, 190] {
    volume.write(artist, at * block, [7])
    expected[(at - 100) * block] = 7
  }

  before = volume.stats()
  expect volume.read(edit backup, 100 * block, 100 * block) == expected
  expect volume.stats().fast.blocks_read == before.fast.blocks_read + 50
  expect volume.stats().slow.blocks_read == before.slow.blocks_read + 50
}

test "a backup's handle writes, resizes, follows a rename and finds nothing after a removal" {
  var volume = volume_with(roomy, ["scene"]), backup = volume.open_for_backup("scene")
  expect volume.open_for_backup("harbor") fails :not_found

  volume.rename("scene", "harbor")
  volume.write(backup, 0, [7])
  expect volume.read(edit backup, 0, 1) == [7]

  volume.resize(backup, 2)
  expect volume.read(edit backup, 0, block) == [7, 0]

  volume.remove("harbor")
  expect volume.read(edit backup, 0, 1) fails :not_found
}

test "a backup that reopens the file for each read gets only the artist's block promoted" {
  var volume = volume_with(roomy, ["scene"]), artist = volume.open("scene")
  for offset in 0..scene_size by mebibyte {
    var backup = volume.open_for_backup("scene")
    _ = volume.read(edit backup, offset, mebibyte)
    _ = volume.read(edit artist, 100 * block, block)
  }

  expect migrate(edit volume).copied_blocks == 1
  expect promoted(volume) == [(100, 101)]
}

type Habit = reopens | reads_quarters | retries | starts_again

fn back_up(edit volume: Volume, habit: Habit) {
  var file = volume.open_for_backup("scene")
  match habit {
    :reopens => for offset in 0..scene_size by mebibyte {
      file = volume.open_for_backup("scene")
      _ = volume.read(edit file, offset, mebibyte)
    }
    :reads_quarters => for offset in 0..scene_size by scene_size / 4 {
      file = volume.open_for_backup("scene")
      stream(edit volume, edit file, offset, offset + scene_size / 4)
    }
    :retries => {
      stream(edit volume, edit file, 0, 40 * mebibyte)
      stream(edit volume, edit file, 39 * mebibyte, scene_size)
    }
    :starts_again => {
      stream(edit volume, edit file, 0, 60 * mebibyte)
      stream(edit volume, edit file, 0, scene_size)
    }
  }
}

test "a week of backups leaves no heat and copies nothing, whatever their habit" {
  var volume = volume_with(roomy, ["scene"])
  habit = each(Habit.all)
  for _ in 0..7 {
    back_up(edit volume, habit)
    expect volume.heat(volume.open("scene")).is_empty() and volume.stats().heat_records == 0
    expect migrate(edit volume).copied_blocks == 0
    volume.advance(24h)
  }
}

test "a backup isn't the pass that gets a file promoted, but a fourth person's is" {
  var volume = volume_with(roomy, ["scene"])
  for _ in 0..3 { read_whole(edit volume) }
  var backup = volume.open_for_backup("scene")
  stream(edit volume, edit backup, 0, scene_size)
  expect migrate(edit volume).copied_blocks == 0

  read_whole(edit volume)
  expect migrate(edit volume).copied_blocks == 20_000
}

test "a backup has no say in whether the next read is sequential" {
  (next, random, sequential) = each((501, 1.0, 1.0), (9001, 2.0, 0.0))
  var volume = volume_with(roomy, ["scene"])
  var artist = volume.open("scene")
  var backup = volume.open_for_backup("scene")
  _ = volume.read(edit artist, 500 * block, block)
  _ = volume.read(edit backup, 9000 * block, block)

  var newcomer = volume.open("scene")
  _ = volume.read(edit newcomer, next * block, block)
  heat = volume.heat(artist)
  expect (heat.sum(run => run.random), heat.sum(run => run.sequential)) == (random, sequential)
}

type Name = forest | harbor
type Offset = Int where 0 <= it <= 48
type Length = Int where 0 <= it <= 24
type Few = Int where 1 <= it <= 9

// Which handle a read goes through, and where it starts.
type Way = same_handle | other_handle | new_handle | copy_of_other
type Start = first_byte | after_own_last | after_files_last | at(Offset)

data Read { name: Name, way: Way, start: Start, length: Length, times: Few }

type Step =
  | work(Read)
  | back_up(Read)
  | write(Name, Offset, u8)
  | resize(Name, Offset)
  | migrate(Few)
  | wait(Few)

// Someone's two handles on a file.
data Reader { handle: Handle, other: Handle, offset: Size = 0 }

fn Reader.new(handle: Handle) -> Reader { Reader { handle, other: handle } }

// Gets the handle ready for a read, and returns its offset.
fn Reader.prepare(edit self, read: Read, opened: Handle, files_last: Size) -> Size {
  match read.way {
    :same_handle => {}
    :other_handle => swap(edit @handle, edit @other)
    :new_handle => @handle = opened
    :copy_of_other => @handle = @other
  }

  start = match read.start {
    :first_byte => 0
    :after_own_last => @offset
    :after_files_last => files_last
    :at(offset) => offset
  }

  @offset = start + read.length
  start
}

data Scene { artist: Reader, backup: Reader, offset: Size = 0 }

// Two volumes that get the same calls, except that only one gets the backup's reads.
type Twins { quiet: Volume, backed_up: Volume, scenes: List<Scene> }

fn Twins.new(max_heat_records: hotextents.RecordLimit) -> Twins {
  var volume = Volume(Options {
    fast_blocks: 6,
    slow_blocks: 26,
    daily_blocks: 16,
    block_size: 4,
    half_life: 6h,
    max_heat_records,
  })

  for name in Name.all { volume.resize(volume.create(name.name), 48) }
  scenes = Name.all.map(name => Scene {
    artist: Reader(volume.open(name.name)),
    backup: Reader(volume.open_for_backup(name.name)),
  })

  Twins { quiet: volume, backed_up: volume, scenes }
}

fn Twins.work(edit self, read: Read) {
  edit scene = @scenes[Int(read.name)]
  start = scene.artist.prepare(read, @quiet.open(read.name.name), scene.offset)
  scene.offset = scene.artist.offset

  var twin = copy scene.artist.handle
  expected = @quiet.read(edit twin, start, read.length)
  expect @backed_up.read(edit scene.artist.handle, start, read.length) == expected
}

// It gets the bytes that anyone would, and gives the devices the same work.
fn Twins.back_up(edit self, read: Read) {
  edit scene = @scenes[Int(read.name)]
  start = scene.backup.prepare(read, @backed_up.open_for_backup(read.name.name), scene.offset)
  scene.offset = scene.backup.offset

  var spare = copy @backed_up, anyone = spare.open(read.name.name)
  expected = spare.read(edit anyone, start, read.length)
  expect @backed_up.read(edit scene.backup.handle, start, read.length) == expected
  expect @backed_up.stats().fast == spare.stats().fast
  expect @backed_up.stats().slow == spare.stats().slow
}

fn Twins.apply(edit self, step: Step) {
  match step {
    :work(read) => for _ in 0..read.times { @work(read) }
    :back_up(read) => for _ in 0..read.times { @back_up(read) }
    :write(name, offset, byte) => {
      @quiet.write(@quiet.open(name.name), offset, [byte])
      @backed_up.write(@scenes[Int(name)].backup.handle, offset, [byte])
    }
    :resize(name, size) => {
      @quiet.resize(@quiet.open(name.name), size)
      @backed_up.resize(@scenes[Int(name)].backup.handle, size)
    }
    :migrate(blocks) => expect @backed_up.migrate(blocks) == @quiet.migrate(blocks)
    :wait(hours) => {
      @quiet.advance(hours * 1h)
      @backed_up.advance(hours * 1h)
    }
  }
}

fn Twins.check(self) {
  stats = @backed_up.stats()
  expect stats == Stats { ..@quiet.stats(), fast: stats.fast, slow: stats.slow }
  for scene in @scenes {
    expect @backed_up.heat(scene.backup.handle) == @quiet.heat(scene.artist.handle)
    expect @backed_up.promoted(scene.backup.handle) == @quiet.promoted(scene.artist.handle)
  }
}

test "the heat, the moves and the allowance are as they'd be without the backup's reads" (
  steps: List<Step>,
) {
  var twins = Twins(each(2, 8, 1000))
  for step in steps + [Step.migrate(9)] {
    twins.apply(step)
    twins.check()
  }
}
