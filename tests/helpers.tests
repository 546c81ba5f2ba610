// The volumes, reads and checks that several tests share. They use only the public calls.

import hotextents { Handle, Migration, Options, RecordLimit, Span, Timing, Volume }

pub const block = 4096
pub const mebibyte = 1 << 20
pub const scene_size = 20_000 * block

pub const roomy = Options { fast_blocks: 40_000, slow_blocks: 1 << 20, daily_blocks: 40_000 }

// No fast device could make a move more tempting than this one. The slow one's timing is in
// microseconds, and `per_block` is how much longer it takes than the fast one.
pub fn most_tempting(seek: Size, per_block: Size, max_heat_records: RecordLimit) -> Options {
  Options {
    fast_blocks: 1000,
    slow_blocks: 1000,
    daily_blocks: 1000,
    block_size: 4,
    max_heat_records,
    fast_timing: Timing { seek: 0s, per_block: 1us },
    slow_timing: Timing { seek: seek * 1us, per_block: (per_block + 1) * 1us },
  }
}

// Each file has this many blocks.
pub fn volume_with(options: Options, names: [Str], blocks: Size = 20_000) -> Volume {
  var volume = Volume(options)
  for name in names {
    volume.resize(volume.create(name), blocks * options.block_size)
  }

  volume
}

pub fn studio(options: Options = roomy) -> Volume { volume_with(options, ["scene", "draft"]) }

pub fn add_file(edit volume: Volume, name: Str, blocks: Size = 20_000) {
  volume.resize(volume.create(name), blocks * block)
}

pub fn save(edit volume: Volume) { volume.replace("draft", "scene") }

// It may copy as much as any of these volumes allows in a day.
pub fn migrate(edit volume: Volume) -> Migration { volume.migrate(40_000) }

// Reads the same bytes again and again, through one new handle.
pub fn reread(edit volume: Volume, name: Str, bytes: Span, times: Int) {
  var file = volume.open(name)
  for _ in 0..times { _ = volume.read(edit file, bytes.start, bytes.size()) }
}

// Rereads the blocks from `start` to `end`.
pub fn warm(edit volume: Volume, name: Str, start: Size, end: Size, times: Int = 10) {
  reread(edit volume, name, Span { start: start * block, end: end * block }, times)
}

// Writes a 7 at the start of each block.
pub fn mark(edit volume: Volume, name: Str, blocks: [Int]) {
  for at in blocks { volume.write(volume.open(name), at * block, [7]) }
}

pub fn first_byte(edit volume: Volume, at: Size, name: Str = "scene") -> u8 {
  var file = volume.open(name)
  volume.read(edit file, at * block, 1)[0]
}

pub fn promoted(volume: Volume, name: Str = "scene") -> List<(Int, Int)> {
  volume.promoted(volume.open(name)).map(span => (Int(span.start), Int(span.end)))
}

pub fn busy_time(volume: Volume) -> Duration { volume.stats().fast.busy + volume.stats().slow.busy }

pub fn expect_heat(volume: Volume, span: Span, random: F64, sequential: F64) {
  [run] = volume.heat(volume.open("scene")) else panic("expected one run")
  expect run.span == span
  expect run.random.is_near(random, 1e-9) and run.sequential.is_near(sequential, 1e-9)
}

// Reads the bytes from `start` to `end` in order, `step` at a time.
pub fn stream(
  edit volume: Volume,
  edit file: Handle,
  start: Size,
  end: Size,
  step: Size = mebibyte,
) {
  for offset in start..end by step { _ = volume.read(edit file, offset, min(step, end - offset)) }
}

// Reads as far as the byte `end`, through a new handle.
pub fn read_front(edit volume: Volume, name: Str, end: Size, step: Size) {
  var file = volume.open(name)
  stream(edit volume, edit file, 0, end, step)
}

// Its last read may ask for more than the file has left.
pub fn read_whole(edit volume: Volume, name: Str = "scene", step: Size = mebibyte) {
  read_front(edit volume, name, volume.size(volume.open(name)).round_up(step), step)
}

// The harbor is halfway through displacing the forest.
pub fn studio_in_a_move() -> Volume {
  var volume = studio(Options { ..roomy, fast_blocks: 100 })
  for (name, times, max_blocks) in [("forest", 10, 100), ("harbor", 50, 50)] {
    add_file(edit volume, name)
    warm(edit volume, name, 100, 200, times)
    expect volume.migrate(max_blocks).copied_blocks == max_blocks
  }

  volume
}

// Checks what the counts of all of the scene's runs add up to.
pub fn expect_total_heat(volume: Volume, random: F64, sequential: F64) {
  heat = volume.heat(volume.open("scene"))
  expect heat.sum(run => run.random).is_near(random, 1e-9)
  expect heat.sum(run => run.sequential).is_near(sequential, 1e-9)
}
