// Times the package on a studio's worth of data, and checks how well it finds the busy parts.
//
// 200 scenes of 16 GiB sit on a 4 TiB disk, beside a fast device of 16 GiB. Each week 400 new parts
// of 32 MiB are busy, and get nine reads in ten. Each night a backup reads one whole scene.

import hotextents { Handle, Options, Volume }
import random

const block_size = 4096
const scene_blocks = 1 << 22
const part_blocks = 1 << 13
const daily_blocks = 1 << 21
const max_heat_records = 32_768
const reads_per_hour = 20_000

data Part { scene: Int, start: Size }

type Studio {
  volume: Volume,
  scenes: List<Handle>,
  busy: List<Part> = [],
  rng: random.Rng = random.new(1),
  reading: Duration = 0s,
  migrating: Duration = 0s,
}

fn Studio.new() -> Studio {
  var volume =
    Volume(Options { fast_blocks: 1 << 22, slow_blocks: 1 << 30, daily_blocks, max_heat_records })
  scenes = List.filled_by(200, i => volume.create("scene {i}"))
  for scene in scenes { volume.resize(scene, scene_blocks * block_size) }
  Studio { volume, scenes }
}

fn Studio.any_part(edit self) -> Part {
  Part { scene: @rng.below(@scenes.size), start: @rng.below(scene_blocks - part_blocks) }
}

// Returns how many of the hour's reads the fast device served.
fn Studio.work_an_hour(edit self) -> Int {
  var buffer = [u8(0); block_size]
  before = @volume.stats().fast.blocks_read
  start = Clock.monotonic()
  for _ in 0..reads_per_hour {
    part = if @rng.below(10) == 0 { @any_part() } else { @busy[@rng.below(@busy.size)] }
    offset = (part.start + @rng.below(part_blocks)) * block_size
    _ = @volume.read_into(edit @scenes[part.scene], offset, edit buffer)
  }

  served = @volume.stats().fast.blocks_read - before
  middle = Clock.monotonic()
  _ = @volume.migrate(daily_blocks)
  @reading += middle - start
  @migrating += Clock.monotonic() - middle
  served
}

fn Studio.back_up(edit self, name: Str) {
  var file = @volume.open(name), buffer = List.filled(1 << 20, u8(0)), offset = 0
  while offset < @volume.size(file) { offset += @volume.read_into(edit file, offset, edit buffer) }
}

// Returns the percentage of the day's reads that the fast device served.
fn Studio.work_a_day(edit self, day: Int) -> Int {
  written = @volume.stats().fast.blocks_written + @volume.stats().slow.blocks_written
  var served = 0
  for _ in 0..10 {
    served += @work_an_hour()
    @volume.advance(1h)
  }

  @back_up("scene {day}")
  stats = @volume.stats()
  copied = stats.fast.blocks_written + stats.slow.blocks_written - written
  if copied > daily_blocks { panic("migration went over its allowance") }
  if stats.heat_records > max_heat_records { panic("there are too many heat records") }

  percent = served * 100 / (10 * reads_per_hour)
  Console.print("day {day + 1}: {percent}% fast, {copied} blocks copied")
  @volume.advance(14h)
  percent
}

// The scenes above are all zeros. This times reads of a gibibyte that has really been written.
fn time_written_data() {
  var volume = Volume(Options { fast_blocks: 1 << 16, slow_blocks: 1 << 18, daily_blocks })
  var file = volume.create("scene"), rng = random.new(2), buffer = [u8(0); block_size]
  for block in 0..1 << 18 {
    buffer.store_le32(0, u32(block))
    volume.write(file, block * block_size, buffer)
  }

  start = Clock.monotonic()
  for i in 0..2_000_000 {
    block = rng.below(if i % 2 == 0 { 1 << 15 } else { 1 << 18 })
    _ = volume.read_into(edit file, block * block_size, edit buffer)
    if buffer.load_le32(0) != block { panic("a read returned the wrong block") }
    if i % 100_000 == 0 { _ = volume.migrate(10_000) }
  }

  Console.print("{(Clock.monotonic() - start).micros() / 2000} ns for a read of written data")
}

fn main() -> u8 {
  var studio = Studio(), worst_end_of_week = 100
  for day in 0..28 {
    if day % 7 == 0 { studio.busy = List.filled_by(400, _ => studio.any_part()) }
    percent = studio.work_a_day(day)
    if day % 7 == 6 { worst_end_of_week = min(worst_end_of_week, percent) }
  }

  Console.print("{studio.reading.micros() * 1000 / (280 * reads_per_hour)} ns for a read")
  Console.print("{studio.migrating / 280} for a migration")
  time_written_data()

  // 90% is the best that there can be.
  if worst_end_of_week >= 85 { 0 } else { 1 }
}
