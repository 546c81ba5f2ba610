// Times calls on a slow device whose files and free blocks lie in a million pieces, and on a volume
// whose heat records are full.

import hotextents { Options, Volume }
import random

const block_size = 4096
const pieces = 1 << 20

fn timed(name: Str, work: fn() fails hotextents.Error) fails hotextents.Error {
  start = Clock.monotonic()
  work()
  Console.print("{Clock.monotonic() - start} to {name}")
}

fn grow_in_turns(edit volume: Volume, names: [Str], blocks: Size, turns: Size) {
  files = names.map(name => volume.create(name))
  for turn in 1..=turns {
    for file in files { volume.resize(file, turn * blocks * block_size) }
  }
}

fn empty_volume() -> Volume {
  Volume(Options { fast_blocks: 0, slow_blocks: 1 << 30, daily_blocks: 0 })
}

fn time_heat() {
  var volume = empty_volume(), files = List.filled_by(1 << 17, i => volume.create("{i}"))
  for edit file in files {
    volume.resize(file, 2)
    _ = volume.read(edit file, 1, 1)
  }

  timed("show every file's heat", () => for file in files { _ = volume.heat(file) })
}

fn main() {
  time_heat()

  var volume = empty_volume()
  timed("grow two files in turns", () => grow_in_turns(edit volume, ["a", "b"], 16, pieces))
  timed("remove the first", () => volume.remove("a"))
  timed("grow two that fit in no gap", () => grow_in_turns(edit volume, ["c", "d"], 17, pieces / 4))
  timed("fill the gaps", () => grow_in_turns(edit volume, ["e"], 16, pieces))
  timed("remove them all", () => for name in volume.names() { volume.remove(name) })

  var names = List.filled_by(pieces, i => "{i}"), rng = random.new(1)
  timed("make small files", () => for name in names { volume.resize(volume.create(name), 1) })
  rng.shuffle(edit names)
  timed("remove them in any order", () => for name in names { volume.remove(name) })
  if volume.stats().free_slow_blocks != 1 << 30 { panic("blocks were lost") }
}
