// Times calls on a slow device whose files and free blocks lie in a million pieces.

import hotextents { Options, Volume }

const block_size = 4096
const pieces = 1 << 20

fn timed(name: Str, work: fn() fails hotextents.Error) fails hotextents.Error {
  start = Clock.monotonic()
  work()
  Console.print("{Clock.monotonic() - start} to {name}")
}

fn grow_in_turns(edit volume: Volume, names: [Str], blocks: Size, turns: Size) {
  files = names.map(name => volume.create(name))
  for turn in 1..=turns {
    for file in files { volume.resize(file, turn * blocks * block_size) }
  }
}

fn main() {
  var volume = Volume(Options { fast_blocks: 0, slow_blocks: 1 << 30, daily_blocks: 0 })
  timed("grow two files in turns", () => grow_in_turns(edit volume, ["a", "b"], 16, pieces))
  timed("remove the first", () => volume.remove("a"))
  timed("remove the second", () => volume.remove("b"))
}
