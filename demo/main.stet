// Two weeks in an art studio. The busy part of a scene moves to the fast device, a backup changes
// nothing, and next week's work takes the first week's place.

import hotextents { Options, Volume }
import random

const block = 4096

// Reads 2,000 blocks at random from the 4,000 that begin at `start`, and says how long that took.
fn work_on(edit volume: Volume, name: Str, start: Size, edit rng: random.Rng) {
  var file = volume.open(name)
  before = busy_time(volume)
  for _ in 0..2000 {
    _ = volume.read(edit file, (start + rng.below(4000)) * block, block)
  }

  Console.print("  2,000 reads of {name} took {(busy_time(volume) - before).ms()} ms")
}

fn busy_time(volume: Volume) -> Duration { volume.stats().fast.busy + volume.stats().slow.busy }

fn back_up(edit volume: Volume, name: Str) {
  var file = volume.open_for_backup(name), buffer = List.filled(256 * block, u8(0)), offset = 0
  while offset < volume.size(file) { offset += volume.read_into(edit file, offset, edit buffer) }
  Console.print("  a backup read all of {name}")
}

fn migrate(edit volume: Volume) {
  for move in volume.migrate(10_000).begun {
    part = move.incoming
    Console.print(
      "  promoted {part.name} {part.span.start}..{part.span.end}, to save {part.saving.ms()} ms"
    )
    for out in move.outgoing {
      Console.print(
        "    in place of {out.name} {out.span.start}..{out.span.end}, which saved {out.saving.ms()} ms"
      )
    }
  }
}

fn main() {
  var volume = Volume(Options { fast_blocks: 4000, slow_blocks: 1_000_000, daily_blocks: 3000 })
  var rng = random.new(7)
  for name in ["forest", "harbor"] { volume.resize(volume.create(name), 50_000 * block) }

  for (week, name, start) in [(1, "forest", 12_000), (2, "harbor", 30_000)] {
    for day in 1..=3 {
      Console.print("Week {week}, day {day}")
      work_on(edit volume, name, start, edit rng)
      if week == 1 and day == 3 { back_up(edit volume, "harbor") }
      migrate(edit volume)
      volume.advance(24h)
    }

    volume.advance(4 * 24h)
  }
}
