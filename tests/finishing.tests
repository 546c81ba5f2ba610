// A migration that copies less than it may leaves nothing for another to move.

import hotextents { Options, Span, Volume }
import random
import ./helpers { add_file, first_byte, mark, migrate, promoted, roomy, warm }

test "one call displaces all the written parts that it can pay for" {
  var volume = Volume(Options { ..roomy, fast_blocks: 15_050 })
  for name in ["old", "new"] { add_file(edit volume, name, 200_000) }
  for k in 1..=50 { warm(edit volume, "old", 1000 * k, 1000 * k + 301) }
  expect migrate(edit volume).copied_blocks == 15_050
  mark(edit volume, "old", List.filled_by(50, k => 1000 * (k + 1)))
  volume.advance(30 * 24h)

  parts = List.filled_by(150, k => (1000 * (k + 1), 1000 * (k + 1) + 100))
  for (start, end) in parts { warm(edit volume, "new", start, end) }
  expect migrate(edit volume).copied_blocks == 30_000 and promoted(volume, "new") == parts
  expect migrate(edit volume).copied_blocks == 0
}

test "a small part that can't pay for a copy back displaces what a larger one has just promoted" {
  var volume = Volume(Options { ..roomy, fast_blocks: 100 })
  for name in ["old", "small", "large"] { add_file(edit volume, name) }
  warm(edit volume, "old", 100, 200)
  _ = migrate(edit volume)
  mark(edit volume, "old", [100])
  volume.advance(30 * 24h)

  warm(edit volume, "small", 100, 103, times: 2)
  warm(edit volume, "large", 100, 120, times: 3)
  migration = migrate(edit volume)
  expect migration.copied_blocks == 43
  expect migration.begun.map(move => move.incoming.name) == ["large", "small"]
  expect migration.begun.map(move => move.outgoing.map(part => part.name)) == [["old"], ["large"]]
  expect promoted(volume, "old") == [(120, 200)]
  expect promoted(volume, "small") == [(100, 103)] and promoted(volume, "large") == [(103, 120)]
  expect migrate(edit volume).copied_blocks == 0 and first_byte(edit volume, 100, "old") == 7
}

test "a move that's under way when the day ends is dropped, and the rest is a new one" {
  var volume = Volume(roomy)
  add_file(edit volume, "scene")
  volume.advance(24h - 1s)
  warm(edit volume, "scene", 100, 200)
  expect volume.migrate(40).copied_blocks == 40 and volume.stats().is_moving

  volume.advance(1s)
  expect not volume.stats().is_moving and volume.stats().copied_today == 0
  expect promoted(volume) == [(100, 140)]

  migration = migrate(edit volume)
  expect migration.copied_blocks == 60
  expect migration.begun.map(move => move.incoming.span) == [Span { start: 140, end: 200 }]
}

type Length = Int where 1 <= it <= 40
type Few = Int where 1 <= it <= 12
type Hours = Int where 0 <= it <= 400
type Limit = Int where 1 <= it <= 400

// Each part is a file's only one, so that no two are joined.
data Part { size: Length, reads: Few, is_written: Bool }

fn expect_finished(fast_blocks: Size, daily_blocks: Size, days: [(List<Part>, Hours)]) {
  var volume = Volume(Options { ..roomy, fast_blocks, daily_blocks }), files = 0
  for (parts, hours) in days {
    for i, part in parts {
      add_file(edit volume, "{files + i}", 50)
      warm(edit volume, "{files + i}", 1, 1 + part.size, part.reads)
    }

    for move in migrate(edit volume).begun {
      var price = move.incoming.cost
      for part in move.outgoing { price += part.saving + part.cost }
      expect move.incoming.saving > price
    }

    expect migrate(edit volume).begun.is_empty()

    for i, part in parts {
      if part.is_written { mark(edit volume, "{files + i}", [1]) }
    }

    files += parts.size
    volume.advance(hours * 1h)
  }
}

test "a second call moves nothing, whatever is on the fast device and whatever waits" (
  fast_blocks: Limit,
  daily_blocks: Limit?,
  days: List<(List<Part>, Hours)>,
) {
  expect_finished(fast_blocks, daily_blocks else 40_000, days)
}

// Generated lists are mostly too short to fill the fast device with written parts.
test "nor on a crowded volume" (fast_blocks: Limit, daily_blocks: Limit?, seed: u64) {
  var rng = random.new(seed)
  days = List.filled_by(5, _ => {
    parts = List.filled_by(30, _ => Part {
      size: rng.below(rng.below(40) + 1) + 1,
      reads: rng.below(rng.below(12) + 1) + 1,
      is_written: rng.below(4) > 0,
    })

    (parts, Hours(rng.below(400)))
  })

  expect_finished(fast_blocks, daily_blocks else 40_000, days)
}
