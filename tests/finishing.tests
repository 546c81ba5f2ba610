// A migration that copies less than it may leaves nothing for another to move.

import hotextents { Options, Volume }
import ./scenes { add_file, mark, migrate, promoted, roomy, warm }

test "one call displaces all the written parts that it can pay for" {
  var volume = Volume(Options { ..roomy, fast_blocks: 15_050 })
  for name in ["old", "new"] { add_file(edit volume, name, 200_000) }
  for k in 1..=50 { warm(edit volume, "old", 1000 * k, 1000 * k + 301) }
  expect migrate(edit volume).copied_blocks == 15_050
  mark(edit volume, "old", List.filled_by(50, k => 1000 * (k + 1)))
  volume.advance(30 * 24h)

  parts = List.filled_by(150, k => (1000 * (k + 1), 1000 * (k + 1) + 100))
  for (start, end) in parts { warm(edit volume, "new", start, end) }
  expect migrate(edit volume).copied_blocks == 30_000 and promoted(volume, "new") == parts
  expect migrate(edit volume).copied_blocks == 0
}
