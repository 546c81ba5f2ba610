// Reads that have faded to almost nothing have no say.

import hotextents { Options, Volume }
import ./scenes { add_file, migrate, promoted, roomy, studio, warm }

const quarter = 90 * 24h

test "one old read doesn't widen a busy part" {
  var volume = studio()
  warm(edit volume, "scene", 2100, 2101, times: 1)
  volume.advance(quarter)
  warm(edit volume, "scene", 100, 1100, times: 5)
  expect migrate(edit volume).copied_blocks == 1000 and promoted(volume) == [(100, 1100)]
}

test "an old read in each file doesn't cost the busy blocks their records" {
  var volume = Volume(Options { ..roomy, slow_blocks: 1 << 30 })
  names = List.filled_by(10_000, i => "{i}")
  for name in names {
    add_file(edit volume, name)
    warm(edit volume, name, 19_000, 19_001, times: 1)
  }

  volume.advance(quarter)
  var files = names.map(name => volume.open(name))
  for _ in 0..20 {
    for edit file in files { _ = volume.read(edit file, 500 * scenes.block, scenes.block) }
  }

  expect migrate(edit volume).copied_blocks == 10_000
  expect names.all(name => promoted(volume, name) == [(500, 501)])
}
