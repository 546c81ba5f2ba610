// A file's counts are never forgotten to make room for those of a less read one.

import hotextents { Options, RecordLimit, Volume }
import ./helpers { add_file, migrate, promoted, roomy, warm }

fn add_files(edit volume: Volume, kind: Str, files: Size, reads: Int) {
  for i in 0..files {
    add_file(edit volume, "{kind} {i}", 10)
    warm(edit volume, "{kind} {i}", 5, 6, reads)
  }
}

// The busy files fill the fast device, and the new ones have been read twice.
fn crowded_volume(busy: Size, new: Size, max_heat_records: RecordLimit) -> Volume {
  var volume = Volume(Options { ..roomy, fast_blocks: busy, max_heat_records })
  add_files(edit volume, "busy", busy, 100)
  expect migrate(edit volume).copied_blocks == busy

  add_files(edit volume, "new", new, 2)
  volume
}

test "files that were read twice don't displace those that were read 100 times" {
  (busy, new, max_heat_records) = each((32, 1, 64), (16_384, 512, 32_768))
  var volume = crowded_volume(busy, new, max_heat_records)
  expect migrate(edit volume).copied_blocks == 0
}

// With only 64 records it wouldn't. Room is then made after every 32 reads, when the new file is
// still the least read.
test "but one that's then read 1,000 times does" {
  var volume = crowded_volume(16_384, 512, 32_768)
  _ = migrate(edit volume)
  warm(edit volume, "new 0", 5, 6, 1000)
  expect migrate(edit volume).copied_blocks == 1 and promoted(volume, "new 0") == [(5, 6)]
}

test "files give up passes that their busiest period hides before any file is forgotten" {
  var volume = Volume(Options { ..roomy, max_heat_records: 16 })
  for i in 0..8 { add_file(edit volume, "{i}", 10) }
  for passes in [4, 8] {
    volume.advance(12h)
    for name in volume.names() { warm(edit volume, name, 0, 10, passes) }
  }

  expect migrate(edit volume).copied_blocks == 80
}
