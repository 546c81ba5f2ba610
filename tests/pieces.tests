// An asset that's read straight through gets the same blocks promoted, in one read or in many.

import hotextents { Options, Volume }
import ./scenes { add_file, block, migrate, promoted, read_whole, roomy }

const assets = List.filled_by(1000, i => (100 * (i + 1), 100 * (i + 1) + 10))

fn read_assets(edit volume: Volume) {
  var file = volume.open("scene")
  for _ in 0..10 {
    for (start, end) in assets {
      _ = volume.read(edit file, start * block, 16)
      _ = volume.read(edit file, start * block + 16, (end - start) * block - 16)
    }
  }
}

test "assets that are read by header and then body are promoted whole" {
  var volume = Volume(roomy)
  for name in ["index", "scene"] { add_file(edit volume, name, 200_000) }
  read_assets(edit volume)
  expect migrate(edit volume).copied_blocks == 10_000 and promoted(volume) == assets
}

test "their first blocks don't displace a busy index" {
  var volume = Volume(Options { ..roomy, fast_blocks: 1000 })
  for name in ["index", "scene"] { add_file(edit volume, name, 200_000) }
  var index = volume.open("index")
  for _ in 0..5 {
    for (start, _) in assets { _ = volume.read(edit index, start * block, block) }
  }

  expect migrate(edit volume).copied_blocks == 1000

  read_assets(edit volume)
  expect migrate(edit volume).copied_blocks == 0 and promoted(volume, "index").size == 1000
}

test "three passes in small reads promote all of a small file, and four a large one" {
  var volume = Volume(roomy)
  add_file(edit volume, "small", 10)
  add_file(edit volume, "large")
  for _ in 0..3 {
    var file = volume.open("small")
    for at in 0..10 { _ = volume.read(edit file, at * block, block) }
    read_whole(edit volume, "large")
  }

  expect migrate(edit volume).copied_blocks == 10 and promoted(volume, "small") == [(0, 10)]

  read_whole(edit volume, "large")
  expect migrate(edit volume).copied_blocks == 20_000 and promoted(volume, "large") == [(0, 20_000)]
}
