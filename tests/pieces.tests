// An asset that's read straight through gets the same blocks promoted, in one read or in many.

import hotextents { Handle, Options, Volume }
import ./scenes { add_file, block, migrate, promoted, read_whole, roomy }

const assets = List.filled_by(1000, i => (100 * (i + 1), 100 * (i + 1) + 10))

fn read_assets(edit volume: Volume) {
  var file = volume.open("scene")
  for _ in 0..10 {
    for (start, end) in assets {
      _ = volume.read(edit file, start * block, 16)
      _ = volume.read(edit file, start * block + 16, (end - start) * block - 16)
    }
  }
}

test "assets that are read by header and then body are promoted whole" {
  var volume = Volume(roomy)
  for name in ["index", "scene"] { add_file(edit volume, name, 200_000) }
  read_assets(edit volume)
  expect migrate(edit volume).copied_blocks == 10_000 and promoted(volume) == assets
}

test "their first blocks don't displace a busy index" {
  var volume = Volume(Options { ..roomy, fast_blocks: 1000 })
  for name in ["index", "scene"] { add_file(edit volume, name, 200_000) }
  var index = volume.open("index")
  for _ in 0..5 {
    for (start, _) in assets { _ = volume.read(edit index, start * block, block) }
  }

  expect migrate(edit volume).copied_blocks == 1000

  read_assets(edit volume)
  expect migrate(edit volume).copied_blocks == 0 and promoted(volume, "index").size == 1000
}

test "three passes in small reads promote all of a small file, and four a large one" {
  var volume = Volume(roomy)
  add_file(edit volume, "small", 10)
  add_file(edit volume, "large")
  for _ in 0..3 {
    var file = volume.open("small")
    for at in 0..10 { _ = volume.read(edit file, at * block, block) }
    read_whole(edit volume, "large")
  }

  expect migrate(edit volume).copied_blocks == 10 and promoted(volume, "small") == [(0, 10)]

  read_whole(edit volume, "large")
  expect migrate(edit volume).copied_blocks == 20_000 and promoted(volume, "large") == [(0, 20_000)]
}

type Offset = Int where 0 <= it < 24
type Length = Int where 1 <= it <= 24
type Few = Int where 0 <= it <= 9
type Minutes = Int where 0 <= it <= 900

// An asset with no offset is read from the file's first byte, as a pass.
data Asset { offset: Offset?, size: Length, first_piece: Length }

// What comes next while assets are being read. A crowd's reads fill the log of heat records.
type Turn = piece(Few, Length) | crowd(Length) | remove_another | cut_the_tail

data Reader { file: Handle, offset: Size, end: Size }

fn Reader.read(edit self, edit volume: Volume, size: Size) {
  @offset += volume.read(edit @file, @offset, min(size, @end - @offset)).size
}

fn read_elsewhere(edit volume: Volume) {
  var stranger = volume.open("scene")
  _ = volume.read(edit stranger, 80, 1)
}

// Reads the assets side by side, each through its own handle.
fn read_round(edit volume: Volume, round: [Asset], turns: [Turn], in_pieces: Bool) {
  var other = volume.create("other"), readers = List<Reader>()
  volume.resize(other, 8)
  _ = volume.read(edit other, 4, 1)
  for asset in round {
    read_elsewhere(edit volume)  // So that the asset doesn't carry on from the file's last read.
    offset = asset.offset else 0
    var reader = Reader { file: volume.open("scene"), offset, end: offset + asset.size }
    reader.read(edit volume, if in_pieces { asset.first_piece } else { asset.size })
    readers.push(reader)
  }

  for turn in turns {
    match turn {
      :piece(which, size) => if not readers.is_empty() {
        readers[which % readers.size].read(edit volume, size)
      }
      :crowd(size) => for _ in 0..4 * size { read_elsewhere(edit volume) }
      :remove_another => volume.resize(other, 0)
      :cut_the_tail => for size in [90, 100] { volume.resize(volume.open("scene"), size) }
    }
  }

  for edit reader in readers { reader.read(edit volume, 24) }
  volume.remove("other")
}

test "any assets get the same heat and moves in one read each as in pieces that take turns" (
  fast_blocks: Length,
  rounds: List<(List<Asset>, List<Turn>, Minutes)>,
) {
  var whole = Volume(Options { ..roomy, fast_blocks, block_size: 4, max_heat_records: 128 })
  scene = whole.create("scene")
  whole.resize(scene, 100)
  var cut_up = copy whole
  for (round, turns, minutes) in rounds {
    read_round(edit whole, round, turns, in_pieces: false)
    read_round(edit cut_up, round, turns, in_pieces: true)

    (expected, found) = (whole.heat(scene), cut_up.heat(scene))
    expect found.map(run => run.span) == expected.map(run => run.span)
    for i, run in found {
      expect run.random.is_near(expected[i].random, 1e-9)
      expect run.sequential.is_near(expected[i].sequential, 1e-9)
    }

    expect migrate(edit cut_up).copied_blocks == migrate(edit whole).copied_blocks
    expect promoted(cut_up) == promoted(whole)
    whole.advance(minutes * 1m)
    cut_up.advance(minutes * 1m)
  }
}
