// An asset that's read straight through gets the same blocks promoted, in one read or in many.

import hotextents { Handle, Options, Span, Volume }
import ./helpers {
  add_file, block, expect_heat, expect_total_heat, migrate, promoted, read_whole, roomy, studio,
  warm,
}

const assets = List.filled_by(1000, i => (100 * (i + 1), 100 * (i + 1) + 10))

fn read_assets(edit volume: Volume) {
  var file = volume.open("scene")
  for _ in 0..10 {
    for (start, end) in assets {
      _ = volume.read(edit file, start * block, 16)
      _ = volume.read(edit file, start * block + 16, (end - start) * block - 16)
    }
  }
}

test "assets that are read by header and then body are promoted whole" {
  var volume = Volume(roomy)
  for name in ["index", "scene"] { add_file(edit volume, name, 200_000) }
  read_assets(edit volume)
  expect migrate(edit volume).copied_blocks == 10_000 and promoted(volume) == assets
}

test "their first blocks don't displace a busy index" {
  var volume = Volume(Options { ..roomy, fast_blocks: 1000 })
  for name in ["index", "scene"] { add_file(edit volume, name, 200_000) }
  var index = volume.open("index")
  for _ in 0..5 {
    for (start, _) in assets { _ = volume.read(edit index, start * block, block) }
  }

  expect migrate(edit volume).copied_blocks == 1000

  read_assets(edit volume)
  expect migrate(edit volume).copied_blocks == 0 and promoted(volume, "index").size == 1000
}

test "three passes in small reads promote all of a small file, and four a large one" {
  var volume = Volume(roomy)
  add_file(edit volume, "small", 10)
  add_file(edit volume, "large")
  for _ in 0..3 {
    var file = volume.open("small")
    for at in 0..10 { _ = volume.read(edit file, at * block, block) }
    read_whole(edit volume, "large")
  }

  expect migrate(edit volume).copied_blocks == 10 and promoted(volume, "small") == [(0, 10)]

  read_whole(edit volume, "large")
  expect migrate(edit volume).copied_blocks == 20_000 and promoted(volume, "large") == [(0, 20_000)]
}

test "pieces count as one read for a minute, migration or no migration" {
  var volume = studio(), file = volume.open("scene")
  _ = volume.read(edit file, 100 * block, block)
  if each(false, true) { _ = migrate(edit volume) }
  volume.advance(59s)
  _ = volume.read(edit file, 101 * block, 9 * block)
  faded = F64(0.5).pow(59.0 / (48.0 * 3600.0))
  expect_heat(volume, Span { start: 100, end: 110 }, faded, 9.0 * faded)
  _ = migrate(edit volume)
  expect volume.stats().heat_records == 1

  volume.advance(1s)
  _ = volume.read(edit file, 110 * block, block)
  _ = migrate(edit volume)
  expect volume.stats().heat_records == 2
}

test "reading the same block again is a jump, but a longer read from there carries on" {
  (spans, jumps) =
    each(([(100, 101), (100, 101), (101, 110)].list(), 2.0), ([(100, 101), (100, 110)].list(), 1.0))
  var volume = studio(), file = volume.open("scene")
  for (start, end) in spans {
    _ = volume.read(edit file, start * block, (end - start) * block)
  }

  expect_total_heat(volume, jumps, 9.0)
}

test "copies of a handle that all carry on have one jump between them" {
  var volume = studio(), file = volume.open("scene")
  _ = volume.read(edit file, 100 * block, block)
  migrates = each(false, true)
  for _ in 0..10 {
    var twin = copy file
    _ = volume.read(edit twin, 101 * block, 9 * block)
    if migrates { _ = volume.migrate(1) }
  }

  heat = volume.heat(file)
  expect heat.sum(run => run.random).is_near(1.0, 1e-9)
  expect heat.sum(run => run.sequential).is_near(90.0, 1e-9)
}

test "a handle whose jump was cut off doesn't carry on from someone else's" {
  var volume = studio(), file = volume.open("scene")
  _ = volume.read(edit file, 100 * block, block)
  for blocks in [50, 20_000, 10_000] { volume.resize(file, blocks * block) }
  warm(edit volume, "scene", 100, 101)
  _ = volume.read(edit file, 101 * block, 9 * block)
  expect volume.heat(file).map(run => run.random) == [10.0, 0.0]
}

test "a cut that was made before the handle read that far makes no difference" {
  var volume = studio(), file = volume.open("scene")
  _ = volume.read(edit file, 100 * block, block)
  for blocks in [101, 20_000] { volume.resize(file, blocks * block) }
  for at in 101..110 { _ = volume.read(edit file, at * block, block) }
  expect_heat(volume, Span { start: 100, end: 110 }, 1.0, 9.0)
}

type Offset = Int where 0 <= it < 24
type Length = Int where 1 <= it <= 24
type Few = Int where 0 <= it <= 9
type Minutes = Int where 0 <= it <= 900

// An asset with no offset is read from the file's first byte, as a pass.
data Asset { offset: Offset?, size: Length, first_piece: Length }

// What comes next while assets are being read. A crowd's reads fill the log of heat records.
type Turn = piece(Few, Length) | crowd(Length) | remove_another | cut_the_tail

data Reader { file: Handle, offset: Size, end: Size }

fn Reader.read(edit self, edit volume: Volume, size: Size) {
  @offset += volume.read(edit @file, @offset, min(size, @end - @offset)).size
}

fn read_elsewhere(edit volume: Volume) {
  var stranger = volume.open("scene")
  _ = volume.read(edit stranger, 80, 1)
}

// Reads the assets side by side, each through its own handle.
fn read_round(edit volume: Volume, round: [Asset], turns: [Turn], in_pieces: Bool) {
  var other = volume.create("other"), readers = List<Reader>()
  volume.resize(other, 8)
  _ = volume.read(edit other, 4, 1)
  for asset in round {
    read_elsewhere(edit volume)  // So that the asset doesn't carry on from the file's last read.
    offset = asset.offset else 0
    var reader = Reader { file: volume.open("scene"), offset, end: offset + asset.size }
    reader.read(edit volume, if in_pieces { asset.first_piece } else { asset.size })
    readers.push(reader)
  }

  for turn in turns {
    match turn {
      :piece(which, size) => if not readers.is_empty() {
        readers[which % readers.size].read(edit volume, size)
      }
      :crowd(size) => for _ in 0..4 * size { read_elsewhere(edit volume) }
      :remove_another => volume.resize(other, 0)
      :cut_the_tail => for size in [90, 100] { volume.resize(volume.open("scene"), size) }
    }
  }

  for edit reader in readers { reader.read(edit volume, 24) }
  volume.remove("other")
}

type Rounds = List<(List<Asset>, List<Turn>, Minutes)>

// Reads the assets whole in one volume and in pieces in another, and compares the two each round.
fn compare(
  options: Options,
  rounds: Rounds,
  check: fn(edit Volume, edit Volume) fails hotextents.Error,
) {
  var whole = Volume(Options { ..options, block_size: 4 })
  whole.resize(whole.create("scene"), 100)
  var cut_up = copy whole
  for (round, turns, minutes) in rounds {
    read_round(edit whole, round, turns, in_pieces: false)
    read_round(edit cut_up, round, turns, in_pieces: true)
    check(edit whole, edit cut_up)
    whole.advance(minutes * 1m)
    cut_up.advance(minutes * 1m)
  }
}

test "any assets get the same moves in one read each as in pieces that take turns" (
  fast_blocks: Length,
  rounds: Rounds,
) {
  compare(Options { ..roomy, fast_blocks }, rounds, (whole, cut_up) => {
    expect migrate(edit cut_up).copied_blocks == migrate(edit whole).copied_blocks
    expect promoted(cut_up) == promoted(whole)
  })
}

// The random and sequential reads of the scene's first blocks.
fn reads_before(take volume: Volume, end: Size) -> (F64, F64) {
  scene = volume.open("scene")
  volume.resize(scene, 4 * end)
  heat = volume.heat(scene)
  (heat.sum(run => run.random), heat.sum(run => run.sequential))
}

// This compares counts, since they're added in another order, and rounding can tip a tied split.
test "and the same counts if the log of records fills up between the pieces" (rounds: Rounds) {
  compare(Options { ..roomy, max_heat_records: 128 }, rounds, (whole, cut_up) => {
    for end in 1..=12 {
      (expected, found) = (reads_before(whole, end), reads_before(cut_up, end))
      expect found.0.is_near(expected.0, 1e-9) and found.1.is_near(expected.1, 1e-9)
    }
  })
}
