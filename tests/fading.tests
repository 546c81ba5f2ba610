// Reads that have faded to almost nothing have no say.

import hotextents { Options, Span, Volume }
import ./helpers { add_file, block, expect_heat, migrate, promoted, roomy, studio, warm }

const quarter = 90 * 24h

test "one old read doesn't widen a busy part" {
  var volume = studio()
  warm(edit volume, "scene", 2100, 2101, times: 1)
  volume.advance(quarter)
  warm(edit volume, "scene", 100, 1100, times: 5)
  expect migrate(edit volume).copied_blocks == 1000 and promoted(volume) == [(100, 1100)]
}

test "an old read in each file doesn't cost the busy blocks their records" {
  var volume = Volume(Options { ..roomy, slow_blocks: 1 << 30 })
  names = List.filled_by(10_000, i => "{i}")
  for name in names {
    add_file(edit volume, name)
    warm(edit volume, name, 19_000, 19_001, times: 1)
  }

  volume.advance(quarter)
  var files = names.map(name => volume.open(name))
  for _ in 0..20 {
    for edit file in files { _ = volume.read(edit file, 500 * block, block) }
  }

  expect migrate(edit volume).copied_blocks == 10_000
  expect names.all(name => promoted(volume, name) == [(500, 501)])
}

test "a lone read of any size is remembered for 39 days, and not for 40" {
  var volume = studio(), scene = volume.open("scene")
  start = each(0, 100)
  warm(edit volume, "scene", start, start + each(1, 19_000), times: 1)
  volume.advance(39 * 24h)
  expect volume.heat(scene).size == 1

  volume.advance(24h)
  expect volume.heat(scene).is_empty() and volume.stats().heat_records == 0
}

type Block = Int where 0 <= it < 40
type Length = Int where 1 <= it <= 30
type Few = Int where 1 <= it <= 6
type Limit = Int where 2 <= it <= 40
type Reads = List<(Block, Length, Few)>

fn work(edit volume: Volume, reads: Reads) {
  for (start, size, times) in reads { warm(edit volume, "scene", start, start + size, times) }
}

test "any old reads leave the heat, the records and the moves as they'd be without them" (
  limit: Limit,
  old_reads: Reads,
  old_header: Length,
  new_reads: Reads,
) {
  var quiet = studio(Options { ..roomy, max_heat_records: limit }), used = copy quiet
  work(edit used, old_reads)

  // This handle's pass is only counted once it breaks off.
  var artist = used.open("scene"), twin = quiet.open("scene")
  _ = used.read(edit artist, 0, old_header * block)

  quiet.advance(quarter)
  used.advance(quarter)
  _ = quiet.read(edit twin, 90 * block, 1)
  _ = used.read(edit artist, 90 * block, 1)
  work(edit quiet, new_reads)
  work(edit used, new_reads)

  expect used.stats().heat_records == quiet.stats().heat_records
  expect used.heat(artist) == quiet.heat(twin)
  expect migrate(edit used) == migrate(edit quiet)
}

fn expect_one_record_after_a_busy_quarter(old_reads: Reads) {
  var volume = studio()
  work(edit volume, old_reads)
  for _ in 0..90 {
    volume.advance(24h)
    warm(edit volume, "scene", 10, 30, times: 2)
  }

  _ = migrate(edit volume)
  expect volume.stats().heat_records == 1 and promoted(volume) == [(10, 30)]
}

test "nor do they take a record inside a part that has been busy all along" (old_reads: Reads) {
  expect_one_record_after_a_busy_quarter(old_reads)
}

test "even if one of their edges fades before the other" {
  expect_one_record_after_a_busy_quarter([(11, 2, 2), (11, 1, 4)])
}

test "a read can still carry on from one that has faded away" {
  var volume = studio(), file = volume.open("scene")
  _ = volume.read(edit file, 100 * block, 100 * block)
  volume.advance(quarter)
  _ = volume.read(edit file, 150 * block, block)
  expect volume.heat(file).is_empty()

  _ = volume.read(edit file, 150 * block, block)
  expect_heat(volume, Span { start: 150, end: 151 }, 1.0, 0.0)
}
