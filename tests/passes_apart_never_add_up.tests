// Passes that begin 12 hours or more apart never add up, however they're made.

import hotextents { Handle, Options, Volume }
import ./helpers { most_tempting, read_whole }

type Micros = Int where 0 <= it <= 20_000
type Length = Int where 1 <= it <= 300
type Few = Int where 0 <= it <= 9
type Minutes = Int where 0 <= it <= 1500
type HalfLife = Int where 1 <= it <= 10_000

data Setup { seek: Micros, per_block: Micros, half_life_hours: HalfLife, size: Length }

fn Setup.volume(self, max_heat_records: hotextents.RecordLimit) -> Volume {
  var volume = Volume(Options {
    ..most_tempting(@seek, @per_block, max_heat_records),
    fast_blocks: 100,
    slow_blocks: 1_000_000,
    daily_blocks: 100,
    half_life: @half_life_hours * 1h,
  })

  volume.resize(volume.create("scene"), @size)
  volume
}

data Reader { file: Handle, offset: Size = 0 }

// `begin` says whether to use the handle of the last pass that finished or gave up.
type Step =
  | begin(Length, Bool)
  | go_on(Few, Length)
  | finish(Few)
  | give_up(Few)
  | wait(Minutes)
  | resize(Length)

test "they leave no heat, even if they stall, give up, overlap or reuse a handle" (
  setup: Setup,
  steps: List<Step>,
) {
  var volume = setup.volume(each(2, 1000)), readers = List<Reader>(), since_last_began = 12h
  var spare = volume.open("scene")
  for step in steps {
    match step {
      :begin(length, reuses) => {
        volume.advance(max(12h - since_last_began, 0s))
        since_last_began = 0s
        var file = if reuses {
          replace(edit spare, volume.open("scene"))
        } else {
          volume.open("scene")
        }

        offset = volume.read(edit file, 0, length).size
        readers.push(Reader { file, offset })
      }
      :go_on(which, length) => if not readers.is_empty() {
        edit reader = readers[which % readers.size]
        reader.offset += volume.read(edit reader.file, reader.offset, length).size
      }
      :finish(which) => if not readers.is_empty() {
        var reader = readers.remove(which % readers.size)
        _ = volume.read(edit reader.file, reader.offset, 300)
        spare = copy reader.file
      }
      :give_up(which) => if not readers.is_empty() {
        spare = readers.remove(which % readers.size).file
      }
      :wait(minutes) => {
        volume.advance(minutes * 1m)
        since_last_began += minutes * 1m
      }
      :resize(size) => volume.resize(volume.open("scene"), size)
    }

    expect volume.migrate(100).copied_blocks == 0 and volume.stats().heat_records == 0
  }
}

test "passes that don't pay in one night don't pay in many" (
  setup: Setup,
  passes: Few,
  length: Length,
  pauses: List<Minutes>,
) {
  var volume = setup.volume(1000)
  for _ in 0..passes { read_whole(edit volume, "scene", length) }
  if volume.migrate(100).copied_blocks > 0 { return }

  for minutes in pauses {
    volume.advance(12h + minutes * 1m)
    for _ in 0..passes { read_whole(edit volume, "scene", length) }
    expect volume.migrate(100).copied_blocks == 0
  }
}

test "a second pass each night doesn't either, whatever the sizes of the reads" (
  setup: Setup,
  nights: List<(Length, Length)>,
  max_heat_records: Few,
) {
  var volume = setup.volume(max_heat_records + 2)
  for (first, second) in nights {
    for length in [first, second] {
      read_whole(edit volume, "scene", length)
      expect volume.migrate(100).copied_blocks == 0
    }

    volume.advance(12h)
  }
}

type Offset = Int where 0 <= it <= 300

test "an artist gets the very same moves with backups as without" (
  setup: Setup,
  days: List<(List<(Offset, Length, Few)>, Length)>,
) {
  var quiet = setup.volume(each(2, 8, 1000))
  for i in 0..5 { quiet.resize(quiet.create("idle {i}"), 300) }
  quiet.resize(quiet.open("scene"), setup.size + 600)

  var backed_up = copy quiet, artist = quiet.open("scene"), twin = backed_up.open("scene")
  for (reads, backup_length) in days {
    for (offset, length, times) in reads {
      for _ in 0..times {
        _ = quiet.read(edit artist, offset, length)
        _ = backed_up.read(edit twin, offset, length)
      }
    }

    for name in backed_up.names() { read_whole(edit backed_up, name, backup_length) }
    expect backed_up.migrate(100) == quiet.migrate(100)
    quiet.advance(24h)
    backed_up.advance(24h)
  }
}

// `true` is for a read through a new handle.
test "an artist who's busy at a scene's start during its backups gets no other part promoted" (
  setup: Setup,
  nights: List<(Length, List<(Few, Few, Bool)>)>,
) {
  var volume = setup.volume(each(2, 1000)), artist = volume.open("scene")
  size = setup.size + 20
  volume.resize(artist, size)
  for (length, reads) in nights {
    var backup = volume.open("scene"), done = 0
    for (offset, extra, reopens) in reads {
      if reopens { artist = volume.open("scene") }
      _ = volume.read(edit artist, offset, extra + 1)
      done += volume.read(edit backup, done, length).size
      _ = volume.migrate(100)
    }

    _ = volume.read(edit backup, done, size)
    _ = volume.migrate(100)
    expect volume.promoted(artist).all(span => span.end <= 5)
    volume.advance(12h)
  }
}
