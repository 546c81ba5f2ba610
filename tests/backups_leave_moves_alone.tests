// A backup leaves an artist's moves as they were, whenever it's made.

import hotextents { Handle, Options, Span, Volume }
import ./helpers { block, migrate, promoted, read_front, volume_with }

const options = Options {
  fast_blocks: 40,
  slow_blocks: 40,
  daily_blocks: 40,
  max_heat_records: 1000,
}

fn read_start(edit volume: Volume, blocks: Size) {
  read_front(edit volume, "scene", blocks * block, block)
}

test "an artist whose last read is of the first block gets no more promoted after a backup" {
  var volume = volume_with(options, ["scene"], 40), artist = volume.open("scene")
  backup_after = each(none, 0, 1, 7, 8)
  if backup_after == 0 { read_start(edit volume, 40) }
  for i, at in [34, 3, 30, 10, 10, 10, 30, 0] {
    _ = volume.read(edit artist, at * block, block)
    if backup_after == i + 1 { read_start(edit volume, 40) }
  }

  _ = migrate(edit volume)
  expect promoted(volume) == [(10, 11), (30, 35)]
}

test "nor does one who reads the header before and after the scene is cut short" {
  var volume = volume_with(options, ["scene"], 40), artist = volume.open("scene")
  _ = volume.read(edit artist, 0, block)
  volume.resize(artist, 30 * block)
  _ = volume.read(edit artist, 0, block)
  read_start(edit volume, 30)
  _ = migrate(edit volume)
  expect promoted(volume).is_empty()
}

// This is the limit that README.md gives. A backup's first read is just like a third such read.
test "two handles that stop after the header don't promote it, but a third or a backup does" {
  var volume = volume_with(options, ["scene"], 40)
  for _ in 0..2 { read_start(edit volume, 1) }
  _ = migrate(edit volume)
  expect promoted(volume).is_empty()

  read_start(edit volume, each(1, 40))
  _ = migrate(edit volume)
  expect promoted(volume) == [(0, 1)]
}

test "a backup and one other whole read leave no records, and a third counts them both" {
  var volume = volume_with(options, ["scene"], 40)
  for _ in 0..2 { read_start(edit volume, 40) }
  expect volume.stats().heat_records == 0

  read_start(edit volume, 40)

  // That's two jumps and 78 sequential reads, of which one for each block is left out.
  expect volume.migrate(40).begun.map(move => move.incoming.saving) == [2 * 7943us + 38 * 23us]
}

type Block = Int where 0 <= it < 39  // The artist never reads the scene whole.
type Length = Int where 1 <= it <= 12
type Minutes = Int where 0 <= it <= 900

type Step =
  | read(Block, Length)
  | read_start(Length)
  | go_on(Length)
  | back_up(Length)
  | finish_backup
  | rewrite_from(Block)
  | migrate(Length)
  | wait(Minutes)

// Two volumes that get the same calls, except that only one of them is backed up.
type Twins {
  quiet: Volume,
  backed_up: Volume,
  artist: Handle,
  twin: Handle,
  artist_at: Size = 0,
  backup: Handle,
  backup_at: Size = 0,
  since_backup_began: Duration = 12h,
  backup_read_last: Span? = none,  // This is none if the artist has read since.
}

fn Twins.new(max_heat_records: hotextents.RecordLimit) -> Twins {
  volume = volume_with(Options { ..options, max_heat_records }, ["scene"], 40)
  file = volume.open("scene")
  Twins { quiet: volume, backed_up: volume, artist: file, twin: file, backup: file }
}

fn Twins.read(edit self, start: Size, length: Length) {
  end = min(start + length, 39)
  if start >= end { return }

  // A read that carries on from the file's last one is sequential, whoever made that one.
  if start > 0 and @backup_read_last is some(last) and last.start <= start <= last.end < end {
    return
  }

  _ = @quiet.read(edit @artist, start * block, (end - start) * block)
  _ = @backed_up.read(edit @twin, start * block, (end - start) * block)
  @artist_at = end
  @backup_read_last = none
}

// Carries on with the backup, or else begins the next one once it's due.
fn Twins.back_up(edit self, blocks: Size) {
  if @backup_at == 40 { @backup_at = 0 }
  if @backup_at == 0 {
    @wait(max(12h - @since_backup_began, 0s))
    @since_backup_began = 0s
    @backup = @backed_up.open("scene")
  }

  size = @backed_up.read(edit @backup, @backup_at * block, blocks * block).size / block
  @backup_read_last = Span { start: @backup_at, end: @backup_at + size }
  @backup_at += size
}

fn Twins.wait(edit self, elapsed: Duration) {
  @quiet.advance(elapsed)
  @backed_up.advance(elapsed)
  @since_backup_began += elapsed
}

test "the moves are the same, with backups before, between and after the reads" (
  steps: List<Step>,
) {
  var twins = Twins(each(2, 8, 1000))
  for step in steps {
    match step {
      :read(start, length) => twins.read(start, length)
      :read_start(length) => twins.read(0, length)
      :go_on(length) => twins.read(twins.artist_at, length)
      :back_up(length) => twins.back_up(length)
      :finish_backup => twins.back_up(40)
      :rewrite_from(start) => for blocks in [Size(start), 40] {
        twins.quiet.resize(twins.artist, blocks * block)
        twins.backed_up.resize(twins.twin, blocks * block)
      }
      :migrate(blocks) => expect twins.backed_up.migrate(blocks) == twins.quiet.migrate(blocks)
      :wait(minutes) => twins.wait(minutes * 1m)
    }

    expect twins.backed_up.stats().heat_records == twins.quiet.stats().heat_records
  }

  expect twins.backed_up.migrate(40) == twins.quiet.migrate(40)
}
