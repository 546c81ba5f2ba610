import hotextents { Options, Run, Span }
import ./helpers { volume_with }

const options = Options {
  daily_blocks: 0,
  fast_blocks: 10,
  slow_blocks: 1000,
  block_size: 4,
  half_life: 1h,
}

test "a pass counts one read of each block, whatever its reads' size, even if it reopens the file" {
  var volume = volume_with(options, ["scene"], 1000), file = volume.open("scene")
  size = each(1, 3, 4, 10, 4000)
  reopens = each(false, true)
  for offset in 0..4000 by size {
    if reopens { file = volume.open("scene") }
    _ = volume.read(edit file, offset, size)
  }

  runs = volume.heat(file)
  expect runs.sum(run => run.random).is_near(1.0, 1e-9)
  expect runs.sum(run => run.sequential).is_near(999.0, 1e-9)
}

test "another reader doesn't make a pass look random" {
  var volume = volume_with(options, ["scene"], 1000)
  var backup = volume.open("scene")
  var artist = volume.open("scene")
  for block in 0..1000 {
    _ = volume.read(edit backup, block * 4, 4)
    _ = volume.read(edit artist, 0, 4)
  }

  // The pass's one jump is spread over its 1,000 blocks.
  [header, rest] = volume.heat(backup) else panic("expected two runs")
  expect header.span == Span { start: 0, end: 1 } and rest.span == Span { start: 1, end: 1000 }
  expect header.random.is_near(1000.001, 1e-9) and header.sequential.is_near(0.999, 1e-9)
  expect rest.random.is_near(0.999, 1e-9) and rest.sequential.is_near(998.001, 1e-9)
}

test "counts decay, and go with the blocks that are cut off" {
  var volume = volume_with(options, ["scene"], 1000), file = volume.open("scene")
  for _ in 0..40 {
    for offset in [40, 2000] { _ = volume.read(edit file, offset, 4) }
  }

  volume.advance(2h)
  volume.resize(file, 2000)
  expect volume.heat(file)
    == [Run { span: Span { start: 10, end: 11 }, random: 10.0, sequential: 0.0 }]

  volume.remove("scene")
  expect volume.stats().heat_records == 0
  expect volume.heat(file) fails :not_found
}
