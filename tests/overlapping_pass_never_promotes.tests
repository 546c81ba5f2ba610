// One forward pass through one handle never promotes a file, however its reads overlap.

import hotextents { Volume }
import ./helpers {
  add_file, block, mebibyte, migrate, most_tempting, promoted, roomy, scene_size, studio, warm,
}

test "a parser that reads each record's header and then its body promotes nothing" {
  var volume = studio(), parser = volume.open("scene"), record = 0, is_short = true
  while record < scene_size {
    body = if is_short { 40 } else { 100_000 }
    _ = volume.read(edit parser, record, 64)
    _ = volume.read(edit parser, record + 8, body)
    record += 8 + body
    is_short = not is_short
  }

  expect migrate(edit volume).copied_blocks == 0

  warm(edit volume, "scene", 500, 501)
  expect migrate(edit volume).copied_blocks == 1 and promoted(volume) == [(500, 501)]
}

test "nor does a window that slides off a file's end, or a look back into each read" {
  var volume = Volume(roomy), window = volume.create("window")
  volume.resize(window, mebibyte)
  for offset in 0..mebibyte by 16 * block { _ = volume.read(edit window, offset, mebibyte) }

  add_file(edit volume, "scene")
  var file = volume.open("scene")
  for offset in 0..scene_size by mebibyte {
    _ = volume.read(edit file, offset, mebibyte)
    _ = volume.read(edit file, offset + 16, 8)
  }

  expect migrate(edit volume).copied_blocks == 0
}

type Micros = Int where 0 <= it <= 20_000
type Offset = Int where 0 <= it <= 9
type Length = Int where 1 <= it <= 200

// Each read starts anywhere after the last one's start that skips no whole block.
test "any forward pass counts one jump and one read of each block, and promotes nothing" (
  seek: Micros,
  per_block: Micros,
  start: Offset,
  reads: List<(Length, Length, u8)>,
) {
  var volume = Volume(most_tempting(seek, per_block, each(2, 1000)))
  var file = volume.create("scene"), offset: Int = start, furthest = 0
  volume.resize(file, 600)
  pauses = each(false, true)
  for (length, step, minutes) in reads {
    if offset >= 600 { break }
    furthest = max(furthest, offset + volume.read(edit file, offset, length).size)
    offset = min(offset + step, furthest.round_up(4) + 3)
    if pauses {
      volume.advance(minutes * 1m)
    } else {
      heat = volume.heat(file)
      expect heat.sum(run => run.random).is_near(1.0, 1e-9)
      expect heat
        .sum(run => run.sequential)
        .is_near(F64(furthest.ceil_div(4) - start / 4 - 1), 1e-9)
    }

    expect volume.migrate(1000).copied_blocks == 0
  }
}
