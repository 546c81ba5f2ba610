// One forward pass through one handle never promotes a file, however its reads overlap.

import hotextents { Volume }
import ./scenes { add_file, block, mebibyte, migrate, promoted, roomy, scene_size, studio, warm }

test "a parser that reads each record's header and then its body promotes nothing" {
  var volume = studio(), parser = volume.open("scene"), record = 0, is_short = true
  while record < scene_size {
    body = if is_short { 40 } else { 100_000 }
    _ = volume.read(edit parser, record, 64)
    _ = volume.read(edit parser, record + 8, body)
    record += 8 + body
    is_short = not is_short
  }

  expect migrate(edit volume).copied_blocks == 0

  warm(edit volume, "scene", 500, 501)
  expect migrate(edit volume).copied_blocks == 1 and promoted(volume) == [(500, 501)]
}

test "nor does a window that slides off a file's end, or a look back into each read" {
  var volume = Volume(roomy), window = volume.create("window")
  volume.resize(window, mebibyte)
  for offset in 0..mebibyte by 16 * block { _ = volume.read(edit window, offset, mebibyte) }

  add_file(edit volume, "scene")
  var file = volume.open("scene")
  for offset in 0..scene_size by mebibyte {
    _ = volume.read(edit file, offset, mebibyte)
    _ = volume.read(edit file, offset + 16, 8)
  }

  expect migrate(edit volume).copied_blocks == 0
}
