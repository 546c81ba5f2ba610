// What the tests of saves and of gaps do to a volume.

import hotextents { Migration, Options, Volume }

pub const block = 4096
pub const scene_size = 20_000 * block

pub const roomy = Options { fast_blocks: 40_000, slow_blocks: 1 << 20, daily_blocks: 40_000 }

pub fn studio(options: Options = roomy) -> Volume {
  var volume = Volume(options)
  for name in ["scene", "draft"] { add_file(edit volume, name) }
  volume
}

pub fn add_file(edit volume: Volume, name: Str) { volume.resize(volume.create(name), scene_size) }

pub fn save(edit volume: Volume) { volume.replace("draft", "scene") }

pub fn migrate(edit volume: Volume) -> Migration { volume.migrate(40_000) }

pub fn warm(edit volume: Volume, name: Str, start: Size, end: Size, times: Int = 10) {
  var file = volume.open(name)
  for _ in 0..times {
    _ = volume.read(edit file, start * block, (end - start) * block)
  }
}

// Writes a 7 at the start of each block.
pub fn mark(edit volume: Volume, name: Str, blocks: [Int]) {
  for at in blocks { volume.write(volume.open(name), at * block, [7]) }
}

pub fn first_byte(edit volume: Volume, at: Size) -> u8 {
  var file = volume.open("scene")
  volume.read(edit file, at * block, 1)[0]
}

pub fn promoted(volume: Volume, name: Str = "scene") -> List<(Int, Int)> {
  volume.promoted(volume.open(name)).map(span => (Int(span.start), Int(span.end)))
}
