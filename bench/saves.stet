// Times saves of a scene that's all on the fast device, and the migrations that fill their gaps.

import hotextents { BlockSize, Options, Span, Volume }

// The draft lies in stretches of `stretch` blocks, and one block in `spacing` has changed.
data Scene { blocks: Size, block_size: BlockSize, stretch: Size, spacing: Size }

fn prepare(scene: Scene) -> Volume {
  Scene { blocks, block_size, .. } = scene
  var volume = Volume(Options {
    fast_blocks: blocks,
    slow_blocks: 4 * blocks,
    daily_blocks: 3 * blocks,
    block_size,
  })

  var file = volume.create("scene"), bytes = List.filled(blocks * block_size, u8(1))
  volume.write(file, 0, bytes)
  for _ in 0..10 { _ = volume.read_into(edit file, 0, edit bytes) }
  _ = volume.migrate(blocks)
  _ = volume.create("other")
  volume
}

// Writes a draft whose changed blocks start with `mark`.
fn write_draft(edit volume: Volume, scene: Scene, mark: u8) {
  Scene { blocks, block_size, stretch, spacing } = scene
  (draft, other) = (volume.create("draft"), volume.open("other"))
  bytes = List.filled(stretch * block_size, u8(1))
  for start in 0..blocks by stretch {
    volume.write(draft, start * block_size, bytes)
    volume.resize(other, volume.size(other) + block_size)
  }

  for block in 0..blocks by spacing { volume.write(draft, block * block_size, [mark]) }
}

fn time_a_save(edit volume: Volume, scene: Scene, save: fn(edit Volume) fails hotextents.Error) {
  start = Clock.monotonic()
  save(edit volume)
  middle = Clock.monotonic()
  copied = volume.migrate(scene.blocks).copied_blocks
  Console.print("{middle - start} to save {scene.blocks} blocks of size {scene.block_size}")
  Console.print("{Clock.monotonic() - middle} to fill {copied} gaps")

  if copied != scene.blocks.ceil_div(scene.spacing)
      or volume.promoted(volume.open("scene")) != [Span { start: 0, end: scene.blocks }] {
    panic("migration didn't copy just the changed blocks")
  }
}

fn time_saves(scene: Scene) {
  var volume = prepare(scene)
  write_draft(edit volume, scene, 7)
  time_a_save(edit volume, scene, studio => studio.replace("draft", "scene"))

  // Every promoted block has to be copied back, and the second save also removes a version.
  Console.print("Keeping the previous version:")
  for mark in [u8(8), 9] {
    var file = volume.open_for_backup("scene")
    contents = volume.read(edit file, 0, volume.size(file))
    volume.write(file, 0, contents)
    write_draft(edit volume, scene, mark)
    time_a_save(edit volume, scene, studio => studio.replace_keeping("draft", "scene", "previous"))
    if volume.read(edit file, 0, contents.size) != contents {
      panic("the previous version has changed")
    }
  }
}

fn main() {
  time_saves(Scene { blocks: 1 << 15, block_size: 4096, stretch: 1 << 15, spacing: 50 })

  // Blocks are single bytes, so that writing a million of them takes little memory.
  time_saves(Scene { blocks: 1 << 20, block_size: 1, stretch: 4, spacing: 3 })
}
