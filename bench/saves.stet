// Times saves of a scene that's all on the fast device, and the migrations that fill their gaps.

import hotextents { BlockSize, Options, Span, Volume }

// The draft lies in stretches of `stretch` blocks, and one block in `spacing` has changed.
data Scene { blocks: Size, block_size: BlockSize, stretch: Size, spacing: Size }

fn prepare(scene: Scene) -> Volume {
  Scene { blocks, block_size, stretch, spacing } = scene
  var volume = Volume(Options {
    fast_blocks: blocks,
    slow_blocks: 3 * blocks,
    daily_blocks: 2 * blocks,
    block_size,
  })

  var file = volume.create("scene"), bytes = List.filled(blocks * block_size, u8(1))
  volume.write(file, 0, bytes)
  for _ in 0..10 { _ = volume.read_into(edit file, 0, edit bytes) }
  _ = volume.migrate(blocks)

  (draft, other) = (volume.create("draft"), volume.create("other"))
  for start in 0..blocks by stretch {
    volume.write(draft, start * block_size, bytes[..stretch * block_size])
    volume.resize(other, volume.size(other) + block_size)
  }

  for block in 0..blocks by spacing { volume.write(draft, block * block_size, [7]) }
  volume
}

fn time_a_save(scene: Scene) {
  var volume = prepare(scene)
  start = Clock.monotonic()
  volume.replace("draft", "scene")
  middle = Clock.monotonic()
  copied = volume.migrate(scene.blocks).copied_blocks
  Console.print("{middle - start} to save {scene.blocks} blocks of size {scene.block_size}")
  Console.print("{Clock.monotonic() - middle} to fill {copied} gaps")

  if copied != scene.blocks.ceil_div(scene.spacing)
      or volume.promoted(volume.open("scene")) != [Span { start: 0, end: scene.blocks }] {
    panic("migration didn't copy just the changed blocks")
  }
}

fn main() {
  time_a_save(Scene { blocks: 1 << 15, block_size: 4096, stretch: 1 << 15, spacing: 50 })

  // Blocks are single bytes, so that writing a million of them takes little memory.
  time_a_save(Scene { blocks: 1 << 20, block_size: 1, stretch: 4, spacing: 3 })
}
