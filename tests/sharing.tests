// A volume has one owner, so tasks that share one reach it through a shared port.

import hotextents { Options, Volume }
import tasks

shared port Scene = Studio { write, read, back_up, save, migrate, leave, is_empty }

type Studio { volume: Volume, artists: Int = 3 }

fn Studio.new() -> Studio {
  var volume = Volume(Options {
    fast_blocks: 4,
    slow_blocks: 156,  // The scene, a draft and the previous version.
    daily_blocks: 99,
    block_size: 2,
    half_life: 2h,
  })

  _ = volume.create("scene") catch _ { panic("the volume is new") }
  Studio { volume }
}

fn Studio.write(edit self, offset: Size, bytes: [u8]) fails hotextents.Error {
  @volume.write(@volume.open("scene"), offset, bytes)
}

fn Studio.read(edit self, offset: Size) -> List<u8> fails hotextents.Error {
  var file = @volume.open("scene")
  @volume.read(edit file, offset, 8)
}

fn Studio.back_up(edit self, offset: Size) -> List<u8> fails hotextents.Error {
  var file = @volume.open_for_backup("scene")
  @volume.read(edit file, offset, 8)
}

fn Studio.save(edit self, offset: Size, bytes: [u8], keeps_previous: Bool) fails hotextents.Error {
  var scene = @volume.open_for_backup("scene")
  contents = @volume.read(edit scene, 0, @volume.size(scene))
  draft = @volume.create("draft")
  @volume.write(draft, 0, contents)
  @volume.write(draft, offset, bytes)
  if keeps_previous {
    @volume.replace_keeping("draft", "scene", "previous")
    expect @volume.read(edit scene, 0, 1000) == contents
  } else {
    @volume.replace("draft", "scene")
  }
}

fn Studio.migrate(edit self) -> Size {
  @volume.advance(1h)
  @volume.migrate(1).copied_blocks
}

fn Studio.leave(edit self) { @artists -= 1 }

fn Studio.is_empty(self) -> Bool { @artists == 0 }

fn work(artist: Int) {
  for round in 0..12 {
    bytes = [u8(artist * 20 + round); 8]
    Scene.write(artist * 32, bytes)
    _ = Timer.sleep(1ms)
    for _ in 0..3 { expect Scene.read(artist * 32) == bytes }
    expect Scene.back_up(artist * 32) == bytes
    if round % 4 == 3 {
      Scene.save(artist * 32, [255], keeps_previous: (artist + round / 4) % 2 == 0)
      expect Scene.read(artist * 32) == concat([[255], bytes[1..]])
    }
  }

  Scene.leave()
}

fn keep_migrating() {
  var copied = 0
  loop {
    copied += Scene.migrate()
    if Scene.is_empty() { break }
    _ = Timer.sleep(1ms)
  }

  expect copied > 0
}

test "artists read their own writes and saves while another task migrates" with Scene = Studio() {
  simulate(only: [], () => {
    _ = tasks.map_index(4, task => if task == 0 { keep_migrating() } else { work(task) })
  })
}
