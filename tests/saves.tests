// A draft is saved over a scene.

import hotextents { Options }
import ./scenes { block, first_byte, mark, roomy, save, studio, warm }

test "on a full volume, the draft's handles follow it and the old scene's find nothing" {
  var volume = studio(Options { ..roomy, slow_blocks: 40_000 })
  expect volume.replace("x", "scene") fails :not_found
  expect volume.replace("x", "x") fails :not_found
  expect volume.replace("scene", "scene") fails :already_exists

  var artist = volume.open("scene"), backup = volume.open_for_backup("scene")
  var draft = volume.open("draft")
  mark(edit volume, "draft", [0])
  save(edit volume)
  expect volume.read(edit artist, 0, 1) fails :not_found
  expect volume.read(edit backup, 0, 1) fails :not_found

  var newcomer = volume.open("scene")
  expect volume.read(edit draft, 0, 1) == [7] and volume.read(edit newcomer, 0, 1) == [7]

  volume.replace("scene", "other")
  expect volume.names() == ["other"]
  expect volume.read(edit draft, 0, 1) == [7] and volume.read(edit newcomer, 0, 1) == [7]
}

test "a draft that replaces nothing keeps its heat and its move" {
  var volume = studio(), draft = volume.open("draft")
  warm(edit volume, "draft", 100, 200)
  _ = volume.migrate(50)

  (heat, stats) = (volume.heat(draft), volume.stats())
  volume.replace("draft", "other")
  expect volume.heat(draft) == heat and volume.stats() == stats and stats.is_moving
}
