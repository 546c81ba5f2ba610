import hotextents { Options, Span, Volume }
import ./helpers { busy_time, promoted, reread, volume_with }

// Blocks are single bytes, and each file has 10,000 of them.
fn forest_and_harbor(fast_blocks: Size, daily_blocks: Size) -> Volume {
  options = Options { fast_blocks, slow_blocks: 30_000, daily_blocks, block_size: 1 }
  volume_with(options, ["forest", "harbor"], 10_000)
}

const trees = Span { start: 2000, end: 2100 }
const docks = Span { start: 7000, end: 7100 }

test "only the busy part of a file is promoted, and then the slow device isn't asked for it" {
  var volume = forest_and_harbor(1000, 1000)
  reread(edit volume, "forest", trees, 5)
  expect volume.migrate(1000).copied_blocks == 100
  expect promoted(volume, "forest") == [(trees.start, trees.end)]

  before = volume.stats().slow
  reread(edit volume, "forest", trees, 5)
  expect volume.stats().slow == before
}

test "a slightly busier run doesn't displace another, but one does as the other's counts decay" {
  var volume = forest_and_harbor(100, 1000)
  reread(edit volume, "forest", trees, 20)
  _ = volume.migrate(1000)
  reread(edit volume, "harbor", docks, 21)
  expect volume.migrate(1000).begun.is_empty()

  volume.advance(96h)
  reread(edit volume, "harbor", docks, 2)
  [move] = volume.migrate(1000).begun else panic("expected one move")
  expect move.incoming.name == "harbor" and move.outgoing.map(part => part.name) == ["forest"]
  expect promoted(volume, "forest").is_empty()
    and promoted(volume, "harbor") == [(docks.start, docks.end)]
}

test "a run that's larger than the allowance is promoted over several days" {
  var volume = forest_and_harbor(1000, 40)
  reread(edit volume, "forest", trees, 100)
  for expected in [40, 40, 20, 0] {
    expect volume.migrate(1000).copied_blocks == expected
    volume.advance(23h)
    expect volume.migrate(1000).copied_blocks == 0
    volume.advance(1h)
  }

  expect promoted(volume, "forest") == [(trees.start, trees.end)]
}

test "a write across the front of a move is read back, during it and after it's undone" {
  var volume = forest_and_harbor(100, 1000), forest = volume.open("forest")
  reread(edit volume, "forest", trees, 20)
  _ = volume.migrate(50)
  expect volume.stats().is_moving
  volume.write(forest, 2047, "birches")
  expect volume.read(edit forest, 2047, 7) == "birches".bytes

  _ = volume.migrate(50)
  reread(edit volume, "harbor", docks, 100)
  while volume.migrate(7).copied_blocks > 0 {
    expect volume.read(edit forest, 2047, 7) == "birches".bytes
  }

  expect promoted(volume, "harbor") != [] and volume.read(edit forest, 2047, 7) == "birches".bytes
}

test "a move is judged again if what it displaces is written, and so costs more to move" {
  var volume = forest_and_harbor(100, 1000)
  reread(edit volume, "forest", trees, 20)
  _ = volume.migrate(1000)
  reread(edit volume, "harbor", docks, 22)
  expect volume.migrate(10).begun.size == 1

  volume.write(volume.open("forest"), 2099, "x")
  expect volume.migrate(1000).copied_blocks == 0
  expect promoted(volume, "forest") == [(2010, 2100)]
}

test "a small run that can't pay to have a dirty one copied home takes clean blocks first" {
  var volume = forest_and_harbor(200, 1000), forest = volume.open("forest")
  reread(edit volume, "forest", trees, 2)
  reread(edit volume, "forest", docks, 6)
  expect volume.migrate(1000).copied_blocks == 200
  volume.write(forest, trees.start, "x")

  lamp = Span { start: 100, end: 101 }
  reread(edit volume, "harbor", lamp, 2)
  reread(edit volume, "harbor", Span { start: 5000, end: 5200 }, 30)
  expect volume.migrate(1000).begun.map(move => move.incoming.span)
    == [lamp, Span { start: 5000, end: 5199 }]
}

test "either file of a move can be removed while it's under way" {
  var volume = forest_and_harbor(100, 1000)
  reread(edit volume, "forest", trees, 10)
  _ = volume.migrate(1000)
  reread(edit volume, "harbor", docks, 50)
  _ = volume.migrate(30)

  (removed, kept, span) = each(("forest", "harbor", docks), ("harbor", "forest", trees))
  volume.remove(removed)
  _ = volume.migrate(1000)
  expect promoted(volume, kept) == [(span.start, span.end)] and volume.stats().free_fast_blocks == 0
}

test "the estimates are what the devices then save and spend" {
  var volume = forest_and_harbor(100, 1000)
  reread(edit volume, "forest", trees, 10)
  _ = volume.migrate(1000)
  volume.write(volume.open("forest"), trees.start, "x")

  start = busy_time(volume)
  reread(edit volume, "harbor", docks, 50)
  on_slow = busy_time(volume) - start
  [move] = volume.migrate(1000).begun else panic("expected one move")
  moving = busy_time(volume) - start - on_slow
  reread(edit volume, "harbor", docks, 50)
  on_fast = busy_time(volume) - start - on_slow - moving

  expect moving == move.incoming.cost + move.outgoing[0].cost

  // The estimate leaves out one sequential read of each block, which would save 23 microseconds.
  expect on_slow - on_fast == move.incoming.saving + 100 * 23us
}

test "nothing moves if there's no fast device or no allowance" {
  var volume = each(forest_and_harbor(0, 1000), forest_and_harbor(1000, 0))
  reread(edit volume, "forest", trees, 50)
  expect volume.migrate(1000).copied_blocks == 0 and promoted(volume, "forest").is_empty()
}

test "one idle block on the fast device doesn't keep out a streamed file that pays" {
  var volume = forest_and_harbor(5001, 10_000)
  reread(edit volume, "forest", Span { start: 1000, end: 6000 }, 9)
  reread(edit volume, "forest", Span { start: 9000, end: 9001 }, 9)
  expect volume.migrate(10_000).copied_blocks == 5001
  volume.advance(200 * 24h)

  // Three of these count. After 13 hours that's 2.49 reads of each block, and 2.2 would pay.
  reread(edit volume, "harbor", Span { start: 0, end: 10_000 }, 4)
  volume.advance(13h)
  expect volume.migrate(10_000).copied_blocks == 5001
}
