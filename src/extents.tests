import random

test "an extent that carries on from the one before it is joined to it, unless that's dirty" {
  var map = ExtentMap()
  map.insert(Extent { span: Span { start: 0, end: 2 }, address: 10 })
  map.insert(Extent { span: Span { start: 2, end: 5 }, address: 12 })
  expect map.extents() == [Extent { span: Span { start: 0, end: 5 }, address: 10 }]

  map.mark_dirty(Span { start: 1, end: 2 })
  map.insert(Extent { span: Span { start: 5, end: 6 }, address: 15 })
  expect map.extents().map(extent => extent.is_dirty) == [true, false]
}

type Block = Int where 0 <= it < 12
type Length = Int where 1 <= it <= 6
type Step = insert(Block, Length, Block) | remove(Block, Length)

fn addresses(extents: [Extent]) -> Map<Int, Int> {
  var found = Map<Int, Int>()
  for extent in extents {
    for i in 0..extent.span.size() { found[extent.span.start + i] = extent.address + i }
  }

  found
}

test "it agrees with an address for each block" (steps: List<Step>) {
  var map = ExtentMap(), model = Map<Int, Int>()
  for step in steps {
    match step {
      :insert(start, size, address) => if not model.any(
        (block, _) => start <= block < start + size
      ) {
        map.insert(Extent { span: Span.of_size(start, size), address })
        for i in 0..size { model[start + i] = address + i }
      }
      :remove(start, size) => {
        removed = map.remove(Span.of_size(start, size))
        expect addresses(removed) == model.filter((block, _) => start <= block < start + size)
        model.retain((block, _) => not start <= block < start + size)
      }
    }

    expect addresses(map.extents()) == model
    for block in 0..18 {
      found = map.at_or_after(block).map(extent => max(Int(extent.span.start), block))
      expect found == model.keys().filter(mapped => mapped >= block).min()
    }
  }
}

// One block of the model. It's joined if it's part of the same extent as the block before it.
data Cell { extent: Extent, is_joined: Bool }

fn joined(cells: [Cell?]) -> List<Extent> {
  var found = List<Extent>()
  for known in cells {
    cell = known else continue
    if cell.is_joined and edit found.last() is some(last) {
      last.span.end += 1
    } else {
      found.push(cell.extent)
    }
  }

  found
}

// Where extents begin and end decides what a write dirties, and so the price of later moves.
test "thousands of extents are joined, cut and dirtied in just the right places" {
  var map = ExtentMap(), cells = List<Cell?>.filled(8000, none), rng = random.new(1)
  for step in 1..=20_000 {
    span = Span.of_size(1 + rng.below(7990), 1 + rng.below(3))
    blocks = copy cells[span.start..span.end]
    expect map.within(span) == joined(blocks)
    match rng.below(8) {
      0 => {
        expect map.remove(span) == joined(blocks)
        cells[span.start..span.end].fill(none)
        if edit cells[span.end] is some(next) { next.is_joined = false }
      }
      1 => {
        map.mark_dirty(span)
        for extent in joined(cells).filter(extent => extent.span.overlap(span) is not none) {
          for edit known in cells[extent.span.start..extent.span.end] {
            if edit known is some(cell) { cell.extent.is_dirty = true }
          }
        }
      }
      else => if blocks.all(cell => cell is none) {
        address = span.start + rng.below(2) * cells.size
        map.insert(Extent { span, address })

        carries_on = cells[span.start - 1] is some(before)
          and before.extent.address == address - 1
          and not before.extent.is_dirty
        for i in 0..span.size() {
          extent = Extent { span: Span.of_size(span.start + i, 1), address: address + i }
          cells[span.start + i] = Cell { extent, is_joined: i > 0 or carries_on }
        }
      }
    }
  }

  expect map.extents() == joined(cells) and map.extents().size > 2000
  expect map.remove(Span.of_size(0, cells.size)) == joined(cells) and map.last() is none
}
