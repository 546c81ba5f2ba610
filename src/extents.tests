test "an extent that carries on from the one before it is joined to it, unless that's dirty" {
  var map = ExtentMap()
  map.insert(Extent { span: Span { start: 0, end: 2 }, address: 10 })
  map.insert(Extent { span: Span { start: 2, end: 5 }, address: 12 })
  expect map.extents == [Extent { span: Span { start: 0, end: 5 }, address: 10 }]

  map.mark_dirty(Span { start: 1, end: 2 })
  map.insert(Extent { span: Span { start: 5, end: 6 }, address: 15 })
  expect map.extents.map(extent => extent.is_dirty) == [true, false]
}

type Block = Int where 0 <= it < 12
type Length = Int where 1 <= it <= 6
type Step = insert(Block, Length, Block) | remove(Block, Length)

fn addresses(extents: [Extent]) -> Map<Int, Int> {
  var found = Map<Int, Int>()
  for extent in extents {
    for i in 0..extent.span.size() { found[extent.span.start + i] = extent.address + i }
  }

  found
}

test "it agrees with an address for each block" (steps: List<Step>) {
  var map = ExtentMap(), model = Map<Int, Int>()
  for step in steps {
    match step {
      :insert(start, size, address) => if not model.any(
        (block, _) => start <= block < start + size
      ) {
        map.insert(Extent { span: Span.of_size(start, size), address })
        for i in 0..size { model[start + i] = address + i }
      }
      :remove(start, size) => {
        removed = map.remove(Span.of_size(start, size))
        expect addresses(removed) == model.filter((block, _) => start <= block < start + size)
        model.retain((block, _) => not start <= block < start + size)
      }
    }

    expect addresses(map.extents) == model
    for block in 0..18 {
      found = map.at_or_after(block).map(extent => max(Int(extent.span.start), block))
      expect found == model.keys().filter(mapped => mapped >= block).min()
    }
  }
}
