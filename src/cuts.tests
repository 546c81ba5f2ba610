type Blocks = Int where 0 <= it <= 6

test "it agrees with a list of all the cuts" (sizes: List<Blocks>, blocks: Blocks) {
  var cuts = Cuts()
  for size in sizes { cuts.add(size) }
  expect cuts.count() == sizes.size
  for count in 0..=sizes.size {
    expect cuts.have_spared(blocks, count) == sizes[count..].all(size => size >= blocks)
  }
}
