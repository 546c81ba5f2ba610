import ./device { Timing }

fn small_storage() -> Storage {
  timing = Timing { seek: 1ms, per_block: 1us }
  Storage(Device(4, 2, timing), Device(12, 2, timing))
}

fn Storage.contents(edit self, file: Layout) -> List<u8> {
  var out = List.filled(file.size, u8(0xee))
  @read(file, 0, edit out)
  out
}

// Two files that grew in turns, so that no two blocks of either are side by side.
fn Storage.interleaved_files(edit self) -> [Layout; 2] {
  var files = [Layout(), Layout()]
  for blocks in 1..=5 {
    for edit file in files { @resize(edit file, blocks * 2) }
  }

  @write(edit files[0], 0, "aabbccddee")
  @write(edit files[1], 0, "0011223344")
  files
}

test "a promoted block is read from the fast device, and its neighbors from the slow one" {
  var storage = small_storage(), files = storage.interleaved_files()
  storage.promote(edit files[0], Span { start: 1, end: 4 })
  before = storage.slow.activity.blocks_read
  expect storage.contents(files[0]) == "aabbccddee".bytes
  expect storage.fast.activity.blocks_read == 3 and storage.slow.activity.blocks_read == before + 2
}

test "only blocks that may have been written are copied home" {
  var storage = small_storage(), files = storage.interleaved_files()
  storage.promote(edit files[0], Span { start: 0, end: 2 })
  storage.promote(edit files[0], Span { start: 3, end: 5 })
  storage.write(edit files[0], 7, "X")
  storage.demote(edit files[0], Span { start: 0, end: 5 })
  expect storage.fast.activity.blocks_read == 2 and storage.fast_space.available == 4
  expect storage.contents(files[0]) == "aabbccdXee".bytes
}

test "any write survives between any promotion and any demotion" {
  var storage = small_storage(), files = storage.interleaved_files()
  storage.promote(edit files[1], Span.of_size(0, 1))
  storage.promote(edit files[0], Span.of_size(each(0..3), each(1..=3)))
  offset = each(0..8)
  storage.write(edit files[0], offset, "XYZ")
  storage.demote(edit files[0], Span.of_size(each(0..4), 2))

  var expected = copy "aabbccddee".bytes
  expected[offset..offset + 3].copy_from("XYZ")
  expect storage.contents(files[0]) == expected and storage.contents(files[1]) == "0011223344".bytes
}

test "cutting a promoted file short frees its fast blocks, and its old bytes stay gone" {
  var storage = small_storage(), files = storage.interleaved_files()
  storage.promote(edit files[0], Span { start: 0, end: 4 })
  storage.resize(edit files[0], 3)
  expect storage.fast_space.available == 2

  storage.resize(edit files[0], 6)
  storage.demote(edit files[0], Span { start: 0, end: 3 })
  expect storage.contents(files[0]) == "aab\0\0\0".bytes
}
