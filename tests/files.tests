import hotextents { Options, Volume }

fn small_volume() -> Volume {
  Volume(Options { daily_blocks: 0, fast_blocks: 6, slow_blocks: 8, block_size: 4 })
}

test "a file grows with zeros, and a read stops at its end" {
  var volume = small_volume(), file = volume.create("a")
  volume.write(file, 3, "hello")
  expect volume.read(edit file, 1, 100) == "\0\0hello".bytes
  expect volume.read(edit file, 8, 1).is_empty()
    and volume.read(edit file, 1 << 56, 1 << 56).is_empty()
}

test "bytes that were cut off or removed never come back" {
  var volume = small_volume(), first = volume.create("a")
  volume.write(first, 0, "0123456789")
  volume.resize(first, 2)
  volume.resize(first, 10)
  expect volume.read(edit first, 0, 10) == "01\0\0\0\0\0\0\0\0".bytes

  volume.remove("a")
  var second = volume.create("a")
  volume.resize(second, 32)
  expect volume.read(edit second, 0, 32).all(byte => byte == 0)
  expect volume.read(edit first, 0, 1) fails :not_found
}

test "a write that doesn't fit changes nothing" {
  var volume = small_volume(), file = volume.create("a")
  volume.write(file, 28, "abc")
  expect volume.write(file, each(28, 1 << 56), "vwxyz") fails :no_space
  expect volume.resize(file, 1 << 56) fails :no_space
  expect volume.read(edit file, 28, 9) == "abc".bytes
}

test "a handle follows its file through a rename, which never replaces another file" {
  var volume = small_volume(), file = volume.create("b")
  _ = volume.create("c")
  expect volume.create("c") fails :already_exists
  expect volume.rename("b", "c") fails :already_exists
  expect volume.rename("z", "y") fails :not_found

  volume.rename("b", "a")
  volume.write(file, 0, "xy")
  expect volume.names() == ["a", "c"] and volume.size(volume.open("a")) == 2
  expect volume.open("b") fails :not_found
}

test "a removed file's handle is refused by every call" {
  var volume = small_volume(), file = volume.create("a"), buffer = [u8(0); 4]
  volume.remove("a")
  _ = volume.create("a")
  expect volume.write(file, 0, "x") fails :not_found
  expect volume.resize(file, 1) fails :not_found
  expect volume.read_into(edit file, 0, edit buffer) fails :not_found
  expect volume.promoted(file) fails :not_found
}
