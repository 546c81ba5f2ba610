fn small_device() -> Device { Device(8, 4, Timing { seek: 10ms, per_block: 1ms }) }

fn Device.bytes_at(edit self, address: Size, size: Size) -> List<u8> {
  var out = List.filled(size, u8(0xee))
  @read(address, edit out)
  out
}

test "a write can cross blocks, and what was never written is zeros" {
  var device = small_device()
  device.write(3, "abcdef")
  expect device.bytes_at(1, 13) == "\0\0abcdef\0\0\0\0\0".bytes
}

test "only an access that jumps pays for a seek, and a block is paid for once" {
  var device = small_device()
  _ = device.bytes_at(0, 6)
  _ = device.bytes_at(6, 1)
  _ = device.bytes_at(7, 5)
  expect device.activity == Activity { seeks: 1, blocks_read: 3, busy: 13ms }

  device.write(3, "ab")
  expect device.activity == Activity { seeks: 2, blocks_read: 3, blocks_written: 2, busy: 25ms }
}

test "a copy replaces the target's blocks, even with ones that were never written" {
  var source = small_device(), target = small_device()
  source.write(4, "abcd")
  target.write(16, "xxxxxxxxxxxx")
  source.copy_to(Span { start: 1, end: 3 }, edit target, 4)
  expect source.activity.blocks_read == 2 and target.activity.blocks_written == 5
  expect target.bytes_at(16, 12) == "abcd\0\0\0\0xxxx".bytes
}

test "discarded blocks read as zeros, and the others are kept" {
  var device = small_device()
  device.write(0, "aaaabbbbcccc")
  end = each(2, 8)
  device.discard(Span { start: 1, end })
  expect device.bytes_at(3, 6) == if end == 2 { "a\0\0\0\0c".bytes } else { "a\0\0\0\0\0".bytes }
}
