// Blocks have 4 bytes, and the read before was of bytes 8 to 14.
fn counted(offset: Size, size: Size) -> Text {
  visit =
    ByteRange { offset, size }.visit(ByteRange { offset: 8, size: 6 }, 4) else return "nothing"
  "{if visit.is_jump { "jump" } else { "on" }} {visit.span.start}..{visit.span.end}"
}

test counted {
  14, 2  => "nothing"
  14, 3  => "on 4..5"
  10, 12 => "on 4..6"
  19, 1  => "on 4..5"
  20, 1  => "jump 5..6"
  8, 6   => "jump 2..4"
  7, 10  => "jump 1..5"
}

test "a first read is a jump" {
  expect ByteRange { offset: 0, size: 5 }.visit(none, 4)
    == Visit { span: Span { start: 0, end: 2 }, is_jump: true }
}
