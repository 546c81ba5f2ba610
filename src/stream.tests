// Blocks have 4 bytes, and the handle has read bytes 4 to 14 and then 8 to 10.
fn counted(offset: Size, size: Size) -> Text {
  series = Series(ByteRange { offset: 4, size: 10 }).after(ByteRange { offset: 8, size: 2 })
  bytes = ByteRange { offset, size }
  reached = if series.includes(bytes, 4) { some(series.reached) } else { none }
  visit = bytes.visit(reached, 4) else return "nothing"
  "{if visit.is_jump { "jump" } else { "on" }} {visit.span.start}..{visit.span.end}"
}

test counted {
  14, 2  => "nothing"
  14, 3  => "on 4..5"
  10, 12 => "on 4..6"
  19, 1  => "on 4..5"
  20, 1  => "jump 5..6"
  9, 1   => "nothing"
  8, 3   => "nothing"
  8, 2   => "jump 2..3"
  8, 1   => "jump 2..3"
  7, 10  => "jump 1..5"
}

test "a first read is a jump" {
  expect ByteRange { offset: 0, size: 5 }.visit(none, 4)
    == Visit { span: Span { start: 0, end: 2 }, is_jump: true }
}
