test "a file grows in place, or else goes in the smallest gap that holds all of it" {
  var space = FreeSpace(20)
  _ = space.allocate(12)
  space.release(Span { start: 1, end: 3 })
  space.release(Span { start: 5, end: 9 })
  expect space.allocate(1, preferred: 12) == [Span { start: 12, end: 13 }]
  expect space.allocate(3, preferred: 10) == [Span { start: 5, end: 8 }]
}

type Few = Int where 0 <= it <= 12
type Step = allocate(Few, Few?) | release(Few)

test "no block is given out twice or lost" (steps: List<Step>) {
  var space = FreeSpace(24), is_used = [false; 24], held = List<Span>()
  for step in steps {
    match step {
      :allocate(wanted, preferred) => if wanted <= space.available {
        spans = space.allocate(wanted, preferred)
        expect spans.sum(span => span.size()) == wanted
        for span in spans {
          expect not is_used[span.start..span.end].has(true)
          is_used[span.start..span.end].fill(true)
          held.push(span)
        }
      }
      :release(pick) => if not held.is_empty() {
        span = held.remove(pick % held.size)
        space.release(span)
        is_used[span.start..span.end].fill(false)
      }
    }

    expect space.available == is_used.count(used => not used)
  }

  for span in held { space.release(span) }
  expect space.gaps.values() == [Span { start: 0, end: 24 }] and space.by_size.keys() == [(24, 0)]
}
