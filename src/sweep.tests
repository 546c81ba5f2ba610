import ./costs { Piece }
import ./device { Timing }
import ./runs { Heat }

// A random read saves 10 ms, and moving n blocks costs 10 + n / 10 ms.
const prices = Costs {
  fast: Timing { seek: 0s, per_block: 50us },
  slow: Timing { seek: 10ms, per_block: 50us },
}

// A whole file, with this many random reads in all.
fn file(id: Int, size: Size, reads: Int) -> Run {
  Run {
    owner: id,
    span: Span.of_size(0, size),
    heat: Heat { random: F64(reads) / F64(size), sequential: 0.0 },
  }
}

fn clean(run: Run) -> Resident { Resident { run, is_dirty: false } }
fn dirty(run: Run) -> Resident { Resident { run, is_dirty: true } }

// Describes a move by each piece's file and size, with the incoming one first.
fn sizes(move: Move?) -> List<(Int, Int)> {
  found = move else return []
  var all: List<Piece> = [found.incoming]
  all.extend(found.outgoing)
  all.map(piece => (piece.file, piece.span.size()))
}

test "the most saved per block goes first, and not the most saved in all" {
  var sweep = Sweep(prices, [file(1, 100, 200), file(2, 10, 50), file(3, 20, 60)], [])
  expect sizes(sweep.next(50, 1000)) == [(2, 10)]
  expect sizes(sweep.next(40, 1000)) == [(3, 20)]
  expect sizes(sweep.next(20, 1000)) == [(1, 20)]
  expect sweep.next(0, 1000) is none
}

test "a run has to beat the loss and the cost, which is higher for a dirty resident" {
  // 100 blocks cost 20 ms to move, and the resident saves 100 ms.
  for (resident, needed) in [(clean(file(1, 100, 10)), 13), (dirty(file(1, 100, 10)), 15)] {
    var short = Sweep(prices, [file(2, 100, needed - 1)], [resident])
    expect short.next(0, 1000) is none
    var enough = Sweep(prices, [file(2, 100, needed)], [resident])
    expect sizes(enough.next(0, 1000)) == [(2, 100), (1, 100)]
  }
}

test "free blocks go first, then idle ones, and their gain never pushes out a busier run" {
  residents = [clean(file(1, 5, 10)), clean(file(2, 30, 0)), clean(file(3, 20, 2))]
  var sweep = Sweep(prices, [file(4, 100, 100)], residents)
  expect sizes(sweep.next(40, 1000)) == [(4, 90), (2, 30), (3, 20)]
  expect sweep.next(0, 1000) is none
}

test "a move is cut to the allowance, which copying a dirty run home counts toward" {
  var sweep = Sweep(prices, [file(1, 100, 500)], [dirty(file(2, 100, 0))])
  expect sizes(sweep.next(10, 31)) == [(1, 20), (2, 10)]
  expect sweep.next(0, 20)?.outgoing.first()?.span == Span { start: 10, end: 20 }
  expect sweep.next(0, 1) is none
}

type Length = Int where 1 <= it <= 30
type Few = Int where 0 <= it <= 60

test "every move fits, and gives up only blocks that are read less" (
  wanted: List<(Length, Few)>,
  present: List<(Length, Few, Bool)>,
  free: Few,
  allowance: Few,
) {
  candidates = List.filled_by(wanted.size, i => file(i, wanted[i].0, wanted[i].1))
  residents = List.filled_by(present.size, i => Resident {
    run: file(i, present[i].0, present[i].1),
    is_dirty: present[i].2,
  })

  var sweep = Sweep(prices, candidates, residents), room: Int = free, left: Int = allowance
  while sweep.next(room, left) is some(move) {
    room += move.outgoing.sum(piece => piece.span.size()) - move.incoming.span.size()
    left -= move.incoming.span.size()
    for piece in move.outgoing {
      if residents[piece.file].is_dirty { left -= piece.span.size() }
      expect residents[piece.file].run.heat.random < candidates[move.incoming.file].heat.random
    }

    expect room >= 0 and left >= 0
  }
}

test "a dirty run is used up before another is begun, unless what's left of it is in the way" {
  residents = [dirty(file(1, 101, 0)), dirty(file(2, 101, 0))]
  var sweep = Sweep(prices, List.filled_by(4, i => file(3 + i, 50, 10)), residents)
  for (incoming, outgoing) in [(3, 2), (4, 2), (5, 1), (6, 1)] {
    expect sizes(sweep.next(0, 1000)) == [(incoming, 50), (outgoing, 50)]
  }
}

test "what a sweep promotes can only be displaced by its retries" {
  // The small run saves more for each block, but can't pay for the seek to copy a dirty one back.
  candidates = [file(2, 3, 2), file(3, 20, 3)]
  var sweep = Sweep(prices, candidates, [dirty(file(1, 100, 0))])
  expect sizes(sweep.next(0, 1000)) == [(3, 20), (1, 20)]
  expect sweep.next(0, 1000) is none and sweep.may_have_made_room()

  var retries = sweep.into_retries(candidates)
  expect sizes(retries.next(0, 1000, candidates)) == [(2, 3), (3, 3)]
  expect retries.next(0, 1000, candidates) is none and retries.has_any_waiting()
}
