fn jump(start: Size, size: Size) -> Visit {
  Visit { span: Span.of_size(start, size), is_jump: true }
}

// These share no jump with another read.
fn HeatMap.read(edit self, file: Int, visit: Visit) {
  var shared: Jump? = none
  @record(file, visit, edit shared)
}

fn HeatMap.read_in_pass(edit self, file: Int, period: Int, visit: Visit) {
  var shared: Jump? = none
  @record_pass(file, period, visit, edit shared)
}

test "counts halve with each half-life, and are gone after an age" {
  var map = HeatMap(10h, 16, 0.01)
  for _ in 0..8 { map.read(0, jump(5, 1)) }
  map.decay(5h)
  map.decay(25h)
  expect map.unjoined_runs()[0].heat.random.is_near(1.0, 1e-9)

  map.decay(Duration.from_seconds(Int.max_value()))
  map.read(0, jump(5, 1))
  expect map.unjoined_runs().map(run => run.heat.random) == [1.0]
}

test "a long pass takes one record" {
  var map = HeatMap(10h, 16, 0.01)
  for block in 0..100 {
    map.read(0, Visit { span: Span.of_size(block, 1), is_jump: false })
  }

  expect map.record_count() == 1
}

fn counts(map: HeatMap) -> List<(Size, Size, F64, F64)> {
  map.unjoined_runs().map(run => {
    (run.span.start, run.span.end, run.total().random.round(), run.total().sequential.round())
  })
}

test "only the passes of the busiest period count, however long ago it was" {
  var map = HeatMap(1_000_000h, 16, 0.01)
  gap = each(12h, 24h, 36h)
  for (passes, busiest) in [(2, 2.0), (1, 2.0), (5, 5.0), (3, 5.0), (4, 5.0), (0, 5.0), (6, 6.0)] {
    for _ in 0..passes { map.read_in_pass(0, map.now.period, jump(0, 1)) }
    expect counts(map) == [(0, 1, busiest, 0.0)]
    map.decay(gap)
  }

  map.forget(0, 0)
  expect map.record_count() == 0
}

test "a pass counts toward the period that it began in, until the next one ends" {
  var map = HeatMap(1_000_000h, 16, 0.01)
  for expected in [1.0, 2.0, 2.0, 2.0, 2.0] {
    map.read_in_pass(0, 0, jump(0, 1))
    expect counts(map) == [(0, 1, expected, 0.0)]
    map.decay(12h)
  }
}

test "the jumps of different periods don't add up when they're spread over different blocks" {
  var map = HeatMap(1_000_000h, 16, 0.01)
  for size in [1, 10, 100] {
    map.read_in_pass(0, map.now.period, jump(0, size))
    map.decay(12h)
  }

  expect map.unjoined_runs().sum(run => run.total().random).is_near(1.0, 1e-3)
}

test "the records stay within their limit, and keep the busiest block" {
  limit = each(2, 8, 9, 10, 11, 40)
  var map = HeatMap(10h, limit, 0.01)
  for i in 0..600 {
    map.read(i % 3, if i % 6 == 0 { jump(5000, 1) } else { jump(i * 7919 % 10_000, 3) })
    expect map.record_count() <= limit
  }

  // It takes five settled records to show the block, the parts around it and the other files.
  if limit < 10 { return }
  expect map.joined_runs().max_by(run => run.heat.random)?.span == Span.of_size(5000, 1)
}

type FileId = Int where 0 <= it < 2
type Block = Int where 0 <= it < 10
type Length = Int where 1 <= it <= 6
type Step = read(FileId, Block, Length, Bool) | wait(Length) | forget(FileId, Block) | settle

// The model has a pair of counts for each block, and shrinks every one of them as time passes.
test "it agrees with a count for each block" (steps: List<Step>) {
  var map = HeatMap(4h, 64, 0.01), random = [[0.0; 16]; 2], sequential = [[0.0; 16]; 2]
  var tolerance = 1e-9
  for step in steps {
    match step {
      :read(file, start, size, is_jump) => {
        map.read(file, Visit { span: Span.of_size(start, size), is_jump })
        for block in start..start + size {
          random[file][block] += F64(Int(is_jump)) / F64(size)
          sequential[file][block] += F64(size - Int(is_jump)) / F64(size)
        }
      }
      :wait(hours) => {
        map.decay(hours * 1h)
        tolerance = 16.0 * 1e-6  // A millionth of a read may be forgotten in each block.
        for file in 0..2 {
          for edit count in random[file] { count *= F64(0.5).pow(F64(hours) / 4.0) }
          for edit count in sequential[file] { count *= F64(0.5).pow(F64(hours) / 4.0) }
        }
      }
      :forget(file, start) => {
        map.forget(file, start)
        random[file][start..].fill(0.0)
        sequential[file][start..].fill(0.0)
      }
      :settle => map.settle()
    }

    current = map.unjoined_runs()
    for file in 0..2 {
      for block in 0..16 {
        found = current.filter(run => run.owner == file and run.span.start <= block < run.span.end)
        expect found.size <= 1
        expect (found.sum(run => run.heat.random) - random[file][block]).abs() < tolerance
        expect (found.sum(run => run.heat.sequential) - sequential[file][block]).abs() < tolerance
      }
    }
  }
}

type Crowded = Int where 0 <= it < 6
type Times = Int where 1 <= it <= 12
type Limit = Int where 2 <= it <= 20
type Load = read(Crowded, Block, Length, Times) | pass(Crowded, Times) | next_period

// How much each file has been read, with a sequential read as a hundredth of a random one.
fn reads_of_files(map: HeatMap) -> [F64; 6] {
  var reads = [0.0; 6]
  for run in map.unjoined_runs() {
    reads[run.owner] += run.total().random + run.total().sequential * 0.01
  }

  reads
}

// Does what may forget counts, and checks whose they were.
fn make_room(edit map: HeatMap, work: fn(edit HeatMap)) {
  before = reads_of_files(map)
  work(edit map)
  after = reads_of_files(map)
  for file in 0..6 {
    nearly = before[file] * (1.0 - 1e-6)
    if after[file] >= nearly { continue }
    for other in 0..6 { expect after[other] == 0.0 or before[other] >= nearly }
  }
}

// A join can change which of a file's tallies is the greater in a block. So where files have
// passes, each tally stays in one run, and any count that's lost has been forgotten.
test "no file loses a count while a less read one keeps any" (limit: Limit, loads: List<Load>) {
  var map = HeatMap(Duration.from_seconds(Int.max_value()), limit, 0.01)
  has_passes = each(false, true)
  for load in loads {
    match load {
      :read(file, start, size, times) => for _ in 0..times {
        if map.log.size == limit / 2 { make_room(edit map, full => full.settle()) }
        map.read(file, if has_passes { jump(file, 2) } else { jump(start, size) })
      }
      :pass(file, times) => for _ in 0..times * Int(has_passes) {
        if map.log.size == limit / 2 { make_room(edit map, full => full.settle()) }
        map.read_in_pass(file, map.now.period, jump(0, 2))
      }
      :next_period => make_room(edit map, aging => aging.decay(12h))
    }
  }

  make_room(edit map, full => full.settle())
}
