// Puts drawn loads on a volume, and judges its heat and its moves by ledgers that are kept apart
// from it. All that's taken from inside the volume is where its runs and extents begin and end,
// and which extents are dirty.

import random
import ./tests/ledger { Count, Ledger, Reader, block_size, max_blocks }

type FileId = Int where 0 <= it < 2
type Seat = Int where 0 <= it < 3
type Offset = Int where 0 <= it <= max_blocks * block_size
type Length = Int where 1 <= it <= 40
type Turn = Int where 1 <= it <= max_blocks
type Few = Int where 1 <= it <= 9
type Minutes = Int where 0 <= it <= 900

type Step =
  | read(FileId, Seat, Offset, Length, Few)
  | read_start(FileId, Seat, Length)
  | go_on(FileId, Seat, Length)
  | reopen(FileId, Seat)
  | stream(FileId, Few)
  | write(FileId, Offset)
  | resize(FileId, Offset)
  | save(FileId)
  | save_keeping(FileId)
  | wait(Minutes)
  | migrate(Length)

// An estimate is in whole microseconds, so it may be out by one. Two that are compared both may be.
const rounding = 1.0
const slack = 2.0 * rounding

// Both are slower than the fast device, which takes 80 us to seek and 2 us for a block.
table Disk        | seek: Duration | per_block: Duration {
  quick_transfers | 8ms            | 25us
  slow_transfers  | 3ms            | 900us
}

// At first the files grow in turns, by `turn` blocks each.
data Setup {
  disk: Disk,
  fast_blocks: Length,
  daily_blocks: Offset,
  half_life_hours: Length,
  turn: Turn,
}

type Scene {
  name: Text,
  ledger: Ledger,
  handles: List<Handle>,
  readers: List<Reader>,
  streamed_in: Int? = none,
  is_written: [Bool; max_blocks] = [false; max_blocks],  // Since the block was promoted.
}

fn Scene.new(name: Str, file: Handle) -> Scene {
  Scene {
    name,
    ledger: Ledger(max_blocks * block_size),
    handles: List.filled(3, file),
    readers: List.filled(3, Reader()),
  }
}

type Trial { setup: Setup, volume: Volume, scenes: List<Scene>, now: Duration = 0s }

fn Trial.new(setup: Setup) -> Trial {
  var volume = Volume(Options {
    fast_blocks: setup.fast_blocks,
    slow_blocks: 2 * max_blocks,
    daily_blocks: setup.daily_blocks,
    block_size,
    half_life: setup.half_life_hours * 1h,
    slow_timing: Timing { seek: setup.disk.seek, per_block: setup.disk.per_block },
  })

  scenes = ["forest", "harbor"].map(name => Scene(name, volume.create(name)))
  for start in 0..max_blocks by setup.turn {
    for scene in scenes {
      volume.resize(scene.handles[0], min(start + setup.turn, max_blocks) * block_size)
    }
  }

  Trial { setup, volume, scenes }
}

fn Trial.apply(edit self, step: Step) {
  match step {
    :read(id, seat, offset, size, times) => for _ in 0..times { @work(id, seat, offset, size) }
    :read_start(id, seat, size) => @work(id, seat, 0, size)
    :go_on(id, seat, size) => @work(id, seat, @scenes[id].readers[seat].offset(), size)
    :reopen(id, seat) => @reopen(id, seat)
    :stream(id, times) => @stream(id, times)
    :write(id, offset) => if offset < @scenes[id].ledger.size {
      @volume.write(@scenes[id].handles[0], offset, "x")
      @scenes[id].is_written[offset / block_size] = true
    }
    :resize(id, size) => {
      @volume.resize(@scenes[id].handles[0], size)
      @scenes[id].ledger.resize(size)
    }
    :save(id) => @save(id)
    :save_keeping(id) => @save_keeping(id)
    :wait(minutes) => @wait(minutes * 1m)
    :migrate(blocks) => @migrate(blocks)
  }

  // Once time has passed, each block may have had up to a millionth of a read forgotten, from its
  // records and from each of the two passes that are left out.
  tolerance = if @now == 0s { 1e-9 } else { 3e-6 * F64(max_blocks) }
  for scene in @scenes {
    expect_counts(@volume.heat(scene.handles[0]), scene.ledger.shown(), tolerance)
  }
}

// Saves a scene over the other. It then takes its own name back, and the other starts afresh.
fn Trial.save(edit self, id: FileId) {
  (draft, name) = (copy @scenes[id].name, copy @scenes[1 - id].name)
  @forget_slow_writes()
  @volume.replace(draft, name)
  @scenes[id].ledger.replace(@scenes[1 - id].ledger)
  @scenes[id].streamed_in = @scenes[1 - id].streamed_in

  @volume.rename(name, draft)
  @scenes[1 - id] = Scene(name, @volume.create(name))
  @volume.resize(@volume.open(name), max_blocks * block_size)
}

// Saves a scene over the other, which is kept. Both then take their own names back.
fn Trial.save_keeping(edit self, id: FileId) {
  (draft, name) = (copy @scenes[id].name, copy @scenes[1 - id].name)
  @forget_slow_writes()
  @volume.replace_keeping(draft, name, "previous")
  @scenes[id].ledger.replace(@scenes[1 - id].ledger)
  @scenes[id].streamed_in = @scenes[1 - id].streamed_in.take()
  @scenes[1 - id].ledger.keep()

  @volume.rename(name, draft)
  @volume.rename("previous", name)
}

fn Trial.reopen(edit self, id: FileId, seat: Seat) {
  @scenes[id].handles[seat] = @volume.open(@scenes[id].name)
  @scenes[id].readers[seat] = Reader()
}

fn Trial.read(edit self, id: FileId, seat: Seat, offset: Size, size: Size) {
  edit scene = @scenes[id]
  _ = @volume.read(edit scene.handles[seat], offset, size)
  scene.ledger.read(edit scene.readers[seat], offset, size, @now)
}

// The ledger only follows a period with three passes if they're alike, so any other waits its turn.
fn Trial.work(edit self, id: FileId, seat: Seat, offset: Size, size: Size) {
  is_full = @scenes[id].ledger.standing(@now / 12h) >= 2 or @scenes[id].streamed_in == @now / 12h
  if offset == 0 and is_full { @wait(12h - @now % 12h) }
  @read(id, seat, offset, size)
}

fn Trial.stream(edit self, id: FileId, times: Few) {
  @wait(12h - @now % 12h)
  @scenes[id].streamed_in = @now / 12h
  for _ in 0..times {
    @reopen(id, 0)
    @read(id, 0, 0, block_size)
    for offset in block_size..@scenes[id].ledger.size by 30 { @read(id, 0, offset, 30) }
    @wait(50m)
  }

  @reopen(id, 0)
  if times >= 3 { @scenes[id].ledger.count_period(@now / 12h) }
}

fn Trial.wait(edit self, elapsed: Duration) {
  @volume.advance(elapsed)
  @now += elapsed
  half_lives = elapsed.float_seconds() / (F64(@setup.half_life_hours) * 3600.0)
  for edit scene in @scenes { scene.ledger.decay(F64(0.5).pow(half_lives), @now) }
}

// Each run has just the reads of its blocks, and no read is outside the runs.
fn expect_counts(runs: [Run], counts: [Count], tolerance: F64) {
  var next = 0
  for run in runs {
    expect next <= run.span.start
    expect_near(Count {}, ledger.total(counts[next..run.span.start]), tolerance)
    expect_near(
      Count { random: run.random, sequential: run.sequential },
      ledger.total(counts[run.span.start..run.span.end]),
      tolerance,
    )
    next = run.span.end
  }

  expect_near(Count {}, ledger.total(counts[next..]), tolerance)
}

fn expect_near(found: Count, expected: Count, tolerance: F64) {
  expect (found.random - expected.random).abs() < tolerance
  expect (found.sequential - expected.sequential).abs() < tolerance
}

// `arrived` is for a block that the present call of `migrate` has promoted.
type Place = slow | clean | dirty | arrived

// The saving is in microseconds. It's an even share of the run's, and of the seeks to its stretch.
// `seeks` is how many seeks that includes, and `extra` is what it saves further as part of a gap.
data Block {
  run: Int? = none,
  stretch: Int = 0,
  saving: F64 = 0.0,
  seeks: F64 = 0.0,
  extra: F64 = 0.0,
  place: Place = :slow,
  has_left: Bool = false,  // The present call of `migrate` has displaced it.
}

// The blocks of a part are next to each other, and have this in common.
fn Block.part(self) -> (Int?, Int, Place) { (@run, @stretch, @place) }

fn Block.saving_in(self, move: Move) -> F64 {
  if move.outgoing.is_empty() { @saving + @extra } else { @saving }
}

// Both files' blocks, and how many more may be copied today.
data Survey { files: List<List<Block>>, allowance: Int }

// Surveys the volume as `migrate(budget)` will find it, after the move that's under way.
fn Trial.survey(self, budget: Size) -> Survey {
  var resumed = copy @volume
  for scene in @scenes { resumed.heat_map.forget(scene.handles[0].file, 0) }
  _ = resumed.migrate(budget)

  var heat_map = copy @volume.heat_map
  heat_map.settle()

  per_sequential = F64(@setup.disk.per_block.micros() - 2)
  per_random = F64(@setup.disk.seek.micros() - 80) + per_sequential
  counts = @scenes.map(scene => scene.ledger.counted())
  var files = List.filled(2, List.filled(max_blocks, Block {}))
  var averages = List.filled(2, List.filled(max_blocks, Count {}))
  for index, run in heat_map.joined_runs() {
    id = id_of(@volume.files[run.owner].name)
    reads = ledger.total(counts[id][run.span.start..run.span.end])
    size = F64(run.span.size())
    saving = reads.random * per_random + max(reads.sequential - size, 0.0) * per_sequential
    files[id][run.span.start..run.span.end].fill(Block {
      run: index,
      saving: saving / size,
      seeks: reads.random / size,
    })

    averages[id][run.span.start..run.span.end].fill(Count {
      random: reads.random / size,
      sequential: reads.sequential / size,
    })
  }

  for id in 0..2 {
    layout = resumed.files[@scenes[id].handles[0].file].layout
    for stretch, extent in layout.home.extents() {
      Span { start, end } = extent.span
      for edit block in files[id][start..end] { block.stretch = stretch }
      if start == 0 { continue }

      // A read only carries on into this stretch if it has read the block before.
      (before, first) = (averages[id][start - 1], averages[id][start])
      seeks = max(min(first.sequential, before.random + before.sequential) - 1.0, 0.0)
      size = files[id][start..end].count(block => block.run == files[id][start].run)
      for edit block in files[id][start..start + size] {
        block.saving += seeks * (per_random - per_sequential) / F64(size)
        block.seeks += seeks / F64(size)
      }
    }

    for extent in layout.promoted.extents() {
      for edit block in files[id][extent.span.start..extent.span.end] {
        block.place = if extent.is_dirty { :dirty } else { :clean }
      }
    }

    for at in 0..max_blocks {
      files[id][at].extra =
        further_seeks(files[id], at, averages[id][at]) * (per_random - per_sequential)
    }
  }

  Survey { files, allowance: @setup.daily_blocks - resumed.stats().copied_today }
}

// A block's share of the seeks that its gap saves, less those that it has already.
fn further_seeks(blocks: [Block], at: Int, average: Count) -> F64 {
  block = blocks[at]
  run = blocks.filter(other => other.run == block.run)
  if block.place is not :slow or run.all(other => other.place is :slow) { return 0.0 }

  var start = at, end = at
  while start > 0 and blocks[start - 1].part() == block.part() { start -= 1 }
  while end < blocks.size and blocks[end].part() == block.part() { end += 1 }

  size = F64(end - start)
  in_all = max(average.random * F64(run.size), average.random + average.sequential)
  reaching = min(average.random * size + average.sequential, in_all)
  max((reaching - 1.0) / size - block.seeks, 0.0)
}

fn Survey.blocks(self, part: Part) -> [Block] {
  @files[id_of(part.name)][part.span.start..part.span.end]
}

fn Survey.put(edit self, part: Part, place: Place) {
  for edit block in @files[id_of(part.name)][part.span.start..part.span.end] {
    block.place = place
    if place is :slow { block.has_left = true }
  }

  if place is :arrived or part.cost > 0s { @allowance -= part.span.size() }
}

// What the clean blocks on the fast device save, from the least to the most.
fn Survey.clean_savings(self) -> List<F64> {
  clean = @files.flat_map(blocks => blocks.filter(block => block.place is :clean))
  clean.sorted_by(block => block.saving).map(block => block.saving)
}

fn Disk.move_cost(self, blocks: Int) -> Duration { @seek + 80us + (@per_block + 2us) * blocks }

fn id_of(name: Str) -> FileId {
  if name == "forest" { 0 } else { 1 }
}

// A block that's promoted from now on is clean, whatever was written to it before.
fn Trial.forget_slow_writes(edit self) {
  for edit scene in @scenes {
    promoted = @volume.promoted(scene.handles[0])
    for at in 0..max_blocks {
      if not promoted.any(span => span.start <= at < span.end) { scene.is_written[at] = false }
    }
  }
}

fn Trial.migrate(edit self, blocks: Size) {
  @forget_slow_writes()
  var survey = @survey(blocks)
  migration = @volume.migrate(blocks)
  var previous = F64.infinity()
  for move in migration.begun {
    @check_estimates(move, survey)

    saving = survey.blocks(move.incoming)[0].saving_in(move)

    // A part only comes late if it had to wait for room, or has been displaced in this call.
    expect saving <= previous + slack
      or survey.blocks(move.incoming).any(block => block.has_left)
      or move.outgoing.any(part => survey.blocks(part)[0].place is not :clean)
    previous = saving
    expect not @could_promote(survey, saving + slack)

    survey.put(move.incoming, :arrived)
    for part in move.outgoing { survey.put(part, :slow) }
    if survey.clean_savings().first() is some(least) {
      for part in move.outgoing {
        expect part.cost > 0s or survey.blocks(part)[0].saving <= least + slack
      }
    }

    // It may have been copied home earlier in this call, by the move that was under way.
    span = move.incoming.span
    @scenes[id_of(move.incoming.name)].is_written[span.start..span.end].fill(false)
  }

  if migration.copied_blocks >= blocks { return }
  expect not @could_promote(survey, 0.0)

  // Another call can only fill a gap that this one's moves have made.
  var again = copy @volume
  for move in again.migrate(1000).begun {
    run = survey.blocks(move.incoming)[0].run
    expect move.outgoing.is_empty()
    expect survey.files[id_of(move.incoming.name)].any(
      block => block.run == run and block.place is :arrived
    )
  }
}

// Says whether any part that saves more than `floor` for each block would clearly pay for its move,
// if it took the free blocks and then the cheapest clean ones, or is a gap that fits in the free
// ones.
fn Trial.could_promote(self, survey: Survey, floor: F64) -> Bool {
  disk = @setup.disk
  used = survey.files.sum(blocks => blocks.count(block => block.place is not :slow))
  prices = List.filled(@setup.fast_blocks - used, 0.0)
    + survey.clean_savings().map(saving => saving + slack)
  for blocks in survey.files {
    for part in blocks.chunks_by(block => block.part()) {
      if part[0].place is not :slow { continue }

      as_gap = part[0].saving + part[0].extra
      if as_gap > floor
          and part.size <= min(@setup.fast_blocks - used, survey.allowance)
          and as_gap * F64(part.size) > F64(disk.move_cost(part.size).micros()) + slack {
        return true
      }

      if part[0].saving <= floor { continue }

      for size in 1..=min(part.size, min(prices.size, survey.allowance)) {
        price = prices[..size].sum() + F64(disk.move_cost(size).micros())
        if part[0].saving * F64(size) > price + slack { return true }
      }
    }
  }

  false
}

fn Trial.check_estimates(self, move: Move, survey: Survey) {
  disk = @setup.disk
  for part in [move.incoming] + move.outgoing {
    expected = survey.blocks(part).sum(block => block.saving_in(move))
    expect (F64(part.saving.micros()) - expected).abs() <= rounding
  }

  expect move.incoming.cost == disk.move_cost(move.incoming.span.size())
  for part in move.outgoing {
    // A part that wasn't written may still share an extent with one that was.
    is_written = @scenes[id_of(part.name)].is_written[part.span.start..part.span.end].has(true)
    is_dirty = survey.blocks(part).any(block => block.place is :dirty)
    expect is_dirty or not is_written
    expect part.cost == if is_dirty { disk.move_cost(part.span.size()) } else { 0s }
  }
}

test "the heat and the moves agree with the ledgers" (setup: Setup, steps: List<Step>) {
  var trial = Trial(setup)
  for step in steps { trial.apply(step) }
  trial.migrate(1000)
}

fn any_step(edit rng: random.Rng) -> Step {
  (id, seat) = (rng.below(2), rng.below(3))
  offset = rng.below(max_blocks * block_size)
  (size, few) = (rng.below(40) + 1, rng.below(9) + 1)
  match rng.below(42) {
    0..=13 => :read(id, seat, offset, size, few)
    14..=16 => :read_start(id, seat, size)
    17..=21 => :go_on(id, seat, size)
    22 => :reopen(id, seat)
    23 => :stream(id, few)
    24..=27 => :write(id, offset)
    28 => :resize(id, max(offset, rng.below(max_blocks * block_size)))
    29..=31 => :wait(rng.below(900))
    32 => :save(id)
    33 => :save_keeping(id)
    else => :migrate(size)
  }
}

// Generated lists are mostly too short to fill the fast device and then displace something.
test "they agree through a long and busy run" (setup: Setup, seed: u64) {
  var trial = Trial(setup), rng = random.new(seed)
  for _ in 0..100 { trial.apply(any_step(edit rng)) }
}
