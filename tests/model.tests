// Runs a volume beside the plainest file system there is: a list of bytes for each name. After
// every step it checks the rules against what the devices themselves did.

import hotextents { Move, Options, Part, Volume }
import random

const block_size = 4
const fast_blocks = 8
const slow_blocks = 40
const daily_blocks = 20
const max_heat_records = 12

type Name = a | b | c
type Offset = Int where 0 <= it <= 64
type Length = Int where 0 <= it <= 24

type Few = Int where 0 <= it <= 9

type Step =
  | write(Name, Offset, Length)
  | read(Name, Offset, Length)
  | resize(Name, Offset)
  | remove(Name)
  | work_on(Name, Offset, Length)
  | migrate(Few)
  | wait(Few)

type Trial {
  volume: Volume,
  model: Map<Text, List<u8>> = Map(),
  rng: random.Rng = random.new(1),
  hours: Int = 0,
  copied_on_day: Map<Int, Int> = Map(),
  last_move: Move? = none,
  displacements: Int = 0,
  writes_during_moves: Int = 0,
}

fn Trial.new() -> Trial {
  options = Options {
    fast_blocks,
    slow_blocks,
    daily_blocks,
    block_size,
    max_heat_records,
    half_life: 12h,
  }

  Trial { volume: Volume(options) }
}

fn Trial.open(edit self, name: Name) -> hotextents.Handle {
  if @model.has(name.name) { return @volume.open(name.name) }
  @model[name.name] = []
  @volume.create(name.name)
}

fn Trial.used_blocks(self) -> Int {
  @model.values().sum(bytes => bytes.size.ceil_div(block_size))
}

fn Trial.fits(self, name: Name, size: Int) -> Bool {
  others = @used_blocks() - @model[name.name].size.ceil_div(block_size)
  others + size.ceil_div(block_size) <= slow_blocks
}

fn Trial.apply(edit self, step: Step) {
  match step {
    :write(name, offset, size) => {
      file = @open(name)
      bytes = @rng.bytes(size)
      if size > 0 and not @fits(name, offset + size) {
        expect @volume.write(file, offset, bytes) fails :no_space
        return
      }

      @volume.write(file, offset, bytes)
      @writes_during_moves += Int(@volume.stats().is_moving)
      for i, byte in bytes {
        @model[name.name].grow_to(offset + i + 1, 0)
        @model[name.name][offset + i] = byte
      }
    }
    :read(name, offset, size) => {
      var file = @open(name)
      bytes = @model[name.name]
      expect @volume.read(edit file, offset, size)
        == bytes[min(offset, bytes.size)..].first_items(size)
    }
    :resize(name, size) => {
      file = @open(name)
      if not @fits(name, size) {
        expect @volume.resize(file, size) fails :no_space
        return
      }

      @volume.resize(file, size)
      @model[name.name].truncate(size)
      @model[name.name].grow_to(size, 0)
    }
    :remove(name) => if @model.swap_remove(name.name) is none {
      expect @volume.remove(name.name) fails :not_found
    } else {
      @volume.remove(name.name)
    }
    :work_on(name, offset, size) => for _ in 0..6 { @apply(:read(name, offset, size)) }
    :migrate(max_blocks) => @migrate(max_blocks)
    :wait(hours) => {
      @volume.advance(hours * 1h)
      @hours += hours
    }
  }
}

fn Trial.blocks_written(self) -> Int {
  @volume.stats().fast.blocks_written + @volume.stats().slow.blocks_written
}

fn Trial.fast_set(self) -> Set<(Text, Int)> {
  var found = Set<(Text, Int)>()
  for name, _ in @model {
    for span in @volume.promoted(@volume.open(name)) {
      for block in span.start..span.end { found.add((name, block)) }
    }
  }

  found
}

fn covers(part: Part, name: Str, block: Int) -> Bool {
  part.name == name and part.span.start <= block < part.span.end
}

fn Trial.migrate(edit self, max_blocks: Size) {
  before = @blocks_written()
  was_fast = @fast_set()
  migration = @volume.migrate(max_blocks)
  copied = @blocks_written() - before
  expect copied == migration.copied_blocks and copied <= max_blocks

  @copied_on_day.get_or_insert(@hours / 24, 0) += copied
  expect @copied_on_day[@hours / 24] <= daily_blocks
  @displacements += migration.begun.count(move => not move.outgoing.is_empty())

  // No block changes devices except in a move that pays.
  var moves = copy migration.begun
  if @last_move is some(move) { moves.push(move) }
  for move in moves {
    var price = move.incoming.cost
    for part in move.outgoing { price += part.saving + part.cost }
    expect move.incoming.saving > price
  }

  for (name, block) in @fast_set().difference(was_fast) {
    expect moves.any(move => covers(move.incoming, name, block))
  }

  for (name, block) in was_fast.difference(@fast_set()) {
    expect moves.any(move => move.outgoing.any(part => covers(part, name, block)))
  }

  if migration.begun.last() is some(move) { @last_move = move }
}

// This reads a copy of the volume, so that checking leaves no trace on it.
fn Trial.check(self) {
  var volume = copy @volume
  expect volume.names() == @model.keys().sorted()
  expect volume.stats().free_slow_blocks == slow_blocks - @used_blocks()
  expect volume.stats().heat_records <= max_heat_records

  var on_fast = 0
  for name, bytes in @model {
    var file = volume.open(name)
    expect volume.read(edit file, 0, 1000) == bytes
    on_fast += volume.promoted(file).sum(span => span.end - span.start)
  }

  expect volume.stats().free_fast_blocks == fast_blocks - on_fast
}

test "a volume agrees with the model" (steps: List<Step>) {
  var trial = Trial()
  for step in steps {
    trial.apply(step)
    trial.check()
  }
}

fn any_step(edit rng: random.Rng) -> Step {
  name = Name.all[rng.below(3)]
  (offset, size) = (rng.below(65), rng.below(25))
  match rng.below(40) {
    0 => :remove(name)
    1..=2 => :resize(name, offset)
    3..=12 => :write(name, offset, size)
    13..=16 => :read(name, offset, size)
    17..=22 => :work_on(name, offset, size)
    23..=34 => :migrate(rng.below(5))
    else => :wait(rng.below(10))
  }
}

// Generated lists are mostly too short to fill the fast device and then displace something.
test "it agrees through a long and busy run" {
  var trial = Trial(), rng = random.new(each(0..8))
  for _ in 0..1500 {
    trial.apply(any_step(edit rng))
    trial.check()
  }

  expect trial.displacements >= 20 and trial.writes_during_moves >= 20
}
