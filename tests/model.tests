// Runs a volume beside the plainest file system there is: a list of bytes for each name. After
// every step it checks the rules against what the devices themselves did.

import hotextents { Handle, Move, Options, Part, Volume }
import random

const block_size = 4
const fast_blocks = 8
const slow_blocks = 40
const daily_blocks = 20
const max_heat_records = 12

type Name = a | b | c | spare
type Offset = Int where 0 <= it <= 64
type Length = Int where 0 <= it <= 24

type Few = Int where 0 <= it <= 9
type Seat = Int where 0 <= it < 4

type Step =
  | write(Name, Offset, Length)
  | read(Name, Offset, Length)
  | resize(Name, Offset)
  | remove(Name)
  | rename(Name, Name)
  | replace(Name, Name)
  | replace_keeping(Name, Name, Name)
  | save(Name, Offset?, Offset, Name?)
  | work_on(Name, Offset, Length)
  | begin_pass(Seat, Name, Length)
  | begin_backup(Seat, Name, Offset, Length)
  | go_on(Seat, Length)
  | jump(Seat, Offset, Length)
  | write_through(Seat, Offset, Length)
  | copy_handle(Seat, Seat)
  | migrate(Few)
  | wait(Few)

// A handle that's kept open. It has its file's present name, or none once that file is removed.
data Reader {
  file: Handle,
  name: Name?,
  offset: Size = 0,
  is_in_pass: Bool = true,
  is_backup: Bool = false,
}

// How often a run has met the cases that are hard to reach.
data Seen {
  displacements: Int = 0,
  writes_during_moves: Int = 0,
  renames_during_moves: Int = 0,
  backups_during_moves: Int = 0,
  passes_carried_on: Int = 0,
  passes_broken_off: Int = 0,
  stale_handles: Int = 0,
  blocks_inherited: Int = 0,
  saves_during_moves: Int = 0,
  versions_copied_back: Int = 0,
  versions_kept_during_moves: Int = 0,
}

type Trial {
  volume: Volume,
  model: Map<Text, List<u8>> = Map(),
  unread: Set<Name> = Set(),  // Previous versions that have had no counted read.
  readers: [Reader?; 4] = [none; 4],
  rng: random.Rng = random.new(1),
  hours: Int = 0,
  copied_on_day: Map<Int, Int> = Map(),
  last_move: Move? = none,
  seen: Seen = Seen {},
}

fn Trial.new() -> Trial {
  options = Options {
    fast_blocks,
    slow_blocks,
    daily_blocks,
    block_size,
    max_heat_records,
    half_life: 12h,
  }

  Trial { volume: Volume(options) }
}

fn Trial.open(edit self, name: Name) -> Handle {
  if @model.has(name.name) { return @volume.open(name.name) }
  @model[name.name] = []
  @volume.create(name.name)
}

fn Trial.used_blocks(self) -> Int {
  @model.values().sum(bytes => bytes.size.ceil_div(block_size))
}

fn Trial.fits(self, name: Name, size: Int) -> Bool {
  others = @used_blocks() - @model[name.name].size.ceil_div(block_size)
  others + size.ceil_div(block_size) <= slow_blocks
}

fn Trial.apply(edit self, step: Step) {
  match step {
    :write(name, offset, size) => @write(@open(name), name, offset, size)
    :read(name, offset, size) => {
      var file = @open(name)
      expect @volume.read(edit file, offset, size) == @expected(name, offset, size)
      @unread.swap_remove(name)
    }
    :resize(name, size) => {
      file = @open(name)
      if not @fits(name, size) {
        before = @volume.stats()
        expect @volume.resize(file, size) fails :no_space
        expect @volume.stats() == before
        return
      }

      @volume.resize(file, size)
      @model[name.name].truncate(size)
      @model[name.name].grow_to(size, 0)
    }
    :remove(name) => if @model.swap_remove(name.name) is none {
      expect @volume.remove(name.name) fails :not_found
    } else {
      @volume.remove(name.name)
      @follow(name, none)
    }
    :rename(name, new_name) => @rename(name, new_name)
    :replace(draft, name) => @replace(draft, name)
    :replace_keeping(draft, name, previous) => @replace_keeping(draft, name, previous)
    :save(name, size, changed, previous) => @save(name, size, changed, previous)
    :begin_pass(seat, name, size) => {
      @readers[seat] = Reader { file: @open(name), name }
      @read_as(seat, 0, size)
    }
    :begin_backup(seat, name, offset, size) => if @model.has(name.name) {
      @readers[seat] = Reader { file: @volume.open_for_backup(name.name), name, is_backup: true }
      @read_as(seat, offset, size)
    } else {
      expect @volume.open_for_backup(name.name) fails :not_found
    }
    :go_on(seat, size) => if @readers[seat] is some(reader) { @read_as(seat, reader.offset, size) }
    :jump(seat, offset, size) => @read_as(seat, offset, size)
    :write_through(seat, offset, size) => if @readers[seat] is some(reader) {
      match reader.name {
        some(name) => @write(reader.file, name, offset, size)
        none => expect @volume.write(reader.file, offset, @rng.bytes(size)) fails :not_found
      }
    }
    :copy_handle(seat, other) => @readers[other] = @readers[seat]
    :work_on(name, offset, size) => for _ in 0..6 { @apply(:read(name, offset, size)) }
    :migrate(max_blocks) => @migrate(max_blocks)
    :wait(hours) => {
      @volume.advance(hours * 1h)
      @hours += hours
    }
  }
}

fn Trial.expected(self, name: Name, offset: Size, size: Size) -> List<u8> {
  bytes = @model[name.name]
  copy bytes[min(offset, bytes.size)..].first_items(size)
}

fn Trial.write(edit self, file: Handle, name: Name, offset: Size, size: Size) {
  bytes = @rng.bytes(size)
  if size > 0 and not @fits(name, offset + size) {
    before = @volume.stats()
    expect @volume.write(file, offset, bytes) fails :no_space
    expect @volume.stats() == before
    return
  }

  @volume.write(file, offset, bytes)
  @seen.writes_during_moves += Int(@volume.stats().is_moving)
  for i, byte in bytes {
    @model[name.name].grow_to(offset + i + 1, 0)
    @model[name.name][offset + i] = byte
  }
}

// Reads through a handle that's kept open. What the read doesn't fill has to be left alone.
fn Trial.read_as(edit self, seat: Seat, offset: Size, size: Size) {
  var reader = copy @readers[seat] else return
  var buffer = List.filled(size, u8(0xee))
  name = reader.name else {
    expect @volume.read_into(edit reader.file, offset, edit buffer) fails :not_found
    @seen.stale_handles += 1
    return
  }

  expected = @expected(name, offset, size)
  expect @volume.read_into(edit reader.file, offset, edit buffer) == expected.size
  expect buffer == expected + List.filled(size - expected.size, u8(0xee))
  if expected.is_empty() { return }

  if not reader.is_backup { @unread.swap_remove(name) }
  if reader.is_backup {
    @seen.backups_during_moves += Int(@volume.stats().is_moving)
  } else if reader.is_in_pass and 0 < reader.offset < @model[name.name].size {
    if offset == reader.offset { @seen.passes_carried_on += 1 }
    if offset >= reader.offset + 2 * block_size { @seen.passes_broken_off += 1 }
  }

  reader.is_in_pass = offset == 0 or (reader.is_in_pass and offset == reader.offset)
  reader.offset = offset + expected.size
  @readers[seat] = reader
}

fn Trial.rename(edit self, name: Name, new_name: Name) {
  if not @model.has(name.name) {
    expect @volume.rename(name.name, new_name.name) fails :not_found
  } else if @model.has(new_name.name) {
    expect @volume.rename(name.name, new_name.name) fails :already_exists
  } else {
    @volume.rename(name.name, new_name.name)
    @move_name(name, new_name)
    @seen.renames_during_moves += Int(@volume.stats().is_moving)
  }
}

fn Trial.move_name(edit self, name: Name, new_name: Name) {
  @model[new_name.name] = @model.swap_remove(name.name) else panic("it was just seen")
  @follow(name, new_name)
}

fn Trial.replace(edit self, draft: Name, name: Name) {
  if not @model.has(draft.name) {
    expect @volume.replace(draft.name, name.name) fails :not_found
  } else if draft == name {
    expect @volume.replace(draft.name, name.name) fails :already_exists
  } else {
    (before, was_fast, written) = (@volume.stats(), @fast_set(), @blocks_written())
    offered = was_fast.keys().filter(((owner, _)) => owner == name.name)
    inherited = offered.filter(((_, block)) => @block(draft, block) == @block(name, block))
    var expected = Set.of(inherited)
    for (owner, block) in was_fast.difference(Set.of(offered)) {
      expected.add((if owner == draft.name { name.name } else { owner }, block))
    }

    @volume.replace(draft.name, name.name)
    if @model.has(name.name) { @unread.swap_remove(draft) }
    @follow(name, none)
    @move_name(draft, name)

    stats = @volume.stats()
    expect @fast_set() == expected
    expect @blocks_written() == written and stats.copied_today == before.copied_today
    expect stats.fast.blocks_read <= before.fast.blocks_read + offered.size
    expect stats.slow.blocks_read <= before.slow.blocks_read + offered.size
    @seen.blocks_inherited += inherited.size
    @seen.saves_during_moves += Int(before.is_moving)
  }
}

fn Trial.replace_keeping(edit self, draft: Name, name: Name, previous: Name) {
  if not @model.has(draft.name) {
    expect @volume.replace_keeping(draft.name, name.name, previous.name) fails :not_found
    return
  }

  if Set.of([draft, name, previous]).size < 3 {
    expect @volume.replace_keeping(draft.name, name.name, previous.name) fails :already_exists
    return
  }

  // Every file but the previous version ends up just as it does in this volume.
  var plain = copy @volume
  if @model.has(name.name) and @model.has(previous.name) { plain.remove(previous.name) }
  plain.replace(draft.name, name.name)

  (before, offered) = (@volume.stats(), @fast_set().count(((owner, _)) => owner == name.name))
  @volume.replace_keeping(draft.name, name.name, previous.name)
  if @model.has(name.name) {
    @follow(previous, none)
    @move_name(name, previous)
    @unread.add(previous)
    @unread.swap_remove(draft)
    @seen.versions_kept_during_moves += Int(before.is_moving)
  }

  @move_name(draft, name)
  for other in plain.names() {
    expect @volume.promoted(@volume.open(other)) == plain.promoted(plain.open(other))
    expect @volume.heat(@volume.open(other)) == plain.heat(plain.open(other))
  }

  stats = @volume.stats()
  copied_back = stats.slow.blocks_written - before.slow.blocks_written
  expect copied_back <= offered and stats.fast.blocks_written == before.fast.blocks_written
  expect stats.fast.blocks_read == plain.stats().fast.blocks_read + copied_back
  expect stats.slow.blocks_read == plain.stats().slow.blocks_read
  expect stats.copied_today == before.copied_today and stats.is_moving == plain.stats().is_moving
  @seen.versions_copied_back += Int(copied_back > 0)
}

// Returns one of a file's blocks, filled up with zeros.
fn Trial.block(self, name: Name, block: Size) -> List<u8>? {
  var bytes = @expected(name, block * block_size, block_size)
  if bytes.is_empty() { return none }

  bytes.grow_to(block_size, 0)
  bytes
}

// Saves as an art tool does, through a copy that has one byte changed and perhaps a new size.
fn Trial.save(edit self, name: Name, size: Offset?, changed: Offset, previous: Name?) {
  bytes = copy @model.get(name.name) else return
  @apply(:remove(:spare))
  draft = @open(:spare)
  if not @fits(:spare, bytes.size) { return }

  @volume.write(draft, 0, bytes)
  @model["spare"] = bytes
  @write(draft, :spare, changed, 1)
  if size is some(new_size) { @apply(:resize(:spare, new_size)) }
  match previous {
    some(kept) => @replace_keeping(:spare, name, kept)
    none => @replace(:spare, name)
  }
}

// Open handles and the move that's under way stay with a file, and not with its name.
fn Trial.follow(edit self, name: Name, new_name: Name?) {
  if @unread.has(name) and new_name is some(renamed) { @unread.add(renamed) }
  @unread.swap_remove(name)

  for edit seat in @readers {
    if edit seat is some(reader) and reader.name == name { reader.name = new_name }
  }

  if edit @last_move is some(move) {
    rename_part(edit move.incoming, name, new_name)
    for edit part in move.outgoing { rename_part(edit part, name, new_name) }
  }
}

fn rename_part(edit part: Part, name: Name, new_name: Name?) {
  if part.name == name.name { part.name = new_name?.name else "removed" }
}

fn Trial.blocks_written(self) -> Int {
  @volume.stats().fast.blocks_written + @volume.stats().slow.blocks_written
}

fn Trial.fast_set(self) -> Set<(Text, Int)> {
  var found = Set<(Text, Int)>()
  for name, _ in @model {
    for span in @volume.promoted(@volume.open(name)) {
      for block in span.start..span.end { found.add((name, block)) }
    }
  }

  found
}

fn covers(part: Part, name: Str, block: Int) -> Bool {
  part.name == name and part.span.start <= block < part.span.end
}

fn Trial.migrate(edit self, max_blocks: Size) {
  before = @blocks_written()
  was_fast = @fast_set()
  migration = @volume.migrate(max_blocks)
  copied = @blocks_written() - before
  expect copied == migration.copied_blocks and copied <= max_blocks

  @copied_on_day.get_or_insert(@hours / 24, 0) += copied
  expect @copied_on_day[@hours / 24] <= daily_blocks
  @seen.displacements += migration.begun.count(move => not move.outgoing.is_empty())

  // No block changes devices except in a move that pays.
  var moves = copy migration.begun
  if @last_move is some(move) { moves.push(move) }
  for move in moves {
    var price = move.incoming.cost
    for part in move.outgoing { price += part.saving + part.cost }
    expect move.incoming.saving > price
  }

  for (name, block) in @fast_set().difference(was_fast) {
    expect moves.any(move => covers(move.incoming, name, block))
  }

  for (name, block) in was_fast.difference(@fast_set()) {
    expect moves.any(move => move.outgoing.any(part => covers(part, name, block)))
  }

  if migration.begun.last() is some(move) { @last_move = move }
}

// This reads a copy of the volume, so that checking leaves no trace on it.
fn Trial.check(self) {
  var volume = copy @volume
  expect volume.names() == @model.keys().sorted()
  expect volume.stats().free_slow_blocks == slow_blocks - @used_blocks()
  expect volume.stats().heat_records <= max_heat_records

  var on_fast = 0
  for name, bytes in @model {
    var file = volume.open(name)
    expect volume.read(edit file, 0, 1000) == bytes
    on_fast += volume.promoted(file).sum(span => span.end - span.start)

    // Nothing is remembered or promoted past a file's end.
    blocks = bytes.size.ceil_div(block_size)
    expect volume.promoted(file).all(span => span.end <= blocks)
    expect @volume.heat(file).all(run => run.span.end <= blocks)
  }

  expect volume.stats().free_fast_blocks == fast_blocks - on_fast
  for name in @unread {
    file = @volume.open(name.name)
    expect @volume.promoted(file).is_empty() and @volume.heat(file).is_empty()
  }
}

test "a volume agrees with the model" (steps: List<Step>) {
  var trial = Trial()
  for step in steps {
    trial.apply(step)
    trial.check()
  }
}

fn any_step(edit rng: random.Rng) -> Step {
  name = Name.all[rng.below(3)]
  (offset, size, seat) = (rng.below(65), rng.below(25), rng.below(4))
  match rng.below(72) {
    0 => :remove(name)
    1..=2 => :resize(name, offset)
    3..=12 => :write(name, offset, size)
    13..=16 => :read(name, offset, size)
    17..=22 => :work_on(name, offset, size)
    23..=34 => :migrate(rng.below(5))
    35..=39 => :wait(rng.below(10))
    40..=41 => :rename(name, :spare)
    42..=45 => :rename(:spare, name)
    46..=50 => :begin_pass(seat, name, size / 2)
    51..=57 => :go_on(seat, size)
    58..=60 => :jump(seat, offset, size)
    61..=62 => :write_through(seat, offset, size)
    63..=64 => :begin_backup(seat, name, offset, size)
    65 => :replace(Name.all[rng.below(4)], name)
    66 => :save(name, none, offset, none)
    67 => :save(name, rng.below(65), offset, none)
    68..=69 => :save(name, none, offset, Name.all[rng.below(3)])
    70 => :replace_keeping(Name.all[rng.below(4)], name, Name.all[rng.below(4)])
    else => :copy_handle(seat, rng.below(4))
  }
}

// Generated lists are mostly too short to fill the fast device and then displace something.
test "it agrees through a long and busy run" {
  var trial = Trial(), rng = random.new(each(0..8))
  for _ in 0..8000 {
    trial.apply(any_step(edit rng))
    if trial.volume.stats().is_moving {
      trial.apply(:rename(Name.all[rng.below(4)], Name.all[rng.below(4)]))
    }

    trial.check()
  }

  seen = trial.seen
  expect seen.displacements >= 20 and seen.writes_during_moves >= 20
  expect seen.renames_during_moves >= 10 and seen.stale_handles >= 20
  expect seen.passes_carried_on >= 100 and seen.passes_broken_off >= 10
  expect seen.backups_during_moves >= 10
  expect seen.blocks_inherited >= 50 and seen.saves_during_moves >= 10
  expect seen.versions_copied_back >= 5 and seen.versions_kept_during_moves >= 5
}
