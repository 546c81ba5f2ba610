// What a file remembers of its reads, and how each read, cut and save changes that.
//
// The counts themselves are in the volume's heat map. Everything that changes one file's counts
// goes through here, so that they stay in step with its passes and its cuts.

import ./blocks { BlockSize }
import ./cuts { Cuts }
import ./heat { HeatMap, Jump }
import ./passes { Pass, Passes }
import ./periods { Time }
import ./stream { ByteRange, Series, Visit }

// What a handle remembers of its own reads.
pub type Trail { series: Series? = none, pass: Pass? = none, jump: Jump? = none }

pub fn Trail.new() -> Trail { Trail {} }

pub spec fn Trail.is_new(self) -> Bool { @series is none and @pass is none }

pub type History {
  file: Int,
  last_read: ByteRange? = none,
  pub readonly passes: Passes = Passes(),
  cuts: Cuts = Cuts(),
}

pub fn History.new(file: Int) -> History { History { file } }

// Without a counted read, the file has no heat records either.
pub fn History.has_reads(self) -> Bool { @last_read is not none }

// A read at this offset is the handle's first in a pass, or starts later than that pass's last
// without skipping a byte, and the file remembers at most one other pass in that period.
pub spec fn History.is_lone_pass(
  self,
  trail: Trail,
  offset: Int,
  period: Size,
  block_size: BlockSize,
) -> Bool {
  match trail.pass {
    none => offset == 0 and @passes.has_room(period)
    some(pass) => trail.series is some(series)
      and series.last.offset < offset <= series.reached
      and @passes.holds_back(pass, series.reached.ceil_div(block_size))
  }
}

// Nothing that the file or the handle has begun can crowd a pass in a period after this one.
pub spec fn History.has_room_after(self, trail: Trail, period: Int) -> Bool {
  @passes.has_room_after(period)
    and (trail.pass is none or (trail.pass is some(pass) and pass.progress.began.period <= period))
}

pub fn History.count_read(
  edit self,
  edit heat_map: HeatMap,
  edit trail: Trail,
  bytes: ByteRange,
  file_size: Size,
  block_size: BlockSize,
) {
  spec period = old heat_map.now.period
  spec is_lone = (old self).is_lone_pass(old trail, bytes.offset, period, block_size)
  claim if is_lone {
    identical(heat_map, old heat_map) and @is_lone_pass(trail, bytes.end(), period, block_size)
  }

  claim every next: Int {
    if is_lone
        and bytes.offset < next
        and (next <= bytes.end() or (old self).is_lone_pass(old trail, next, period, block_size)) {
      @is_lone_pass(trail, next, period, block_size)
    }
  }

  claim every after: Int {
    if is_lone
        and (old self).has_room_after(old trail, after)
        and (bytes.offset > 0 or period <= after) {
      @has_room_after(trail, after)
    }
  }

  @end_pass_if_left(edit heat_map, edit trail, bytes, block_size)
  origin = @origin(trail, bytes, block_size)
  if origin is :new_pass { trail.pass = @passes.begin(heat_map.now, file_size) }
  trail.move_on(origin, bytes)
  if trail.pass is some(pass) and @passes.has_dropped(pass) { return }

  @last_read = bytes
  visit = bytes.visit(origin.reached(), block_size) else return
  trail.jump = @jump_of(visit, trail.jump, heat_map.now)
  @record(edit heat_map, edit trail, visit)
}

// Ends the handle's pass, unless this read belongs to it. If it breaks off, its reads so far become
// ordinary ones.
fn History.end_pass_if_left(
  edit self,
  edit heat_map: HeatMap,
  edit trail: Trail,
  bytes: ByteRange,
  block_size: BlockSize,
) {
  pass = trail.pass else return
  series = trail.series else return
  if pass.includes(bytes, series, heat_map.now, block_size) { return }

  if not pass.is_succeeded_by(bytes, heat_map.now) and @passes.break_off(pass, series.reached) {
    heat_map.record_late(@file, pass.progress)
  }

  trail.pass = none
}

// What a read carries on from. The first two are jumps.
type Origin = new_pass | nowhere | own_series(Series) | last_read(ByteRange)

// A pass begins with a jump, whatever was read before it. Otherwise the handle's own reads come
// first, so that others can't break up its series.
fn History.origin(self, trail: Trail, bytes: ByteRange, block_size: BlockSize) -> Origin {
  if bytes.offset == 0 and trail.pass is none {
    :new_pass
  } else if trail.series is some(own) and own.includes(bytes, block_size) {
    :own_series(own)
  } else if @last_read is some(last) and bytes.continues(last, block_size) {
    :last_read(last)
  } else {
    :nowhere
  }
}

// The byte that the earlier reads had reached.
fn Origin.reached(self) -> Int? {
  match self {
    :new_pass | :nowhere => none
    :own_series(series) => series.reached
    :last_read(last) => last.end()
  }
}

// A jump is only shared within one series.
fn Trail.move_on(edit self, origin: Origin, bytes: ByteRange) {
  @series = if origin is :own_series(series) { series.after(bytes) } else { Series(bytes) }
  if origin is not :own_series(_) { @jump = none }
}

// Returns the jump that a visit makes, or the earlier one if it can share that.
fn History.jump_of(self, visit: Visit, earlier: Jump?, now: Time) -> Jump? {
  if visit.is_jump { return Jump(visit.span.start, now, @cuts) }

  (try earlier).shared_with(visit, now, @cuts)
}

// Adds a visit to the heat, apart from what a pass leaves out or holds back.
fn History.record(edit self, edit heat_map: HeatMap, edit trail: Trail, visit: Visit) {
  if edit trail.pass is some(pass) {
    counted = @passes.advance(edit pass, visit, shares_jump: trail.jump is not none)
    if counted.held_back is some(earlier) { heat_map.record_held_back(@file, earlier) }
    if counted.visit is some(part) {
      heat_map.record_pass(@file, pass.progress.began.period, part, edit trail.jump)
    }
  } else {
    heat_map.record(@file, visit, edit trail.jump)
  }
}

// Forgets the reads of all but the file's first blocks.
pub fn History.cut(edit self, edit heat_map: HeatMap, blocks_left: Size) {
  if @has_reads() { heat_map.forget(@file, blocks_left) }
  @passes.forget(blocks_left)
  @cuts.add(blocks_left)
}

// What a file that's replaced leaves to its draft.
pub type Legacy { file: Int, last_read: ByteRange?, passes: Passes }

// Gives up all of the file's reads. Its counts stay in the heat map until the draft takes over.
pub fn History.give_up(edit self) -> Legacy {
  legacy = Legacy { file: @file, last_read: @last_read.take(), passes: @passes }
  @passes.drop_all()
  @cuts.add(0)
  legacy
}

// Drops a draft's own reads, and gives it those of the file that it replaces, as far as its end.
pub fn History.take_over(edit self, edit heat_map: HeatMap, legacy: Legacy, block_count: Size) {
  claim heat_map.now == old heat_map.now and heat_map.max_records == old heat_map.max_records

  @cut(edit heat_map, 0)
  @last_read = legacy.last_read
  @passes.take_over(legacy.passes, block_count)
  if @has_reads() { heat_map.hand_over(legacy.file, @file, block_count) }
}
