// Keeps decaying counts of the reads of every file.
//
// Most reads only append a record to a short log. When the log is full it's settled: added to the
// sorted records all at once, so that those reads don't have to search or shift them. A read that
// shares an earlier one's jump changes that one's record instead, and may do both (jumps.stet).
//
// The records keep all the detail that fits in their limit, since a difference that's too slight to
// act on now may grow.

part jumps

import ./blocks { Span }
import ./cuts { Cuts }
import ./fading
import ./joining
import ./passes { Progress }
import ./periods { Time }
import ./runs { Heat, Run }
import ./stream { Visit }
import ./tallies { Record, Tally, TallyKey }

// Half of the records are for the log.
pub type RecordLimit = Size where it >= 2

pub type HeatMap {
  half_life: Duration,
  pub readonly max_records: RecordLimit,
  sequential_weight: F64,
  pub readonly now: Time = Time {},

  settled: List<Record> = [],  // This is tidy.
  log: List<Record> = [],

  // Rather than shrink every count as time passes, we make new reads weigh more. The true counts
  // are the stored ones divided by this.
  weight: F64 = 1.0,
} where half_life > 0s
  claim @settled.size <= @max_records / 2 and @log.size <= @max_records / 2

// `sequential_weight` is the time that a sequential read takes, as a fraction of a random one's.
pub fn HeatMap.new(
  half_life: Duration,
  max_records: RecordLimit,
  sequential_weight: F64,
) -> HeatMap {
  HeatMap { half_life, max_records, sequential_weight }
}

pub fn HeatMap.record_count(self) -> Int {
  claim result <= @max_records

  @settled.size + @log.size
}

pub spec fn HeatMap.is_empty(self) -> Bool { @settled.is_empty() and @log.is_empty() }

// Counts a read that's no part of a pass. `jump` is the one that it made or shares, if any.
pub fn HeatMap.record(edit self, file: Int, visit: Visit, edit jump: Jump?) {
  @count(Tally.ordinary.key(file), visit, edit jump, own_tolerance)
}

// Counts a read of a pass that began in a period, unless that period's tally has been closed.
pub fn HeatMap.record_pass(edit self, file: Int, period: Int, visit: Visit, edit jump: Jump?) {
  if @is_open(period) {
    @count(Tally.of(period).key(file), visit, edit jump, pass_tolerance)
  }
}

// Counts the reads that a pass has made so far, as `record_pass` would have.
pub fn HeatMap.record_held_back(edit self, file: Int, progress: Progress) {
  period = progress.began.period
  if not @is_open(period) { return }

  for run in @decayed(file, progress) {
    _ = @append(Tally.of(period).key(file), run.span, run.heat)
  }
}

fn HeatMap.is_open(self, period: Int) -> Bool { period >= @now.period - 1 }

// Counts what was read from a file's start as ordinary reads after all.
pub fn HeatMap.record_late(edit self, file: Int, progress: Progress) {
  for run in @decayed(file, progress) { _ = @append(Tally.ordinary.key(file), run.span, run.heat) }
}

fn HeatMap.decayed(self, file: Int, progress: Progress) -> List<Run> {
  var all =
    progress.visits().map(visit => Run { owner: file, span: visit.span, heat: visit.heat() })
  fading.fade(edit all, 1.0 / @growth(@now.since(progress.began)))
  all
}

fn HeatMap.growth(self, elapsed: Duration) -> F64 {
  (elapsed.float_seconds() / @half_life.float_seconds()).exp2()
}

// Adds counts to the log, and returns the slot of the record that has them.
fn HeatMap.append(edit self, key: TallyKey, span: Span, counts: Heat) -> Size {
  if @log.size >= @max_records / 2 { @settle() }

  heat = counts.times(@weight)

  // However long reads go on once they've stopped sharing a jump, they take one more record.
  if heat.random == 0.0
      and edit @log.last() is some(last)
      and last.span.end == span.start
      and last.owner == key
      and last.heat == heat {
    last.span.end = span.end
  } else {
    @log.push(Record { owner: key, span, heat })
  }

  @log.size - 1
}

pub fn HeatMap.decay(edit self, elapsed: Duration) {
  require elapsed >= 0s

  claim @now.micros() == (old @now).micros() + elapsed.micros()
  claim if (old self).is_empty() { @is_empty() }

  before = @now.period
  @now = @now.after(elapsed)
  @weight *= @growth(elapsed)
  if @now.period == before and @weight <= 2.0 { return }

  var all = @current_records()
  if @now.period > before { tallies.close(edit all, before - 1) }
  if @now.period > before + 1 { tallies.close(edit all, before) }
  @keep(all)
}

// Forgets a file's blocks from `start` on.
pub fn HeatMap.forget(edit self, file: Int, start: Size) {
  cut_off(edit @settled, file, start)
  cut_off(edit @log, file, start)
}

fn cut_off(edit records: List<Record>, file: Int, start: Size) {
  records.retain(record => record.owner.file() != file or record.span.start < start)
  for edit record in records {
    if record.owner.file() == file and record.span.end > start { record.span.end = start }
  }
}

// Gives a file's counts to one that has none, and forgets those from the block `end` on.
pub fn HeatMap.hand_over(edit self, from: Int, to: Int, end: Size) {
  @forget(from, end)
  tallies.hand_over(edit @settled, from, to)
  tallies.hand_over(edit @log, from, to)
  @settled.sort_by_int(record => Int(record.owner))  // It's stable, so the blocks stay in order.
}

// Empties the log into the sorted records.
pub fn HeatMap.settle(edit self) {
  claim @now == old @now
  claim if (old self).is_empty() { @is_empty() }

  @keep(@current_records())
}

fn HeatMap.keep(edit self, take all: List<Record>) {
  joining.shrink(edit all, @max_records / 2, @sequential_weight)
  all.shrink_to_fit()
  @settled = all
  @log.clear()
  @weight = 1.0
}

// The functions below return tidy lists, with the counts as they are now.

// Returns the runs that migration acts on, which are split only where their use differs.
pub fn HeatMap.joined_runs(self) -> List<Run> {
  claim if @is_empty() { result.is_empty() }

  var all = @unjoined_runs()
  joining.join_alike(edit all, @sequential_weight)
  all
}

// Returns runs with every split that the records have, and each file's tallies combined.
fn HeatMap.unjoined_runs(self) -> List<Run> { tallies.combine(@current_records()) }

// Returns the records of every tally, including those that are still in the log.
fn HeatMap.current_records(self) -> List<Record> { @add_up_and_fade(@settled, @log) }

fn HeatMap.add_up_and_fade(self, settled: [Record], log: [Record]) -> List<Record> {
  var all = runs.add(settled, runs.sum(log))
  fading.fade(edit all, 1.0 / @weight)  // After an age the weight is infinite, and this is 0.
  all
}

// Returns one file's joined runs, as they would be if these passes had been counted too.
pub fn HeatMap.joined_runs_of(self, file: Int, passes: [Progress]) -> List<Run> {
  records = @add_up_and_fade(of_file(@settled, file), of_file(@log, file))
  var all = tallies.combine(records)
  for pass in passes { all = runs.add(all, @decayed(file, pass)) }

  joining.join_alike(edit all, @sequential_weight)
  all
}

fn of_file(records: [Record], file: Int) -> List<Record> {
  records.filter(record => record.owner.file() == file)
}
