// Keeps decaying counts of the reads of every file.
//
// A read only appends a record to a short log. When the log is full it's folded into the sorted
// records all at once, so that no read has to search or shift them.

import ./blocks { Span }
import ./runs { Heat, Run }
import ./stream { Visit }

// A count below this for each block is forgotten, long before it could become a slow subnormal.
const negligible = 1e-18

pub type HeatMap {
  half_life: Duration,
  log_limit: Size,
  settled: List<Run> = [],  // This is tidy.
  log: List<Run> = [],

  // Rather than shrink every count as time passes, we make new reads weigh more. The true counts
  // are the stored ones divided by this.
  weight: F64 = 1.0,
} where half_life > 0s

pub fn HeatMap.new(half_life: Duration, log_limit: Size) -> HeatMap {
  HeatMap { half_life, log_limit }
}

pub fn HeatMap.record_count(self) -> Int { @settled.size + @log.size }

// Counts a read. A jump is shared among all the blocks that were read, since the slow device is
// only spared it if all of them are promoted.
pub fn HeatMap.record(edit self, file: Int, visit: Visit) {
  random = if visit.is_jump { 1.0 / F64(visit.span.size()) } else { 0.0 }
  heat = Heat { random, sequential: 1.0 - random }.times(@weight)

  // However long a pass is, it takes one record.
  if edit @log.last() is some(last)
      and last.span.end == visit.span.start
      and last.file == file
      and last.heat == heat {
    last.span.end = visit.span.end
    return
  }

  @log.push(Run { file, span: visit.span, heat })
  if @log.size >= @log_limit { @settle() }
}

pub fn HeatMap.decay(edit self, elapsed: Duration) {
  @weight *= (elapsed.float_seconds() / @half_life.float_seconds()).exp2()
  if @weight > 2.0 { @settle() }
}

// Forgets a file's blocks from `start` on.
pub fn HeatMap.forget(edit self, file: Int, start: Size) {
  cut_off(edit @settled, file, start)
  cut_off(edit @log, file, start)
}

fn cut_off(edit records: List<Run>, file: Int, start: Size) {
  records.retain(run => run.file != file or run.span.start < start)
  for edit run in records {
    if run.file == file and run.span.end > start { run.span.end = start }
  }
}

// Returns a tidy list of runs with their counts as they are now.
pub fn HeatMap.runs(self) -> List<Run> { @current() }

// Folds the log into the sorted records.
pub fn HeatMap.settle(edit self) {
  @settled = @current()
  @log.clear()
  @weight = 1.0
}

fn HeatMap.current(self) -> List<Run> {
  var all = runs.add(@settled, runs.sum(@log))
  factor = 1.0 / @weight  // After an age the weight is infinite, and this is 0.
  for edit run in all { run.heat = run.heat.times(factor) }
  all.retain(run => run.heat.random + run.heat.sequential >= negligible)
  all
}
