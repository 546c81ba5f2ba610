// Keeps the counts of passes that began in different periods apart, so that they never add up.

import ./runs { Run }

// A file's reads are counted in four tallies. Passes can outlast their period, so this period's and
// the last one's are both open, as `even` and `odd`. Of older periods only the busiest is kept.
pub type Tally = ordinary | even | odd | closed

pub fn Tally.of(period: Int) -> Tally {
  if period % 2 == 0 { :even } else { :odd }
}

// What a record has in place of its file's id.
pub fn Tally.key(self, file: Int) -> Int { file * 4 + Int(self) }

pub fn file_of(record: Run) -> Int { record.file / 4 }

// Gives one file's records to another. Each stays in the same tally.
pub fn hand_over(edit records: [Run], from: Int, to: Int) {
  for edit record in records {
    if file_of(record) == from { record.file = to * 4 + record.file % 4 }
  }
}

fn Tally.has(self, record: Run) -> Bool { record.file % 4 == Int(self) }

fn Tally.runs(self, records: [Run]) -> List<Run> {
  records.filter_map(record => {
    if @has(record) { some(Run { ..record, file: file_of(record) }) } else { none }
  })
}

// Empties a period's tally in a tidy list of records, and keeps its counts where it's the busiest.
pub fn close(edit records: List<Run>, period: Int) {
  tally = Tally.of(period)
  kept = busier(Tally.closed.runs(records), tally.runs(records))
  records.retain(record => not tally.has(record) and not Tally.closed.has(record))
  records = runs.add(records, kept.map(run => Run { ..run, file: Tally.closed.key(run.file) }))
}

// Turns a tidy list of records into one of runs. Each block has the counts of its ordinary reads or
// of its busiest period, whichever are greater.
pub fn combine(records: [Run]) -> List<Run> {
  open = busier(Tally.even.runs(records), Tally.odd.runs(records))
  busiest = busier(Tally.closed.runs(records), open)
  runs.greater(Tally.ordinary.runs(records), busiest)
}

// The reads in a tally, and those that forgetting it is taken to lose.
pub data Stake { reads: F64, loss: F64 }

// Returns the stake of each key in a tidy list of records. The loss is all of the file's reads, so
// that no file gives up any to a less read one, unless the file's other tallies have as many.
pub fn stakes(records: [Run], sequential_weight: F64) -> Map<Int, Stake> {
  var found = Map<Int, Stake>()
  for file in records.chunks_by(record => file_of(record)) {
    if file[0].file == file[file.size - 1].file {
      reads = weigh(file, sequential_weight)
      found[file[0].file] = Stake { reads, loss: reads }
      continue
    }

    in_all = weigh(combine(file), sequential_weight)
    var needed = file.list(), own = file.chunks_by(record => record.file)
    own.sort_by(tally => weigh(tally, sequential_weight))
    for tally in own {
      reads = weigh(tally, sequential_weight)
      others = needed.filter(record => record.file != tally[0].file)
      is_spare = weigh(combine(others), sequential_weight) >= in_all * (1.0 - 1e-12)
      if is_spare { needed = others }
      found[tally[0].file] = Stake { reads, loss: if is_spare { reads } else { in_all } }
    }
  }

  found
}

fn weigh(records: [Run], sequential_weight: F64) -> F64 {
  records.sum(record => record.total().random + record.total().sequential * sequential_weight)
}

// Sequential reads are compared block by block. But the same jump to a file's start is spread over
// more blocks or fewer, by the size of the read, so a file takes all of its jumps from one side.
fn busier(take left: List<Run>, take right: List<Run>) -> List<Run> {
  var lead_of_left = Map<Int, F64>()
  for run in left {
    lead_of_left.get_or_insert(run.file, 0.0) += run.total().random
  }

  for run in right {
    lead_of_left.get_or_insert(run.file, 0.0) -= run.total().random
  }

  for edit run in left {
    if lead_of_left[run.file] < 0.0 { run.heat.random = 0.0 }
  }

  for edit run in right {
    if lead_of_left[run.file] >= 0.0 { run.heat.random = 0.0 }
  }

  runs.greater(left, right)
}
