// Keeps the counts of passes that began in different periods apart, so that they never add up.

import ./runs { Run, RunOf }

// A file's reads are counted in four tallies. Passes can outlast their period, so this period's and
// the last one's are both open, as `even` and `odd`. Of older periods only the busiest is kept.
pub type Tally = ordinary | even | odd | closed

pub fn Tally.of(period: Int) -> Tally {
  if period % 2 == 0 { :even } else { :odd }
}

// Which tally of which file. It's one number so that a record takes no more room than a run, and a
// file's keys are next to each other.
pub type TallyKey = distinct Int

pub fn Tally.key(self, file: Int) -> TallyKey { TallyKey(file * 4 + Int(self)) }

pub fn TallyKey.file(self) -> Int { Int(self) / 4 }

fn TallyKey.tally(self) -> Tally { Tally.all[Int(self) % 4] }

// A run's counts in one tally. Records of different tallies are never added up or joined.
pub type Record = RunOf<TallyKey>

pub fn Tally.record(self, run: Run) -> Record {
  Record { owner: @key(run.owner), span: run.span, heat: run.heat }
}

// Gives one file's records to another. Each stays in the same tally.
pub fn hand_over(edit records: [Record], from: Int, to: Int) {
  for edit record in records {
    if record.owner.file() == from { record.owner = record.owner.tally().key(to) }
  }
}

fn Tally.has(self, record: Record) -> Bool { record.owner.tally() == self }

fn Tally.runs(self, records: [Record]) -> List<Run> {
  records.filter_map(record => {
    if not @has(record) { return none }
    some(Run { owner: record.owner.file(), span: record.span, heat: record.heat })
  })
}

// Empties a period's tally in a tidy list of records, and keeps its counts where it's the busiest.
pub fn close(edit records: List<Record>, period: Int) {
  tally = Tally.of(period)
  kept = busier(Tally.closed.runs(records), tally.runs(records))
  records.retain(record => not tally.has(record) and not Tally.closed.has(record))
  records = runs.add(records, kept.map(run => Tally.closed.record(run)))
}

// Turns a tidy list of records into one of runs. Each block has the counts of its ordinary reads or
// of its busiest period, whichever are greater.
pub fn combine(records: [Record]) -> List<Run> {
  open = busier(Tally.even.runs(records), Tally.odd.runs(records))
  busiest = busier(Tally.closed.runs(records), open)
  runs.greater(Tally.ordinary.runs(records), busiest)
}

// The reads in a tally, and those that forgetting it is taken to lose.
pub data Stake { reads: F64, loss: F64 }

// Returns the stake of each key in a tidy list of records. The loss is all of the file's reads, so
// that no file gives up any to a less read one, unless the file's other tallies have as many.
pub fn stakes(records: [Record], sequential_weight: F64) -> Map<TallyKey, Stake> {
  var found = Map<TallyKey, Stake>()
  for of_file in records.chunks_by(record => record.owner.file()) {
    first_key = of_file[0].owner
    if first_key == of_file[of_file.size - 1].owner {
      reads = weigh(of_file, sequential_weight)
      found[first_key] = Stake { reads, loss: reads }
      continue
    }

    in_all = weigh(combine(of_file), sequential_weight)
    var needed = of_file.list(), by_tally = of_file.chunks_by(record => record.owner)
    by_tally.sort_by(of_tally => weigh(of_tally, sequential_weight))
    for of_tally in by_tally {
      (key, reads) = (of_tally[0].owner, weigh(of_tally, sequential_weight))
      others = needed.filter(record => record.owner != key)
      is_spare = weigh(combine(others), sequential_weight) >= in_all * (1.0 - runs.rounding_error)
      if is_spare { needed = others }
      found[key] = Stake { reads, loss: if is_spare { reads } else { in_all } }
    }
  }

  found
}

fn weigh<Owner: Ordered + Plain>(all: [RunOf<Owner>], sequential_weight: F64) -> F64 {
  all.sum(run => run.total().random + run.total().sequential * sequential_weight)
}

// Sequential reads are compared block by block. But the same jump to a file's start is spread over
// more blocks or fewer, by the size of the read, so a file takes all of its jumps from one side.
fn busier(take left: List<Run>, take right: List<Run>) -> List<Run> {
  var lead_of_left = Map<Int, F64>()
  for run in left {
    lead_of_left.get_or_insert(run.owner, 0.0) += run.total().random
  }

  for run in right {
    lead_of_left.get_or_insert(run.owner, 0.0) -= run.total().random
  }

  for edit run in left {
    if lead_of_left[run.owner] < 0.0 { run.heat.random = 0.0 }
  }

  for edit run in right {
    if lead_of_left[run.owner] >= 0.0 { run.heat.random = 0.0 }
  }

  runs.greater(left, right)
}
