// Carries out moves a few blocks at a time, within the daily allowance.
//
// Only the move that's under way is kept from one call to the next. There's no queue, so each move
// is judged by the heat as it is when that move begins.

import ./allowance { Allowance }
import ./blocks { Span }
import ./costs { Costs, Move, Piece }
import ./estimates { could_pay }
import ./files { Files, are_kept, are_sound, one_file_changed }
import ./heat { HeatMap }
import ./planner { Planner, Turn }
import ./residents { Resident }
import ./runs { Run }
import ./storage { Storage }

// What's left of a move. The next piece to leave is last.
type Job { file: Int, incoming: Span, outgoing: List<Piece> }

fn Job.new(move: Move) -> Job {
  Job { file: move.incoming.file, incoming: move.incoming.span, outgoing: move.outgoing.reversed() }
}

pub type Migrator { costs: Costs, pub readonly allowance: Allowance, job: Job? = none }

pub data Progress { copied: Size, begun: List<Move> }

pub fn Migrator.new(costs: Costs, daily_blocks: Size) -> Migrator {
  Migrator { costs, allowance: Allowance(daily_blocks) }
}

pub fn Migrator.is_moving(self) -> Bool { @job is not none }

// A move that's still unfinished at the end of a day is judged again, as its estimates have aged.
pub fn Migrator.advance(edit self, elapsed: Duration) {
  if @allowance.advance(elapsed) { @job = none }
}

// Gives up the move that's under way if it involves a file, which is about to lose blocks.
pub fn Migrator.leave_alone(edit self, file: Int) {
  if @job is some(job) and (job.file == file or job.outgoing.any(piece => piece.file == file)) {
    @job = none
  }
}

// Copies up to `max_blocks` blocks. It copies fewer only if no more moves pay and fit in the day.
pub fn Migrator.run(
  edit self,
  edit storage: Storage,
  edit files: Files,
  edit heat_map: HeatMap,
  max_blocks: Size,
) -> Progress {
  proved require are_sound(files, storage)

  claim are_sound(files, storage) and are_kept(files, storage, old files, old storage)
  claim result.copied <= max_blocks
  claim @allowance.spent == old @allowance.spent + result.copied
  claim @allowance.is_same_day_as(old @allowance)

  spec is_cold = (old heat_map).is_empty() and old @job is none
  claim if is_cold {
    result.copied == 0
      and @job is none
      and heat_map.is_empty()
      and heat_map.now == old heat_map.now
      and identical(files, old files)
      and identical(storage, old storage)
  }

  budget = min(max_blocks, @allowance.left())
  var copied = @resume(edit storage, edit files, budget), begun = List<Move>()
  if copied == budget { return Progress { copied, begun } }

  heat_map.settle()
  all = heat_map.runs()
  stretches = in_stretches(all, files, @costs)
  var planner = plan(stretches, all, files, @costs), planned_after = 0
  while copied < budget {
    // No move changes any file's bytes.
    invariant are_sound(files, storage) and are_kept(files, storage, old files, old storage)
    invariant if is_cold {
      planner.is_done()
        and copied == 0
        and @job is none
        and identical(files, old files)
        and identical(storage, old storage)
    }

    (free, left) = (storage.fast_space.available, @allowance.left())
    var next = planner.next(free, left)

    // Most calls need no second plan. If that has moves too, each may make room for another.
    if next is none and 0 < planned_after < begun.size {
      next = planner.retry(free, left, stretches)
    }

    move = next else {
      if begun.size == planned_after or not planner.has_left_any() { break }

      // It ends with the plan that another call would make, less the gaps that its moves have made.
      planner = plan(stretches, [], files, @costs)
      planned_after = begun.size
      continue
    }

    @job = Job(move)
    begun.push(move)
    copied += @resume(edit storage, edit files, budget - copied)
  }

  Progress { copied, begun }
}

// Works on the job until it ends or `budget` blocks have been copied, and returns how many were.
// Pieces leave only as their room is needed, so they go on serving reads for as long as they can.
fn Migrator.resume(edit self, edit storage: Storage, edit files: Files, budget: Size) -> Size {
  proved require budget <= @allowance.left()
  proved require are_sound(files, storage)

  claim are_sound(files, storage) and are_kept(files, storage, old files, old storage)
  claim result <= budget
  claim @allowance.spent == old @allowance.spent + result
  claim @allowance.is_same_day_as(old @allowance)
  claim if old @job is none {
    result == 0 and @job is none and identical(files, old files) and identical(storage, old storage)
  }

  var copied = 0
  while copied < budget {
    invariant are_sound(files, storage) and are_kept(files, storage, old files, old storage)

    var job = @job.take() else break
    wanted = min(job.incoming.size(), budget - copied)
    free = storage.fast_space.available
    if free >= wanted {
      span = Span.of_size(job.incoming.start, wanted)
      @allowance.spend(wanted)
      copied += wanted
      promote(edit storage, edit files, job.file, span)
      job.incoming = job.incoming.after(span) else break
    } else {
      piece = job.outgoing.pop() else panic("a move displaces enough blocks to make room")
      size = min(piece.span.size(), wanted - free)
      span = Span.of_size(piece.span.start, size)
      if files[piece.file].layout.promoted.within(span).any(extent => extent.is_dirty) {
        // It was priced as clean and has been written since, so the move may no longer pay.
        if not piece.is_dirty { break }
        @allowance.spend(size)
        copied += size
      }

      demote(edit storage, edit files, piece.file, span)
      if piece.span.after(span) is some(rest) { job.outgoing.push(Piece { ..piece, span: rest }) }
    }

    @job = job
  }

  copied
}

fn promote(edit storage: Storage, edit files: Files, id: Int, span: Span) {
  proved require are_sound(files, storage)
  claim are_sound(files, storage) and are_kept(files, storage, old files, old storage)

  storage.promote(edit files[id].layout, span)
  proof one_file_changed(files, storage, old files, old storage, id)
}

fn demote(edit storage: Storage, edit files: Files, id: Int, span: Span) {
  proved require are_sound(files, storage)
  claim are_sound(files, storage) and are_kept(files, storage, old files, old storage)

  storage.demote(edit files[id].layout, span)
  proof one_file_changed(files, storage, old files, old storage, id)
}

// Looks for gaps in `whole`, which is the runs that the stretches were cut from.
fn plan(stretches: [Run], whole: [Run], files: Files, costs: Costs) -> Planner {
  claim if stretches.is_empty() and whole.is_empty() { result.is_done() }

  waiting = candidates(stretches, files)
  with_seeks = gaps(whole, waiting, files)
  Planner(costs, waiting, residents(stretches, files), with_seeks)
}

// Cuts the runs wherever their blocks lie apart on the slow device, so that each stretch has to pay
// for the seek to copy it. In return it saves the seek of each read that carries on into it, except
// for the first, as ever.
fn in_stretches(all: [Run], files: Files, costs: Costs) -> List<Run> {
  claim if all.is_empty() { result.is_empty() }

  var found = List<Run>()
  for run in all {
    // Stray reads leave faint runs over whole files, and no stretch of those could pay either.
    if run.heat.sequential <= 1.0 and not could_pay(costs, run) {
      found.push(run)
      continue
    }

    for extent in files[run.file].layout.home.overlapping(run.span) {
      span = run.span.overlap(extent.span) else panic("it was found by its overlap")
      var arrivals = 0.0
      if span.start == extent.span.start
          and found.last() is some(before)
          and (before.file, before.span.end) == (run.file, span.start) {
        arrivals = min(run.heat.sequential, before.heat.random + before.heat.sequential)
      }

      found.push(Run { ..run, span }.with_jumps(max(arrivals - 1.0, 0.0)))
    }
  }

  found
}

// Returns the parts of the runs that are on the slow device.
fn candidates(all: [Run], files: Files) -> List<Run> {
  var found = List<Run>()
  for run in all {
    var start = run.span.start
    for extent in files[run.file].layout.promoted.within(run.span) {
      if start < extent.span.start {
        found.push(Run { ..run, span: Span { start, end: extent.span.start } })
      }

      start = extent.span.end
    }

    if start < run.span.end {
      found.push(Run { ..run, span: Span { start, end: run.span.end } })
    }
  }

  found
}

// Returns the candidates whose runs are partly promoted. Each saves a seek for every read that
// reaches it but the first, and may already count some of those as jumps.
fn gaps(all: [Run], waiting: [Run], files: Files) -> List<Turn> {
  var found = List<Turn>()
  for run in all {
    promoted = files[run.file].layout.promoted.at_or_after(run.span.start) else continue
    if promoted.span.start >= run.span.end { continue }

    for part in runs.overlapping(waiting, run.file, run.span) {
      seeks = run.reads_reaching(part.span) - 1.0 - part.total().random
      if seeks > 0.0 { found.push(Turn { run: part, seeks }) }
    }
  }

  found
}

// Returns everything that's on the fast device, including what has no heat any more.
fn residents(all: [Run], files: Files) -> List<Resident> {
  var found = List<Resident>()
  for id, file in files {
    for extent in file.layout.promoted.extents() {
      for stretch in file.layout.home.within(extent.span) {
        for run in runs.covering(all, id, stretch.span) {
          found.push(Resident { run, is_dirty: extent.is_dirty })
        }
      }
    }
  }

  found
}
