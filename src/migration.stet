// Carries out moves a few blocks at a time, within the daily allowance.
//
// Only the move that's under way is kept from one call to the next. There's no queue, so each move
// is judged by the heat as it is when that move begins.

import ./allowance { Allowance }
import ./blocks { Span }
import ./costs { Costs, Move, Piece }
import ./files { Files, are_kept, are_sound, one_file_changed }
import ./heat { HeatMap }
import ./planner { Planner }
import ./storage { Storage }

// What's left of a move. The next piece to leave is last.
type Job { file: Int, incoming: Span, outgoing: List<Piece> }

fn Job.new(move: Move) -> Job {
  Job { file: move.incoming.file, incoming: move.incoming.span, outgoing: move.outgoing.reversed() }
}

pub type Migrator { costs: Costs, pub readonly allowance: Allowance, job: Job? = none }

pub data Outcome { copied: Size, begun: List<Move> }

pub fn Migrator.new(costs: Costs, daily_blocks: Size) -> Migrator {
  Migrator { costs, allowance: Allowance(daily_blocks) }
}

pub fn Migrator.is_moving(self) -> Bool { @job is not none }

// A move that's still unfinished at the end of a day is judged again, as its estimates have aged.
pub fn Migrator.advance(edit self, elapsed: Duration) {
  if @allowance.advance(elapsed) { @job = none }
}

// Gives up the move that's under way if it involves a file, which is about to lose blocks.
pub fn Migrator.leave_alone(edit self, file: Int) {
  if @job is some(job) and (job.file == file or job.outgoing.any(piece => piece.file == file)) {
    @job = none
  }
}

// Copies up to `max_blocks` blocks. It copies fewer only if no more moves pay and fit in the day.
pub fn Migrator.run(
  edit self,
  edit storage: Storage,
  edit files: Files,
  edit heat_map: HeatMap,
  max_blocks: Size,
) -> Outcome {
  proved require are_sound(files, storage)

  claim are_sound(files, storage) and are_kept(files, storage, old files, old storage)
  claim result.copied <= max_blocks
  claim @allowance.spent == old @allowance.spent + result.copied
  claim @allowance.is_same_day_as(old @allowance)

  spec is_cold = (old heat_map).is_empty() and old @job is none
  claim if is_cold {
    result.copied == 0
      and @job is none
      and heat_map.is_empty()
      and heat_map.now == old heat_map.now
      and identical(files, old files)
      and identical(storage, old storage)
  }

  budget = min(max_blocks, @allowance.left())
  var copied = @resume(edit storage, edit files, budget), begun = List<Move>()
  if copied == budget { return Outcome { copied, begun } }

  heat_map.settle()
  var planner = Planner(@costs, heat_map.joined_runs(), files)
  while copied < budget {
    // No move changes any file's bytes.
    invariant are_sound(files, storage) and are_kept(files, storage, old files, old storage)
    invariant if is_cold {
      planner.is_idle()
        and copied == 0
        and @job is none
        and identical(files, old files)
        and identical(storage, old storage)
    }

    move = planner.next(files, storage.fast_space.available, @allowance.left()) else break
    @job = Job(move)
    begun.push(move)
    copied += @resume(edit storage, edit files, budget - copied)
  }

  Outcome { copied, begun }
}

// Works on the job until it ends or `budget` blocks have been copied, and returns how many were.
// Pieces leave only as their room is needed, so they go on serving reads for as long as they can.
fn Migrator.resume(edit self, edit storage: Storage, edit files: Files, budget: Size) -> Size {
  proved require budget <= @allowance.left()
  proved require are_sound(files, storage)

  claim are_sound(files, storage) and are_kept(files, storage, old files, old storage)
  claim result <= budget
  claim @allowance.spent == old @allowance.spent + result
  claim @allowance.is_same_day_as(old @allowance)
  claim if old @job is none {
    result == 0 and @job is none and identical(files, old files) and identical(storage, old storage)
  }

  var copied = 0
  while copied < budget {
    invariant are_sound(files, storage) and are_kept(files, storage, old files, old storage)

    var job = @job.take() else break
    wanted = min(job.incoming.size(), budget - copied)
    free = storage.fast_space.available
    if free >= wanted {
      span = Span.of_size(job.incoming.start, wanted)
      @allowance.spend(wanted)
      copied += wanted
      promote(edit storage, edit files, job.file, span)
      job.incoming = job.incoming.after(span) else break
    } else {
      piece = job.outgoing.pop() else panic("a move displaces enough blocks to make room")
      size = min(piece.span.size(), wanted - free)
      span = Span.of_size(piece.span.start, size)
      if files[piece.file].layout.promoted.within(span).any(extent => extent.is_dirty) {
        // It was priced as clean and has been written since, so the move may no longer pay.
        if not piece.is_dirty { break }
        @allowance.spend(size)
        copied += size
      }

      demote(edit storage, edit files, piece.file, span)
      if piece.span.after(span) is some(rest) { job.outgoing.push(Piece { ..piece, span: rest }) }
    }

    @job = job
  }

  copied
}

fn promote(edit storage: Storage, edit files: Files, id: Int, span: Span) {
  proved require are_sound(files, storage)
  claim are_sound(files, storage) and are_kept(files, storage, old files, old storage)

  storage.promote(edit files[id].layout, span)
  proof one_file_changed(files, storage, old files, old storage, id)
}

fn demote(edit storage: Storage, edit files: Files, id: Int, span: Span) {
  proved require are_sound(files, storage)
  claim are_sound(files, storage) and are_kept(files, storage, old files, old storage)

  storage.demote(edit files[id].layout, span)
  proof one_file_changed(files, storage, old files, old storage, id)
}
