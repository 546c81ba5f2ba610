// Chooses what to move next: the run that saves most per block, in place of free blocks and then of
// those that are cheapest to give up. It only proposes, and Move.approve decides.
//
// Planning goes through these stages, and ends with the first that can't have made room for a run
// that's still left out. Another call of `migrate` would then find nothing to move but new gaps.
//
//   first sweep -> later sweep -> retries -> later sweep -> retries -> ...
//
// Only the first sweep looks for gaps, and most calls need no other. If a later sweep has moves
// too, each move may make room for the next. Retries follow such a chain without a new sweep for
// each.

import ./blocks { Span }
import ./costs { Costs, Move }
import ./estimates { could_pay }
import ./files { Files }
import ./residents { Resident }
import ./retries { Retries }
import ./runs { Run }
import ./sweep { Sweep, Turn }

type Stage = first_sweep(Sweep) | later_sweep(Sweep) | retries(Retries) | done

// It's only good while the heat and the files stay as they were, apart from the moves it returns.
pub type Planner { costs: Costs, stretches: List<Run>, stage: Stage }

// It has no move to make.
pub spec fn Planner.is_idle(self) -> Bool {
  @stage is :done or (@stage is :first_sweep(sweep) and sweep.is_idle())
}

// `all` is a tidy list of the volume's runs.
pub fn Planner.new(costs: Costs, all: [Run], files: Files) -> Planner {
  claim if all.is_empty() { result.is_idle() }

  stretches = in_stretches(all, files, costs)
  candidates = on_slow_device(stretches, files)
  sweep = Sweep(costs, candidates, on_fast_device(stretches, files), gaps(all, candidates, files))
  Planner { costs, stretches, stage: :first_sweep(sweep) }
}

// Returns the next move that fits in `free` blocks plus those that it displaces, and that copies no
// more than `allowance` blocks. Each has to be carried out before the next is asked for.
pub fn Planner.next(edit self, files: Files, free: Size, allowance: Size) -> Move? {
  claim if (old self).is_idle() { result is none }

  loop {
    move = match edit @stage {
      :first_sweep(sweep) | :later_sweep(sweep) => sweep.next(free, allowance)
      :retries(retries) => retries.next(free, allowance, @stretches)
      :done => return none
    }

    if move is not none { return move }

    ended = replace(edit @stage, :done)
    @stage = @stage_after(ended, files)
  }
}

fn Planner.stage_after(self, take ended: Stage, files: Files) -> Stage {
  match take ended {
    :first_sweep(sweep) if sweep.may_have_made_room() => :later_sweep(@sweep_again(files))
    :later_sweep(sweep) if sweep.may_have_made_room() => :retries(sweep.into_retries(@stretches))
    :retries(retries) if retries.has_any_waiting() => :later_sweep(@sweep_again(files))
    else => :done
  }
}

fn Planner.sweep_again(self, files: Files) -> Sweep {
  Sweep(@costs, on_slow_device(@stretches, files), on_fast_device(@stretches, files))
}

// Cuts the runs wherever their blocks lie apart on the slow device, so that each stretch has to pay
// for the seek to copy it. In return it saves the seek of each read that carries on into it, except
// for the first, as ever.
fn in_stretches(all: [Run], files: Files, costs: Costs) -> List<Run> {
  claim if all.is_empty() { result.is_empty() }

  var found = List<Run>()
  for run in all {
    // Stray reads leave faint runs over whole files, and no stretch of those could pay either.
    if run.heat.sequential <= 1.0 and not could_pay(costs, run) {
      found.push(run)
      continue
    }

    for extent in files[run.owner].layout.home.overlapping(run.span) {
      span = run.span.overlap(extent.span) else panic("it was found by its overlap")
      var arrivals = 0.0
      if span.start == extent.span.start
          and found.last() is some(before)
          and (before.owner, before.span.end) == (run.owner, span.start) {
        arrivals = min(run.heat.sequential, before.heat.random + before.heat.sequential)
      }

      found.push(Run { ..run, span }.with_jumps(max(arrivals - 1.0, 0.0)))
    }
  }

  found
}

// Returns the parts of the runs that are on the slow device.
fn on_slow_device(all: [Run], files: Files) -> List<Run> {
  var found = List<Run>()
  for run in all {
    var start = run.span.start
    for extent in files[run.owner].layout.promoted.within(run.span) {
      if start < extent.span.start {
        found.push(Run { ..run, span: Span { start, end: extent.span.start } })
      }

      start = extent.span.end
    }

    if start < run.span.end {
      found.push(Run { ..run, span: Span { start, end: run.span.end } })
    }
  }

  found
}

// Returns the candidates whose runs are partly promoted. Each saves a seek for every read that
// reaches it but the first, and may already count some of those as jumps.
fn gaps(all: [Run], candidates: [Run], files: Files) -> List<Turn> {
  var found = List<Turn>()
  for run in all {
    promoted = files[run.owner].layout.promoted.at_or_after(run.span.start) else continue
    if promoted.span.start >= run.span.end { continue }

    for part in runs.overlapping(candidates, run.owner, run.span) {
      seeks = run.reads_reaching(part.span) - 1.0 - part.total().random
      if seeks > 0.0 { found.push(Turn { run: part, seeks }) }
    }
  }

  found
}

// Returns everything that's on the fast device, including what has no heat any more.
fn on_fast_device(all: [Run], files: Files) -> List<Resident> {
  var found = List<Resident>()
  for id, file in files {
    for extent in file.layout.promoted.extents() {
      for stretch in file.layout.home.within(extent.span) {
        for run in runs.covering(all, id, stretch.span) {
          found.push(Resident { run, is_dirty: extent.is_dirty })
        }
      }
    }
  }

  found
}
